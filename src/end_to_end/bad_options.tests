// Command lines that are refused.
import decimal
import server/scenarios
import ../main { batch_of_380, chosen_in, nested_26, output_of, refusal, with_tool }

test "a bad option is refused" with scenarios {
  with_tool(() => {
    rest = "--rates rates.csv --material 3 --max-missed 1"
    expect refusal("--samples 0 --frequency 1% {rest}").contains("from 1 up")
    expect refusal("--samples 9 --frequency 2 {rest}").contains("--frequency")
    expect refusal("--samples 9 --frequency 1% --portion 0 {rest}").contains("--portion")
    expect refusal("{batch_of_380} --material 3 --max-missed 5%").contains("--max-missed")
    expect refusal("{batch_of_380} --material 3")
      == "poolplan: --max-miss-rate or --max-missed is needed (see --help)"
  })
}

test "an option that's given twice is refused, so that neither value is ignored" with scenarios {
  with_tool(() => {
    options = "{batch_of_380} --material 2 --portion 1 --max-miss-rate 1% --max-missed 0.1"
    for (name, value) in [
      ("--max-miss-rate", "50%"),
      ("--max-missed", "9"),
      ("--material", "5"),
      ("--portion", "0.1"),
      ("--samples", "96"),
      ("--frequency", "5%"),
      ("--rates", "rates.csv"),
    ] {
      expect refusal("{options} {name} {value}") == "poolplan: {name} was given twice (see --help)"
    }

    batch = "--samples 26 --frequency 1.5% --rates rates.csv"
    expect refusal("{batch} --material 3 --max-miss-rate 4% --material 7")
      == "poolplan: --material was given twice (see --help)"
  })
}

test "a limit on the share of carriers missed is refused if none are expected" with scenarios {
  with_tool(() => {
    // Pools of 32 would miss 15% of any carriers, though that's 0 of the 0 that are expected.
    options = "--samples 380 --rates rates.csv --material 3 --max-miss-rate 1%"
    for rest in ["--frequency 0", "--frequency 0.00%", "--frequency 0 --max-missed 1"] {
      expect refusal("{options} {rest}")
        == "poolplan: --max-miss-rate needs a --frequency above 0, however small (see --help)"
    }

    expect chosen_in(output_of("{options} --frequency 0.0001%")) == "grids of 12 x 16"
  })
}

test "a screening is refused with --all or --exact" with scenarios {
  (option, other) = (each("--worklist", "--results absent.csv"), each("--all", "--exact"))
  with_tool(() => {
    expect refusal("{nested_26} {option} {other}")
      == "poolplan: {option.cut(' ').0} can't be given with --all or --exact (see --help)"
  })
}

test "an amount that's too large is refused for that" with scenarios {
  with_tool(() => {
    options = "--samples 26 --frequency 1.5% --rates rates.csv --max-miss-rate 4%"
    expect refusal("{options} --material 9999999999999")
      == "poolplan: --material is too large (see --help)"
    expect refusal("{options} --material 3 --portion=9999999999999")
      == "poolplan: --portion is too large (see --help)"
  })
}

test "an amount is accepted, or refused for a true reason, however it's written" with scenarios {
  set_time_limit(120s)

  // These count in ten-millionths, so the last digit is one place too many.
  most = i128(Int.max_value()) * 10
  numbers = [
    0,
    1,
    10,
    most - 10,
    most - 1,
    most,
    most + 1,
    most + 10,
    most * 1_000_000,
    -10,
    -2 * most,
  ]
  (name, other) = each(("--material", "--portion"), ("--portion", "--material"))
  with_tool(() => {
    for number in numbers {
      complaint = if number <= 0 {
        ": must be more than 0"
      } else if number > most {
        " is too large"
      } else if number % 10 != 0 {
        " has to be a number with at most 6 decimal places"
      } else {
        ""
      }

      plain = decimal.text(number, 7)
      options = "--samples 1 --frequency 1% --rates rates.csv --max-missed 1 {name}"
      for value in [" {plain}", "={plain}00", " {number}e-7", " {decimal.text(number, 18)}E+11"] {
        if complaint == "" {
          expect output_of("{options}{value} {other} {plain}").contains("enough for 1 test of")
        } else {
          expect refusal("{options}{value} {other} 1") == "poolplan: {name}{complaint} (see --help)"
        }
      }
    }
  })
}
