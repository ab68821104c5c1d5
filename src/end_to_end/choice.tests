// The table of layouts, and which of them is chosen.
import server/scenarios { CommandResult, run_command }
import ../helpers { steps_in, times_listed }
import ../main { batch_of_380, chosen_in, output_of, with_tool }

test "the best layout of each kind is compared" with scenarios {
  with_tool(() => {
    command = run_command("{batch_of_380} --material 120 --portion 40 --max-miss-rate 4%")
    expect (command.exit_code, command.stderr) == (0, "")
    expect command.stdout.lines()[..14].join("\n") == """
      Samples:   380, at a frequency of 1.5%
      Carriers:  5.7 expected, of which at most 0.228 may be missed
      Material:  enough for 3 tests of each sample

      Layout                  Portions     Tests  Missed  Miss rate  False alarms  Alarm rate
      individual tests               1  380.0000  0.0285    0.5000%        0.7486     0.2000%
      simple pools of 9              2   90.9238  0.1698    2.9796%        0.0847     0.0226%
      nested pools of 12 > 3         3   69.0340  0.2244    3.9369%        0.0216     0.0058%  chosen
      grids of 10 x 10               3   90.4319  0.2242    3.9337%        0.0139     0.0037%

      Chosen: nested pools of 12 > 3
        expected tests:         69.0340
        expected misses:        0.2244
        expected false alarms:  0.0216
      """
  })
}

test "less material leaves fewer layouts" with scenarios {
  with_tool(() => {
    options = "{batch_of_380} --max-missed 9 --material"
    expect chosen_in(output_of("{options} 0.3 --portion 0.1")).starts_with("nested")
    expect chosen_in(output_of("{options} 119.9 --portion 40")) == "simple pools of 9"
    expect chosen_in(output_of("{options} 1")) == "individual tests"
    expect output_of("{options} 1").contains("There isn't enough material to pool")
    expect output_of("{options} 2")
      .contains("There isn't enough material for nested pools or grids")
    expect run_command("{options} 39 --portion 40") == CommandResult {
      exit_code: 1,
      stderr: "poolplan: --material isn't enough for one --portion\n",
    }
  })
}

test "the stricter limit on misses applies" with scenarios {
  with_tool(() => {
    // Testing alone misses 0.5% of 5.7 carriers, and any pool misses more.
    for limits in [
      "--max-miss-rate 0.005",
      "--max-missed 0.0285",
      "--max-miss-rate 0.5% --max-missed 9",
      "--max-miss-rate 100% --max-missed 0.0285",
    ] {
      expect chosen_in(output_of("{batch_of_380} --material 3 {limits}")) == "individual tests"
    }
  })
}

test "a grid is chosen when the cheaper nested pools miss too many" with scenarios {
  with_tool(() => {
    options = "--samples 100 --frequency 5% --rates rates.csv --material 3 --max-miss-rate"
    expect chosen_in(output_of("{options} 10%")) == "nested pools of 20 > 4"
    output = output_of("{options} 6%")
    expect chosen_in(output) == "grids of 10 x 10"
    counts = times_listed(steps_in(output))
    expect counts.size == 100 and every sample in 1..=100 { counts.get(sample) == 3 }
  })
}

test "if every layout misses too many, none is chosen" with scenarios {
  with_tool(() => {
    command = run_command("{batch_of_380} --material 3 --max-miss-rate 0.49%")
    expect (command.exit_code, command.stderr)
      == (1, "poolplan: no layout meets the limit on misses\n")
    expect command.stdout.lines().size == 9
    expect command.stdout.lines()[5..].all(line => line.ends_with("misses too many"))
  })
}

test "--all lists every candidate" with scenarios {
  with_tool(() => {
    options = "--samples 4 --frequency 1% --rates rates.csv --material 3 --max-miss-rate 2% --all"
    rows = run_command(options).stdout.split_text("\n\n").list()[1].lines()[1..]
    expect rows.map(row => row.cut_text("  ").0) == [
      "individual tests",
      "simple pools of 2",
      "simple pools of 3",
      "simple pools of 4",
      "nested pools of 3 > 2",
      "nested pools of 4 > 2",
      "nested pools of 4 > 3",
      "grids of 2 x 2",
      "grids of 2 x 3",
    ]
    expect rows.filter(row => row.ends_with("chosen")) == [rows[3]]
    expect rows.filter(row => row.ends_with("misses too many")) == [rows[5], rows[6]]
  })
}

test "--exact prints every digit" with scenarios {
  with_tool(() => {
    // The pool is positive with chance 0.99^2 * 0.002 + (1 - 0.99^2) * 0.99 = 0.0216612.
    options = "--samples 2 --frequency 1% --rates rates.csv --material 2 --max-missed 1 --exact"
    output = run_command(options).stdout
    expect output.contains("expected tests:         1.0433224\n")
    expect output.contains("expected misses:        0.000299\n")
    expect output.contains("expected false alarms:  0.0000470448\n")
  })
}

test "a rate among no samples is a dash" with scenarios {
  with_tool(() => {
    options = "--samples 1 --rates rates.csv --material 1 --max-missed 0.01"
    expect run_command("{options} --frequency 0").stdout.lines()[5].words().list()[2..]
      == ["1", "1.0000", "0.0000", "-", "0.0020", "0.2000%", "chosen"]
    expect run_command("{options} --frequency 1").stdout.lines()[5].words().list()[2..]
      == ["1", "1.0000", "0.0050", "0.5000%", "0.0000", "-", "chosen"]
  })
}
