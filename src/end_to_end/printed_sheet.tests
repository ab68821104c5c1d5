// The pipetting sheet, and whether the figures that are printed with it are its own.
import server/scenarios { run_command }
import ../assay { Count }
import ../batch { Batch }
import ../helpers { probability, steps_in, times_listed }
import ../main { chosen_in, example_rates, with_tool }
import ../model

type Samples = Int where 1 <= it <= 150
type Material = Int where 1 <= it <= 5
type MissPercent = Int where 2 <= it <= 10
type PerMille = Int where 0 <= it <= 150

// A limit of this share of the carriers. At a frequency of 0, it has to be given as a number.
fn limit_of(percent: MissPercent, frequency: PerMille) -> Text {
  if frequency == 0 { "--max-missed 0" } else { "--max-miss-rate {percent}%" }
}

test "the printed sheet has every sample, and never more often than its material allows" (
  samples: Samples,
  frequency: PerMille,
  material: Material,
) with scenarios {
  with_tool(() => {
    options = "--samples {samples} --frequency 0.{frequency.zero_pad(3)} --material {material}"
    output = run_command("{options} --rates rates.csv {limit_of(10, frequency)}").stdout
    steps = steps_in(output)
    all = times_listed(steps)
    at_first = times_listed(steps.filter(step => step.trigger is :always))
    alone = times_listed(steps.filter(step => step.action is :each_alone))
    expect all.size == samples
    for sample in 1..=samples {
      expect at_first.has(sample)
      expect alone.get(sample) == 1
      expect all[sample] <= material
    }
  })
}

// Works out what to expect from the printed sheet alone, and compares that with the printed
// figures. Returns the chosen layout's name.
fn expect_figures_fit_sheet(samples: Count, frequency: Str, rest: Str) -> Text {
  options = "--samples {samples} --frequency {frequency} --rates rates.csv --exact {rest}"
  output = run_command(options).stdout
  rates = assay.parse(example_rates.utf8_lossy()) catch e { panic("{e}") }
  batch = Batch { samples, frequency: probability(frequency), assay: rates }
  expected = model.expected_from(steps_in(output), batch)
  expect output.contains("expected tests:         {expected.tests}\n")
  expect output.contains("expected misses:        {expected.missed}\n")
  expect output.contains("expected false alarms:  {expected.false_alarms}\n")
  chosen_in(output)
}

test "the printed figures are what to expect from the printed sheet" with scenarios {
  set_time_limit(120s)
  with_tool(() => {
    expect expect_figures_fit_sheet(380, "1.5%", "--material 3 --max-miss-rate 4%")
      == "nested pools of 12 > 3"
    expect expect_figures_fit_sheet(380, "1.5%", "--material 2 --max-miss-rate 4%")
      == "simple pools of 9"
    expect expect_figures_fit_sheet(381, "0.2%", "--material 5 --max-miss-rate 30%")
      == "nested pools of 32 > 16 > 8 > 4"
    expect expect_figures_fit_sheet(109, "5%", "--material 3 --max-miss-rate 6%")
      == "grids of 10 x 11"
  })
}

test "the printed figures fit the printed sheet for any batch" (
  samples: Samples,
  frequency: PerMille,
  material: Material,
  miss_percent: MissPercent,
) with scenarios {
  set_time_limit(120s)
  with_tool(() => {
    rest = "--material {material} {limit_of(miss_percent, frequency)}"
    _ = expect_figures_fit_sheet(samples, "0.{frequency.zero_pad(3)}", rest)
  })
}
