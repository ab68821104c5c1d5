import ./assay { Count }
import ./exact { Exact, whole }
import ./helpers { batch_of }
import ./model
import ./sheet { Step, Trigger }

// Every size has its own rates, so that a formula can't use the wrong size unnoticed.
const uneven_rates = """
  1,0.01,0.02
  2,0.05,0.03
  3,0.11,0.07
  4,0.17,0.04
  5,0.23,0.13
  6,0.29,0.06
  7,0.31,0.19
  """

// One way that things may have turned out so far, and its chance.
data Outcome { chance: Exact, positive_tubes: List<Tube> }
data Tube { name: Text, samples: List<Int> }

fn is_due(trigger: Trigger, sample: Int, outcome: Outcome) -> Bool {
  match trigger {
    :always => true
    :positive(tube) => outcome.positive_tubes.any(positive => positive.name == tube)
    :pointed_to(grid) => {
      rows = outcome.positive_tubes.filter(tube => tube.name.starts_with("{grid}.R"))
      columns = outcome.positive_tubes.filter(tube => tube.name.starts_with("{grid}.C"))
      in_row = rows.any(tube => tube.samples.has(sample))
      in_column = columns.any(tube => tube.samples.has(sample))
      if rows.is_empty() or columns.is_empty() { in_row or in_column } else { in_row and in_column }
    }
  }
}

fn chance_of_positive(batch: Batch, samples: [Int], carriers: [Int]) -> Exact {
  rates = batch.assay.rates_at(samples.size)
  if samples.any(sample => carriers.has(sample)) {
    rates.false_negative.value.complement()
  } else {
    rates.false_positive.value
  }
}

// Follows the steps as a technician would, for these carriers and every result of every test.
fn follow(steps: [Step], batch: Batch, carriers: [Int]) -> Forecast {
  var tests = whole(0), missed = whole(carriers.size), false_alarms = whole(0)
  var outcomes: List<Outcome> = [Outcome { chance: whole(1), positive_tubes: [] }]
  for step in steps {
    match step.action {
      :mix(tube) => {
        positive = chance_of_positive(batch, step.samples, carriers)
        var branches = List<Outcome>()
        for edit outcome in outcomes {
          if not is_due(step.trigger, step.samples[0], outcome) { continue }
          tests = tests.plus(outcome.chance)
          var branch = Outcome { ..outcome, chance: outcome.chance.times(positive) }
          branch.positive_tubes.push(Tube { name: tube, samples: step.samples })
          branches.push(branch)
          outcome.chance = outcome.chance.times(positive.complement())
        }

        outcomes.append(branches)
      }
      :each_alone => for sample in step.samples {
        var tested = whole(0)
        for outcome in outcomes {
          if is_due(step.trigger, sample, outcome) { tested = tested.plus(outcome.chance) }
        }

        called = tested.times(chance_of_positive(batch, [sample], carriers))
        tests = tests.plus(tested)
        if carriers.has(sample) {
          missed = missed.minus(called)
        } else {
          false_alarms = false_alarms.plus(called)
        }
      }
    }
  }

  Forecast { tests, missed, false_alarms }
}

// Averages `follow` over every set of samples that could be the carriers.
fn by_enumeration(layout: Layout, batch: Batch) -> Forecast {
  steps = sheet.steps_for(layout, batch.samples)
  frequency = batch.frequency.value
  var tests = whole(0), missed = whole(0), false_alarms = whole(0)
  for bits in 0..(1 << batch.samples) {
    carriers = List.filled_by(batch.samples, i => i + 1).filter(n => ((bits >> (n - 1)) & 1) == 1)
    clear = batch.samples - carriers.size
    chance = frequency.pow(carriers.size).times(frequency.complement().pow(clear))
    given = follow(steps, batch, carriers)
    tests = tests.plus(chance.times(given.tests))
    missed = missed.plus(chance.times(given.missed))
    false_alarms = false_alarms.plus(chance.times(given.false_alarms))
  }

  Forecast { tests, missed, false_alarms }
}

fn digits(forecast: Forecast) -> Text {
  "{forecast.tests} tests, {forecast.missed} missed, {forecast.false_alarms} false alarms"
}

fn expect_model_agrees(layout: Layout, batch: Batch) {
  steps = sheet.steps_for(layout, batch.samples)
  expect digits(forecast_for(layout, batch)) == digits(model.expected_from(steps, batch))
}

// The model has to agree with the enumeration too, which is why it's trusted on larger batches.
fn expect_sheet_agrees(layout: Layout, batch: Batch) {
  expect digits(forecast_for(layout, batch)) == digits(by_enumeration(layout, batch))
  expect_model_agrees(layout, batch)
}

test "every way to nest up to seven samples agrees, digit for digit, with following its sheet" {
  set_time_limit(120s)
  samples = each(1..=7)
  chosen = each(0..64)
  sizes = List.filled_by(6, i => Count(7 - i)).filter(size => ((chosen >> (size - 2)) & 1) == 1)
  expect_sheet_agrees(:pools(sizes), batch_of(samples, "0.15", uneven_rates))
}

test "pools agree with their sheet when a chance is 0 or 1" {
  rates = "1,0.1,0.2\n4,{each(0, 1)},{each(0, 1)}"
  expect_sheet_agrees(:pools([4, 2]), batch_of(5, each("0", "0.3", "1"), rates))
}

test "a perfect test gives Dorfman's figure for pools of 11 at 1%" {
  // 100 * (1 + 11 * (1 - 0.99^11)) tests, or 0.1956 for each sample.
  expect digits(forecast_for(:pools([11]), batch_of(1100, "1%", "11,0,0")))
    == "215.12792031541191037911 tests, 0 missed, 0 false alarms"
}

test "every grid of up to eight samples agrees, digit for digit, with following its sheet" {
  set_time_limit(120s)
  layout = Layout.grid(each(2..=4), each(2..=4))
  expect_sheet_agrees(layout, batch_of(each(1..=8), "0.15", uneven_rates))
}

test "grids agree with their sheet when a chance is 0 or 1" {
  rates = "1,0.1,0.2\n3,{each(0, 1)},{each(0, 1)}"
  expect_sheet_agrees(:grid(2, 3), batch_of(5, each("0", "0.3", "1"), rates))
}

test "a perfect test gives the textbook figure for a grid of 10 by 10" {
  // A sample is retested if it's a carrier, or if its row and its column each have another.
  clear = helpers.probability("0.98").value
  elsewhere = clear.pow(9).complement()
  retested = clear.complement().plus(clear.times(elsewhere.pow(2)))
  expect digits(forecast_for(:grid(10, 10), batch_of(300, "2%", "10,0,0")))
    == "{whole(60).plus(retested.times_int(300))} tests, 0 missed, 0 false alarms"
}

test "a full grid of 3 by 3 agrees, digit for digit, with following its sheet" {
  set_time_limit(120s)
  expect_sheet_agrees(:grid(3, 3), batch_of(9, "0.15", uneven_rates))
}

// Rates for each size up to 96. No two sizes have the same.
fn rates_to_96() -> Text {
  List
    .filled_by(96, i => "{i + 1},0.{(3 * i + 5).zero_pad(3)},0.{(i * 7 % 97 + 1).zero_pad(3)}")
    .join("\n")
}

test "every grid of up to 5 by 5 agrees with the model, however full it is" {
  set_time_limit(120s)
  (rows, columns) = (each(2..=5), each(2..=5))
  samples = rows * columns + each(0..rows * columns)
  expect_model_agrees(:grid(rows, columns), batch_of(samples, "0.15", uneven_rates))
}

test "grids for hundreds of samples agree with the model" {
  set_time_limit(120s)
  layout = each(Layout.grid(10, 10), :grid(8, 12), :grid(24, 4))
  expect_model_agrees(layout, batch_of(377, "1.5%", rates_to_96()))
}

test "pools for hundreds of samples agree with the model" {
  set_time_limit(120s)
  layout = each(
    Layout.pools([]),
    :pools([9]),
    :pools([96]),
    :pools([12, 3]),
    :pools([37, 11]),
    :pools([81, 27, 9, 3]),
    :pools([96, 48, 16, 8, 4, 2]),
  )
  expect_model_agrees(layout, batch_of(each(380, 384, 997), "1.5%", rates_to_96()))
}

type Samples = Int where 1 <= it <= 120
type PoolSize = Int where 2 <= it <= 40
type SmallSide = Int where 2 <= it <= 6
type Percent = Int where 0 <= it <= 100

test "the model agrees, whatever the rates" (
  samples: Samples,
  frequency: Percent,
  rates: [(Percent, Percent); 6],
  sizes: [PoolSize; 3],
  rows: SmallSide,
  columns: SmallSide,
) {
  set_time_limit(120s)
  measured = [1, 2, 3, 5, 12, 40]
  listed = List.filled_by(6, i => "{measured[i]},{rates[i].0}%,{rates[i].1}%").join("\n")
  batch = batch_of(samples, "{frequency}%", listed)
  expect_model_agrees(:pools(sizes.sorted().reversed().map(size => Count(size))), batch)
  expect_model_agrees(:grid(rows, columns), batch)
}
