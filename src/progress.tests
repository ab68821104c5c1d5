// Whole screenings, compared after each result with a technician who follows the printed sheet.
import random
import ./assay { Count }
import ./schedule
import ./screening { NotCalledFor }
import ./sheet
import ./technician { Bench, Tube }
import ./worklist

fn bench_for(layout: Layout, samples: Count, spare: Int) -> Bench {
  printed = pipetting.sheet_text(sheet.steps_for(layout, samples))
  technician.bench_for(printed, layout.portions() + spare)
}

fn read_back(text: Str, layout: Layout, samples: Count, portions: Int) -> Screening {
  worklist.parse(text, schedule.tests_in(sheet.steps_for(layout, samples)), portions)
}

fn expect_agreement(bench: Bench, layout: Layout, samples: Count) {
  rows = bench.worklist()
  so_far = read_back(rows, layout, samples, bench.portions)
  expect worklist.csv_for(so_far) == rows
  printed = report(layout, so_far)
  expect printed == bench.report(comparison.layout_name(layout))
  is_finished = printed.contains(", 0 due") and not printed.contains("\nStuck ")
  expect is_finished == printed.contains("Waiting: none\n")

  // The technician's file, in reverse, leads to that worklist and has the same report.
  reversed = bench.file().lines()[1..].reversed().join("\n")
  from_file = read_back("test,samples,result\n{reversed}", layout, samples, bench.portions)
  expect worklist.csv_for(from_file) == rows and report(layout, from_file) == printed

  // Whatever the rules say, a sample that has never been in a negative test mustn't be cleared.
  negatives = bench.tubes.filter(tube => bench.results.get(tube.name) == "negative")
  expect so_far.samples_called(:clear)
    .all(sample => negatives.any(tube => tube.samples.has(sample)))
}

// Each row of the worklist takes a portion of its samples.
fn expect_enough_material(bench: Bench) {
  var taken = Map<Text, Int>()
  for row in bench.worklist().lines()[1..] {
    for sample in row.split(',').list()[1].words() { taken.increment(sample) }
  }

  expect taken.all((_, portions) => portions <= bench.portions)
}

fn try_every_state(layout: Layout, samples: Count, spare: Int, max_failed: Int) {
  var benches: List<Bench> = [bench_for(layout, samples, spare)], seen = Set<Text>()
  while benches.pop() is some(bench) {
    so_far = bench.worklist()
    if seen.has(so_far) { continue }
    seen.add(so_far)
    expect_agreement(bench, layout, samples)
    expect_enough_material(bench)
    for tube in bench.tubes.filter(tube => not bench.is_called_for(tube)) {
      for outcome in ["positive", "negative"] {
        expect read_back(
          so_far + tube.row(outcome),
          layout,
          samples,
          bench.portions,
        ) fails NotCalledFor.has_result(_)
      }

      expect read_back(
        so_far + tube.row("failed"),
        layout,
        samples,
        bench.portions,
      ) fails NotCalledFor.has_failed(_)
    }

    for tube in bench.due() {
      for outcome in ["positive", "negative", "failed"] {
        var next = bench
        next.run(tube, outcome)
        if next.failed_runs() <= max_failed { benches.push(next) }
      }
    }
  }
}

test "every state that a small screening can reach agrees with the sheet" {
  set_time_limit(120s)
  (layout, samples) = each(
    (Layout.pools([]), Count(3)),
    (:pools([3]), 5),
    (:pools([3, 2]), 7),
    (:pools([6, 4, 2]), 6),
    (:grid(2, 2), 3),
    (:grid(2, 2), 6),
    (:grid(2, 3), 5),
  )
  try_every_state(layout, samples, spare: 0, max_failed: 0)
}

test "so does every state of a smaller one with up to two failed runs" {
  set_time_limit(120s)
  (layout, samples) = each((Layout.pools([]), Count(2)), (:pools([3, 2]), 4), (:grid(2, 2), 3))
  try_every_state(layout, samples, spare: each(0, 1, 2), max_failed: 2)
}

test "so does a grid whose lines have any mix of failed runs and empty rows" {
  set_time_limit(120s)
  layout = Layout.grid(2, 2)
  start = bench_for(layout, 4, spare: each(0, 1, 2))
  histories = ["", "empty", "failed", "failed empty", "failed negative", "failed failed"]
  var benches: List<Bench> = [start]
  for line in start.due() {
    benches =
      benches.flat_map(bench => histories.map(history => with_history(bench, line, history)))
  }

  for bench in benches { expect_agreement(bench, layout, 4) }
}

// `history` has a word for each of the tube's rows.
fn with_history(take bench: Bench, tube: Tube, history: Str) -> Bench {
  for word in history.words() {
    if word == "empty" { bench.empty_rows.add(tube.name) } else { bench.run(tube, word) }
  }

  bench
}

type Samples = Int where 1 <= it <= 50
type SmallSide = Int where 2 <= it <= 11
type Percent = Int where 0 <= it <= 100

test "doing the due tests in any order agrees with the sheet, and never changes a call" (
  samples: Samples,
  a: SmallSide,
  b: SmallSide,
  positives: Percent,
  seed: Int,
) {
  set_time_limit(120s)
  var rng = random.new(seed)
  for layout in [Layout.pools([a + b, a]), :pools([2 * a * b, a * b, a]), :grid(a, b)] {
    var bench = bench_for(layout, samples, spare: 0)
    loop {
      expect_agreement(bench, layout, samples)
      (before, due) = (bench.calls(), bench.due())
      tube = rng.choice(due) else break
      bench.results[tube.name] = if rng.below(100) < positives { "positive" } else { "negative" }
      after = bench.calls()
      expect before.carriers.all(sample => after.carriers.has(sample))
      expect before.clear.all(sample => after.clear.has(sample))
    }
  }
}

type FewSamples = Int where 1 <= it <= 20
type TinySide = Int where 2 <= it <= 4
type Spare = Int where 0 <= it <= 4

test "a screening whose runs often fail agrees with the sheet, and never runs out of a sample" (
  samples: FewSamples,
  a: TinySide,
  b: TinySide,
  spare: Spare,
  seed: Int,
) {
  set_time_limit(120s)
  var rng = random.new(seed)
  for layout in [Layout.pools([a + b, a]), :pools([2 * a * b, a * b, a]), :grid(a, b)] {
    var bench = bench_for(layout, samples, spare)
    while rng.choice(bench.due()) is some(tube) {
      if rng.below(3) == 0 { bench = bench.with_next_worklist() }
      bench.run(tube, any_outcome(edit rng))
      expect_agreement(bench, layout, samples)
      expect_enough_material(bench)
    }

    // The technician then goes on with the tests that are stuck for lack of material.
    while rng.choice(bench.wanted()) is some(tube) {
      expect spare < layout.portions()
      bench.run(tube, any_outcome(edit rng))
      expect_agreement(bench, layout, samples)
    }
  }
}

fn any_outcome(edit rng: random.Rng) -> Text { ["positive", "negative", "failed"][rng.below(3)] }
