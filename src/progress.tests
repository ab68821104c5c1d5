// Whole screenings, compared after each result with a technician who follows the printed sheet.
import random
import ./assay { Count }
import ./schedule
import ./sheet
import ./technician { Bench }
import ./worklist

fn bench_for(layout: Layout, samples: Count) -> Bench {
  technician.bench_for(pipetting.sheet_text(sheet.steps_for(layout, samples)))
}

fn read_back(text: Str, layout: Layout, samples: Count) -> Screening {
  worklist.parse(text, schedule.tests_in(sheet.steps_for(layout, samples)), layout.portions())
}

fn expect_agreement(bench: Bench, layout: Layout, samples: Count) {
  so_far = read_back(bench.worklist(), layout, samples)
  expect worklist.csv_for(so_far) == bench.worklist()
  printed = report(layout, so_far)
  expect printed == bench.report(comparison.layout_name(layout))
  expect printed.contains(", 0 due\n") == printed.contains("Waiting: none\n")

  // Whatever the rules say, a sample that has never been in a negative test mustn't be cleared.
  negatives = bench.tubes.filter(tube => bench.results.get(tube.name) == "negative")
  expect so_far.samples_called(:clear)
    .all(sample => negatives.any(tube => tube.samples.has(sample)))
}

test "every state that a small screening can reach agrees with the sheet" {
  set_time_limit(120s)
  (layout, samples) = each(
    (Layout.pools([]), Count(3)),
    (:pools([3]), 5),
    (:pools([3, 2]), 7),
    (:pools([6, 4, 2]), 6),
    (:grid(2, 2), 3),
    (:grid(2, 2), 6),
    (:grid(2, 3), 5),
  )
  var benches: List<Bench> = [bench_for(layout, samples)], seen = Set<Text>()
  while benches.pop() is some(bench) {
    so_far = bench.worklist()
    if seen.has(so_far) { continue }
    seen.add(so_far)
    expect_agreement(bench, layout, samples)
    for outcome in ["positive", "negative"] {
      for tube in bench.tubes.filter(tube => not bench.is_called_for(tube)) {
        expect read_back(
          so_far + tube.row(outcome),
          layout,
          samples,
        ) fails screening.NotCalledFor.has_result(_)
      }

      for tube in bench.due() {
        var next = bench
        next.results[tube.name] = outcome
        benches.push(next)
      }
    }
  }
}

type Samples = Int where 1 <= it <= 50
type SmallSide = Int where 2 <= it <= 11
type Percent = Int where 0 <= it <= 100

test "doing the due tests in any order agrees with the sheet, and never changes a call" (
  samples: Samples,
  a: SmallSide,
  b: SmallSide,
  positives: Percent,
  seed: Int,
) {
  set_time_limit(120s)
  var rng = random.new(seed)
  for layout in [Layout.pools([a + b, a]), :pools([2 * a * b, a * b, a]), :grid(a, b)] {
    var bench = bench_for(layout, samples)
    loop {
      expect_agreement(bench, layout, samples)
      (before, due) = (bench.calls(), bench.due())
      tube = rng.choice(due) else break
      bench.results[tube.name] = if rng.below(100) < positives { "positive" } else { "negative" }
      after = bench.calls()
      expect before.carriers.all(sample => after.carriers.has(sample))
      expect before.clear.all(sample => after.clear.has(sample))
    }
  }
}
