// A second way to work out what to expect, which is quick enough for batches of a real size. It
// reads only the steps, and shares none of the formulas in pools.stet, grids.stet or batch.stet.
import ./batch { Batch, Forecast }
import ./exact { Exact, whole }
import ./sheet { Step, Trigger }

// The chances that a test is carried out and has a carrier, and that it's carried out and has none.
data Due { with_carrier: Exact, clear: Exact }

pub fn expected_from(steps: [Step], batch: Batch) -> Forecast {
  var tests = whole(0), found = whole(0), false_alarms = whole(0)

  // Grids are filled row by row, so these three sizes say all that matters about a place in one.
  var places = Map<(Int, Int, Int), Due>()
  for step in steps {
    if step.action is :mix(_) {
      due = due_after_pools(step.samples.size, pools_before(step.trigger, steps), batch)
      tests = tests.plus(due.with_carrier).plus(due.clear)
      continue
    }

    for sample in step.samples {
      due: Due = if step.trigger is :pointed_to(grid) {
        (rows, columns) = (lines_of("{grid}.R", steps), lines_of("{grid}.C", steps))
        (row, column) = (rows[line_with(sample, rows)], columns[line_with(sample, columns)])
        places.get_or_insert_by(
          (step.samples.size, row.size, column.size),
          () => due_in_grid(sample, rows, columns, batch),
        )
      } else {
        due_after_pools(1, pools_before(step.trigger, steps), batch)
      }

      tests = tests.plus(due.with_carrier).plus(due.clear)
      found = found.plus(due.with_carrier.times(positive(1, true, batch)))
      false_alarms = false_alarms.plus(due.clear.times(positive(1, false, batch)))
    }
  }

  carriers = batch.frequency.value.times_int(batch.samples)
  Forecast { tests, missed: carriers.minus(found), false_alarms }
}

fn positive(size: Int, has_carrier: Bool, batch: Batch) -> Exact {
  rates = batch.assay.rates_at(size)
  if has_carrier { rates.false_negative.value.complement() } else { rates.false_positive.value }
}

// The sizes of the pools that have to be positive first. Each lies within the next.
fn pools_before(trigger: Trigger, steps: [Step]) -> List<Int> {
  :positive(tube) = trigger else return []
  pool = steps.first_where(step => step.action == :mix(tube)) else panic("{tube} is on the sheet")
  [pool.samples.size] + pools_before(pool.trigger, steps)
}

// Adds up the cases for the smallest pool that has a carrier. All those around it have one too.
fn due_after_pools(size: Int, pools: [Int], batch: Batch) -> Due {
  none_in_one = batch.frequency.value.complement()
  sizes = [0, size] + copy pools
  var cases = List<Exact>()
  for smallest in 1..=sizes.size {
    var chance = none_in_one.pow(sizes[smallest - 1])
    if smallest < sizes.size {
      chance = chance.times(none_in_one.pow(sizes[smallest] - sizes[smallest - 1]).complement())
    }

    for at in 2..sizes.size {
      chance = chance.times(positive(sizes[at], at >= smallest, batch))
    }

    cases.push(chance)
  }

  var clear = whole(0)
  for chance in cases[1..] { clear = clear.plus(chance) }
  Due { with_carrier: cases[0], clear }
}

fn lines_of(stem: Str, steps: [Step]) -> List<List<Int>> {
  steps
    .filter(step => step.action is :mix(tube) and tube.starts_with(stem))
    .map(step => step.samples)
}

fn line_with(sample: Int, lines: [List<Int>]) -> Int {
  lines.find_where(line => line.has(sample)) else panic("{sample} is in a row and a column")
}

// What's known partway through a grid, as it bears on one sample.
data Progress {
  is_carrier: Bool = false,
  row_has_carrier: Bool = false,  // of the row that's being filled
  columns_with_carrier: Int = 0,  // a bit for each column
  any_row_positive: Bool = false,
  last_row_positive: Bool = false,
}

fn add(edit chances: Map<Progress, Exact>, progress: Progress, chance: Exact) {
  edit total = chances.get_or_insert(progress, whole(0))
  total = total.plus(chance)
}

// Goes through the grid a sample at a time, with the chance of each way that it may have gone.
fn due_in_grid(sample: Int, rows: [List<Int>], columns: [List<Int>], batch: Batch) -> Due {
  frequency = batch.frequency.value
  own_column = line_with(sample, columns)
  var chances = Map.of_pairs([(Progress {}, whole(1))])
  for row in rows.sorted_by(row => row.has(sample)) {
    for drawn in row {
      // Columns of the same height can swap places once this row has passed both. Marking the first
      // that's free keeps the number of ways small.
      column = line_with(drawn, columns)
      alike = List.filled_by(column + 1, i => i).filter(other => {
        columns[other].size == columns[column].size
          and (other == own_column) == (column == own_column)
      })

      var next = Map<Progress, Exact>()
      for was, chance in chances {
        for is_carrier in [false, true] {
          var now = copy was
          now.is_carrier = was.is_carrier or (is_carrier and drawn == sample)
          now.row_has_carrier = was.row_has_carrier or is_carrier
          if is_carrier or has_bit(was.columns_with_carrier, column) {
            now.columns_with_carrier &= ~(1 << column)
            free = alike.first_where(other => not has_bit(now.columns_with_carrier, other))
            now.columns_with_carrier |= 1 << (free else panic("its own column is free"))
          }

          add(edit next, now, chance.times(chance_of(is_carrier, frequency)))
        }
      }

      chances = next
    }

    chances = after_row_test(chances, row.size, batch)
  }

  after_column_tests(chances, columns, own_column, batch)
}

fn after_row_test(chances: Map<Progress, Exact>, size: Int, batch: Batch) -> Map<Progress, Exact> {
  var next = Map<Progress, Exact>()
  for was, chance in chances {
    for is_positive in [false, true] {
      now = Progress {
        ..was,
        row_has_carrier: false,
        any_row_positive: was.any_row_positive or is_positive,
        last_row_positive: is_positive,
      }

      add(
        edit next,
        now,
        chance.times(chance_of(is_positive, positive(size, was.row_has_carrier, batch))),
      )
    }
  }

  next
}

// Applies the rule on the sheet to each way that the columns can test. The sample's row came last.
fn after_column_tests(
  chances: Map<Progress, Exact>,
  columns: [List<Int>],
  own: Int,
  batch: Batch,
) -> Due {
  var due = Due { with_carrier: whole(0), clear: whole(0) }
  for was, chance in chances {
    positives = List.filled_by(
      columns.size,
      at => positive(columns[at].size, has_bit(was.columns_with_carrier, at), batch),
    )
    var no_other = whole(1)
    for at in 0..columns.size {
      if at != own { no_other = no_other.times(positives[at].complement()) }
    }

    for (in_column, in_other) in [(false, false), (false, true), (true, false), (true, true)] {
      in_row = was.last_row_positive
      has_both = was.any_row_positive and (in_column or in_other)
      is_retested = if has_both { in_row and in_column } else { in_row or in_column }
      if not is_retested { continue }
      edit total = if was.is_carrier { due.with_carrier } else { due.clear }
      total = total.plus(
        chance.times(chance_of(in_column, positives[own])).times(chance_of(not in_other, no_other))
      )
    }
  }

  due
}

fn chance_of(happens: Bool, chance: Exact) -> Exact {
  if happens { chance } else { chance.complement() }
}

fn has_bit(bits: Int, at: Int) -> Bool { ((bits >> at) & 1) == 1 }
