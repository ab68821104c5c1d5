// The forecast for row-and-column grids. A line is a row or a column.
import ./assay { Count }
import ./batch { Batch, Forecast }
import ./exact { Exact, whole }
import ./layout { Side }
import ./pools

// Some lines of the same size.
data Lines { count: Size, size: Count }

// A row or a column, as seen from one sample in it. `crossed` has the lines that it shares one of
// its other samples with. `apart` has those that run the same way as these but don't meet it, which
// only happens in a grid whose last row is short.
data Line { size: Count, crossed: List<Lines>, apart: List<Lines> = [] }

pub fn forecast(batch: Batch, rows: Side, columns: Side) -> Forecast {
  capacity = rows * columns
  leftover = batch.samples % capacity
  var total = Forecast.zero()
  if batch.samples >= capacity {
    total = one_grid(batch, capacity, columns).times_int(batch.samples / capacity)
  }

  if leftover > columns {
    total.plus(one_grid(batch, leftover, columns))
  } else if leftover > 0 {
    total.plus(pools.forecast(batch, leftover, [columns]))
  } else {
    total
  }
}

// The samples fill the grid row by row. If the last row is short, the columns that it reaches are
// one taller than the rest, and a sample can be in three kinds of place.
fn one_grid(batch: Batch, count: Count, columns: Side) -> Forecast {
  require count > columns

  full = Lines { count: count / columns, size: columns }
  tall = Lines { count: count % columns, size: full.count + 1 }
  short = Lines { count: columns - tall.count, size: full.count }
  last: List<Lines> = if tall.count == 0 { [] } else { [Lines { count: 1, size: tall.count }] }

  in_short_column = one_sample(
    batch,
    Line { size: full.size, crossed: [tall, short.others()] },
    Line { size: short.size, crossed: [full.others()], apart: last },
  )
  total = Forecast { ..Forecast.zero(), tests: whole(full.count + last.size + columns) }.plus(
    in_short_column.times_int(full.count * short.count)
  )
  if tall.count == 0 { return total }

  in_tall_column = one_sample(
    batch,
    Line { size: full.size, crossed: [tall.others(), short] },
    Line { size: tall.size, crossed: [full.others(), last[0]] },
  )
  in_last_row = one_sample(
    batch,
    Line { size: tall.count, crossed: [tall.others()], apart: [short] },
    Line { size: tall.size, crossed: [full] },
  )
  total
    .plus(in_tall_column.times_int(full.count * tall.count))
    .plus(in_last_row.times_int(tall.count))
}

// The lines without the sample's own.
fn Lines.others(self) -> Lines { Lines { count: @count - 1, size: @size } }

// A sample is tested alone in three cases, which can't happen together: its row and its column are
// positive, or its row is and no column is, or its column is and no row is.
fn one_sample(batch: Batch, row: Line, column: Line) -> Forecast {
  by_row = chances_for(batch, row)
  by_column = chances_for(batch, column)
  if_carrier = retest_chance(by_row.if_carrier, by_column.if_carrier)
  if_clear = retest_chance(by_row.if_clear, by_column.if_clear)
  batch.test_alone(batch.frequency.value.times(if_carrier), batch.all_clear(1).times(if_clear))
}

// The chances that a line is positive, and that it's positive while all the lines that run the
// other way are negative, leaving out the sample's own.
data Signal { positive: Exact, unmatched: Exact }

// A line's Signal, given that the sample is a carrier, and given that it's clear.
data Chances { if_carrier: Signal, if_clear: Signal }

// Once it's given whether the sample is a carrier, its row and its column are independent, since
// they share no other sample.
fn retest_chance(row: Signal, column: Signal) -> Exact {
  row.positive.times(column.positive)
    .plus(row.unmatched.times(column.positive.complement()))
    .plus(column.unmatched.times(row.positive.complement()))
}

fn chances_for(batch: Batch, line: Line) -> Chances {
  apart_negative = for_all(line.apart, size => negative(batch, size, size))
  all_negative = apart_negative.times(for_all(line.crossed, size => negative(batch, size, size)))

  // The same, and the rest of this line is clear too. That settles one sample in each crossed line.
  rest_clear = batch.all_clear(line.size - 1)
  all_negative_and_clear = apart_negative
    .times(rest_clear)
    .times(for_all(line.crossed, size => negative(batch, size, size - 1)))

  sensitivity = batch.sensitivity(line.size)
  Chances {
    if_carrier: Signal { positive: sensitivity, unmatched: sensitivity.times(all_negative) },
    if_clear: Signal {
      positive: positive(batch, line.size, whole(1), rest_clear),
      unmatched: positive(batch, line.size, all_negative, all_negative_and_clear),
    },
  }
}

// The chance that something happens and a pool tests positive, from the chance that it happens, and
// the chance that it happens and the pool is clear.
fn positive(batch: Batch, size: Count, happens: Exact, and_clear: Exact) -> Exact {
  and_carrier = happens.minus(and_clear)
  and_clear.times(batch.false_positive(size)).plus(and_carrier.times(batch.sensitivity(size)))
}

// The chance that a pool tests negative, if all but `unknown` of its samples are known to be clear.
fn negative(batch: Batch, size: Count, unknown: Size) -> Exact {
  positive(batch, size, whole(1), batch.all_clear(unknown)).complement()
}

// The chance that something holds for all of these lines, which share no samples.
fn for_all(groups: [Lines], chance_at_size: fn(Count) -> Exact) -> Exact {
  var chance = whole(1)
  for lines in groups {
    if lines.count > 0 {
      chance = chance.times(chance_at_size(lines.size).pow(lines.count))
    }
  }

  chance
}
