// Turns a layout into the steps that the technician follows. Samples are numbered from 1.
import ./assay { Count }
import ./layout {
  Layout, Side, Use, block_start, grid_column, grid_row, splits_of, uses_in_grid, uses_in_grids,
  uses_in_pools,
}

// When a step is carried out.
pub type Trigger =
  | always
  | positive(tube: Text)
  // For the samples whose row and column in this grid are both positive. If only rows are positive,
  // or only columns, a test has erred, and it's for every sample in those.
  | pointed_to(grid: Text)

// A sample is called a carrier only if it's tested alone, and that test is positive.
pub type Action = mix(tube: Text) | each_alone

// A step takes at most one portion for each entry in `samples`.
pub data Step { round: Int, trigger: Trigger, action: Action, samples: List<Int> }

// How many portions the sample gives if every step is carried out.
pub spec fn portions_taken(steps: [Step], sample: Int) -> Int {
  steps.sum(step => step.samples.count_of(sample))
}

// How many of the steps that are always carried out have the sample.
pub spec fn first_tests(steps: [Step], sample: Int) -> Int {
  steps.count(step => step.trigger is :always and step.samples.has(sample))
}

// How many times the steps may test the sample alone, and so call it a carrier.
pub spec fn own_tests(steps: [Step], sample: Int) -> Int {
  steps.sum(step => if step.action is :each_alone { step.samples.count_of(sample) } else { 0 })
}

// The steps have the samples in `first..end` and no others. Each has one test of its own, and gives
// no more than `portions`.
pub spec fn covers(steps: [Step], first: Int, end: Int, portions: Int) -> Bool {
  every sample: Int {
    if first <= sample < end {
      own_tests(steps, sample) == 1 and portions_taken(steps, sample) <= portions
    } else {
      own_tests(steps, sample) == 0 and portions_taken(steps, sample) == 0
    }
  }
}

// Each sample in `first..end` is tested, whatever the results are.
pub spec fn starts(steps: [Step], first: Int, end: Int) -> Bool {
  every sample in first..end { first_tests(steps, sample) >= 1 }
}

// No pool has more than `largest` samples.
pub spec fn pools_fit(steps: [Step], largest: Int) -> Bool {
  every step in steps {
    if step.action is :mix(_) { step.samples.size <= largest }
  }
}

// The step waits on this pool, which is tested in the round before and has all of its samples.
spec fn waits_on(step: Step, pool: Step) -> Bool {
  pool.action is :mix(tube)
    and step.trigger is :positive(awaited)
    and awaited == tube
    and step.round == pool.round + 1
    and every sample in step.samples { pool.samples.has(sample) }
}

// The step is a row or a column of this grid, as `side` says, and is always tested in round 1.
spec fn is_line(step: Step, grid: [u8], side: u8) -> Bool {
  step.round == 1
    and step.trigger is :always
    and step.action is :mix(tube)
    and (grid + ['.', side]).is_prefix_of(tube)
}

spec fn is_in_line(sample: Int, steps: [Step], grid: [u8], side: u8) -> Bool {
  any line in steps { is_line(line, grid, side) and line.samples.has(sample) }
}

// All that the step waits for is among these steps, and is known by the time that its round starts.
spec fn can_be_reached(step: Step, steps: [Step]) -> Bool {
  match step.trigger {
    :always => step.round == 1
    :positive(_) => any pool in steps { waits_on(step, pool) }
    :pointed_to(grid) => step.round == 2 and every sample in step.samples {
      is_in_line(sample, steps, grid, 'R') and is_in_line(sample, steps, grid, 'C')
    }
  }
}

pub spec fn can_be_followed(steps: [Step]) -> Bool {
  every step in steps { can_be_reached(step, steps) }
}

// The same, but for the steps that start from this trigger in this round.
spec fn can_be_followed_from(steps: [Step], round: Int, trigger: Trigger) -> Bool {
  every step in steps {
    (step.round == round and step.trigger == trigger) or any pool in steps { waits_on(step, pool) }
  }
}

spec fn use_in(step: Step) -> Use {
  match step.action {
    :mix(_) => :pooled(step.round, step.samples)
    :each_alone => if step.trigger is :pointed_to(_) {
      :alone_by_grid_rule
    } else {
      :alone(step.round)
    }
  }
}

// What the steps do with the sample, in order.
spec fn uses_of(steps: [Step], sample: Int) -> [Use] {
  steps.filter(step => step.samples.has(sample)).map(step => use_in(step))
}

// The steps do with each sample just what the layout does, and nothing with any other number.
pub spec fn carry_out(steps: [Step], layout: Layout, samples: Int) -> Bool {
  every sample: Int {
    uses_of(steps, sample)
      == if 1 <= sample <= samples { layout.uses_of(sample, samples) } else { [] }
  }
}

// Lists each pool before the steps that depend on it.
pub fn steps_for(layout: Layout, samples: Count) -> List<Step> {
  claim covers(result, 1, samples + 1, layout.portions())
  claim starts(result, 1, samples + 1)
  claim can_be_followed(result)
  claim carry_out(result, layout, samples)
  claim every largest: Int {
    if layout.fits(largest) { pools_fit(result, largest) }
  }

  prove every largest: Int {
    if layout is :pools(sizes) and layout.fits(largest) and sizes.size > 0 { sizes[0] <= largest }
  }

  match layout {
    :pools(sizes) => pool_steps(1, samples + 1, sizes, 1, :always)
    :grid(rows, columns) => grids_steps(samples + 1, rows, columns)
  }
}

// Divides the samples in `first..end` into pools of the first size, and those by the later sizes.
fn pool_steps(first: Int, end: Int, sizes: [Count], round: Int, trigger: Trigger) -> List<Step> {
  require 0 <= first <= end
  claim covers(result, first, end, sizes.size + 1)
  claim if trigger is :always { starts(result, first, end) }
  claim can_be_followed_from(result, round, trigger)
  proved require trigger is not :pointed_to(_)
  claim every sample: Int {
    uses_of(result, sample)
      == if first <= sample < end { uses_in_pools(sample, first, end, sizes, round) } else { [] }
  }

  claim every step in result {
    every sample in step.samples { first <= sample < end }
  }

  claim every step in result {
    if step.action is :mix(_) {
      sizes.size > 0 and step.samples.size <= min(sizes[0], end - first)
    }
  }

  if sizes.is_empty() {
    return [Step { round, trigger, action: :each_alone, samples: numbers(first, end) }]
  }

  var steps = List<Step>(), start = first, position = 1
  while start < end {
    invariant first <= start <= end and covers(steps, first, start, sizes.size + 1)
    invariant if trigger is :always { starts(steps, first, start) }
    invariant can_be_followed_from(steps, round, trigger)
    invariant start == end or (start - first) % sizes[0] == 0
    invariant every sample: Int {
      uses_of(steps, sample)
        == if first <= sample < start {
          uses_in_pools(sample, first, end, sizes, round)
        } else {
          []
        }
    }

    invariant every step in steps {
      every sample in step.samples { first <= sample < end }
    }

    invariant pools_fit(steps, min(sizes[0], end - first))

    size = min(sizes[0], end - start)
    samples = numbers(start, start + size)
    proof block_starts_at(start, first, sizes[0])
    if size == 1 {
      steps.push(Step { round, trigger, action: :each_alone, samples })
    } else {
      tube = if trigger is :positive(parent) { "{parent}.{position}" } else { "P{position}" }
      steps.push(Step { round, trigger, action: :mix(tube), samples })
      splits = splits_of(size, sizes[1..])
      steps.append(pool_steps(start, start + size, splits, round + 1, :positive(tube)))
    }

    start += size
    position += 1
  }

  steps
}

// Fills one grid after another with the samples in `1..end`.
fn grids_steps(end: Int, rows: Side, columns: Side) -> List<Step> {
  require end >= 1
  claim covers(result, 1, end, 3) and starts(result, 1, end)
  claim pools_fit(result, max(rows, columns))
  claim every sample: Int {
    uses_of(result, sample)
      == if 1 <= sample < end { uses_in_grids(sample, end, rows, columns) } else { [] }
  }

  claim can_be_followed(result)

  var steps = List<Step>(), start = 1, position = 1
  while start < end {
    invariant 1 <= start <= end and covers(steps, 1, start, 3) and starts(steps, 1, start)
    invariant pools_fit(steps, max(rows, columns))
    invariant can_be_followed(steps)
    invariant start == end or (start - 1) % (rows * columns) == 0
    invariant every sample: Int {
      uses_of(steps, sample)
        == if 1 <= sample < start { uses_in_grids(sample, end, rows, columns) } else { [] }
    }

    size = min(rows * columns, end - start)
    proof block_starts_at(start, 1, rows * columns)
    if size <= columns {
      // These leftovers don't reach a second row, so there are no columns to pool.
      steps.append(pool_steps(start, start + size, [columns], 1, :always))
    } else {
      steps.append(grid_steps("G{position}", start, start + size, columns))
    }

    start += size
    position += 1
  }

  steps
}

// Fills a grid row by row with the samples in `first..end`.
fn grid_steps(grid: Str, first: Int, end: Int, columns: Side) -> List<Step> {
  require 0 <= first <= end
  claim covers(result, first, end, 3) and starts(result, first, end)
  claim pools_fit(result, max((end - first).ceil_div(columns), columns))
  claim every sample: Int {
    uses_of(result, sample)
      == if first <= sample < end { uses_in_grid(sample, first, end, columns) } else { [] }
  }

  claim can_be_followed(result)

  samples = numbers(first, end)
  var steps = List<Step>()
  for row in 0..(end - first).ceil_div(columns) {
    invariant every sample: Int {
      own_tests(steps, sample) == 0
        and portions_taken(steps, sample)
          <= Int(first <= sample < end and (sample - first) / columns < row)
    }

    invariant pools_fit(steps, columns)
    invariant every sample: Int {
      uses_of(steps, sample)
        == if first <= sample < end and (sample - first) / columns < row {
          uses_in_grid(sample, first, end, columns)[..1]
        } else {
          []
        }
    }

    invariant every step in steps { step.round == 1 and step.trigger is :always }
    invariant every sample in first..end {
      (sample - first) / columns >= row or is_in_line(sample, steps, grid, 'R')
    }

    in_row = samples.filter(sample => (sample - first) / columns == row)
    proof row_is_short(first, end, columns, row)
    steps.push(first_round("{grid}.R{row + 1}", in_row))
  }

  for column in 0..columns {
    invariant every sample: Int {
      own_tests(steps, sample) == 0
        and portions_taken(steps, sample)
          <= Int(first <= sample < end)
            + Int(first <= sample < end and (sample - first) % columns < column)
    }

    invariant every sample in first..end {
      (sample - first) % columns >= column or first_tests(steps, sample) >= 1
    }

    invariant pools_fit(steps, max((end - first).ceil_div(columns), columns))
    invariant every sample: Int {
      uses_of(steps, sample)
        == if first <= sample < end {
          uses_in_grid(sample, first, end, columns)[..1 + Int((sample - first) % columns < column)]
        } else {
          []
        }
    }

    invariant every step in steps { step.round == 1 and step.trigger is :always }
    invariant every sample in first..end { is_in_line(sample, steps, grid, 'R') }
    invariant every sample in first..end {
      (sample - first) % columns >= column or is_in_line(sample, steps, grid, 'C')
    }

    in_column = samples.filter(sample => (sample - first) % columns == column)
    proof column_is_short(first, end, columns, column)
    steps.push(first_round("{grid}.C{column + 1}", in_column))
  }

  steps.push(Step { round: 2, trigger: :pointed_to(grid), action: :each_alone, samples })
  steps
}

proof fn block_starts_at(start: Int, first: Int, size: Int) {
  require size > 0, first <= start, (start - first) % size == 0
  claim every sample in start..start + size { block_start(sample, first, size) == start }
  claim (start + size - first) % size == 0
}

proof fn row_is_short(first: Int, end: Int, columns: Int, row: Int) {
  require first <= end, columns > 0, row >= 0
  claim range_list(first, end).filter(sample => (sample - first) / columns == row).size
    == (end - first - row * columns).clamp(0, columns)
  decreases end - first

  if first < end { row_is_short(first, end - 1, columns, row) }
}

proof fn column_is_short(first: Int, end: Int, columns: Int, column: Int) {
  require first <= end, 0 <= column < columns
  claim range_list(first, end).filter(sample => (sample - first) % columns == column).size
    == (end - first) / columns + Int(column < (end - first) % columns)
  decreases end - first

  if first < end { column_is_short(first, end - 1, columns, column) }
}

fn first_round(tube: Str, take samples: List<Int>) -> Step {
  Step { round: 1, trigger: :always, action: :mix(tube), samples }
}

fn numbers(first: Int, end: Int) -> List<Int> {
  claim result == range_list(first, end)
  claim every number: Int { result.has(number) == (first <= number < end) }
  claim every number: Int { result.count_of(number) == Int(first <= number < end) }

  List.filled_by(end - first, i => first + i)
}
