// Turns a layout into the steps that the technician follows. Samples are numbered from 1.
part proofs/sheet, proofs/tube_names

import ./assay { Count }
import ./layout { Layout, Side, splits_of }
import ./sheet_rules {
  can_be_followed, carry_out, covers, grids_are_apart, names_differ, pools_are_followed_up,
  pools_fit, starts,
}

// When a step is carried out.
pub type Trigger =
  | always
  | positive(tube: Text)
  // For the samples whose row and column in this grid are both positive. If only rows are positive,
  // or only columns, a test has erred, and it's for every sample in those.
  | pointed_to(grid: Text)

// A sample is called a carrier only if it's tested alone, and that test is positive.
pub type Action = mix(tube: Text) | each_alone

// A step takes at most one portion for each entry in `samples`.
pub data Step { round: Int, trigger: Trigger, action: Action, samples: List<Int> }

// Lists each pool before the steps that depend on it.
pub fn steps_for(layout: Layout, samples: Count) -> List<Step> {
  claim covers(result, 1, samples + 1, layout.portions())
  claim starts(result, 1, samples + 1)
  claim can_be_followed(result) and names_differ(result) and grids_are_apart(result)
  claim carry_out(result, layout, samples)
  claim pools_are_followed_up(result)
  claim every largest: Int {
    if layout.fits(largest) { pools_fit(result, largest) }
  }

  match layout {
    :pools(sizes) => pool_steps(1, samples + 1, sizes, 1, :always)
    :grid(rows, columns) => grids_steps(samples + 1, rows, columns)
  }
}

// The order in which the sheet is printed.
pub fn by_round(steps: [Step]) -> List<Step> { steps.sorted_by(step => step.round) }

// Divides the samples in `first..end` into pools of the first size, and those by the later sizes.
fn pool_steps(first: Int, end: Int, sizes: [Count], round: Int, trigger: Trigger) -> List<Step> {
  require 0 <= first <= end
  proved require first < end, trigger is not :pointed_to(_)
  claim are_pools(result, first, end, end, sizes, round, trigger)
  claim names_differ(result) and are_named_from(result, stem_for(trigger))
  claim pools_are_followed_up(result)
  claim result.size > 0 and result[0].trigger == trigger and result[0].round == round

  if sizes.is_empty() {
    return [Step { round, trigger, action: :each_alone, samples: numbers(first, end) }]
  }

  var steps = List<Step>(), start = first, position = 1
  while start < end {
    invariant first <= start <= end and (start == end or (start - first) % sizes[0] == 0)
    invariant are_pools(steps, first, start, end, sizes, round, trigger)
    invariant are_named_apart(steps, stem_for(trigger), position)
    invariant pools_are_followed_up(steps)
    invariant if steps.is_empty() {
      start == first
    } else {
      steps[0].trigger == trigger and steps[0].round == round
    }

    size = min(sizes[0], end - start)
    samples = numbers(start, start + size)
    proof block_starts_at(start, first, sizes[0])
    if size == 1 {
      steps.push(Step { round, trigger, action: :each_alone, samples })
    } else {
      tube = if trigger is :positive(parent) { "{parent}.{position}" } else { "P{position}" }
      proof number_is_kept(stem_for(trigger), position)
      prove tube.bytes == stem_for(trigger) + decimal(position)
      steps.push(Step { round, trigger, action: :mix(tube), samples })
      splits = splits_of(size, sizes[1..])
      steps.append(pool_steps(start, start + size, splits, round + 1, :positive(tube)))
    }

    start += size
    position += 1
  }

  steps
}

// Fills one grid after another with the samples in `1..end`.
fn grids_steps(end: Int, rows: Side, columns: Side) -> List<Step> {
  require end >= 1
  claim are_grids(result, end, end, rows, columns)
  claim names_differ(result) and grids_are_apart(result)
  claim pools_are_followed_up(result)

  var steps = List<Step>(), start = 1, position = 1
  while start < end {
    invariant 1 <= start <= end and (start == end or (start - 1) % (rows * columns) == 0)
    invariant are_grids(steps, start, end, rows, columns)
    invariant are_grids_named_apart(steps, position)
      and (start == end or are_named_from(steps, "G"))
    invariant pools_are_followed_up(steps)

    size = min(rows * columns, end - start)
    proof block_starts_at(start, 1, rows * columns)
    if size <= columns {
      // These leftovers don't reach a second row, so there are no columns to pool.
      steps.append(pool_steps(start, start + size, [columns], 1, :always))
    } else {
      proof number_is_kept("G", position)
      steps.append(grid_steps("G{position}", start, start + size, columns))
    }

    start += size
    position += 1
  }

  steps
}

// Fills a grid row by row with the samples in `first..end`.
fn grid_steps(grid: Str, first: Int, end: Int, columns: Side) -> List<Step> {
  require 0 <= first <= end
  proved require end - first > columns
  claim is_grid(result, first, end, columns)
  claim is_named_as_grid(result, grid)
  claim pools_are_followed_up(result)

  samples = numbers(first, end)
  var steps = List<Step>()
  rows = (end - first).ceil_div(columns)
  for row in 0..rows {
    invariant are_lines(steps, grid, first, end, columns, row, 0)
    invariant are_named_apart(steps, grid.bytes + ".R", row + 1)

    in_row = samples.filter(sample => (sample - first) / columns == row)
    proof number_is_kept(grid.bytes + ".R", row + 1)
    proof row_is_short(first, end, columns, row)
    steps.push(first_round("{grid}.R{row + 1}", in_row))
  }

  for column in 0..columns {
    invariant are_lines(steps, grid, first, end, columns, rows, column)
    invariant names_differ(steps) and are_named_from(steps, grid.bytes + ['.'])
    invariant are_numbered_below(steps, grid.bytes + ".C", column + 1)

    in_column = samples.filter(sample => (sample - first) % columns == column)
    proof number_is_kept(grid.bytes + ".C", column + 1)
    proof column_is_short(first, end, columns, column)
    steps.push(first_round("{grid}.C{column + 1}", in_column))
  }

  steps.push(Step { round: 2, trigger: :pointed_to(grid), action: :each_alone, samples })
  steps
}

fn first_round(tube: Str, take samples: List<Int>) -> Step {
  Step { round: 1, trigger: :always, action: :mix(tube), samples }
}

fn numbers(first: Int, end: Int) -> List<Int> {
  claim result == range_list(first, end)
  claim every number: Int { result.has(number) == (first <= number < end) }
  claim every number: Int { result.count_of(number) == Int(first <= number < end) }

  List.filled_by(end - first, i => first + i)
}
