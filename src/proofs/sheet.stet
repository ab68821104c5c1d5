// What each of sheet.stet's loops has done so far, and the lemmas that they need.
part of sheet

import ../layout { block_start, uses_in_grid, uses_in_grids, uses_in_pools }
import ../sheet_rules {
  first_tests, is_in_line, none_is_empty, own_tests, portions_taken, uses_of, waits_on,
}

spec fn are_within(steps: [Step], first: Int, end: Int) -> Bool {
  every step in steps {
    every sample in step.samples { first <= sample < end }
  }
}

// Of the samples in `first..end`, the steps have put those before `done` in pools of these sizes.
spec fn are_pools(
  steps: [Step],
  first: Int,
  done: Int,
  end: Int,
  sizes: [Count],
  round: Int,
  trigger: Trigger,
) -> Bool {
  covers(steps, first, done, sizes.size + 1)
    and none_is_empty(steps)
    and (if trigger is :always { starts(steps, first, done) })
    and (every step in steps {
      if step.action is :mix(_) {
        sizes.size > 0 and step.samples.size <= min(sizes[0], end - first)
      }
    })
    and are_within(steps, first, end)
    and (every step in steps {
      (step.round == round and step.trigger == trigger)
        or any pool in steps { waits_on(step, pool) }
    })
    and every sample: Int {
      uses_of(steps, sample)
        == if first <= sample < done { uses_in_pools(sample, first, end, sizes, round) } else { [] }
    }
}

// Of the samples in `1..end`, the steps have put those before `done` in grids of this shape.
spec fn are_grids(steps: [Step], done: Int, end: Int, rows: Side, columns: Side) -> Bool {
  covers(steps, 1, done, 3)
    and none_is_empty(steps)
    and starts(steps, 1, done)
    and pools_fit(steps, max(rows, columns))
    and can_be_followed(steps)
    and every sample: Int {
      uses_of(steps, sample)
        == if 1 <= sample < done { uses_in_grids(sample, end, rows, columns) } else { [] }
    }
}

// The steps are one whole grid.
spec fn is_grid(steps: [Step], first: Int, end: Int, columns: Side) -> Bool {
  covers(steps, first, end, 3)
    and none_is_empty(steps)
    and starts(steps, first, end)
    and pools_fit(steps, max((end - first).ceil_div(columns), columns))
    and can_be_followed(steps)
    and every sample: Int {
      uses_of(steps, sample)
        == if first <= sample < end { uses_in_grid(sample, first, end, columns) } else { [] }
    }
}

// The steps are that many of a grid's rows, and then that many of its columns.
spec fn are_lines(
  steps: [Step],
  grid: [u8],
  first: Int,
  end: Int,
  columns: Side,
  rows_done: Int,
  columns_done: Int,
) -> Bool {
  pools_fit(steps, max((end - first).ceil_div(columns), columns))
    and none_is_empty(steps)
    and are_within(steps, first, end)
    and (every step in steps { step.round == 1 and step.trigger is :always })
    and every sample: Int {
      in_row = first <= sample < end and (sample - first) / columns < rows_done
      in_column = first <= sample < end and (sample - first) % columns < columns_done
      own_tests(steps, sample) == 0
        and portions_taken(steps, sample) <= Int(in_row) + Int(in_column)
        and (if in_row { is_in_line(sample, steps, grid, 'R') })
        and (if in_column {
          is_in_line(sample, steps, grid, 'C') and first_tests(steps, sample) >= 1
        })
        and uses_of(steps, sample)
          == uses_in_grid(sample, first, end, columns)[..Int(in_row) + Int(in_column)]
    }
}

proof fn block_starts_at(start: Int, first: Int, size: Int) {
  require size > 0, first <= start, (start - first) % size == 0
  claim every sample in start..start + size { block_start(sample, first, size) == start }
  claim (start + size - first) % size == 0
}

proof fn row_is_short(first: Int, end: Int, columns: Int, row: Int) {
  require first <= end, columns > 0, row >= 0
  claim range_list(first, end).filter(sample => (sample - first) / columns == row).size
    == (end - first - row * columns).clamp(0, columns)
  decreases end - first

  if first < end { row_is_short(first, end - 1, columns, row) }
}

proof fn column_is_short(first: Int, end: Int, columns: Int, column: Int) {
  require first <= end, 0 <= column < columns
  claim range_list(first, end).filter(sample => (sample - first) % columns == column).size
    == (end - first) / columns + Int(column < (end - first) % columns)
  decreases end - first

  if first < end { column_is_short(first, end - 1, columns, column) }
}
