// What the claims say about a screening's tests and results. None of this runs.
import ./schedule { Grid, Position, Test }
import ./screening { Call, Failures, Outcome, Status }

// Whether the test's When reads the result at this position.
pub spec fn reads(test: Test, pool: Position) -> Bool {
  match test.when {
    :always => false
    :positive(awaited) => awaited == pool
    :pointed_to(grid) => grid.rows.has(pool) or grid.columns.has(pool)
  }
}

// A test reads only earlier ones, and a grid's rule only those that are always done.
pub spec fn are_in_order(tests: [Test]) -> Bool {
  every at, test in tests {
    every pool: Position {
      if reads(test, pool) {
        pool < at and (test.when is :positive(_) or tests[pool].when is :always)
      }
    }
  }
}

pub spec fn is_awaited(pool: Position, tests: [Test]) -> Bool {
  any test in tests { reads(test, pool) }
}

pub spec fn pools_are_awaited(tests: [Test]) -> Bool {
  every at: Position {
    if at < tests.size and tests[at].subject is :pool(_, _) { is_awaited(at, tests) }
  }
}

pub spec fn is_own(test: Test, sample: Int) -> Bool {
  test.subject is :own(only) and only == sample
}

pub spec fn is_read(grid: Grid, results: [Outcome?]) -> Bool {
  every line: Position {
    if grid.rows.has(line) or grid.columns.has(line) {
      line < results.size and results[line] is not none
    }
  }
}

pub spec fn any_positive(lines: Set<Position>, results: [Outcome?]) -> Bool {
  any line in lines { line < results.size and results[line] == :positive }
}

pub spec fn is_in_positive(
  sample: Int,
  lines: Set<Position>,
  tests: [Test],
  results: [Outcome?],
) -> Bool {
  any line in lines {
    line < min(results.size, tests.size) and results[line] == :positive and tests[line].has(sample)
  }
}

// The three sentences of the rule on the sheet.
pub spec fn points_to(grid: Grid, sample: Int, tests: [Test], results: [Outcome?]) -> Bool {
  in_row = is_in_positive(sample, grid.rows, tests, results)
  in_column = is_in_positive(sample, grid.columns, tests, results)
  (in_row and in_column)
    or (in_row and not any_positive(grid.columns, results))
    or (in_column and not any_positive(grid.rows, results))
}

pub spec fn meets_when(test: Test, tests: [Test], results: [Outcome?]) -> Bool {
  match test.when {
    :always => true
    :positive(pool) => pool < results.size and results[pool] == :positive
    :pointed_to(grid) => is_read(grid, results)
      and test.subject is :own(sample)
      and points_to(grid, sample, tests, results)
  }
}

// Only tests that are called for have results.
pub spec fn follow_sheet(tests: [Test], results: [Outcome?]) -> Bool {
  results.size == tests.size
    and every at, test in tests { results[at] is none or meets_when(test, tests, results) }
}

// Only tests that are called for have failed runs.
pub spec fn are_called_for(failures: [Failures], tests: [Test], results: [Outcome?]) -> Bool {
  failures.size == tests.size
    and every at, test in tests { failures[at] == 0 or meets_when(test, tests, results) }
}

// A test is due or stuck exactly when it's called for and has no result. It's never due a third
// time.
pub spec fn follow_runs(
  statuses: [Status],
  tests: [Test],
  results: [Outcome?],
  failures: [Failures],
) -> Bool {
  statuses.size == tests.size
    and results.size == tests.size
    and failures.size == tests.size
    and every at, test in tests {
      match statuses[at] {
        :not_called_for => not meets_when(test, tests, results)
        :done => results[at] is not none
        :due => results[at] is none and meets_when(test, tests, results) and failures[at] < 2
        :stuck => results[at] is none and meets_when(test, tests, results)
      }
    }
}

// The test depends on a negative pool, or its grid's rule has passed it over.
pub spec fn is_ruled_out(at: Int, tests: [Test], results: [Outcome?]) -> Bool {
  require 0 <= at < tests.size, results.size == tests.size
  decreases at

  match tests[at].when {
    :always => false
    :positive(pool) =>
      pool < at and (results[pool] == :negative or is_ruled_out(pool, tests, results))
    :pointed_to(grid) => is_read(grid, results) and not meets_when(tests[at], tests, results)
  }
}

// Whether a sample gets this call, if its own test is the one at this position.
pub spec fn earns(call: Call, at: Int, tests: [Test], results: [Outcome?]) -> Bool {
  require 0 <= at < tests.size, results.size == tests.size

  match call {
    :carrier => results[at] == :positive
    :clear => results[at] == :negative or is_ruled_out(at, tests, results)
    :waiting => results[at] is none and not is_ruled_out(at, tests, results)
  }
}

// Each sample has material for one run of every test that it's in.
pub spec fn fit_material(tests: [Test], portions: Int) -> Bool {
  every sample: Int { tests.count(test => test.has(sample)) <= portions }
}

// How often a test has been run or is due to be. One that's neither may still be run once.
pub spec fn runs_needed(status: Status, failures: Int) -> Int {
  match status {
    :done | :due => failures + 1
    :not_called_for | :stuck => max(failures, 1)
  }
}

// How many portions the sample gives in all, if every test is positive and no more of them fail.
pub spec fn portions_needed(
  sample: Int,
  statuses: [Status],
  tests: [Test],
  failures: [Failures],
) -> Int {
  require statuses.size == tests.size, failures.size == tests.size

  range_list(0, tests.size)
    .sum(at => if tests[at].has(sample) { runs_needed(statuses[at], failures[at]) } else { 0 })
}

// A due test leaves each of its samples enough to finish the sheet. A test is only stuck if it has
// failed twice, or wouldn't leave enough.
pub spec fn are_rationed(
  statuses: [Status],
  tests: [Test],
  failures: [Failures],
  portions: Int,
) -> Bool {
  statuses.size == tests.size and failures.size == tests.size and every at, test in tests {
    match statuses[at] {
      :due => every sample: Int {
        if test.has(sample) {
          portions_needed(sample, statuses, tests, failures) <= portions
        }
      }
      :stuck => failures[at] == 2 or any sample: Int {
        test.has(sample)
          and portions_needed(sample, statuses, tests, failures) + failures[at] > portions
      }
      :not_called_for | :done => true
    }
  }
}

// Spare portions go first to the repeats that have an empty row and then to the others, each group
// in the sheet's order.
pub spec fn turn_of(at: Int, has_empty_row: [Bool]) -> Int {
  require 0 <= at < has_empty_row.size

  if has_empty_row[at] { at } else { has_empty_row.size + at }
}

// How much of the sample one test takes. A due repeat doesn't count until it has had its turn.
pub spec fn portions_for(
  sample: Int,
  test: Test,
  status: Status,
  failures: Int,
  had_turn: Bool,
) -> Int {
  if not test.has(sample) { return 0 }
  if status is :due and not had_turn { 1 } else { runs_needed(status, failures) }
}

// Like portions_needed, but without the repeats that are due at this turn or a later one.
pub spec fn needed_before(
  turn: Int,
  sample: Int,
  statuses: [Status],
  tests: [Test],
  failures: [Failures],
  has_empty_row: [Bool],
) -> Int {
  require statuses.size == tests.size, failures.size == tests.size, has_empty_row.size == tests.size

  range_list(0, tests.size).sum(
    i => portions_for(sample, tests[i], statuses[i], failures[i], turn_of(i, has_empty_row) < turn)
  )
}

// No test is stuck because of a portion that went to a repeat with a later turn.
pub spec fn are_served_in_turn(
  statuses: [Status],
  tests: [Test],
  failures: [Failures],
  has_empty_row: [Bool],
  portions: Int,
) -> Bool {
  statuses.size == tests.size
    and failures.size == tests.size
    and has_empty_row.size == tests.size
    and every at, test in tests {
      if statuses[at] is :stuck and failures[at] < 2 {
        any sample: Int {
          test.has(sample)
            and needed_before(
              turn_of(at, has_empty_row),
              sample,
              statuses,
              tests,
              failures,
              has_empty_row,
            ) + failures[at] > portions
        }
      }
    }
}
