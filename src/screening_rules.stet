// What the claims say about a screening's tests and results. None of this runs.
import ./logbook { Logbook }
import ./schedule { Grid, Position, Test }
import ./screening { Call, Status }

// Whether the test's When reads the result at this position.
pub spec fn reads(test: Test, pool: Position) -> Bool {
  match test.when {
    :always => false
    :positive(awaited) => awaited == pool
    :pointed_to(grid) => grid.rows.has(pool) or grid.columns.has(pool)
  }
}

// A test reads only earlier ones, and a grid's rule only those that are always done.
pub spec fn are_in_order(tests: [Test]) -> Bool {
  every at, test in tests {
    every pool: Position {
      if reads(test, pool) {
        pool < at and (test.when is :positive(_) or tests[pool].when is :always)
      }
    }
  }
}

pub spec fn is_awaited(pool: Position, tests: [Test]) -> Bool {
  any test in tests { reads(test, pool) }
}

pub spec fn pools_are_awaited(tests: [Test]) -> Bool {
  every at: Position {
    if at < tests.size and tests[at].subject is :pool(_, _) { is_awaited(at, tests) }
  }
}

pub spec fn is_own(test: Test, sample: Int) -> Bool {
  test.subject is :own(only) and only == sample
}

pub spec fn is_read(grid: Grid, logbook: Logbook) -> Bool {
  every line: Position {
    if grid.rows.has(line) or grid.columns.has(line) {
      line < logbook.tests.size and logbook.records[line].outcome is not none
    }
  }
}

pub spec fn any_positive(lines: Set<Position>, logbook: Logbook) -> Bool {
  any line in lines {
    line < logbook.tests.size and logbook.records[line].outcome == :positive
  }
}

pub spec fn is_in_positive(sample: Int, lines: Set<Position>, logbook: Logbook) -> Bool {
  any line in lines {
    line < logbook.tests.size
      and logbook.records[line].outcome == :positive
      and logbook.tests[line].has(sample)
  }
}

// The three sentences of the rule on the sheet.
pub spec fn points_to(grid: Grid, sample: Int, logbook: Logbook) -> Bool {
  in_row = is_in_positive(sample, grid.rows, logbook)
  in_column = is_in_positive(sample, grid.columns, logbook)
  (in_row and in_column)
    or (in_row and not any_positive(grid.columns, logbook))
    or (in_column and not any_positive(grid.rows, logbook))
}

pub spec fn meets_when(test: Test, logbook: Logbook) -> Bool {
  match test.when {
    :always => true
    :positive(pool) => pool < logbook.tests.size and logbook.records[pool].outcome == :positive
    :pointed_to(grid) =>
      is_read(grid, logbook) and test.subject is :own(sample) and points_to(grid, sample, logbook)
  }
}

// Only tests that are called for have results or failed runs.
pub spec fn follows_sheet(logbook: Logbook) -> Bool {
  every at, record in logbook.records {
    (record.outcome is none and record.failures == 0) or meets_when(logbook.tests[at], logbook)
  }
}

// A test is due or stuck exactly when it's called for and has no result. It's never due a third
// time, and is said to have failed twice just when it has.
pub spec fn follow_runs(statuses: [Status], logbook: Logbook) -> Bool {
  statuses.size == logbook.tests.size and every at, test in logbook.tests {
    record = logbook.records[at]
    match statuses[at] {
      :not_called_for => not meets_when(test, logbook)
      :done => record.outcome is not none
      :due => record.outcome is none and meets_when(test, logbook) and record.failures < 2
      :stuck(cause) => record.outcome is none
        and meets_when(test, logbook)
        and (cause is :failed_twice) == (record.failures == 2)
    }
  }
}

// The test depends on a negative pool, or its grid's rule has passed it over.
pub spec fn is_ruled_out(at: Int, logbook: Logbook) -> Bool {
  require 0 <= at < logbook.tests.size
  decreases at

  match logbook.tests[at].when {
    :always => false
    :positive(pool) =>
      pool < at and (logbook.records[pool].outcome == :negative or is_ruled_out(pool, logbook))
    :pointed_to(grid) => is_read(grid, logbook) and not meets_when(logbook.tests[at], logbook)
  }
}

// Whether a sample gets this call, if its own test is the one at this position.
pub spec fn earns(call: Call, at: Int, logbook: Logbook) -> Bool {
  require 0 <= at < logbook.tests.size

  match call {
    :carrier => logbook.records[at].outcome == :positive
    :clear => logbook.records[at].outcome == :negative or is_ruled_out(at, logbook)
    :waiting => logbook.records[at].outcome is none and not is_ruled_out(at, logbook)
  }
}

// Each sample has material for one run of every test that it's in.
pub spec fn fit_material(tests: [Test], portions: Int) -> Bool {
  every sample: Int { tests.count(test => test.has(sample)) <= portions }
}
