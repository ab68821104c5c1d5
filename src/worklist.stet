// The CSV that goes to the bench with a row for each run, and comes back with their results.
import csv
import ./csv_lines
import ./logbook { Logbook, Outcome, Record, max_runs }
import ./schedule { Position, Test }
import ./screening { Screening }
import ./screening_rules { are_in_order, fit_material }

data Row { test: Text, samples: Text, result: Text }

Row is csv.Csv

pub type BadRow =
  | not_on_sheet(test: Text)
  | duplicate(test: Text)
  | third_row(test: Text)
  | other_samples(test: Text)
  | unknown_result(test: Text)

const options_hint = "(have the options changed?)"

pub BadRow is Shown {
  fn text(self) -> Text {
    match self {
      :not_on_sheet(test) => "the test \"{test}\" isn't on the sheet {options_hint}"
      :duplicate(test) => "{test} is listed twice"
      :third_row(test) => "{test} is listed more than twice"
      :other_samples(test) => "{test} has other samples than on the sheet {options_hint}"
      :unknown_result(test) => "the result of {test} must be positive, negative, failed or empty"
    }
  }
}

pub fn csv_for(screening: Screening) -> Text {
  var out = csv.Writer.for_programs(',', line_ending: :lf)
  out.write_header<Row>()
  for at, test in screening.logbook.tests {
    if screening.statuses[at] is :not_called_for { continue }

    // A spreadsheet would turn a range into a date.
    samples = test.samples().map(sample => "{sample}").join(" ")
    for cell in result_cells(screening, at) { out.write_row([test.name(), samples, cell]) }
  }

  out.take_text()
}

// A test has a row for each failed run, and then one for its result or for the run that's due.
fn result_cells(screening: Screening, at: Position) -> List<Text> {
  require at < screening.logbook.tests.size
  claim result.count(cell => cell == "failed") == screening.logbook.records[at].failures
  claim result.count(cell => cell == "") == Int(screening.statuses[at] is :due)

  record = screening.logbook.records[at]
  var cells: List<Text> = List.filled(record.failures, "failed")
  if record.outcome is some(outcome) { cells.push(outcome.name) }
  if screening.statuses[at] is :due { cells.push("") }
  cells
}

// Reads a worklist that's filled in. Its rows and columns may be in any order.
pub fn parse(text: Str, take tests: List<Test>, portions: Int) -> Screening {
  proved require are_in_order(tests), fit_material(tests, portions)
  claim if succeeds { result.logbook.is_for(old tests, portions) }

  claim if succeeds {
    last logbook_from returned logbook and identical(result.logbook, logbook)
  }

  var rows = List<Row>(), unreadable: csv_lines.Fault? = none
  csv_lines.each_row<Row>(text, row => rows.push(row)) catch fault { unreadable = fault }

  // A bad row is named ahead of a later one that can't be read. Only a whole file can show that a
  // run isn't called for, so that comes last.
  logbook = logbook_from(rows, tests, portions)
  if unreadable is some(fault) { fail fault }
  Screening.new(logbook)
}

spec fn Row.is_for(self, test: Test) -> Bool {
  test.is_named(@test) and every sample: Int { lists(@samples, sample) == test.has(sample) }
}

spec fn Row.gives(self, test: Test, outcome: Outcome?) -> Bool { @is_for(test) and @says(outcome) }

spec fn Row.says_failed(self) -> Bool { @result.equals_no_case_ascii("failed") }

spec fn Row.says(self, outcome: Outcome?) -> Bool {
  match outcome {
    none => @result == ""
    some(:positive) => @result.equals_no_case_ascii("positive")
    some(:negative) => @result.equals_no_case_ascii("negative")
  }
}

spec fn Row.is_kept(self, test: Test, record: Record) -> Bool {
  @is_for(test)
    and if @says_failed() {
      record.failures > 0
    } else {
      @says(record.outcome) and record.has_empty_row == (record.outcome is none)
    }
}

spec fn lists(cell: Str, sample: Int) -> Bool {
  any word in cell.word_list() { value_of_digits(word, 10) == sample }
}

fn logbook_from(rows: [Row], take tests: List<Test>, portions: Int) -> Logbook {
  proved require are_in_order(tests), fit_material(tests, portions)
  claim if succeeds { result.is_for(old tests, portions) }

  // Each result and each empty row comes from a row that has its test's name and samples.
  claim if succeeds {
    every at, record in result.records {
      test = result.tests[at]
      (record.outcome is none or any row in rows { row.gives(test, record.outcome) })
        and (not record.has_empty_row or any row in rows { row.gives(test, none) })
    }
  }

  // So does each failed run.
  claim if succeeds {
    every at, test in result.tests {
      result.records[at].failures <= rows.count(row => row.says_failed() and row.is_for(test))
    }
  }

  // No row is lost, whether it has a result, has a failed run or is empty.
  claim if succeeds {
    every row in rows {
      any at, test in result.tests { row.is_kept(test, result.records[at]) }
    }
  }

  claim if succeeds {
    result.records.sum(record => record.failures) == rows.count(row => row.says_failed())
  }

  var logbook = Logbook.blank(tests, portions)
  positions = positions_by_name(logbook.tests)
  for done, row in rows {
    invariant every earlier in rows[..done] {
      any i, test in logbook.tests { earlier.is_kept(test, logbook.records[i]) }
    }

    invariant every i, test in logbook.tests {
      logbook.records[i].failures
        <= rows[..done].count(earlier => earlier.says_failed() and earlier.is_for(test))
    }

    invariant logbook.records.sum(record => record.failures)
      == rows[..done].count(earlier => earlier.says_failed())

    at = positions.get(row.test) else fail BadRow.not_on_sheet(row.test)
    check_row(row, logbook.tests[at], logbook.records[at])
    logbook.set_record(at, with_row(logbook.records[at], row))
  }

  logbook
}

fn positions_by_name(tests: [Test]) -> Map<Text, Position> {
  claim every name, at in result { at < tests.size and tests[at].is_named(name) }

  var positions = Map<Text, Position>()
  for at, test in tests { positions[test.name()] = at }
  positions
}

// Fails unless the row fits its test, and what the earlier rows have recorded of that test.
fn check_row(row: Row, test: Test, record: Record) {
  // Besides its failed runs, a test has at most one row, which has its result or is empty.
  has_other_row = record.outcome is not none or record.has_empty_row
  if record.failures + Int(has_other_row) >= max_runs { fail BadRow.third_row(row.test) }
  if has_other_row and not row.has_failed() { fail BadRow.duplicate(row.test) }
  if not lists_exactly(row.samples, test.samples()) { fail BadRow.other_samples(row.test) }
}

fn with_row(record: Record, row: Row) -> Record {
  if row.has_failed() { return Record { ..record, failures: record.failures + 1 } }
  outcome = row.outcome()
  Record { ..record, outcome, has_empty_row: outcome is none }
}

// Whether the cell has each of these samples once, in any order, and nothing else.
fn lists_exactly(cell: Str, samples: [Int]) -> Bool {
  claim if result {
    every sample: Int { lists(cell, sample) == samples.has(sample) }
  }

  words = cell.words().list()
  numbers = words.filter_map(word => word.parse_digits(10))
  numbers.size == words.size and numbers.sorted() == samples.sorted()
}

fn Row.has_failed(self) -> Bool { @result.equals_no_case_ascii("failed") }

fn Row.outcome(self) -> Outcome? {
  claim if succeeds { @says(result) }

  if @result.is_empty() { return none }
  if @result.equals_no_case_ascii("positive") { return :positive }
  if @result.equals_no_case_ascii("negative") { return :negative }
  fail BadRow.unknown_result(@test)
}
