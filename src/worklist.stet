// The CSV that goes to the bench with a row for each test, and comes back with their results.
import csv
import ./schedule { Position, Test }
import ./screening { Outcome, Screening }

data Row { test: Text, samples: Text, result: Text }

Row is csv.Csv

pub type BadRow =
  | not_on_sheet(test: Text)
  | repeated(test: Text)
  | other_samples(test: Text)
  | unknown_result(test: Text)

const options_hint = "(have the options changed?)"

pub BadRow is Shown {
  fn text(self) -> Text {
    match self {
      :not_on_sheet(test) => "the test \"{test}\" isn't on the sheet {options_hint}"
      :repeated(test) => "{test} is listed twice"
      :other_samples(test) => "{test} has other samples than on the sheet {options_hint}"
      :unknown_result(test) => "the result of {test} must be positive, negative or empty"
    }
  }
}

pub fn csv_for(screening: Screening) -> Text {
  var out = csv.Writer.for_programs(',', line_ending: :lf)
  out.write_header<Row>()
  for at, test in screening.tests {
    if not screening.is_called_for(at) { continue }

    // A spreadsheet would turn a range into a date.
    samples = test.samples().map(sample => "{sample}").join(" ")
    out.write_row([test.name(), samples, screening.results[at]?.name else ""])
  }

  out.take_text()
}

// Reads a worklist that's filled in. Its rows and columns may be in any order.
pub fn parse(text: Str, take tests: List<Test>) -> Screening {
  rows = csv.decode<Row>(text, ',', csv.RecordOptions { trim_cells: true })
  from_rows(rows.filter(row => row != Row { test: "", samples: "", result: "" }), tests)
}

fn from_rows(rows: [Row], take tests: List<Test>) -> Screening {
  var positions = Map<Text, Position>()
  for at, test in tests { positions[test.name()] = at }

  var results: List<Outcome?> = List.filled(tests.size, none), listed = Set<Position>()
  for row in rows {
    at = positions.get(row.test) else fail BadRow.not_on_sheet(row.test)
    if listed.has(at) { fail BadRow.repeated(row.test) }
    if not lists_exactly(row.samples, tests[at].samples()) { fail BadRow.other_samples(row.test) }
    listed.add(at)
    results[at] = row.outcome()
  }

  Screening.new(tests, results)
}

// Whether the cell has each of these samples once, in any order, and nothing else.
fn lists_exactly(cell: Str, samples: [Int]) -> Bool {
  words = cell.words().list()
  numbers = words.filter_map(word => word.parse_digits(10))
  numbers.size == words.size and numbers.sorted() == samples.sorted()
}

fn Row.outcome(self) -> Outcome? {
  match @result.lower_ascii() {
    "" => none
    "positive" => :positive
    "negative" => :negative
    else => fail BadRow.unknown_result(@test)
  }
}
