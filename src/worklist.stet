// The CSV that goes to the bench with a row for each test.
import csv
import ./screening { Screening }

pub fn csv_for(screening: Screening) -> Text {
  var out = csv.Writer.for_programs(',', line_ending: :lf)
  out.write_row(["test", "samples", "result"])
  for at, test in screening.tests {
    if not screening.is_called_for(at) { continue }

    // A spreadsheet would turn a range into a date.
    samples = test.samples().map(sample => "{sample}").join(" ")
    out.write_row([test.name(), samples, screening.results[at]?.name else ""])
  }

  out.take_text()
}
