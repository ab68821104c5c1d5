// Reads CSV in which a row is one line. A cell of several lines can't be told from a stray quote,
// such as a ditto mark, that has swallowed the rows after it.
import csv

pub data LineBreakInCell { line: Int }

pub LineBreakInCell is Shown {
  fn text(self) -> Text {
    "a quote isn't closed, on line {@line} (a row is one line, so quotes can't hold a line break)"
  }
}

// Passes on each row as it's read, and fails at the first that can't be. Columns are found by
// their names in the header, and cells are trimmed.
pub fn each_row<T: csv.Csv + Owned>(text: Str, handle: fn(T)) {
  end = find_quoted_line_break(text) else return each_csv_row<T>(text, handle)
  line = text[..end].count("\n") + 1

  // An earlier line's fault comes first, and csv has better advice for a quote in mid-cell.
  each_csv_row<T>(text[..end], handle) catch csv.ParseError(e) {
    if e.line < line or e.kind is :bare_quote | :text_after_quote { fail e }
  }

  fail LineBreakInCell { line }
}

fn each_csv_row<T: csv.Csv + Owned>(text: Str, handle: fn(T)) {
  options = csv.RecordOptions { trim_cells: true }
  var reader = csv.named_reader(text, ',')

  // A missing column is the header's fault, even if there are no rows.
  header = text.split('\n').list().first_items(reader.line).join("\n")
  _ = csv.decode<T>("{header}\n", ',', options)

  while reader.next() {
    // A spreadsheet saves a blank row as its commas.
    if reader.row.any(cell => cell != "") { handle(reader.decode<T>(options)) }
  }
}

fn find_quoted_line_break(text: Str) -> Size? {
  var is_quoted = false
  for at, byte in text.bytes {
    if byte == '"' { is_quoted = not is_quoted }
    if is_quoted and byte is '\n' | '\r' { return at }
  }

  none
}
