// Reads CSV in which a row is one line. A cell of several lines can't be told from a stray quote,
// such as a ditto mark, that has swallowed the rows after it.
import csv

pub data LineBreakInCell { line: Int }

pub LineBreakInCell is Shown {
  fn text(self) -> Text {
    "a quote isn't closed, on line {@line} (a row is one line, so quotes can't hold a line break)"
  }
}

// Finds the columns by their names in the header, and trims the cells.
pub fn decode<T: csv.Csv + Owned>(text: Str) -> List<T> {
  end = find_quoted_line_break(text) else return decode_csv<T>(text)
  line = text[..end].count("\n") + 1

  // An earlier line's fault comes first, and csv has better advice for a quote in mid-cell.
  _ = decode_csv<T>(text[..end]) catch csv.ParseError(e) {
    if e.line < line or e.kind is :bare_quote | :text_after_quote { fail e }
  }

  fail LineBreakInCell { line }
}

fn decode_csv<T: csv.Csv + Owned>(text: Str) -> List<T> {
  csv.decode<T>(text, ',', csv.RecordOptions { trim_cells: true })
}

fn find_quoted_line_break(text: Str) -> Size? {
  var is_quoted = false
  for at, byte in text.bytes {
    if byte == '"' { is_quoted = not is_quoted }
    if is_quoted and byte is '\n' | '\r' { return at }
  }

  none
}
