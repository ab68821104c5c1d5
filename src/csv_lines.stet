// Reads CSV in which a row is one line. A cell of several lines can't be told from a stray quote,
// such as a ditto mark, that has swallowed the rows after it.
import csv

// Why a line can't be read.
pub type Fault =
  | not_csv(csv.ParseError)
  | bad_column(csv.RecordError)
  | line_break_in_cell(line: Int)

pub Fault is Shown {
  fn text(self) -> Text {
    match self {
      :not_csv(e) => "{e}"
      :bad_column(e) => "{e}"
      :line_break_in_cell(line) => "a quote isn't closed, on line {line} "
        + "(a row is one line, so quotes can't hold a line break)"
    }
  }
}

const options = csv.RecordOptions { trim_cells: true }
const padding = ascii_set(" \t")  // what trim_cells removes

// Passes on each row that isn't blank, and fails at the first that can't be read. Columns are found
// by their names in the header, and cells are trimmed.
pub fn each_row<T: csv.Csv + Owned>(text: Str, handle: fn(T)) {
  // csv would follow an open quote onto the next line, so its input has to end there. It then
  // fails on that line, if not before.
  line_break = find_quoted_line_break(text)
  lines = text[..line_break else text.size]
  {
    var reader = csv.named_reader(lines, ',')
    used = used_columns<T>(reader)
    while reader.next() {
      if unless_blank<T>(reader, used) is some(row) { handle(row) }
    }
  } catch e {
    match e {
      csv.RecordError(error) => fail Fault.bad_column(error)
      csv.ParseError(error) => fail fault_for(error, line_break.map(_ => lines.count("\n") + 1))
    }
  }
}

// The positions of T's columns. A missing one is the header's fault, even if there are no rows.
fn used_columns<T: csv.Csv + Owned>(reader: csv.Reader) -> List<Size> {
  var header = ""
  csv.add_exact_row(edit header, reader.names, ',')
  _ = csv.decode<T>(header, ',', options) catch csv.RecordError(e) {
    fail csv.RecordError { ..e, line: reader.line }
  }

  csv.column_names<T>()
    .filter_map(used => reader.names.find_where(name => name.trim_chars(padding) == used))
}

// Returns none for a blank row, which a spreadsheet saves as its commas. A row that also has spaces
// or a note is only blank if T allows empty cells, and is otherwise refused.
fn unless_blank<T: csv.Csv + Owned>(reader: csv.Reader, used: [Size]) -> T? {
  if reader.row.all(cell => cell == "") { return none }
  row = reader.decode<T>(options)
  if used.all(at => reader.row[at].trim_chars(padding) == "") { none } else { some(row) }
}

// A line that ends inside quotes is refused for that, unless csv has found the quote to be in
// mid-cell, for which it has better advice.
fn fault_for(error: csv.ParseError, line_left_open: Int?) -> Fault {
  if error.line == line_left_open and error.kind is not (:bare_quote | :text_after_quote) {
    :line_break_in_cell(error.line)
  } else {
    :not_csv(error)
  }
}

fn find_quoted_line_break(text: Str) -> Size? {
  var is_quoted = false
  for at, byte in text.bytes {
    if byte == '"' { is_quoted = not is_quoted }
    if is_quoted and byte is '\n' | '\r' { return at }
  }

  none
}
