import ./sheet

fn results_in(text: Str) -> Screening {
  parse(text, schedule.tests_in(sheet.steps_for(:pools([3]), 5)), portions: 4)
}

fn with_rows(rows: Str) -> Screening { results_in("test,samples,result\n{rows}") }

const first_worklist = "test,samples,result\nP1,1 2 3,\nP2,4 5,\n"

test "an empty result or a missing row means not done" {
  expect csv_for(with_rows(each("", "P2,4 5,", "P2,4 5, \t", "S4,4,"))) == first_worklist
  expect csv_for(results_in("test,samples,result")) == first_worklist
}

test "a file is read as a spreadsheet or a person may save it" {
  text = "\u{feff}result, samples ,note,test\r\n"
    + "nEGATIVE,5,\"faint, so read twice\",S5\r\n"
    + ",,,\r\n,,second plate,\r\n\r\n"
    + " Positive ,\" 5  4\",,\tP2 \r\n"
  expect csv_for(results_in(text))
    == "test,samples,result\nP1,1 2 3,\nP2,4 5,positive\nS4,4,\nS5,5,negative\n"
}

test "a column that's named twice is refused, even if the only row has just a note" {
  expect results_in(
    "test,samples,result, test,note\n,,,,second plate"
  ) fails csv_lines.Fault.bad_column(csv.RecordError { line: 2, .. })
}

test "a test that isn't on the sheet is refused" {
  name = each("P3", "p1", "P1.1", "S0", "S6", "S01", "G1.R1", "")
  expect with_rows("{name},1 2 3,{each("", "negative", "failed")}") fails BadRow.not_on_sheet(_)
}

test "a test that's listed twice is refused, if neither row says failed" {
  (first, second) = (each("", "positive"), each("", "positive", "negative"))
  expect with_rows("P1,1 2 3,{first}\nP2,4 5,\nP1,3 2 1,{second}") fails BadRow.duplicate("P1")
}

test "samples that aren't exactly the test's are refused" {
  samples = each("", "1 2", "1 2 3 4", "1 2 4", "1 2 2", "1 2 3 3", "1-3", "1 2 3 x", "123", "4 5")
  result = each("", "negative", "failed")
  expect with_rows("P1,{samples},{result}") fails BadRow.other_samples("P1")
  expect with_rows("S1,{samples},") fails BadRow.other_samples("S1")
}

test "any other word as a result is refused" {
  word = each("pos", "+", "0", "none", "positive?", "not positive", "fail", "failed twice")
  expect with_rows("P2,4 5,{word}") fails BadRow.unknown_result("P2")
}

test "a failed row is kept, with its repeat straight after it" {
  (failed, repeat) = (each("failed", " FAILED ", "fAiled"), each("", "negative", "failed"))
  (first, second) = ("P1,1 2 3,{failed}\n", "P1,3 2 1,{repeat}\n")
  expect csv_for(with_rows(each("{first}P2,4 5,\n{second}", "{second}P2,4 5,\n{first}")))
    == "test,samples,result\nP1,1 2 3,failed\nP1,1 2 3,{repeat}\nP2,4 5,\n"
}

test "a third row is refused, whatever the three say" {
  (other, third) = (each("", "positive", "failed"), each("", "positive", "failed"))
  two = each("P2,4 5,failed\nP2,4 5,{other}", "P2,4 5,{other}\nP2,4 5,failed")
  expect with_rows("{two}\nP2,4 5,{third}") fails BadRow.third_row("P2")
}

test "both of a test's rows are checked" {
  expect with_rows("P2,4 5,failed\nP2,4,negative") fails BadRow.other_samples("P2")
  expect with_rows("P2,4 5,negative\nP2,4,failed") fails BadRow.other_samples("P2")
  expect with_rows("P2,4 5,failed\nP2,4 5,faint") fails BadRow.unknown_result("P2")
}

// A row for sample #'s own test, and part of the message if it's refused on line #.
table RowKind      | row: Str        | complaint: Str {
  good             | "S#,#,"         | ""
  not_called_for   | "S#,#,positive" | "S# has a result, but"
  unknown_test     | "X#,#,"         | `"X#" isn't on the sheet`
  duplicate        | "S1,1,"         | "S1 is listed twice"
  other_samples    | "S#,1,"         | "S# has other samples"
  unknown_result   | "S#,#,maybe"    | "the result of S# must be"
  too_few_cells    | "S#,#"          | "cells than the header, on line #"
  too_many_cells   | "S#,#,,"        | "cells than the header, on line #"
  open_quote       | `S#,#,"`        | "a quote isn't closed, on line #"
  bare_quote       | `S#,#",`        | "contains a quote, on line #"
  text_after_quote | `"S"#,#,`       | "closing quote, on line #"
  bare_cr          | "S#,#\r,"       | "by an LF, on line #"
}

test "the first bad row is reported whatever its fault, and a run that isn't called for last" {
  kinds = [each(RowKind.all), each(RowKind.all), each(RowKind.good, :open_quote)]
  var rows: Text = "S1,1,\n", bad = List<Text>(), uncalled = List<Text>()
  for at, kind in kinds {
    line = "{at + 3}"
    rows.add(kind.row.replace("#", line) + "\n")
    complaint = kind.complaint.replace("#", line)
    match kind {
      :good => {}
      :not_called_for => uncalled.push(complaint)
      else => bad.push(complaint)
    }
  }

  var message = ""
  _ = with_rows(rows) catch e { message = "{e}" }
  match (bad + uncalled).first() {
    some(complaint) => expect message.contains(complaint)
    none => expect message == ""
  }
}
