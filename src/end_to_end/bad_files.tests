// Files of rates and of results that are refused, and notes that might hide their rows.
import server/scenarios { write_file }
import ../main { nested_26, output_of, refusal, with_results, with_tool }

test "a bad file of rates is refused, with the place" with scenarios {
  with_tool(() => {
    options = "--samples 9 --frequency 1% --material 3 --max-missed 1 --rates"
    expect refusal("{options} absent.csv") == "poolplan: absent.csv: no such file or folder"
    expect refusal("{options} twice.csv") == "poolplan: twice.csv: pool size 4 is listed twice"
    expect refusal("{options} typo.csv")
      == "poolplan: typo.csv: false_negative: must be from 0 to 1, "
        + "such as 0.02, or a percentage, such as 2%, on line 3"
  })
}

test "a bad file of results is refused, with the row's test" with scenarios {
  start = "test,samples,result\nP1,1 2 3 4 5 6 7 8 9,negative\nP2,10 11 12 13 14 15 16 17 18"
  cases: List<(Text, Str)> = [
    (
      "{start},negative\nP3,19 20 21 22 23 24 25,negative\n",
      "P3 has other samples than on the sheet (have the options changed?)",
    ),
    (
      "{start},positive\nP2.2,13 14 15,negative\nS14,14,positive\n",
      "S14 has a result, but the other results don't call for it",
    ),
    ("{start},\nP4,27 28,\n", `the test "P4" isn't on the sheet (have the options changed?)`),
    ("{start},\nS3,3,\nS3,3,\n", "S3 is listed twice"),
    ("{start},faint\n", "the result of P2 must be positive, negative, failed or empty"),
    (
      "{start},failed\nP2,10 11 12 13 14 15 16 17 18,failed\nP2,10 11 12 13 14 15 16 17 18,negative",
      "P2 is listed more than twice",
    ),
    (
      "{start},failed\nP2.1,10 11 12,negative\n",
      "P2.1 has a result, but the other results don't call for it",
    ),
    ("{start},\nP1.2,4 5 6,failed\n", "P1.2 has a failed run, but the results don't call for it"),
    ("test,result\n", "samples: there's no column with this name, on line 1"),
    ("test,samples\nS3,3\n", "result: there's no column with this name, on line 1"),
    ("", "test: there's no column with this name, on line 1"),
  ]
  options = nested_26 + each(" --results", " --worklist --results")
  with_tool(() => {
    expect refusal("{options} absent.csv") == "poolplan: absent.csv: no such file or folder"
    for (results, message) in cases {
      write_file("results.csv", results)
      expect refusal("{options} results.csv") == "poolplan: results.csv: {message}"
    }
  })
}

test "a bad result is named ahead of a later row that has lost a comma" with scenarios {
  results = "test,samples,result\nP1,1 2 3 4 5 6 7 8 9,maybe\nP2,10 11 12 13 14 15 16 17 18\n"
  with_results(results, () => {
    expect refusal("{nested_26} --results results.csv")
      == "poolplan: results.csv: the result of P1 must be positive, negative, failed or empty"
  })
}

fn expect_refused_for_quotes(arguments: Str, file: Str, line: Int) {
  message = refusal(arguments)
  expect message.starts_with("poolplan: {file}: ") and message.contains("quote")
  expect "{message} ".contains(", on line {line} ")
}

test "ditto marks don't hide a result" with scenarios {
  results = """
    test,samples,result,note
    P1,1 2 3 4 5 6 7 8 9,negative,kit A
    P2,10 11 12 13 14 15 16 17 18,negative,"
    P3,19 20 21 22 23 24 25 26,positive,"

    """
  with_results(results, () => {
    expect_refused_for_quotes("{nested_26} --results results.csv", "results.csv", 3)
  })
}

test "ditto marks don't hide a row of rates" with scenarios {
  rates = """
    pool_size,false_negative,false_positive,note
    1,0.5%,0.2%,kit A
    8,1.5%,0.3%,"
    16,4%,0.4%,"

    """
  options = "--samples 380 --frequency 0.5% --rates noted.csv --material 3 --max-miss-rate 7%"
  with_tool(() => {
    write_file("noted.csv", rates)
    expect_refused_for_quotes(options, "noted.csv", 3)
  })
}

// What someone may type in a column of their own, and whether that's one cell on one line.
table Note    | written: Str      | is_proper: Bool {
  empty       | ""                | true
  plain       | "kit A"           | true
  quoted      | `"dry, 5"" tray"` | true
  lone_quote  | `""""`            | true
  ditto       | `"`               | false
  opening     | `"faint`          | false
  closing     | `tray 5"`         | false
  doubled     | `"5""`            | false
  extra_ditto | `dry,"`           | false
  with_lf     | "\"one\ntwo\""    | false
  with_crlf   | "\"one\r\ntwo\""  | false
  with_cr     | "\"one\rtwo\""    | false
}

type LineEnd = lf | crlf | blank_line

// Adds a note to each of the lines, and gives the command that file. It has to print what it does
// without the notes, or else refuse the first line whose note isn't proper.
fn expect_no_hidden_row(command: Str, lines: [Str], notes: [Note], line_end: LineEnd) {
  ending = match line_end {
    :lf => "\n"
    :crlf => "\r\n"
    :blank_line => "\n\n"
  }

  var text = "", bad_lines = List<Int>()
  for at, line in lines {
    if not notes[at].is_proper { bad_lines.push(text.count("\n") + 1) }
    text.add("{line},{notes[at].written}{ending}")
  }

  write_file("plain.csv", lines.join("\n"))
  write_file("noted.csv", text)
  match bad_lines.first() {
    some(line) => expect_refused_for_quotes("{command} noted.csv", "noted.csv", line)
    none => expect output_of("{command} noted.csv") == output_of("{command} plain.csv")
  }
}

type LineIndex = Int where 0 <= it <= 3

test "whatever the notes, every row of either file is read, or the file is refused" (
  placed: [(LineIndex, Note); 2],
  line_end: LineEnd,
) with scenarios {
  var notes = [Note.plain; 4]
  for (at, note) in placed { notes[at] = note }

  // Each of these rows shows in the output.
  rates = ["pool_size,false_negative,false_positive", "1,1%,1%", "2,2%,2%", "3,3%,3%"]
  results = ["test,samples,result", "S1,1,negative", "S2,2,failed", "S3,3,positive"]
  options = "--samples 3 --frequency 1% --max-missed 1"
  with_tool(() => {
    expect_no_hidden_row("{options} --material 2 --all --rates", rates, notes, line_end)
    expect_no_hidden_row(
      "{options} --material 1 --rates rates.csv --results",
      results,
      notes,
      line_end,
    )
  })
}
