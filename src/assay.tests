import ./csv_lines { Fault }

const header = "pool_size,false_negative,false_positive\n"

test "a size that isn't listed takes the rates of the next larger one" {
  assay = parse("{header}8,5%,0.002\n1,1%,0.001\n4,2%,0.003\n")
  expect assay.largest_pool() == 8
  expect assay.rates_at(1).false_negative.text() == "1%"
  expect assay.rates_at(each(2..=4)).false_negative.text() == "2%"
  expect assay.rates_at(each(5..=8)).false_negative.text() == "5%"
  expect assay.rates_at(8).false_positive.text() == "0.2%"
}

test "columns are found by name, as a spreadsheet or a person writes them" {
  text = "\u{feff}false_positive, pool_size, false_negative, note\r\n1%, 6, 2%, from May\r\n"
  rates = parse(text).rates_at(1)
  expect (rates.false_negative.text(), rates.false_positive.text()) == ("2%", "1%")
}

test "blank lines and rows are skipped" {
  expect parse("\n{header}1,1%,1%\n,,\n\n4,2%,1%\n").rows.map(row => row.pool_size) == [1, 4]
}

test "a row with only a note or a space isn't blank" {
  text = "pool_size,false_negative,false_positive,note\n1,1%,1%,\n" + each(",,,kit B", ", ,,")
  expect parse(text) fails Fault.bad_column(csv.RecordError { line: 3, .. })
}

test "a missing column is reported on the header's line, with or without rows" {
  text = "\npool_size,false_negative\n" + each("", "1,1%\n", "1,\"\n")
  expect parse(text) fails Fault.bad_column(csv.RecordError {
    column: "false_positive",
    line: 2,
    ..,
  })
}

test "a second byte-order mark is the header's fault" {
  expect parse("\u{feff}\u{feff}{header}1,1%,1%\n") fails Fault.bad_column(csv.RecordError {
    line: 1,
    ..,
  })
}

test "rates that are missing or ambiguous are refused" {
  expect parse(header) fails Problem.no_rows
  expect parse("{header}4,1%,1%\n2,0,0\n4,2%,1%\n") fails Problem.duplicate_size(4)
  expect parse("{header}0,1%,1%\n") fails Fault.bad_column(csv.RecordError {
    column: "pool_size",
    line: 2,
    ..,
  })

  expect parse("{header}1,5,1%\n") fails Fault.bad_column(csv.RecordError {
    column: "false_negative",
    line: 2,
    ..,
  })

  expect parse("{header}1,1%,\n") fails Fault.bad_column(csv.RecordError {
    column: "false_positive",
    line: 2,
    ..,
  })

  expect parse("pool_size,false_negative\n1,1%\n") fails Fault.bad_column(csv.RecordError { .. })
}

test "every row of a long file is kept, whatever the order" {
  // 385 and 101 have no common factor, so this lists each size from 1 to 384 once.
  sizes = List.filled_by(384, i => (i + 1) * 101 % 385)
  assay = parse(header + sizes.map(size => "{size},0.{size}1,0.0{size}3\n").join(""))
  expect assay.largest_pool() == 384
  for size in 1..=384 {
    rates = assay.rates_at(size)
    expect "{rates.false_negative.value} {rates.false_positive.value}" == "0.{size}1 0.0{size}3"
  }
}
