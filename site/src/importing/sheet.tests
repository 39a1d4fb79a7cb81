import ./files { elm_file, file_of }

test "columns are found in any order and capitals, and others are ignored" {
  sheet = Sheet.read(" EVENT ,Notes,reference,Notes,date\nsold,x,A1,y,2027-01-15,z\nprice\n")
  expect [Column.reference, :date, :event, :price].map(it => sheet.row(2).get(it))
    == ["A1", "2027-01-15", "sold", ""]
  expect sheet.row(3).get(:date) == ""
}

test "a byte order mark, the line ends and the separator make no difference" {
  plain = elm_file()
  saved = each(
    "\u{feff}{plain.replace("\n", "\r\n")}",
    plain.replace("\n", "\r"),
    plain.replace(",", ";").replace("490;000", "490,000"),
  )

  expect Sheet.read(saved) == Sheet.read(plain)
}

test "rows have the numbers that a spreadsheet shows, and blank ones are left out" {
  sheet = Sheet.read(file_of(["", "A1,,,,\"12 Elm\nStreet\"", ",, ,,", ",,,,,,,,,a note", `B"2`]))
  expect sheet.numbers() == [3, 6] and sheet.row(6).get(:reference) == `B"2`
}

test "a file is refused if its columns or its rows can't be told" {
  (file, message) = each(
    ("Reference,Date,Price\nA1", "Row 1 has no Event column."),
    ("", "Row 1 has no Reference column and no Date column and no Event column."),
    ("Reference,Date,Event,date", "Row 1 has two Date columns."),
    ("Reference,Date,Event\nA1\n\"B2\nC3", "Line 3 isn't CSV: a quote isn't closed."),
  )

  said = Sheet.read(file).numbers().size.with_commas() catch mistake { mistake.message }
  expect said == message
}

test "an apostrophe that's part of a name is kept" {
  expect Sheet.read(file_of(["'t Hoekje"])).row(2).get(:reference) == "'t Hoekje"
}

test "rows are written back with their problems, in one column however often that's done" {
  sheet = Sheet.read("Event,Notes,Date,Reference\nsold,\"a, b\",x,A1,extra\nprice\nposted,,,B2\n")
  once = sheet.with_problems(Map.of([(4, ""), (2, "Mend it.")], it => (it.0, it.1.text())))
  expect once
    == "\u{feff}Event,Notes,Date,Reference,,Problem\r\nsold,\"a, b\",x,A1,extra,Mend it.\r\nposted,,,B2,,\r\n"
  expect Sheet.read(once).with_problems(Map.of([2, 3], it => (it, "Again.".text())))
    == once.replace("Mend it.", "Again.").replace("B2,,", "B2,,Again.")
}

test "a cell that a spreadsheet would run is written safely, and reads back as it was" {
  var sheet = Sheet.read(file_of(["=1+1"]))
  for _ in 0..2 {
    file = sheet.with_problems(Map.of([2], it => (it, "".text())))
    expect file.lines()[1].starts_with(`"'=1+1"`)
    sheet = Sheet.read(file)
    expect sheet.row(2).get(:reference) == "=1+1"
  }
}
