import ./files { elm_file, file_of }

test "columns are found in any order and capitals, and others are ignored" {
  sheet = Sheet.read(" EVENT ,Notes,reference,Notes,date\nsold,x,A1,y,2027-01-15,z\nprice\n")
  expect [Column.reference, :date, :event, :price].map(it => sheet.cell(2, it))
    == ["A1", "2027-01-15", "sold", ""]
  expect sheet.cell(3, :date) == ""
}

test "a byte order mark, the line ends and the separator make no difference" {
  plain = elm_file()
  saved = each(
    "\u{feff}{plain.replace("\n", "\r\n")}",
    plain.replace("\n", "\r"),
    plain.replace(",", ";").replace("490;000", "490,000"),
  )

  expect Sheet.read(saved) == Sheet.read(plain)
}

test "rows have the numbers that a spreadsheet shows, and blank ones are left out" {
  sheet = Sheet.read(file_of(["", "A1,,,,\"12 Elm\nStreet\"", ",, ,,", ",,,,,,,,,a note", `B"2`]))
  expect sheet.numbers() == [3, 6] and sheet.cell(6, :reference) == `B"2`
}

test "a file is refused if its columns or its rows can't be told" {
  (file, message) = each(
    ("Reference,Date,Price\nA1", "Row 1 has no Event column."),
    ("", "Row 1 has no Reference column and no Date column and no Event column."),
    ("Reference,Date,Event,date", "Row 1 has two Date columns."),
    ("Reference,Date,Event\nA1\n\"B2\nC3", "Line 3 isn't CSV: a quote isn't closed."),
  )

  said = Sheet.read(file).numbers().size.with_commas() catch mistake { mistake.message }
  expect said == message
}

test "an apostrophe that's part of a name is kept" {
  expect Sheet.read(file_of(["'t Hoekje"])).cell(2, :reference) == "'t Hoekje"
}
