import ./helpers/files { header, many_rows, week, week_saved_again }

fn refusal(bytes: [u8]) -> Text {
  _ = read(bytes) catch e { return e.message }
  ""
}

test "each cell is read from the column that has its name" {
  rows = read(week).rows
  expect rows.map(row => row.number) == [2, 3, 4, 5]
  expect rows[1] == Row {
    number: 3,
    order: "1002",
    name: "Ray, Bo",
    email: "bo@example.com",
    model: "cloud",
    delivered_on: "2027-01-10",
    return_asked_on: "2027-02-05",
    return_reason: "too firm",
  }
}

test "a file reads the same however a spreadsheet has saved it" {
  same = each(
    week_saved_again,
    week.replace("\n", "\r"),
    week.replace(`,"Ray, Bo",`, " , \" Ray, Bo\" ,\u{a0}"),
    week.replace("order,", "\u{feff}\"order\", "),
  )
  expect read(same).rows == read(week).rows
}

test "the reason's column is optional, and a column that isn't used may be repeated" {
  sheet = read("note,order,name,email,model,delivered_on,return_asked_on, note,,\nx,1,A,B,C,D,,y,,")
  expect sheet.rows
    == [Row { number: 2, order: "1", name: "A", email: "B", model: "C", delivered_on: "D" }]
  expect sheet.ignored_columns == ["note", ""]
}

test "a row's number counts empty rows, and not the line ends in an ignored cell" {
  rows = read("\n,\n{header},note\n1,,,,,,,\"A\nB\"\n\n , ,\n2,,,,,,,").rows
  expect rows.map(row => row.number) == [4, 7]
}

test "a file may have 10,000 rows, and any number of empty ones" {
  expect read(many_rows(10_000) + ",,,,,,\n\n").rows.size == 10_000
  expect read(header).rows.is_empty()
}

test "a file is refused whole, saying why" {
  expect refusal(many_rows(10_001)) == "That file has more than 10,000 rows below its header."
  expect refusal(week.replace("email", "e-mail")).starts_with("That file has no email column.")
  expect refusal(week.replace(",", ";").replace("\"", "")).contains("with commas between them")
  expect refusal(week.replace("return_reason", " Order"))
    == "That file has more than one order column."
  expect refusal(week.replace("return_asked_on", "return_reason")).contains("one return_reason")
  expect refusal(week.replace("Bo\"", "Bo"))
    == "That file can't be read, since a quote isn't closed on line 3."
  expect refusal(concat([week, "1005,Zo", [0xeb], ",,,,,"])).contains("isn't UTF-8")
  expect refusal(each("", "\u{feff}", "\n,,\n")) == "That file is empty."
}

test "a row with too many cells or too few is refused, since its return could be lost" {
  expect refusal(week.replace("\"", "")).contains("row 3 has 8 cells and its header has 7")
  expect refusal(week.replace(",2027-02-27,Changed mind", "")).contains("row 4 has 5 cells")
}

const three_returns = """
  order,name,email,model,delivered_on,return_asked_on,return_reason
  1,Ann Lee,ann@example.com,Cloud,2027-02-16,2027-02-20,Too firm
  2,Bo Ray,bo@example.com,Cloud,2027-02-16,2027-02-20,
  3,Cy Orr,cy@example.com,Cloud,2027-02-16,2027-02-21,

  """

test "a file is refused if stray quotes join its rows, saying where" {
  text = three_returns.replace("\n", each("\n", "\r\n", "\r"))
  expect read(text).rows.map(row => row.mentions_return()) == [true, true, true]

  dittos =
    text.replace("-20,\r", "-20,\"\r").replace("-20,\n", "-20,\"\n").replace("-21,", "-21,\"")
  expect refusal(dittos)
    == "That file can't be read, since row 3 has a line end in its return_reason cell. A stray quote may be the cause."
  names = text.replace("Ann Lee", "\"Ann Lee").replace("Cy Orr", "Cy Orr\"")
  expect refusal(names).contains("row 2 has a line end in its name cell")
}

test "a line end is refused anywhere in the seven columns, even in the header or an empty row" {
  (position, end) = (each(0..7), each("\n", "\r", "\r\n"))
  name = Column.all[position].name
  for cell in ["{end}a", "a{end}b", "a{end}", "{end}"] {
    line = ",".repeat(position) + "\"{cell}\"" + ",".repeat(6 - position)
    expect refusal(week + line).contains("row 6 has a line end in its {name} cell")
  }

  for heading in ["{end}{name}", "{name}{end}"] {
    expect refusal(week_with_heading(position, heading))
      .contains("row 1 has a line end in its {name} cell")
  }
}

test "a line end is given as the cause, even if its row then has too few cells" {
  text = three_returns.replace("Ann Lee", "\"Ann Lee").replace("cy@example.com", "cy@example.com\"")
  expect refusal(text).contains("row 2 has a line end in its name cell")
}

test "an ignored column's heading may have a line end" {
  expect read("{header},\"Order\ndate\"").ignored_columns == ["Order\ndate"]
}

test "whatever a spreadsheet writes is read back, unless it has a line end" (names: List<Text>) {
  var writer = csv.Writer.for_programs(',')
  writer.write_row(["name", "order", "email", "model", "delivered_on", "return_asked_on"])
  for name in names { writer.write_row([name, "1", "", "", "", ""]) }
  text = writer.take_text()
  if names.find_where(name => name.contains("\n") or name.contains("\r")) is some(i) {
    expect refusal(text).contains("row {i + 2} has a line end in its name cell")
    return
  }

  rows = read(text).rows
  expect rows.size == names.size
  for i, row in rows {
    expect row.name == unicode.trim(names[i]) and row.number == i + 2
  }
}

// ## A file is read in full, or not at all

type Position = Int where 0 <= it < 7

// week.csv, with the column at that position headed `name`.
fn week_with_heading(position: Position, name: Str) -> Text {
  var names = header.split(',').list().map(it => Text(it)), writer = csv.Writer.for_programs(',')
  names[position] = name
  writer.write_row(names)
  week.replace("{header}\n", writer.take_text())
}

test "however a column is headed, a file that's accepted has each delivery and each return" (
  position: Position,
  name: Text,
) {
  sheet = read(week_with_heading(position, name)) catch _ { return }
  expect sheet.rows == read(week).rows or sheet.ignored_columns == [unicode.trim(name)]
  expect sheet.rows.map(row => Row { ..row, return_reason: "" })
    == read(week).rows.map(row => Row { ..row, return_reason: "" })
}

type LineIndex = Int where 0 <= it < 4

// A quote at the start of a cell, and one at the end of a cell, which may be in the header.
data StrayQuotes {
  opening_line: LineIndex,
  closing_line: LineIndex,
  position: Position,
  closing_position: Position?,
}

type FewStrayQuotes = List<StrayQuotes> where it.size <= 2

test "wherever quotes stray among the seven columns, a file that's accepted has every row" (
  strays: FewStrayQuotes,
) {
  var lines = three_returns.lines().map(line => line.split(',').list().map(cell => Text(cell)))
  for stray in strays {
    lines[stray.opening_line][stray.position] = "\"{lines[stray.opening_line][stray.position]}"
    lines[stray.closing_line][stray.closing_position else stray.position] += "\""
  }

  sheet = read(lines.map(cells => cells.join(",")).join(each("\n", "\r\n", "\r"))) catch _ {
    return
  }

  expect sheet.rows.map(row => row.number) == [2, 3, 4]
  expect sheet.rows.all(row => row.return_asked_on.contains("2027-02-2"))
}
