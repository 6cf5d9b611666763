// Reads the order system's export into rows of text, or refuses it whole. What each row means is
// for import_plan.stet to say.
import calls
import csv
import unicode
import ../share/import_limits { max_rows }

// Each ignored column's name is given once, and is empty if it has none.
pub data Sheet { rows: List<Row>, ignored_columns: List<Text> }

// `number` is the one that a spreadsheet shows. A file with no reasons gives empty cells for them.
pub data Row {
  number: Int,
  order: Text,
  name: Text,
  email: Text,
  model: Text,
  delivered_on: Text,
  return_asked_on: Text = "",
  return_reason: Text = "",
}

pub fn Row.mentions_return(self) -> Bool { @return_asked_on != "" or @return_reason != "" }

table Column      | is_required: Bool {
  order           | true
  name            | true
  email           | true
  model           | true
  delivered_on    | true
  return_asked_on | true
  return_reason   | false
}

type Header { size: Int, positions: Map<Column, Int>, ignored: List<Text> }
  // An export whose returns weren't found would pass for one that has none.
  claim @positions.has(:return_asked_on)

pub fn read(bytes: [u8]) -> Sheet {
  text = bytes.utf8()
    else fail calls.invalid("That file isn't UTF-8 text. Save it as \"CSV UTF-8\", and try again.")
  tidied = csv.repair(text, ',', csv.Leniency { trim_around_quotes: true })
  var reader = csv.reader(tidied, ',')
  loop {
    if not next_row(edit reader) { fail calls.invalid("That file is empty.") }
    if not is_empty(reader.row) { break }
  }

  header = read_header(reader.row_number, reader.row)
  var rows = List<Row>()
  while next_row(edit reader) {
    row = header.row(reader.row_number, reader.row) else continue
    if rows.size == max_rows {
      fail calls.invalid("That file has more than {max_rows.with_commas()} rows below its header.")
    }

    rows.push(row)
  }

  Sheet { rows, ignored_columns: header.ignored }
}

fn next_row(edit reader: csv.Reader) -> Bool {
  reader.next() catch e {
    fail calls.invalid("That file can't be read, since {e.kind.message()} on line {e.line}.")
  }
}

fn is_empty(cells: [Text]) -> Bool { cells.all(cell => unicode.trim(cell) == "") }

fn read_header(number: Int, cells: [Text]) -> Header {
  var positions = Map<Column, Int>(), ignored = Set<Text>()
  for position, cell in cells {
    name = unicode.trim(cell)
    column = Column.from_name(name.lower_ascii()) else {
      _ = ignored.add(name)
      continue
    }

    if positions.has(column) {
      fail calls.invalid("That file has more than one {column.name} column.")
    }

    positions[column] = position
  }

  if Column.all.first_where(it => it.is_required and not positions.has(it)) is some(missing) {
    hint = if missing is :return_asked_on {
      " It has to be there, but its cells may be empty."
    } else {
      ""
    }

    fail calls.invalid(
      "That file has no {missing.name} column.{hint} The first row has to name the columns, with commas between them."
    )
  }

  // A heading that has swallowed a row no longer names its column, and this one is optional.
  if not positions.has(:return_reason)
      and ignored.any(it => it.lower_ascii().starts_with("return_reason") and has_line_end(it)) {
    fail line_end_in(number, :return_reason)
  }

  header = Header { size: cells.size, positions, ignored: ignored.into_list() }
  header.check_line_ends(number, cells)
  header
}

fn has_line_end(cell: Str) -> Bool { cell.has('\n') or cell.has('\r') }

// Two stray quotes make one cell of all that's between them. This comes before a cell is trimmed,
// since a swallowed row may leave its only line end at the cell's start.
fn Header.check_line_ends(self, number: Int, cells: [Text]) {
  broken = Column.all.first_where(column => {
    @positions.get(column) is some(at) and cells.get(at) is some(cell) and has_line_end(cell)
  })

  if broken is some(column) { fail line_end_in(number, column) }
}

fn line_end_in(number: Int, column: Column) -> calls.CallError {
  calls.invalid(
    "That file can't be read, since row {number} has a line end in its {column.name} cell. A stray quote may be the cause."
  )
}

// Returns none for an empty row.
fn Header.row(self, number: Int, cells: [Text]) -> Row? {
  @check_line_ends(number, cells)
  if is_empty(cells) { return none }

  // A stray comma puts cells in the wrong columns, and a short row may have lost its return.
  if cells.size != @size {
    fail calls.invalid(
      "That file can't be read, since row {number} has {cells.size.with_noun("cell", "cells")} and its header has {@size}."
    )
  }

  Row {
    number,
    order: @cell(cells, :order),
    name: @cell(cells, :name),
    email: @cell(cells, :email),
    model: @cell(cells, :model),
    delivered_on: @cell(cells, :delivered_on),
    return_asked_on: @cell(cells, :return_asked_on),
    return_reason: @cell(cells, :return_reason),
  }
}

fn Header.cell(self, cells: [Text], column: Column) -> Text {
  // A cell that has a line end may have swallowed a row.
  proved require if @positions.get(column) is some(at) and 0 <= at < cells.size {
    not cells[at].has('\n') and not cells[at].has('\r')
  }

  position = @positions.get(column) else return ""
  unicode.trim(cells[position])
}
