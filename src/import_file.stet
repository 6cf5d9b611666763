// Reads the order system's export into rows of text, or refuses it whole. What each row means is
// for import_plan.stet to say.
import calls
import csv
import unicode
import ../share/import_limits { max_rows }

// Each ignored column's name is given once, and is empty if it has none.
pub data Sheet { rows: List<Row>, ignored_columns: List<Text> }

// `number` is the one that a spreadsheet shows. A file with no reasons gives empty cells for them.
pub data Row {
  number: Int,
  order: Text,
  name: Text,
  email: Text,
  model: Text,
  delivered_on: Text,
  return_asked_on: Text = "",
  return_reason: Text = "",
}

pub fn Row.mentions_return(self) -> Bool { @return_asked_on != "" or @return_reason != "" }

// `if_missing` is added to the refusal of a file that lacks the column.
table Column      | is_required: Bool | if_missing: Str {
  order           | true              | ""
  name            | true              | ""
  email           | true              | ""
  model           | true              | ""
  delivered_on    | true              | ""
  return_asked_on | true              | " It has to be there, but its cells may be empty."
  return_reason   | false             | ""
}

type Header { size: Int, positions: Map<Column, Int>, ignored: List<Text> }
  // An export whose returns weren't found would pass for one that has none.
  claim @positions.has(:return_asked_on)

pub fn read(bytes: [u8]) -> Sheet {
  text = bytes.utf8()
    else fail calls.invalid("That file isn't UTF-8 text. Save it as \"CSV UTF-8\", and try again.")
  tidied = csv.repair(text, ',', csv.Leniency { trim_around_quotes: true })
  var reader = csv.reader(tidied, ',')
  loop {
    if not next_row(edit reader) { fail calls.invalid("That file is empty.") }
    if not is_empty(reader.row) { break }
  }

  header = find_columns(reader.row)
  header.check_headings(reader.row_number, reader.row)
  var rows = List<Row>()
  while next_row(edit reader) {
    row = header.row(reader.row_number, reader.row) else continue
    if rows.size == max_rows {
      fail calls.invalid("That file has more than {max_rows.with_commas()} rows below its header.")
    }

    rows.push(row)
  }

  Sheet { rows, ignored_columns: header.ignored }
}

fn next_row(edit reader: csv.Reader) -> Bool {
  reader.next() catch e {
    fail calls.invalid("That file can't be read, since {e.kind.message()} on line {e.line}.")
  }
}

fn is_empty(cells: [Text]) -> Bool { cells.all(cell => unicode.trim(cell) == "") }

fn find_columns(headings: [Text]) -> Header {
  var positions = Map<Column, Int>(), ignored = Set<Text>()
  for position, heading in headings {
    name = unicode.trim(heading)
    column = Column.from_name(name.lower_ascii()) else {
      _ = ignored.add(name)
      continue
    }

    if positions.has(column) {
      fail calls.invalid("That file has more than one {column.name} column.")
    }

    positions[column] = position
  }

  if Column.all.first_where(it => it.is_required and not positions.has(it)) is some(missing) {
    fail calls.invalid(
      "That file has no {missing.name} column.{missing.if_missing} The first row has to name the columns, with commas between them."
    )
  }

  Header { size: headings.size, positions, ignored: ignored.into_list() }
}

// Returns none for an empty row.
fn Header.row(self, number: Int, cells: [Text]) -> Row? {
  if is_empty(cells) {
    @check_cells(number, cells)
    return none
  }

  // The cells are read first, since a line end may be why the row is short.
  row = Row {
    number,
    order: @cell(number, cells, :order),
    name: @cell(number, cells, :name),
    email: @cell(number, cells, :email),
    model: @cell(number, cells, :model),
    delivered_on: @cell(number, cells, :delivered_on),
    return_asked_on: @cell(number, cells, :return_asked_on),
    return_reason: @cell(number, cells, :return_reason),
  }

  // A stray comma puts cells in the wrong columns, and a short row may have lost its return.
  if cells.size != @size {
    fail calls.invalid(
      "That file can't be read, since row {number} has {cells.size.with_noun("cell", "cells")} and its header has {@size}."
    )
  }

  row
}

// ## Line ends

// Two stray quotes make one cell of all that's between them, so a cell that has a line end may have
// swallowed a row. Every cell is read here, which refuses such a file. That comes before it's
// trimmed, since its only line end may be at its start.
fn Header.cell(self, number: Int, cells: [Text], column: Column) -> Str {
  claim if succeeds and @positions.get(column) is some(at) and 0 <= at < cells.size {
    not cells[at].has('\n') and not cells[at].has('\r')
  }

  // The file may lack an optional column, and `row` deals with a row that's too short.
  position = @positions.get(column) else return ""
  cell = cells.get(position) else return ""
  if has_line_end(cell) { fail line_end_in(number, column) }
  unicode.trim(cell)
}

// The rule holds even where the cells' text isn't wanted.
fn Header.check_cells(self, number: Int, cells: [Text]) {
  for column in Column.all { _ = @cell(number, cells, column) }
}

// A heading is a cell too. One that has swallowed a row no longer names its column, so it's among
// the ignored, and would pass for an optional column that was left out.
fn Header.check_headings(self, number: Int, headings: [Text]) {
  for column in Column.all {
    if not @positions.has(column)
        and @ignored.any(it => it.lower_ascii().starts_with(column.name) and has_line_end(it)) {
      fail line_end_in(number, column)
    }
  }

  @check_cells(number, headings)
}

fn has_line_end(cell: Str) -> Bool { cell.has('\n') or cell.has('\r') }

fn line_end_in(number: Int, column: Column) -> calls.CallError {
  calls.invalid(
    "That file can't be read, since row {number} has a line end in its {column.name} cell. A stray quote may be the cause."
  )
}
