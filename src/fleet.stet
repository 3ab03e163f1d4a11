// Reads the fleet file, which is CSV with a row for each unit.
import csv
import ./unit_row { Decoder, Reading, required_columns, used_columns }

// A row whose values can't be used is kept too, so that whoever looks for that unit learns why.
pub data Entry { line: Size, station: Text, serial: Text, reading: Reading }

pub fn Entry.name(self) -> Text { "{@station}  {@serial}" }

pub data MissingColumn { name: Text }
pub data BadHeader { line: Size, problem: Text }

const byte_order_mark = "\u{feff}"

// Fails only if the file as a whole can't be read as a table with the right columns.
pub fn parse(text: Str) -> List<Entry> {
  // A second header may begin with a byte-order mark too, and the reader allows no quote after one.
  readable = text.replace("\n{byte_order_mark}\"", "\n\"")

  // A reader with names stops at a ragged row, so this one has none.
  var reader = csv.reader(readable, ',')
  headings: List<Text> = if reader.next() { reader.row } else { [] }
  header = Header.read(reader.line, headings)
  var decoder = Decoder(header.names)
  file_lines = readable.lines()

  var entries = List<Entry>(), has_whole_row = false
  while reader.next() {
    (cells, width) = (reader.row[..], header.names.size)
    if cells.size == width { has_whole_row = true }
    header.check_for_second(reader.line, cells)
    if may_join_rows(cells, width) {
      entries.append(refuse_joined_rows(header, reader.line, cells))
    } else if cells.size != width {
      entries.push(header.entry(reader.line, cells, :refused("it has {header.mismatch(cells)}")))
    } else {
      entries.push(header.entry(reader.line, cells, decoder.read(file_lines[reader.line - 1..])))
    }
  }

  // A header that has swallowed the first row fits none of the others.
  if header.may_hold_row and not has_whole_row {
    fail csv.ParseError { line: header.line, kind: :unclosed_quote }
  }

  entries
}

type Header {
  line: Size,
  names: List<Text>,   // blank for a column that isn't used, since those may repeat
  may_hold_row: Bool,  // what follows a line break in it looks like a unit's row
}

fn Header.read(line: Size, cells: [Text]) -> Header {
  if may_join_rows(cells, cells.size) {
    fail BadHeader {
      line,
      problem: "a quote isn't closed, or a heading has both a line break and a comma: "
        + "remove the quote or comma",
    }
  }

  names = cells.map(heading => {
    name = trim_heading(heading).lower_ascii()
    if used_columns.has(name) { name } else { Text() }
  })

  if used_columns.any(name => names.count(other => other == name) > 1) {
    fail csv.ParseError { line, kind: :duplicate_column }
  }

  for name in required_columns {
    if not names.has(name) { fail MissingColumn { name } }
  }

  // That column may be left out, so a slip in its name would drop the limit unannounced.
  if not names.has("top_oil_limit") and cells.first_where(speaks_of_oil_limit) is some(heading) {
    fail BadHeader {
      line,
      problem: "if the column \"{heading}\" is the top oil's limit, head it top_oil_limit, "
        + "and otherwise rename it",
    }
  }

  may_hold_row =
    cells.join(",").cut('\n').1 is some(rest) and looks_like_row(rest, used_columns.size)
  Header { line, names, may_hold_row }
}

fn speaks_of_oil_limit(heading: Text) -> Bool {
  lower = heading.lower_ascii()
  lower.contains("oil") and lower.contains("limit")
}

fn trim_heading(heading: Str) -> Str { heading.trim_prefix(byte_order_mark).trim() }

fn has_heading(cells: [Text], name: Str) -> Bool {
  cells.any(cell => trim_heading(cell).equals_no_case_ascii(name))
}

// Every row is read by this header, so the file fails if a later one has other columns.
fn Header.check_for_second(self, line: Size, cells: [Text]) {
  if has_heading(cells, "serial") and has_heading(cells, "rating_mva") {
    if not @has_same_columns(line, cells) {
      fail BadHeader {
        line,
        problem: "a second header must have the same columns as the first, in the same places",
      }
    }
  } else if may_join_rows(cells, @names.size) {
    // Stray quotes may have taken one in. A note may name a few columns, but hardly all of them.
    for offset, parts in split_into_lines(cells) {
      if required_columns.all(name => has_heading(parts, name)) {
        @check_for_second(line + offset, parts)
      }
    }
  }
}

fn Header.has_same_columns(self, line: Size, cells: [Text]) -> Bool {
  second = Header.read(line, cells) catch MissingColumn(_) { return false }
  used_columns.all(name => second.names.find(name) == @names.find(name))
}

fn Header.entry(self, line: Size, cells: [Text], take reading: Reading) -> Entry {
  Entry { line, station: @cell(cells, "station"), serial: @cell(cells, "serial"), reading }
}

// The cell is blank if the row is too short to have it.
fn Header.cell(self, cells: [Text], column: Str) -> Text {
  position = @names.find(column) else panic("the header was checked")
  (cells.get(position) else "").trim()
}

fn Header.mismatch(self, cells: [Text]) -> Text {
  "{cells.size.with_noun("cell", "cells")} where the header has {@names.size}"
}

// Two stray quotes, such as ditto marks, make one well-formed cell of all that's between them. That
// takes in a comma or makes the row ragged, short of the limits that README.md gives.
fn may_join_rows(cells: [Text], width: Size) -> Bool {
  cells.any(cell => cell.has('\n') and (cell.has(',') or cells.size != width))
}

// It may be a little short, since it may have been ragged to begin with.
fn looks_like_row(line: Str, width: Size) -> Bool {
  4 * line.split(',').count() > 3 * width
    and line.split(',').any(part => part.trim().to_float() is not none)
}

// Returns the cells that each of a row's lines would have, if no quotes had joined them.
fn split_into_lines(cells: [Text]) -> List<List<Text>> {
  var lines = List<List<Text>>(), current = List<Text>()
  for cell in cells {
    if not cell.has('\n') {
      current.push(cell)
      continue
    }

    for index, part in cell.split('\n').list() {
      if index > 0 { lines.push(replace(edit current, [])) }
      for piece in part.split(',') { current.push(piece) }
    }
  }

  lines.push(current)
  lines
}

// Returns an entry for each line of the row, so that each unit can still be found.
fn refuse_joined_rows(header: Header, first_line: Size, cells: [Text]) -> List<Entry> {
  lines = split_into_lines(cells)
  last_line = first_line + lines.size - 1
  var reason = "a stray quote seems to join lines {first_line} to {last_line} into one row"
  if cells.size != header.names.size { reason.add(", of {header.mismatch(cells)}") }
  reason.add(": remove the quotes, or if they hold a note, its line breaks")

  var entries = List<Entry>()
  for offset, parts in lines {
    // The first and last lines are never blank in the file, since each has a quote.
    line = first_line + offset
    if first_line < line < last_line and parts.join(",").is_blank() { continue }
    entries.push(header.entry(line, parts, :refused(reason)))
  }

  entries
}
