// Judges the fleet file's header, and any second one that comes of joining two files.
import csv
import ./stray_quotes { Line }
import ./unit_row { required_columns, used_columns }

pub data MissingColumn { name: Text }
pub data BadHeader { line: Size, problem: Text }

pub const byte_order_mark = "\u{feff}"

// No unit's row has both of these as cells, so a row that does is a header.
const telling_columns: List<Text> = ["serial", "rating_mva"]

// A name is blank for a column that isn't used, since those may repeat.
pub type Header { pub readonly names: List<Text> }

pub fn Header.read(line: Size, cells: [Text]) -> Header {
  if cells.any(stray_quotes.has_line_break_and_comma) {
    fail BadHeader {
      line,
      problem: "a quote isn't closed, or a heading has both a line break and a comma: "
        + "remove the quote or comma",
    }
  }

  names = cells.map(heading => {
    name = trim_heading(heading).lower_ascii()
    if used_columns.has(name) { name } else { Text() }
  })

  if used_columns.any(name => names.count(other => other == name) > 1) {
    fail csv.ParseError { line, kind: :duplicate_column }
  }

  for name in required_columns {
    if not names.has(name) { fail MissingColumn { name } }
  }

  // That column may be left out, so a slip in its name would drop the limit unannounced.
  if not names.has("top_oil_limit") and cells.first_where(speaks_of_oil_limit) is some(heading) {
    fail BadHeader {
      line,
      problem: "if the column \"{heading}\" is the top oil's limit, head it top_oil_limit, "
        + "and otherwise rename it",
    }
  }

  Header { names }
}

fn trim_heading(heading: Str) -> Str { heading.trim_prefix(byte_order_mark).trim() }

fn speaks_of_oil_limit(heading: Text) -> Bool {
  lower = heading.lower_ascii()
  lower.contains("oil") and lower.contains("limit")
}

// The cell is blank if the row is too short to have it.
pub fn Header.cell(self, cells: [Text], column: Str) -> Text {
  position = @names.find(column) else panic("the header was checked")
  (cells.get(position) else "").trim()
}

// Says how a ragged row differs from the header, or returns none for a whole row.
pub fn Header.mismatch(self, cells: [Text]) -> Text? {
  if cells.size == @names.size { return none }
  "{cells.size.with_noun("cell", "cells")} where the header has {@names.size}"
}

// Every row is read by this header, so the file fails if a later one has other columns. `joined`
// has the row's lines, if stray quotes have joined them.
pub fn Header.check_for_second(self, line: Size, cells: [Text], joined: [Line]) {
  for second in headers_in(line, cells, joined) {
    if not @has_same_columns(second) {
      fail BadHeader {
        line: second.number,
        problem: "a second header must have the same columns as the first, in the same places",
      }
    }
  }
}

// The row may be a header itself, or its quotes may have taken some in. A note between quotes may
// name a few columns, so a line there has to name every required one.
fn headers_in(line: Size, cells: [Text], joined: [Line]) -> List<Line> {
  if names_all(cells, telling_columns) { return [Line { number: line, cells }] }
  joined.filter(part => names_all(part.cells, required_columns))
}

fn names_all(cells: [Text], columns: [Text]) -> Bool {
  columns.all(name => cells.any(cell => trim_heading(cell).equals_no_case_ascii(name)))
}

fn Header.has_same_columns(self, second: Line) -> Bool {
  other = Header.read(second.number, second.cells) catch MissingColumn(_) { return false }
  used_columns.all(name => other.names.find(name) == @names.find(name))
}
