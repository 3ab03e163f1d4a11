// Reads the fleet file, which is CSV with a row for each unit.
import csv
import system
import ./cooling {
  Cooling, Equipment, Exponent, Load, Percent, RatedRise, Stage, Stages, TimeConstant,
}
import ./unit { Limit, LossRatio, Rating, Unit }

// A row whose values can't be used is kept too, so that whoever looks for that unit learns why.
pub data Entry { line: Size, station: Text, serial: Text, reading: Reading }
pub type Reading = accepted(Unit) | refused(Text)

pub fn Entry.name(self) -> Text { "{@station}  {@serial}" }

pub data MissingColumn { name: Text }
pub data BadHeader { line: Size, problem: Text }

type Name = Text where not it.is_empty(), "can't be blank"

data Row {
  station: Name,
  serial: Name,
  rating_mva: Rating,
  top_oil_rise: RatedRise,
  hot_spot_rise: RatedRise,
  loss_ratio: LossRatio,
  winding_exponent: Exponent,
  winding_minutes: TimeConstant,
  hot_spot_limit: Limit,
  top_oil_limit: Limit?,
  oil_exponent: Exponent,
  oil_minutes: TimeConstant,
  stages: Text,
}

Row is csv.Csv

const optional_columns: [Str; 1] = ["top_oil_limit"]
const byte_order_mark = "\u{feff}"

type BadStage { number: Int, problem: Text }

// Fails only if the file as a whole can't be read as a table with the right columns.
pub fn parse(text: Str) -> List<Entry> {
  // A second header may begin with a byte-order mark too, and the reader allows no quote after one.
  readable = text.replace("\n{byte_order_mark}\"", "\n\"")

  // A reader with names stops at a ragged row, so this one has none, and passes on the whole rows.
  var reader = csv.reader(readable, ',')
  headings: List<Text> = if reader.next() { reader.row } else { [] }
  header = Header.read(reader.line, headings)
  var decoder = csv.named_line_reader(',')
  decoder.max_row_bytes = system.no_limit
  pass_on(header.names, edit decoder)

  var entries = List<Entry>(), has_whole_row = false
  while reader.next() {
    (cells, width) = (reader.row[..], header.names.size)
    if cells.size == width { has_whole_row = true }
    header.check_for_second(reader.line, cells)
    if may_join_rows(cells, width) {
      entries.append(refuse_joined_rows(header, reader.line, cells))
    } else if cells.size != width {
      entries.push(header.entry(reader.line, cells, :refused("it has {header.mismatch(cells)}")))
    } else {
      pass_on(cells, edit decoder)
      entries.push(header.entry(reader.line, cells, read_row(decoder)))
    }
  }

  // A header that has swallowed the first row fits none of the others.
  if header.may_hold_row and not has_whole_row {
    fail csv.ParseError { line: header.line, kind: :unclosed_quote }
  }

  entries
}

fn pass_on(cells: [Text], edit decoder: csv.LineReader) {
  var text = ""
  csv.add_exact_row(edit text, cells, ',', line_ending: :lf)
  for line in text.trim_suffix("\n").split('\n') {
    if decoder.add_line("{line}\n") is :invalid(_) { panic("the row was checked") }
  }
}

type Header {
  line: Size,
  names: List<Text>,   // blank for a column that isn't used, since those may repeat
  may_hold_row: Bool,  // what follows a line break in it looks like a unit's row
}

fn Header.read(line: Size, cells: [Text]) -> Header {
  if may_join_rows(cells, cells.size) {
    fail BadHeader {
      line,
      problem: "a quote isn't closed, or a heading has both a line break and a comma: "
        + "remove the quote or comma",
    }
  }

  used = csv.column_names<Row>()
  names = cells.map(heading => {
    name = trim_heading(heading).lower_ascii()
    if used.has(name) { name } else { Text() }
  })

  if used.any(name => names.count(other => other == name) > 1) {
    fail csv.ParseError { line, kind: :duplicate_column }
  }

  for name in used {
    if not names.has(name) and not optional_columns.has(name) { fail MissingColumn { name } }
  }

  // That column may be left out, so a slip in its name would drop the limit unannounced.
  if not names.has("top_oil_limit") and cells.first_where(speaks_of_oil_limit) is some(heading) {
    fail BadHeader {
      line,
      problem: "if the column \"{heading}\" is the top oil's limit, head it top_oil_limit, "
        + "and otherwise rename it",
    }
  }

  may_hold_row = cells.join(",").cut('\n').1 is some(rest) and looks_like_row(rest, used.size)
  Header { line, names, may_hold_row }
}

fn speaks_of_oil_limit(heading: Text) -> Bool {
  lower = heading.lower_ascii()
  lower.contains("oil") and lower.contains("limit")
}

fn trim_heading(heading: Str) -> Str { heading.trim_prefix(byte_order_mark).trim() }

fn has_heading(cells: [Text], name: Str) -> Bool {
  cells.any(cell => trim_heading(cell).equals_no_case_ascii(name))
}

// Every row is read by this header, so the file fails if a later one has other columns.
fn Header.check_for_second(self, line: Size, cells: [Text]) {
  if has_heading(cells, "serial") and has_heading(cells, "rating_mva") {
    if not @has_same_columns(line, cells) {
      fail BadHeader {
        line,
        problem: "a second header must have the same columns as the first, in the same places",
      }
    }
  } else if may_join_rows(cells, @names.size) {
    // Stray quotes may have taken one in. A note may name a few columns, but hardly all of them.
    required = csv.column_names<Row>().filter(name => not optional_columns.has(name))
    for offset, parts in split_into_lines(cells) {
      if required.all(name => has_heading(parts, name)) { @check_for_second(line + offset, parts) }
    }
  }
}

fn Header.has_same_columns(self, line: Size, cells: [Text]) -> Bool {
  second = Header.read(line, cells) catch MissingColumn(_) { return false }
  csv.column_names<Row>().all(name => second.names.find(name) == @names.find(name))
}

fn Header.entry(self, line: Size, cells: [Text], take reading: Reading) -> Entry {
  Entry { line, station: @cell(cells, "station"), serial: @cell(cells, "serial"), reading }
}

// The cell is blank if the row is too short to have it.
fn Header.cell(self, cells: [Text], column: Str) -> Text {
  position = @names.find(column) else panic("the header was checked")
  (cells.get(position) else "").trim()
}

fn Header.mismatch(self, cells: [Text]) -> Text {
  "{cells.size.with_noun("cell", "cells")} where the header has {@names.size}"
}

// Two stray quotes, such as ditto marks, make one well-formed cell of all that's between them. That
// takes in a comma or makes the row ragged, short of the limits that README.md gives.
fn may_join_rows(cells: [Text], width: Size) -> Bool {
  cells.any(cell => cell.has('\n') and (cell.has(',') or cells.size != width))
}

// It may be a little short, since it may have been ragged to begin with.
fn looks_like_row(line: Str, width: Size) -> Bool {
  4 * line.split(',').count() > 3 * width
    and line.split(',').any(part => part.trim().to_float() is not none)
}

// Returns the cells that each of a row's lines would have, if no quotes had joined them.
fn split_into_lines(cells: [Text]) -> List<List<Text>> {
  var lines = List<List<Text>>(), current = List<Text>()
  for cell in cells {
    if not cell.has('\n') {
      current.push(cell)
      continue
    }

    for index, part in cell.split('\n').list() {
      if index > 0 { lines.push(replace(edit current, [])) }
      for piece in part.split(',') { current.push(piece) }
    }
  }

  lines.push(current)
  lines
}

// Returns an entry for each line of the row, so that each unit can still be found.
fn refuse_joined_rows(header: Header, first_line: Size, cells: [Text]) -> List<Entry> {
  lines = split_into_lines(cells)
  last_line = first_line + lines.size - 1
  var reason = "a stray quote seems to join lines {first_line} to {last_line} into one row"
  if cells.size != header.names.size { reason.add(", of {header.mismatch(cells)}") }
  reason.add(": remove the quotes, or if they hold a note, its line breaks")

  var entries = List<Entry>()
  for offset, parts in lines {
    // The first and last lines are never blank in the file, since each has a quote.
    line = first_line + offset
    if first_line < line < last_line and parts.join(",").is_blank() { continue }
    entries.push(header.entry(line, parts, :refused(reason)))
  }

  entries
}

fn read_row(decoder: csv.LineReader) -> Reading {
  options = csv.RecordOptions { allow_missing: optional_columns, trim_cells: true }
  unit = to_unit(decoder.decode<Row>(options)) catch e {
    return :refused(match e {
      csv.RecordError(bad) => "{bad.column}: {bad.message}"
      BadStage(bad) => "stage {bad.number}: {bad.problem}"
      cooling.OutOfOrder(bad) =>
        "stage {bad.index + 1}: its switching load must be above stage {bad.index}'s"
    })
  }

  :accepted(unit)
}

fn to_unit(row: Row) -> Unit {
  Unit {
    rating_mva: row.rating_mva,
    hot_spot_rise: row.hot_spot_rise,
    loss_ratio: row.loss_ratio,
    winding_exponent: row.winding_exponent,
    winding_minutes: row.winding_minutes,
    hot_spot_limit: row.hot_spot_limit,
    top_oil_limit: row.top_oil_limit,
    natural_cooling: Cooling {
      top_oil_rise: row.top_oil_rise,
      oil_exponent: row.oil_exponent,
      oil_minutes: row.oil_minutes,
    },
    stages: parse_stages(row.stages, row.top_oil_rise),
  }
}

// Each stage lowers the rated rise or keeps it, and one with no rise of its own keeps it.
spec fn never_raise(stages: [Stage], natural_rise: F64) -> Bool {
  every index, stage in stages {
    before = if index == 0 { natural_rise } else { stages[index - 1].cooling.top_oil_rise }
    0.0 < stage.cooling.top_oil_rise <= before
      and (stage.has_own_rise or stage.cooling.top_oil_rise == before)
  }
}

// Reads a cell such as "fan 70 0.9 150; pump 100 1.0 90 45". A blank one means that there are none.
fn parse_stages(text: Str, natural_rise: RatedRise) -> Stages {
  claim if succeeds { never_raise(result.list, natural_rise) }

  var stages = List<Stage>()
  if not text.is_blank() {
    for part in text.split(';') {
      rise_before = stages.last()?.cooling.top_oil_rise else natural_rise
      stages.push(parse_stage(part, stages.size + 1, rise_before))
    }
  }

  Stages.accept(stages)
}

fn parse_stage(text: Str, number: Int, rise_before: RatedRise) -> Stage {
  words = text.words().list()
  if words.size != 4 and words.size != 5 {
    fail BadStage { number, problem: "expected four or five words, as in fan 70 0.9 150" }
  }

  (kind, load, exponent, minutes) = (words[0], words[1], words[2], words[3])

  equipment = Equipment.from_name(kind.lower_ascii())
    else fail BadStage { number, problem: "it must begin with fan or pump" }
  switching_load = parse_load(load) else fail BadStage {
    number,
    problem: "its load must be from 0 to 300, with 2 decimals at most",
  }

  oil_exponent = parse_exponent(exponent)
    else fail BadStage { number, problem: "its exponent must be from 0.6 to 1" }
  oil_minutes = parse_time_constant(minutes)
    else fail BadStage { number, problem: "its time constant must be above 0" }

  has_own_rise = words.size == 5
  rise = if has_own_rise { parse_rise(words[4], rise_before) } else { some(rise_before) }
  top_oil_rise = rise else fail BadStage {
    number,
    problem: "its top-oil rise must be above 0 and at most {rise_before}",
  }

  cooling = Cooling { top_oil_rise, oil_exponent, oil_minutes }
  Stage { equipment, switching_load, cooling, has_own_rise }
}

fn parse_load(text: Str) -> Load? { Load.of(try Percent.read(text)) }
fn parse_exponent(text: Str) -> Exponent? { Exponent.of(try text.to_float()) }
fn parse_time_constant(text: Str) -> TimeConstant? { TimeConstant.of(try text.to_float()) }

fn parse_rise(text: Str, highest: RatedRise) -> RatedRise? {
  rise = try RatedRise.of(try text.to_float())
  if rise <= highest { rise } else { none }
}
