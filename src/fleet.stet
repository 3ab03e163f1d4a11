// Reads the fleet file, which is CSV with a row for each unit.
import csv
import ./cooling { Cooling, Equipment, Exponent, Load, Percent, Stage, Stages, TimeConstant }
import ./unit { HotSpotLimit, LossRatio, Rating, RatedRise, Unit }

// A row whose values can't be used is kept too, so that whoever looks for that unit learns why.
pub data Entry { line: Size, station: Text, serial: Text, reading: Reading }
pub type Reading = accepted(Unit) | refused(Text)

pub fn Entry.name(self) -> Text { "{@station}  {@serial}" }

pub data MissingColumn { name: Text }

type Name = Text where not it.is_empty(), "can't be blank"

data Row {
  station: Name,
  serial: Name,
  rating_mva: Rating,
  top_oil_rise: RatedRise,
  hot_spot_rise: RatedRise,
  loss_ratio: LossRatio,
  winding_exponent: Exponent,
  winding_minutes: TimeConstant,
  hot_spot_limit: HotSpotLimit,
  oil_exponent: Exponent,
  oil_minutes: TimeConstant,
  stages: Text,
}

Row is csv.Csv

type BadStage { number: Int, problem: Text }

// Fails only if the file as a whole can't be read as a table with the right columns.
pub fn parse(text: Str) -> List<Entry> {
  numbered = number_other_columns(text)
  var reader = csv.named_reader(numbered, ',')
  reader.rename_columns(column_name)
  for name in csv.column_names<Row>() {
    if not reader.names.has(name) { fail MissingColumn { name } }
  }

  var entries = List<Entry>()
  while reader.next() {
    if hides_rows(reader.row) {
      entries.append(refuse_joined_rows(reader))
      continue
    }

    entries.push(Entry {
      line: reader.line,
      station: cell(reader, "station"),
      serial: cell(reader, "serial"),
      reading: read_row(reader),
    })
  }

  entries
}

fn column_name(heading: Str) -> Text { heading.trim().lower_ascii() }

// The library refuses any heading that's repeated, which is only right for a column that's used.
// The others keep their text after the number, so that a line break there still counts as a line.
fn number_other_columns(text: Str) -> Text {
  var header = csv.reader(text, ',')
  if not header.next() { return text }
  if hides_rows(header.row) {
    fail csv.ParseError { line: header.line, kind: :unclosed_quote }
  }

  var changes = List<csv.Change>()
  for column, heading in header.row {
    if csv.column_names<Row>().has(column_name(heading)) { continue }
    changes.push(:set(header.row_number, column, "{column}:{heading}"))
  }

  csv.with_changes(text, csv.Writer.for_programs(','), changes) catch csv.MissingRow(_) {
    panic("the header was just read")
  }
}

// Two stray quotes in a column, such as ditto marks, make one well-formed cell of all that's
// between them. Unlike a note of several lines, that has a whole row's commas, and numbers between
// them.
fn hides_rows(cells: [Text]) -> Bool {
  cells.any(text => {
    text.has('\n')
      and text.split(',').count() >= cells.size
      and text.split(',').any(part => part.trim().to_float() is not none)
  })
}

// Returns an entry for each line of the current row, so that each unit can still be found.
fn refuse_joined_rows(reader: csv.Reader) -> List<Entry> {
  text = reader.row.join(",")
  last_line = reader.line + text.count("\n")
  reason = "a stray quote seems to join lines {reader.line} to {last_line} into one row"
  var entries = List<Entry>()
  for offset, line in text.lines() {
    if line.is_blank() { continue }
    entries.push(Entry {
      line: reader.line + offset,
      station: unquoted_cell(line, reader.names, "station"),
      serial: unquoted_cell(line, reader.names, "serial"),
      reading: :refused(reason),
    })
  }

  entries
}

// The cell is blank if the line is too short to have it.
fn unquoted_cell(line: Str, names: [Text], column: Str) -> Text {
  position = names.find(column) else panic("the header was checked")
  (line.split(',').get(position) else "").trim()
}

fn cell(reader: csv.Reader, column: Str) -> Text {
  (reader.get(column) else panic("the header was checked")).trim()
}

fn read_row(reader: csv.Reader) -> Reading {
  unit = to_unit(reader.decode<Row>(csv.RecordOptions { trim_cells: true })) catch e {
    return :refused(match e {
      csv.RecordError(bad) => "{bad.column}: {bad.message}"
      BadStage(bad) => "stage {bad.number}: {bad.problem}"
      cooling.OutOfOrder(bad) =>
        "stage {bad.index + 1}: its switching load must be above stage {bad.index}'s"
    })
  }

  :accepted(unit)
}

fn to_unit(row: Row) -> Unit {
  Unit {
    rating_mva: row.rating_mva,
    top_oil_rise: row.top_oil_rise,
    hot_spot_rise: row.hot_spot_rise,
    loss_ratio: row.loss_ratio,
    winding_exponent: row.winding_exponent,
    winding_minutes: row.winding_minutes,
    hot_spot_limit: row.hot_spot_limit,
    natural_cooling: Cooling { oil_exponent: row.oil_exponent, oil_minutes: row.oil_minutes },
    stages: parse_stages(row.stages),
  }
}

// Reads a cell such as "fan 70 0.9 150; pump 100 1.0 90". A blank one means that there are none.
fn parse_stages(text: Str) -> Stages {
  var stages = List<Stage>()
  if not text.is_blank() {
    for part in text.split(';') { stages.push(parse_stage(part, stages.size + 1)) }
  }

  Stages.accept(stages)
}

fn parse_stage(text: Str, number: Int) -> Stage {
  [kind, load, exponent, minutes] = text.words().list()
    else fail BadStage { number, problem: "expected four words, as in fan 70 0.9 150" }

  equipment = Equipment.from_name(kind.lower_ascii())
    else fail BadStage { number, problem: "it must begin with fan or pump" }
  switching_load = parse_load(load) else fail BadStage {
    number,
    problem: "its load must be from 0 to 300, with 2 decimals at most",
  }

  oil_exponent = parse_exponent(exponent)
    else fail BadStage { number, problem: "its exponent must be from 0.6 to 1" }
  oil_minutes = parse_time_constant(minutes)
    else fail BadStage { number, problem: "its time constant must be above 0" }
  Stage { equipment, switching_load, cooling: Cooling { oil_exponent, oil_minutes } }
}

fn parse_load(text: Str) -> Load? { Load.of(try Percent.read(text)) }
fn parse_exponent(text: Str) -> Exponent? { Exponent.of(try text.to_float()) }
fn parse_time_constant(text: Str) -> TimeConstant? { TimeConstant.of(try text.to_float()) }
