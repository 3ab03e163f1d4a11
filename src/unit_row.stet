// Turns a whole row of the fleet file into a unit, or says why it can't be one.
import csv
import system
import ./cooling {
  Cooling, Equipment, Exponent, Load, Percent, RatedRise, Stage, Stages, TimeConstant,
}
import ./unit { Limit, LossRatio, Rating, Unit }

pub type Reading = accepted(Unit) | refused(Text)

type Name = Text where not it.is_empty(), "can't be blank"

data Row {
  station: Name,
  serial: Name,
  rating_mva: Rating,
  top_oil_rise: RatedRise,
  hot_spot_rise: RatedRise,
  loss_ratio: LossRatio,
  winding_exponent: Exponent,
  winding_minutes: TimeConstant,
  hot_spot_limit: Limit,
  top_oil_limit: Limit?,
  oil_exponent: Exponent,
  oil_minutes: TimeConstant,
  stages: Text,
}

Row is csv.Csv

pub const used_columns: List<Text> = csv.column_names<Row>()
const optional_columns: [Str; 1] = ["top_oil_limit"]
pub const required_columns: List<Text> = used_columns.filter(name => not optional_columns.has(name))

type BadStage { number: Int, problem: Text }

// The CSV library holds each cell to its type in Row, but only in a reader that has the columns'
// names, and such a reader takes no ragged row. So this one is given just the whole rows' lines.
pub type Decoder { reader: csv.LineReader }

// Each name is one of `used_columns`, or else blank.
pub fn Decoder.new(names: [Text]) -> Decoder {
  var reader = csv.named_line_reader(',')
  reader.max_row_bytes = system.no_limit
  if reader.add_line(names.join(",")) is :invalid(_) { panic("the header was checked") }
  Decoder { reader }
}

// Reads the row that these lines of the file begin with.
pub fn Decoder.read(edit self, lines: [Str]) -> Reading {
  for line in lines {
    match @reader.add_line(line) {
      :need_input => continue
      :row => return decode(@reader)
      :invalid(_) => break
    }
  }

  panic("the row was checked")
}

fn decode(reader: csv.LineReader) -> Reading {
  options = csv.RecordOptions { allow_missing: optional_columns, trim_cells: true }
  unit = to_unit(reader.decode<Row>(options)) catch e {
    return :refused(match e {
      csv.RecordError(bad) => "{bad.column}: {bad.message}"
      BadStage(bad) => "stage {bad.number}: {bad.problem}"
      cooling.OutOfOrder(bad) =>
        "stage {bad.index + 1}: its switching load must be above stage {bad.index}'s"
    })
  }

  :accepted(unit)
}

fn to_unit(row: Row) -> Unit {
  Unit {
    rating_mva: row.rating_mva,
    hot_spot_rise: row.hot_spot_rise,
    loss_ratio: row.loss_ratio,
    winding_exponent: row.winding_exponent,
    winding_minutes: row.winding_minutes,
    hot_spot_limit: row.hot_spot_limit,
    top_oil_limit: row.top_oil_limit,
    natural_cooling: Cooling {
      top_oil_rise: row.top_oil_rise,
      oil_exponent: row.oil_exponent,
      oil_minutes: row.oil_minutes,
    },
    stages: parse_stages(row.stages, row.top_oil_rise),
  }
}

// Each stage lowers the rated rise or keeps it, and one with no rise of its own keeps it.
spec fn never_raise(stages: [Stage], natural_rise: F64) -> Bool {
  every index, stage in stages {
    before = if index == 0 { natural_rise } else { stages[index - 1].cooling.top_oil_rise }
    0.0 < stage.cooling.top_oil_rise <= before
      and (stage.has_own_rise or stage.cooling.top_oil_rise == before)
  }
}

// Reads a cell such as "fan 70 0.9 150; pump 100 1.0 90 45". A blank one means that there are none.
fn parse_stages(text: Str, natural_rise: RatedRise) -> Stages {
  claim if succeeds { never_raise(result.list, natural_rise) }

  var stages = List<Stage>()
  if not text.is_blank() {
    for part in text.split(';') {
      rise_before = stages.last()?.cooling.top_oil_rise else natural_rise
      stages.push(parse_stage(part, stages.size + 1, rise_before))
    }
  }

  Stages.accept(stages)
}

fn parse_stage(text: Str, number: Int, rise_before: RatedRise) -> Stage {
  words = text.words().list()
  if words.size != 4 and words.size != 5 {
    fail BadStage { number, problem: "expected four or five words, as in fan 70 0.9 150" }
  }

  (kind, load, exponent, minutes) = (words[0], words[1], words[2], words[3])

  equipment = Equipment.from_name(kind.lower_ascii())
    else fail BadStage { number, problem: "it must begin with fan or pump" }
  switching_load = parse_load(load) else fail BadStage {
    number,
    problem: "its load must be from 0 to 300, with 2 decimals at most",
  }

  oil_exponent = parse_exponent(exponent)
    else fail BadStage { number, problem: "its exponent must be from 0.6 to 1" }
  oil_minutes = parse_time_constant(minutes)
    else fail BadStage { number, problem: "its time constant must be above 0" }

  has_own_rise = words.size == 5
  rise = if has_own_rise { parse_rise(words[4], rise_before) } else { some(rise_before) }
  top_oil_rise = rise else fail BadStage {
    number,
    problem: "its top-oil rise must be above 0 and at most {rise_before}",
  }

  cooling = Cooling { top_oil_rise, oil_exponent, oil_minutes }
  Stage { equipment, switching_load, cooling, has_own_rise }
}

fn parse_load(text: Str) -> Load? { Load.of(try Percent.read(text)) }
fn parse_exponent(text: Str) -> Exponent? { Exponent.of(try text.to_float()) }
fn parse_time_constant(text: Str) -> TimeConstant? { TimeConstant.of(try text.to_float()) }

fn parse_rise(text: Str, highest: RatedRise) -> RatedRise? {
  rise = try RatedRise.of(try text.to_float())
  if rise <= highest { rise } else { none }
}
