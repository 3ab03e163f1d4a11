// Fleet files and units that several modules' tests share.
import csv
import random
import ./cooling { Cooling, Load, Percent, RatedRise, Stage, Stages }
import ./finder { Finder }
import ./fleet { Entry }
import ./outage { Outage, Outages }
import ./proposal { Conditions, LifeBudget, Proposal }
import ./ratings { Ratings }
import ./unit { Unit }

pub const header = "station,serial,rating_mva,top_oil_rise,hot_spot_rise,loss_ratio,"
  + "winding_exponent,winding_minutes,hot_spot_limit,oil_exponent,oil_minutes,stages\n"

pub const demo: Str = embed "../demo/fleet.csv"

pub const three_stages = "fan 80 0.85 150; fan 100 0.9 120; pump 120 1.0 90"

pub fn row(station: Str, serial: Str, stages: Str) -> Text {
  "{station},{serial},40,50,25,4.5,0.8,6,140,0.8,180,{stages}\n"
}

pub const rated_stages = "fan 80 0.85 150 68; fan 100 0.9 120 58; pump 120 1.0 90 50"

pub fn maple_flats(stages: Str) -> Text {
  "Maple Flats,MF-1,40,80,25,4.5,0.8,6,140,0.8,180,{stages}\n"
}

pub const mf_1 = maple_flats(rated_stages)

// The pump is said to take nothing off the rise, so the model does better without it.
pub const idle_pump = row("Alder Creek", "WE-20417", "{three_stages} 50")

pub const three_units = header
  + row("Alder Creek", "WE-20417", three_stages)
  + row("Dry Fork", "MC-931", "")
  + row("Willow Bend", "SI-49003", "fan 100 0.9 140; pump 90 1.0 90")

pub const dry_fork = "Dry Fork,MC-00931,10,55,20,3,0.8,4,130,0.8,180,\n"

// Adds cells to the end of a header or a row.
pub fn extended(line: Str, cells: Str) -> Text { "{line.trim_suffix("\n")},{cells}\n" }

// A whole file, whose last column is the top oil's limit.
pub fn pine_gap(limit: Str) -> Text {
  header.replace("\n", ",top_oil_limit\n")
    + "Pine Gap,PG-1,40,65,15,4.5,0.8,6,140,0.8,180,,{limit}\n"
}

// The cells of a header and four different units, with a column of notes at this position.
pub fn table_with_notes(position: Size) -> List<List<Text>> {
  var text = copy header
  for index in 0..4 {
    text.add(row("Elm", "T-{index}", "fan 8{index} 0.9 90").replace(",40,", ",4{index},"))
  }

  var lines = csv.rows(text, ',')
  for index, edit cells in lines {
    cells.insert(position, if index == 0 { "notes" } else { "" })
  }

  lines
}

// Joins the cells as they are, so a quote among them is a stray one.
pub fn file_of(lines: [List<Text>]) -> Text { lines.map(cells => cells.join(",")).join("\n") }

// Writes a row as a spreadsheet does, with quotes wherever they're needed.
pub fn written(cells: [Text]) -> Text {
  var writer = csv.Writer.for_programs(',')
  writer.write_row(cells)
  writer.take_text().trim_end()
}

pub const what_to_remove = "remove the quotes, or if they hold a note, its line breaks"

pub fn unit_in(file: Str) -> Unit {
  :accepted(unit) = fleet.parse(file)[0].reading else panic("the sample was refused")
  unit
}

pub fn unit_with(stages: Str) -> Unit { unit_in(header + row("Alder Creek", "WE-20417", stages)) }

fn between(edit rng: random.Rng, low: F64, high: F64) -> F64 { low + (high - low) * rng.float() }

fn plausible_cooling(edit rng: random.Rng, top_oil_rise: RatedRise) -> Cooling {
  Cooling {
    top_oil_rise,
    oil_exponent: between(edit rng, 0.6, 1.0),
    oil_minutes: between(edit rng, 30.0, 300.0),
  }
}

pub const most_stages = 5

// A generated Unit leans toward the ends of its ranges. This one is more like a real unit, so its
// stages engage and its limit is reached partway through the day, and no two constants are alike.
pub fn plausible_unit(seed: u64) -> Unit {
  var rng = random.new(seed), stages = List<Stage>(), hundredths = 4000
  natural_rise = between(edit rng, 30.0, 70.0)
  var rise = natural_rise
  for _ in 0..rng.below(most_stages + 1) {
    has_own_rise = rng.chance(0.5)
    if has_own_rise { rise *= between(edit rng, 0.8, 1.0) }
    hundredths += rng.between(1, 4000)
    stages.push(Stage {
      equipment: if rng.chance(0.5) { :fan } else { :pump },
      switching_load: Load(Percent.units(hundredths)),
      cooling: plausible_cooling(edit rng, rise),
      has_own_rise,
    })
  }

  Unit {
    rating_mva: F64(rng.between(5, 500)),
    hot_spot_rise: between(edit rng, 15.0, 35.0),
    loss_ratio: between(edit rng, 2.0, 9.0),
    winding_exponent: between(edit rng, 0.6, 1.0),
    winding_minutes: between(edit rng, 2.0, 20.0),
    hot_spot_limit: F64(rng.between(105, 200)),
    top_oil_limit: if rng.chance(0.5) { F64(rng.between(80, 140)) } else { none },
    natural_cooling: plausible_cooling(edit rng, natural_rise),
    stages: Stages.accept(stages),
  }
}

// The MVA to show for a plausible unit, whose rating is a whole number.
pub fn mva_at(rating: F64, percent: Int) -> Text {
  hundredths = (rating.to_int() else panic("it's a whole number")) * percent
  "{hundredths / 100}.{hundredths % 100 / 10}"
}

pub fn with_budget(proposal: Proposal, life_budget: LifeBudget?) -> Proposal {
  Conditions { ..proposal.conditions, life_budget }.at(proposal.overload)
}

// Takes out about a third of the stages that can be, in no particular order.
pub fn some_outage(unit: Unit, seed: u64) -> Outage {
  var rng = random.new(~seed), outage = Outage()
  var order = List.filled_by(unit.stages.list.size, index => Size(index))
  rng.shuffle(edit order)
  for index in order {
    if unit.stages.list[index].has_own_rise and rng.chance(0.35) { outage.toggle(index) }
  }

  outage
}

pub fn finish(edit ratings: Ratings) {
  while not ratings.is_finished() { ratings.rate_next() }
}

// The finished table of the entries that match what's typed.
pub fn rated(
  take entries: List<Entry>,
  conditions: Conditions = Conditions {},
  typed: Str = "",
  outages: Outages = Outages(),
) -> Ratings {
  var finder = Finder(entries)
  finder.search(typed)
  var ratings = Ratings(finder, conditions, outages)
  finish(edit ratings)
  ratings
}
