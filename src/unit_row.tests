import ./fleet { Entry }
import ./samples { header, maple_flats, pine_gap, plausible_unit, row, three_stages, unit_in }

fn refusal(line: Str) -> Text? {
  if fleet.parse(header + line)[0].reading is :refused(reason) { reason } else { none }
}

fn stage_refusal(stages: Str) -> Text? { refusal(row("Alder", "T-1", stages)) }

// Returns why the sample row is refused when this column holds this value.
fn refusal_with(column: Str, value: Str) -> Text? {
  var cells = row("Alder", "T-1", "").split(',').list()
  cells[header.split(',').list().find(column) else panic("there's no such column")] = value
  refusal(cells.join(","))
}

fn expect_reads_back(unit: Unit) {
  stages = unit.stages.list.map(stage => {
    cooling = stage.cooling
    "{stage.equipment.name} {stage.switching_load} {cooling.oil_exponent} {cooling.oil_minutes}"
      + if stage.has_own_rise { " {cooling.top_oil_rise}" } else { "" }
  })

  line = "Elm,1,{unit.rating_mva},{unit.natural_cooling.top_oil_rise},"
    + "{unit.hot_spot_rise},{unit.loss_ratio},"
    + "{unit.winding_exponent},{unit.winding_minutes},{unit.hot_spot_limit},"
    + "{unit.natural_cooling.oil_exponent},{unit.natural_cooling.oil_minutes},{stages.join("; ")}"
  oil_limit = unit.top_oil_limit.map(limit => "{limit}") else ""
  expect fleet.parse("top_oil_limit,{header}{oil_limit},{line}")[0].reading == :accepted(unit)
  expect fleet.parse(header + line)[0].reading == :accepted(Unit { ..unit, top_oil_limit: none })
}

// A generated unit's stages have any rises, and a file's only keep the rise or lower it.
fn with_falling_rises(unit: Unit) -> Unit {
  var stages = copy unit.stages.list, rise = unit.natural_cooling.top_oil_rise
  for edit stage in stages {
    if stage.has_own_rise { rise = min(rise, stage.cooling.top_oil_rise) }
    stage.cooling.top_oil_rise = rise
  }

  Unit { ..unit, stages: Stages.accept(stages) }
}

// ---- Whole units

test "each column reaches its field" {
  entries = fleet.parse(
    header + "Alder , T-1,40,50,25,4.5,0.7,6,140,0.8,180,Fan 62.5 0.9 150;pump 99 1 90 42.5"
  )
  stages = Stages.accept([
    Stage {
      equipment: :fan,
      switching_load: 62.5,
      cooling: Cooling { top_oil_rise: 50.0, oil_exponent: 0.9, oil_minutes: 150.0 },
      has_own_rise: false,
    },
    Stage {
      equipment: :pump,
      switching_load: 99,
      cooling: Cooling { top_oil_rise: 42.5, oil_exponent: 1.0, oil_minutes: 90.0 },
      has_own_rise: true,
    },
  ])
  unit = Unit {
    rating_mva: 40.0,
    hot_spot_rise: 25.0,
    loss_ratio: 4.5,
    winding_exponent: 0.7,
    winding_minutes: 6.0,
    hot_spot_limit: 140.0,
    top_oil_limit: none,
    natural_cooling: Cooling { top_oil_rise: 50.0, oil_exponent: 0.8, oil_minutes: 180.0 },
    stages,
  }

  expect entries == [Entry { line: 2, station: "Alder", serial: "T-1", reading: :accepted(unit) }]
}

test "any unit that's written to the file reads back the same" (unit: Unit, seed: u64) {
  expect_reads_back(with_falling_rises(unit))
  expect_reads_back(plausible_unit(seed))
}

// ---- The constants

test "a bad constant is refused by its column's name" {
  expect refusal("A,1,40,50,25,4.5,1.1,6,140,0.8,180,") == "winding_exponent: must be from 0.6 to 1"
  expect refusal("A,1,40,50,25,4.5,0.8,6,140,0.5,180,") == "oil_exponent: must be from 0.6 to 1"
  expect refusal("A,1,40,50,25,4.5,0.8,6,1400,0.8,180,")
    == "hot_spot_limit: must be above 0 and at most 250"
  expect refusal("A, ,40,50,25,4.5,0.8,6,140,0.8,180,") == "serial: can't be blank"
  reason = refusal("A,1,40,50,25,4.5,0.8,6,140,0.8,{each("", "0", "inf", "NaN", "1e999")},")
  expect reason is some(text) and text.starts_with("oil_minutes: ")
}

test "each constant is accepted up to the ends of its range, and refused past them" {
  (column, lowest, highest, too_low, too_high) = each(
    ("rating_mva", "0.001", "10000", "0", "10000.001"),
    ("top_oil_rise", "0.001", "200", "0", "200.001"),
    ("hot_spot_rise", "0.001", "200", "0", "200.001"),
    ("loss_ratio", "0.001", "1000", "0", "1000.001"),
    ("winding_exponent", "0.6", "1", "0.599", "1.001"),
    ("winding_minutes", "0.001", "1e9", "0", "1e999"),
    ("hot_spot_limit", "0.001", "250", "0", "250.001"),
    ("oil_exponent", "0.6", "1", "0.599", "1.001"),
    ("oil_minutes", "0.001", "1e9", "0", "1e999"),
  )

  expect refusal_with(column, lowest) is none and refusal_with(column, highest) is none
  for value in [too_low, too_high, "-1", "", "1e999", "nan", "inf", "x"] {
    expect refusal_with(column, value) is some(reason) and reason.starts_with("{column}: ")
  }
}

test "the top oil's limit is blank, or above 0 and up to 250" {
  expect unit_in(pine_gap(each("", " ", `""`))).top_oil_limit is none
  expect unit_in(pine_gap("0.001")).top_oil_limit == 0.001
  expect unit_in(pine_gap(" 250 ").replace("top_oil_limit", " Top_Oil_Limit")).top_oil_limit
    == 250.0
  for value in ["0", "251", "250.001", "hot", "-1", "nan", "inf", "none", "110 °C"] {
    expect fleet.parse(pine_gap(value))[0].reading is :refused(reason)
      and reason.starts_with("top_oil_limit: ")
  }
}

// ---- The stages

test "switching loads have to strictly increase" {
  expect stage_refusal(each("", "fan 0 0.6 1", three_stages)) is none
  expect stage_refusal(each("fan 80 0.9 150; pump 80 1 90", "fan 80 0.9 150; pump 70 1 90"))
    == "stage 2: its switching load must be above stage 1's"
}

test "a stage's exponent has to be within its bounds" {
  expect stage_refusal("fan 80 0.9 150; pump 90 {each("0.59", "1.01", "nan", "x")} 90")
    == "stage 2: its exponent must be from 0.6 to 1"
}

// There are few loads, so that ties are common, and the exponents lie on both sides of each bound.
data Filed { load: FiledLoad, exponent: FiledExponent }
type FiledLoad = Int where 98 <= it <= 103      // hundredths above 79 %
type FiledExponent = Int where 58 <= it <= 102  // hundredths
type FiledStages = List<Filed> where it.size <= 4

fn decimal(hundredths: Int) -> Text { "{hundredths / 100}.{(hundredths % 100).zero_pad(2)}" }

test "a row's stages are accepted exactly when they keep the rule, and just as filed" (
  filed: FiledStages,
) {
  cells = filed.map(stage => "fan {decimal(7900 + stage.load)} {decimal(stage.exponent)} 90")
  loads = filed.map(stage => stage.load)
  keeps_rule = loads.is_sorted()
    and Set.of(loads).size == loads.size
    and filed.all(stage => 60 <= stage.exponent <= 100)

  reading = fleet.parse(header + row("Alder", "T-1", cells.join(";")))[0].reading
  expect (reading is :accepted(_)) == keeps_rule
  if reading is :accepted(unit) {
    expect unit.stages.list.size == filed.size
    for index, stage in unit.stages.list {
      expect stage.switching_load.units == 7900 + filed[index].load
      expect stage.cooling.oil_exponent == F64(filed[index].exponent) / 100.0
    }
  }
}

test "a stage's rise has to be above 0, and no higher than the one before it" {
  expect refusal(
    maple_flats("fan 80 0.85 150 {each("81", "80.001", "0", "-1", "nan", "inf", "x")}")
  ) == "stage 1: its top-oil rise must be above 0 and at most 80"
  expect refusal(maple_flats("fan 80 0.85 150 68; fan 100 0.9 120; pump 120 1.0 90 70"))
    == "stage 3: its top-oil rise must be above 0 and at most 68"
  expect refusal(maple_flats(each("fan 80 0.85 150 80", "fan 80 0.85 150 0.001"))) is none
}

// There are few rises, so that ties are common. The row's own is 50.
type FiledRise = Int where 47 <= it <= 51
type FiledRises = List<FiledRise?> where it.size <= 5

test "the first stage that raises the rise is named, and otherwise each has the last one given" (
  rises: FiledRises,
) {
  var cells = List<Text>(), applied = List<F64>(), current = 50, first_bad: Int? = none
  for index, rise in rises {
    cells.push("fan 8{index} 0.9 90 " + (rise.map(kelvins => "{kelvins}") else ""))
    if (rise else current) > current and first_bad is none { first_bad = index + 1 }
    current = rise else current
    applied.push(F64(current))
  }

  match fleet.parse(header + row("Alder", "T-1", cells.join(";")))[0].reading {
    :refused(reason) => expect first_bad is some(number) and reason.starts_with("stage {number}: ")
    :accepted(unit) => {
      stages = unit.stages.list
      expect first_bad is none and stages.map(stage => stage.cooling.top_oil_rise) == applied
      expect stages.map(stage => stage.has_own_rise) == rises.map(rise => rise is not none)
    }
  }
}

test "a bad stage at any place in the list refuses the row, and isn't just left out" {
  var stages: List<Str> = ["fan 80 0.9 150", "fan 100 0.9 120", "pump 120 1.0 90"]
  index = each(0..3)
  stages[index] =
    each("", "fan", "fan 1 0.9 150 2 2", "mist 1 0.9 150", "fan 1 1.1 150", "fan 1 1 0")
  reason = stage_refusal(stages.join(";"))
  expect reason is some(text) and text.starts_with("stage {index + 1}: ")
}

test "a malformed stage is refused" {
  expect stage_refusal("fan 80 0.9") == "stage 1: expected four or five words, as in fan 70 0.9 150"
  expect stage_refusal("mist 80 0.9 150") == "stage 1: it must begin with fan or pump"
  expect stage_refusal("fan 80 0.9 {each("0", "inf", "1e999")}")
    == "stage 1: its time constant must be above 0"
  expect stage_refusal("fan {each("-1", "301", "70.123")} 0.9 150")
    == "stage 1: its load must be from 0 to 300, with 2 decimals at most"
}
