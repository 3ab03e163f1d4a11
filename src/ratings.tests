import ./outage { Outage }
import ./proposal { Proposal }
import ./samples { demo, finish, header, plausible_unit, rated, row, some_outage }
import ./study { Study }

fn summary(ratings: Ratings) -> List<Text> {
  List.filled_by(ratings.row_count(), position => {
    listed = ratings.at(position)
    most = listed.rated?.most else return "{listed.entry.serial} refused"
    "{listed.entry.serial} {most.percent_text()} {most.limited_by?.words else ""}"
  })
}

test "the demo is listed from the refused unit up to the highest percent" {
  expect summary(rated(fleet.parse(demo))) == [
    "SI-49003 refused",
    "HY-61544 115 % hot spot",
    "WE-20418 121 % hot spot",
    "MF-1 123 % hot spot",
    "WE-20417 124 % hot spot",
    "SI-48820 124 % hot spot",
    "GE-80266 124 %* hot spot",
    "WE-31009 127 % hot spot",
    "WE-31010 127 % hot spot",
    "GE-77310 129 % hot spot",
    "MC-00931 129 % hot spot",
    "PR-12077 129 % hot spot",
    "AB-55102 132 % hot spot",
  ]
}

test "none comes between the refused and the lowest percent" {
  file =
    header + row("Elm", "A", "") + row("Elm", "B", "").replace("140", "80") + row("Elm", "C", "fan")
  expect summary(rated(fleet.parse(file))) == ["C refused", "B none hot spot", "A 136 % hot spot"]
}

test "a table is reworked for other conditions but not another overload, and keeps its selection" {
  var ratings = rated(fleet.parse(demo))
  ratings.select(1)
  ratings.rework(Proposal { overload: 115 }.conditions, Outages())
  expect ratings.is_finished()

  ratings.rework(Conditions { ambient: 45, life_budget: 24 }, Outages())
  expect ratings.done_count() == 0 and ratings.row_count() == 0
  finish(edit ratings)
  expect summary(ratings)[..4]
    == ["SI-49003 refused", "MF-1 104 % life", "HY-61544 109 % hot spot", "SI-48820 113 % life"]
  expect ratings.at(ratings.selected).entry.serial == "HY-61544"
}

// With so few names and units, many rows are alike but for their lines, and the search reorders
// them.
data Sample { station: Few, serial: Few, unit: Few?, outage_seed: u8? }
type Few = Int where 0 <= it <= 2
type Samples = List<Sample> where it.size <= 12

test "each match is listed once, in order, with the most load of its own study" (
  samples: Samples,
  typed: Few?,
  seed: u32,
  proposal: Proposal,
) {
  entries = List.filled_by(samples.size, index => Entry {
    line: index + 2,
    station: "Sub {samples[index].station}",
    serial: "{samples[index].serial}",
    reading: if samples[index].unit is some(n) {
      :accepted(plausible_unit(u64(seed) + u64(n)))
    } else {
      :refused("why")
    },
  })

  var expected = List<(Int, Int, MostLoad?, MostLoad?)>(), outages = Outages()
  for index, sample in samples {
    if typed is some(digit) and sample.station != digit and sample.serial != digit { continue }
    var most: MostLoad? = none, filed: MostLoad? = none
    if sample.unit is some(n) {
      unit = plausible_unit(u64(seed) + u64(n))
      outage = sample.outage_seed.map(other => some_outage(unit, other)) else Outage()
      outages.set(index + 2, outage)
      study = Study(unit, proposal, outage)
      (most, filed) = (study.most_load, study.rated().lower_as_filed)
    }

    expected.push(
      (if most is some(load) { load.percent else 99 } else { -1 }, index + 2, most, filed)
    )
  }

  expected.sort_by(((percent, line, _, _)) => (percent, line))
  ratings = rated(entries, proposal.conditions, typed.map(digit => "{digit}") else "", outages)
  expect ratings.row_count() == expected.size
  for position, (_, line, most, filed) in expected {
    expect ratings.at(position).entry.line == line and ratings.at(position).rated?.most == most
    expect ratings.at(position).rated?.lower_as_filed == filed
  }
}
