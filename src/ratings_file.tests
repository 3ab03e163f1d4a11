import sim
import system { FakeDisk }
import tasks
import ./fleet { Entry }
import ./outage { Outages }
import ./proposal { Proposal }
import ./samples { demo, mva_at, pine_gap, plausible_unit, rated, some_outage }
import ./study { Study }

with Fs, Disk, FileInfo, FileControl = FakeDisk.new()

fn alder() -> Ratings {
  rated(fleet.parse(demo), Conditions { ambient: 45, life_budget: 24 }, typed: "alder")
}

const alder_file = """
  station,serial,line,most_percent,most_mva,limited_by,note,ambient,load_before,climb_minutes,needed_minutes,life_budget
  Alder Creek,WE-20418,3,114,45.6,life,a stage stays off,45,70,30,240,24
  Alder Creek,WE-20417,2,117,46.8,life,a stage stays off,45,70,30,240,24

  """

test "each row repeats the proposal" {
  expect save(alder()) == "ratings.csv" and io.read_text("ratings.csv") == alder_file
}

test "a refused unit and one with no most load have no figures" {
  (top, _) = pine_gap("").cut('\n')
  rows = [(1, "110"), (2, "75"), (3, "hot")].map(
    ((number, limit)) => "\"Pine Gap, East\",PG-{number},40,65,15,4.5,0.8,6,140,0.8,180,,{limit}\n"
  )
  expect text(rated(fleet.parse("{top}\n{rows.join("")}"))).lines()[1..] == [
    `"Pine Gap, East",PG-3,4,,,,refused: top_oil_limit: must be a number,35,70,30,240,`,
    `"Pine Gap, East",PG-2,3,,,top oil,,35,70,30,240,`,
    `"Pine Gap, East",PG-1,2,125,50.0,top oil,,35,70,30,240,`,
  ]
}

type Names = List<(Text, Text, Text?)> where it.size <= 6

test "any table reads back row for row, whatever its names and reasons hold" (
  names: Names,
  seed: u32,
  proposal: Proposal,
) {
  entries = List.filled_by(names.size, index => Entry {
    line: index + 2,
    station: names[index].0,
    serial: names[index].1,
    reading: if names[index].2 is some(reason) {
      :refused(reason)
    } else {
      :accepted(plausible_unit(u64(seed) + u64(index)))
    },
  })

  ratings = rated(entries, proposal.conditions)
  rows = csv.rows(text(ratings), ',')
  expect rows.size == names.size + 1
  for position, cells in rows[1..] {
    listed = ratings.at(position)
    (entry, percent) = (listed.entry, listed.rated?.most.percent)
    expect cells.size == 12 and cells[..3] == [entry.station, entry.serial, "{entry.line}"]
    expect cells[3].to_int() == percent.map(overload => Int(overload))
      and cells[4].is_empty() == (percent is none)
    if entry.reading is :accepted(unit) and percent is some(overload) {
      expect cells[4] == mva_at(unit.rating_mva, overload)
    }

    if entry.reading is :refused(reason) { expect cells[6] == "refused: {reason}" }
    expect cells[7..11].map(cell => cell.to_int() else panic("it's a number")) == [
      Int(proposal.conditions.ambient),
      proposal.conditions.load_before,
      proposal.conditions.climb_minutes,
      15 * proposal.conditions.needed_quarters,
    ]
  }
}

// Reads back the positions of the stages that a note begins by naming, and the note's other parts.
fn read_note(note: Str) -> (List<Int>, List<Text>) {
  parts = note.split_text("; ").filter(part => not part.is_empty()).map(part => "{part}")
  named = parts.first()?.strip_suffix(" out of service") else return ([], parts)
  (noun, some(numbers)) = named.cut(' ') else panic("{note} names no stage")
  out = numbers.split_text(", ").map(number => (number.to_int() else panic("it's a number")) - 1)
  expect noun == if out.size == 1 { "stage" } else { "stages" }
  (out, copy parts[1..])
}

// The rows have the same name, so only their lines tell whose outage is whose.
test "a saved row names exactly the stages that were out, and has its study's warnings in words" (
  seed: u32,
  proposal: Proposal,
) {
  units = List.filled_by(4, index => plausible_unit(u64(seed) + u64(index)))
  var entries = List<Entry>(), outages = Outages()
  for index, unit in units {
    entries.push(Entry { line: index + 2, station: "Elm", serial: "1", reading: :accepted(unit) })
    outages.set(index + 2, some_outage(unit, u64(seed) + u64(index)))
  }

  ratings = rated(entries, proposal.conditions, outages: outages)
  rows = csv.rows(text(ratings), ',')[1..]
  expect rows.size == units.size
  for cells in rows {
    line = Size(cells[2].to_int() else panic("it's a number"))
    (unit, outage) = (units[line - 2], outages.at(line))
    study = Study(unit, proposal, outage)
    (named, others) = read_note(cells[6])
    expect named == outage.stages.sorted().map(index => Int(index))
    expect cells[3].to_int() == study.most_load.percent.map(overload => Int(overload))

    var warnings = List<Text>()
    if study.most_load.has_stage_off { warnings.push("a stage stays off") }
    if study.rated().lower_as_filed is some(filed) {
      warnings.push(
        "the file's stages give {filed.percent_text().replace("*", " with a stage off")}"
      )
    }

    expect others == warnings
  }
}

test "a save takes the first free name, and replaces nothing" {
  io.save("ratings.csv", "mine")
  io.make_folders("ratings-2.csv")
  io.save("ratings-4.csv", "")
  expect save(alder()) == "ratings-3.csv" and save(alder()) == "ratings-5.csv"
  expect io.read_text("ratings.csv") == "mine" and io.read_text("ratings-4.csv") == ""
  expect io.read_text("ratings-3.csv") == alder_file and io.read_text("ratings-5.csv") == alder_file
}

test "saves at the same time each get a whole file of their own" {
  ratings = alder()
  names = simulate(only: [], () => tasks.map([1, 2, 3], _ => save(ratings)))
  expect names.size == Set.of(names).size
  expect names.all(name => io.read_text("./{name}") == alder_file)
}

test "a full disk leaves no file" {
  Fs.free_bytes = each(0, 100)
  expect save(alder()) fails io.Error { reason: :full, .. }
  expect Fs.files.is_empty()
}

test "a failure at any step leaves the whole file or none" {
  Fs.failing_changes = [each(0..8)]
  name = save(alder()) catch _ { "" }
  expect name.is_empty() or Fs.files.has(name)
  expect Fs.files.all((path, contents) => path == "ratings.csv" and contents == alder_file.bytes)
}
