import ./samples { header, row }

fn finder_of(names: [(Str, Str)]) -> Finder {
  var text = copy header
  for (station, serial) in names { text.add(row(station, serial, "")) }
  Finder.new(fleet.parse(text))
}

fn Finder.serials(self) -> List<Text> { @matches.value.map(index => @entries[index].serial) }

fn found(typed: Str) -> List<Text> {
  var finder = finder_of([
    ("OAK RIDGE", "W-551"),
    ("Elm", "T-100"),
    ("Hawthorn Crossing", "T-10"),
    ("Peñasco", "G-77"),
  ])
  finder.search(typed)
  finder.serials()
}

test "with nothing typed, every unit is listed in the file's order" {
  expect found(each("", " ")) == ["W-551", "T-100", "T-10", "G-77"]
}

test "parts of a station and a serial match in any order, case or accent" {
  expect found(each("oak", "Oak", "okrdg", "551", "55 ridge")) == ["W-551"]
  expect found(each("penas", "PEÑ")) == ["G-77"]
  expect found("oak 77").is_empty()
}

test "a serial that's typed in full comes first" { expect found("t-10") == ["T-10", "T-100"] }

fn best_match(names: [(Str, Str)], typed: Str) -> Text? {
  var finder = finder_of(names)
  finder.search(typed)
  (try finder.at(0)).name()
}

test "a serial that's typed in full comes first beside its station too" {
  expect best_match([("Sub 1", "T-12"), ("Sub 12", "T-1")], "sub 12 t-1") == "Sub 12  T-1"
  expect best_match([("Ridge", "T-100"), ("Oak Ridge", "T-10")], "ridge t-10") == "Oak Ridge  T-10"
}

test "a serial that's typed in full comes first in any case, and without its accents" {
  (letters, typed) = each(("ТМ", "тм"), ("Ö", "o"), ("Ö", "ö"), ("Ł", "l"), ("ΟΣ", "οσ"))
  names: List<(Str, Str)> = [("Elm", "{letters}-100"), ("Hawthorn Crossing", "{letters}-10")]
  expect best_match(names, "{typed}-10") == "Hawthorn Crossing  {letters}-10"
}

// The way that a serial begins in the file, and a way to type that.
table Prefix | filed: Str | typed: Str {
  digits     | ""         | ""
  ascii      | "T-"       | "t-"
  cyrillic   | "ТМ-"      | "тм-"
  accented   | "Ö"        | "o"
  spaced     | "WE "      | "We  "
}

// These numbers are parts of each other, so a search for one unit matches many.
const alike_numbers = [1, 2, 11, 12, 21, 112, 121]
type Pick = Int where 0 <= it <= 6
data Lookalike { station: Pick, prefix: Prefix, serial: Pick }
type Lookalikes = List<Lookalike> where it.size <= 30

test "what's typed in full is never beaten by a unit that only has its letters" (
  units: Lookalikes,
) {
  entries = units.map(unit => Entry {
    line: 2,
    station: "Sub {alike_numbers[unit.station]}",
    serial: "{unit.prefix.filed}{alike_numbers[unit.serial]}",
    reading: :refused("it's listed all the same"),
  })

  var finder = Finder.new(entries)
  for index, unit in units {
    wanted = entries[index]
    serial = "{unit.prefix.typed}{alike_numbers[unit.serial]}"
    for typed in ["{wanted.station} {serial}", " {serial} {wanted.station} "] {
      finder.search(typed)
      expect finder.at(0)?.name() == wanted.name()
    }

    finder.search(serial)
    expect finder.at(0)?.serial == wanted.serial

    finder.search("su {serial}")
    expect finder.at(0)?.serial == wanted.serial

    // The 12 in "Sub 12" may be some other station's serial.
    finder.search(wanted.station)
    expect finder.at(0)?.station == wanted.station
  }
}

test "a new search selects its best match" {
  var finder = finder_of([("Elm", "1"), ("Ash", "2"), ("Ash", "3")])
  finder.select(2)
  finder.search("ash")
  expect finder.at(finder.selected)?.serial == "2" and finder.at(2) is none
}

test "no match is dropped from a fleet of thousands" {
  serials = List.filled_by(3000, index => "T-{index}")
  var finder = finder_of(serials.map(serial => ("Elm", serial[..])))
  finder.search("elm")
  expect finder.match_count() == 3000
  finder.search("elm 2741")
  expect finder.serials() == ["T-2741"]
}

test "an empty search doesn't lift a row whose serial is blank" {
  var finder = finder_of([("Elm", "1"), ("Ash", "")])
  finder.search("")
  expect finder.serials() == ["1", ""]
}

fn expect_found(station: Str, serial: Str) {
  entry = Entry { line: 2, station, serial, reading: :refused("it's listed all the same") }
  var finder = Finder.new([entry])
  for typed in [station, serial, entry.name()[..]] {
    finder.search(typed)
    expect finder.match_count() == 1
  }
}

test "any row is found by its station, its serial or both" (station: Text, serial: Text) {
  expect_found(station, serial)
}

test "a row is found in another alphabet, or with signs that some pickers treat as operators" {
  expect_found(each("İzmir", "ΒΟΛΟΣ", "Łódź", "Жигули", "東京"), each("!1", "^A$", "'a | b", "T/1"))
}

test "rows with the same name are all listed, each with its own line" {
  var finder = finder_of([("Elm", "1"), ("Ash", "2"), ("Elm", "1")])
  finder.search("elm 1")
  expect finder.match_count() == 2 and finder.at(0)?.line == 2 and finder.at(1)?.line == 4
}
