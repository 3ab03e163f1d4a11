import system { FakeDisk }
import ./headings { BadHeader, MissingColumn }
import ./samples { dry_fork, extended, header, mf_1, pine_gap, row, three_stages, unit_in }
import ./viewer { Viewer, saved_figures, says, table_of }

with Fs, Disk, FileInfo, FileControl = FakeDisk.new()

test "a spreadsheet's export is read, whatever its other columns" {
  text = "\u{feff}Owner,{header.upper_ascii()}Us,{row(`"Alder, North"`, "T-1", "")}"
  entries = parse(text.replace("\n", "\r\n"))
  expect entries[0].station == "Alder, North" and entries[0].reading is :accepted(_)
}

test "two columns that aren't used may have the same name" {
  text = header.replace("\n", ",notes,{each("notes", "Notes")}\n") + row("Elm", "1", ",a,b")
  expect parse(text) == parse(header + row("Elm", "1", ""))
}

const other_names: List<Text> = [
  "", " ", "notes", "Notes", " notes ", "Last\ntest", "a, \"b\"", "1", "1 notes", "serial 2",
]

data OtherColumn { name: u8, position: u8 }
type OtherColumns = List<OtherColumn> where it.size <= 20

test "other columns change nothing, whatever they're called and wherever they are" (
  others: OtherColumns,
  has_preamble: Bool,
) {
  plain = header + row("Elm", "1", three_stages) + row("Ash", "2", "fan")
  var lines = csv.rows(plain, ',')
  for other in others {
    name = other_names[other.name % other_names.size]
    for index, edit cells in lines {
      cells.insert(other.position % (cells.size + 1), if index == 0 { name } else { "9" })
    }
  }

  var writer = csv.Writer.for_programs(',')
  for cells in lines { writer.write_row(cells) }
  text = (if has_preamble { "\u{feff}\n" } else { "" }) + writer.take_text()

  // The units are on the file's last two lines.
  lines_added = text.count("\n") - plain.count("\n")
  expect parse(text) == parse(plain).map(entry => Entry { ..entry, line: entry.line + lines_added })
}

test "two columns for the top oil's limit fail the file" {
  expect parse("top_oil_limit," + pine_gap("110")) fails csv.ParseError {
    kind: :duplicate_column,
    ..,
  }
}

table Word | text: Str {
  top      | "top"
  oil      | "oil"
  limit    | "limit"
  max      | "max (°C)"
}

data Spelled { word: Word, capitals: u8, gap: u8 }
type Heading = List<Spelled> where it.size <= 4

fn spell(heading: Heading) -> Text {
  heading
    .map(part => {
      var letters = copy part.word.text.bytes
      for index, edit letter in letters {
        if ((part.capitals >> (index % 8)) & 1) == 1 { letter = letter.upper_ascii() }
      }

      (letters.into_text() else panic("it's still text")) + ["_", "", " ", "-", "\n"][part.gap % 5]
    })
    .join("")
}

test "a limit under any heading that speaks of the oil's limit is used, or else stops the file" (
  heading: Heading,
  position: Turn,
) {
  var lines = csv.rows(header + row("Elm", "1", ""), ',')
  lines[0].insert(position, spell(heading).trim_suffix("_"))
  lines[1].insert(position, "95")
  words = heading.map(part => part.word)
  is_limit = words.has(:oil) and words.has(:limit)

  // Beside the real column, it's just another.
  (top, cells) = (written(lines[0]), written(lines[1]))
  if lines[0][position].trim().lower_ascii() != "top_oil_limit" {
    expect unit_in("{top},top_oil_limit\n{cells},90").top_oil_limit == 90.0
  }

  unit = unit_in("{top}\n{cells}") catch _ {
    expect is_limit
    return
  }

  expect unit.top_oil_limit == if is_limit { some(95.0) } else { none }
}

test "a row with no name is still listed, and so is one that repeats another" {
  repeated = row("Elm", "1", "")
  entries = parse(header + repeated + repeated + row("", "2", "") + "\n" + ",".repeat(11))
  expect entries.map(entry => (entry.line, entry.reading is :accepted(_)))
    == [(2, true), (3, true), (4, false), (6, false)]
}

test "a stray quote or a repeated column fails the file, and doesn't hide a row or a value" {
  expect parse(header + row(`"Elm`, "1", "") + row("Ash", "2", "")) fails csv.ParseError { .. }
  expect parse("Hot_Spot_Limit,{header}90,{row("Elm", "1", "")}") fails csv.ParseError { .. }
}

const what_to_remove = "remove the quotes, or if they hold a note, its line breaks"

test "ditto marks on two rows don't hide the second" {
  text = header.replace("\n", ",notes\n")
    + row("Elm", "1", ",new")
    + row("Elm", "2", `,"`)
    + row("Elm", "3", `,"`)
    + row("Ash", "4", ",")
  entries = parse(text)
  expect entries.map(entry => (entry.line, entry.serial[..], entry.reading is :accepted(_)))
    == [(2, "1", true), (3, "2", false), (4, "3", false), (5, "4", true)]
  expect entries[2].reading
    == :refused("a stray quote seems to join lines 3 to 4 into one row: {what_to_remove}")
}

// The cells of a header and four different units, with a column of notes at this position.
fn table_with_notes(position: Size) -> List<List<Text>> {
  var text = copy header
  for index in 0..4 {
    text.add(row("Elm", "T-{index}", "fan 8{index} 0.9 90").replace(",40,", ",4{index},"))
  }

  var lines = csv.rows(text, ',')
  for index, edit cells in lines {
    cells.insert(position, if index == 0 { "notes" } else { "" })
  }

  lines
}

fn file_of(lines: [List<Text>]) -> Text { lines.map(cells => cells.join(",")).join("\n") }

test "wherever two stray quotes are, no unit is lost or given another's values unannounced" {
  clean = table_with_notes(each(0, 2, 12))
  [some(station), some(serial)] =
    [clean[0].find("station"), clean[0].find("serial")] else panic("the header has both")
  filed = parse(file_of(clean))
  (first_line, last_line) = (each(0..5), each(0..5))
  for first_column in 0..13 {
    for last_column in 0..13 {
      var lines = copy clean
      lines[first_line][first_column].insert(0, `"`)
      lines[last_line][last_column].push('"')

      // A file that fails as a whole is announced.
      entries = parse(file_of(lines)) catch _ { continue }
      var listed = filed.map(entry => (entry.line, entry.name()))

      // Quotes around cells of one line make it ragged, and move what's in those two positions.
      if first_line == last_line and first_line > 0 {
        cells = csv.rows(lines[first_line].join(","), ',')[0]
        name = [station, serial].map(position => (cells.get(position) else "").trim()).join("  ")
        listed[first_line - 1].1 = name
      }

      expect entries.map(entry => (entry.line, entry.name())) == listed
      for index, entry in entries {
        is_quoted = min(first_line, last_line) <= index + 1 <= max(first_line, last_line)
        expect entry == filed[index] or (is_quoted and entry.reading is :refused(_))
      }
    }
  }
}

// Returns the line with each number of cells that it might have, and a quote in each cell in turn.
fn slips_of(whole: List<Text>, opens: Bool) -> List<List<Text>> {
  var slips = List<List<Text>>()
  for count in 2..=whole.size + 1 {
    for column in 0..count {
      var cells = copy whole
      cells.grow_to(count, "")
      cells.truncate(count)
      if opens { cells[column].insert(0, `"`) } else { cells[column].push('"') }
      slips.push(cells)
    }
  }

  slips
}

test "two stray quotes in rows of any length leave each listed, and none with another's figures" {
  clean = table_with_notes(each(0, 2, 12))
  [some(station), some(serial)] =
    [clean[0].find("station"), clean[0].find("serial")] else panic("the header has both")
  filed = parse(file_of(clean))
  (first_line, last_line) = each((1, 2), (2, 4))
  for opening in slips_of(clean[first_line], opens: true) {
    for closing in slips_of(clean[last_line], opens: false) {
      // This is README.md's limit: the two lines make one whole row, with no comma in its quotes.
      reads_as_one_row = last_line == first_line + 1
        and opening[opening.size - 1].has('"')
        and closing[0].has('"')
        and opening.size + closing.size - 1 == 13
      if reads_as_one_row { continue }

      var lines = copy clean
      (lines[first_line], lines[last_line]) = (opening, closing)
      entries = parse(file_of(lines))
      expect entries.map(entry => entry.line) == [2, 3, 4, 5]
      for index, entry in entries {
        name = [station, serial].map(at => (lines[index + 1].get(at) else "").replace(`"`, ""))
        expect entry.name() == name.join("  ")
        is_joined = first_line <= index + 1 <= last_line
        expect if is_joined { entry.reading is :refused(_) } else { entry == filed[index] }
      }
    }
  }
}

test "stray quotes in two columns don't hide a row, even one that was short" {
  second = row(`Ash"`, "2", "").trim_end()
  text = header + row("Elm", "1", `"`) + each(second[..], second.trim_suffix(","))
  entries = parse(text)
  expect entries.map(entry => entry.name()) == ["Elm  1", "Ash  2"]
  expect entries[1].reading is :refused(reason)
    and reason.starts_with("a stray quote seems to join lines 2 to 3 into one row, of 2")
    and reason.ends_with(" cells where the header has 12: {what_to_remove}")
}

test "a heading of two lines, with years after it, isn't taken for a row" {
  years = ",\"Peak\nload\",{List.filled_by(12, index => "{2015 + index}").join(",")}\n"
  text = header.replace("\n", years) + row("Elm", "1", "") + row("Ash", "2", ",".repeat(13))
  expect parse(text).map(entry => entry.reading is :accepted(_)) == [false, true]
}

// A note with such a line can't be told from a second header between two stray quotes.
fn is_other_header(line: Str, first: [Text]) -> Bool {
  cells = line.split(',').map(cell => cell.trim().lower_ascii())
  required = header.trim().split(',').list()
  required.all(name => cells.has(name))
    and required.any(name => cells.find(name) != first.find(name))
}

test "a note of any text is accepted, unless it has both a line break and a comma" (
  any_note: Text,
) {
  var lines = table_with_notes(each(0, 12))
  column = lines[0].find("notes") else panic("there's a column of notes")
  note = each(
    any_note[..],
    header,
    "\n{header}",
    "a\r\r\n\n\"b\"\r",
    "\u{feff}",
    ",,\n,,,,,,,,8,,",
    ",\n",
  )
  lines[1][column] = note
  looks_joined = note.contains("\n") and note.contains(",")

  text = lines.map(cells => written(cells)).join("\n")
  if looks_joined and lines[1].join(",").lines().any(line => is_other_header(line, lines[0])) {
    expect parse(text) fails BadHeader { .. }
    return
  }

  entries = parse(text)
  (noted, others) = (entries[..entries.size - 3], entries[entries.size - 3..])
  expect others.all(entry => entry.reading is :accepted(_))
  if looks_joined {
    expect noted.size > 0 and noted.all(entry => entry.reading is :refused(_))
  } else {
    expect noted.size == 1 and noted[0].reading is :accepted(_)
  }
}

test "a note of several lines is still just a note, unless it has a comma" {
  var lines = table_with_notes(each(0, 2, 6, 12))
  column = lines[0].find("notes") else panic("there's a column of notes")
  (note, refused_count) = each(
    ("Rewound in 1998\nNew fans and pumps", 0),
    ("Gases: {"12, ".repeat(30)}", 0),
    ("Rewound in 1998, 2004, 2011\nNew fans, pumps", 2),
    ("Checked:\n{"oil, ".repeat(30)}\n{"fans, ".repeat(30)}", 3),
  )
  lines[1][column] = "\"{note}\""

  expect parse(file_of(lines)).map(entry => entry.reading is :accepted(_))
    == List.filled(refused_count, false) + List.filled(if refused_count == 0 { 4 } else { 3 }, true)
}

test "a line break and a comma in different cells are allowed" {
  text = extended(header, "note") + row(`"Alder, North"`, "T-1", ",\"Fan replaced\nsee log\"")
  expect parse(text) == parse(header + row(`"Alder, North"`, "T-1", ""))
}

test "each line of a refused note is listed unless it's blank, and a quoted name stays whole" {
  text = extended(header, "note") + row(`"Alder, North"`, "T-1", ",\"Fan,\n\n \n,\nsee log\n\"")
  entries = parse(text.replace("\n", each("\n", "\r\n")))
  expect entries.map(entry => (entry.line, entry.name()))
    == [(2, "Alder, North  T-1"), (5, "  "), (6, "see log  "), (7, "  ")]
  reason = "a stray quote seems to join lines 2 to 7 into one row: {what_to_remove}"
  expect entries.all(entry => entry.reading == :refused(reason))
}

test "a header fails the file if a heading has a line break and a comma, or it swallowed a row" {
  rows = row("Elm", "1", ",") + row("Ash", "2", ",")
  expect parse(extended(header, "\"Peak load,\nMW\"") + rows) fails BadHeader { line: 1, .. }
  expect parse(extended(header, `"`) + row("Oak", "3", `,"`) + rows) fails BadHeader { line: 1, .. }
  expect parse(extended(header, `"note`) + row(`Oak"`, "3", ",") + rows) fails csv.ParseError {
    line: 1,
    kind: :unclosed_quote,
  }
}

test "a row may be longer than the CSV library's usual limit" {
  expect parse(header + row("x".repeat(2_000_000), "1", ""))[0].reading is :accepted(_)
}

test "every row is listed, and a bad one doesn't affect the others" (are_good: List<Bool>) {
  var text = copy header
  for index, is_good in are_good {
    text.add(row("Alder", "T-{index}", if is_good { three_stages } else { "fan" }))
  }

  entries = parse(text)
  expect entries.map(entry => entry.reading is :accepted(_)) == are_good
  for index, entry in entries {
    expect entry.serial == "T-{index}" and entry.line == index + 2
  }
}

type CellCount = Int where 1 <= it <= 30
type CellCounts = List<CellCount?> where it.size <= 6
type Turn = Int where 0 <= it <= 12

// A count of none leaves the row whole. The columns are rotated, so that the station and the serial
// can be anywhere, or past the end of a short row.
test "a ragged row is refused alone, under what's in its station and serial positions" (
  counts: CellCounts,
  turn: Turn,
  has_note: Bool,
) {
  var lines = table_with_notes(12)
  for edit cells in lines { cells = cells[turn..] + cells[..turn] }
  names = lines[0]
  var text = file_of([names]), expected = List<Entry>()
  for index, count in counts {
    var cells = copy lines[1 + index % 4]
    cells[12 - turn] = if has_note { "Rewound in 1998\nNew fans" } else { "-" }
    whole = parse(file_of([names]) + "\n" + written(cells))[0]
    cells.truncate(count else 13)
    cells.grow_to(count else 13, "")
    line = text.count("\n") + 2
    mismatch = "{cells.size.with_noun("cell", "cells")} where the header has 13"
    var reading = whole.reading, listed: List<List<Text>> = [cells]
    if cells.size != 13 { reading = :refused("it has {mismatch}") }

    // If it has kept its note of two lines, it's refused as those two.
    if cells.size != 13 and has_note and cells.size > 12 - turn {
      joined = "a stray quote seems to join lines {line} to {line + 1} into one row"
      reading = :refused("{joined}, of {mismatch}: {what_to_remove}")
      listed = csv.rows(cells.join(","), ',')
    }

    for offset, parts in listed {
      expected.push(Entry {
        line: line + offset,
        station: parts.get((13 - turn) % 13) else "",
        serial: parts.get((14 - turn) % 13) else "",
        reading,
      })
    }

    expect whole.reading is :accepted(_)
    text.add("\n" + written(cells))
  }

  expect parse(text) == expected
}

fn written(cells: [Text]) -> Text {
  var writer = csv.Writer.for_programs(',')
  writer.write_row(cells)
  writer.take_text().trim_end()
}

test "a lone stray quote stops the file, even in or after a ragged row" {
  bad = each("Ash,\"2", "Ash,2\"", row("Ash", "2", ",,,\""), row("Ash", "2", ",,,5\" pipe"))
  expect parse(header + "Elm,1\n" + bad) fails csv.ParseError { line: 3, .. }
}

test "a file that isn't a fleet's table fails as a whole" {
  expect parse("") fails MissingColumn { name: "station" }
  expect parse(header.replace(",stages", "")) fails MissingColumn { name: "stages" }
}

type Column = Int where 0 <= it <= 13
type Swaps = List<(Column, Column)> where it.size <= 2

// How one of two joined files is written. Its columns are the first's, but for the swaps.
data Export { swaps: Swaps, has_oil_limit: Bool, has_mark: Bool, is_in_capitals: Bool }

// The cells of a header and two units. The last column is for ditto marks.
fn Export.table(self, shared_swaps: Swaps) -> List<List<Text>> {
  last = if @has_oil_limit { "top_oil_limit" } else { "owner" }
  rows = extended(row("Elm", "1", three_stages), "95,-") + extended(dry_fork, "105,-")
  var lines = csv.rows(extended(header, "{last},notes") + rows, ',')
  for edit cells in lines {
    for (a, b) in shared_swaps + @swaps { cells.swap(a, b) }
    cells.push("-")
  }

  if @is_in_capitals { lines[0] = lines[0].map(name => " {name.upper_ascii()}") }
  if @has_mark { lines[0][0].insert(0, "\u{feff}") }
  lines
}

fn used_places(names: [Text]) -> Set<(Text, Size)> {
  var used = Set<(Text, Size)>()
  for position, name in names {
    plain = name.replace("\u{feff}", "").trim().lower_ascii()
    if not ["owner", "notes", "-"].has(plain) { used.add((plain, position)) }
  }

  used
}

test "each unit of two joined files is read as in its own, or else the file is stopped" (
  shared_swaps: Swaps,
  first: Export,
  second: Export,
  has_dittos: Bool,
) {
  (top, bottom) = (Export { ..first, swaps: [] }.table(shared_swaps), second.table(shared_swaps))
  var lines = top + bottom
  if has_dittos { (lines[2][14], lines[4][14]) = (`"`, `"`) }  // These take in the second header.
  if used_places(top[0]) != used_places(bottom[0]) {
    expect parse(file_of(lines)) fails BadHeader { line: 4, .. }
    return
  }

  entries = parse(file_of(lines))
  own = parse(file_of(top))
    + parse(file_of(bottom)).map(unit => Entry { ..unit, line: unit.line + 3 })
  expect own.all(entry => entry.reading is :accepted(_))
  expect entries.map(entry => entry.line) == [2, 3, 4, 5, 6]
  expect entries.filter(entry => entry.reading is :accepted(_))
    == own.filter(entry => not (has_dittos and 3 <= entry.line <= 5))
}

test "a second header is held to the rules for the first, and may add a column that isn't used" {
  top = header + dry_fork
  expect parse(
    top + extended(header, each("Top Oil Limit", "\"Peak load,\nMW\""))
  ) fails BadHeader { line: 3, .. }
  expect parse(top + extended(header, "stages")) fails csv.ParseError {
    line: 3,
    kind: :duplicate_column,
  }

  expect parse(top + extended(header, "notes"))[1].reading
    == :refused("it has 13 cells where the header has 12")
}

test "a second header is found after a row with no line ending, and one name doesn't make one" {
  expect parse(header + dry_fork.trim_end() + header) fails BadHeader { line: 2, .. }
  text = extended(header, "note") + row("Elm", "1", each(",serial", `,"serial,rating_mva"`))
  expect parse(text) == parse(header + row("Elm", "1", ""))
}

test "a note that names two columns on a line of its own is only refused" {
  text = extended(header, "note") + row("Elm", "1", ",\"\nserial,rating_mva\"")
  expect parse(text).map(entry => (entry.line, entry.reading is :refused(_)))
    == [(2, true), (3, true)]
}

const cedar_figures = "187,36,28.6,4.87,1.0,5,140,0.8,240,fan 60 0.9 180; pump 85 1.0 105\n"

test "two ditto marks and a short row don't give a unit another's figures" {
  rows = each(
    "Dry Fork,MC-00931,\",10,55,20,3,0.8,4,130,0.8,180\nCedar Point,AB-55102,\",",
    "Dry Fork,MC-00931,\",10,55\nCedar Point\",AB-55102,x,",
  )
  file = header.replace("serial,", "serial,maker,") + rows + cedar_figures
  expect saved_figures(file) == ["Dry Fork MC-00931 2 refused", "Cedar Point AB-55102 3 refused"]

  var viewer = Viewer(file)
  screen = viewer.press("").text()
  expect says(screen, "MC-00931 refused 2") and says(screen, "AB-55102 refused 3")
  expect says(screen.replace("│", ""), "remove the quotes, or if they hold a note, its line breaks")
}

test "nor do they hide the second row, if that's the short one" {
  file = extended(header, "note")
    + extended("Cedar Point,AB-55102,{cedar_figures}", `"`)
    + dry_fork.replace("\n", "\"\n")
    + extended(mf_1, "")
  expect saved_figures(file) == [
    "Cedar Point AB-55102 2 refused",
    "Dry Fork MC-00931 3 refused",
    "Maple Flats MF-1 4 123 49.2",
  ]
}

fn noted(note: Str) -> Text { extended(header, "note") + extended(mf_1, "\"{note}\"") }

test "a note may have a line break or a comma, but not both" {
  expect saved_figures(noted(each("Fan replaced\nsee log", "Fan replaced, see log")))
    == ["Maple Flats MF-1 2 123 49.2"]
  expect saved_figures(noted("Fan replaced,\nsee log"))
    == ["Maple Flats MF-1 2 refused", "see log 3 refused"]
}

test "the oil's limit is read in any case, and other columns about oil are ignored" {
  (headings, cells) = each(("TOP_OIL_LIMIT", "95"), ("TOP_OIL_LIMIT,oil_pressure_limit", "95,2"))
  var viewer = Viewer(extended(header, headings) + extended(mf_1, cells))
  expect table_of(viewer.press("\t")) == ["Maple Flats MF-1 103 % 41.2 top oil 2"]
  expect saved_figures(extended(header, "oil_type") + extended(mf_1, "95"))
    == ["Maple Flats MF-1 2 123 49.2"]
}

test "a second header with the same columns is refused alone" {
  quoted = header.trim_end().split(',').map(name => "\"{name}\"").join(",") + "\n"
  top = each("", "\u{feff}") + each(header[..], quoted[..])
  ratings = saved_figures(top + dry_fork + top + row("Alder Creek", "WE-20417", three_stages))
  expect ratings[0].ends_with("station serial 3 refused")
  expect ratings[1..] == ["Alder Creek WE-20417 4 124 49.6", "Dry Fork MC-00931 2 129 12.9"]
}
