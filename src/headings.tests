import system { FakeDisk }
import ./fleet { Entry }
import ./samples {
  dry_fork, extended, file_of, header, mf_1, pine_gap, row, three_stages, unit_in, written,
}
import ./viewer { Viewer, saved_figures, table_of }

with Fs, Disk, FileInfo, FileControl = FakeDisk.new()

// ---- Other columns

test "a spreadsheet's export is read, whatever its other columns" {
  text = "\u{feff}Owner,{header.upper_ascii()}Us,{row(`"Alder, North"`, "T-1", "")}"
  entries = fleet.parse(text.replace("\n", "\r\n"))
  expect entries[0].station == "Alder, North" and entries[0].reading is :accepted(_)
}

test "two columns that aren't used may have the same name" {
  text = header.replace("\n", ",notes,{each("notes", "Notes")}\n") + row("Elm", "1", ",a,b")
  expect fleet.parse(text) == fleet.parse(header + row("Elm", "1", ""))
}

const other_names: List<Text> = [
  "", " ", "notes", "Notes", " notes ", "Last\ntest", "a, \"b\"", "1", "1 notes", "serial 2",
]

data OtherColumn { name: u8, position: u8 }
type OtherColumns = List<OtherColumn> where it.size <= 20

test "other columns change nothing, whatever they're called and wherever they are" (
  others: OtherColumns,
  has_preamble: Bool,
) {
  plain = header + row("Elm", "1", three_stages) + row("Ash", "2", "fan")
  var lines = csv.rows(plain, ',')
  for other in others {
    name = other_names[other.name % other_names.size]
    for index, edit cells in lines {
      cells.insert(other.position % (cells.size + 1), if index == 0 { name } else { "9" })
    }
  }

  var writer = csv.Writer.for_programs(',')
  for cells in lines { writer.write_row(cells) }
  text = (if has_preamble { "\u{feff}\n" } else { "" }) + writer.take_text()

  // The units are on the file's last two lines.
  lines_added = text.count("\n") - plain.count("\n")
  expect fleet.parse(text)
    == fleet.parse(plain).map(entry => Entry { ..entry, line: entry.line + lines_added })
}

// ---- The oil's limit

table Word | text: Str {
  top      | "top"
  oil      | "oil"
  limit    | "limit"
  max      | "max (°C)"
}

data Spelled { word: Word, capitals: u8, gap: u8 }
type Heading = List<Spelled> where it.size <= 4
type Position = Int where 0 <= it <= 12

fn spell(heading: Heading) -> Text {
  heading
    .map(part => {
      var letters = copy part.word.text.bytes
      for index, edit letter in letters {
        if ((part.capitals >> (index % 8)) & 1) == 1 { letter = letter.upper_ascii() }
      }

      (letters.into_text() else panic("it's still text")) + ["_", "", " ", "-", "\n"][part.gap % 5]
    })
    .join("")
}

test "a limit under any heading that speaks of the oil's limit is used, or else stops the file" (
  heading: Heading,
  position: Position,
) {
  var lines = csv.rows(header + row("Elm", "1", ""), ',')
  lines[0].insert(position, spell(heading).trim_suffix("_"))
  lines[1].insert(position, "95")
  words = heading.map(part => part.word)
  is_limit = words.has(:oil) and words.has(:limit)

  // Beside the real column, it's just another.
  (top, cells) = (written(lines[0]), written(lines[1]))
  if lines[0][position].trim().lower_ascii() != "top_oil_limit" {
    expect unit_in("{top},top_oil_limit\n{cells},90").top_oil_limit == 90.0
  }

  unit = unit_in("{top}\n{cells}") catch _ {
    expect is_limit
    return
  }

  expect unit.top_oil_limit == if is_limit { some(95.0) } else { none }
}

test "the oil's limit is read in any case, and other columns about oil are ignored" {
  (headings, cells) = each(("TOP_OIL_LIMIT", "95"), ("TOP_OIL_LIMIT,oil_pressure_limit", "95,2"))
  var viewer = Viewer(extended(header, headings) + extended(mf_1, cells))
  expect table_of(viewer.press("\t")) == ["Maple Flats MF-1 103 % 41.2 top oil 2"]
  expect saved_figures(extended(header, "oil_type") + extended(mf_1, "95"))
    == ["Maple Flats MF-1 2 123 49.2"]
}

test "two columns for the top oil's limit fail the file" {
  expect fleet.parse("top_oil_limit," + pine_gap("110")) fails csv.ParseError {
    kind: :duplicate_column,
    ..,
  }
}

// ---- Joined files

type Column = Int where 0 <= it <= 13
type Swaps = List<(Column, Column)> where it.size <= 2

// How one of two joined files is written. Its columns are the first's, but for the swaps.
data Export { swaps: Swaps, has_oil_limit: Bool, has_mark: Bool, is_in_capitals: Bool }

// The cells of a header and two units. The last column is for ditto marks.
fn Export.table(self, shared_swaps: Swaps) -> List<List<Text>> {
  last = if @has_oil_limit { "top_oil_limit" } else { "owner" }
  rows = extended(row("Elm", "1", three_stages), "95,-") + extended(dry_fork, "105,-")
  var lines = csv.rows(extended(header, "{last},notes") + rows, ',')
  for edit cells in lines {
    for (a, b) in shared_swaps + @swaps { cells.swap(a, b) }
    cells.push("-")
  }

  if @is_in_capitals { lines[0] = lines[0].map(name => " {name.upper_ascii()}") }
  if @has_mark { lines[0][0].insert(0, "\u{feff}") }
  lines
}

fn used_places(names: [Text]) -> Set<(Text, Size)> {
  var used = Set<(Text, Size)>()
  for position, name in names {
    plain = name.replace("\u{feff}", "").trim().lower_ascii()
    if not ["owner", "notes", "-"].has(plain) { used.add((plain, position)) }
  }

  used
}

test "each unit of two joined files is read as in its own, or else the file is stopped" (
  shared_swaps: Swaps,
  first: Export,
  second: Export,
  has_dittos: Bool,
) {
  (top, bottom) = (Export { ..first, swaps: [] }.table(shared_swaps), second.table(shared_swaps))
  var lines = top + bottom
  if has_dittos { (lines[2][14], lines[4][14]) = (`"`, `"`) }  // These take in the second header.
  if used_places(top[0]) != used_places(bottom[0]) {
    expect fleet.parse(file_of(lines)) fails BadHeader { line: 4, .. }
    return
  }

  entries = fleet.parse(file_of(lines))
  own = fleet.parse(file_of(top))
    + fleet.parse(file_of(bottom)).map(unit => Entry { ..unit, line: unit.line + 3 })
  expect own.all(entry => entry.reading is :accepted(_))
  expect entries.map(entry => entry.line) == [2, 3, 4, 5, 6]
  expect entries.filter(entry => entry.reading is :accepted(_))
    == own.filter(entry => not (has_dittos and 3 <= entry.line <= 5))
}

test "a second header with the same columns is refused alone" {
  quoted = header.trim_end().split(',').map(name => "\"{name}\"").join(",") + "\n"
  top = each("", "\u{feff}") + each(header[..], quoted[..])
  ratings = saved_figures(top + dry_fork + top + row("Alder Creek", "WE-20417", three_stages))
  expect ratings[0].ends_with("station serial 3 refused")
  expect ratings[1..] == ["Alder Creek WE-20417 4 124 49.6", "Dry Fork MC-00931 2 129 12.9"]
}

test "a second header is held to the rules for the first, and may add a column that isn't used" {
  top = header + dry_fork
  expect fleet.parse(
    top + extended(header, each("Top Oil Limit", "\"Peak load,\nMW\""))
  ) fails BadHeader { line: 3, .. }
  expect fleet.parse(top + extended(header, "stages")) fails csv.ParseError {
    line: 3,
    kind: :duplicate_column,
  }

  expect fleet.parse(top + extended(header, "notes"))[1].reading
    == :refused("it has 13 cells where the header has 12")
}

test "a second header is found after a row with no line ending, and one name doesn't make one" {
  expect fleet.parse(header + dry_fork.trim_end() + header) fails BadHeader { line: 2, .. }
  text = extended(header, "note") + row("Elm", "1", each(",serial", `,"serial,rating_mva"`))
  expect fleet.parse(text) == fleet.parse(header + row("Elm", "1", ""))
}

test "a note that names two columns on a line of its own is only refused" {
  text = extended(header, "note") + row("Elm", "1", ",\"\nserial,rating_mva\"")
  expect fleet.parse(text).map(entry => (entry.line, entry.reading is :refused(_)))
    == [(2, true), (3, true)]
}
