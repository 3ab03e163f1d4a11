import csv
import system { FakeDisk }
import ./fleet { Entry }
import ./headings { BadHeader }
import ./samples {
  dry_fork, extended, file_of, header, mf_1, row, table_with_notes, what_to_remove, written,
}
import ./viewer { Viewer, saved_figures, says }

with Fs, Disk, FileInfo, FileControl = FakeDisk.new()

const alder_north = row(`"Alder, North"`, "T-1", "")
const cedar_figures = "187,36,28.6,4.87,1.0,5,140,0.8,240,fan 60 0.9 180; pump 85 1.0 105\n"

fn noted(cells: Str, note: Str) -> Text { extended(header, "note") + extended(cells, "\"{note}\"") }

// The cells of table_with_notes, where the first unit has this note.
fn table_with_note(position: Size, note: Str) -> List<List<Text>> {
  var lines = table_with_notes(position)
  lines[1][position] = note
  lines
}

fn are_accepted(entries: [Entry]) -> List<Bool> {
  entries.map(entry => entry.reading is :accepted(_))
}

// The name that a line is listed under, which is whatever stands in those two positions.
fn name_in(cells: [Text], headings: [Text]) -> Text {
  ["station", "serial"]
    .map(column => {
      position = headings.find(column) else panic("the header has both")
      (cells.get(position) else "").replace(`"`, "")
    })
    .join("  ")
}

// ---- Rows that are joined

test "ditto marks on two rows don't hide the second" {
  text = header.replace("\n", ",notes\n")
    + row("Elm", "1", ",new")
    + row("Elm", "2", `,"`)
    + row("Elm", "3", `,"`)
    + row("Ash", "4", ",")
  entries = fleet.parse(text)
  expect entries.map(entry => (entry.line, entry.serial[..], entry.reading is :accepted(_)))
    == [(2, "1", true), (3, "2", false), (4, "3", false), (5, "4", true)]
  expect entries[2].reading
    == :refused("a stray quote seems to join lines 3 to 4 into one row: {what_to_remove}")
}

test "two ditto marks and a short row don't give a unit another's figures" {
  rows = each(
    "Dry Fork,MC-00931,\",10,55,20,3,0.8,4,130,0.8,180\nCedar Point,AB-55102,\",",
    "Dry Fork,MC-00931,\",10,55\nCedar Point\",AB-55102,x,",
  )
  file = header.replace("serial,", "serial,maker,") + rows + cedar_figures
  expect saved_figures(file) == ["Dry Fork MC-00931 2 refused", "Cedar Point AB-55102 3 refused"]

  var viewer = Viewer(file)
  screen = viewer.press("").text()
  expect says(screen, "MC-00931 refused 2") and says(screen, "AB-55102 refused 3")
  expect says(screen.replace("│", ""), "remove the quotes, or if they hold a note, its line breaks")
}

test "two ditto marks don't hide the second row, if that's a short one" {
  file = extended(header, "note")
    + extended("Cedar Point,AB-55102,{cedar_figures}", `"`)
    + dry_fork.replace("\n", "\"\n")
    + extended(mf_1, "")
  expect saved_figures(file) == [
    "Cedar Point AB-55102 2 refused",
    "Dry Fork MC-00931 3 refused",
    "Maple Flats MF-1 4 123 49.2",
  ]
}

test "stray quotes in two columns don't hide a row, even one that was short" {
  second = row(`Ash"`, "2", "").trim_end()
  text = header + row("Elm", "1", `"`) + each(second[..], second.trim_suffix(","))
  entries = fleet.parse(text)
  expect entries.map(entry => entry.name()) == ["Elm  1", "Ash  2"]
  expect entries[1].reading is :refused(reason)
    and reason.starts_with("a stray quote seems to join lines 2 to 3 into one row, of 2")
    and reason.ends_with(" cells where the header has 12: {what_to_remove}")
}

test "wherever two stray quotes are, no unit is lost or given another's values unannounced" {
  clean = table_with_notes(each(0, 2, 12))
  filed = fleet.parse(file_of(clean))
  (first_line, last_line) = (each(0..5), each(0..5))
  for first_column in 0..13 {
    for last_column in 0..13 {
      var lines = copy clean
      lines[first_line][first_column].insert(0, `"`)
      lines[last_line][last_column].push('"')

      // A file that fails as a whole is announced.
      entries = fleet.parse(file_of(lines)) catch _ { continue }
      var listed = filed.map(entry => (entry.line, entry.name()))

      // Quotes around cells of one line make it ragged, and move what's in those two positions.
      if first_line == last_line and first_line > 0 {
        cells = csv.rows(lines[first_line].join(","), ',')[0]
        listed[first_line - 1].1 = name_in(cells, clean[0])
      }

      expect entries.map(entry => (entry.line, entry.name())) == listed
      for index, entry in entries {
        is_quoted = min(first_line, last_line) <= index + 1 <= max(first_line, last_line)
        expect entry == filed[index] or (is_quoted and entry.reading is :refused(_))
      }
    }
  }
}

// Returns the line with each number of cells that it might have, and a quote in each cell in turn.
fn slips_of(whole: List<Text>, opens: Bool) -> List<List<Text>> {
  var slips = List<List<Text>>()
  for count in 2..=whole.size + 1 {
    for column in 0..count {
      var cells = copy whole
      cells.grow_to(count, "")
      cells.truncate(count)
      if opens { cells[column].insert(0, `"`) } else { cells[column].push('"') }
      slips.push(cells)
    }
  }

  slips
}

test "two stray quotes in rows of any length leave each listed, and none with another's figures" {
  clean = table_with_notes(each(0, 2, 12))
  filed = fleet.parse(file_of(clean))
  (first_line, last_line) = each((1, 2), (2, 4))
  for opening in slips_of(clean[first_line], opens: true) {
    for closing in slips_of(clean[last_line], opens: false) {
      // This is README.md's limit: the two lines make one whole row, with no comma in its quotes.
      reads_as_one_row = last_line == first_line + 1
        and opening[opening.size - 1].has('"')
        and closing[0].has('"')
        and opening.size + closing.size - 1 == 13
      if reads_as_one_row { continue }

      var lines = copy clean
      (lines[first_line], lines[last_line]) = (opening, closing)
      entries = fleet.parse(file_of(lines))
      expect entries.map(entry => entry.line) == [2, 3, 4, 5]
      for index, entry in entries {
        expect entry.name() == name_in(lines[index + 1], clean[0])
        is_joined = first_line <= index + 1 <= last_line
        expect if is_joined { entry.reading is :refused(_) } else { entry == filed[index] }
      }
    }
  }
}

// ---- Honest notes

test "a note may have a line break or a comma, but not both" {
  expect saved_figures(noted(mf_1, each("Fan replaced\nsee log", "Fan replaced, see log")))
    == ["Maple Flats MF-1 2 123 49.2"]
  expect saved_figures(noted(mf_1, "Fan replaced,\nsee log"))
    == ["Maple Flats MF-1 2 refused", "see log 3 refused"]
}

test "a line break and a comma in different cells are allowed" {
  text = noted(alder_north, "Fan replaced\nsee log")
  expect fleet.parse(text) == fleet.parse(header + alder_north)
}

test "a note of several lines is still just a note, unless it has a comma" {
  (note, refused_count) = each(
    ("Rewound in 1998\nNew fans and pumps", 0),
    ("Gases: {"12, ".repeat(30)}", 0),
    ("Rewound in 1998, 2004, 2011\nNew fans, pumps", 2),
    ("Checked:\n{"oil, ".repeat(30)}\n{"fans, ".repeat(30)}", 3),
  )
  lines = table_with_note(each(0, 2, 6, 12), "\"{note}\"")

  expect are_accepted(fleet.parse(file_of(lines)))
    == List.filled(refused_count, false) + List.filled(if refused_count == 0 { 4 } else { 3 }, true)
}

test "each line of a refused note is listed unless it's blank, and a quoted name stays whole" {
  text = noted(alder_north, "Fan,\n\n \n,\nsee log\n")
  entries = fleet.parse(text.replace("\n", each("\n", "\r\n")))
  expect entries.map(entry => (entry.line, entry.name()))
    == [(2, "Alder, North  T-1"), (5, "  "), (6, "see log  "), (7, "  ")]
  reason = "a stray quote seems to join lines 2 to 7 into one row: {what_to_remove}"
  expect entries.all(entry => entry.reading == :refused(reason))
}

// A note with such a line can't be told from a second header between two stray quotes.
fn is_other_header(line: Str, first: [Text]) -> Bool {
  cells = line.split(',').map(cell => cell.trim().lower_ascii())
  required = header.trim().split(',').list()
  required.all(name => cells.has(name))
    and required.any(name => cells.find(name) != first.find(name))
}

test "a note of any text is accepted, unless it has both a line break and a comma" (
  any_note: Text,
) {
  note = each(
    any_note[..],
    header,
    "\n{header}",
    "a\r\r\n\n\"b\"\r",
    "\u{feff}",
    ",,\n,,,,,,,,8,,",
    ",\n",
  )
  lines = table_with_note(each(0, 12), note)
  looks_joined = note.contains("\n") and note.contains(",")

  text = lines.map(cells => written(cells)).join("\n")
  if looks_joined and lines[1].join(",").lines().any(line => is_other_header(line, lines[0])) {
    expect fleet.parse(text) fails BadHeader { .. }
    return
  }

  entries = fleet.parse(text)
  (own, others) = (entries[..entries.size - 3], entries[entries.size - 3..])
  expect others.all(entry => entry.reading is :accepted(_))
  if looks_joined {
    expect own.size > 0 and own.all(entry => entry.reading is :refused(_))
  } else {
    expect own.size == 1 and own[0].reading is :accepted(_)
  }
}

// ---- Quotes that stop the file

test "a lone stray quote stops the file, even in or after a ragged row" {
  bad = each("Ash,\"2", "Ash,2\"", row("Ash", "2", ",,,\""), row("Ash", "2", ",,,5\" pipe"))
  expect fleet.parse(header + "Elm,1\n" + bad) fails csv.ParseError { line: 3, .. }
}

test "a stray quote or a repeated column fails the file, and doesn't hide a row or a value" {
  expect fleet.parse(header + row(`"Elm`, "1", "") + row("Ash", "2", "")) fails csv.ParseError {
    ..,
  }

  expect fleet.parse("Hot_Spot_Limit,{header}90,{row("Elm", "1", "")}") fails csv.ParseError { .. }
}

test "a header fails the file if a heading has a line break and a comma, or it swallowed a row" {
  rows = row("Elm", "1", ",") + row("Ash", "2", ",")
  expect fleet.parse(extended(header, "\"Peak load,\nMW\"") + rows) fails BadHeader { line: 1, .. }
  expect fleet.parse(extended(header, `"`) + row("Oak", "3", `,"`) + rows) fails BadHeader {
    line: 1,
    ..,
  }

  expect fleet.parse(
    extended(header, `"note`) + row(`Oak"`, "3", ",") + rows
  ) fails csv.ParseError { line: 1, kind: :unclosed_quote }
}

test "a heading of two lines, with years after it, isn't taken for a row" {
  years = ",\"Peak\nload\",{List.filled_by(12, index => "{2015 + index}").join(",")}\n"
  text = header.replace("\n", years) + row("Elm", "1", "") + row("Ash", "2", ",".repeat(13))
  expect are_accepted(fleet.parse(text)) == [false, true]
}
