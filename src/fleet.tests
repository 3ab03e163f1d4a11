import ./headings { MissingColumn }
import ./samples { file_of, header, row, table_with_notes, three_stages, what_to_remove, written }

test "a row with no name is still listed, and so is one that repeats another" {
  repeated = row("Elm", "1", "")
  entries = parse(header + repeated + repeated + row("", "2", "") + "\n" + ",".repeat(11))
  expect entries.map(entry => (entry.line, entry.reading is :accepted(_)))
    == [(2, true), (3, true), (4, false), (6, false)]
}

test "a row may be longer than the CSV library's usual limit" {
  expect parse(header + row("x".repeat(2_000_000), "1", ""))[0].reading is :accepted(_)
}

test "every row is listed, and a bad one doesn't affect the others" (are_good: List<Bool>) {
  var text = copy header
  for index, is_good in are_good {
    text.add(row("Alder", "T-{index}", if is_good { three_stages } else { "fan" }))
  }

  entries = parse(text)
  expect entries.map(entry => entry.reading is :accepted(_)) == are_good
  for index, entry in entries {
    expect entry.serial == "T-{index}" and entry.line == index + 2
  }
}

type CellCount = Int where 1 <= it <= 30
type CellCounts = List<CellCount?> where it.size <= 6
type Turn = Int where 0 <= it <= 12

// A count of none leaves the row whole. The columns are rotated, so that the station and the serial
// can be anywhere, or past the end of a short row.
test "a ragged row is refused alone, under what's in its station and serial positions" (
  counts: CellCounts,
  turn: Turn,
  has_note: Bool,
) {
  var lines = table_with_notes(12)
  for edit cells in lines { cells = cells[turn..] + cells[..turn] }
  names = lines[0]
  var text = file_of([names]), expected = List<Entry>()
  for index, count in counts {
    var cells = copy lines[1 + index % 4]
    cells[12 - turn] = if has_note { "Rewound in 1998\nNew fans" } else { "-" }
    whole = parse(file_of([names]) + "\n" + written(cells))[0]
    cells.truncate(count else 13)
    cells.grow_to(count else 13, "")
    line = text.count("\n") + 2
    mismatch = "{cells.size.with_noun("cell", "cells")} where the header has 13"
    var reading = whole.reading, listed: List<List<Text>> = [cells]
    if cells.size != 13 { reading = :refused("it has {mismatch}") }

    // If it has kept its note of two lines, it's refused as those two.
    if cells.size != 13 and has_note and cells.size > 12 - turn {
      joined = "a stray quote seems to join lines {line} to {line + 1} into one row"
      reading = :refused("{joined}, of {mismatch}: {what_to_remove}")
      listed = csv.rows(cells.join(","), ',')
    }

    for offset, parts in listed {
      expected.push(Entry {
        line: line + offset,
        station: parts.get((13 - turn) % 13) else "",
        serial: parts.get((14 - turn) % 13) else "",
        reading,
      })
    }

    expect whole.reading is :accepted(_)
    text.add("\n" + written(cells))
  }

  expect parse(text) == expected
}

test "a file that isn't a fleet's table fails as a whole" {
  expect parse("") fails MissingColumn { name: "station" }
  expect parse(header.replace(",stages", "")) fails MissingColumn { name: "stages" }
}
