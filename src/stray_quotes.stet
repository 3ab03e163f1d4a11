// Finds the lines that two stray quotes, such as ditto marks, have joined into one row. They make
// a well-formed cell of all that's between them, so the CSV library sees nothing wrong. README.md
// lists what this can't catch.

// A line of the file, with the cells that it would have if no quotes had joined it to others.
pub data Line { number: Size, cells: List<Text> }

// A whole row has 12 cells or more, but one that was swallowed may have been a little short.
const fewest_swallowed_cells = 10

pub fn has_line_break_and_comma(cell: Text) -> Bool { cell.has('\n') and cell.has(',') }

// Returns the lines of this row that aren't blank, if stray quotes seem to have joined them, and
// otherwise no lines. Such quotes take in a comma, or else they make the row ragged.
pub fn joined_lines(first_number: Size, cells: [Text], is_ragged: Bool) -> List<Line> {
  is_joined = cells.any(cell => has_line_break_and_comma(cell) or (is_ragged and cell.has('\n')))
  if not is_joined { return [] }

  split = split_into_lines(cells)
  var lines = List<Line>()
  for offset, parts in split {
    // The first and last lines are never blank in the file, since each has a quote.
    if 0 < offset < split.size - 1 and parts.join(",").is_blank() { continue }
    lines.push(Line { number: first_number + offset, cells: parts })
  }

  lines
}

fn split_into_lines(cells: [Text]) -> List<List<Text>> {
  var lines = List<List<Text>>(), current = List<Text>()
  for cell in cells {
    if not cell.has('\n') {
      current.push(cell)
      continue
    }

    for index, part in cell.split('\n').list() {
      if index > 0 { lines.push(replace(edit current, [])) }
      for piece in part.split(',') { current.push(piece) }
    }
  }

  lines.push(current)
  lines
}

// Why each of these joined lines is refused. `mismatch` says how their row is ragged, if it is.
pub fn reason(joined: [Line], mismatch: Text?) -> Text {
  (first, last) = (joined[0].number, joined[joined.size - 1].number)
  of_cells = mismatch.map(words => ", of {words}") else ""
  "a stray quote seems to join lines {first} to {last} into one row{of_cells}: "
    + "remove the quotes, or if they hold a note, its line breaks"
}

// A header that has swallowed the first row has a unit's cells after a line break, among which is
// a number. That makes it too wide for every other row, which tells it from a heading of two lines
// that's followed by years.
pub fn has_swallowed_row(headings: [Text], fits_some_row: Bool) -> Bool {
  if fits_some_row { return false }
  joined = headings.join(",")
  after_break = joined.cut('\n').1 else return false
  cells = after_break.split(',').list()
  cells.size >= fewest_swallowed_cells and cells.any(cell => cell.trim().to_float() is not none)
}
