// Reads a drawn plot back from its cells, as a person would, with none of the drawing code.
import extra/tui { Color, Frame }

pub data Cell { glyph: Char, color: Color }

// The curves lie in `columns` by `rows` cells. Those start at column `left`, under the legend.
pub data Picture { cells: List<List<Cell>>, left: Int, columns: Int, rows: Int }

pub fn Picture.new(frame: Frame) -> Picture {
  var cells = List<List<Cell>>()
  for runs in frame.runs() {
    var row = List<Cell>()
    for run in runs {
      for glyph in run.text.chars { row.push(Cell { glyph, color: run.style.color }) }
    }

    row.grow_to(frame.columns, Cell { glyph: ' ', color: :usual })
    cells.push(row)
  }

  axis = cells.find_where(row => row.any(cell => cell.glyph == '└')) else panic("no time axis")
  left = cells[axis - 1].find_where(cell => cell.glyph == '┤') else panic("no left axis")
  right = cells[axis - 1].find_where(cell => cell.glyph == '├') else panic("no right axis")
  Picture { cells, left: left + 1, columns: right - left - 1, rows: axis - 1 }
}

pub fn Picture.axis_row(self) -> Int { @rows + 1 }

pub fn text_of(cells: [Cell]) -> Text { cells.map(cell => "{cell.glyph}").join("") }

// Returns the column of a second, if the dots from first to last are spread evenly over `span`.
pub fn Picture.column_of(self, second: Int, span: Int) -> Int {
  @left + second * (2 * @columns - 1) / (2 * span)
}

// A label on the time axis, which has its colon under its tick.
pub data Tick { column: Int, second: Int }

pub fn Picture.ticks(self) -> List<Tick> {
  labels = @cells[@axis_row() + 1]
  var ticks = List<Tick>()
  for column, cell in labels {
    if cell.glyph != ':' { continue }
    hours = number_in(labels[column - 2..column])
    minutes = number_in(labels[column + 1..column + 3])
    ticks.push(Tick { column, second: 3600 * hours + 60 * minutes })
  }

  ticks
}

fn number_in(cells: [Cell]) -> Int { text_of(cells).trim().to_int() else panic("no number") }

// Returns the number that labels this row on the left axis, and the one on the right.
pub fn Picture.labels(self, row: Int) -> (Int, Int) {
  (number_in(@cells[row][..@left - 1]), number_in(@cells[row][@left + @columns + 1..]))
}

// Braille numbers its dots down the left and then down the right, with the bottom two added last.
const left_dots_upward = [7, 3, 2, 1]
const right_dots_upward = [8, 6, 5, 4]

// A dot's `x` counts from the left axis, and its `y` up from the time axis.
pub fn Picture.cell_of(self, x: Int, y: Int) -> Cell { @cells[@rows - y / 4][@left + x / 2] }

pub fn Picture.has_dot(self, x: Int, y: Int) -> Bool {
  pattern = Int(@cell_of(x, y).glyph) - Int('\u{2800}')
  number = if x % 2 == 0 { left_dots_upward[y % 4] } else { right_dots_upward[y % 4] }
  0 <= pattern < 256 and pattern / 2.pow(number - 1) % 2 == 1
}
