// A picture made of braille dots. A cell has two across and four down, and one style for them all.
import extra/tui { Frame, Style }

const blank_braille = 0x2800
const dot_bits: [[u8; 2]; 4] = [[0x01, 0x08], [0x02, 0x10], [0x04, 0x20], [0x40, 0x80]]

data Cell { bits: u8 = 0, style: Style = Style {} }

pub type Dots { columns: Int, cells: List<Cell> }

pub fn Dots.new(columns: Int, rows: Int) -> Dots {
  Dots { columns, cells: List.filled(columns * rows, Cell {}) }
}

// (0, 0) is the top left. The dot's whole cell takes this style.
pub fn Dots.set(edit self, x: Int, y: Int, style: Style) {
  require 0 <= x < 2 * @columns, y >= 0

  edit cell = @cells[y / 4 * @columns + x / 2]
  cell = Cell { bits: cell.bits | dot_bits[y % 4][x % 2], style }
}

// Cells with no dots are left as they are in the frame.
pub fn Dots.draw(self, edit frame: Frame, left: Int, top: Int) {
  for index, cell in @cells {
    if cell.bits == 0 { continue }
    glyph = Char.of(blank_braille + u32(cell.bits)) else panic("all 256 patterns are characters")
    frame.put(left + index % @columns, top + index / @columns, "{glyph}", cell.style)
  }
}

test "dots share a cell, and empty cells show what's behind them" {
  var dots = Dots(3, 1), frame = Frame.new((3, 1))
  frame.put(0, 0, "abc", Style {})
  for (x, y) in [(0, 3), (1, 2), (4, 1), (5, 0)] { dots.set(x, y, Style {}) }
  dots.draw(edit frame, 0, 0)
  expect frame.text().trim() == "⡠b⠊"
}
