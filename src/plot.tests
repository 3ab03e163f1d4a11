import ./proposal { Conditions, Proposal }
import ./picture { Picture, text_of }
import ./samples { pine_gap, plausible_unit, some_outage, three_stages, unit_in, unit_with }
import ./unit { Unit }

fn drawn(study: Study, size: (Int, Int) = (80, 13)) -> Text {
  var frame = Frame.new(size)
  draw(edit frame, study)
  frame.text()
}

fn sample(proposal: Proposal) -> Study { Study(unit_with(three_stages), proposal) }

test "the sample's plot has both curves, the limit, each stage and the allowed duration" {
  expect drawn(sample(Proposal {})).lines().map(line => line.trim_end()) == [
    "Rise K  ⠒⠒ hot spot  ⠒⠒ top oil  ⠂⠂ limit  ┊ stage on                      °C",
    "     │  ┊    ┊   ┊                                   ┃                   │",
    " 120 ┤  ┊    ┊   ┊                                   ┃               ⢀⣀⣀⣀├ 155",
    "     │⠂⠂⠂⠂⠂⠂⠂⠂⠂⠂⠂⠂⠂⠂⠂⠂⠂⠂⠂⠂⠂⠂⠂⠂⠂⠂⠂⠂⠂⠂⠂⠂⠂⠂⠂⣂⣂⣂⣂⣂⣂⡦⠦⠦⠦⠦⠦┃⠒⠒⠒⠒⠒⠒⠒⠋⠋⠋⠋⠋⠋⠋⠋⠋⠂⠂⠂│",
    "  90 ┤  ┊    ┊   ┊       ⢀⣀⣀⣠⠤⠤⠤⠖⠒⠒⠒⠋⠉⠉⠉⠉⠁           ┃                   ├ 125",
    "     │  ┊    ┊   ┊ ⢀⣀⡤⠴⠚⠉⠉                           ┃          ⢀⣀⣀⣀⣀⣀⣀⣀⣀│",
    "  60 ┤  ┊   ⣀⣀⣠⠤⠴⠒⠋⠉                  ⣀⣀⣀⣀⣀⣠⠤⠤⠤⠤⠤⠴⠒⠒⠒┃⠒⠒⠚⠉⠉⠉⠉⠉⠉⠉⠉        ├ 95",
    "     │⠒⠒⠒⠚⠉⠉⠁┊   ┊   ⣀⣀⣀⣀⡤⠤⠤⠤⠖⠒⠒⠒⠚⠉⠉⠉⠉⠁              ┃                   │",
    "  30 ┤⠒⠒⠒⠒⠒⠒⠒⠒⠒⠋⠉⠉⠉⠉⠉⠁                               ┃                   ├ 65",
    "     │  ┊    ┊   ┊                                   ┃                   │",
    "   0 ┤  ┊    ┊   ┊                   allowed 1:25:57 ┃                   ├ 35",
    "     └┬─1────2┬──3────┬───────┬────────┬───────┬───────┬────────┬───────┬┘ h:mm",
    "     0:00    0:15    0:30    0:45     1:00    1:15    1:30     1:45    2:00",
  ]
}

test "the top oil's limit is dashed, and the hot spot's dotted" {
  lines = drawn(Study(unit_in(pine_gap("110")), Proposal {})).lines()
  expect lines[0].contains("⠂⠂ limit  ⠒ ⠒ oil limit  ┊ stage on")
  expect lines[1].starts_with("     │⠄⠄⠄⠄⠄⠄⠄⠄") and lines[4].starts_with("  72 ┤⠉ ⠉ ⠉ ⠉ ")
  expect not drawn(Study(unit_in(pine_gap("")), Proposal {})).contains("oil limit")
}

test "both limits are drawn when they're equal, far apart or on either side of the ambient" {
  study = Study(unit_in(pine_gap(each("140", "250", "35", "34.9"))), Proposal {})
  expect_true_picture(study, Window { columns: 80, rows: 13 })
}

test "a hotter day lowers the limit and moves the mark" {
  plot = drawn(sample(Proposal { conditions: Conditions { ambient: 50 } }))
  expect plot.contains("  96 ┤⡀⡀")  // The limit is now a rise of 90, at the bottom of this row.
  expect plot.contains("├ 146") and plot.contains("allowed 0:47:05")
}

test "there's no mark if the limit is never reached, and no number for a stage that stays off" {
  plot = drawn(sample(Proposal { overload: 110 }))
  expect plot.contains("24:00") and plot.contains("└12─") and not plot.contains("allowed")
}

test "stages that engage together are all numbered" {
  expect drawn(sample(Proposal { conditions: Conditions { climb_minutes: 0 } })).contains("└123─")
}

test "the plot reaches a stage that engages after the limit" {
  study = Study(unit_with("pump 300 1.0 90"), Conditions { climb_minutes: 600 }.at(300))
  expect study.outcome.allowance.seconds() < 5 * 3600 and span(study) == 12 * 3600

  // Ten hours is five sixths of the way along, far to the right of the allowed duration.
  lines = drawn(study).lines().map(line => line.char_list())
  expect lines[11][61] == '1' and lines[10][61] == '┊'
  expect lines[10].find('┃') is some(mark) and mark < 35
}

test "a narrow plot shows the whole of the allowed duration, and both axes" {
  expect drawn(sample(Proposal {}), (33, 6)).lines()[3] == "   0 ┤⠉⠉⠉⠉ 1:25:57 ┃      ├ 35"
}

test "a window that's too small says so" {
  expect drawn(sample(Proposal {}), each((80, 5), (32, 13))).contains("Enlarge the window")
}

test "any accepted unit can be drawn at any size" (
  unit: Unit,
  proposal: Proposal,
  columns: u8,
  rows: u8,
) {
  plot = drawn(Study(unit, proposal), (columns, rows))
  expect plot.contains("h:mm") == (columns >= 33 and rows >= 6)
}

// The sizes that have room for a plot. A smaller one says so, as the test above shows.
data Window { columns: WindowColumns, rows: WindowRows }
type WindowColumns = Int where 33 <= it <= 400
type WindowRows = Int where 6 <= it <= 80

fn expect_even_time_axis(plot: Picture, end: Int) {
  ticks = plot.ticks()
  expect ticks.size >= 2 and ticks[1].second > 0
  expect ticks.size == end / ticks[1].second + 1
  for index, tick in ticks {
    expect tick.second == index * ticks[1].second
      and tick.column == plot.column_of(tick.second, end)
    cell = plot.cells[plot.axis_row()][tick.column]
    expect cell.glyph == '┬' or cell.color == :magenta
  }
}

fn expect_stages_marked(plot: Picture, study: Study, end: Int) {
  var stage_columns = List<Int>(), numbers = ""
  for index, stage in study.unit.stages.list {
    if study.outage.stages.has(index) { break }
    :at(moment) = study.proposal.engagement(stage.switching_load) else continue
    column = plot.column_of(moment, end)
    stage_columns.push(column)
    numbers = numbers.pad_end(column) + "{index + 1}"
  }

  axis = plot.cells[plot.axis_row()]
  shown = axis.map(cell => if cell.color == :magenta { "{cell.glyph}" } else { " " }).join("")
  expect shown == numbers.pad_end(axis.size)[..axis.size]

  // A stage's line fills its column, wherever nothing is drawn over it.
  for row in plot.cells[1..=plot.rows] {
    for column, cell in row {
      is_covered = cell.color is :yellow | :cyan | :red | :green
      expect (cell.glyph == '┊') == (stage_columns.has(column) and not is_covered)
    }
  }
}

fn expect_allowed_marked(plot: Picture, study: Study, end: Int) {
  (allowed, rows) = (study.outcome.allowance, plot.cells[1..=plot.rows])
  if allowed is :whole_day {
    expect rows.all(row => row.all(cell => cell.color != :green))
    return
  }

  for row in rows {
    expect row.count(cell => cell.glyph == '┃') == 1
    expect row[plot.column_of(allowed.seconds(), end)].glyph == '┃'
  }

  // The label is whole and between the axes. With 37 columns, there's always room for its word.
  label = text_of(plot.cells[plot.rows][plot.left..plot.left + plot.columns])
  expect label.contains(" {clock(allowed.seconds())} ")
  expect plot.columns < 37 or label.contains(" allowed {clock(allowed.seconds())} ")
}

// Returns the kelvins between two rows, as the left axis gives them.
fn read_rise_axes(plot: Picture, ambient: Int) -> Int {
  per_row = plot.labels(plot.rows - 2).0 / 2
  expect per_row > 0
  for height in 0..plot.rows by 2 {
    expect plot.labels(plot.rows - height) == (height * per_row, ambient + height * per_row)
  }

  per_row
}

// A label stands for the middle of its row, which has four dots.
fn height_of(rise: F64, per_row: Int) -> Int {
  2 + ((4.0 * rise / F64(per_row)).floor().to_int() else panic("the rise isn't finite"))
}

// Returns the dots of an unbroken line through the rise at every second.
fn line_through(plot: Picture, rises: [F64], per_row: Int) -> Set<(Int, Int)> {
  var dots = Set<(Int, Int)>(), last = height_of(rises[0], per_row)
  for second, rise in rises {
    (x, y) = (second * (2 * plot.columns - 1) / (rises.size - 1), height_of(rise, per_row))
    dots.add((x, y))
    for between in min(y, last) + 1..max(y, last) { dots.add((x, between)) }
    last = y
  }

  dots
}

fn expect_curves_drawn(plot: Picture, study: Study, end: Int) {
  per_row = read_rise_axes(plot, study.proposal.conditions.ambient)
  shown = study.outcome.curve.rises[..=end]
  top_oil = line_through(plot, shown.map(rises => rises.top_oil), per_row)
  hot_spot = line_through(plot, shown.map(rises => rises.top_oil + rises.hot_spot), per_row)
  var limit = Set<(Int, Int)>()
  headroom = study.unit.hot_spot_limit - F64(study.proposal.conditions.ambient)
  if headroom >= 0.0 {
    for column in 0..plot.columns { limit.add((2 * column, height_of(headroom, per_row))) }
  }

  // The top oil's limit has both dots of every other cell.
  var oil_limit = Set<(Int, Int)>()
  if study.unit.top_oil_limit is some(celsius)
      and celsius >= F64(study.proposal.conditions.ambient) {
    y = height_of(celsius - F64(study.proposal.conditions.ambient), per_row)
    for column in 0..plot.columns by 2 { oil_limit.extend([(2 * column, y), (2 * column + 1, y)]) }
  }

  // Where lines share a cell, it has the color of the last of them here.
  var dots = Set<(Int, Int)>(), colors = Map<(Int, Int), tui.Color>()
  for (line, color) in [
    (limit, tui.Color.red),
    (oil_limit, tui.Color.cyan),
    (top_oil, tui.Color.cyan),
    (hot_spot, tui.Color.yellow),
  ] {
    dots.add_all(line)
    for (x, y) in line { colors[(x / 2, y / 4)] = color }
  }

  expect dots.all(((_, y)) => 0 <= y < 4 * plot.rows)
  for x in 0..2 * plot.columns {
    for y in 0..4 * plot.rows {
      color = plot.cell_of(x, y).color
      if color == :green { continue }  // The allowed duration is drawn over the curves.
      expect plot.has_dot(x, y) == dots.has((x, y))
      if plot.has_dot(x, y) { expect colors.get((x / 2, y / 4)) == color }
    }
  }
}

fn expect_true_picture(study: Study, window: Window) {
  var frame = Frame.new((window.columns, window.rows))
  draw(edit frame, study)
  (plot, end) = (Picture(frame), span(study))
  expect_even_time_axis(plot, end)
  expect_stages_marked(plot, study, end)
  expect_allowed_marked(plot, study, end)
  expect_curves_drawn(plot, study, end)
}

test "a plausible unit's plot reads back as its study" (
  seed: u64,
  proposal: Proposal,
  window: Window,
) {
  expect_true_picture(Study(plausible_unit(seed), proposal), window)
}

test "a plot with stages out of service reads back as its study" (
  seed: u64,
  proposal: Proposal,
  window: Window,
) {
  unit = plausible_unit(seed)
  expect_true_picture(Study(unit, proposal, some_outage(unit, seed)), window)
}

test "any accepted unit's plot reads back as its study" (
  unit: Unit,
  proposal: Proposal,
  window: Window,
) {
  expect_true_picture(Study(unit, proposal), window)
}
