// Draws a study's rises against time, with the limits, the stages and the allowed duration marked.
import extra/tui { Frame, Style }
import ./curve { Rises }
import ./dots { Dots }
import ./proposal { Second, clock, horizon, short_clock }
import ./study { Study }

const top_oil_style = Style { color: :cyan }
const hot_spot_style = Style { color: :yellow }
const limit_style = Style { color: :red }
const allowed_style = Style { color: :green, bold: true }
const stage_style = Style { color: :magenta, bold: true }
const axis_style = Style { dim: true }

// The cells around the curves, which hold the legend and the axes.
const left_margin = 6
const right_margin = 7
const top_margin = 1
const bottom_margin = 2
const tick_width = 8  // the fewest columns between two labels on the time axis

// The span jumps between round lengths, so that a small change moves the curve and not the axes.
const span_minutes = [10, 30, 60, 120, 180, 240, 360, 480, 720]
const tick_minutes = [1, 2, 5, 10, 15, 30, 60, 120, 180, 240, 360, 720]
const row_kelvins = [1, 2, 3, 4, 5, 6, 8, 10, 12, 15, 20, 25, 30, 40, 50, 75, 100]

// Returns the last second that the plot shows. It shows every second from zero up to that.
fn span(study: Study) -> Second {
  claim result > 0 and result >= study.outcome.allowance.seconds()
  claim every stage in study.unit.stages.list {
    if study.proposal.engagement(stage.switching_load) is :at(moment) { moment <= result }
  }

  needed = max(study.outcome.allowance.seconds(), study.proposal.climb_seconds())
  for minutes in span_minutes {
    if minutes * 60 > needed + needed / 8 { return minutes * 60 }
  }

  horizon
}

// Places seconds and rises in the area inside the axes. The middle of the bottom row is a rise
// of zero, and the middle of each row above it is `kelvins_per_row` more.
type Scale { columns: Int, rows: Int, span: Second, kelvins_per_row: Int }

fn Scale.dot_x(self, second: Int) -> Int { second * (2 * @columns - 1) / @span }

fn Scale.dot_y(self, rise: F64) -> Int {
  4 * @rows - 3 - round_down(4.0 * rise / F64(@kelvins_per_row))
}

fn Scale.column(self, second: Int) -> Int {
  // Each second of the span is between the axes, and within a column of where even spacing puts it.
  claim if @columns >= 1 and 0 <= second <= @span {
    0 <= result - left_margin < @columns
      and ((result - left_margin) * @span - second * (@columns - 1)).abs() < @span
  }

  left_margin + @dot_x(second) / 2
}

fn Scale.axis_row(self) -> Int { top_margin + @rows }

fn round_down(number: F64) -> Int { number.floor().to_int() else panic("every rise is finite") }

fn rise_to(limit: F64, study: Study) -> F64 { limit - F64(study.proposal.conditions.ambient) }

fn scale_for(study: Study, columns: Int, rows: Int) -> Scale {
  claim result.span == span(study) and result.columns == columns

  end = span(study)
  var peak = rise_to(study.unit.hot_spot_limit, study)
  if study.unit.top_oil_limit is some(limit) { peak = max(peak, rise_to(limit, study)) }
  for rises in study.outcome.curve.rises[..=end] { peak = max(peak, rises.hot_spot_over_ambient()) }
  least = round_down(peak / (F64(rows) - 0.75)) + 1
  kelvins_per_row = row_kelvins.first_where(kelvins => kelvins >= least) else least
  Scale { columns, rows, span: end, kelvins_per_row }
}

pub fn draw(edit frame: Frame, study: Study) {
  columns = frame.columns - left_margin - right_margin
  rows = frame.rows - top_margin - bottom_margin
  if columns < 20 or rows < 3 {
    return frame.put(1, 0, "Enlarge the window to see the plot.", axis_style)
  }

  scale = scale_for(study, columns, rows)
  draw_legend(edit frame, scale, study)
  draw_rise_axes(edit frame, scale, study.proposal.conditions.ambient)
  draw_time_axis(edit frame, scale)
  draw_stages(edit frame, scale, study)
  draw_curves(edit frame, scale, study)
  draw_allowed(edit frame, scale, study)
}

fn draw_legend(edit frame: Frame, scale: Scale, study: Study) {
  frame.put(0, 0, "Rise K  ", axis_style)
  frame.append("⠒⠒ hot spot  ", hot_spot_style)
  frame.append("⠒⠒ top oil  ", top_oil_style)
  frame.append("⠂⠂ limit  ", limit_style)
  if study.unit.top_oil_limit is not none { frame.append("⠒ ⠒ oil limit  ", top_oil_style) }
  frame.append("┊ stage on", stage_style)
  frame.put(left_margin + scale.columns, 0, "  °C   ", axis_style)
}

// The left axis has rises, and the right one has the temperatures that they come to.
fn draw_rise_axes(edit frame: Frame, scale: Scale, ambient: Int) {
  for height in 0..scale.rows {
    (row, rise) = (scale.axis_row() - 1 - height, height * scale.kelvins_per_row)
    (left, right) = if height % 2 == 0 { ("{rise} ┤", "├ {ambient + rise}") } else { ("│", "│") }
    frame.put(0, row, left.pad_start(left_margin), axis_style)
    frame.put(left_margin + scale.columns, row, right, axis_style)
  }
}

fn draw_time_axis(edit frame: Frame, scale: Scale) {
  row = scale.axis_row()
  frame.put(left_margin - 1, row, "└{"─".repeat(scale.columns)}┘ h:mm", axis_style)
  step = tick_minutes.first_where(
    minutes => minutes * 60 * scale.columns >= tick_width * scale.span
  ) else panic("the narrowest plot has room for the longest step")
  for minutes in 0..=scale.span / 60 by step {
    (column, label) = (scale.column(minutes * 60), short_clock(minutes))
    frame.put(column, row, "┬", axis_style)
    frame.put(column - label.size + 3, row + 1, label, axis_style)
  }
}

fn draw_stages(edit frame: Frame, scale: Scale, study: Study) {
  // Every stage that engages is marked, whether before the allowed duration or after it.
  claim every position, stage in study.unit.stages.list {
    if study.outage.counts(position)
        and study.proposal.engagement(stage.switching_load) is :at(second) {
      mark_stage(index: position, moment: second) called
    }
  }

  // No mark is made at any other moment, or for a stage that's out of service or not counted.
  claim before mark_stage(_, _, position, second, _) {
    study.unit.stages.list.get(position) is some(stage)
      and study.outage.counts(position)
      and study.proposal.engagement(stage.switching_load) == :at(second)
  }

  var free_column = 0
  for index, stage in study.unit.stages.list {
    if not study.outage.counts(index) { continue }
    :at(moment) = study.proposal.engagement(stage.switching_load) else continue
    mark_stage(edit frame, scale, index, moment, edit free_column)
  }
}

fn mark_stage(edit frame: Frame, scale: Scale, index: Size, moment: Second, edit free_column: Int) {
  for row in top_margin..scale.axis_row() { frame.put(scale.column(moment), row, "┊", stage_style) }

  // Stages that share a column have their numbers side by side.
  (column, number) = (max(scale.column(moment), free_column), "{index + 1}")
  frame.put(column, scale.axis_row(), number, stage_style)
  free_column = column + number.size
}

fn draw_curves(edit frame: Frame, scale: Scale, study: Study) {
  var dots = Dots(scale.columns, scale.rows)

  // One limit is dotted and the other dashed, so that they can be told apart without color too.
  draw_limit(edit dots, scale, rise_to(study.unit.hot_spot_limit, study), limit_style, dash: 1)
  if study.unit.top_oil_limit is some(limit) {
    draw_limit(edit dots, scale, rise_to(limit, study), top_oil_style, dash: 2)
  }

  shown = study.outcome.curve.rises[..=scale.span]
  join_points(edit dots, scale, shown, top_oil_style, rises => rises.top_oil)
  join_points(edit dots, scale, shown, hot_spot_style, rises => rises.hot_spot_over_ambient())
  dots.draw(edit frame, left_margin, top_margin)
}

// Draws a level line, whose dashes and gaps are each `dash` dots long.
fn draw_limit(edit dots: Dots, scale: Scale, rise: F64, style: Style, dash: Int) {
  if rise < 0.0 { return }
  for x in 0..2 * scale.columns {
    if x / dash % 2 == 0 { dots.set(x, scale.dot_y(rise), style) }
  }
}

// Every second is plotted, so no peak or corner can fall between two columns.
fn join_points(
  edit dots: Dots,
  scale: Scale,
  shown: [Rises],
  style: Style,
  rise: fn(Rises) -> F64,
) {
  var last_x = -1, last_y = scale.dot_y(rise(shown[0]))
  for second, rises in shown {
    (x, y) = (scale.dot_x(second), scale.dot_y(rise(rises)))
    if x == last_x and y == last_y { continue }
    for between in min(y, last_y) + 1..max(y, last_y) { dots.set(x, between, style) }
    dots.set(x, y, style)
    (last_x, last_y) = (x, y)
  }
}

fn draw_allowed(edit frame: Frame, scale: Scale, study: Study) {
  if study.outcome.allowance is :whole_day { return }
  second = study.outcome.allowance.seconds()
  column = scale.column(second)
  for row in top_margin..scale.axis_row() { frame.put(column, row, "┃", allowed_style) }

  // In a narrow window the word gives way, so that the time isn't cut off or drawn over an axis.
  room = max(column - left_margin, left_margin + scale.columns - 1 - column)
  worded = " allowed {clock(second)} "
  label = if worded.size <= room { worded } else { " {clock(second)} " }
  start = if column - label.size >= left_margin { column - label.size } else { column + 1 }
  frame.put(start, scale.axis_row() - 1, label, allowed_style)
}
