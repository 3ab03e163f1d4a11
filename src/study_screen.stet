// The second screen: one unit's settings, and what the overload comes to.
import unicode
import extra/term_ui as ui
import extra/tui { Run }
import ./allowance
import ./app { OpenUnit }
import ./cooling { Load }
import ./plot
import ./proposal { clock, short_clock }
import ./screen_parts { alarm, beside_most_load, bold, mark_explanation, warning }
import ./study { Refusal, Setting, Study }
import ./unit { Limit }

const change_help = "↑↓ choose  ←→ change  Shift ←→ by 10  o stage out"

// Rows for the settings, which scroll past the most. The panels grow if the result needs more.
const fewest_rows = 7
const most_rows = 14

// In a window of 24 rows or fewer, they scroll past this many, which leaves the plot 8.
const most_rows_at_24 = 11

// Columns for the result. Past the most its figures wrap, so that the settings keep their room.
const fewest_columns = 24
const most_columns = 27

table explain(refusal: Refusal) -> Str {
  :out_of_range => "Not changed: that's outside this setting's range."
  :out_of_order => "Not changed: each stage must switch on at a higher load than the one before."
  :no_own_rise  => "Not changed: the file doesn't say how much cooling would be lost without it."
}

pub fn show(edit open: OpenUnit, is_from_table: Bool) {
  help =
    "{change_help}  Esc {if is_from_table { "back to the table" } else { "find another" }}  q quit"
  ui.with_size((columns, rows) => draw(edit open, help, columns, rows))
  if ui.is_pressed(:left) { open.adjust_selected(-1) }
  if ui.is_pressed(:right) { open.adjust_selected(1) }
  if ui.is_pressed(:left, mods: :shift) { open.adjust_selected(-10) }
  if ui.is_pressed(:right, mods: :shift) { open.adjust_selected(10) }
  if ui.is_pressed(:char('o')) { open.toggle_selected() }
}

fn draw(edit open: OpenUnit, help: Str, window_columns: Int, window_rows: Int) {
  title(open, window_columns)
  ui.canvas((edit frame) => plot.draw(edit frame, open.study))
  most_load_line(open.study, window_columns)
  room = (most_rows_at_24 + window_rows - 24).clamp(most_rows_at_24, most_rows)
  rows = open.study.settings().size.clamp(fewest_rows, room)
  ui.row(height: :fit, () => {
    ui.panel("Proposal", width: :fill, padding: (1, 0), () => {
      ui.with_size(height: :fixed(rows), (columns, _) => settings(edit open, columns))
    })

    result_panel(open.study)
  })

  if open.refusal is some(refusal) {
    ui.label(explain(refusal), style: alarm)
  } else {
    ui.label(help, style: ui.theme().muted)
  }
}

// A long station name gives way, so that the serial and the rating stay in sight.
fn title(open: OpenUnit, columns: Int) {
  rest = "  {open.serial}  {open.study.unit.rating_mva} MVA"
  station = unicode.truncate(" {open.station}", columns - unicode.display_width(rest))
  ui.label("{station}{rest}", style: bold)
}

fn most_load_line(study: Study, columns: Int) {
  (most, rated) = (study.most_load, study.rated())
  in_mva = most.percent.map(percent => ", {mva(study, percent)}") else ""
  own = " Most load: {most.percent_text()}{in_mva}"
  beside = beside_most_load(rated)

  // A raised load never shows without the file's. An ellipsis may take the last column.
  if rated.lower_as_filed is not none and own.size + beside.text.size >= columns {
    return ui.label(" Enlarge the window to see the most load.", style: ui.theme().muted)
  }

  var runs: List<Run> = [
    Run { text: own, style: if most.percent is none { alarm } else { bold } },
    beside,
  ]
  if rated.has_mark() {
    runs.push(Run { text: "  {mark_explanation}", style: warning })
  }

  ui.styled_text(runs)
}

fn settings(edit open: OpenUnit, columns: Int) {
  // In a narrow window the names give way, so that the values and moments stay in sight.
  name_width = Size((columns - 25).clamp(8, 26))
  all = open.study.settings()
  selected = ui.list("settings", all.size, open.selected, position => {
    (name, value, remark) = describe(open, all[position], name_width)
    ui.row(() => {
      ui.label(name, width: :fixed(name_width))
      ui.label("{value.pad_start(8)}  {remark}", width: :fill)
    })
  })

  open.select(selected)
}

// Returns a setting's name, its value and a remark.
fn describe(open: OpenUnit, setting: Setting, name_width: Size) -> (Text, Text, Text) {
  (overload, conditions) = (open.study.proposal.overload, open.study.proposal.conditions)
  match setting {
    :ambient => ("Ambient", "{conditions.ambient} °C", "")
    :overload => ("Overload", "{overload} %", mva(open.study, overload))
    :load_before =>
      ("Load before", "{conditions.load_before} %", mva(open.study, conditions.load_before))
    :climb => ("Load climbs for", "{conditions.climb_minutes} min", "")
    :life_budget =>
      ("Life budget", conditions.life_budget.map(hours => "{hours} h") else "none", "")
    :needed =>
      ("Needed for", short_clock(conditions.needed_minutes()), conditions.climb_remark() else "")
    :switching_load(index) => {
      stage = open.study.unit.stages.list[index]
      filed = open.study.filed.stages.list[index].switching_load
      moved = if stage.switching_load == filed { "" } else { " (was {number(filed)})" }
      name = "Stage {index + 1} {stage.equipment.name}{moved}"

      // The filed load matters more than the first word.
      is_crowded = not moved.is_empty() and name.size > name_width
      (
        if is_crowded { name.trim_prefix("Stage ") } else { name },
        "{number(stage.switching_load)} %",
        stage_remark(open.study, index),
      )
    }
  }
}

fn stage_remark(study: Study, index: Size) -> Text {
  if study.outage.has(index) { return "out of service" }
  if not study.outage.counts(index) { return "not counted" }
  match study.proposal.engagement(study.unit.stages.list[index].switching_load) {
    :already_on => "already on"
    :at(second) => "on at {clock(second)}"
    :stays_off => "stays off"
  }
}

fn figures(study: Study) -> List<Run> {
  (allowed, hours) = (study.outcome.allowance, study.outcome.hours_of_life)
  duration = match allowed {
    :no_time => Run { text: "Allowed: no time", style: alarm }
    :until(second) => Run { text: "Allowed: {clock(second)}", style: bold }
    :whole_day => Run { text: "Allowed: at least 24 h", style: bold }
  }

  rises = study.outcome.curve.rises[allowed.seconds()]
  (ambient, budget) = (study.proposal.conditions.ambient, study.proposal.conditions.life_budget)
  life = budget.map(most => "of {most} h of life") else "h of normal life"
  [
    duration,
    temperature("Hot spot", rises.hot_spot_celsius(ambient), study.unit.hot_spot_limit),
    temperature("Top oil", rises.top_oil_celsius(ambient), study.unit.top_oil_limit),
    Run { text: "Life lost: {allowance.percent_of_life(hours).to_fixed(4)} %", style: bold },
    Run { text: "{hours.to_fixed(1)} {life}" },
  ]
}

fn temperature(name: Str, celsius: F64, limit: Limit?) -> Run {
  of_limit = limit.map(highest => " of {highest}") else ""
  Run { text: "{name} {celsius.to_fixed(1)}{of_limit} °C" }
}

// It's all one paragraph, which a short window cuts from the end. So no window can show a longer
// duration than the file's without the warning that's above it.
fn result_panel(study: Study) {
  var lines = figures(study)
  widest = lines.map(line => unicode.display_width(line.text)).max() else panic("there are five")
  if study.shorter_as_filed() is some(filed) {
    time = if filed is :no_time { "no time" } else { "only {clock(filed.seconds())}" }
    lines.insert(0, Run { text: "The file's stages allow {time}", style: warning })
  }

  if study.unit.leaves_unrated_stage_off(study.proposal, study.outage) {
    lines.push(Run { text: "A stage stays off, so it may run hotter.", style: warning })
  }

  for edit line in lines[1..] { line.text.insert(0, "\n") }
  width = widest.clamp(fewest_columns, most_columns) + 4
  ui.panel("Result", width: :fixed(width), padding: (1, 0), () => ui.styled_text(lines))
}

fn mva(study: Study, percent: Size) -> Text { "{study.unit.mva_text(percent)} MVA" }

fn number(load: Load) -> Text { load.text().without_trailing_zeros() }
