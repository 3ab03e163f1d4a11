// The second screen: one unit's settings, and what the overload comes to.
import unicode
import extra/term_ui as ui
import extra/tui { Run, Style }
import ./allowance
import ./app { OpenUnit }
import ./cooling { Load }
import ./overload { Engagement, clock }
import ./plot
import ./study { Refusal, Setting, Study }

const help = "↑↓ choose   ←→ change   Shift ←→ by 10   Esc find another   q quit"
const bold = Style { bold: true }
const warning = Style { color: :yellow }
const alarm = Style { color: :red, bold: true }

// Rows for the settings, which scroll past the most. The panels grow if the result needs more.
const fewest_rows = 7
const most_rows = 12

table explain(refusal: Refusal) -> Str {
  :out_of_range => "Not changed: that's outside this setting's range."
  :out_of_order => "Not changed: each stage must switch on at a higher load than the one before."
}

pub fn show(edit open: OpenUnit) {
  ui.with_size(height: :fixed(1), (columns, _) => title(open, columns))
  ui.canvas((edit frame) => plot.draw(edit frame, open.study))
  rows = open.study.settings().size.clamp(fewest_rows, most_rows)
  ui.row(height: :fit, () => {
    ui.panel("Proposal", width: :fill, padding: (1, 0), () => {
      ui.with_size(height: :fixed(rows), (columns, _) => settings(edit open, columns))
    })

    ui.panel("Result", width: :fixed(28), padding: (1, 0), () => figures(open.study))
  })

  if open.refusal is some(refusal) {
    ui.label(explain(refusal), style: alarm)
  } else {
    ui.label(help, style: ui.theme().muted)
  }

  if ui.is_pressed(:left) { open.adjust_selected(-1) }
  if ui.is_pressed(:right) { open.adjust_selected(1) }
  if ui.is_pressed(:left, mods: :shift) { open.adjust_selected(-10) }
  if ui.is_pressed(:right, mods: :shift) { open.adjust_selected(10) }
}

// A long station name gives way, so that the serial and the rating stay in sight.
fn title(open: OpenUnit, columns: Int) {
  rest = "  {open.serial}  {open.study.unit.rating_mva} MVA"
  station = unicode.truncate(" {open.station}", columns - unicode.display_width(rest))
  ui.label("{station}{rest}", style: bold)
}

fn settings(edit open: OpenUnit, columns: Int) {
  // In a narrow window the names give way, so that the values and moments stay in sight.
  name_width = Size((columns - 25).clamp(8, 26))
  all = open.study.settings()
  selected = ui.list("settings", all.size, open.selected, position => {
    (name, value, remark) = describe(open, all[position])
    ui.row(() => {
      ui.label(name, width: :fixed(name_width))
      ui.label("{value.pad_start(8)}  {remark}", width: :fill)
    })
  })

  open.select(selected)
}

// Returns a setting's name, its value and a remark.
fn describe(open: OpenUnit, setting: Setting) -> (Text, Text, Text) {
  overload = open.study.overload
  match setting {
    :ambient => ("Ambient", "{overload.ambient} °C", "")
    :level => ("Overload", "{overload.level} %", mva(open.study, overload.level))
    :load_before =>
      ("Load before", "{overload.load_before} %", mva(open.study, overload.load_before))
    :ramp => ("Load climbs for", "{overload.ramp_minutes} min", "")
    :switching_load(index) => {
      stage = open.study.unit.stages.list[index]
      filed = open.study.filed.stages.list[index].switching_load
      moved = if stage.switching_load == filed { "" } else { " (was {number(filed)})" }
      (
        "Stage {index + 1} {stage.equipment.name}{moved}",
        "{number(stage.switching_load)} %",
        engagement_text(overload.engagement(stage.switching_load)),
      )
    }
  }
}

fn engagement_text(engagement: Engagement) -> Text {
  match engagement {
    :already_on => "already on"
    :at(second) => "on at {clock(second)}"
    :stays_off => "stays off"
  }
}

fn duration(study: Study) {
  var runs = List<Run>()

  // The warning comes first, and in the same paragraph, so that a window that cuts it short can't
  // show the longer duration.
  if study.shorter_as_filed() is some(filed) {
    time = if filed is :no_time { "no time" } else { "only {clock(filed.seconds())}" }
    runs.push(Run { text: "The file's stages allow {time}\n", style: warning })
  }

  runs.push(match study.outcome.allowance {
    :no_time => Run { text: "Allowed: no time", style: alarm }
    :until(second) => Run { text: "Allowed: {clock(second)}", style: bold }
    :whole_day => Run { text: "Allowed: at least 24 h", style: bold }
  })

  ui.styled_text(runs)
}

fn figures(study: Study) {
  duration(study)
  (allowed, hours) = (study.outcome.allowance, study.outcome.hours_of_life)
  rises = study.outcome.curve.rises[allowed.seconds()]
  ambient = study.overload.ambient
  ui.label(
    "Hot spot {rises.hot_spot_celsius(ambient).to_fixed(1)} of {study.unit.hot_spot_limit} °C"
  )
  of_limit = study.unit.top_oil_limit.map(limit => " of {limit}") else ""
  ui.label("Top oil {rises.top_oil_celsius(ambient).to_fixed(1)}{of_limit} °C")
  ui.label("Life lost: {allowance.percent_of_life(hours).to_fixed(4)} %", style: bold)
  ui.label("{hours.to_fixed(1)} h of normal life")

  // If the file doesn't say what a stage takes off the rise, the model flatters a unit without it.
  if study.unit.stages.list.any(stage => {
    not stage.has_own_rise and study.overload.engagement(stage.switching_load) is :stays_off
  }) {
    ui.text("A stage stays off, so it may run hotter.", style: warning)
  }
}

fn mva(study: Study, percent: Int) -> Text {
  "{(study.unit.rating_mva * F64(percent) / 100.0).to_fixed(1)} MVA"
}

fn number(load: Load) -> Text { load.text().without_trailing_zeros() }
