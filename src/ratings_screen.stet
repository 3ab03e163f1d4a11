// The third screen: the most load of every unit that the search matched.
import extra/term_ui as ui
import extra/tui { Run, Style }
import ./proposal { Conditions, short_clock }
import ./ratings { Ratings, Row, Save }
import ./ratings_file
import ./screen_parts {
  alarm, beside_most_load, bold, highlighted_name, mark_explanation, refused_style, warning,
}

const help = "↑↓ choose   Enter open   s save   Esc back   q quit"
const saved_style = Style { color: :green }

// Keys are read between slices of the work, so a slice ends after this long, or this many units.
const slice_time = 30ms
const slice_units = 100

pub fn work(edit ratings: Ratings) {
  start = Clock.monotonic()
  for _ in 0..slice_units {
    if ratings.is_finished() or Clock.monotonic() - start >= slice_time { return }
    ratings.rate_next()
  }
}

pub fn show(edit ratings: Ratings) {
  if not ratings.is_finished() and ui.every("work", 1ms) { work(edit ratings) }
  less = if ratings.outages.is_empty() { "" } else { ", less any that are out of service" }
  ui.panel("Ratings, with the file's stages{less}", height: :fill, padding: (1, 0), () => {
    ui.text(proposal_text(ratings.conditions))
    ui.separator()
    if ratings.is_finished() { rows(edit ratings) } else { progress(ratings) }
  })

  match ratings.last_save {
    some(:saved(name)) => ui.text("Saved as {name}", style: saved_style)
    some(:failed(reason)) => ui.text("Not saved: {reason}", style: alarm)
    none => {}
  }

  ui.label(help, style: ui.theme().muted)
  if ui.is_pressed(:char('s')) { ratings.last_save = save(ratings) }
}

fn save(ratings: Ratings) -> Save {
  if not ratings.is_finished() { return :failed("press s again once the table is finished.") }
  name = ratings_file.save(ratings) catch e { return :failed(e.unquoted()) }
  :saved(name)
}

fn proposal_text(conditions: Conditions) -> Text {
  budget = conditions.life_budget.map(hours => "life budget {hours} h") else "no life budget"
  instead = conditions.climb_remark().map(remark => " ({remark})") else ""
  "{conditions.ambient} °C, {conditions.load_before} % before, "
    + "a climb of {conditions.climb_minutes} min, {budget}, "
    + "needed for {short_clock(conditions.needed_minutes())}{instead}"
}

fn progress(ratings: Ratings) {
  (done, total) = (ratings.done_count(), ratings.finder.match_count())
  ui.label("{done.with_commas()} of {total.with_commas()} done")
  ui.progress_bar(done, total)
}

fn rows(edit ratings: Ratings) {
  ui.with_size((columns, _) => {
    // The last column is the scrollbar's, and is kept for it so that the headings line up.
    width = Size(max(columns - 1, 0))
    ui.row(width: :fixed(width), style: bold, () => {
      ui.label("Station and serial", width: :fill)
      ui.label(cells("Most load", "MVA", "Limited by", "Line"))
    })

    selected = ui.list("ratings", ratings.row_count(), ratings.selected, position => {
      show_row(ratings, ratings.at(position), width)
    })

    ratings.select(selected)
  })

  ui.separator()
  ui.row(gap: 2, () => {
    count = ratings.row_count()
    ui.label("{count.with_commas()} {if count == 1 { "unit" } else { "units" }}")
    if ratings.has_marks() { ui.label(mark_explanation, style: warning) }
  })
}

fn show_row(ratings: Ratings, row: Row, width: Size) {
  percent = match row.rated?.most {
    some(most) => most.percent_text() + (if most.has_stage_off { "" } else { " " })
    none => "refused "
  }

  // It's all one text, which is cut from the end. So a raised load never shows without the file's.
  figures = [
    beside_most_load(row.rated),
    Run { text: cells(percent, row.mva_text(), row.limit_text(), "{row.entry.line}") },
  ]
  ui.row(width: :fixed(width), () => {
    highlighted_name(ratings.finder, row.entry)
    ui.styled_text(figures, wraps: false)
  })

  if row.entry.reading is :refused(reason) {
    ui.column(padding: (2, 0), () => ui.text(reason, style: refused_style))
  }

  if row.outage.words() is some(words) {
    ui.column(padding: (2, 0), () => ui.text(words, style: warning))
  }
}

fn cells(percent: Str, mva: Str, cause: Str, line: Str) -> Text {
  " {percent.pad_start(9)} {mva.pad_start(7)}  {cause.pad_end(10)} {line.pad_start(6)}"
}
