// Saves a finished table as CSV in the current folder.
import csv
import io
import ./proposal { Conditions }
import ./ratings { Ratings, Row }

const header = "station,serial,line,most_percent,most_mva,limited_by,note,"
  + "ambient,load_before,climb_minutes,needed_minutes,life_budget\n"

// How long the screen waits for another program that's saving under the same name.
const longest_wait = 1s

// Returns the name that it took, which is the first that's free.
pub fn save(ratings: Ratings) -> Text {
  require ratings.is_finished()

  // It can't replace a file or leave part of one, since `save_new` is all that it calls.
  claim never uses files except [io.save_new]

  contents = text(ratings)
  var number = 0
  loop {
    number += 1
    path: Path = if number == 1 { "ratings.csv" } else { "ratings-{number}.csv" }
    io.save_new(path, contents, wait: longest_wait) catch io.Error { reason: :exists, .. } {
      continue
    }

    return path.display().trim_prefix("./")
  }
}

fn text(ratings: Ratings) -> Text {
  var out: Text = header
  for position in 0..ratings.row_count() {
    cells = unit_cells(ratings.at(position)) + proposal_cells(ratings.conditions)
    csv.add_exact_row(edit out, cells, ',', line_ending: :lf)
  }

  out
}

fn unit_cells(row: Row) -> List<Text> {
  [
    row.entry.station,
    row.entry.serial,
    "{row.entry.line}",
    (row.rated?.most.percent).map(percent => "{percent}") else "",
    row.mva_text(),
    row.limit_text(),
    note(row),
  ]
}

// The file has no room to explain the screens' mark, so it's put in words.
fn note(row: Row) -> Text {
  if row.entry.reading is :refused(reason) { return "refused: {reason}" }
  rated = row.rated else panic("every accepted unit is rated")
  var parts = List<Text>()
  if row.outage.words() is some(words) { parts.push(words) }
  if rated.most.has_stage_off { parts.push("a stage stays off") }
  if rated.lower_as_filed is some(filed) {
    parts.push("the file's stages give {filed.percent_text(mark: " with a stage off")}")
  }

  parts.join("; ")
}

fn proposal_cells(conditions: Conditions) -> List<Text> {
  [
    "{conditions.ambient}",
    "{conditions.load_before}",
    "{conditions.climb_minutes}",
    "{conditions.needed_minutes()}",
    conditions.life_budget.map(hours => "{hours}") else "",
  ]
}
