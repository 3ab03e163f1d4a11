// Runs the screens with no terminal, and reads back what they show and save.
import csv
import io
import extra/term_ui as ui
import extra/tui { Frame }
import ./app { App }
import ./fleet { Entry }
import ./samples { most_stages, three_units }
import ./view

pub const up = "\x1b[A"
pub const down = "\x1b[B"
pub const right = "\x1b[C"
pub const left = "\x1b[D"
pub const shift_right = "\x1b[1;2C"
pub const shift_left = "\x1b[1;2D"
pub const escape = "\x1b"

// Positions among a study's settings, and the keys that lead there from the top.
pub const first_stage = 6
pub const to_budget = down.repeat(4)
pub const to_needed = down.repeat(5)
pub const to_first_stage = down.repeat(first_stage)
pub const to_pump = down.repeat(first_stage + 2)

// The keys that choose a setting from wherever the choice is. Up stops at the top, so it's pressed
// often enough to get there from the last stage of any sample.
pub fn to_setting(position: Int) -> Text {
  last_setting = first_stage + most_stages - 1
  up.repeat(last_setting) + down.repeat(position)
}

// Stages are counted from 1 here, as on the screen.
pub fn to_stage(number: Int) -> Text { to_setting(first_stage + number - 1) }
pub fn out(number: Int) -> Text { to_stage(number) + "o" }

pub data Viewer { app: App, session: ui.Session }

pub fn Viewer.new(file: Str = three_units, size: (Int, Int) = (80, 24)) -> Viewer {
  Viewer.of_entries(fleet.parse(file), size)
}

pub fn Viewer.of_entries(take entries: List<Entry>, size: (Int, Int) = (80, 24)) -> Viewer {
  Viewer { app: App.new(entries), session: ui.Session.new(size) }
}

pub fn Viewer.press(edit self, keys: Str) -> Frame {
  @session.send_keys(keys)
  @session.render((edit provider) => with ui.View = edit provider { view.show(edit @app) })
}

// Presses keys that end at the search, saves the table of its matches, and returns to the search.
// The result is the file's lines below its header.
pub fn Viewer.saved_after(edit self, keys: Str) -> List<Text> {
  _ = @press(keys)  // These go by themselves, since Esc with a Tab behind it is Alt-Tab.
  _ = @press("\ts{escape}")
  saved = io.read_text("ratings.csv")
  io.remove("ratings.csv")
  saved.lines()[1..].map(line => "{line}")
}

// Rates a whole file, and returns each saved row's name, line, percent and MVA, or "refused".
pub fn saved_figures(file: Str) -> List<Text> {
  var viewer = Viewer(file)
  csv.rows(viewer.saved_after("").join("\n"), ',').map(cells => {
    mark = if cells[6].starts_with("refused: ") { "refused" } else { "" }
    evenly_spaced("{cells[..5].join(" ")} {mark}")
  })
}

pub fn screen_after(keys: Str, file: Str = three_units) -> Text {
  var viewer = Viewer(file)
  viewer.press(keys).text()
}

fn evenly_spaced(text: Str) -> Text { text.words().list().join(" ") }

// Returns whether the screen has these words in a row, however they're spaced.
pub fn says(screen: Str, words: Str) -> Bool { evenly_spaced(screen).contains(words) }

// Returns the words in the Result panel, so that a line that wraps there reads as one.
pub fn result_of(screen: Str) -> Text {
  lines = screen.lines().filter_map(line => line.cut_text("││").1)
  evenly_spaced(lines.join(" ").replace("│", " "))
}

// Returns the row with the most load, without the blanks at its ends.
pub fn most_load_row(screen: Str) -> Text {
  screen.lines().first_where(line => line.contains("Most load"))?.trim() else ""
}

// Returns the table's lines between its headings and the rule below, however they're spaced.
pub fn table_of(screen: Frame) -> List<Text> {
  lines = screen.text().lines().map(line => evenly_spaced(line.replace("│", " ")))
  top = lines.find("Station and serial Most load MVA Limited by Line") else return []
  bottom = lines.find_last_where(line => line.starts_with("──")) else panic("there's no rule")
  lines[top + 1..bottom].filter(line => not line.is_empty())
}
