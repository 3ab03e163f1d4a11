// A Session runs the view with no terminal.
import extra/term_ui as ui
import extra/tui { Frame }
import ./fleet
import ./samples { header, row, three_stages }

const down = "\x1b[B"
const escape = "\x1b"

type Viewer { app: App, session: ui.Session }

fn Viewer.new(size: (Int, Int) = (80, 24)) -> Viewer {
  text = header
    + row("Alder Creek", "WE-20417", three_stages)
    + row("Dry Fork", "MC-931", "")
    + row("Willow Bend", "SI-49003", "fan 100 0.9 140; pump 90 1.0 90")
  Viewer { app: App.new(fleet.parse(text)), session: ui.Session.new(size) }
}

fn Viewer.press(edit self, keys: Str) -> Frame {
  @session.send_keys(keys)
  @session.render((edit provider) => with ui.View = edit provider { show(edit @app) })
}

fn screen_after(keys: Str) -> Text {
  var viewer = Viewer()
  viewer.press(keys).text()
}

test "the whole fleet is listed at first" {
  screen = screen_after("")
  expect screen.contains("Alder Creek  WE-20417") and screen.contains("40 MVA")
  expect screen.contains("3 of 3 match, 1 refused in the file")
}

test "typing narrows the list" {
  screen = screen_after("fork 93")
  expect screen.contains("Dry Fork") and not screen.contains("Alder")
  expect screen_after("zzz").contains("0 of 3 match")
}

test "the arrows choose a unit" {
  var viewer = Viewer()
  expect ui.highlighted_text(viewer.press(down)).contains("Dry Fork")
}

test "a refused unit can be found, and says why" {
  expect screen_after("willow")
    .contains("Refused: stage 2: its switching load must be above stage 1's")
}

test "Esc clears the search, and then quits" {
  var viewer = Viewer()
  expect viewer.press("fork{escape}").text().contains("3 of 3") and not viewer.session.has_quit()
  _ = viewer.press(escape)
  expect viewer.session.has_quit()
}
