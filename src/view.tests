// What spans the screens. Each screen's own tests are in the file beside it.
import system { FakeDisk }
import ./overload
import ./samples { header, mf_1, row }
import ./viewer {
  Viewer, down, escape, most_load_row, right, saved_figures, says, shift_left, table_of,
  to_first_stage,
}

with Fs, Disk, FileInfo, FileControl = FakeDisk.new()

// ---- Going between the screens

test "the proposal carries over to the next unit, and moved stages don't" {
  var viewer = Viewer()
  _ = viewer.press("\r{right}{to_first_stage}{right}{escape}")
  screen = viewer.press("\r").text()
  expect says(screen, "Ambient 36 °C") and says(screen, "Stage 1 fan 80 %")
  expect viewer.press("/fork\r").text().starts_with(" Dry Fork  MC-931")
}

test "q quits from a unit, and is only a letter in the search" {
  var viewer = Viewer()
  _ = viewer.press("q\x7f\r")
  expect not viewer.session.has_quit()
  _ = viewer.press("q")
  expect viewer.session.has_quit()
}

test "whatever is pressed, at any size, the screen is of the current settings" (
  choices: List<u8>,
  columns: u8,
  rows: u8,
) {
  var viewer = Viewer(size: (columns, rows))
  _ = viewer.press("\r")
  for choice in choices.first_items(20) {
    events = viewer.session.active_events()
    viewer.session.send_event(events[choice % events.size])
    screen = viewer.press("").text()
    open = viewer.app.open else continue
    if columns >= 80 and rows >= 24 and open.study.outcome.allowance is :until(second) {
      time = overload.clock(second)
      expect says(screen, "Allowed: {time}") and says(screen, "allowed {time}")
      expect says(screen, "Ambient {open.study.overload.ambient} °C")
    }
  }
}

// ---- What several screens show

type StationLetters = Int where 0 <= it <= 150
type SerialDigits = Int where 1 <= it <= 16
type ScreenColumns = Int where 60 <= it <= 200

test "both screens show a unit's whole serial and rating, however long its station's name" (
  letters: StationLetters,
  is_wide: Bool,
  digits: SerialDigits,
  columns: ScreenColumns,
) {
  station = "Elm" + (if is_wide { "東" } else { "x" }).repeat(letters)
  serial = "T-{"7".repeat(digits)}"
  var viewer = Viewer(header + row(station, serial, ""), size: (columns, 24))
  for keys in ["", "elm t-7", "\r"] {
    screen = viewer.press(keys).text()
    expect says(screen, "Elm") and says(screen, " {serial} 40 MVA")

    // The station is only cut short for lack of room. Borders and other columns take 34 at most.
    if 3 + 2 * letters + serial.size + 34 <= columns { expect says(screen, "{station} {serial}") }
  }
}

fn mf_1_rated(mva: Str) -> Text { mf_1.replace("MF-1,40,", "MF-1,{mva},") }

test "an MVA is rounded down in a study, the table and the saved file" {
  file = header + mf_1_rated("2.5")
  var viewer = Viewer(file)
  expect table_of(viewer.press("\t")) == ["Maple Flats MF-1 123 % 3.0 hot spot 2"]
  screen = viewer.press("\r").text()
  expect most_load_row(screen) == "Most load: 123 %, 3.0 MVA"
  expect says(screen, "Overload 123 % 3.0 MVA") and says(screen, "Load before 70 % 1.7 MVA")
  expect says(viewer.press(down + right).text(), "Overload 124 % 3.1 MVA")
  expect saved_figures(file) == ["Maple Flats MF-1 2 123 3.0"]
}

test "an exact tenth of an MVA stays as it is" {
  rating = each("2.3", "4.1", "8.2")
  var viewer = Viewer(header + mf_1_rated(rating))
  expect says(viewer.press("\r{down}{shift_left.repeat(4)}").text(), "Overload 100 % {rating} MVA")
}

test "a rating above 10,000 MVA is refused, and the rest of the fleet opens" {
  file = header + mf_1_rated(each("1e308", "10000.1")) + mf_1_rated("10000")
  var viewer = Viewer(file)
  expect table_of(viewer.press("\t")) == [
    "Maple Flats MF-1 refused 2",
    "rating_mva: must be at most 10000",
    "Maple Flats MF-1 123 % 12300.0 hot spot 3",
  ]
  expect most_load_row(viewer.press("{down}\r").text()) == "Most load: 123 %, 12300.0 MVA"
}
