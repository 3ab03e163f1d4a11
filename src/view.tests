// What spans the screens. Each screen's own tests are in the file beside it.
import system { FakeDisk }
import ./proposal
import ./samples { demo, header, mf_1, row }
import ./viewer {
  Viewer, down, escape, left, most_load_row, out, right, saved_figures, says, shift_left,
  shift_right, table_of, to_first_stage,
}

with Fs, Disk, FileInfo, FileControl = FakeDisk.new()

// ---- Going between the screens

test "the proposal carries over to the next unit, and moved stages don't" {
  var viewer = Viewer()
  _ = viewer.press("\r{right}{to_first_stage}{right}{escape}")
  screen = viewer.press("\r").text()
  expect says(screen, "Ambient 36 °C") and says(screen, "Stage 1 fan 80 %")
  expect viewer.press("/fork\r").text().starts_with(" Dry Fork  MC-931")
}

test "the Overload that the table opens a unit at carries over to the next unit" {
  var viewer = Viewer(demo)
  opened = viewer.press("\t{down}\r").text()
  expect says(opened, "HY-61544") and says(opened, "Overload 115 %")
  next = viewer.press("/dry fork\r").text()
  expect says(next, "Dry Fork") and says(next, "Overload 115 % 11.5 MVA")
  expect says(next, "Allowed: at least 24 h")
}

test "q quits from a unit, and is only a letter in the search" {
  var viewer = Viewer()
  _ = viewer.press("q\x7f\r")
  expect not viewer.session.has_quit()
  _ = viewer.press("q")
  expect viewer.session.has_quit()
}

test "README.md's example leads from the demo to a saved table" {
  var viewer = Viewer(demo)
  study = viewer.press("alder\r").text()
  expect says(study, "Allowed: 1:25:57") and most_load_row(study) == "Most load: 124 %, 49.6 MVA"
  expect viewer.saved_after(escape) == [
    "Alder Creek,WE-20418,3,121,48.4,hot spot,,35,70,30,240,",
    "Alder Creek,WE-20417,2,124,49.6,hot spot,,35,70,30,240,",
  ]
}

test "whatever is pressed, at any size, the screen is of the current settings" (
  choices: List<u8>,
  columns: u8,
  rows: u8,
) {
  var viewer = Viewer(size: (columns, rows))
  _ = viewer.press("\r")
  for choice in choices.first_items(20) {
    events = viewer.session.active_events()
    viewer.session.send_event(events[choice % events.size])
    screen = viewer.press("").text()
    open = viewer.app.open else continue
    if columns >= 80 and rows >= 24 and open.study.outcome.allowance is :until(second) {
      time = proposal.clock(second)
      expect says(screen, "Allowed: {time}") and says(screen, "allowed {time}")
      expect says(screen, "Ambient {open.study.proposal.conditions.ambient} °C")
    }
  }
}

// ---- What several screens show

type StationLetters = Int where 0 <= it <= 150
type SerialDigits = Int where 1 <= it <= 16
type ScreenColumns = Int where 60 <= it <= 200

test "both screens show a unit's whole serial and rating, however long its station's name" (
  letters: StationLetters,
  is_wide: Bool,
  digits: SerialDigits,
  columns: ScreenColumns,
) {
  station = "Elm" + (if is_wide { "東" } else { "x" }).repeat(letters)
  serial = "T-{"7".repeat(digits)}"
  var viewer = Viewer(header + row(station, serial, ""), size: (columns, 24))
  for keys in ["", "elm t-7", "\r"] {
    screen = viewer.press(keys).text()
    expect says(screen, "Elm") and says(screen, " {serial} 40 MVA")

    // The station is only cut short for lack of room. Borders and other columns take 34 at most.
    if 3 + 2 * letters + serial.size + 34 <= columns { expect says(screen, "{station} {serial}") }
  }
}

fn mf_1_rated(mva: Str) -> Text { mf_1.replace("MF-1,40,", "MF-1,{mva},") }

test "an MVA is rounded down in a study, the table and the saved file" {
  file = header + mf_1_rated("2.5")
  var viewer = Viewer(file)
  expect table_of(viewer.press("\t")) == ["Maple Flats MF-1 123 % 3.0 hot spot 2"]
  screen = viewer.press("\r").text()
  expect most_load_row(screen) == "Most load: 123 %, 3.0 MVA"
  expect says(screen, "Overload 123 % 3.0 MVA") and says(screen, "Load before 70 % 1.7 MVA")
  expect says(viewer.press(down + right).text(), "Overload 124 % 3.1 MVA")
  expect saved_figures(file) == ["Maple Flats MF-1 2 123 3.0"]
}

test "an exact tenth of an MVA stays as it is" {
  rating = each("2.3", "4.1", "8.2")
  var viewer = Viewer(header + mf_1_rated(rating))
  expect says(viewer.press("\r{down}{shift_left.repeat(4)}").text(), "Overload 100 % {rating} MVA")
}

test "a rating above 10,000 MVA is refused, and the rest of the fleet opens" {
  file = header + mf_1_rated(each("1e308", "10000.1")) + mf_1_rated("10000")
  var viewer = Viewer(file)
  expect table_of(viewer.press("\t")) == [
    "Maple Flats MF-1 refused 2",
    "rating_mva: must be at most 10000",
    "Maple Flats MF-1 123 % 12300.0 hot spot 3",
  ]
  expect most_load_row(viewer.press("{down}\r").text()) == "Most load: 123 %, 12300.0 MVA"
}

test "with every stage out, the study, the table and its file each name all of them" {
  var viewer = Viewer(demo)
  study = viewer.press("mf-1\r{out(1)}{out(2)}{out(3)}").text()
  expect study.count("out of service") == 3 and not study.contains("not counted")
  expect says(viewer.press("/\t").text(), "│ 1 unit │")
  expect viewer.saved_after(escape)
    == [`Maple Flats,MF-1,11,106,42.4,hot spot,"stages 1, 2, 3 out of service",35,70,30,240,`]
}

test "a budget and a climb that outlasts the needed time reach the table and its file" {
  var viewer = Viewer(demo)
  climb = down.repeat(3) + shift_right.repeat(33)
  budget = down + shift_right.repeat(2) + right.repeat(4)
  needed = down + shift_left + left.repeat(5)
  expect most_load_row(viewer.press("mf-1\r{climb}{budget}{needed}").text())
    == "Most load: 128 %, 51.2 MVA"
  expect says(
    viewer.press("/\t").text().replace("│", ""),
    "35 °C, 70 % before, a climb of 360 min, life budget 24 h, needed for 0:15 (climb is 6:00)",
  )
  expect viewer.saved_after(escape) == ["Maple Flats,MF-1,11,128,51.2,hot spot,,35,70,360,15,24"]
}

test "where only an outage gives a most load, each screen and the file say that the file's is none" {
  var viewer = Viewer(header + "Elm,1,40,50,25,4.5,0.8,6,105,0.8,180,fan 100 1.0 1 50\n")
  expect most_load_row(viewer.press("\r").text()) == "Most load: none"
  expect most_load_row(viewer.press(out(1)).text()) == "Most load: 100 %, 40.0 MVA (file's none)"
  expect table_of(viewer.press("/\t"))[0] == "Elm 1 (file's none) 100 % 40.0 hot spot 2"
  expect viewer.saved_after(escape) == [
    "Elm,1,2,100,40.0,hot spot,stage 1 out of service; the file's stages give none,35,70,30,240,",
  ]
}
