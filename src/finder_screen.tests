import system { FakeDisk }
import ./samples { header, row }
import ./viewer { Viewer, down, escape, says, screen_after }

with Fs, Disk, FileInfo, FileControl = FakeDisk.new()

test "the whole fleet is listed at first" {
  screen = screen_after("")
  expect screen.contains("Alder Creek  WE-20417") and screen.contains("40 MVA")
  expect screen.contains("3 of 3 match, 1 refused in the file")
}

test "typing narrows the list" {
  screen = screen_after("fork 93")
  expect screen.contains("Dry Fork") and not screen.contains("Alder")
  expect screen_after("zzz").contains("0 of 3 match")
}

test "the letters that matched are highlighted, in the station and in the serial" {
  var viewer = Viewer()
  runs = viewer.press("fork 93").runs()[4]
  marked = runs.filter(run => run.style.color == :cyan and run.style.bold).map(run => run.text)

  // The panel's border has the same style.
  expect marked == ["│", "Fork", "93", "│"]
}

test "the arrows choose a unit" {
  var viewer = Viewer()
  expect ui.highlighted_text(viewer.press(down)).contains("Dry Fork")
}

test "a refused unit can be found, and says why" {
  expect screen_after("willow")
    .contains("Refused: stage 2: its switching load must be above stage 1's")
}

test "each row is listed with its rating, its stages and its line, and the selected one explained" {
  screen = screen_after(down.repeat(2))
  expect says(screen, "WE-20417 40 MVA 3 2") and says(screen, "MC-931 40 MVA 0 3")
  expect says(screen, "SI-49003 refused 4") and says(screen, "Refused: stage 2")
}

test "units at a station with a long name can be told apart" {
  station = "North Fork Feather River Hydroelectric Switchyard 230 kV"
  var viewer = Viewer(header + row(station, "WE-20417", "") + row(station, "WE-20418", ""))
  screen = viewer.press("").text()
  expect says(screen, "North Fork") and says(screen, "WE-20417") and says(screen, "WE-20418")
}

test "Enter opens the highlighted unit, but not a refused one or an empty list" {
  opened = screen_after("{down}\r")
  expect says(opened, "Dry Fork MC-931") and says(opened, "Allowed:")
  expect says(screen_after(each("willow\r", "zzz\r")), "Find a transformer")
}

test "Tab does nothing with no match" {
  expect screen_after("zzz\t") == screen_after("zzz")
  expect screen_after("zzz\tz") == screen_after("zzzz")
}

test "Esc clears the search, and then quits" {
  var viewer = Viewer()
  expect viewer.press("fork{escape}").text().contains("3 of 3") and not viewer.session.has_quit()
  _ = viewer.press(escape)
  expect viewer.session.has_quit()
}
