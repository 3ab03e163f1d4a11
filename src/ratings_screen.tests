import io
import system { FakeDisk }
import ./samples { demo, header, idle_pump, mf_1, row }
import ./viewer {
  Viewer, down, escape, out, right, says, shift_left, shift_right, table_of, to_budget,
  to_first_stage, to_pump, up,
}

with Fs, Disk, FileInfo, FileControl = FakeDisk.new()

// ---- The table

test "Tab lists every match with its most load, and all of the demo fits at 80 by 24" {
  var viewer = Viewer(demo)
  screen = viewer.press("\t")
  expect table_of(screen) == [
    "Willow Bend SI-49003 refused 14",
    "stage 2: its switching load must be above stage 1's",
    "Granite Falls HY-61544 115 % 345.0 hot spot 8",
    "Alder Creek WE-20418 121 % 48.4 hot spot 3",
    "Maple Flats MF-1 123 % 49.2 hot spot 11",
    "Alder Creek WE-20417 124 % 49.6 hot spot 2",
    "Elm Street SI-48820 124 % 74.4 hot spot 7",
    "Oak Ridge GE-80266 124 %* 93.0 hot spot 12",
    "Harbor North WE-31009 127 % 63.5 hot spot 9",
    "Harbor South WE-31010 127 % 63.5 hot spot 10",
    "Birch Hollow GE-77310 129 % 32.2 hot spot 4",
    "Dry Fork MC-00931 129 % 12.9 hot spot 6",
    "Peñasco PR-12077 129 % 25.8 hot spot 13",
    "Cedar Point AB-55102 132 % 246.8 hot spot 5",
  ]
  expect says(
    screen.text(),
    "35 °C, 70 % before, a climb of 30 min, no life budget, needed for 4:00",
  )
  expect says(screen.text(), "13 units * a stage is off, may run hotter")
}

test "the table has the current proposal and the file's stages" {
  var viewer = Viewer()
  keys = "alder\r{to_pump}{shift_right.repeat(3)}{up.repeat(5)}{shift_right.repeat(33)}{escape}"
  _ = viewer.press(keys)
  screen = viewer.press("\t")
  expect table_of(screen) == ["Alder Creek WE-20417 133 % 53.2 hot spot 2"]
  expect says(screen.text().replace("│", ""), "needed for 4:00 (climb is 6:00)")
}

test "nothing limits a unit at 300 %, and a long name leaves every figure whole" {
  var viewer =
    Viewer(header + "{"Elm ".repeat(30)},T-7777777777777777,1000,1,1,4.5,0.8,6,140,0.8,180,\n")
  expect table_of(viewer.press("\t"))[0].ends_with("… T-7777777777777777 300 % 3000.0 2")
}

test "a long table shows how many are done, lists nothing until then, and can be left meanwhile" {
  var viewer = Viewer(header + row("Elm", "1", "fan").repeat(249) + row("Ash", "2", ""))
  screen = viewer.press("\t\r")
  expect says(screen.text(), "100 of 250 done") and table_of(screen).is_empty()
  viewer.session.advance(1ms)
  expect says(viewer.press("").text(), "200 of 250 done")
  if each(true, false) {
    expect says(viewer.press(escape).text(), "Find a transformer")
  } else {
    viewer.session.advance(1ms)
    expect says(viewer.press("").text(), "250 units")
  }

  expect viewer.session.next_timeout() is none
}

test "Enter opens a unit at its most load, and Esc returns to the table, reworked if need be" {
  var viewer = Viewer(demo)
  before = viewer.press("\t{down}").text()
  opened = viewer.press("\r").text()
  expect says(opened, "HY-61544")
    and says(opened, "Overload 115 %")
    and says(opened, "Allowed: 5:10:24")
  expect says(opened, "Esc back to the table")

  // Neither Overload nor a moved stage is part of the table's proposal.
  expect viewer.press("{down}{right}{to_first_stage}{shift_right}{escape}").text() == before

  screen =
    viewer.press("\r{shift_right}{to_budget}{shift_right.repeat(2)}{right.repeat(4)}{escape}")
  expect table_of(screen)[2..5] == [
    "Maple Flats MF-1 104 % 41.6 life 11",
    "Granite Falls HY-61544 109 % 327.0 hot spot 8",
    "Elm Street SI-48820 113 % 67.8 life 7",
  ]
  expect says(
    screen.text(),
    "45 °C, 70 % before, a climb of 30 min, life budget 24 h, needed for 4:00",
  )
  expect ui.highlighted_text(screen).contains("HY-61544")
}

test "a unit with no most load opens at 100 %, and a refused one doesn't open" {
  var viewer = Viewer(header + row("Elm", "1", "").replace("140", "80") + row("Ash", "2", "fan"))
  screen = viewer.press("\t\r")
  expect table_of(screen).last() == "Elm 1 none hot spot 2"
    and not says(screen.text(), "may run hotter")
  expect says(viewer.press("{down}\r").text(), "Overload 100 %")
}

test "Esc leaves the table for the search as it was, and so does / from a unit" {
  var viewer = Viewer(demo)
  before = viewer.press("harbor{down}")
  expect table_of(viewer.press("\t")).size == 2
  expect viewer.press(each(escape, "\r/")).runs() == before.runs()
}

// ---- Stages that are out of service

test "the table names the stages that are out" {
  var viewer = Viewer(demo)
  screen = viewer.press("mf-1\r{out(3)}/\t")
  expect table_of(screen) == ["Maple Flats MF-1 119 % 47.6 hot spot 11", "stage 3 out of service"]
  expect says(screen.text(), "the file's stages, less any that are out of service")
  expect table_of(viewer.press("\r{out(1)}{escape}"))[1] == "stages 1, 3 out of service"
}

test "the table, its file and a unit that's opened from it all leave out a stage that's out" {
  var viewer = Viewer(header + mf_1.repeat(2))
  rows = table_of(viewer.press("{down}\r{out(3)}/\ts"))
  expect rows.first() == "Maple Flats MF-1 119 % 47.6 hot spot 3"
  expect rows.last() == "Maple Flats MF-1 123 % 49.2 hot spot 2"
  expect io.read_text("ratings.csv").lines()[1..] == [
    "Maple Flats,MF-1,3,119,47.6,hot spot,stage 3 out of service,35,70,30,240,",
    "Maple Flats,MF-1,2,123,49.2,hot spot,,35,70,30,240,",
  ]

  opened = viewer.press("\r").text()
  expect says(opened, "Overload 119 %") and says(opened, "pump 120 % out of service")
}

test "the table is reworked when a stage is taken out or put back, and not if it's both" {
  var viewer = Viewer(demo)
  before = viewer.press("\t{down.repeat(3)}")
  screen = viewer.press("\r{out(2)}{escape}")
  expect table_of(screen)[2] == "Maple Flats MF-1 113 % 45.2 hot spot 11"
  expect ui.highlighted_text(screen).contains("MF-1")
  expect viewer.press("\r{out(2)}{escape}").runs() == before.runs()
  expect says(viewer.press("s\r{out(2)}o{escape}").text(), "Saved as ratings.csv")
}

test "a rating that an outage raises has the file's with it, in any window and in the file" {
  var viewer = Viewer(header + idle_pump)
  expect table_of(viewer.press("\r{out(3)}/\ts"))[0]
    == "Alder Creek WE-20417 (file's 124 %) 129 % 51.6 hot spot 2"
  expect io.read_text("ratings.csv").lines()[1]
    == "Alder Creek,WE-20417,2,129,51.6,hot spot,"
      + "stage 3 out of service; the file's stages give 124 %,35,70,30,240,"
  for columns in 0..=80 {
    for rows in 0..=24 by 2 {
      viewer.session.resize((columns, rows))
      screen = viewer.press("").text()
      if screen.contains("129") or screen.contains("51.6") { expect says(screen, "(file's 124 %)") }
    }
  }
}

test "the file's rating keeps its own mark, which is explained" {
  var viewer = Viewer(header + idle_pump.replace("\n", "; fan 200 1.0 90\n"))
  screen = viewer.press("\r{out(3)}/\ts")
  expect says(screen.text(), "(file's 124 %*) 129 %*") and says(screen.text(), "* a stage is off")
  expect io.read_text("ratings.csv").contains(
    ",stage 3 out of service; a stage stays off; the file's stages give 124 % with a stage off,"
  )
}

// ---- Saving

test "s saves the table under a new name each time, and says which" {
  var viewer = Viewer(demo)
  _ = viewer.press("\r{shift_right}{to_budget}{shift_right.repeat(2)}{right.repeat(4)}{escape}")
  expect says(viewer.press("alder\ts").text(), "Saved as ratings.csv")
  expect says(viewer.press("s").text(), "Saved as ratings-2.csv")
  expect io.read_text(each("ratings.csv", "ratings-2.csv")).lines()[1..] == [
    "Alder Creek,WE-20418,3,114,45.6,life,a stage stays off,45,70,30,240,24",
    "Alder Creek,WE-20417,2,117,46.8,life,a stage stays off,45,70,30,240,24",
  ]

  // A reworked table hasn't been saved.
  expect not says(viewer.press("\r{right}{escape}").text(), "Saved")
}

test "a save that fails says why, and the table stays open" {
  Fs.denied = ["."]
  var viewer = Viewer(demo)
  screen = viewer.press("\ts")
  expect says(screen.text(), "Not saved: ratings.csv: access is denied")
  expect table_of(screen).size == 14 and Fs.files.is_empty()
}

test "an unfinished table isn't saved" {
  var viewer = Viewer(header + row("Elm", "1", "fan").repeat(150))
  expect says(viewer.press("\ts").text(), "Not saved: press s again once the table is finished.")
  viewer.session.advance(1ms)
  expect says(viewer.press("").text(), "150 units") and Fs.files.is_empty()
}

test "a saved row's note names the stages that are out, even if there's no most load" {
  var viewer = Viewer(demo)
  _ = viewer.press("mf-1")
  expect viewer.saved_after("\r{out(3)}/")
    == ["Maple Flats,MF-1,11,119,47.6,hot spot,stage 3 out of service,35,70,30,240,"]
  expect viewer.saved_after("\r{out(1)}/")
    == [`Maple Flats,MF-1,11,106,42.4,hot spot,"stages 1, 3 out of service",35,70,30,240,`]
  expect viewer.saved_after("\r{down.repeat(2)}{shift_right.repeat(3)}{out(3)}/")
    == ["Maple Flats,MF-1,11,,,hot spot,stage 1 out of service,35,100,30,240,"]
  expect viewer.saved_after("\r{down.repeat(2)}{shift_left.repeat(3)}{out(1)}/")
    == ["Maple Flats,MF-1,11,123,49.2,hot spot,,35,70,30,240,"]
}

test "a saved note has words where the screens have a mark" {
  var viewer = Viewer(header + row("Elm", "1", "fan 80 0.9 120 50; pump 150 1.0 90"))
  expect viewer.saved_after("\r{out(1)}/") == [
    "Elm,1,2,136,54.4,hot spot,stage 1 out of service; "
      + "a stage stays off; the file's stages give 129 % with a stage off,35,70,30,240,",
  ]
  expect says(viewer.press("\t").text(), "(file's 129 %*) 136 %* 54.4")
  expect says(viewer.press("\r").text(), "Most load: 136 %*, 54.4 MVA (file's 129 %*)")
}
