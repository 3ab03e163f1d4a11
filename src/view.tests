import io
import random
import system { FakeDisk }
import extra/term_ui as ui
import extra/tui { Frame }
import ./asked { Arrow, Asked, Trial, expect_outcome_shown, expect_settings_shown }
import ./overload
import ./samples {
  demo, dry_fork, extended, header, idle_pump, maple_flats, mf_1, mva_at, pine_gap, plausible_unit,
  rated_stages, row, three_stages, unit_in,
}
import ./unit { Unit }
import ./viewer {
  Viewer, down, escape, saved_figures, first_stage, left, most_load_row, out, result_of, right,
  says, screen_after, shift_left, shift_right, table_of, to_budget, to_first_stage, to_needed,
  to_pump, to_setting, to_stage, up,
}

with Fs, Disk, FileInfo, FileControl = FakeDisk.new()

test "the whole fleet is listed at first" {
  screen = screen_after("")
  expect screen.contains("Alder Creek  WE-20417") and screen.contains("40 MVA")
  expect screen.contains("3 of 3 match, 1 refused in the file")
}

test "typing narrows the list" {
  screen = screen_after("fork 93")
  expect screen.contains("Dry Fork") and not screen.contains("Alder")
  expect screen_after("zzz").contains("0 of 3 match")
}

test "the letters that matched are highlighted, in the station and in the serial" {
  var viewer = Viewer()
  runs = viewer.press("fork 93").runs()[4]
  marked = runs.filter(run => run.style.color == :cyan and run.style.bold).map(run => run.text)

  // The panel's border has the same style.
  expect marked == ["│", "Fork", "93", "│"]
}

test "the arrows choose a unit" {
  var viewer = Viewer()
  expect ui.highlighted_text(viewer.press(down)).contains("Dry Fork")
}

test "a refused unit can be found, and says why" {
  expect screen_after("willow")
    .contains("Refused: stage 2: its switching load must be above stage 1's")
}

test "each row is listed with its rating, its stages and its line, and the selected one explained" {
  screen = screen_after(down.repeat(2))
  expect says(screen, "WE-20417 40 MVA 3 2") and says(screen, "MC-931 40 MVA 0 3")
  expect says(screen, "SI-49003 refused 4") and says(screen, "Refused: stage 2")
}

test "Esc clears the search, and then quits" {
  var viewer = Viewer()
  expect viewer.press("fork{escape}").text().contains("3 of 3") and not viewer.session.has_quit()
  _ = viewer.press(escape)
  expect viewer.session.has_quit()
}

test "Enter opens a unit, with its engagements, allowed duration and loss of life" {
  screen = screen_after("alder\r")
  expect says(screen, "Alder Creek WE-20417 40 MVA") and says(screen, "Overload 140 % 56.0 MVA")
  expect says(screen, "Stage 1 fan 80 % on at 0:04:18")
  expect says(screen, "Stage 2 fan 100 % on at 0:12:52")
  expect says(screen, "Stage 3 pump 120 % on at 0:21:26")
  expect says(screen, "Allowed: 1:25:57")
  expect says(screen, "Hot spot 140.0 of 140 °C") and says(screen, "Top oil 97.2 °C")
  expect says(screen, "Life lost: 0.0041 %") and says(screen, "7.3 h of normal life")
}

test "Enter opens the highlighted unit, but not a refused one or an empty list" {
  opened = screen_after("{down}\r")
  expect says(opened, "Dry Fork MC-931") and says(opened, "Allowed:")
  expect says(screen_after(each("willow\r", "zzz\r")), "Find a transformer")
}

test "the arrows change the chosen setting, and the result follows" {
  hotter = screen_after("\r{shift_right}{left}")
  expect says(hotter, "Ambient 44 °C") and not says(hotter, "1:25:57")
  lighter = screen_after("\r{down}{shift_left.repeat(3)}{right}")
  expect says(lighter, "Overload 111 %") and says(lighter, "Allowed: at least 24 h")
}

test "a moved stage shows its filed load and its new moment" {
  screen = screen_after("\r{to_first_stage}{shift_right}")
  expect says(screen, "Stage 1 fan (was 80) 90 % on at 0:08:35")
  expect says(screen_after("\r{to_first_stage}{shift_left}"), "70 % already on")
}

test "a wide window has room for the whole of a filed load" {
  var viewer = Viewer(header + row("Elm", "1", "pump 100.25 1.0 90"), size: (90, 24))
  screen = viewer.press("\r{to_first_stage}{right}").text()
  expect screen.contains("Stage 1 pump (was 100.25)") and says(screen, "101.25 % on at")
}

test "a stage that stays off brings a warning" {
  expect not says(screen_after("\r"), "A stage stays off")
  screen = screen_after("\r{to_pump}{shift_right.repeat(3)}")
  expect says(screen, "150 % stays off") and says(screen, "A stage stays off")
}

test "a pump that's put off until later says that the file allows less" {
  slow_climb = "\r{down.repeat(3)}{shift_right.repeat(33)}{down.repeat(first_stage - 1)}"
  filed = result_of(screen_after(slow_climb))
  expect filed.contains("Allowed: 5:32:57") and not filed.contains("stage")

  later = result_of(screen_after(slow_climb + shift_right.repeat(2)))
  expect later.contains("Allowed: 5:50:13")
  expect later.contains("The file's stages allow only 5:32:57")

  sooner = result_of(screen_after(slow_climb + shift_left))
  expect sooner.contains("Allowed: 5:29:29") and not sooner.contains("stage")
}

test "the warning says so if the file's stages allow no time" {
  // Below nameplate, the fan's smaller exponent leaves the oil hotter before the overload.
  file = header + row("Elm", "1", "fan 70 0.6 90").replace("140", "84")
  expect result_after(file, "").starts_with("Allowed: no time")
  expect result_after(file, to_first_stage + right)
    .starts_with("The file's stages allow no time Allowed: 0:")
}

test "both warnings show whole at 80 by 24, with every figure" {
  result = result_of(screen_after("\r{to_pump}{shift_right.repeat(3)}"))
  expect result.contains("Allowed: 1:59:45") and result.contains("h of normal life")
  expect result.contains("The file's stages allow only 1:25:57")
  expect result.contains("A stage stays off, so it may run hotter.") and not result.contains("…")
}

// Opens the file's first unit, and returns the result after these keys.
fn result_after(file: Str, keys: Str) -> Text { result_of(screen_after("\r{keys}", file)) }

test "a stage is credited with the rise that it takes off" {
  file = header + mf_1
  result = result_after(file, "")
  expect result.starts_with("Allowed: 0:49:57") and result.contains("Top oil 97.4 °C")
  expect result.ends_with(" 4.6 h of normal life")
  expect result_after(file, down.repeat(2) + shift_right.repeat(3)).starts_with("Allowed: 0:35:26")
  expect result_after(file.replace("90 50", each("90", "90 58")), "")
    .starts_with("Allowed: 0:42:34")
}

test "a stage with a rise of its own stays off with no warning, unless that buys time" {
  file = header + mf_1
  lighter = down + shift_left.repeat(2)
  expect result_after(file, lighter).starts_with("Allowed: at least 24 h")

  held_off = result_after(file, lighter + down.repeat(first_stage + 1) + shift_right.repeat(3))
  expect held_off.starts_with("Allowed: 3:31:23") and not held_off.contains("stage")

  heavier = result_after(
    file,
    lighter
      + down.repeat(first_stage + 1)
      + shift_right.repeat(3)
      + up.repeat(first_stage + 1)
      + shift_right.repeat(2),
  )
  expect heavier.starts_with("The file's stages allow only 0:49:57 Allowed: 0:50:35")
  expect not heavier.contains("stays off")
}

test "the top oil's limit ends the overload if it's reached first" {
  result = result_after(pine_gap("110"), "")
  expect result.starts_with("Allowed: 2:34:41 Hot spot 135.7 of 140 °C Top oil 110.0 of 110 °C")
  expect result.ends_with(" 9.9 h of normal life")
  expect result_after(pine_gap("120"), "")
    .starts_with("Allowed: 3:04:19 Hot spot 140.0 of 140 °C Top oil 114.3 of 120 °C")
  expect result_after(pine_gap(""), "")
    .starts_with("Allowed: 3:04:19 Hot spot 140.0 of 140 °C Top oil 114.3 °C")

  too_hot = result_after(pine_gap("75"), "")
  expect too_hot.starts_with("Allowed: no time") and too_hot.contains("Top oil 77.2 of 75 °C")
}

test "at 80 by 24, limits and a filed load with decimals are whole" {
  file = pine_gap("110.25").replace(",140,", ",137.25,").replace("180,,", "180,pump 120.25 1 90,")
  var viewer = Viewer(file)
  screen = viewer.press("\r{to_first_stage}{shift_right.repeat(3)}").text()
  expect screen.contains(" of 137.25 °C") and screen.contains(" of 110.25 °C")
  expect says(screen, "1 pump (was 120.25) 150.25 % stays off")
}

test "a life budget ends the overload, and the plot and the figures follow" {
  lighter = "\r{down}{shift_left}{left.repeat(8)}{up}{to_budget}"
  expect says(screen_after(lighter), "Life budget none")
  expect result_of(screen_after(lighter)).starts_with("Allowed: at least 24 h")

  to_24 = shift_right.repeat(2) + right.repeat(4)
  screen = screen_after(lighter + to_24)
  expect says(screen, "Life budget 24 h") and says(screen, "allowed 4:10:30")
  expect result_of(screen).starts_with("Allowed: 4:10:30 Hot spot 136.4 of 140 °C")
  expect result_of(screen).ends_with(" 24.0 of 24 h of life")
  expect says(screen_after("\r{to_budget}{to_24}"), "Allowed: 1:25:57")
  expect says(screen_after("\r{to_budget}{right.repeat(5)}"), "Allowed: 1:16:41")
}

test "a life budget runs from none to 1,000 hours" {
  to_none = "\r{to_budget}{right}{left}"
  expect says(screen_after(to_none), "Life budget none")
  expect not says(screen_after(to_none), "Not changed")
  expect says(screen_after(to_none + left), "outside this setting's range")
  highest = screen_after("\r{to_budget}{shift_right.repeat(100)}{right}")
  expect says(highest, "7.3 of 1000 h of life") and says(highest, "outside this setting's range")
}

test "the file's stages are held to the budget too" {
  screen = screen_after("\r{to_pump}{shift_right.repeat(3)}{up.repeat(4)}{right.repeat(5)}")
  expect result_of(screen).starts_with("The file's stages allow only 1:16:41 Allowed: 1:29:37")
}

test "the most load shows with each study, whatever Overload is set to" {
  keys = each("", shift_left.repeat(4), shift_right.repeat(16))
  expect most_load_row(screen_after("\r{down}{keys}")) == "Most load: 124 %, 49.6 MVA"
}

test "the most load follows the budget" {
  to_24 = shift_right.repeat(2) + right.repeat(4)
  expect most_load_row(screen_after("\r{to_budget}{to_24}")) == "Most load: 122 %, 48.8 MVA"
  expect most_load_row(screen_after("\r{to_budget}{right}")) == "Most load: none"
}

test "the needed time runs from 0:15 to 24:00, and gives way to a longer climb" {
  expect says(screen_after("\r"), "Needed for 4:00")
  shortest = screen_after("\r{to_needed}{shift_left}{left.repeat(6)}")
  expect says(shortest, "Needed for 0:15 climb is 0:30") and says(shortest, "Not changed")
  expect most_load_row(shortest) == "Most load: 191 %, 76.4 MVA"
  longest = screen_after("\r{to_needed}{shift_right.repeat(8)}{right}")
  expect says(longest, "Needed for 24:00") and says(longest, "Not changed")
}

test "a most load that moved stages raise has the file's beside it, with every warning whole" {
  screen = screen_after("\r{to_pump}{shift_right.repeat(3)}")
  expect most_load_row(screen)
    == "Most load: 129 %*, 51.6 MVA (file's 124 %)  * a stage is off, may run hotter"
  expect result_of(screen).contains("The file's stages allow only 1:25:57")
  expect result_of(screen).contains("A stage stays off, so it may run hotter.")
  expect not screen.contains("…")
}

test "one that they lower has nothing beside it" {
  var viewer = Viewer(header + mf_1)
  expect most_load_row(viewer.press("\r").text()) == "Most load: 123 %, 49.2 MVA"
  moved = viewer.press(to_pump + shift_right.repeat(3)).text()
  expect most_load_row(moved) == "Most load: 119 %, 47.6 MVA"
}

test "the file's most load may be none" {
  var viewer = Viewer(header + row("Elm", "1", "fan 100 1.0 1").replace("140", "105"))
  expect most_load_row(viewer.press("\r").text()) == "Most load: none"
  moved = viewer.press(to_first_stage + shift_right).text()
  expect most_load_row(moved).contains(" MVA (file's none)  * a stage is off")
}

test "eight stages scroll at 80 by 24 so that the plot keeps its rows, and fit in 27" {
  stages = List.filled_by(8, index => "fan {80 + 5 * index} 0.9 120").join(";")
  var viewer = Viewer(header + row("Elm", "1", stages))
  screen = viewer.press("\r{down.repeat(13)}").text()
  expect screen.lines()[7].contains("h:mm") and says(screen, "Stage 8 fan 115 % on at 0:19:18")
  viewer.session.resize((80, 27))
  taller = viewer.press("").text()
  expect says(taller, "Ambient 35 °C") and says(taller, "Stage 8 fan")
}

test "a change that's refused says why, until the next one" {
  blocked = "\r{to_first_stage}{shift_right.repeat(2)}"
  expect says(screen_after(blocked), "90 %") and says(screen_after(blocked), "each stage must")
  expect not says(screen_after(blocked + each(right, down)), "Not changed")
  expect says(screen_after("\r{shift_right.repeat(3)}"), "outside this setting's range")
}

test "a unit that's too hot already is allowed no time" {
  var viewer = Viewer(header + row("Elm", "1", "").replace(",140,", ",80,"))
  screen = viewer.press("\r").text()
  expect says(screen, "Allowed: no time") and says(screen, "Hot spot 81.6 of 80 °C")
}

test "the proposal carries over to the next unit, and moved stages don't" {
  var viewer = Viewer()
  _ = viewer.press("\r{right}{to_first_stage}{right}{escape}")
  screen = viewer.press("\r").text()
  expect says(screen, "Ambient 36 °C") and says(screen, "Stage 1 fan 80 %")
  expect viewer.press("/fork\r").text().starts_with(" Dry Fork  MC-931")
}

test "q quits from a unit, and is only a letter in the search" {
  var viewer = Viewer()
  _ = viewer.press("q\x7f\r")
  expect not viewer.session.has_quit()
  _ = viewer.press("q")
  expect viewer.session.has_quit()
}

test "a narrow window still shows each value and moment" {
  var viewer = Viewer(size: (64, 24))
  screen = viewer.press("\r").text()
  expect says(screen, "35 °C") and says(screen, "120 % on at 0:21:26")
}

test "units at a station with a long name can be told apart" {
  station = "North Fork Feather River Hydroelectric Switchyard 230 kV"
  var viewer = Viewer(header + row(station, "WE-20417", "") + row(station, "WE-20418", ""))
  screen = viewer.press("").text()
  expect says(screen, "North Fork") and says(screen, "WE-20417") and says(screen, "WE-20418")
}

type StationLetters = Int where 0 <= it <= 150
type SerialDigits = Int where 1 <= it <= 16
type ScreenColumns = Int where 60 <= it <= 200

test "both screens show a unit's whole serial and rating, however long its station's name" (
  letters: StationLetters,
  is_wide: Bool,
  digits: SerialDigits,
  columns: ScreenColumns,
) {
  station = "Elm" + (if is_wide { "東" } else { "x" }).repeat(letters)
  serial = "T-{"7".repeat(digits)}"
  var viewer = Viewer(header + row(station, serial, ""), size: (columns, 24))
  for keys in ["", "elm t-7", "\r"] {
    screen = viewer.press(keys).text()
    expect says(screen, "Elm") and says(screen, " {serial} 40 MVA")

    // The station is only cut short for lack of room. Borders and other columns take 34 at most.
    if 3 + 2 * letters + serial.size + 34 <= columns { expect says(screen, "{station} {serial}") }
  }
}

test "whatever is pressed, at any size, the screen is of the current settings" (
  choices: List<u8>,
  columns: u8,
  rows: u8,
) {
  var viewer = Viewer(size: (columns, rows))
  _ = viewer.press("\r")
  for choice in choices.first_items(20) {
    events = viewer.session.active_events()
    viewer.session.send_event(events[choice % events.size])
    screen = viewer.press("").text()
    open = viewer.app.open else continue
    if columns >= 80 and rows >= 24 and open.study.outcome.allowance is :until(second) {
      time = overload.clock(second)
      expect says(screen, "Allowed: {time}") and says(screen, "allowed {time}")
      expect says(screen, "Ambient {open.study.overload.ambient} °C")
    }
  }
}

type Step =
  | move_up
  | move_down(Rows)
  | change(Arrow, Presses)
  | toggle
  | open(Choice)
  | resize(Growth)

type Presses = Int where 1 <= it <= 4
type Rows = Int where 1 <= it <= first_stage
type Choice = Int where 0 <= it <= 2
type Growth = Int where 0 <= it <= 20
type Steps = List<Step> where it.size <= 12

test "after any steps, the whole screen is of the unit and the settings that were asked for" (
  seed: u32,
  steps: Steps,
) {
  units = List.filled_by(3, index => plausible_unit(u64(seed) + u64(index)))
  var trial = Trial(units, size: (90, 24)), opened = 0, out_by_row = List.filled(3, Set<Size>())
  for step in steps {
    (selected, last) = (trial.asked.selected, trial.asked.setting_count() - 1)
    screen = match step {
      :move_up => trial.move(max(selected - 1, 0), up)
      :move_down(presses) => trial.move(min(selected + presses, last), down.repeat(presses))
      :change(arrow, presses) => trial.change(arrow, presses)
      :toggle => trial.toggle()
      :open(choice) => {
        out_by_row[opened] = trial.asked.out
        fresh = Asked(choice, units[choice], trial.asked.overload)
        trial.asked = Asked { ..fresh, out: out_by_row[choice] }
        (opened, trial.is_refused) = (choice, false)
        trial.viewer.press("/\x7f{choice}\r")
      }
      :resize(growth) => {
        trial.viewer.session.resize((90 + growth, 24 + growth))
        trial.viewer.press("")
      }
    }

    expect says(screen.text(), "Not changed") == trial.is_refused
    expect_settings_shown(screen.text(), trial.asked)
    expect_outcome_shown(screen, trial.asked)
  }
}

// Few of the steps above move a stage far enough to matter. These move each stage by up to 30 %,
// and then change each part of the proposal.
test "a duration that's longer than the file's says so, and no other does" (seed: u64) {
  set_time_limit(120s)
  var trial = Trial([plausible_unit(seed)]), rng = random.new(~seed)
  for setting in reverse 0..trial.asked.setting_count() {
    trial.choose(setting)
    screen = trial.change(Arrow.either_way(edit rng), presses: rng.between(1, 3))
    expect_outcome_shown(screen, trial.asked)
  }
}

test "no window, however small, shows the longer duration or the higher load without the file's" {
  var viewer = Viewer()
  _ = viewer.press("\r{to_pump}{shift_right.repeat(3)}")
  for columns in 0..=80 by 4 {
    for rows in 0..=24 {
      viewer.session.resize((columns, rows))
      screen = viewer.press("").text()
      result = result_of(screen).replace(" ", "")  // The narrowest windows break a time in two.
      if screen.contains("load: 1") or screen.contains("51.6") {
        expect screen.contains("129 %*, 51.6 MVA (file's 124 %)")
      }

      if screen.contains("1:59") or result.contains("1:59") { expect result.contains("1:25:57") }
    }
  }
}

// Holds the last stage off if there's room to, which can bring both warnings.
fn expect_nothing_cut_short(unit: Unit, overload_presses: Int) {
  var trial = Trial([unit])
  trial.choose(1)  // Overload
  _ = trial.change(:much_more, overload_presses)
  trial.choose(trial.asked.setting_count() - 1)
  screen = trial.change(:much_more, presses: 4)
  expect_outcome_shown(screen, trial.asked)
  expect result_of(screen.text()).contains("A stage stays off, so it may run hotter.")
    == trial.asked.has_unrated_stage_off(trial.asked.overload.level)
  expect not screen.text().contains("…") and says(screen.text(), "q quit")
}

type LimitDecimals = Int where 0 <= it <= 16

test "at 80 by 24, every figure and warning is whole, however many digits it has" (
  seed: u64,
  decimals: LimitDecimals,
  presses: Presses,
) {
  unit = plausible_unit(seed)
  fraction = "0.{"7".repeat(decimals)}0".to_float() else panic("it's a number")
  expect_nothing_cut_short(
    Unit {
      ..unit,
      hot_spot_limit: unit.hot_spot_limit + fraction,
      top_oil_limit: unit.top_oil_limit.map(limit => limit + fraction),
    },
    presses - 1,
  )
}

test "so is the loss of life of a whole day just under the highest limit" {
  file = header + "Elm,1,40,90,41.7,4.5,0.8,6,250,0.8,1,\n"
  expect_nothing_cut_short(unit_in(file), 0)
  expect result_after(file, "").starts_with("Allowed: at least 24 h Hot spot 24")
}

test "Tab lists every match with its most load, and all of the demo fits at 80 by 24" {
  var viewer = Viewer(demo)
  screen = viewer.press("\t")
  expect table_of(screen) == [
    "Willow Bend SI-49003 refused 14",
    "stage 2: its switching load must be above stage 1's",
    "Granite Falls HY-61544 115 % 345.0 hot spot 8",
    "Alder Creek WE-20418 121 % 48.4 hot spot 3",
    "Maple Flats MF-1 123 % 49.2 hot spot 11",
    "Alder Creek WE-20417 124 % 49.6 hot spot 2",
    "Elm Street SI-48820 124 % 74.4 hot spot 7",
    "Oak Ridge GE-80266 124 %* 93.0 hot spot 12",
    "Harbor North WE-31009 127 % 63.5 hot spot 9",
    "Harbor South WE-31010 127 % 63.5 hot spot 10",
    "Birch Hollow GE-77310 129 % 32.2 hot spot 4",
    "Dry Fork MC-00931 129 % 12.9 hot spot 6",
    "Peñasco PR-12077 129 % 25.8 hot spot 13",
    "Cedar Point AB-55102 132 % 246.8 hot spot 5",
  ]
  expect says(
    screen.text(),
    "35 °C, 70 % before, a climb of 30 min, no life budget, needed for 4:00",
  )
  expect says(screen.text(), "13 units * a stage is off, may run hotter")
}

test "Enter opens a unit at its most load, and Esc returns to the table, reworked if need be" {
  var viewer = Viewer(demo)
  before = viewer.press("\t{down}").text()
  opened = viewer.press("\r").text()
  expect says(opened, "HY-61544")
    and says(opened, "Overload 115 %")
    and says(opened, "Allowed: 5:10:24")
  expect says(opened, "Esc back to the table")

  // Neither the level nor a moved stage is part of the table's proposal.
  expect viewer.press("{down}{right}{to_first_stage}{shift_right}{escape}").text() == before

  screen =
    viewer.press("\r{shift_right}{to_budget}{shift_right.repeat(2)}{right.repeat(4)}{escape}")
  expect table_of(screen)[2..5] == [
    "Maple Flats MF-1 104 % 41.6 life 11",
    "Granite Falls HY-61544 109 % 327.0 hot spot 8",
    "Elm Street SI-48820 113 % 67.8 life 7",
  ]
  expect says(
    screen.text(),
    "45 °C, 70 % before, a climb of 30 min, life budget 24 h, needed for 4:00",
  )
  expect ui.highlighted_text(screen).contains("HY-61544")
}

test "a unit with no most load opens at 100 %, and a refused one doesn't open" {
  var viewer = Viewer(header + row("Elm", "1", "").replace("140", "80") + row("Ash", "2", "fan"))
  screen = viewer.press("\t\r")
  expect table_of(screen).last() == "Elm 1 none hot spot 2"
    and not says(screen.text(), "may run hotter")
  expect says(viewer.press("{down}\r").text(), "Overload 100 %")
}

test "Esc leaves the table for the search as it was, and so does / from a unit" {
  var viewer = Viewer(demo)
  before = viewer.press("harbor{down}")
  expect table_of(viewer.press("\t")).size == 2
  expect viewer.press(each(escape, "\r/")).runs() == before.runs()
}

test "Tab does nothing with no match" {
  expect screen_after("zzz\t") == screen_after("zzz")
  expect screen_after("zzz\tz") == screen_after("zzzz")
}

test "the table has the current proposal and the file's stages" {
  var viewer = Viewer()
  keys = "alder\r{to_pump}{shift_right.repeat(3)}{up.repeat(5)}{shift_right.repeat(33)}{escape}"
  _ = viewer.press(keys)
  screen = viewer.press("\t")
  expect table_of(screen) == ["Alder Creek WE-20417 133 % 53.2 hot spot 2"]
  expect says(screen.text().replace("│", ""), "needed for 4:00 (climb is 6:00)")
}

test "nothing limits a unit at 300 %, and a long name leaves every figure whole" {
  var viewer =
    Viewer(header + "{"Elm ".repeat(30)},T-7777777777777777,1000,1,1,4.5,0.8,6,140,0.8,180,\n")
  expect table_of(viewer.press("\t"))[0].ends_with("… T-7777777777777777 300 % 3000.0 2")
}

test "a long table shows how many are done, lists nothing until then, and can be left meanwhile" {
  var viewer = Viewer(header + row("Elm", "1", "fan").repeat(249) + row("Ash", "2", ""))
  screen = viewer.press("\t\r")
  expect says(screen.text(), "100 of 250 done") and table_of(screen).is_empty()
  viewer.session.advance(1ms)
  expect says(viewer.press("").text(), "200 of 250 done")
  if each(true, false) {
    expect says(viewer.press(escape).text(), "Find a transformer")
  } else {
    viewer.session.advance(1ms)
    expect says(viewer.press("").text(), "250 units")
  }

  expect viewer.session.next_timeout() is none
}

test "s saves the table under a new name each time, and says which" {
  var viewer = Viewer(demo)
  _ = viewer.press("\r{shift_right}{to_budget}{shift_right.repeat(2)}{right.repeat(4)}{escape}")
  expect says(viewer.press("alder\ts").text(), "Saved as ratings.csv")
  expect says(viewer.press("s").text(), "Saved as ratings-2.csv")
  expect io.read_text(each("ratings.csv", "ratings-2.csv")).lines()[1..] == [
    "Alder Creek,WE-20418,3,114,45.6,life,a stage stays off,45,70,30,240,24",
    "Alder Creek,WE-20417,2,117,46.8,life,a stage stays off,45,70,30,240,24",
  ]

  // A reworked table hasn't been saved.
  expect not says(viewer.press("\r{right}{escape}").text(), "Saved")
}

test "a save that fails says why, and the table stays open" {
  Fs.denied = ["."]
  var viewer = Viewer(demo)
  screen = viewer.press("\ts")
  expect says(screen.text(), "Not saved: ratings.csv: access is denied")
  expect table_of(screen).size == 14 and Fs.files.is_empty()
}

test "an unfinished table isn't saved" {
  var viewer = Viewer(header + row("Elm", "1", "fan").repeat(150))
  expect says(viewer.press("\ts").text(), "Not saved: press s again once the table is finished.")
  viewer.session.advance(1ms)
  expect says(viewer.press("").text(), "150 units") and Fs.files.is_empty()
}

// Opens the demo's MF-1, and leaves Overload selected, at 125 %.
const mf_1_at_125 = "mf-1\r{down}{shift_left}{left.repeat(5)}"

// Returns the result up to the end of the allowed duration, and the most load's row.
fn headlines(screen: Frame) -> Text {
  (result, _) = result_of(screen.text()).cut_text(" Hot spot")
  "{result}; {most_load_row(screen.text())}"
}

// Returns the stages' numbers on the plot's time axis.
fn plotted_stages(screen: Frame) -> Text {
  axis = screen.text().lines().first_where(line => line.contains("h:mm")) else panic("no plot")
  axis.char_list().filter(glyph => glyph.is_digit()).map(digit => "{digit}").join("")
}

test "o takes a stage out of service, and o again puts it back" {
  var viewer = Viewer(demo)
  before = viewer.press(mf_1_at_125 + to_stage(3))
  expect headlines(before) == "Allowed: 2:54:48; Most load: 123 %, 49.2 MVA"
  expect says(before.text(), "pump 120 % on at 0:27:17") and plotted_stages(before) == "123"

  screen = viewer.press("o")
  expect headlines(screen) == "Allowed: 2:05:16; Most load: 119 %, 47.6 MVA"
  expect says(screen.text(), "80 % on at 0:05:28") and says(screen.text(), "100 % on at 0:16:22")
  expect says(screen.text(), "pump 120 % out of service") and plotted_stages(screen) == "12"
  expect not result_of(screen.text()).contains("stage")
  expect viewer.press("o").runs() == before.runs()
}

test "a later stage isn't counted, and one that's out still moves between its neighbors" {
  var viewer = Viewer(demo)
  screen = viewer.press(mf_1_at_125 + out(2))
  expect headlines(screen) == "Allowed: 1:38:43; Most load: 113 %, 45.2 MVA"
  expect says(screen.text(), "pump 120 % not counted") and plotted_stages(screen) == "1"

  moved = viewer.press(shift_right + right.repeat(9))
  expect says(moved.text(), "(was 100) 119 % out of service")
    and headlines(moved) == headlines(screen)
  refused = viewer.press(right).text()
  expect says(refused, "119 % out of service") and says(refused, "each stage must")
}

test "several stages can be out, and each is put back by itself" {
  var viewer = Viewer(demo)
  screen = viewer.press(mf_1_at_125 + each(out(1) + out(3), out(3) + out(1)))
  expect says(screen.text(), "80 % out of service") and says(screen.text(), "120 % out of service")
  expect says(screen.text(), "100 % not counted") and plotted_stages(screen) == ""
  expect headlines(screen) == "Allowed: 1:22:19; Most load: 106 %, 42.4 MVA"
  expect headlines(viewer.press(out(1))) == "Allowed: 2:05:16; Most load: 119 %, 47.6 MVA"
}

test "a stage that's out doesn't run at the load before either" {
  var viewer = Viewer(demo)
  screen = viewer.press("mf-1\r{down.repeat(2)}{shift_right.repeat(2)}")
  expect says(screen.text(), "80 % already on")
  expect headlines(screen) == "Allowed: 0:35:53; Most load: 118 %, 47.2 MVA"
  expect headlines(viewer.press(out(1))) == "Allowed: 0:22:39; Most load: 102 %, 40.8 MVA"
  expect headlines(viewer.press(up.repeat(4) + shift_right)) == "Allowed: no time; Most load: none"
}

test "an outage that buys time says that the file's stages allow less" {
  var viewer = Viewer(demo)
  expect headlines(viewer.press("mf-1\r{out(3)}"))
    .starts_with("The file's stages allow only 0:49:57 Allowed: 0:50:35;")
}

test "one that raises the most load has the file's beside it" {
  var viewer = Viewer(header + idle_pump)
  expect most_load_row(viewer.press("\r{out(3)}").text())
    == "Most load: 129 %, 51.6 MVA (file's 124 %)"
}

test "o is refused on a four-word stage, does nothing on another setting, and is a letter in the search" {
  var viewer = Viewer(demo)
  before = viewer.press("we-20417\r{down}{shift_left}{left.repeat(5)}{up}")
  expect viewer.press("o").runs() == before.runs()

  screen = viewer.press(out(3)).text()
  expect says(
    screen,
    "Not changed: the file doesn't say how much cooling would be lost without it.",
  )
  expect says(screen, "Allowed: 3:55:07") and says(screen, "pump 120 % on at 0:27:17")
  expect says(screen_after("o"), "│ o │")
}

test "a four-word stage that isn't counted stays off, and at 80 by 24 every warning is whole" {
  var viewer = Viewer(header + maple_flats(rated_stages.trim_suffix(" 50")))
  screen = viewer.press(mf_1_at_125 + out(2))
  expect headlines(screen)
    == "The file's stages allow only 1:29:59 Allowed: 1:38:43; "
      + "Most load: 113 %*, 45.2 MVA  * a stage is off, may run hotter"
  expect result_of(screen.text()).ends_with("A stage stays off, so it may run hotter.")
  expect not screen.text().contains("…")
}

test "at 80 by 24 the key is named, with all the others" {
  var viewer = Viewer(demo)
  (keys, back) = each(("mf-1\r", "find another"), ("mf-1\t\r", "back to the table"))
  expect says(viewer.press(keys).text(), "Shift ←→ by 10 o stage out Esc {back} q quit")
}

// Few generated steps take a stage out. These try each stage, move it, and then change the
// proposal.
test "with any stages out, the whole screen is of what was asked for" (seed: u64) {
  set_time_limit(120s)
  var trial = Trial([plausible_unit(seed)]), rng = random.new(~seed)
  for setting in reverse 0..trial.asked.setting_count() {
    trial.choose(setting)
    if setting >= first_stage and rng.chance(0.6) {
      toggled = trial.toggle()
      expect says(toggled.text(), "Not changed") == trial.is_refused
    }

    screen = trial.change(Arrow.either_way(edit rng), presses: 1)
    expect_outcome_shown(screen, trial.asked)
    expect not screen.text().contains("…")
  }

  trial.viewer.session.resize((90, 24))
  expect_settings_shown(trial.viewer.press("").text(), trial.asked)
}

test "a stage stays out for its own row alone, until a restart, and a moved one is forgotten" {
  file = header + mf_1.repeat(2)
  back = each(escape, "/")
  var viewer = Viewer(file)
  first = viewer.press(mf_1_at_125 + out(2) + to_stage(1) + shift_right)
  expect headlines(first).starts_with("Allowed: 1:37:42;")

  _ = viewer.press(back)
  second = viewer.press("{down}\r")
  expect headlines(second).starts_with("Allowed: 2:54:48;") and plotted_stages(second) == "123"

  _ = viewer.press(back)
  again = viewer.press("{up}\r")
  expect headlines(again) == "Allowed: 1:38:43; Most load: 113 %, 45.2 MVA"
  expect says(again.text(), "Stage 1 fan 80 %") and says(again.text(), "100 % out of service")

  _ = viewer.press(out(2) + back)
  expect headlines(viewer.press("\r")).starts_with("Allowed: 2:54:48;")

  viewer = Viewer(file)
  expect headlines(viewer.press(mf_1_at_125)).starts_with("Allowed: 2:54:48;")
  expect headlines(viewer.press("/{down}\r")).starts_with("Allowed: 2:54:48;")
}

test "a unit that's opened again is still compared with the file's stages, all in service" {
  var viewer = Viewer(header + idle_pump)
  before = headlines(viewer.press("\r{out(3)}"))
  expect before.starts_with("The file's stages allow only 1:25:57") and before.contains("(file's")
  expect headlines(viewer.press("/\r")) == before
}

test "the table, its file and a unit that's opened from it all leave out a stage that's out" {
  var viewer = Viewer(header + mf_1.repeat(2))
  rows = table_of(viewer.press("{down}\r{out(3)}/\ts"))
  expect rows.first() == "Maple Flats MF-1 119 % 47.6 hot spot 3"
  expect rows.last() == "Maple Flats MF-1 123 % 49.2 hot spot 2"
  expect io.read_text("ratings.csv").lines()[1..] == [
    "Maple Flats,MF-1,3,119,47.6,hot spot,stage 3 out of service,35,70,30,240,",
    "Maple Flats,MF-1,2,123,49.2,hot spot,,35,70,30,240,",
  ]

  opened = viewer.press("\r").text()
  expect says(opened, "Overload 119 %") and says(opened, "pump 120 % out of service")
}

test "the table is reworked when a stage is taken out or put back, and not if it's both" {
  var viewer = Viewer(demo)
  before = viewer.press("\t{down.repeat(3)}")
  screen = viewer.press("\r{out(2)}{escape}")
  expect table_of(screen)[2] == "Maple Flats MF-1 113 % 45.2 hot spot 11"
  expect ui.highlighted_text(screen).contains("MF-1")
  expect viewer.press("\r{out(2)}{escape}").runs() == before.runs()
  expect says(viewer.press("s\r{out(2)}o{escape}").text(), "Saved as ratings.csv")
}

test "the table names the stages that are out" {
  var viewer = Viewer(demo)
  screen = viewer.press("mf-1\r{out(3)}/\t")
  expect table_of(screen) == ["Maple Flats MF-1 119 % 47.6 hot spot 11", "stage 3 out of service"]
  expect says(screen.text(), "the file's stages, less any that are out of service")
  expect table_of(viewer.press("\r{out(1)}{escape}"))[1] == "stages 1, 3 out of service"
}

test "a rating that an outage raises has the file's with it, in any window and in the file" {
  var viewer = Viewer(header + idle_pump)
  expect table_of(viewer.press("\r{out(3)}/\ts"))[0]
    == "Alder Creek WE-20417 (file's 124 %) 129 % 51.6 hot spot 2"
  expect io.read_text("ratings.csv").lines()[1]
    == "Alder Creek,WE-20417,2,129,51.6,hot spot,"
      + "stage 3 out of service; the file's stages give 124 %,35,70,30,240,"
  for columns in 0..=80 {
    for rows in 0..=24 by 2 {
      viewer.session.resize((columns, rows))
      screen = viewer.press("").text()
      if screen.contains("129") or screen.contains("51.6") { expect says(screen, "(file's 124 %)") }
    }
  }
}

test "the file's rating keeps its own mark, which is explained" {
  var viewer = Viewer(header + idle_pump.replace("\n", "; fan 200 1.0 90\n"))
  screen = viewer.press("\r{out(3)}/\ts")
  expect says(screen.text(), "(file's 124 %*) 129 %*") and says(screen.text(), "* a stage is off")
  expect io.read_text("ratings.csv").contains(
    ",stage 3 out of service; a stage stays off; the file's stages give 124 % with a stage off,"
  )
}

const cedar_figures = "187,36,28.6,4.87,1.0,5,140,0.8,240,fan 60 0.9 180; pump 85 1.0 105\n"

test "two ditto marks and a short row don't give a unit another's figures" {
  rows = each(
    "Dry Fork,MC-00931,\",10,55,20,3,0.8,4,130,0.8,180\nCedar Point,AB-55102,\",",
    "Dry Fork,MC-00931,\",10,55\nCedar Point\",AB-55102,x,",
  )
  file = header.replace("serial,", "serial,maker,") + rows + cedar_figures
  expect saved_figures(file) == ["Dry Fork MC-00931 2 refused", "Cedar Point AB-55102 3 refused"]

  var viewer = Viewer(file)
  screen = viewer.press("").text()
  expect says(screen, "MC-00931 refused 2") and says(screen, "AB-55102 refused 3")
  expect says(screen.replace("│", ""), "remove the quotes, or if they hold a note, its line breaks")
}

test "nor do they hide the second row, if that's the short one" {
  file = extended(header, "note")
    + extended("Cedar Point,AB-55102,{cedar_figures}", `"`)
    + dry_fork.replace("\n", "\"\n")
    + extended(mf_1, "")
  expect saved_figures(file) == [
    "Cedar Point AB-55102 2 refused",
    "Dry Fork MC-00931 3 refused",
    "Maple Flats MF-1 4 123 49.2",
  ]
}

fn noted(note: Str) -> Text { extended(header, "note") + extended(mf_1, "\"{note}\"") }

test "a note may have a line break or a comma, but not both" {
  expect saved_figures(noted(each("Fan replaced\nsee log", "Fan replaced, see log")))
    == ["Maple Flats MF-1 2 123 49.2"]
  expect saved_figures(noted("Fan replaced,\nsee log"))
    == ["Maple Flats MF-1 2 refused", "see log 3 refused"]
}

test "the oil's limit is read in any case, and other columns about oil are ignored" {
  (headings, cells) = each(("TOP_OIL_LIMIT", "95"), ("TOP_OIL_LIMIT,oil_pressure_limit", "95,2"))
  var viewer = Viewer(extended(header, headings) + extended(mf_1, cells))
  expect table_of(viewer.press("\t")) == ["Maple Flats MF-1 103 % 41.2 top oil 2"]
  expect saved_figures(extended(header, "oil_type") + extended(mf_1, "95"))
    == ["Maple Flats MF-1 2 123 49.2"]
}

test "a second header with the same columns is refused alone" {
  quoted = header.trim_end().split(',').map(name => "\"{name}\"").join(",") + "\n"
  top = each("", "\u{feff}") + each(header[..], quoted[..])
  ratings = saved_figures(top + dry_fork + top + row("Alder Creek", "WE-20417", three_stages))
  expect ratings[0].ends_with("station serial 3 refused")
  expect ratings[1..] == ["Alder Creek WE-20417 4 124 49.6", "Dry Fork MC-00931 2 129 12.9"]
}

fn mf_1_rated(mva: Str) -> Text { mf_1.replace("MF-1,40,", "MF-1,{mva},") }

test "an MVA is rounded down in a study, the table and the saved file" {
  file = header + mf_1_rated("2.5")
  var viewer = Viewer(file)
  expect table_of(viewer.press("\t")) == ["Maple Flats MF-1 123 % 3.0 hot spot 2"]
  screen = viewer.press("\r").text()
  expect most_load_row(screen) == "Most load: 123 %, 3.0 MVA"
  expect says(screen, "Overload 123 % 3.0 MVA") and says(screen, "Load before 70 % 1.7 MVA")
  expect says(viewer.press(down + right).text(), "Overload 124 % 3.1 MVA")
  expect saved_figures(file) == ["Maple Flats MF-1 2 123 3.0"]
}

test "an exact tenth of an MVA stays as it is" {
  rating = each("2.3", "4.1", "8.2")
  var viewer = Viewer(header + mf_1_rated(rating))
  expect says(viewer.press("\r{down}{shift_left.repeat(4)}").text(), "Overload 100 % {rating} MVA")
}

test "a rating above 10,000 MVA is refused, and the rest of the fleet opens" {
  file = header + mf_1_rated(each("1e308", "10000.1")) + mf_1_rated("10000")
  var viewer = Viewer(file)
  expect table_of(viewer.press("\t")) == [
    "Maple Flats MF-1 refused 2",
    "rating_mva: must be at most 10000",
    "Maple Flats MF-1 123 % 12300.0 hot spot 3",
  ]
  expect most_load_row(viewer.press("{down}\r").text()) == "Most load: 123 %, 12300.0 MVA"
}

test "a saved row's note names the stages that are out, even if there's no most load" {
  var viewer = Viewer(demo)
  _ = viewer.press("mf-1")
  expect viewer.saved_after("\r{out(3)}/")
    == ["Maple Flats,MF-1,11,119,47.6,hot spot,stage 3 out of service,35,70,30,240,"]
  expect viewer.saved_after("\r{out(1)}/")
    == [`Maple Flats,MF-1,11,106,42.4,hot spot,"stages 1, 3 out of service",35,70,30,240,`]
  expect viewer.saved_after("\r{down.repeat(2)}{shift_right.repeat(3)}{out(3)}/")
    == ["Maple Flats,MF-1,11,,,hot spot,stage 1 out of service,35,100,30,240,"]
  expect viewer.saved_after("\r{down.repeat(2)}{shift_left.repeat(3)}{out(1)}/")
    == ["Maple Flats,MF-1,11,123,49.2,hot spot,,35,70,30,240,"]
}

test "a saved note has words where the screens have a mark" {
  var viewer = Viewer(header + row("Elm", "1", "fan 80 0.9 120 50; pump 150 1.0 90"))
  expect viewer.saved_after("\r{out(1)}/") == [
    "Elm,1,2,136,54.4,hot spot,stage 1 out of service; "
      + "a stage stays off; the file's stages give 129 % with a stage off,35,70,30,240,",
  ]
  expect says(viewer.press("\t").text(), "(file's 129 %*) 136 %* 54.4")
  expect says(viewer.press("\r").text(), "Most load: 136 %*, 54.4 MVA (file's 129 %*)")
}
