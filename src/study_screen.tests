import random
import system { FakeDisk }
import extra/tui { Frame }
import ./asked { Arrow, Asked, Trial, expect_outcome_shown, expect_settings_shown }
import ./samples {
  demo, header, idle_pump, maple_flats, mf_1, pine_gap, plausible_unit, rated_stages, row, unit_in,
}
import ./unit { Unit }
import ./viewer {
  Viewer, down, escape, first_stage, left, most_load_row, out, result_of, right, says, screen_after,
  shift_left, shift_right, to_budget, to_first_stage, to_needed, to_pump, to_stage, up,
}

with Fs, Disk, FileInfo, FileControl = FakeDisk.new()

// Opens the demo's MF-1, and leaves Overload selected, at 125 %.
const mf_1_at_125 = "mf-1\r{down}{shift_left}{left.repeat(5)}"

// Opens the file's first unit, and returns the result after these keys.
fn result_after(file: Str, keys: Str) -> Text { result_of(screen_after("\r{keys}", file)) }

// Returns the result up to the end of the allowed duration, and the most load's row.
fn headlines(screen: Frame) -> Text {
  (result, _) = result_of(screen.text()).cut_text(" Hot spot")
  "{result}; {most_load_row(screen.text())}"
}

// Returns the stages' numbers on the plot's time axis.
fn plotted_stages(screen: Frame) -> Text {
  axis = screen.text().lines().first_where(line => line.contains("h:mm")) else panic("no plot")
  axis.char_list().filter(glyph => glyph.is_digit()).map(digit => "{digit}").join("")
}

// ---- The settings

test "Enter opens a unit, with its engagements, allowed duration and loss of life" {
  screen = screen_after("alder\r")
  expect says(screen, "Alder Creek WE-20417 40 MVA") and says(screen, "Overload 140 % 56.0 MVA")
  expect says(screen, "Stage 1 fan 80 % on at 0:04:18")
  expect says(screen, "Stage 2 fan 100 % on at 0:12:52")
  expect says(screen, "Stage 3 pump 120 % on at 0:21:26")
  expect says(screen, "Allowed: 1:25:57")
  expect says(screen, "Hot spot 140.0 of 140 °C") and says(screen, "Top oil 97.2 °C")
  expect says(screen, "Life lost: 0.0041 %") and says(screen, "7.3 h of normal life")
}

test "the arrows change the chosen setting, and the result follows" {
  hotter = screen_after("\r{shift_right}{left}")
  expect says(hotter, "Ambient 44 °C") and not says(hotter, "1:25:57")
  lighter = screen_after("\r{down}{shift_left.repeat(3)}{right}")
  expect says(lighter, "Overload 111 %") and says(lighter, "Allowed: at least 24 h")
}

test "a moved stage shows its filed load and its new moment" {
  screen = screen_after("\r{to_first_stage}{shift_right}")
  expect says(screen, "Stage 1 fan (was 80) 90 % on at 0:08:35")
  expect says(screen_after("\r{to_first_stage}{shift_left}"), "70 % already on")
}

test "a change that's refused says why, until the next one" {
  blocked = "\r{to_first_stage}{shift_right.repeat(2)}"
  expect says(screen_after(blocked), "90 %") and says(screen_after(blocked), "each stage must")
  expect not says(screen_after(blocked + each(right, down)), "Not changed")
  expect says(screen_after("\r{shift_right.repeat(3)}"), "outside this setting's range")
}

test "a life budget runs from none to 1,000 hours" {
  to_none = "\r{to_budget}{right}{left}"
  expect says(screen_after(to_none), "Life budget none")
  expect not says(screen_after(to_none), "Not changed")
  expect says(screen_after(to_none + left), "outside this setting's range")
  highest = screen_after("\r{to_budget}{shift_right.repeat(100)}{right}")
  expect says(highest, "7.3 of 1000 h of life") and says(highest, "outside this setting's range")
}

test "the needed time runs from 0:15 to 24:00, and gives way to a longer climb" {
  expect says(screen_after("\r"), "Needed for 4:00")
  shortest = screen_after("\r{to_needed}{shift_left}{left.repeat(6)}")
  expect says(shortest, "Needed for 0:15 climb is 0:30") and says(shortest, "Not changed")
  expect most_load_row(shortest) == "Most load: 191 %, 76.4 MVA"
  longest = screen_after("\r{to_needed}{shift_right.repeat(8)}{right}")
  expect says(longest, "Needed for 24:00") and says(longest, "Not changed")
}

// ---- The result

test "a unit that's too hot already is allowed no time" {
  var viewer = Viewer(header + row("Elm", "1", "").replace(",140,", ",80,"))
  screen = viewer.press("\r").text()
  expect says(screen, "Allowed: no time") and says(screen, "Hot spot 81.6 of 80 °C")
}

test "the top oil's limit ends the overload if it's reached first" {
  result = result_after(pine_gap("110"), "")
  expect result.starts_with("Allowed: 2:34:41 Hot spot 135.7 of 140 °C Top oil 110.0 of 110 °C")
  expect result.ends_with(" 9.9 h of normal life")
  expect result_after(pine_gap("120"), "")
    .starts_with("Allowed: 3:04:19 Hot spot 140.0 of 140 °C Top oil 114.3 of 120 °C")
  expect result_after(pine_gap(""), "")
    .starts_with("Allowed: 3:04:19 Hot spot 140.0 of 140 °C Top oil 114.3 °C")

  too_hot = result_after(pine_gap("75"), "")
  expect too_hot.starts_with("Allowed: no time") and too_hot.contains("Top oil 77.2 of 75 °C")
}

test "a life budget ends the overload, and the plot and the figures follow" {
  lighter = "\r{down}{shift_left}{left.repeat(8)}{up}{to_budget}"
  expect says(screen_after(lighter), "Life budget none")
  expect result_of(screen_after(lighter)).starts_with("Allowed: at least 24 h")

  to_24 = shift_right.repeat(2) + right.repeat(4)
  screen = screen_after(lighter + to_24)
  expect says(screen, "Life budget 24 h") and says(screen, "allowed 4:10:30")
  expect result_of(screen).starts_with("Allowed: 4:10:30 Hot spot 136.4 of 140 °C")
  expect result_of(screen).ends_with(" 24.0 of 24 h of life")
  expect says(screen_after("\r{to_budget}{to_24}"), "Allowed: 1:25:57")
  expect says(screen_after("\r{to_budget}{right.repeat(5)}"), "Allowed: 1:16:41")
}

test "a stage is credited with the rise that it takes off" {
  file = header + mf_1
  result = result_after(file, "")
  expect result.starts_with("Allowed: 0:49:57") and result.contains("Top oil 97.4 °C")
  expect result.ends_with(" 4.6 h of normal life")
  expect result_after(file, down.repeat(2) + shift_right.repeat(3)).starts_with("Allowed: 0:35:26")
  expect result_after(file.replace("90 50", each("90", "90 58")), "")
    .starts_with("Allowed: 0:42:34")
}

test "a stage that stays off brings a warning" {
  expect not says(screen_after("\r"), "A stage stays off")
  screen = screen_after("\r{to_pump}{shift_right.repeat(3)}")
  expect says(screen, "150 % stays off") and says(screen, "A stage stays off")
}

test "a stage with a rise of its own stays off with no warning, unless that buys time" {
  file = header + mf_1
  lighter = down + shift_left.repeat(2)
  expect result_after(file, lighter).starts_with("Allowed: at least 24 h")

  held_off = result_after(file, lighter + down.repeat(first_stage + 1) + shift_right.repeat(3))
  expect held_off.starts_with("Allowed: 3:31:23") and not held_off.contains("stage")

  heavier = result_after(
    file,
    lighter
      + down.repeat(first_stage + 1)
      + shift_right.repeat(3)
      + up.repeat(first_stage + 1)
      + shift_right.repeat(2),
  )
  expect heavier.starts_with("The file's stages allow only 0:49:57 Allowed: 0:50:35")
  expect not heavier.contains("stays off")
}

test "a pump that's put off until later says that the file allows less" {
  slow_climb = "\r{down.repeat(3)}{shift_right.repeat(33)}{down.repeat(first_stage - 1)}"
  filed = result_of(screen_after(slow_climb))
  expect filed.contains("Allowed: 5:32:57") and not filed.contains("stage")

  later = result_of(screen_after(slow_climb + shift_right.repeat(2)))
  expect later.contains("Allowed: 5:50:13")
  expect later.contains("The file's stages allow only 5:32:57")

  sooner = result_of(screen_after(slow_climb + shift_left))
  expect sooner.contains("Allowed: 5:29:29") and not sooner.contains("stage")
}

test "the warning says so if the file's stages allow no time" {
  // Below nameplate, the fan's smaller exponent leaves the oil hotter before the overload.
  file = header + row("Elm", "1", "fan 70 0.6 90").replace("140", "84")
  expect result_after(file, "").starts_with("Allowed: no time")
  expect result_after(file, to_first_stage + right)
    .starts_with("The file's stages allow no time Allowed: 0:")
}

test "the file's stages are held to the budget too" {
  screen = screen_after("\r{to_pump}{shift_right.repeat(3)}{up.repeat(4)}{right.repeat(5)}")
  expect result_of(screen).starts_with("The file's stages allow only 1:16:41 Allowed: 1:29:37")
}

// ---- The most load

test "the most load shows with each study, whatever Overload is set to" {
  keys = each("", shift_left.repeat(4), shift_right.repeat(16))
  expect most_load_row(screen_after("\r{down}{keys}")) == "Most load: 124 %, 49.6 MVA"
}

test "the most load follows the budget" {
  to_24 = shift_right.repeat(2) + right.repeat(4)
  expect most_load_row(screen_after("\r{to_budget}{to_24}")) == "Most load: 122 %, 48.8 MVA"
  expect most_load_row(screen_after("\r{to_budget}{right}")) == "Most load: none"
}

test "a most load that moved stages raise has the file's beside it, with every warning whole" {
  screen = screen_after("\r{to_pump}{shift_right.repeat(3)}")
  expect most_load_row(screen)
    == "Most load: 129 %*, 51.6 MVA (file's 124 %)  * a stage is off, may run hotter"
  expect result_of(screen).contains("The file's stages allow only 1:25:57")
  expect result_of(screen).contains("A stage stays off, so it may run hotter.")
  expect not screen.contains("…")
}

test "a most load that moved stages lower has nothing beside it" {
  var viewer = Viewer(header + mf_1)
  expect most_load_row(viewer.press("\r").text()) == "Most load: 123 %, 49.2 MVA"
  moved = viewer.press(to_pump + shift_right.repeat(3)).text()
  expect most_load_row(moved) == "Most load: 119 %, 47.6 MVA"
}

test "the file's most load may be none" {
  var viewer = Viewer(header + row("Elm", "1", "fan 100 1.0 1").replace("140", "105"))
  expect most_load_row(viewer.press("\r").text()) == "Most load: none"
  moved = viewer.press(to_first_stage + shift_right).text()
  expect most_load_row(moved).contains(" MVA (file's none)  * a stage is off")
}

// ---- Stages that are out of service

test "o takes a stage out of service, and o again puts it back" {
  var viewer = Viewer(demo)
  before = viewer.press(mf_1_at_125 + to_stage(3))
  expect headlines(before) == "Allowed: 2:54:48; Most load: 123 %, 49.2 MVA"
  expect says(before.text(), "pump 120 % on at 0:27:17") and plotted_stages(before) == "123"

  screen = viewer.press("o")
  expect headlines(screen) == "Allowed: 2:05:16; Most load: 119 %, 47.6 MVA"
  expect says(screen.text(), "80 % on at 0:05:28") and says(screen.text(), "100 % on at 0:16:22")
  expect says(screen.text(), "pump 120 % out of service") and plotted_stages(screen) == "12"
  expect not result_of(screen.text()).contains("stage")
  expect viewer.press("o").runs() == before.runs()
}

test "a later stage isn't counted, and one that's out still moves between its neighbors" {
  var viewer = Viewer(demo)
  screen = viewer.press(mf_1_at_125 + out(2))
  expect headlines(screen) == "Allowed: 1:38:43; Most load: 113 %, 45.2 MVA"
  expect says(screen.text(), "pump 120 % not counted") and plotted_stages(screen) == "1"

  moved = viewer.press(shift_right + right.repeat(9))
  expect says(moved.text(), "(was 100) 119 % out of service")
    and headlines(moved) == headlines(screen)
  refused = viewer.press(right).text()
  expect says(refused, "119 % out of service") and says(refused, "each stage must")
}

test "several stages can be out, and each is put back by itself" {
  var viewer = Viewer(demo)
  screen = viewer.press(mf_1_at_125 + each(out(1) + out(3), out(3) + out(1)))
  expect says(screen.text(), "80 % out of service") and says(screen.text(), "120 % out of service")
  expect says(screen.text(), "100 % not counted") and plotted_stages(screen) == ""
  expect headlines(screen) == "Allowed: 1:22:19; Most load: 106 %, 42.4 MVA"
  expect headlines(viewer.press(out(1))) == "Allowed: 2:05:16; Most load: 119 %, 47.6 MVA"
}

test "a stage that's out doesn't run at the load before either" {
  var viewer = Viewer(demo)
  screen = viewer.press("mf-1\r{down.repeat(2)}{shift_right.repeat(2)}")
  expect says(screen.text(), "80 % already on")
  expect headlines(screen) == "Allowed: 0:35:53; Most load: 118 %, 47.2 MVA"
  expect headlines(viewer.press(out(1))) == "Allowed: 0:22:39; Most load: 102 %, 40.8 MVA"
  expect headlines(viewer.press(up.repeat(4) + shift_right)) == "Allowed: no time; Most load: none"
}

test "an outage that buys time says that the file's stages allow less" {
  var viewer = Viewer(demo)
  expect headlines(viewer.press("mf-1\r{out(3)}"))
    .starts_with("The file's stages allow only 0:49:57 Allowed: 0:50:35;")
}

test "a most load that an outage raises has the file's beside it" {
  var viewer = Viewer(header + idle_pump)
  expect most_load_row(viewer.press("\r{out(3)}").text())
    == "Most load: 129 %, 51.6 MVA (file's 124 %)"
}

test "o is refused on a four-word stage, does nothing on another setting, and is a letter in the search" {
  var viewer = Viewer(demo)
  before = viewer.press("we-20417\r{down}{shift_left}{left.repeat(5)}{up}")
  expect viewer.press("o").runs() == before.runs()

  screen = viewer.press(out(3)).text()
  expect says(
    screen,
    "Not changed: the file doesn't say how much cooling would be lost without it.",
  )
  expect says(screen, "Allowed: 3:55:07") and says(screen, "pump 120 % on at 0:27:17")
  expect says(screen_after("o"), "│ o │")
}

test "a four-word stage that isn't counted stays off, and at 80 by 24 every warning is whole" {
  var viewer = Viewer(header + maple_flats(rated_stages.trim_suffix(" 50")))
  screen = viewer.press(mf_1_at_125 + out(2))
  expect headlines(screen)
    == "The file's stages allow only 1:29:59 Allowed: 1:38:43; "
      + "Most load: 113 %*, 45.2 MVA  * a stage is off, may run hotter"
  expect result_of(screen.text()).ends_with("A stage stays off, so it may run hotter.")
  expect not screen.text().contains("…")
}

test "a stage stays out for its own row alone, until a restart, and a moved one is forgotten" {
  file = header + mf_1.repeat(2)
  back = each(escape, "/")
  var viewer = Viewer(file)
  first = viewer.press(mf_1_at_125 + out(2) + to_stage(1) + shift_right)
  expect headlines(first).starts_with("Allowed: 1:37:42;")

  _ = viewer.press(back)
  second = viewer.press("{down}\r")
  expect headlines(second).starts_with("Allowed: 2:54:48;") and plotted_stages(second) == "123"

  _ = viewer.press(back)
  again = viewer.press("{up}\r")
  expect headlines(again) == "Allowed: 1:38:43; Most load: 113 %, 45.2 MVA"
  expect says(again.text(), "Stage 1 fan 80 %") and says(again.text(), "100 % out of service")

  _ = viewer.press(out(2) + back)
  expect headlines(viewer.press("\r")).starts_with("Allowed: 2:54:48;")

  viewer = Viewer(file)
  expect headlines(viewer.press(mf_1_at_125)).starts_with("Allowed: 2:54:48;")
  expect headlines(viewer.press("/{down}\r")).starts_with("Allowed: 2:54:48;")
}

test "a unit that's opened again is still compared with the file's stages, all in service" {
  var viewer = Viewer(header + idle_pump)
  before = headlines(viewer.press("\r{out(3)}"))
  expect before.starts_with("The file's stages allow only 1:25:57") and before.contains("(file's")
  expect headlines(viewer.press("/\r")) == before
}

// ---- Fitting the window

test "both warnings show whole at 80 by 24, with every figure" {
  result = result_of(screen_after("\r{to_pump}{shift_right.repeat(3)}"))
  expect result.contains("Allowed: 1:59:45") and result.contains("h of normal life")
  expect result.contains("The file's stages allow only 1:25:57")
  expect result.contains("A stage stays off, so it may run hotter.") and not result.contains("…")
}

test "at 80 by 24, limits and a filed load with decimals are whole" {
  file = pine_gap("110.25").replace(",140,", ",137.25,").replace("180,,", "180,pump 120.25 1 90,")
  var viewer = Viewer(file)
  screen = viewer.press("\r{to_first_stage}{shift_right.repeat(3)}").text()
  expect screen.contains(" of 137.25 °C") and screen.contains(" of 110.25 °C")
  expect says(screen, "1 pump (was 120.25) 150.25 % stays off")
}

test "at 80 by 24 the key is named, with all the others" {
  var viewer = Viewer(demo)
  (keys, back) = each(("mf-1\r", "find another"), ("mf-1\t\r", "back to the table"))
  expect says(viewer.press(keys).text(), "Shift ←→ by 10 o stage out Esc {back} q quit")
}

test "eight stages scroll at 80 by 24 so that the plot keeps its rows, and fit in 27" {
  stages = List.filled_by(8, index => "fan {80 + 5 * index} 0.9 120").join(";")
  var viewer = Viewer(header + row("Elm", "1", stages))
  screen = viewer.press("\r{down.repeat(13)}").text()
  expect screen.lines()[7].contains("h:mm") and says(screen, "Stage 8 fan 115 % on at 0:19:18")
  viewer.session.resize((80, 27))
  taller = viewer.press("").text()
  expect says(taller, "Ambient 35 °C") and says(taller, "Stage 8 fan")
}

test "a wide window has room for the whole of a filed load" {
  var viewer = Viewer(header + row("Elm", "1", "pump 100.25 1.0 90"), size: (90, 24))
  screen = viewer.press("\r{to_first_stage}{right}").text()
  expect screen.contains("Stage 1 pump (was 100.25)") and says(screen, "101.25 % on at")
}

test "a narrow window still shows each value and moment" {
  var viewer = Viewer(size: (64, 24))
  screen = viewer.press("\r").text()
  expect says(screen, "35 °C") and says(screen, "120 % on at 0:21:26")
}

test "a raised most load shows in 44 columns, and in 43 gives way to a request for more" {
  var viewer = Viewer(demo, size: (44, 24))
  screen = viewer.press("we-20417\r{to_pump}{shift_right.repeat(3)}").text()
  expect most_load_row(screen).starts_with("Most load: 129 %*, 51.6 MVA (file's 124 %)")
  viewer.session.resize((43, 24))
  narrower = viewer.press("").text()
  expect says(narrower, "Enlarge the window to see the most load.") and not says(narrower, "129")
}

test "no window, however small, shows the longer duration or the higher load without the file's" {
  var viewer = Viewer()
  _ = viewer.press("\r{to_pump}{shift_right.repeat(3)}")
  for columns in 0..=80 by 4 {
    for rows in 0..=24 {
      viewer.session.resize((columns, rows))
      screen = viewer.press("").text()
      result = result_of(screen).replace(" ", "")  // The narrowest windows break a time in two.
      if screen.contains("load: 1") or screen.contains("51.6") {
        expect screen.contains("129 %*, 51.6 MVA (file's 124 %)")
      }

      if screen.contains("1:59") or result.contains("1:59") { expect result.contains("1:25:57") }
    }
  }
}

// Holds the last stage off if there's room to, which can bring both warnings.
fn expect_nothing_cut_short(unit: Unit, overload_presses: Int) {
  var trial = Trial([unit])
  trial.choose(1)  // Overload
  _ = trial.change(:much_more, overload_presses)
  trial.choose(trial.asked.setting_count() - 1)
  screen = trial.change(:much_more, presses: 4)
  expect_outcome_shown(screen, trial.asked)
  expect result_of(screen.text()).contains("A stage stays off, so it may run hotter.")
    == trial.asked.has_unrated_stage_off(trial.asked.proposal.overload)
  expect not screen.text().contains("…") and says(screen.text(), "q quit")
}

type Presses = Int where 1 <= it <= 4
type LimitDecimals = Int where 0 <= it <= 16

test "at 80 by 24, every figure and warning is whole, however many digits it has" (
  seed: u64,
  decimals: LimitDecimals,
  presses: Presses,
) {
  unit = plausible_unit(seed)
  fraction = "0.{"7".repeat(decimals)}0".to_float() else panic("it's a number")
  expect_nothing_cut_short(
    Unit {
      ..unit,
      hot_spot_limit: unit.hot_spot_limit + fraction,
      top_oil_limit: unit.top_oil_limit.map(limit => limit + fraction),
    },
    presses - 1,
  )
}

test "at 80 by 24, the loss of life of a whole day just under the highest limit is whole" {
  file = header + "Elm,1,40,90,41.7,4.5,0.8,6,250,0.8,1,\n"
  expect_nothing_cut_short(unit_in(file), 0)
  expect result_after(file, "").starts_with("Allowed: at least 24 h Hot spot 24")
}

// ---- Generated keys, against the model in asked.tests

type Step =
  | move_up
  | move_down(Rows)
  | change(Arrow, Presses)
  | toggle
  | open(Choice)
  | resize(Growth)

type Rows = Int where 1 <= it <= first_stage
type Choice = Int where 0 <= it <= 2
type Growth = Int where 0 <= it <= 20
type Steps = List<Step> where it.size <= 12

test "after any steps, the whole screen is of the unit and the settings that were asked for" (
  seed: u32,
  steps: Steps,
) {
  units = List.filled_by(3, index => plausible_unit(u64(seed) + u64(index)))
  var trial = Trial(units, size: (90, 24)), opened = 0, out_by_row = List.filled(3, Set<Size>())
  for step in steps {
    (selected, last) = (trial.asked.selected, trial.asked.setting_count() - 1)
    screen = match step {
      :move_up => trial.move(max(selected - 1, 0), up)
      :move_down(presses) => trial.move(min(selected + presses, last), down.repeat(presses))
      :change(arrow, presses) => trial.change(arrow, presses)
      :toggle => trial.toggle()
      :open(choice) => {
        out_by_row[opened] = trial.asked.out
        fresh = Asked(choice, units[choice], trial.asked.proposal)
        trial.asked = Asked { ..fresh, out: out_by_row[choice] }
        (opened, trial.is_refused) = (choice, false)
        trial.viewer.press("/\x7f{choice}\r")
      }
      :resize(growth) => {
        trial.viewer.session.resize((90 + growth, 24 + growth))
        trial.viewer.press("")
      }
    }

    expect says(screen.text(), "Not changed") == trial.is_refused
    expect_settings_shown(screen.text(), trial.asked)
    expect_outcome_shown(screen, trial.asked)
  }
}

// Few of the steps above move a stage far enough to matter. These move each stage by up to 30 %,
// and then change each part of the proposal.
test "a duration that's longer than the file's says so, and no other does" (seed: u64) {
  set_time_limit(120s)
  var trial = Trial([plausible_unit(seed)]), rng = random.new(~seed)
  for setting in reverse 0..trial.asked.setting_count() {
    trial.choose(setting)
    screen = trial.change(Arrow.either_way(edit rng), presses: rng.between(1, 3))
    expect_outcome_shown(screen, trial.asked)
  }
}

// Few generated steps take a stage out. These try each stage, move it, and then change the
// proposal.
test "with any stages out, the whole screen is of what was asked for" (seed: u64) {
  set_time_limit(120s)
  var trial = Trial([plausible_unit(seed)]), rng = random.new(~seed)
  for setting in reverse 0..trial.asked.setting_count() {
    trial.choose(setting)
    if setting >= first_stage and rng.chance(0.6) {
      toggled = trial.toggle()
      expect says(toggled.text(), "Not changed") == trial.is_refused
    }

    screen = trial.change(Arrow.either_way(edit rng), presses: 1)
    expect_outcome_shown(screen, trial.asked)
    expect not screen.text().contains("…")
  }

  trial.viewer.session.resize((90, 24))
  expect_settings_shown(trial.viewer.press("").text(), trial.asked)
}
