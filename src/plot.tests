import ./overload { Overload }
import ./samples { three_stages, unit_with }
import ./unit { Unit }

fn drawn(study: Study, size: (Int, Int) = (80, 13)) -> Text {
  var frame = Frame.new(size)
  draw(edit frame, study)
  frame.text()
}

fn sample(overload: Overload) -> Study { Study(unit_with(three_stages), overload) }

test "the sample's plot has both curves, the limit, each stage and the allowed duration" {
  expect drawn(sample(Overload {})).lines().map(line => line.trim_end()) == [
    "Rise K  ⠒⠒ hot spot  ⠒⠒ top oil  ⠂⠂ limit  ┊ stage on                      °C",
    "     │  ┊    ┊   ┊                                   ┃                   │",
    " 120 ┤  ┊    ┊   ┊                                   ┃               ⢀⣀⣀⣀├ 155",
    "     │⠂⠂⠂⠂⠂⠂⠂⠂⠂⠂⠂⠂⠂⠂⠂⠂⠂⠂⠂⠂⠂⠂⠂⠂⠂⠂⠂⠂⠂⠂⠂⠂⠂⠂⠂⣂⣂⣂⣂⣂⣂⡦⠦⠦⠦⠦⠦┃⠒⠒⠒⠒⠒⠒⠒⠋⠋⠋⠋⠋⠋⠋⠋⠋⠂⠂⠂│",
    "  90 ┤  ┊    ┊   ┊       ⢀⣀⣀⣠⠤⠤⠤⠖⠒⠒⠒⠋⠉⠉⠉⠉⠁           ┃                   ├ 125",
    "     │  ┊    ┊   ┊ ⢀⣀⡤⠴⠚⠉⠉                           ┃          ⢀⣀⣀⣀⣀⣀⣀⣀⣀│",
    "  60 ┤  ┊   ⣀⣀⣠⠤⠴⠒⠋⠉                  ⣀⣀⣀⣀⣀⣠⠤⠤⠤⠤⠤⠴⠒⠒⠒┃⠒⠒⠚⠉⠉⠉⠉⠉⠉⠉⠉        ├ 95",
    "     │⠒⠒⠒⠚⠉⠉⠁┊   ┊   ⣀⣀⣀⣀⡤⠤⠤⠤⠖⠒⠒⠒⠚⠉⠉⠉⠉⠁              ┃                   │",
    "  30 ┤⠒⠒⠒⠒⠒⠒⠒⠒⠒⠋⠉⠉⠉⠉⠉⠁                               ┃                   ├ 65",
    "     │  ┊    ┊   ┊                                   ┃                   │",
    "   0 ┤  ┊    ┊   ┊                   allowed 1:25:57 ┃                   ├ 35",
    "     └┬─1────2┬──3────┬───────┬────────┬───────┬───────┬────────┬───────┬┘ h:mm",
    "     0:00    0:15    0:30    0:45     1:00    1:15    1:30     1:45    2:00",
  ]
}

test "a hotter day lowers the limit and moves the mark" {
  plot = drawn(sample(Overload { ambient: 50 }))
  expect plot.contains("  96 ┤⡀⡀")  // The limit is now a rise of 90, at the bottom of this row.
  expect plot.contains("├ 146") and plot.contains("allowed 0:47:05")
}

test "there's no mark if the limit is never reached, and no number for a stage that stays off" {
  plot = drawn(sample(Overload { level: 110 }))
  expect plot.contains("24:00") and plot.contains("└12─") and not plot.contains("allowed")
}

test "stages that engage together are all numbered" {
  expect drawn(sample(Overload { ramp_minutes: 0 })).contains("└123─")
}

test "the plot reaches a stage that engages after the limit" {
  study = Study(unit_with("pump 300 1.0 90"), Overload { level: 300, ramp_minutes: 600 })
  expect study.outcome.allowance.seconds() < 5 * 3600 and span(study) == 12 * 3600
}

test "a window that's too small says so" {
  expect drawn(sample(Overload {}), each((80, 5), (32, 13))).contains("Enlarge the window")
}

test "any accepted unit can be drawn at any size" (
  unit: Unit,
  overload: Overload,
  columns: u8,
  rows: u8,
) {
  plot = drawn(Study(unit, overload), (columns, rows))
  expect plot.contains("h:mm") == (columns >= 33 and rows >= 6)
}
