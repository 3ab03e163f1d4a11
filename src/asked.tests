// A plain model of a unit's study, and what the screen has to show for it. It follows the keys
// without the program's own state.
import random
import extra/tui { Frame }
import ./allowance { Allowance }
import ./cooling { Load, Percent, Stage, Stages }
import ./fleet { Entry }
import ./most_load { MostLoad }
import ./proposal { Proposal, clock }
import ./plot
import ./samples { mva_at }
import ./study { Study }
import ./unit { Unit }
import ./viewer {
  Viewer, first_stage, left, most_load_row, result_of, right, says, shift_left, shift_right,
  to_setting,
}

// What the engineer has asked for so far.
pub data Asked {
  name: Text,
  filed: Unit,
  stages: List<Stage>,
  out: Set<Size> = Set(),
  proposal: Proposal,
  selected: Int,
}

pub fn Asked.new(number: Int, filed: Unit, proposal: Proposal) -> Asked {
  Asked { name: "Elm T-{number}", filed, stages: filed.stages.list, proposal, selected: 0 }
}

// Returns none if the change has to be refused.
fn Asked.after_change(self, change: Int) -> Asked? {
  var next = self
  edit conditions = next.proposal.conditions
  match @selected {
    0 => conditions.ambient = try proposal.Ambient.of(conditions.ambient + change)
    1 => next.proposal.overload = try proposal.Overload.of(@proposal.overload + change)
    2 => conditions.load_before = try proposal.LoadBefore.of(conditions.load_before + change)
    3 => conditions.climb_minutes = try proposal.ClimbMinutes.of(conditions.climb_minutes + change)
    4 => conditions.life_budget = match (conditions.life_budget else 0) + change {
      0 => none
      hours => try proposal.LifeBudget.of(hours)
    }
    5 => conditions.needed_quarters = try proposal.Quarters.of(conditions.needed_quarters + change)
    else => {
      edit stage = next.stages[@selected - first_stage]
      stage.switching_load = try Load.of(stage.switching_load + Percent(change))
      _ = Stages.accept(next.stages) catch _ { return none }
    }
  }

  next
}

// Returns false if it has to be refused.
fn Asked.toggle(edit self, index: Size) -> Bool {
  if not @stages[index].has_own_rise { return false }
  if not @out.swap_remove(index) { @out.add(index) }
  true
}

fn Asked.first_out(self) -> Size { @out.keys().min() else @stages.size }

pub fn Asked.has_unrated_stage_off(self, overload: Int) -> Bool {
  @stages.any(stage => stage.switching_load > Load(overload) and not stage.has_own_rise)
    or @stages[@first_out()..].any(stage => not stage.has_own_rise)
}

pub fn Asked.setting_count(self) -> Size { first_stage + @stages.size }

pub fn expect_settings_shown(screen: Str, asked: Asked) {
  (proposal, rating) = (asked.proposal, asked.filed.rating_mva)
  conditions = proposal.conditions
  expect says(screen, "{asked.name} {rating} MVA")
  expect says(screen, "Ambient {conditions.ambient} °C")
  expect says(screen, "Load climbs for {conditions.climb_minutes} min")
  budget = if conditions.life_budget is some(hours) { "{hours} h" } else { "none" }
  expect says(screen, "Life budget {budget}")
  quarters = conditions.needed_quarters
  expect says(screen, "Needed for {quarters / 4}:{(quarters % 4 * 15).zero_pad(2)} ")
  expect says(screen, "climb is") == (conditions.climb_minutes > 15 * quarters)
  for (name, percent) in [
    ("Overload", Int(proposal.overload)),
    ("Load before", conditions.load_before),
  ] {
    expect says(screen, "{name} {percent} % {mva_at(rating, percent)} MVA")
  }

  for index, stage in asked.stages {
    (load, filed) = (stage.switching_load, asked.filed.stages.list[index].switching_load)
    was = if load == filed { "" } else { " (was {F64(filed)})" }
    moment = match proposal.engagement(load) {
      _ if asked.out.has(index) => "out of service"
      _ if index > asked.first_out() => "not counted"
      :already_on => "already on"
      :at(second) => "on at {clock(second)}"
      :stays_off => "stays off"
    }

    expect says(screen, "Stage {index + 1} {stage.equipment.name}{was} {F64(load)} % {moment}")
  }

  expect says(screen, "A stage stays off") == asked.has_unrated_stage_off(proposal.overload)
}

// Returns how a duration is worded, and a number that's larger for a longer one.
fn duration_of(allowed: Allowance) -> (Text, Int) {
  match allowed {
    :no_time => ("no time", -1)
    :until(second) => (clock(second), second)
    :whole_day => ("at least 24 h", 86_400)
  }
}

fn expect_most_load_shown(screen: Str, own: MostLoad, filed: MostLoad, rating: F64) {
  var expected = "Most load: none", is_marked = own.has_stage_off
  if own.percent is some(percent) {
    mva = mva_at(rating, percent)
    expected = "Most load: {percent} %{if is_marked { "*" } else { "" }}, {mva} MVA"
    if filed.percent is none { expected.add(" (file's none)") }
    if filed.percent is some(lower) and lower < percent {
      expected.add(" (file's {lower} %{if filed.has_stage_off { "*" } else { "" }})")
      if filed.has_stage_off { is_marked = true }
    }
  }

  if is_marked { expected.add("  * a stage is off, may run hotter") }
  expect most_load_row(screen) == expected
}

pub fn expect_outcome_shown(screen: Frame, asked: Asked) {
  counted = Stages.accept(asked.stages[..asked.first_out()])
  fresh = Study(Unit { ..asked.filed, stages: counted }, asked.proposal)
  (text, allowed, hours) = (screen.text(), fresh.outcome.allowance, fresh.outcome.hours_of_life)
  result = result_of(text)
  (duration, length) = duration_of(allowed)
  as_filed = Study(asked.filed, asked.proposal)
  has_stage_off =
    fresh.most_load.percent is some(overload) and asked.has_unrated_stage_off(overload)
  most = MostLoad { ..fresh.most_load, has_stage_off }
  expect_most_load_shown(text, most, as_filed.most_load, asked.filed.rating_mva)
  (filed, filed_length) = duration_of(as_filed.outcome.allowance)
  expect result.contains("The file's stages") == (length > filed_length)
  if length > filed_length {
    only = if filed_length < 0 { "" } else { "only " }
    expect result.contains("The file's stages allow {only}{filed}")
  }

  (rises, air) =
    (fresh.outcome.curve.rises[allowed.seconds()], F64(asked.proposal.conditions.ambient))
  hot_spot = air + (rises.top_oil + rises.hot_spot)
  expect says(result, "Allowed: {duration}")
  expect says(result, "Hot spot {hot_spot.to_fixed(1)} of {asked.filed.hot_spot_limit} °C")
  oil_limit = if asked.filed.top_oil_limit is some(limit) { "of {limit} " } else { "" }
  expect says(result, "Top oil {(air + rises.top_oil).to_fixed(1)} {oil_limit}°C")
  expect says(result, "Life lost: {(hours / 1800.0).to_fixed(4)} %")
  expect says(result, match asked.proposal.conditions.life_budget {
    none => " {hours.to_fixed(1)} h of normal life"
    some(budget) => " {hours.to_fixed(1)} of {budget} h of life"
  })

  // The plot fills the rows between the name and the most load, and has at least 8.
  end = text.lines().find_where(line => line.contains("Most load")) else panic("no most load")
  expect end - 1 >= 8 and text.lines()[end + 1].contains("Proposal")
  var plotted = Frame.new((screen.columns, end - 1))
  plot.draw(edit plotted, fresh)
  expect screen.runs()[1..end] == plotted.runs()[..]
}

pub table Arrow | keys: Str   | change: Int {
  less          | left        | -1
  more          | right       | 1
  much_less     | shift_left  | -10
  much_more     | shift_right | 10
}

pub fn Arrow.either_way(edit rng: random.Rng) -> Arrow {
  if rng.chance(0.5) { :much_less } else { :much_more }
}

// A viewer with a unit open. Each method presses keys, and makes the same change in the model.
pub data Trial { viewer: Viewer, asked: Asked, is_refused: Bool = false }

// The units are named Elm T-0, Elm T-1 and so on, and the first is opened.
pub fn Trial.new(units: [Unit], size: (Int, Int) = (80, 24)) -> Trial {
  entries = List.filled_by(units.size, index => Entry {
    line: index + 2,
    station: "Elm",
    serial: "T-{index}",
    reading: :accepted(units[index]),
  })

  var viewer = Viewer.of_entries(entries, size)
  _ = viewer.press("\r")
  Trial { viewer, asked: Asked(0, units[0], Proposal {}) }
}

// `keys` are what leads to that position.
pub fn Trial.move(edit self, position: Int, keys: Str) -> Frame {
  if position != @asked.selected { @is_refused = false }
  @asked.selected = position
  @viewer.press(keys)
}

pub fn Trial.choose(edit self, position: Int) { _ = @move(position, to_setting(position)) }

pub fn Trial.change(edit self, arrow: Arrow, presses: Int) -> Frame {
  for _ in 0..presses {
    changed = @asked.after_change(arrow.change)
    @is_refused = changed is none
    if changed is some(next) { @asked = copy next }
  }

  @viewer.press(arrow.keys.repeat(presses))
}

pub fn Trial.toggle(edit self) -> Frame {
  if Size.of(@asked.selected - first_stage) is some(index) {
    @is_refused = not @asked.toggle(index)
  }

  @viewer.press("o")
}
