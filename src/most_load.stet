// The most load that a unit can carry for the needed time.
import ./allowance { Allowance, Cause }
import ./ceiling
import ./curve { Curve }
import ./outage { Outage }
import ./proposal { Conditions, Overload }
import ./study { Outcome }
import ./unit { Unit }

pub data MostLoad {
  percent: Overload?,   // none if even 100 % falls short
  limited_by: Cause?,   // what ends the first percent that falls short, or none at 300 %
  has_stage_off: Bool,  // a stage with no rise of its own stays off at `percent`
}

// The highest percent that's allowed the needed time, for claims. The search starts at 100, so
// "none" counts as 99: no percent passed, the next is 100, and it's lower than any other.
pub spec fn MostLoad.last_passed(self) -> Int { @percent else 99 }

// This covers the needed time, and the whole of the climb.
spec fn is_enough(allowed: Allowance, conditions: Conditions) -> Bool {
  allowed.seconds() >= 900 * conditions.needed_quarters
    and allowed.seconds() >= 60 * conditions.climb_minutes
}

// Tries every percent in turn. One that falls short can lie below one that doesn't, since a heavier
// load starts more stages, and sooner.
pub fn find(unit: Unit, conditions: Conditions, outage: Outage = Outage()) -> MostLoad {
  spec most = result.last_passed()

  // Every percent up to it is allowed long enough, unless the quick bound is wrong.
  claim every overload in 100..=most {
    ceiling.clears(unit.working(outage), conditions.at(overload), conditions.needed_seconds())
      or is_enough(Outcome.new(unit.working(outage), conditions.at(overload)).allowance, conditions)
  }

  // The next, if there is one, isn't.
  claim most == 300
    or not is_enough(
      Outcome.new(unit.working(outage), conditions.at(most + 1)).allowance,
      conditions,
    )
  claim (result.limited_by is none) == (most == 300)

  working = unit.working(outage)
  for overload in 100..=300 {
    if ceiling.clears(working, conditions.at(overload), conditions.needed_seconds()) { continue }
    cause = shortfall(working, conditions, overload) else continue
    return MostLoad(unit, conditions, outage, Overload.of(overload - 1), cause)
  }

  MostLoad(unit, conditions, outage, 300, none)
}

fn MostLoad.new(
  unit: Unit,
  conditions: Conditions,
  outage: Outage,
  percent: Overload?,
  limited_by: Cause?,
) -> MostLoad {
  has_stage_off =
    percent is some(overload) and unit.leaves_unrated_stage_off(conditions.at(overload), outage)
  MostLoad { percent, limited_by, has_stage_off }
}

// Returns what ends this load before the needed time, if anything does.
fn shortfall(unit: Unit, conditions: Conditions, overload: Overload) -> Cause? {
  claim (result is none)
    == is_enough(Outcome.new(unit, conditions.at(overload)).allowance, conditions)

  curve = Curve(unit, conditions.at(overload))
  allowed = allowance.find(curve, conditions.ambient, unit, conditions.life_budget)
  if allowed.seconds() >= conditions.needed_seconds() { return none }
  allowed.cause(curve, conditions.ambient, unit)
}

pub fn MostLoad.percent_text(self, mark: Str = "*") -> Text {
  percent = @percent else return "none"
  if @has_stage_off { "{percent} %{mark}" } else { "{percent} %" }
}

// "None" is lower than any percent.
fn MostLoad.is_higher_than(self, other: MostLoad) -> Bool {
  @percent is some(own) and not (other.percent is some(others) and others >= own)
}

// A most load as it's reported. `lower_as_filed` is the one with the file's own stages, all in
// service, if that's lower.
pub data Rated { most: MostLoad, lower_as_filed: MostLoad? }

// It has this most load, and it has the file's exactly when that's lower.
pub spec fn Rated.reports(self, most: MostLoad, filed: MostLoad) -> Bool {
  @most == most
    and @lower_as_filed == if most.last_passed() > filed.last_passed() { some(filed) } else { none }
}

pub fn Rated.new(most: MostLoad, filed: MostLoad) -> Rated {
  claim result.reports(most, filed)

  Rated { most, lower_as_filed: if most.is_higher_than(filed) { filed } else { none } }
}

// Whether either most load is marked, so that a screen has to explain the mark.
pub fn Rated.has_mark(self) -> Bool {
  @most.has_stage_off or @lower_as_filed?.has_stage_off == true
}
