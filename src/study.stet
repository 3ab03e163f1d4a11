// One unit under one proposed overload, with the outcome kept up to date as settings change.
import ./allowance { Allowance }
import ./cooling { Load, Percent, Stage }
import ./curve { Curve }
import ./most_load { MostLoad }
import ./outage { Outage }
import ./overload {
  Ambient, Level, LifeBudget, LoadBefore, Overload, Quarters, RampMinutes, horizon,
}
import ./unit { Unit }

pub data Outcome { curve: Curve, allowance: Allowance, hours_of_life: F64 }

pub fn Outcome.new(unit: Unit, overload: Overload) -> Outcome {
  // The allowed duration is judged by this unit's own limits, at the proposed ambient temperature.
  claim every second in 0..=horizon {
    result.curve.rises[second].hot_spot_celsius(overload.ambient) < unit.hot_spot_limit
      or result.allowance.seconds() <= second
  }

  claim if unit.top_oil_limit is some(limit) {
    every second in 0..=horizon {
      result.curve.rises[second].top_oil_celsius(overload.ambient) < limit
        or result.allowance.seconds() <= second
    }
  }

  // The life that it costs is within the proposed budget.
  claim overload.life_budget == 0 or result.hours_of_life <= F64(overload.life_budget)

  // It stops just short of one of those same limits or that budget, and not of some lower one.
  claim result.allowance.is_exact(result.curve, overload.ambient, unit, overload.life_budget)

  // The curve is this unit's under this overload, and the aging is counted to the allowed duration.
  claim identical(result.curve, Curve(unit, overload))
  claim result.allowance
    == allowance.find(result.curve, overload.ambient, unit, overload.life_budget)
  claim identical(
    result.hours_of_life,
    allowance.hours_of_life(result.curve, overload.ambient, result.allowance.seconds()),
  )

  curve = Curve(unit, overload)
  allowed = allowance.find(curve, overload.ambient, unit, overload.life_budget)
  hours_of_life = allowance.hours_of_life(curve, overload.ambient, allowed.seconds())
  Outcome { curve, allowance: allowed, hours_of_life }
}

pub type Setting =
  | ambient
  | level
  | load_before
  | ramp
  | life_budget
  | needed
  | switching_load(Size)

pub type Refusal = out_of_range | out_of_order | no_own_rise

pub type Study {
  pub readonly unit: Unit,   // with every stage, in service or not
  pub readonly filed: Unit,  // as the fleet file has it, with no switching point moved
  pub readonly outage: Outage,
  pub readonly overload: Overload,
  pub readonly outcome: Frozen<Outcome>,
  pub readonly most_load: MostLoad,
  filed_allowance: Allowance,
  filed_most_load: MostLoad,
}
  // No result is ever left over from earlier settings.
  claim identical(@outcome.value, Outcome.new(@unit.working(@outage), @overload))
  claim @filed_allowance == Outcome.new(@filed, @overload).allowance
  claim @most_load == most_load.find(@unit, @overload.conditions(), @outage)
  claim @filed_most_load == most_load.find(@filed, @overload.conditions())

pub fn Study.new(take unit: Unit, overload: Overload, outage: Outage = Outage()) -> Study {
  claim identical(result.unit, old unit) and result.overload == overload
  claim identical(result.filed, old unit) and result.outage == outage

  outcome = Frozen.of(Outcome(unit.working(outage), overload))
  most = most_load.find(unit, overload.conditions(), outage)
  (filed_allowance, filed_most_load) = if outage.is_empty() {
    (outcome.allowance, most)
  } else {
    (Outcome(unit, overload).allowance, most_load.find(unit, overload.conditions()))
  }

  Study {
    unit,
    filed: unit,
    outage,
    overload,
    outcome,
    most_load: most,
    filed_allowance,
    filed_most_load,
  }
}

// Returns what the file's own stages, all in service, allow at this proposal, if that's shorter.
pub fn Study.shorter_as_filed(self) -> Allowance? {
  spec shown = @outcome.allowance
  spec filed = Outcome.new(@filed, @overload).allowance

  // Not one second is gained unannounced.
  claim if shown.seconds() > filed.seconds() { result == filed }

  // Nor is any time at all, where the file allows none. Otherwise there's no warning.
  claim if shown.seconds() <= filed.seconds() {
    result == if filed is :no_time and shown == :until(0) { some(filed) } else { none }
  }

  if @outcome.allowance.is_longer_than(@filed_allowance) { @filed_allowance } else { none }
}

// Returns the most load with the file's own stages, all in service, if that's lower.
pub fn Study.lower_as_filed(self) -> MostLoad? {
  spec filed = most_load.find(@filed, @overload.conditions())
  claim result
    == if (@most_load.percent else 99) > (filed.percent else 99) { some(filed) } else { none }

  if @most_load.is_higher_than(@filed_most_load) { @filed_most_load } else { none }
}

pub fn Study.settings(self) -> List<Setting> {
  var settings: List<Setting> = [:ambient, :level, :load_before, :ramp, :life_budget, :needed]
  for index in 0..@unit.stages.list.size { settings.push(:switching_load(index)) }
  settings
}

// A setting's value, in hundredths of its own unit.
spec fn Study.hundredths(self, setting: Setting) -> Int {
  match setting {
    :ambient => 100 * @overload.ambient
    :level => 100 * @overload.level
    :load_before => 100 * @overload.load_before
    :ramp => 100 * @overload.ramp_minutes
    :life_budget => 100 * @overload.life_budget
    :needed => 100 * @overload.needed_quarters
    :switching_load(index) => @unit.stages.list.get(index)?.switching_load.units else 0
  }
}

// Why the setting can't take this value, if it can't. The ranges are the ones in README.md.
spec fn Study.refusal_of(self, setting: Setting, hundredths: Int) -> Refusal? {
  (low, high) = match setting {
    :ambient => (-60, 60)
    :level => (100, 300)
    :load_before => (0, 100)
    :ramp => (0, 720)
    :life_budget => (0, 1000)
    :needed => (1, 96)
    :switching_load(_) => (0, 300)
  }

  if not 100 * low <= hundredths <= 100 * high { return :out_of_range }
  :switching_load(moved) = setting else return none
  is_in_order = every index, stage in @unit.stages.list {
    (index >= moved or stage.switching_load.units < hundredths)
      and (index <= moved or stage.switching_load.units > hundredths)
  }

  if is_in_order { none } else { :out_of_order }
}

spec fn differ_only_in_switching_loads(a: Unit, b: Unit) -> Bool {
  identical(a, Unit { ..b, stages: a.stages })
    and a.stages.list.size == b.stages.list.size
    and every index, stage in a.stages.list {
      identical(stage, Stage { ..b.stages.list[index], switching_load: stage.switching_load })
    }
}

// `change` is in the setting's own unit: degrees, percentage points, minutes, hours or quarter
// hours.
pub fn Study.adjust(edit self, setting: Setting, change: i8) {
  spec wanted = (old self).hundredths(setting) + 100 * change

  // A change is refused only for cause, and says which.
  claim match (old self).refusal_of(setting, wanted) {
    none => succeeds
    some(:out_of_range) => fails :out_of_range
    some(:out_of_order) => fails :out_of_order
    some(:no_own_rise) => false
  }

  // It's made in full or not at all, and it changes nothing else.
  claim if succeeds { @hundredths(setting) == wanted }
  claim every other: Setting {
    other == setting or @hundredths(other) == (old self).hundredths(other)
  }

  claim differ_only_in_switching_loads(@unit, old @unit) and identical(@filed, old @filed)
  claim @outage == old @outage
  claim if fails { identical(self, old self) }

  var unit = @unit, overload = copy @overload
  match setting {
    :ambient =>
      overload.ambient = Ambient.of(overload.ambient + change) else fail Refusal.out_of_range
    :level => overload.level = Level.of(overload.level + change) else fail Refusal.out_of_range
    :load_before => overload.load_before =
      LoadBefore.of(overload.load_before + change) else fail Refusal.out_of_range
    :ramp => overload.ramp_minutes =
      RampMinutes.of(overload.ramp_minutes + change) else fail Refusal.out_of_range
    :life_budget => overload.life_budget =
      LifeBudget.of(overload.life_budget + change) else fail Refusal.out_of_range
    :needed => overload.needed_quarters =
      Quarters.of(overload.needed_quarters + change) else fail Refusal.out_of_range
    :switching_load(index) => {
      load = Load.of(unit.stages.list[index].switching_load + Percent(change))
        else fail Refusal.out_of_range
      if not unit.stages.move(index, load) { fail Refusal.out_of_order }
    }
  }

  outcome = Frozen.of(Outcome(unit.working(@outage), overload))
  most = most_load.find(unit, overload.conditions(), @outage)

  // The file's stages need working out only when the proposal changes while one is moved or out.
  (filed_allowance, filed_most_load) = if overload == @overload {
    (@filed_allowance, @filed_most_load)
  } else if unit == @filed and @outage.is_empty() {
    proof equal_units_are_identical(unit, @filed)
    (outcome.allowance, most)
  } else {
    (Outcome(@filed, overload).allowance, most_load.find(@filed, overload.conditions()))
  }

  self = Study {
    unit,
    filed: @filed,
    outage: @outage,
    overload,
    outcome,
    most_load: most,
    filed_allowance,
    filed_most_load,
  }
}

// Takes the stage out of service, or puts it back if it's out.
pub fn Study.toggle_service(edit self, index: Size) {
  require index < @unit.stages.list.size

  // Only a four-word stage is refused, and then nothing changes.
  claim succeeds == (old @unit).stages.list[index].has_own_rise
  claim if fails { identical(self, old self) }

  // Otherwise it changes that stage's service, and no setting.
  claim if succeeds { @outage.has(index) != (old @outage).has(index) }
  claim every other: Size {
    other == index or @outage.has(other) == (old @outage).has(other)
  }

  claim identical(@unit, old @unit) and identical(@filed, old @filed) and @overload == old @overload

  if not @unit.stages.list[index].has_own_rise { fail Refusal.no_own_rise }
  @outage.toggle(index)
  @outcome = Frozen.of(Outcome(@unit.working(@outage), @overload))
  @most_load = most_load.find(@unit, @overload.conditions(), @outage)
}

// With every stage back, a study has the figures of one that never had any out.
pub proof fn outages_leave_no_trace(study: Study) {
  require study.outage.is_empty()

  claim identical(study.outcome.value, Outcome.new(study.unit, study.overload))
  claim study.most_load == most_load.find(study.unit, study.overload.conditions())
}

// None of a unit's floats can be zero, which would be equal to its negative.
proof fn equal_units_are_identical(a: Unit, b: Unit) {
  require a == b
  claim identical(a, b)
}
