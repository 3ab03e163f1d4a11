// One unit under one proposed overload, with the outcome kept up to date as settings change.
import ./allowance { Allowance }
import ./cooling { Load, Percent, Stage }
import ./curve { Curve }
import ./most_load { MostLoad, Rated }
import ./outage { Outage }
import ./proposal { Ambient, Overload, LifeBudget, LoadBefore, Proposal, Quarters, ClimbMinutes }
import ./unit { Unit }

pub data Outcome { curve: Curve, allowance: Allowance, hours_of_life: F64 }

pub fn Outcome.new(unit: Unit, proposal: Proposal) -> Outcome {
  spec ambient = proposal.conditions.ambient
  spec budget = proposal.conditions.life_budget

  // The allowed duration ends just short of this unit's own limits or the proposed budget, at the
  // proposed ambient temperature.
  claim result.allowance.is_exact(result.curve, ambient, unit, budget)

  // The life that it costs is within that budget.
  claim if budget is some(hours) { result.hours_of_life <= F64(hours) }

  // The curve is this unit's under this overload, and the aging is counted to the allowed duration.
  claim identical(result.curve, Curve(unit, proposal))
  claim result.allowance == allowance.find(result.curve, ambient, unit, budget)
  claim identical(
    result.hours_of_life,
    allowance.hours_of_life(result.curve, ambient, result.allowance.seconds()),
  )

  (curve, conditions) = (Curve(unit, proposal), proposal.conditions)
  allowed = allowance.find(curve, conditions.ambient, unit, conditions.life_budget)
  hours_of_life = allowance.hours_of_life(curve, conditions.ambient, allowed.seconds())
  Outcome { curve, allowance: allowed, hours_of_life }
}

pub type Setting =
  | ambient
  | overload
  | load_before
  | climb
  | life_budget
  | needed
  | switching_load(Size)

pub type Refusal = out_of_range | out_of_order | no_own_rise

// What a unit comes to with the file's own stages, all in service.
data AsFiled { allowance: Allowance, most_load: MostLoad }

spec fn AsFiled.is_of(self, filed: Unit, proposal: Proposal) -> Bool {
  @allowance == Outcome.new(filed, proposal).allowance
    and @most_load == most_load.find(filed, proposal.conditions)
}

pub type Study {
  pub readonly unit: Unit,   // with every stage, in service or not
  pub readonly filed: Unit,  // as the fleet file has it, with no switching point moved
  pub readonly outage: Outage,
  pub readonly proposal: Proposal,
  pub readonly outcome: Frozen<Outcome>,
  pub readonly most_load: MostLoad,
  as_filed: AsFiled,
}
  // No result is ever left over from earlier settings.
  claim identical(@outcome.value, Outcome.new(@unit.working(@outage), @proposal))
  claim @most_load == most_load.find(@unit, @proposal.conditions, @outage)
  claim @as_filed.is_of(@filed, @proposal)

pub fn Study.new(unit: Unit, proposal: Proposal, outage: Outage = Outage()) -> Study {
  claim identical(result.unit, unit) and result.proposal == proposal
  claim identical(result.filed, unit) and result.outage == outage

  work_out(unit, filed: unit, outage: outage, proposal: proposal, known: none)
}

// The file's figures depend on the proposal alone, so they're kept unless that changes.
fn Study.rework(edit self, unit: Unit, outage: Outage, proposal: Proposal) {
  known = if proposal == @proposal { some(@as_filed) } else { none }
  self = work_out(unit, @filed, outage, proposal, known)
}

// Every study's figures come from here. `known` has the file's, if they needn't be worked out.
fn work_out(unit: Unit, filed: Unit, outage: Outage, proposal: Proposal, known: AsFiled?) -> Study {
  proved require if known is some(figures) { figures.is_of(filed, proposal) }

  outcome = Frozen.of(Outcome(unit.working(outage), proposal))
  most = most_load.find(unit, proposal.conditions, outage)
  as_filed = if known is some(figures) {
    figures
  } else if unit == filed and outage.is_empty() {
    proof equal_units_are_identical(unit, filed)
    AsFiled { allowance: outcome.allowance, most_load: most }
  } else {
    AsFiled {
      allowance: Outcome(filed, proposal).allowance,
      most_load: most_load.find(filed, proposal.conditions),
    }
  }

  Study { unit, filed: copy filed, outage, proposal, outcome, most_load: most, as_filed }
}

// Returns what the file's own stages, all in service, allow at this proposal, if that's shorter.
pub fn Study.shorter_as_filed(self) -> Allowance? {
  spec shown = @outcome.allowance
  spec filed = Outcome.new(@filed, @proposal).allowance

  // Not one second is gained unannounced.
  claim if shown.seconds() > filed.seconds() { result == filed }

  // Nor is any time at all, where the file allows none. Otherwise there's no warning.
  claim if shown.seconds() <= filed.seconds() {
    result == if filed is :no_time and shown == :until(0) { some(filed) } else { none }
  }

  if @outcome.allowance.is_longer_than(@as_filed.allowance) { @as_filed.allowance } else { none }
}

pub fn Study.rated(self) -> Rated {
  claim result.reports(@most_load, most_load.find(@filed, @proposal.conditions))

  Rated(@most_load, @as_filed.most_load)
}

pub fn Study.settings(self) -> List<Setting> {
  var settings: List<Setting> = [:ambient, :overload, :load_before, :climb, :life_budget, :needed]
  for index in 0..@unit.stages.list.size { settings.push(:switching_load(index)) }
  settings
}

// A setting's value, in hundredths of its own unit. No budget is the step below 1 hour.
spec fn Study.hundredths(self, setting: Setting) -> Int {
  match setting {
    :ambient => 100 * @proposal.conditions.ambient
    :overload => 100 * @proposal.overload
    :load_before => 100 * @proposal.conditions.load_before
    :climb => 100 * @proposal.conditions.climb_minutes
    :life_budget => 100 * (@proposal.conditions.life_budget else 0)
    :needed => 100 * @proposal.conditions.needed_quarters
    :switching_load(index) => @unit.stages.list.get(index)?.switching_load.units else 0
  }
}

// Why the setting can't take this value, if it can't. The ranges are the ones in README.md.
spec fn Study.refusal_of(self, setting: Setting, hundredths: Int) -> Refusal? {
  (low, high) = match setting {
    :ambient => (-60, 60)
    :overload => (100, 300)
    :load_before => (0, 100)
    :climb => (0, 720)
    :life_budget => (0, 1000)
    :needed => (1, 96)
    :switching_load(_) => (0, 300)
  }

  if not 100 * low <= hundredths <= 100 * high { return :out_of_range }
  :switching_load(moved) = setting else return none
  is_in_order = every index, stage in @unit.stages.list {
    (index >= moved or stage.switching_load.units < hundredths)
      and (index <= moved or stage.switching_load.units > hundredths)
  }

  if is_in_order { none } else { :out_of_order }
}

spec fn differ_only_in_switching_loads(a: Unit, b: Unit) -> Bool {
  identical(a, Unit { ..b, stages: a.stages })
    and a.stages.list.size == b.stages.list.size
    and every index, stage in a.stages.list {
      identical(stage, Stage { ..b.stages.list[index], switching_load: stage.switching_load })
    }
}

// `change` is in the setting's own unit: degrees, percentage points, minutes, hours or quarter
// hours.
pub fn Study.adjust(edit self, setting: Setting, change: i8) {
  spec wanted = (old self).hundredths(setting) + 100 * change

  // A change is refused only for cause, and says which.
  claim match (old self).refusal_of(setting, wanted) {
    none => succeeds
    some(:out_of_range) => fails :out_of_range
    some(:out_of_order) => fails :out_of_order
    some(:no_own_rise) => false
  }

  // It's made in full or not at all, and it changes nothing else.
  claim if succeeds { @hundredths(setting) == wanted }
  claim every other: Setting {
    other == setting or @hundredths(other) == (old self).hundredths(other)
  }

  claim differ_only_in_switching_loads(@unit, old @unit) and identical(@filed, old @filed)
  claim @outage == old @outage
  claim if fails { identical(self, old self) }

  var unit = copy @unit
  var overload = copy @proposal.overload, conditions = copy @proposal.conditions
  match setting {
    :ambient =>
      conditions.ambient = Ambient.of(conditions.ambient + change) else fail Refusal.out_of_range
    :overload => overload = Overload.of(overload + change) else fail Refusal.out_of_range
    :load_before => conditions.load_before =
      LoadBefore.of(conditions.load_before + change) else fail Refusal.out_of_range
    :climb => conditions.climb_minutes =
      ClimbMinutes.of(conditions.climb_minutes + change) else fail Refusal.out_of_range
    :life_budget => {
      hours = (conditions.life_budget else 0) + change  // None is the step below 1 hour.
      if hours != 0 and LifeBudget.of(hours) is none { fail Refusal.out_of_range }
      conditions.life_budget = LifeBudget.of(hours)
    }
    :needed => conditions.needed_quarters =
      Quarters.of(conditions.needed_quarters + change) else fail Refusal.out_of_range
    :switching_load(index) => {
      load = Load.of(unit.stages.list[index].switching_load + Percent(change))
        else fail Refusal.out_of_range
      if not unit.stages.move(index, load) { fail Refusal.out_of_order }
    }
  }

  @rework(unit, @outage, conditions.at(overload))
}

// Takes the stage out of service, or puts it back if it's out.
pub fn Study.toggle_service(edit self, index: Size) {
  require index < @unit.stages.list.size

  // Only a four-word stage is refused, and then nothing changes.
  claim succeeds == (old @unit).stages.list[index].has_own_rise
  claim if fails { identical(self, old self) }

  // Otherwise it changes that stage's service, and no setting.
  claim if succeeds { @outage.has(index) != (old @outage).has(index) }
  claim every other: Size {
    other == index or @outage.has(other) == (old @outage).has(other)
  }

  claim identical(@unit, old @unit) and identical(@filed, old @filed) and @proposal == old @proposal

  if not @unit.stages.list[index].has_own_rise { fail Refusal.no_own_rise }
  var outage = copy @outage
  outage.toggle(index)
  @rework(@unit, outage, @proposal)
}

// With every stage back, a study has the figures of one that never had any out.
pub proof fn outages_leave_no_trace(study: Study) {
  require study.outage.is_empty()

  claim identical(study.outcome.value, Outcome.new(study.unit, study.proposal))
  claim study.most_load == most_load.find(study.unit, study.proposal.conditions)
}

// None of a unit's floats can be zero, which would be equal to its negative.
proof fn equal_units_are_identical(a: Unit, b: Unit) {
  require a == b
  claim identical(a, b)
}
