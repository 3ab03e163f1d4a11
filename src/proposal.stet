// A proposed overload: how the load climbs, and when that switches each stage on.
import ./cooling { Load }

// Time is counted in whole seconds from when the load starts to climb, for one day.
pub const horizon = 24 * 3600
pub type Second = Int where 0 <= it <= horizon

pub fn clock(second: Second) -> Text {
  "{second / 3600}:{(second / 60 % 60).zero_pad(2)}:{(second % 60).zero_pad(2)}"
}

pub fn short_clock(minutes: Int) -> Text { "{minutes / 60}:{(minutes % 60).zero_pad(2)}" }

pub type Ambient = Int where -60 <= it <= 60    // °C
pub type LoadBefore = Int where 0 <= it <= 100  // percent of nameplate
pub type Overload = Int where 100 <= it <= 300  // percent of nameplate
pub type ClimbMinutes = Int where 0 <= it <= 720
pub type LifeBudget = Int where 1 <= it <= 1000  // hours of normal life
pub type Quarters = Int where 1 <= it <= 96      // quarters of an hour

// The load has long been steady at `load_before`. It climbs in a straight line to `overload`, and
// stays there.
pub data Proposal { overload: Overload = 140, conditions: Conditions = Conditions {} }

// What a unit's most load depends on, which is all of a proposal but its overload.
pub data Conditions {
  ambient: Ambient = 35,
  load_before: LoadBefore = 70,
  climb_minutes: ClimbMinutes = 30,
  life_budget: LifeBudget? = none,
  needed_quarters: Quarters = 16,
}

pub fn Conditions.at(self, overload: Overload) -> Proposal {
  claim result.overload == overload and result.conditions == self

  Proposal { overload, conditions: self }
}

// This is the setting, whatever the climb.
pub fn Conditions.needed_minutes(self) -> Int { 15 * @needed_quarters }

// A longer climb is needed instead, so that no load is rated without being reached.
fn Conditions.longer_climb(self) -> ClimbMinutes? {
  if @climb_minutes > @needed_minutes() { @climb_minutes } else { none }
}

pub fn Conditions.needed_seconds(self) -> Second { 60 * (@longer_climb() else @needed_minutes()) }

// What the screens put beside the needed time, if the climb is needed instead.
pub fn Conditions.climb_remark(self) -> Text? { "climb is {short_clock(try @longer_climb())}" }

pub type Engagement = already_on | at(Second) | stays_off

pub spec fn Engagement.is_running_at(self, second: Int) -> Bool {
  match self {
    :already_on => true
    :at(moment) => second >= moment
    :stays_off => false
  }
}

pub fn Proposal.climb_seconds(self) -> Second { @conditions.climb_minutes * 60 }

// Returns the load as a multiple of the nameplate rating.
pub fn Proposal.load_at(self, second: Second) -> F64 {
  if second >= @climb_seconds() { return F64(@overload) / 100.0 }
  F64(@scaled_climb_load(second)) / F64(100 * @climb_seconds())
}

// The load partway up the climb, in percent, times the climb's length. It's a whole number, so
// rounding can't move a switching moment.
fn Proposal.scaled_climb_load(self, second: Second) -> Int {
  @conditions.load_before * @climb_seconds() + (@overload - @conditions.load_before) * second
}

pub fn Proposal.starts_with(self, load: Load) -> Bool { load <= Load(@conditions.load_before) }

pub fn Proposal.has_reached(self, load: Load, second: Second) -> Bool {
  if second >= @climb_seconds() { return load <= Load(@overload) }
  load.units * @climb_seconds() <= 100 * @scaled_climb_load(second)
}

// Whether the straight line from the earlier load to the overload is at `load` or above it. This
// calls none of the code above, so that a slip there can't change the rule too.
spec fn Proposal.is_at_least(self, load: Load, second: Int) -> Bool {
  climb = 60 * @conditions.climb_minutes
  if second >= climb { return 100 * @overload >= load.units }
  100 * (@conditions.load_before * (climb - second) + @overload * second) >= load.units * climb
}

// Returns when a stage with this switching load engages.
pub fn Proposal.engagement(self, load: Load) -> Engagement {
  // The moment that's reported is the first second at which the load is high enough.
  claim every second: Second { @has_reached(load, second) == result.is_running_at(second) }
  claim every second: Second { @is_at_least(load, second) == result.is_running_at(second) }
  claim (result is :already_on) == @starts_with(load)
  claim (result is :already_on) == (load.units <= 100 * @conditions.load_before)
  claim if result is :at(moment) { moment <= @climb_seconds() }

  if @starts_with(load) { return :already_on }
  if load > Load(@overload) { return :stays_off }
  climb_needed = load.units - 100 * @conditions.load_before
  :at((climb_needed * @climb_seconds()).ceil_div(100 * (@overload - @conditions.load_before)))
}
