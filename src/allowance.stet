// How long an overload may last, and how much of the insulation's life that uses up.
import ./curve { Curve, Rises }
import ./proposal { Ambient, LifeBudget, Second, horizon }
import ./unit { Unit }

pub type Allowance =
  | no_time        // The hot spot or the top oil is at its limit before the overload begins.
  | until(Second)  // A second later, one of them reaches its limit or the budget is overspent.
  | whole_day      // None of that happens up to the horizon.

pub fn Allowance.seconds(self) -> Second {
  // Other claims are stated in terms of this one's result.
  claim if self is :until(last) { result == last }
  claim if self is :no_time { result == 0 }
  claim if self is :whole_day { result == 86_400 }

  match self {
    :no_time => 0
    :until(second) => second
    :whole_day => horizon
  }
}

// "No time" is shorter than any other duration, even 0:00:00.
pub fn Allowance.is_longer_than(self, other: Allowance) -> Bool {
  @seconds() > other.seconds() or (other is :no_time and self is not :no_time)
}

spec fn is_below_limits(curve: Curve, ambient: Int, unit: Unit, second: Second) -> Bool {
  rises = curve.rises[second]
  F64(ambient) + (rises.top_oil + rises.hot_spot) < unit.hot_spot_limit
    and if unit.top_oil_limit is some(limit) { F64(ambient) + rises.top_oil < limit } else { true }
}

// The aging from time zero to `end`, in seconds of normal life.
spec fn aging_until(curve: Curve, ambient: Ambient, end: Int) -> F64 {
  if not 0 < end <= horizon { return 0.0 }
  aging_until(curve, ambient, end - 1) + aging_rate(curve.rises[end].hot_spot_celsius(ambient))
}

spec fn is_within_budget(curve: Curve, ambient: Ambient, budget: LifeBudget?, end: Int) -> Bool {
  if budget is some(hours) { aging_until(curve, ambient, end) / 3600.0 <= F64(hours) } else { true }
}

// Both temperatures are below their limits, and the life that's lost is within the budget, all
// through this allowance. A second later, one of the three isn't.
pub spec fn Allowance.is_exact(
  self,
  curve: Curve,
  ambient: Ambient,
  unit: Unit,
  budget: LifeBudget?,
) -> Bool {
  match self {
    :no_time => not is_below_limits(curve, ambient, unit, 0)
    :until(last) => last < horizon
      and every second in 0..=last {
        is_below_limits(curve, ambient, unit, second)
          and is_within_budget(curve, ambient, budget, second)
      }
      and not (is_below_limits(curve, ambient, unit, last + 1)
        and is_within_budget(curve, ambient, budget, last + 1))
    :whole_day => every second in 0..=horizon {
      is_below_limits(curve, ambient, unit, second)
        and is_within_budget(curve, ambient, budget, second)
    }
  }
}

pub fn has_reached_limit(rises: Rises, ambient: Ambient, unit: Unit) -> Bool {
  if unit.top_oil_limit is some(limit) and not rises.top_oil_celsius(ambient) < limit {
    return true
  }

  not rises.hot_spot_celsius(ambient) < unit.hot_spot_limit
}

pub fn find(curve: Curve, ambient: Ambient, unit: Unit, budget: LifeBudget? = none) -> Allowance {
  // The allowed duration never goes past a moment when either temperature is at its limit.
  claim every second in 0..=horizon {
    is_below_limits(curve, ambient, unit, second) or result.seconds() <= max(second - 1, 0)
  }

  // It never spends more life than the budget.
  claim if budget is some(hours) {
    hours_of_life(curve, ambient, result.seconds()) <= F64(hours)
  }

  // Nor does it stop short.
  claim result.is_exact(curve, ambient, unit, budget)

  if has_reached_limit(curve.rises[0], ambient, unit) { return :no_time }
  var aging = 0.0
  for last in 0..horizon {
    invariant budget is none or identical(aging, aging_until(curve, ambient, last))
    invariant every second in 0..=last {
      is_below_limits(curve, ambient, unit, second)
        and is_within_budget(curve, ambient, budget, second)
    }

    next = curve.rises[last + 1]
    if has_reached_limit(next, ambient, unit) { return :until(last) }
    hours = budget else continue
    aging += aging_rate(next.hot_spot_celsius(ambient))
    if not aging / 3600.0 <= F64(hours) { return :until(last) }
  }

  :whole_day
}

pub table Cause | words: Str {
  hot_spot      | "hot spot"
  top_oil       | "top oil"
  life          | "life"
}

// Returns what ends this allowance. On a tie, that's the first of the causes above.
pub fn Allowance.cause(self, curve: Curve, ambient: Ambient, unit: Unit) -> Cause? {
  rises = match self {
    :no_time => curve.rises[0]
    :until(last) => curve.rises[last + 1]
    :whole_day => return none
  }

  if not rises.hot_spot_celsius(ambient) < unit.hot_spot_limit { return :hot_spot }
  if has_reached_limit(rises, ambient, unit) { :top_oil } else { :life }
}

// These are IEEE C57.91's figures for thermally upgraded paper, which ages normally at 110 °C.
const normal_life_hours = 180_000.0
const aging_constant = 15_000.0
const normal_kelvins = 383.0

// Returns how many times faster than normal the insulation ages.
pub fn aging_rate(hot_spot_celsius: F64) -> F64 {
  (aging_constant / normal_kelvins - aging_constant / (hot_spot_celsius + 273.0)).exp()
}

// Returns the hours of normal life that are used up from time zero to `end`.
pub fn hours_of_life(curve: Curve, ambient: Ambient, end: Second) -> F64 {
  claim identical(result, aging_until(curve, ambient, end) / 3600.0)

  var seconds = 0.0
  for done, rises in curve.rises[1..=end] {
    invariant identical(seconds, aging_until(curve, ambient, done))

    seconds += aging_rate(rises.hot_spot_celsius(ambient))
  }

  seconds / 3600.0
}

pub fn percent_of_life(hours: F64) -> F64 { 100.0 * hours / normal_life_hours }
