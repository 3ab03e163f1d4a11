// How long an overload may last, and how much of the insulation's life that uses up.
import ./curve { Curve, Rises }
import ./overload { Ambient, Second, horizon }
import ./unit { Unit }

pub type Allowance =
  | no_time        // The hot spot or the top oil is at its limit before the overload begins.
  | until(Second)  // One of them reaches its limit one second after this.
  | whole_day      // Both stay below their limits up to the horizon.

pub fn Allowance.seconds(self) -> Second {
  // Other claims are stated in terms of this one's result.
  claim if self is :until(last) { result == last }
  claim if self is :no_time { result == 0 }
  claim if self is :whole_day { result == 86_400 }

  match self {
    :no_time => 0
    :until(second) => second
    :whole_day => horizon
  }
}

// "No time" is shorter than any other duration, even 0:00:00.
pub fn Allowance.is_longer_than(self, other: Allowance) -> Bool {
  @seconds() > other.seconds() or (other is :no_time and self is not :no_time)
}

spec fn is_below_limits(curve: Curve, ambient: Int, unit: Unit, second: Second) -> Bool {
  rises = curve.rises[second]
  F64(ambient) + (rises.top_oil + rises.hot_spot) < unit.hot_spot_limit
    and if unit.top_oil_limit is some(limit) { F64(ambient) + rises.top_oil < limit } else { true }
}

// Both temperatures are below their limits all through this allowance, and one of them reaches its
// limit a second later.
pub spec fn Allowance.is_exact(self, curve: Curve, ambient: Int, unit: Unit) -> Bool {
  match self {
    :no_time => not is_below_limits(curve, ambient, unit, 0)
    :until(last) => last < horizon
      and every second in 0..=last { is_below_limits(curve, ambient, unit, second) }
      and not is_below_limits(curve, ambient, unit, last + 1)
    :whole_day => every second in 0..=horizon { is_below_limits(curve, ambient, unit, second) }
  }
}

fn has_reached_limit(rises: Rises, ambient: Ambient, unit: Unit) -> Bool {
  if unit.top_oil_limit is some(limit) and not rises.top_oil_celsius(ambient) < limit {
    return true
  }

  not rises.hot_spot_celsius(ambient) < unit.hot_spot_limit
}

pub fn find(curve: Curve, ambient: Ambient, unit: Unit) -> Allowance {
  // The allowed duration never goes past a moment when either temperature is at its limit.
  claim every second in 0..=horizon {
    is_below_limits(curve, ambient, unit, second) or result.seconds() <= max(second - 1, 0)
  }

  // Nor does it stop short.
  claim result.is_exact(curve, ambient, unit)

  match curve.rises.find_where(rises => has_reached_limit(rises, ambient, unit)) {
    none => :whole_day
    some(0) => :no_time
    some(first) => :until(first - 1)
  }
}

// These are IEEE C57.91's figures for thermally upgraded paper, which ages normally at 110 °C.
const normal_life_hours = 180_000.0
const aging_constant = 15_000.0
const normal_kelvins = 383.0

// Returns how many times faster than normal the insulation ages.
fn aging_rate(hot_spot_celsius: F64) -> F64 {
  (aging_constant / normal_kelvins - aging_constant / (hot_spot_celsius + 273.0)).exp()
}

// Returns the hours of normal life that are used up from time zero to `end`.
pub fn hours_of_life(curve: Curve, ambient: Ambient, end: Second) -> F64 {
  var seconds = 0.0
  for rises in curve.rises[1..=end] { seconds += aging_rate(rises.hot_spot_celsius(ambient)) }
  seconds / 3600.0
}

pub fn percent_of_life(hours: F64) -> F64 { 100.0 * hours / normal_life_hours }
