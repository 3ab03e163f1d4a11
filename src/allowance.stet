// How long an overload may last, and how much of the insulation's life that uses up.
import ./curve { Curve }
import ./overload { Ambient, Second, horizon }

pub type Allowance =
  | no_time        // The hot spot is at its limit before the overload begins.
  | until(Second)  // The hot spot reaches its limit one second after this.
  | whole_day      // The hot spot stays below its limit up to the horizon.

pub fn Allowance.seconds(self) -> Second {
  // Other claims are stated in terms of this one's result.
  claim if self is :until(last) { result == last }
  claim if self is :no_time { result == 0 }
  claim if self is :whole_day { result == 86_400 }

  match self {
    :no_time => 0
    :until(second) => second
    :whole_day => horizon
  }
}

// "No time" is shorter than any other duration, even 0:00:00.
pub fn Allowance.is_longer_than(self, other: Allowance) -> Bool {
  @seconds() > other.seconds() or (other is :no_time and self is not :no_time)
}

spec fn is_below_limit(curve: Curve, ambient: Int, limit: F64, second: Second) -> Bool {
  F64(ambient) + (curve.rises[second].top_oil + curve.rises[second].hot_spot) < limit
}

// The hot spot is below the limit all through this allowance, and reaches it one second later.
pub spec fn Allowance.is_exact(self, curve: Curve, ambient: Int, limit: F64) -> Bool {
  match self {
    :no_time => not is_below_limit(curve, ambient, limit, 0)
    :until(last) => last < horizon
      and every second in 0..=last { is_below_limit(curve, ambient, limit, second) }
      and not is_below_limit(curve, ambient, limit, last + 1)
    :whole_day => every second in 0..=horizon { is_below_limit(curve, ambient, limit, second) }
  }
}

pub fn find(curve: Curve, ambient: Ambient, limit: F64) -> Allowance {
  // The allowed duration never goes past a moment when the hot spot is at its limit.
  claim every second in 0..=horizon {
    is_below_limit(curve, ambient, limit, second) or result.seconds() <= max(second - 1, 0)
  }

  // Nor does it stop short.
  claim result.is_exact(curve, ambient, limit)

  match curve.rises.find_where(rises => not rises.hot_spot_celsius(ambient) < limit) {
    none => :whole_day
    some(0) => :no_time
    some(first) => :until(first - 1)
  }
}

// These are IEEE C57.91's figures for thermally upgraded paper, which ages normally at 110 °C.
const normal_life_hours = 180_000.0
const aging_constant = 15_000.0
const normal_kelvins = 383.0

// Returns how many times faster than normal the insulation ages.
fn aging_rate(hot_spot_celsius: F64) -> F64 {
  (aging_constant / normal_kelvins - aging_constant / (hot_spot_celsius + 273.0)).exp()
}

// Returns the hours of normal life that are used up from time zero to `end`.
pub fn hours_of_life(curve: Curve, ambient: Ambient, end: Second) -> F64 {
  var seconds = 0.0
  for rises in curve.rises[1..=end] { seconds += aging_rate(rises.hot_spot_celsius(ambient)) }
  seconds / 3600.0
}

pub fn percent_of_life(hours: F64) -> F64 { 100.0 * hours / normal_life_hours }
