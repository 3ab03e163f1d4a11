// A plain model to test against. It integrates the loading guide's differential equations by the
// midpoint method, under a load that climbs smoothly, and calls none of the program's code.
import ./cooling { Cooling }
import ./overload { Overload }
import ./unit { Unit }

// Both rises are over the ambient air.
pub data Point { top_oil: F64, hot_spot: F64 }

fn percent_at(overload: Overload, time: F64) -> F64 {
  ramp = F64(overload.ramp_minutes) * 60.0
  if time >= ramp { return F64(overload.level) }
  F64(overload.load_before) + F64(overload.level - overload.load_before) * time / ramp
}

fn cooling_at(unit: Unit, percent: F64) -> Cooling {
  var cooling = unit.natural_cooling
  for stage in unit.stages.list {
    if percent + 1e-9 >= F64(stage.switching_load) { cooling = stage.cooling }
  }

  cooling
}

fn settled_oil(unit: Unit, cooling: Cooling, percent: F64) -> F64 {
  loss = 1.0 + unit.loss_ratio * (percent / 100.0).powi(2)
  unit.top_oil_rise * (loss / (1.0 + unit.loss_ratio)).pow(cooling.oil_exponent)
}

fn settled_winding(unit: Unit, percent: F64) -> F64 {
  unit.hot_spot_rise * (percent / 100.0).powi(2).pow(unit.winding_exponent)
}

fn midpoint_step(rise: F64, start_target: F64, middle_target: F64, minutes: F64) -> F64 {
  halfway = rise + 0.5 * (start_target - rise) / (minutes * 60.0)
  rise + (middle_target - halfway) / (minutes * 60.0)
}

// Returns the rises at each second from 0 to `seconds`.
pub fn points(unit: Unit, overload: Overload, seconds: Int) -> List<Point> {
  before = F64(overload.load_before)
  var oil = settled_oil(unit, cooling_at(unit, before), before)
  var winding = settled_winding(unit, before), all = List<Point>()
  for second in 0..=seconds {
    all.push(Point { top_oil: oil, hot_spot: oil + winding })
    start = percent_at(overload, F64(second))
    middle = percent_at(overload, F64(second) + 0.5)
    cooling = cooling_at(unit, start)
    oil = midpoint_step(
      oil,
      settled_oil(unit, cooling, start),
      settled_oil(unit, cooling, middle),
      cooling.oil_minutes,
    )
    winding = midpoint_step(
      winding,
      settled_winding(unit, start),
      settled_winding(unit, middle),
      unit.winding_minutes,
    )
  }

  all
}
