// A plain model to test against. It integrates the loading guide's differential equations under a
// load that climbs smoothly, and calls none of the program's code.
import ./cooling { Cooling }
import ./proposal { Proposal }
import ./unit { Unit }

// Both rises are over the ambient air.
pub data Point { top_oil: F64, hot_spot: F64 }

fn percent_at(proposal: Proposal, time: F64) -> F64 {
  (before, climb) = (proposal.conditions.load_before, F64(proposal.conditions.climb_minutes) * 60.0)
  if time >= climb { return F64(proposal.overload) }
  F64(before) + F64(proposal.overload - before) * time / climb
}

fn cooling_at(unit: Unit, out: [Size], percent: F64) -> Cooling {
  var cooling = unit.natural_cooling
  for index, stage in unit.stages.list {
    if out.has(index) { break }
    if percent + 1e-9 >= F64(stage.switching_load) { cooling = stage.cooling }
  }

  cooling
}

fn settled_oil(unit: Unit, cooling: Cooling, percent: F64) -> F64 {
  loss = 1.0 + unit.loss_ratio * (percent / 100.0).powi(2)
  cooling.top_oil_rise * (loss / (1.0 + unit.loss_ratio)).pow(cooling.oil_exponent)
}

fn settled_winding(unit: Unit, percent: F64) -> F64 {
  unit.hot_spot_rise * (percent / 100.0).powi(2).pow(unit.winding_exponent)
}

// Returns a rise one second later, while its target moves steadily from `from` to `to`.
fn step(rise: F64, from: F64, to: F64, minutes: F64) -> F64 {
  seconds = minutes * 60.0

  // The midpoint method is too coarse for a short time constant, so that gets the exact solution.
  if minutes < 10.0 {
    lag = (to - from) * seconds
    return to - lag + (rise - from + lag) * (-1.0 / seconds).exp()
  }

  halfway = rise + 0.5 * (from - rise) / seconds
  rise + (0.5 * (from + to) - halfway) / seconds
}

// Returns the rises at each second from 0 to `seconds`. The load climbs `lead` seconds ahead of
// time, though the stages still switch on time. `out` has the stages that are out of service.
pub fn points(
  unit: Unit,
  proposal: Proposal,
  seconds: Int,
  lead: Int = 0,
  out: [Size] = [],
) -> List<Point> {
  before = F64(proposal.conditions.load_before)
  var oil = settled_oil(unit, cooling_at(unit, out, before), before)
  var winding = settled_winding(unit, before), all = List<Point>()
  var oil_targets = (0.0, 0.0), winding_targets = (0.0, 0.0), oil_minutes = 0.0
  for second in 0..=seconds {
    all.push(Point { top_oil: oil, hot_spot: oil + winding })

    // The targets stay as they are once the load has stopped climbing.
    if second <= proposal.conditions.climb_minutes * 60 {
      cooling = cooling_at(unit, out, percent_at(proposal, F64(second)))
      start = percent_at(proposal, F64(second + lead))
      end = percent_at(proposal, F64(second + lead + 1))
      oil_targets = (settled_oil(unit, cooling, start), settled_oil(unit, cooling, end))
      winding_targets = (settled_winding(unit, start), settled_winding(unit, end))
      oil_minutes = cooling.oil_minutes
    }

    oil = step(oil, oil_targets.0, oil_targets.1, oil_minutes)
    winding = step(winding, winding_targets.0, winding_targets.1, unit.winding_minutes)
  }

  all
}

// Returns the hours of normal life that are used up after the first point. Each second counts at
// the temperature that it ends with.
pub fn hours_of_life(all: [Point], ambient: Int) -> F64 {
  var hours = 0.0
  for point in all[1..] {
    kelvins = F64(ambient + 273) + point.hot_spot
    hours += (15_000.0 * (kelvins - 383.0) / (kelvins * 383.0)).exp() / 3600.0
  }

  hours
}
