// Shows quickly that a load is well within its limits, by heating the unit in long steps that err
// on the hot side. Working out every second of every percent would take up to half a second a unit.
import ./allowance
import ./curve { Rises }
import ./proposal { Proposal, Second }
import ./unit { Unit }

// A day of the curve's own steps gathers less than 1e-7 K of rounding.
const margin = 1e-6

// More steps err by less, so they clear loads that are nearer to a limit.
const step_counts = [16, 128, 1024]

// If this is true, the overload is allowed at least until `end`. If not, it still may be.
pub fn clears(unit: Unit, proposal: Proposal, end: Second) -> Bool {
  require end > 0

  step_counts.any(count => clears_in_steps(unit, proposal, end, end.ceil_div(count)))
}

fn clears_in_steps(unit: Unit, proposal: Proposal, end: Second, step_seconds: Int) -> Bool {
  conditions = proposal.conditions
  var rises = curve.starting_rises(unit, proposal), aging = 0.0, from = 0
  while from < end {
    to = steady_until(unit, proposal, from, min(from + step_seconds, end))
    next = rises.ceiling_after(unit, proposal, from, to)

    // Within a step each rise moves one way, so it's highest at one end or the other.
    peak = Rises {
      top_oil: max(rises.top_oil, next.top_oil) + margin,
      hot_spot: max(rises.hot_spot, next.hot_spot) + margin,
    }

    if allowance.has_reached_limit(peak, conditions.ambient, unit) { return false }
    if conditions.life_budget is some(hours) {
      aging += F64(to - from) * allowance.aging_rate(peak.hot_spot_celsius(conditions.ambient))
      if not aging / 3600.0 <= F64(hours) { return false }
    }

    (rises, from) = (next, to)
  }

  true
}

// Returns the first moment after `from` when a stage engages, or `latest` if that's sooner.
fn steady_until(unit: Unit, proposal: Proposal, from: Second, latest: Second) -> Second {
  for stage in unit.stages.list {
    if proposal.engagement(stage.switching_load) is :at(moment) and moment > from {
      return min(moment, latest)
    }
  }

  latest
}
