// The temperature rises through an overload, by the exponential model of IEEE C57.91, clause 7.
import ./cooling { Cooling, Load, TimeConstant }
import ./proposal { Ambient, Proposal, Second, horizon }
import ./unit { Unit }

// The top oil's rise is over the ambient air, and the hot spot's is over the top oil.
pub data Rises { top_oil: F64, hot_spot: F64 }

Rises is vector

// This is what `*` between two Rises calls, as in `after_step`.
fn Rises.times(self, other: Rises) -> Rises {
  Rises { top_oil: @top_oil * other.top_oil, hot_spot: @hot_spot * other.hot_spot }
}

pub fn Rises.hot_spot_over_ambient(self) -> F64 { @top_oil + @hot_spot }

pub fn Rises.top_oil_celsius(self, ambient: Ambient) -> F64 { F64(ambient) + @top_oil }

pub fn Rises.hot_spot_celsius(self, ambient: Ambient) -> F64 {
  F64(ambient) + @hot_spot_over_ambient()
}

// Where the rises are heading, and the share of the way there that each covers in one step. A
// curve's step is a second, and a ceiling's may be many. This is all that a stage can change.
data Drive { ultimate: Rises, share: Rises }

fn Rises.after_step(self, drive: Drive) -> Rises {
  // Neither rise ever jumps, whatever the last step's drive was.
  claim moves_gradually(@top_oil, result.top_oil, drive.ultimate.top_oil, drive.share.top_oil)
  claim moves_gradually(@hot_spot, result.hot_spot, drive.ultimate.hot_spot, drive.share.hot_spot)

  self + (drive.ultimate - self) * drive.share
}

// No accepted unit's rise passes 2,000 K. The 1e-9 is for rounding.
spec fn moves_gradually(from: F64, to: F64, ultimate: F64, share: F64) -> Bool {
  if 0.0 <= from <= 2000.0 and 0.0 <= ultimate <= 2000.0 and 0.0 <= share <= 1.0 {
    (to - from).abs() <= (ultimate - from).abs() * share + 1e-9
  } else {
    true
  }
}

// `rises[n]` is the state after n seconds. Stages engage at whole seconds, so a grid of every
// second holds each of those moments, wherever the switching points are moved.
pub type Curve { pub readonly rises: List<Rises> }
  claim @rises.size == horizon + 1

pub fn Curve.new(unit: Unit, proposal: Proposal) -> Curve {
  // Each second starts from exactly the rises that the last one ended with, even if a stage has
  // switched between them.
  claim identical(result.rises[0], starting_rises(unit, proposal))
  claim every second in 0..horizon {
    identical(
      result.rises[second + 1],
      result.rises[second].after_step(drive_during(unit, proposal, second)),
    )
  }

  var rises: List<Rises> = [starting_rises(unit, proposal)]

  // Nothing about the drive changes once the climb is over.
  held = drive_during(unit, proposal, proposal.climb_seconds())
  for second in 0..horizon {
    invariant rises.size == second + 1 and identical(rises[0], starting_rises(unit, proposal))
    invariant every done in 0..second {
      identical(rises[done + 1], rises[done].after_step(drive_during(unit, proposal, done)))
    }

    drive = if second < proposal.climb_seconds() {
      drive_during(unit, proposal, second)
    } else {
      held
    }

    rises.push(rises[second].after_step(drive))
  }

  Curve { rises }
}

pub fn starting_rises(unit: Unit, proposal: Proposal) -> Rises {
  ultimate_rises(unit, cooling_before(unit, proposal), F64(proposal.conditions.load_before) / 100.0)
}

fn drive_during(unit: Unit, proposal: Proposal, second: Second) -> Drive {
  require second < horizon

  cooling = cooling_during(unit, proposal, second)
  Drive {
    // The load is highest at the end of the second, so this errs on the hot side.
    ultimate: ultimate_rises(unit, cooling, proposal.load_at(second + 1)),
    share: Rises {
      top_oil: share_over(1, cooling.oil_minutes),
      hot_spot: share_over(1, unit.winding_minutes),
    },
  }
}

// Returns what these rises come to if the drive of the last second before `to` applies all the way
// from `from`. The load never falls, so the curve is no hotter, unless a stage engages in between.
pub fn Rises.ceiling_after(
  self,
  unit: Unit,
  proposal: Proposal,
  from: Second,
  to: Second,
) -> Rises {
  require from < to

  cooling = cooling_during(unit, proposal, from)
  @after_step(Drive {
    ultimate: ultimate_rises(unit, cooling, proposal.load_at(to)),
    share: Rises {
      top_oil: share_over(to - from, cooling.oil_minutes),
      hot_spot: share_over(to - from, unit.winding_minutes),
    },
  })
}

// `cooling` is that of the last stage that's on, or the unit's natural cooling if none is.
spec fn is_of_last_stage_on(cooling: Cooling, unit: Unit, is_on: fn(Load) -> Bool) -> Bool {
  match unit.stages.list.find_last_where(stage => is_on(stage.switching_load)) {
    some(index) => identical(cooling, unit.stages.list[index].cooling)
    none => identical(cooling, unit.natural_cooling)
  }
}

fn cooling_before(unit: Unit, proposal: Proposal) -> Cooling {
  claim is_of_last_stage_on(result, unit, load => proposal.engagement(load) is :already_on)

  running = unit.stages.list.partition_point(stage => proposal.starts_with(stage.switching_load))
  cooling_with(unit, running)
}

fn cooling_during(unit: Unit, proposal: Proposal, second: Second) -> Cooling {
  claim is_of_last_stage_on(result, unit, load => proposal.engagement(load).is_running_at(second))

  cooling_with(unit, stages_running(unit, proposal, second))
}

fn stages_running(unit: Unit, proposal: Proposal, second: Second) -> Size {
  // The curve switches each stage at the very moment that's reported for it.
  claim every index, stage in unit.stages.list {
    (index < result) == proposal.engagement(stage.switching_load).is_running_at(second)
  }

  unit.stages.list.partition_point(stage => proposal.has_reached(stage.switching_load, second))
}

fn cooling_with(unit: Unit, running: Size) -> Cooling {
  if running == 0 { unit.natural_cooling } else { unit.stages.list[running - 1].cooling }
}

// The rises that this load would settle at. `load` is a multiple of the nameplate rating.
fn ultimate_rises(unit: Unit, cooling: Cooling, load: F64) -> Rises {
  relative_loss = (load * load * unit.loss_ratio + 1.0) / (unit.loss_ratio + 1.0)
  Rises {
    top_oil: cooling.top_oil_rise * relative_loss.pow(cooling.oil_exponent),
    hot_spot: unit.hot_spot_rise * load.pow(2.0 * unit.winding_exponent),
  }
}

fn share_over(seconds: Int, minutes: TimeConstant) -> F64 {
  -(-F64(seconds) / (60.0 * minutes)).expm1()
}
