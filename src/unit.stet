// A transformer's rating and thermal constants. Rises are in kelvins, and temperatures in °C.
import ./cooling { Cooling, Exponent, RatedRise, Stages, TimeConstant }
import ./outage { Outage }
import ./overload { Overload }

pub type Rating = F64 where it > 0.0 and it.is_finite(), "must be a number above 0"

// This range is far wider than any real unit's, and keeps every figure finite.
pub type LossRatio = F64 where 0.0 < it <= 1000.0, "must be above 0 and at most 1000"

// Paper chars long before 250 °C, so a higher limit is a slip that would allow any overload.
pub type Limit = F64 where 0.0 < it <= 250.0, "must be above 0 and at most 250"

pub data Unit {
  rating_mva: Rating,
  hot_spot_rise: RatedRise,  // over the top oil, at nameplate load
  loss_ratio: LossRatio,     // the loss at nameplate load, divided by the loss at no load
  winding_exponent: Exponent,
  winding_minutes: TimeConstant,
  hot_spot_limit: Limit,
  top_oil_limit: Limit?,
  natural_cooling: Cooling,  // with every fan and pump off
  stages: Stages,
}

pub fn Unit.mva_text(self, percent: Int) -> Text {
  (@rating_mva * F64(percent) / 100.0).to_fixed(1)
}

// Returns the unit as it's worked out, which is with only the stages before the first that's out.
pub fn Unit.working(self, outage: Outage) -> Unit {
  // A stage that's out isn't in the result, so nothing that's worked out from that can run it.
  claim every out in outage.stages { result.stages.list.size <= out }

  // It has just the stages that count, in their places, and nothing else about it changes.
  claim every index in 0..@stages.list.size {
    (index < result.stages.list.size) == outage.counts(index)
  }

  claim result.stages.list.size <= @stages.list.size
  claim every index, stage in result.stages.list { identical(stage, @stages.list[index]) }
  claim identical(result, Unit { ..self, stages: result.stages })
  claim if outage.is_empty() { identical(result, self) }

  first_out = outage.stages.min() else return self
  Unit { ..self, stages: @stages.first(first_out) }
}

// If the file doesn't say what a stage takes off the rise, the model flatters a unit without it.
pub fn Unit.leaves_unrated_stage_off(self, overload: Overload, outage: Outage) -> Bool {
  for index, stage in @stages.list {
    is_off = not outage.counts(index) or overload.engagement(stage.switching_load) is :stays_off
    if is_off and not stage.has_own_rise { return true }
  }

  false
}
