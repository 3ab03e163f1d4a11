// A transformer's rating and thermal constants. Rises are in kelvins, and temperatures in °C.
import ./cooling { Cooling, Exponent, Positive, RatedRise, Stages, TimeConstant }
import ./outage { Outage }
import ./proposal { Proposal }

pub type Rating = Positive where it <= 10_000.0, "must be at most 10000"

// This range is far wider than any real unit's, and keeps every figure finite.
pub type LossRatio = F64 where 0.0 < it <= 1000.0, "must be above 0 and at most 1000"

// Paper chars long before 250 °C, so a higher limit is a slip that would allow any overload.
pub type Limit = F64 where 0.0 < it <= 250.0, "must be above 0 and at most 250"

pub data Unit {
  rating_mva: Rating,
  hot_spot_rise: RatedRise,  // over the top oil, at nameplate load
  loss_ratio: LossRatio,     // the loss at nameplate load, divided by the loss at no load
  winding_exponent: Exponent,
  winding_minutes: TimeConstant,
  hot_spot_limit: Limit,
  top_oil_limit: Limit?,
  natural_cooling: Cooling,  // with every fan and pump off
  stages: Stages,
}

// Operators load to this figure, so it's rounded down. It's worked out from the rating's decimal
// digits, since the float for an exact tenth such as 2.3 may be just below it.
pub fn Unit.mva_text(self, percent: Size) -> Text {
  (digits, exponent) = @rating_mva.decimal_digits() else panic("a rating is finite")
  tenths = tenths_of_mva(digits, exponent, percent)
  "{tenths / 10}.{tenths % 10}"
}

// The rating is `digits` times ten to the `exponent`.
fn tenths_of_mva(digits: Int, exponent: Int, percent: Size) -> i128 {
  require digits >= 0

  // It's never above the load, nor a whole tenth below it. A negative power counts as 1 here.
  spec load = digits * percent * 10.power(exponent)
  spec tenth = 10 * 10.power(-exponent)
  claim result * tenth <= load < (result + 1) * tenth

  var hundredths = i128(digits) * percent
  for done in 0..max(exponent, 0) {
    invariant hundredths == digits * percent * 10.power(done)

    hundredths *= 10
  }

  for done in 0..max(-exponent, 0) {
    invariant hundredths * 10.power(done) <= load < (hundredths + 1) * 10.power(done)

    hundredths /= 10
  }

  hundredths / 10
}

// Returns the unit as it's worked out, which is with only the stages before the first that's out.
pub fn Unit.working(self, outage: Outage) -> Unit {
  // A stage that's out isn't in the result, so nothing that's worked out from that can run it.
  claim every out in outage.stages { result.stages.list.size <= out }

  // It has just the stages that count, in their places, and nothing else about it changes.
  claim every index in 0..@stages.list.size {
    (index < result.stages.list.size) == outage.counts(index)
  }

  claim result.stages.list.size <= @stages.list.size
  claim every index, stage in result.stages.list { identical(stage, @stages.list[index]) }
  claim identical(result, Unit { ..self, stages: result.stages })
  claim if outage.is_empty() { identical(result, self) }

  first_out = outage.stages.min() else return self
  Unit { ..self, stages: @stages.first(first_out) }
}

// If the file doesn't say what a stage takes off the rise, the model flatters a unit without it.
pub fn Unit.leaves_unrated_stage_off(self, proposal: Proposal, outage: Outage) -> Bool {
  for index, stage in @stages.list {
    is_off = not outage.counts(index) or proposal.engagement(stage.switching_load) is :stays_off
    if is_off and not stage.has_own_rise { return true }
  }

  false
}
