import ./model
import ./proposal { Conditions, horizon }
import ./samples {
  header, mf_1, plausible_unit, some_outage, three_stages, unit_in, unit_with, with_budget,
}

fn sample() -> Study { Study(unit_with(three_stages), Proposal {}) }

test "the sample's outcome matches an integration in hundredths of a second" {
  // That reached 140 °C after 5,157.5 seconds, and used 7.34 hours of life.
  outcome = sample().outcome
  expect outcome.allowance == :until(5157) and outcome.hours_of_life.is_near(7.34, 0.01)
}

// Returns the first second at which the model's hot spot or top oil is `margin` past its limit, or
// else a day and a second.
fn first_reaching(points: [model.Point], ambient: Int, unit: Unit, margin: F64) -> Int {
  points.find_where(point => {
    F64(ambient) + point.hot_spot >= unit.hot_spot_limit + margin
      or (unit.top_oil_limit is some(limit) and F64(ambient) + point.top_oil >= limit + margin)
  }) else horizon + 1
}

// Returns the first second at which the model's aging, times `factor`, is over the budget, or else
// a day and a second.
fn first_overspending(points: [model.Point], proposal: Proposal, factor: F64) -> Int {
  budget = proposal.conditions.life_budget else return horizon + 1
  var hours = 0.0
  for second in 1..points.size {
    hours += model.hours_of_life(points[second - 1..=second], proposal.conditions.ambient)
    if factor * hours > F64(budget) { return second }
  }

  horizon + 1
}

// The curve lies between the model's and the one for a load that climbs a second sooner, to within
// 0.001 K. So the figures have to lie between theirs.
fn expect_model_agrees(unit: Unit, proposal: Proposal, outage: Outage = Outage()) {
  outcome = Study(unit, proposal, outage).outcome
  (allowed, ambient) = (outcome.allowance.seconds(), proposal.conditions.ambient)
  on_time = model.points(unit, proposal, min(allowed + 1, horizon), out: outage.stages)
  early = model.points(unit, proposal, min(allowed + 1, horizon), lead: 1, out: outage.stages)
  expect allowed <= max(first_reaching(on_time, ambient, unit, 0.001) - 1, 0)

  // 0.001 K changes the rate of aging by less than 0.04 %.
  expect allowed < first_overspending(on_time, proposal, 0.9996)
  expect allowed + 1 >= min(
    first_reaching(early, ambient, unit, -0.001),
    first_overspending(early, proposal, 1.0004),
  )
  if proposal.conditions.life_budget is some(hours) { expect outcome.hours_of_life <= F64(hours) }
  expect outcome.hours_of_life >= 0.9996 * model.hours_of_life(on_time[..=allowed], ambient)
  expect outcome.hours_of_life <= 1.0004 * model.hours_of_life(early[..=allowed], ambient)
}

test "a plausible unit's outcome agrees with the plain model" (
  seed: u64,
  proposal: Proposal,
  budget: LifeBudget,
) {
  expect_model_agrees(plausible_unit(seed), with_budget(proposal, budget))
  expect_model_agrees(plausible_unit(seed), with_budget(proposal, none))
}

test "any accepted unit's outcome agrees with the plain model" (
  unit: Unit,
  proposal: Proposal,
  budget: LifeBudget,
) {
  expect_model_agrees(unit, with_budget(proposal, budget))
  expect_model_agrees(unit, with_budget(proposal, none))
}

test "an outcome with stages out of service agrees with the plain model" (
  seed: u64,
  proposal: Proposal,
) {
  unit = plausible_unit(seed)
  expect_model_agrees(unit, proposal, some_outage(unit, seed))
}

test "a unit is judged by its own limit, above or below the usual 140 °C" {
  limit = each(95.5, 130.0, 160.0, 250.0)
  unit = Unit { ..unit_with(three_stages), hot_spot_limit: limit }
  outcome = Study(unit, Proposal { overload: 250 }).outcome
  last = outcome.allowance.seconds()
  expect outcome.curve.rises[last].hot_spot_celsius(35) < limit
  expect outcome.curve.rises[last + 1].hot_spot_celsius(35) >= limit
}

test "each setting changes its own value" {
  var study = sample()
  study.adjust(:ambient, 1)
  study.adjust(:overload, 2)
  study.adjust(:load_before, -3)
  study.adjust(:climb, 4)
  study.adjust(:life_budget, 6)
  study.adjust(:needed, -7)
  study.adjust(:switching_load(1), -5)
  expect study.proposal
    == Conditions {
      ambient: 36,
      load_before: 67,
      climb_minutes: 34,
      life_budget: 6,
      needed_quarters: 9,
    }.at(142)

  expect study.unit == unit_with("fan 80 0.85 150; fan 95 0.9 120; pump 120 1.0 90")
}

test "a change to any setting changes the outcome, or for the needed time the most load" {
  var study = sample()
  (before, most_before) = (study.outcome.allowance, study.most_load)
  setting = each(study.settings())
  study.adjust(setting, if setting is :life_budget { 5 } else { 10 })  // The sample loses 7.3 h.
  expect (study.outcome.allowance == before) == (setting is :needed)
  if setting is :needed { expect study.most_load != most_before }
}

test "a setting can't leave its range" {
  var study = sample()
  expect study.adjust(:ambient, 26) fails :out_of_range
  expect study.adjust(:overload, -41) fails :out_of_range
  expect study.adjust(:load_before, 31) fails :out_of_range
  expect study.adjust(:climb, -31) fails :out_of_range
  expect study.adjust(:life_budget, -1) fails :out_of_range
  expect study.adjust(:needed, each(-16, 81)) fails :out_of_range
  expect study.adjust(:switching_load(0), -81) fails :out_of_range
}

test "a switching point can't meet its neighbor" {
  var study = sample()
  expect study.adjust(:switching_load(1), each(-20, 20)) fails :out_of_order
}

test "only a longer duration than the file's warns, from no time up to a whole day" {
  durations: List<Allowance> = [:no_time, :until(0), :until(1), :until(horizon - 1), :whole_day]
  for rank, duration in durations {
    for other_rank, other in durations {
      expect duration.is_longer_than(other) == (rank > other_rank)
    }
  }
}

test "a move that gains nothing doesn't warn, and nor does one that's taken back" {
  var study = sample()
  study.adjust(:switching_load(2), 30)
  expect study.shorter_as_filed() == :until(5157)
  study.adjust(:overload, -30)
  expect study.outcome.allowance == :whole_day and study.shorter_as_filed() is none
  study.adjust(:overload, 30)
  study.adjust(:switching_load(2), -30)
  expect study.shorter_as_filed() is none
}

fn rated_sample() -> Study { Study(unit_in(header + mf_1), Proposal { overload: 125 }) }

fn figures(study: Study) -> Text {
  "{proposal.clock(study.outcome.allowance.seconds())} {study.most_load.percent_text()}"
}

test "a unit is worked out with only the stages before the first that's out" {
  var study = rated_sample()
  expect figures(study) == "2:54:48 123 %"
  for (index, expected) in [
    (2, "2:05:16 119 %"),
    (1, "1:38:43 113 %"),
    (2, "1:38:43 113 %"),
    (0, "1:22:19 106 %"),
    (1, "1:22:19 106 %"),
    (0, "2:54:48 123 %"),
  ] {
    study.toggle_service(Size(index))
    expect figures(study) == expected
  }
}

test "a four-word stage can't be taken out" {
  var study = sample()
  expect study.toggle_service(each(0, 1, 2)) fails :no_own_rise
  expect study == sample()
}

// A position among the settings, and a change to that one. With no change, it's toggled instead.
type Actions = List<(u8, i8?)> where it.size <= 8

test "putting every stage back gives the study that there'd be if none had been out" (
  seed: u64,
  actions: Actions,
) {
  unit = plausible_unit(seed)
  var study = Study(unit, Proposal {}, some_outage(unit, seed))
  var never_out = Study(unit, Proposal {})
  settings = study.settings()
  for (position, change) in actions {
    setting = settings[settings.size - 1 - position % settings.size]
    if change is some(amount) {
      study.adjust(setting, amount) catch _ {}
      never_out.adjust(setting, amount) catch _ {}
    } else if setting is :switching_load(index) {
      study.toggle_service(index) catch :no_own_rise {}
    }
  }

  for index in copy study.outage.stages { study.toggle_service(index) }
  expect study == never_out
}
