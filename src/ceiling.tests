import ./curve { Curve }
import ./proposal { Conditions, LifeBudget, horizon }
import ./samples { plausible_unit, three_stages, unit_with, with_budget }
import ./unit { Limit }

fn allowed_seconds(unit: Unit, proposal: Proposal) -> Second {
  conditions = proposal.conditions
  allowance.find(Curve(unit, proposal), conditions.ambient, unit, conditions.life_budget).seconds()
}

// One second too many is the hardest to refuse, and so are steps of one second.
fn expect_no_more_cleared(unit: Unit, proposal: Proposal) {
  allowed = allowed_seconds(unit, proposal)
  if allowed == horizon { return }
  for end in [allowed + 1, (allowed + 1 + horizon) / 2, horizon] {
    expect not clears(unit, proposal, end)
    for step in [1, 7, horizon] { expect not clears_in_steps(unit, proposal, end, step) }
  }
}

test "a plausible unit is never cleared for longer than it's allowed" (
  seed: u64,
  proposal: Proposal,
  budget: LifeBudget,
) {
  expect_no_more_cleared(plausible_unit(seed), with_budget(proposal, budget))
  expect_no_more_cleared(plausible_unit(seed), with_budget(proposal, none))
}

test "no accepted unit is cleared for longer than it's allowed" (unit: Unit, proposal: Proposal) {
  expect_no_more_cleared(unit, proposal)
}

// The peak is often just before a stage that cools, in the middle of what would be one step.
fn expect_peaks_refused(unit: Unit, drawn: Proposal) {
  (rises, proposal) = (Curve(unit, drawn).rises, with_budget(drawn, none))
  end = proposal.conditions.needed_seconds()
  hot_spot = rises[..=end].map(each => each.hot_spot_celsius(proposal.conditions.ambient)).max()
    else panic("it has a start")
  top_oil = rises[..=end].map(each => each.top_oil_celsius(proposal.conditions.ambient)).max()
    else panic("it has a start")
  if Limit.of(hot_spot) is some(hot_spot_limit) {
    expect not clears(Unit { ..unit, hot_spot_limit, top_oil_limit: none }, proposal, end)
  }

  if Limit.of(top_oil) is some(limit) {
    expect not clears(Unit { ..unit, hot_spot_limit: 250.0, top_oil_limit: limit }, proposal, end)
  }
}

test "a limit that's only just touched isn't cleared" (seed: u64, unit: Unit, proposal: Proposal) {
  expect_peaks_refused(plausible_unit(seed), proposal)
  expect_peaks_refused(unit, proposal)
}

test "a limit that's touched just before a pump cools the oil isn't cleared" {
  unit = unit_with("fan 101.37 1.0 2; pump 133.33 0.6 1 5")
  expect_peaks_refused(unit, Proposal {
    conditions: Conditions { climb_minutes: each(7, 30, 720), needed_quarters: each(1, 96) },
  })
}

test "a load is cleared for all but the last 1 % of its allowance, which keeps the search quick" {
  conditions = Conditions { climb_minutes: each(0, 30, 720), life_budget: each(none, 5) }
  proposal = conditions.at(each(125, 200))
  unit = unit_with(three_stages)
  expect clears(unit, proposal, allowed_seconds(unit, proposal) * 99 / 100)
}
