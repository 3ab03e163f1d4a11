import ./model
import ./proposal { Conditions }
import ./samples { plausible_unit, three_stages, unit_with }

test "at nameplate load, the rises stay at their rated values" {
  curve = Curve(unit_with(three_stages), Conditions { load_before: 100 }.at(100))
  expect curve.rises.all(rises => rises == Rises { top_oil: 50.0, hot_spot: 25.0 })
}

test "a sudden overload follows the loading guide's closed form" {
  curve = Curve(unit_with("fan 110 0.9 120"), Conditions { climb_minutes: 0 }.at(150))

  // The oil heads from 50 (3.205 / 5.5)^0.8 = 32.460 for 50 (11.125 / 5.5)^0.9 = 94.257, and the
  // hot spot from 25 (0.7)^1.6 = 14.129 for 25 (1.5)^1.6 = 47.828. One time constant covers 63.212
  // %.
  expect curve.rises[0].top_oil.is_near(32.460, 0.001)
  expect curve.rises[120 * 60].top_oil.is_near(71.523, 0.001)
  expect curve.rises[0].hot_spot.is_near(14.129, 0.001)
  expect curve.rises[6 * 60].hot_spot.is_near(35.431, 0.001)
}

test "when a stage engages, the rises carry over and only the rate changes" {
  proposal = Conditions { load_before: 70, climb_minutes: 30 }.at(140)
  without = Curve(unit_with(""), proposal).rises
  staged = Curve(unit_with("pump 105 1.0 60"), proposal).rises
  expect proposal.engagement(105) == :at(900)
  expect staged[..=900] == without[..=900]

  // The time constant falls from 180 minutes to 60, and the oil heads a little higher.
  speedup = (staged[901] - staged[900]).top_oil / (without[901] - without[900]).top_oil
  expect 3.0 < speedup < 3.3
  expect staged[901].hot_spot == without[901].hot_spot
}

test "when a stage lowers the rated rise, the rises carry over and the oil heads lower" {
  proposal = Conditions { load_before: 70, climb_minutes: 30 }.at(140)
  kept = Curve(unit_with("pump 105 1.0 60"), proposal).rises
  lowered = Curve(unit_with("pump 105 1.0 60 10"), proposal).rises
  expect lowered[..=900] == kept[..=900] and lowered[901].hot_spot == kept[901].hot_spot
  expect -0.01 < (lowered[901] - lowered[900]).top_oil < 0.0
  expect (5.0 * lowered[horizon].top_oil).is_near(kept[horizon].top_oil, 0.001)
}

test "the oil starts from the rated rise of the last stage that's already on" {
  unit = unit_with("fan 80 0.85 150 45; fan 100 0.9 120; pump 101 1.0 90 30")
  curve = Curve(unit, Proposal {
    conditions: Conditions { load_before: 100, climb_minutes: each(0, 30) },
  })

  expect curve.rises[0].top_oil == 45.0
}

// The tests of any unit, below, don't cover this. Their upper bound is another curve, which is
// above this one's in places.
test "the sample's curve is never cooler than the plain model, nor over a second ahead" (
  proposal: Proposal,
) {
  unit = unit_with(three_stages)
  curve = Curve(unit, proposal)
  expected = model.points(unit, proposal, 13 * 3600)

  // Each second is heated at its final load, so the curve may run up to a second ahead.
  for second in 0..expected.size - 1 by 7 {
    (now, next, rises) = (expected[second], expected[second + 1], curve.rises[second])
    expect now.top_oil - 0.001 <= rises.top_oil <= next.top_oil + 0.001
    expect now.hot_spot - 0.001 <= rises.hot_spot_over_ambient() <= next.hot_spot + 0.001
  }
}

// Each second is heated at its final load, so the curve is at least as hot as the model, and no
// hotter than the model would be if the load climbed a second sooner.
fn expect_model_agrees(unit: Unit, proposal: Proposal) {
  on_time = model.points(unit, proposal, horizon)
  early = model.points(unit, proposal, horizon, lead: 1)
  for second, rises in Curve(unit, proposal).rises {
    (low, high) = (on_time[second], early[second])
    expect low.top_oil - 0.001 <= rises.top_oil <= high.top_oil + 0.001
    expect low.hot_spot - 0.001 <= rises.top_oil + rises.hot_spot <= high.hot_spot + 0.001
  }
}

test "a plausible unit's curve agrees with the plain model" (seed: u64, proposal: Proposal) {
  expect_model_agrees(plausible_unit(seed), proposal)
}

test "any accepted unit's curve agrees with the plain model" (unit: Unit, proposal: Proposal) {
  expect_model_agrees(unit, proposal)
}

test "the hot spot settles by the unit's own winding exponent" {
  // At twice the nameplate load, 25 K is multiplied by 4 to the power of the exponent.
  (winding_exponent, settled) = each((0.6, 57.435), (0.8, 75.786), (1.0, 100.0))
  curve = Curve(Unit { ..unit_with(""), winding_exponent }, Proposal { overload: 200 })
  expect curve.rises[horizon].hot_spot.is_near(settled, 0.001)
}

test "no accepted unit has a rise that's negative or isn't finite" (
  unit: Unit,
  proposal: Proposal,
) {
  curve = Curve(unit, proposal)
  expect curve.rises.all(rises => 0.0 <= rises.top_oil < 2000.0 and 0.0 <= rises.hot_spot < 2000.0)
}
