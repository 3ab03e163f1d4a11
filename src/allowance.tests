import ./model
import ./proposal { Conditions, Proposal }
import ./samples { three_stages, unit_with }
import ./unit { Limit }

// The hot spot stays exactly 75 K above the ambient air.
fn steady_curve() -> Curve {
  Curve(unit_with(""), Conditions { load_before: 100 }.at(100))
}

fn limited(hot_spot_limit: F64, top_oil_limit: Limit? = none) -> Unit {
  Unit { ..unit_with(""), hot_spot_limit, top_oil_limit }
}

test "top oil that's exactly at its limit has reached it" {
  expect find(steady_curve(), 35, limited(140.0, 85.0)) == :no_time
  expect find(steady_curve(), 34, limited(140.0, 85.0)) == :whole_day
}

test "the oil's first crossing counts, even if a stage then cools it" {
  unit = Unit { ..unit_with("pump 150 0.8 30 30"), hot_spot_limit: 200.0, top_oil_limit: 100.0 }
  curve = Curve(unit, Conditions { climb_minutes: 720 }.at(150))
  expect curve.rises[horizon].top_oil_celsius(35) < 100.0
  expect find(curve, 35, unit) is :until(second) and second < 720 * 60
}

test "a hot spot that's exactly at its limit has reached it" {
  expect find(steady_curve(), 35, limited(110.0)) == :no_time
  expect find(steady_curve(), 34, limited(110.0)) == :whole_day
}

test "the first crossing counts, even if the hot spot then cools" {
  // The exponent drops when the pump starts at the top of the climb, and the oil cools again.
  proposal = Conditions { ambient: 30, load_before: 100, climb_minutes: 600 }.at(150)
  curve = Curve(unit_with("fan 50 1.0 30; pump 150 0.6 30"), proposal)
  expect curve.rises[horizon].hot_spot_celsius(30) < 160.0
  expect find(curve, 30, limited(160.0)) is :until(second) and second < 600 * 60
}

// The tests of any unit in study.tests allow 0.001 K, which is many seconds where the curve is
// flat.
test "the allowed duration is within two seconds of the plain model's" (proposal: Proposal) {
  unit = unit_with(three_stages)
  allowed = find(Curve(unit, proposal), proposal.conditions.ambient, limited(140.0)).seconds()
  points = model.points(unit, proposal, min(allowed + 2, horizon))
  reached = points.find_where(point => F64(proposal.conditions.ambient) + point.hot_spot >= 140.0)
  expect if reached is some(first) { allowed <= first } else { allowed >= horizon - 1 }
}

test "a hotter day or a heavier load never buys time" (proposal: Proposal) {
  unit = unit_with("")
  curve = Curve(unit, proposal)
  allowed = find(curve, proposal.conditions.ambient, limited(140.0)).seconds()
  expect find(curve, 60, limited(140.0)).seconds() <= allowed
  heavier = Curve(unit, Proposal { ..proposal, overload: 300 })
  expect find(heavier, proposal.conditions.ambient, limited(140.0)).seconds() <= allowed
}

test "aging matches the loading guide's table" {
  expect aging_rate(110.0) == 1.0
  expect aging_rate(80.0).is_near(0.0358, 0.0001)
  expect aging_rate(120.0).is_near(2.7089, 0.0001)
  expect aging_rate(140.0).is_near(17.1994, 0.001)
}

test "a day at 110 °C costs a day of life" {
  expect hours_of_life(steady_curve(), 35, horizon) == 24.0
  expect hours_of_life(steady_curve(), 45, 3600).is_near(2.7089, 0.0001)
  expect hours_of_life(steady_curve(), 45, 0) == 0.0
  expect percent_of_life(24.0).is_near(0.0133, 0.0001)
}

test "a budget may be spent to the last second, and no further" {
  expect find(steady_curve(), 35, limited(140.0), budget: 24) == :whole_day
  expect find(steady_curve(), 35, limited(140.0), budget: 23) == :until(23 * 3600)
}

test "a budget that one second would overspend allows 0:00:00" {
  curve = Curve(
    Unit { ..unit_with(""), hot_spot_rise: 130.0 },
    Proposal { conditions: Conditions { load_before: 100 } },
  )
  expect find(curve, 60, limited(250.0), budget: 1) == :until(0)
}

test "on a tie, the hot spot ends an allowance before the top oil, and that before the budget" {
  curve = Curve(unit_with(""), Proposal {})
  :until(last) = find(curve, 35, limited(140.0), budget: 1) else panic("the budget ends it")
  next = curve.rises[last + 1]
  (hot_spot, oil) = (next.hot_spot_celsius(35), next.top_oil_celsius(35))
  for (unit, cause) in [
    (limited(hot_spot, oil), Cause.hot_spot),
    (limited(140.0, oil), Cause.top_oil),
    (limited(140.0, 120.0), Cause.life),
  ] {
    allowed = find(curve, 35, unit, budget: 1)
    expect allowed == :until(last) and allowed.cause(curve, 35, unit) == cause
  }
}
