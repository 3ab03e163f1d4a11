import ./cooling { Load, Stages }
import ./proposal { LifeBudget, clock }
import ./samples {
  header, mf_1, pine_gap, plausible_unit, some_outage, three_stages, unit_in, unit_with,
}
import ./study { Outcome }

fn allowed(unit: Unit, conditions: Conditions, overload: Overload) -> Text {
  clock(Outcome(unit, conditions.at(overload)).allowance.seconds())
}

test "the most load is the last percent that's allowed the needed time" {
  unit = unit_with(three_stages)
  expect find(unit, Conditions {})
    == MostLoad { percent: 124, limited_by: :hot_spot, has_stage_off: false }
  expect allowed(unit, Conditions {}, 124) == "4:38:07"
    and allowed(unit, Conditions {}, 125) == "3:55:07"
}

test "a life budget lowers the most load, to none if 100 % falls short" {
  unit = unit_with(three_stages)
  expect find(unit, Conditions { life_budget: 24 })
    == MostLoad { percent: 122, limited_by: :life, has_stage_off: false }
  expect find(unit, Conditions { life_budget: 1 })
    == MostLoad { percent: none, limited_by: :life, has_stage_off: false }
  expect allowed(unit, Conditions { life_budget: 1 }, 100) == "2:55:36"
}

test "a load that falls short ends the search, even if a pump saves a heavier one" {
  (unit, all_day) = (unit_in(header + mf_1), Conditions { needed_quarters: 96 })
  expect find(unit, all_day)
    == MostLoad { percent: 116, limited_by: :hot_spot, has_stage_off: false }
  expect allowed(unit, all_day, 117) == "7:14:17"
  expect [120, 121, 122].all(overload => allowed(unit, all_day, overload) == "24:00:00")
}

test "exactly the needed time is enough, and a longer climb is needed instead" {
  unit = unit_with(three_stages)
  expect find(unit, Conditions { needed_quarters: each(1, 2) }).percent == 191
  expect allowed(unit, Conditions {}, 191) == "0:30:00"
  expect find(unit, Conditions { climb_minutes: 360, needed_quarters: each(1, 24) }).percent == 133
}

test "the top oil can limit the most load, even before the overload begins" {
  expect find(unit_in(pine_gap("110")), Conditions {})
    == MostLoad { percent: 125, limited_by: :top_oil, has_stage_off: false }
  expect find(unit_in(pine_gap("75")), Conditions {})
    == MostLoad { percent: none, limited_by: :top_oil, has_stage_off: false }
}

test "nothing limits a unit that carries 300 %" {
  unit = Unit { ..unit_with("fan 300 0.9 150"), hot_spot_limit: 250.0 }
  expect find(unit, Conditions { ambient: -60, needed_quarters: 1 })
    == MostLoad { percent: 300, limited_by: none, has_stage_off: false }
}

test "a most load is marked only if a four-word stage stays off at that very load" {
  expect find(unit_with(""), Conditions {}).percent == 136
  expect find(unit_with("fan 136.01 0.8 180"), Conditions {}).has_stage_off
  expect not find(
    unit_with(each("fan 136 0.8 180", "fan 200 0.8 180 50")),
    Conditions {},
  ).has_stage_off
}

test "none is lower than any percent" {
  percents: List<Overload?> = [none, 100, 101, 300]
  loads = percents.map(percent => MostLoad { percent, limited_by: none, has_stage_off: false })
  for rank, load in loads {
    for other_rank, other in loads { expect load.is_higher_than(other) == (rank > other_rank) }
  }
}

// The highest percent that's allowed the needed time, along with every one from 100 up to it. It's
// found by a study of each in turn, with no shortcut.
fn slow_most_load(unit: Unit, conditions: Conditions) -> MostLoad {
  needed = max(900 * conditions.needed_quarters, 60 * conditions.climb_minutes)
  var most = MostLoad { percent: none, limited_by: none, has_stage_off: false }
  for overload in 100..=300 {
    outcome = Outcome(unit, conditions.at(overload))
    if outcome.allowance.seconds() < needed {
      rises = outcome.curve.rises[if outcome.allowance is :until(last) { last + 1 } else { 0 }]
      air = F64(conditions.ambient)
      most.limited_by = if air + (rises.top_oil + rises.hot_spot) >= unit.hot_spot_limit {
        :hot_spot
      } else if unit.top_oil_limit is some(limit) and air + rises.top_oil >= limit {
        :top_oil
      } else {
        :life
      }

      break
    }

    most.percent = overload
    most.has_stage_off = unit.stages.list.any(
      stage => not stage.has_own_rise and stage.switching_load > Load(overload)
    )
  }

  most
}

test "a plausible unit's most load is what a study of every percent gives" (
  seed: u64,
  drawn: Conditions,
  budget: LifeBudget,
  has_budget: Bool,
) {
  set_time_limit(120s)
  conditions = Conditions { ..drawn, life_budget: if has_budget { budget } else { none } }
  expect find(plausible_unit(seed), conditions) == slow_most_load(plausible_unit(seed), conditions)
}

test "any accepted unit's most load is what a study of every percent gives" (
  unit: Unit,
  conditions: Conditions,
) {
  set_time_limit(120s)
  expect find(unit, conditions) == slow_most_load(unit, conditions)
}

test "the most load counts only the stages before an outage, and a later four-word stage marks it" (
  seed: u64,
  conditions: Conditions,
) {
  unit = plausible_unit(seed)
  (outage, stages) = (some_outage(unit, seed), unit.stages.list)
  first_out = outage.stages.first() else stages.size
  var expected = find(Unit { ..unit, stages: Stages.accept(stages[..first_out]) }, conditions)
  if expected.percent is not none and stages[first_out..].any(stage => not stage.has_own_rise) {
    expected.has_stage_off = true
  }

  expect find(unit, conditions, outage) == expected
}
