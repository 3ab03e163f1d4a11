import ./cooling { Load, Stages }
import ./proposal { Proposal, clock }
import ./samples {
  header, mf_1, pine_gap, plausible_unit, some_outage, three_stages, unit_in, unit_with,
}
import ./study { Outcome }

fn most(unit: Unit, proposal: Proposal) -> MostLoad { find(unit, proposal.conditions()) }

fn allowed(unit: Unit, proposal: Proposal, overload: Overload) -> Text {
  clock(Outcome(unit, Proposal { ..proposal, overload }).allowance.seconds())
}

test "the most load is the last percent that's allowed the needed time" {
  unit = unit_with(three_stages)
  expect most(unit, Proposal {})
    == MostLoad { percent: 124, limited_by: :hot_spot, has_stage_off: false }
  expect allowed(unit, Proposal {}, 124) == "4:38:07"
    and allowed(unit, Proposal {}, 125) == "3:55:07"
}

test "a life budget lowers it, to none if 100 % falls short" {
  unit = unit_with(three_stages)
  expect most(unit, Proposal { life_budget: 24 })
    == MostLoad { percent: 122, limited_by: :life, has_stage_off: false }
  expect most(unit, Proposal { life_budget: 1 })
    == MostLoad { percent: none, limited_by: :life, has_stage_off: false }
  expect allowed(unit, Proposal { life_budget: 1 }, 100) == "2:55:36"
}

test "a load that falls short ends the search, even if a pump saves a heavier one" {
  (unit, all_day) = (unit_in(header + mf_1), Proposal { needed_quarters: 96 })
  expect most(unit, all_day)
    == MostLoad { percent: 116, limited_by: :hot_spot, has_stage_off: false }
  expect allowed(unit, all_day, 117) == "7:14:17"
  expect [120, 121, 122].all(overload => allowed(unit, all_day, overload) == "24:00:00")
}

test "exactly the needed time is enough, and a longer climb is needed instead" {
  unit = unit_with(three_stages)
  expect most(unit, Proposal { needed_quarters: each(1, 2) }).percent == 191
  expect allowed(unit, Proposal {}, 191) == "0:30:00"
  expect most(unit, Proposal { climb_minutes: 360, needed_quarters: each(1, 24) }).percent == 133
}

test "the top oil can end it, even before the overload begins" {
  expect most(unit_in(pine_gap("110")), Proposal {})
    == MostLoad { percent: 125, limited_by: :top_oil, has_stage_off: false }
  expect most(unit_in(pine_gap("75")), Proposal {})
    == MostLoad { percent: none, limited_by: :top_oil, has_stage_off: false }
}

test "nothing limits a unit that carries 300 %" {
  unit = Unit { ..unit_with("fan 300 0.9 150"), hot_spot_limit: 250.0 }
  expect most(unit, Proposal { ambient: -60, needed_quarters: 1 })
    == MostLoad { percent: 300, limited_by: none, has_stage_off: false }
}

test "it's marked only if a four-word stage stays off at that very load" {
  expect most(unit_with(""), Proposal {}).percent == 136
  expect most(unit_with("fan 136.01 0.8 180"), Proposal {}).has_stage_off
  expect not most(
    unit_with(each("fan 136 0.8 180", "fan 200 0.8 180 50")),
    Proposal {},
  ).has_stage_off
}

test "none is lower than any percent" {
  percents: List<Overload?> = [none, 100, 101, 300]
  loads = percents.map(percent => MostLoad { percent, limited_by: none, has_stage_off: false })
  for rank, load in loads {
    for other_rank, other in loads { expect load.is_higher_than(other) == (rank > other_rank) }
  }
}

// The ticket's rule, by a study of every percent and with no shortcut.
fn slow_most_load(unit: Unit, proposal: Proposal) -> MostLoad {
  needed = max(900 * proposal.needed_quarters, 60 * proposal.climb_minutes)
  var most = MostLoad { percent: none, limited_by: none, has_stage_off: false }
  for overload in 100..=300 {
    outcome = Outcome(unit, Proposal { ..proposal, overload })
    if outcome.allowance.seconds() < needed {
      rises = outcome.curve.rises[if outcome.allowance is :until(last) { last + 1 } else { 0 }]
      air = F64(proposal.ambient)
      most.limited_by = if air + (rises.top_oil + rises.hot_spot) >= unit.hot_spot_limit {
        :hot_spot
      } else if unit.top_oil_limit is some(limit) and air + rises.top_oil >= limit {
        :top_oil
      } else {
        :life
      }

      break
    }

    most.percent = overload
    most.has_stage_off = unit.stages.list.any(
      stage => not stage.has_own_rise and stage.switching_load > Load(overload)
    )
  }

  most
}

test "a plausible unit's most load is what a study of every percent gives" (
  seed: u64,
  drawn: Proposal,
  has_budget: Bool,
) {
  set_time_limit(120s)
  proposal = Proposal { ..drawn, life_budget: if has_budget { drawn.life_budget } else { 0 } }
  expect most(plausible_unit(seed), proposal) == slow_most_load(plausible_unit(seed), proposal)
}

test "so is any accepted unit's" (unit: Unit, proposal: Proposal) {
  set_time_limit(120s)
  expect most(unit, proposal) == slow_most_load(unit, proposal)
}

test "with stages out, it's that of the ones before them, and a later four-word stage marks it" (
  seed: u64,
  proposal: Proposal,
) {
  unit = plausible_unit(seed)
  (outage, stages) = (some_outage(unit, seed), unit.stages.list)
  first_out = outage.stages.first() else stages.size
  var expected = most(Unit { ..unit, stages: Stages.accept(stages[..first_out]) }, proposal)
  if expected.percent is not none and stages[first_out..].any(stage => not stage.has_own_rise) {
    expected.has_stage_off = true
  }

  expect find(unit, proposal.conditions(), outage) == expected
}
