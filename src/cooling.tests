fn fans_at(loads: [Load]) -> List<Stage> {
  cooling = Cooling { top_oil_rise: 50.0, oil_exponent: 0.9, oil_minutes: 120.0 }
  loads.map(switching_load => Stage {
    equipment: :fan,
    switching_load,
    cooling,
    has_own_rise: false,
  })
}

test "rising switching loads are accepted, and so is a unit with no stages" {
  expect Stages.accept(fans_at([60, 60.01, 100])).list.size == 3
  expect Stages.accept([]).list.is_empty()
}

test "a tie or a drop is refused, and the stage at fault is named" {
  expect Stages.accept(fans_at([60, 60])) fails OutOfOrder { index: 1 }
  expect Stages.accept(fans_at([60, 80, 70])) fails OutOfOrder { index: 2 }
}

test "an exponent's bounds include their ends" {
  expect Exponent.of(each(0.6, 1.0)) is not none
  expect Exponent.of(each(0.599, 1.001, F64.nan())) is none
}

test "a switching point moves only between its neighbors" {
  var stages = Stages.accept(fans_at([60, 80, 100]))
  expect not stages.move(1, 60) and not stages.move(1, 100) and not stages.move(0, 90)
  expect stages.move(1, 99) and stages.move(0, 0) and stages.move(2, 300)
  expect stages.list == fans_at([0, 99, 300])
}
