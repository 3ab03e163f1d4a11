const climb = Conditions { load_before: 70, climb_minutes: 30 }.at(140)

test "the load climbs in a straight line, and then holds" {
  expect climb.load_at(0) == 0.7 and climb.load_at(900) == 1.05
  expect climb.load_at(each(1800, 1801, horizon)) == 1.4
}

test "a stage engages at the first whole second when the load has reached its switching load" {
  expect climb.engagement(105) == :at(900)
  expect climb.engagement(80) == :at(258)  // The load passes 80 % after 257.1 seconds.
  expect climb.engagement(70.01) == :at(1)
  expect climb.engagement(140) == :at(1800)
}

test "a stage outside the climb's loads doesn't switch" {
  expect climb.engagement(each(0, 70)) == :already_on
  expect climb.engagement(140.01) == :stays_off
}

test "a sudden overload engages its stages at time zero" {
  sudden = Conditions { ..climb.conditions, climb_minutes: 0 }.at(140)
  expect sudden.load_at(0) == 1.4 and sudden.engagement(each(71, 140)) == :at(0)
}

test "a load that stays at nameplate switches nothing" {
  flat = Conditions { load_before: 100 }.at(100)
  expect flat.engagement(100) == :already_on and flat.engagement(100.01) == :stays_off
}

// The moment is found in whole numbers, and the heating uses a float.
test "the load that heats the unit first reaches a stage's load at the reported moment" (
  proposal: Proposal,
  load: Load,
) {
  is_reached = List.filled_by(
    proposal.conditions.climb_minutes * 60 + 1,
    second => 100.0 * proposal.load_at(second) + 1e-9 >= F64(load),
  )

  expect is_reached.find(true) == match proposal.engagement(load) {
    :already_on => 0
    :at(moment) => moment
    :stays_off => none
  }
}

test "every second of the day reads back from the clock" {
  for second in 0..=horizon {
    [hours, minutes, seconds] = clock(second).split(':').list() else panic("it has three parts")
    expect hours.to_int() == second / 3600
    expect minutes.size == 2 and minutes.to_int() == second % 3600 / 60
    expect seconds.size == 2 and seconds.to_int() == second % 60
  }
}
