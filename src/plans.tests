import ./helpers { at }

// The plan is agreed at 07:00, and a call may be 15 minutes early.
fn next_after(plan: Plan, heard: Moment) -> Moment { plan.next_contact(at(7), heard, heard, 15m) }

fn zone(from: Moment, until: Moment, declared: Moment = at(7)) -> DeclaredZone {
  DeclaredZone { declared, zone: DeadZone { from, until } }
}

test "the next contact is the soonest of a call, the return and the longest silence" {
  plan = Plan { longest_silence: 5h, calls: [at(18), at(10)], back: at(20) }
  expect next_after(plan, at(7)) == at(10)
  expect next_after(plan, at(10)) == at(15)
  expect next_after(plan, at(15)) == at(18)
  expect next_after(plan, at(18)) == at(20)
  expect next_after(plan, at(20)) == at(25)
}

test "a call may be a little early, but the return may not" {
  plan = Plan { longest_silence: 12h, calls: [at(12)], back: at(20) }
  expect next_after(plan, at(11, 44)) == at(12)
  expect next_after(plan, at(11, 45)) == at(20)
  expect next_after(plan, at(19, 59)) == at(20)
}

test "one contact doesn't stand in for two calls" {
  plan = Plan { longest_silence: 12h, calls: [at(7, 10), at(12), at(12, 10), at(18)] }
  expect next_after(plan, at(7)) == at(7, 10)
  expect next_after(plan, at(11, 58)) == at(12, 10)
  expect next_after(plan, at(12, 5)) == at(12, 10)
  expect next_after(plan, at(12, 6)) == at(18)
}

test "a contact in a dead zone is due when the zone ends" {
  zones = [zone(at(11), at(14))]
  expect allow_for_dead_zones(at(10, 59), zones) == at(10, 59)
  expect allow_for_dead_zones(at(11), zones) == at(14)
  expect allow_for_dead_zones(at(14), zones) == at(14)
}

test "dead zones that touch run together in any order, and a gap ends them" {
  zones = [zone(at(16, 1), at(20)), zone(at(14), at(16)), zone(at(11), at(14))]
  expect allow_for_dead_zones(at(12), zones) == at(16)
}

test "a dead zone that's declared after the contact was missed excuses nothing" {
  expect allow_for_dead_zones(at(12), [zone(at(11), at(14), declared: at(12))]) == at(14)
  expect allow_for_dead_zones(at(12), [zone(at(11), at(14), declared: at(12, 1))]) == at(12)
}
