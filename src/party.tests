import ./helpers { at }

fn calling_at(call: Moment) -> Plan { Plan { longest_silence: 24h, calls: [call] } }

// The promise of someone who has been in the party since 07:00.
fn owed(party: Party, heard: Moment, left: Moment? = none) -> Promise {
  party.promise(at(7), left, heard, 0s)
}

test "a new plan releases only those who have been heard since it was agreed" {
  var party = Party(calling_at(at(12)), at(7))
  party.change_plan(calling_at(at(18)), at(10))
  expect owed(party, at(9, 59))
    == Promise { promised: at(12), due: at(12), is_from_earlier_plan: true }

  expect owed(party, at(10)) == Promise { promised: at(18), due: at(18) }
}

test "a new plan binds everyone who's still in the party" {
  var party = Party(calling_at(at(12)), at(7))
  party.change_plan(calling_at(at(11)), at(10))
  expect owed(party, at(7)).due == at(11)
  expect owed(party, at(7), left: at(10)).due == at(12)
}

test "a plan that arrives late doesn't replace a newer one" {
  var party = Party(calling_at(at(12)), at(7))
  party.change_plan(calling_at(at(18)), at(10))
  party.change_plan(calling_at(at(20)), at(9))
  expect owed(party, at(10)).due == at(18)
}

test "a plan that's corrected at once binds nobody" {
  var party = Party(calling_at(at(12)), at(7))
  party.change_plan(calling_at(at(11)), at(10))
  party.change_plan(calling_at(at(18)), at(10))
  expect owed(party, at(7)).due == at(12)
}

test "a dead zone excuses neither those who had left nor a later plan" {
  var party = Party(calling_at(at(12)), at(7))
  party.declare(DeadZone { from: at(11), until: at(14) }, at(9))
  expect owed(party, at(7)) == Promise { promised: at(12), due: at(14) }
  expect owed(party, at(7), left: at(8)).due == at(12)

  party.change_plan(calling_at(at(13)), at(10))
  expect owed(party, at(10)).due == at(13)
}

test "a plan that arrives late takes over the dead zones that were declared after it" {
  var party = Party(calling_at(at(12)), at(7))
  party.declare(DeadZone { from: at(11), until: at(14) }, at(9))
  party.declare(DeadZone { from: at(13), until: at(16) }, at(10))
  party.change_plan(Plan { longest_silence: 3h, calls: [at(13)] }, at(9))
  expect owed(party, at(9)).due == at(12)
  expect owed(party, at(10)).due == at(16)
}

test "a dead zone that's declared just before a new plan stays with the old one" {
  var party = Party(calling_at(at(12)), at(7))
  party.declare(DeadZone { from: at(11), until: at(14) }, at(9))
  party.change_plan(calling_at(at(18)), at(9))
  expect owed(party, at(7)) == Promise { promised: at(12), due: at(14), is_from_earlier_plan: true }
}

test "a route lasts until another is given, but isn't passed on with the party's name" {
  var party = Party(Plan { longest_silence: 6h, route: "the col" }, at(7))
  party.change_plan(calling_at(at(18)), at(10))
  expect party.route() == "the col"
  party.change_plan(Plan { longest_silence: 6h, route: "the lake" }, at(11))
  expect party.route() == "the lake"
  party.form_again(calling_at(at(18)), at(12))
  expect party.route() is none
}

test "a route outlasts a correction in the same minute that gives none" {
  var party = Party(Plan { longest_silence: 6h, route: "the col" }, at(7))
  party.change_plan(calling_at(at(18)), at(7))
  expect party.route() == "the col"
  party.form_again(calling_at(at(18)), at(7))
  expect party.route() is none
}
