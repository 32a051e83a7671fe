import ./entries { Event, Message }
import ./escalation { Stage }
import ./helpers { at }
import ./plans { Plan }

fn calling_at(calls: List<Moment>) -> Plan { Plan { longest_silence: 24h, calls } }

// Ana, Ben and Carla set out at 07:00, and promise calls at 12:00 and 18:00. Dev stays at camp.
fn summit_day() -> Expedition {
  var camp = Expedition(Table([
    Stage { name: "call", action: "Call them", fair: 30m, poor: 30m, storm: 30m },
    Stage { name: "search", action: "Send a team", fair: 4h, poor: 2h, storm: 1h },
  ]))

  camp.enter(at(6), :arrive(["Ana", "Ben", "Carla", "Dev"]))
  plan = calling_at([at(12), at(18)])
  camp.enter(at(7), :depart(NewParty { who: ["Ana", "Ben", "Carla"], name: "Summit", plan }))
  camp
}

fn Expedition.enter(edit self, time: Moment, take event: Event) {
  @record(Entry { at: time, event })
}

fn Expedition.check_in(edit self, time: Moment, who: Who) {
  @enter(time, :message(Message { who, heard: time }))
}

fn Expedition.relay(edit self, time: Moment, who: Who, heard: Moment) {
  @enter(time, :message(Message { who, heard, via: "Refugio" }))
}

// Each person's level, with - for someone who's accounted for.
fn Expedition.levels(self, now: Moment) -> Text {
  @statuses(now).map(each => if each.alert is some(alert) { "{alert.level}" } else { "-" }).join("")
}

test "silence climbs the table" {
  camp = summit_day()
  expect [at(12), at(12, 1), at(12, 30), at(16)].map(now => camp.levels(now))
    == ["----", "000-", "111-", "222-"]
}

test "a check-in clears only the people it accounts for" {
  var camp = summit_day()
  camp.check_in(at(13), ["Ana", "Ben"])
  expect camp.levels(at(13)) == "--1-"
  camp.enter(at(16), :come_back(["Ana"]))
  expect camp.levels(at(19)) == "-12-"
  camp.check_in(at(19), ["Summit"])
  expect camp.levels(at(19)) == "----"
  expect camp.statuses(at(19))[0].last_contact.heard == at(16)
}

test "a relayed message counts from when they were heard" {
  var camp = summit_day()
  camp.relay(at(19), ["Summit"], at(11))
  expect camp.levels(at(19)) == "222-"
  camp.relay(at(19), ["Summit"], at(12, 10))
  expect camp.levels(at(19)) == "111-"

  camp.relay(at(20), ["Summit"], at(9))
  expect camp.statuses(at(20))[0].last_contact == Contact { heard: at(12, 10), via: "Refugio" }
}

test "a relay from before their return doesn't put anyone back in the field" {
  var camp = summit_day()
  camp.enter(at(11), :come_back(["Summit"]))
  camp.relay(at(12), ["Summit"], at(10))
  expect camp.statuses(at(40)).all(each => each.place is :camp and each.promise is none)
}

test "a relay is for the party that had the name at the time" {
  var camp = summit_day()
  camp.enter(at(9), :come_back(["Summit"]))
  camp.enter(at(10), :depart(NewParty { who: ["Dev"], name: "Summit", plan: calling_at([at(11)]) }))
  camp.relay(at(12), ["Summit"], at(8))
  expect camp.levels(at(12)) == "---1"
}

test "a stage that a storm brought on outlasts the storm" {
  var camp = summit_day()
  camp.enter(at(13), :weather(:storm))
  camp.enter(at(13, 30), :weather(:fair))
  expect camp.levels(at(14)) == "222-"
}

test "an entry that contradicts the log is refused" {
  var camp = summit_day()
  expect camp.check_in(at(6, 59), ["Ana"]) fails :out_of_order
  expect camp.relay(at(9), ["Ana"], at(9, 1)) fails :heard_in_future
  expect camp.check_in(at(9), []) fails :nobody_named
  expect camp.check_in(at(9), ["Ana", "Anna"]) fails :unknown("Anna")
  expect camp.check_in(at(9), ["Dev"]) fails :not_in_field("Dev")
  expect camp.relay(at(9), ["Summit"], at(6, 30)) fails :empty_party("Summit")
  expect camp.enter(at(9), :come_back(["Dev"])) fails :not_in_field("Dev")

  name = each("Ana", "Summit", "Eve")
  expect camp.enter(at(9), :arrive(["Eve", name])) fails :name_taken(name)
}

test "a departure needs people at camp, a free name and a plan that lies ahead" {
  var camp = summit_day()
  lake = NewParty { who: ["Dev"], name: "Lake", plan: calling_at([at(10)]) }
  expect camp.enter(at(9), :depart(NewParty { ..lake, who: ["Ana"] })) fails :not_at_camp("Ana")
  expect camp.enter(at(10), :depart(lake)) fails :plan_in_past

  name = each("Ana", "Summit")
  expect camp.enter(at(9), :depart(NewParty { ..lake, name })) fails :name_taken(name)
}
