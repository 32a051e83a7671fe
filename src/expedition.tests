import ./entries { Event, Message }
import ./helpers { at }
import ./plans { DeadZone, Plan }

fn calling_at(calls: List<Moment>) -> Plan { Plan { longest_silence: 24h, calls } }

// Ana, Ben and Carla set out at 07:00, and promise calls at 12:00 and 18:00. Dev stays at camp.
fn camp_with_summit_out() -> Expedition {
  var camp = Expedition(Table([
    Stage { name: "call", action: "Call them", fair: 30m, poor: 30m, storm: 30m },
    Stage { name: "search", action: "Send a team", fair: 4h, poor: 2h, storm: 1h },
  ]))

  camp.enter(at(6), :arrive(["Ana", "Ben", "Carla", "Dev"]))
  plan = calling_at([at(12), at(18)])
  camp.enter(at(7), :depart(NewParty { who: ["Ana", "Ben", "Carla"], name: "Summit", plan }))
  camp
}

fn Expedition.enter(edit self, time: Moment, take event: Event) {
  @record(Entry { at: time, event })
}

fn Expedition.check_in(edit self, time: Moment, who: Who) {
  @enter(time, :message(Message { who, heard: time }))
}

fn Expedition.relay(edit self, time: Moment, who: Who, heard: Moment, changes: List<Change> = []) {
  @enter(time, :message(Message { who, heard, via: "Refugio", changes }))
}

// Each person's level, with - for someone who's accounted for.
fn Expedition.levels(self, now: Moment) -> Text {
  @statuses(now).map(each => if each.alert is some(alert) { "{alert.level}" } else { "-" }).join("")
}

test "silence climbs the table" {
  camp = camp_with_summit_out()
  expect [at(12), at(12, 1), at(12, 30), at(16)].map(now => camp.levels(now))
    == ["----", "000-", "111-", "222-"]
}

test "a check-in clears only the people it accounts for" {
  var camp = camp_with_summit_out()
  camp.check_in(at(13), ["Ana", "Ben"])
  expect camp.levels(at(13)) == "--1-"
  camp.enter(at(16), :come_back(["Ana"]))
  expect camp.levels(at(19)) == "-12-"
  camp.check_in(at(19), ["Summit"])
  expect camp.levels(at(19)) == "----"
  expect camp.statuses(at(19))[0].last_contact.heard == at(16)
}

test "a relayed message counts from when they were heard" {
  var camp = camp_with_summit_out()
  camp.relay(at(19), ["Summit"], at(11))
  expect camp.levels(at(19)) == "222-"
  camp.relay(at(19), ["Summit"], at(12, 10))
  expect camp.levels(at(19)) == "111-"

  camp.relay(at(20), ["Summit"], at(9))
  expect camp.statuses(at(20))[0].last_contact == Contact { heard: at(12, 10), via: "Refugio" }
}

test "a relay from before their return doesn't put anyone back in the field" {
  var camp = camp_with_summit_out()
  camp.enter(at(11), :come_back(["Summit"]))
  camp.relay(at(12), ["Summit"], at(10))
  expect camp.statuses(at(40)).all(each => each.place is :camp and each.promise is none)
}

test "a relay is for the party that had the name at the time" {
  var camp = camp_with_summit_out()
  camp.enter(at(9), :come_back(["Summit"]))
  camp.enter(at(10), :depart(NewParty { who: ["Dev"], name: "Summit", plan: calling_at([at(11)]) }))
  camp.relay(at(12), ["Summit"], at(8))
  expect camp.levels(at(12)) == "---1"
}

test "a stage that a storm brought on outlasts the storm" {
  var camp = camp_with_summit_out()
  camp.enter(at(13), :weather(:storm))
  camp.enter(at(13, 30), :weather(:fair))
  expect camp.levels(at(14)) == "222-"
}

test "an entry that contradicts the log is refused" {
  var camp = camp_with_summit_out()
  expect camp.check_in(at(6, 59), ["Ana"]) fails :out_of_order
  expect camp.relay(at(9), ["Ana"], at(9, 1)) fails :heard_in_future
  expect camp.check_in(at(9), []) fails :nobody_named
  expect camp.check_in(at(9), ["Ana", "Anna"]) fails :unknown("Anna")
  expect camp.check_in(at(9), ["Dev"]) fails :not_in_field("Dev")
  expect camp.relay(at(9), ["Summit"], at(6, 30)) fails :empty_party("Summit")
  expect camp.enter(at(9), :come_back(["Dev"])) fails :not_in_field("Dev")

  name = each("Ana", "Summit", "Eve")
  expect camp.enter(at(9), :arrive(["Eve", name])) fails :name_taken(name)
}

test "a departure needs people at camp, a free name and a plan that lies ahead" {
  var camp = camp_with_summit_out()
  lake = NewParty { who: ["Dev"], name: "Lake", plan: calling_at([at(10)]) }
  expect camp.enter(at(9), :depart(NewParty { ..lake, who: ["Ana"] })) fails :not_at_camp("Ana")
  expect camp.enter(at(10), :depart(lake)) fails :plan_in_past

  name = each("Ana", "Summit")
  expect camp.enter(at(9), :depart(NewParty { ..lake, name })) fails :name_taken(name)
}

fn carla_splits_off(call: Moment) -> Change {
  :split(NewParty { who: ["Carla"], name: "Valley", plan: calling_at([call]) })
}

fn dead_zone(from: Moment, until: Moment) -> Change {
  :dead_zone("Summit", DeadZone { from, until })
}

test "after a split each party answers for itself, and after a rejoin they share a plan" {
  var camp = camp_with_summit_out()
  camp.check_in(at(12), ["Summit"])
  camp.enter(at(12), :change(carla_splits_off(at(14))))
  camp.check_in(at(15), ["Summit"])
  expect camp.levels(at(15)) == "--1-"

  camp.enter(at(16), :change(:join(["Valley"], "Summit")))
  expect camp.levels(at(16)) == "--1-"
  camp.check_in(at(17), ["Summit"])
  expect camp.statuses(at(17))[2].promise == Promise { promised: at(18), due: at(18) }
  expect camp.check_in(at(17), ["Valley"]) fails :empty_party("Valley")
}

test "a relay covers those who were in the party then, and not those who are now" {
  var camp = camp_with_summit_out()
  camp.enter(at(8), :depart(NewParty { who: ["Dev"], name: "Lake", plan: calling_at([at(12)]) }))
  camp.enter(at(13), :change(carla_splits_off(at(20))))
  camp.enter(at(13), :change(:join(["Dev"], "Summit")))
  camp.relay(at(14), ["Summit"], at(12))
  expect camp.levels(at(14)) == "---1"
}

test "no change of plan or party excuses someone who hasn't been heard" {
  var camp = camp_with_summit_out()
  camp.enter(
    each(at(11), at(13)),
    :change(each(Change.plan("Summit", calling_at([at(20)])), carla_splits_off(at(20)))),
  )

  expect camp.levels(at(13)) == "111-"
}

test "a dead zone that's declared in time puts the contact off, and a late one doesn't" {
  var camp = camp_with_summit_out()
  camp.enter(at(8), :change(dead_zone(at(11), at(14))))
  expect camp.levels(at(14)) == "----"
  camp.enter(at(15), :change(dead_zone(at(11), at(20))))
  expect camp.levels(at(15)) == "111-"
}

test "a new plan has no dead zones, even ones that were declared in the same minute" {
  var camp = camp_with_summit_out()
  now = each(at(7), at(8))
  camp.check_in(now, ["Summit"])
  camp.enter(now, :change(dead_zone(at(10), at(15))))
  camp.enter(now, :change(:plan("Summit", calling_at([at(11)]))))
  expect camp.levels(at(12)) == "111-"

  camp = camp_with_summit_out()
  camp.enter(at(7), :change(:plan("Summit", calling_at([at(11)]))))
  camp.enter(at(7), :change(dead_zone(at(10), at(15))))
  expect camp.levels(at(15)) == "----"
}

test "a party doesn't inherit a dead zone with its name" {
  var camp = camp_with_summit_out()
  camp.enter(at(9), :change(dead_zone(at(10), at(15))))
  camp.enter(at(9), :come_back(["Summit"]))
  camp.enter(at(9), :depart(NewParty { who: ["Dev"], name: "Summit", plan: calling_at([at(11)]) }))
  expect camp.levels(at(12)) == "---1"
}

test "someone who's split off and put back at once shares the party's later dead zone" {
  var camp = camp_with_summit_out()
  camp.enter(at(8), :change(carla_splits_off(at(9))))
  camp.enter(at(8), :change(:join(["Carla"], "Summit")))
  camp.enter(at(9), :change(dead_zone(at(11), at(14))))
  expect camp.levels(at(14)) == "----"
}

test "a dead zone that's relayed late clears only those who were heard declaring it" {
  var camp = camp_with_summit_out()
  camp.relay(at(13), ["Ana"], at(10), [dead_zone(at(11), at(14))])
  expect camp.levels(at(13)) == "-11-"
}

test "a repeat of someone's last contact isn't word of them" {
  var camp = camp_with_summit_out()
  camp.check_in(at(8), ["Summit"])
  camp.relay(at(17), ["Ana", "Ben"], at(9), [dead_zone(at(10), at(20))])
  expect camp.levels(at(17)) == "--2-"

  changes = each<List<Change>>([], [dead_zone(at(10), at(20))], [:plan("Summit", calling_at([]))])
  camp.relay(at(17, 10), ["Summit"], at(8), changes)
  expect camp.levels(at(17, 10)) == "--2-"
  expect camp.statuses(at(17, 10))[2].last_contact == Contact { heard: at(8) }
}

test "a repeat of a party's contact doesn't clear someone who was put in it afterwards" {
  var camp = camp_with_summit_out()
  camp.enter(at(8), :change(carla_splits_off(at(10))))
  rejoin = Change.join(["Carla"], "Summit")
  camp.relay(at(15), ["Summit"], at(14), [rejoin])
  expect camp.levels(at(15)) == "--2-"

  camp.relay(at(15, 30), ["Summit"], at(14), each<List<Change>>([], [rejoin]))
  expect camp.levels(at(15, 30)) == "--2-"

  camp.relay(at(16), ["Summit", "Carla"], at(14))
  expect camp.levels(at(16)) == "----"
}

test "a second check-in in the same minute can still report a new plan" {
  var camp = camp_with_summit_out()
  camp.check_in(at(8), ["Summit"])
  camp.relay(at(8), ["Summit"], at(8), [:plan("Summit", calling_at([at(20)]))])
  expect camp.levels(at(20)) == "----"
}

test "a relayed split counts from when it was heard" {
  var camp = camp_with_summit_out()
  camp.relay(at(15), ["Summit"], at(12), [carla_splits_off(at(14))])
  expect camp.levels(at(15)) == "--1-"
  expect camp.statuses(at(15))[2].last_contact.heard == at(12)
}

test "a relayed split keeps what they owed then, but not a plan that came after they had left" {
  var camp = camp_with_summit_out()
  camp.enter(at(10), :change(:plan("Summit", calling_at([at(11)]))))
  camp.relay(at(10, 30), ["Ana"], at(9), [carla_splits_off(at(20))])
  expect camp.statuses(at(11)).map(each => each.promise?.due) == [at(11), at(11), at(12), none]
}

test "a relayed split is refused if its people have been counted since" {
  var camp = camp_with_summit_out()
  camp.check_in(at(13), ["Summit"])
  expect camp.relay(at(15), ["Ana"], at(12), [carla_splits_off(at(14))]) fails :newer_news("Carla")
}

test "a relayed split is refused if its people have been put back in the party since" {
  var camp = camp_with_summit_out()
  name = each("Carla", "Summit")
  camp.relay(at(11), ["Ana"], at(11), [:join([name], "Summit")])
  expect camp.relay(at(11, 30), ["Carla"], at(8), [carla_splits_off(at(20))]) fails :newer_news(
    name
  )
}

test "a relayed join is refused if the whole party has moved on since" {
  var camp = camp_with_summit_out()
  camp.enter(at(8), :change(carla_splits_off(at(20))))
  col = NewParty { who: ["Summit"], name: "Col", plan: calling_at([at(12)]) }
  camp.enter(at(11), :change(:split(col)))
  rejoin = Change.join(["Carla"], "Summit")
  expect camp.relay(at(11, 30), ["Carla"], at(10), [rejoin]) fails :newer_news("Summit")
}

test "someone who joined a party, and wasn't seen to return with it, is still in the field" {
  var camp = camp_with_summit_out()
  camp.enter(at(8), :change(carla_splits_off(at(20))))
  camp.enter(at(11), :come_back(["Summit"]))
  camp.relay(at(11, 30), ["Carla"], at(10), [:join(["Carla"], "Summit")])
  expect camp.levels(at(13)) == "--1-"
}

test "a relayed move can't mix up two parties that had the same name" {
  var camp = camp_with_summit_out()
  valley = NewParty { who: ["Dev"], name: "Valley", plan: calling_at([]) }
  camp.enter(at(9), :depart(valley))
  camp.enter(at(10), :come_back(["Dev"]))
  expect camp.relay(at(11), ["Ana"], at(8), [carla_splits_off(at(14))]) fails :name_taken("Valley")

  camp.enter(at(11), :depart(valley))
  expect camp.relay(at(12), ["Ana"], at(9), [:join(["Ana"], "Valley")]) fails :newer_news("Valley")
}

test "a backdated party takes nothing over from a later one that had its name but no members" {
  var camp = camp_with_summit_out()
  plan = Plan { longest_silence: 24h, route: "the lake" }
  camp.enter(at(10), :change(:split(NewParty { who: ["Ben"], name: "Valley", plan })))
  camp.enter(at(10), :change(:join(["Ben"], "Summit")))

  // A relay can't form it. The library's check-in can, as that may be heard before it's entered.
  changes: List<Change> = [carla_splits_off(at(14))]
  expect camp.relay(at(11), ["Carla"], at(9), changes) fails :erases_plan("Valley")
  camp.enter(at(11), :message(Message { who: ["Carla"], heard: at(9), changes }))
  camp.check_in(at(12), ["Valley"])
  expect camp.statuses(at(12))[2].promise == Promise { promised: at(14), due: at(14) }
  expect camp.route("Valley") is none
}

test "a change that makes no sense is refused" {
  var camp = camp_with_summit_out()
  expect camp.enter(at(9), :change(dead_zone(at(11), at(11)))) fails :bad_dead_zone
  expect camp.enter(at(9), :change(dead_zone(at(8), at(9)))) fails :bad_dead_zone
  expect camp.enter(at(9), :change(:plan("Summit", calling_at([at(9)])))) fails :plan_in_past
  expect camp.enter(at(9), :change(:join(["Dev"], "Summit"))) fails :not_in_field("Dev")
  expect camp.enter(at(9), :change(:join(["Ana"], "Lake"))) fails :unknown("Lake")
}

fn Expedition.actions(self, index: Size, now: Moment) -> (List<Text>, Moment?) {
  statuses = @statuses(now)
  alert = statuses[index].alert else panic("they aren't overdue")
  (alert.to_do.map(stage => stage.name), alert.upcoming?.at)
}

test "an action stays on the list until it's taken, and taking it lowers nothing" {
  var camp = camp_with_summit_out()
  expect camp.actions(0, at(12, 10)) == ([], at(12, 30))
  expect camp.actions(0, at(13)) == (["call"], at(16))
  camp.enter(at(13), :weather(:poor))
  expect camp.actions(0, at(13)) == (["call"], at(14))

  camp.enter(at(15), :done("call", ["Ana"]))
  expect camp.actions(0, at(15)) == (["search"], none)
  expect camp.actions(1, at(15)) == (["call", "search"], none)
  expect camp.levels(at(15)) == "222-"
  expect camp.enter(at(15), :done("pray", ["Ana"])) fails :unknown_stage("pray")
}

test "an action for one missed contact doesn't count for the next" {
  var camp = camp_with_summit_out()
  camp.enter(at(13), :done("call", ["Summit"]))
  camp.check_in(at(14), ["Summit"])
  expect camp.actions(0, at(19)) == (["call"], at(22))
}

test "an action that's taken ahead of its stage isn't asked for again" {
  var camp = camp_with_summit_out()
  camp.enter(at(13), :done("search", ["Summit"]))
  expect camp.actions(0, at(13)) == (["call"], none)
  expect camp.actions(0, at(17)) == (["call"], none)
}

test "an action for a party doesn't count for someone who turns out to have left it" {
  var camp = camp_with_summit_out()
  camp.enter(at(13), :done("call", ["Carla"]))
  camp.enter(at(16), :done("call", ["Summit"]))
  camp.enter(at(16), :done("search", ["Summit"]))
  camp.relay(at(17), ["Summit"], at(9), [carla_splits_off(at(12))])
  expect camp.actions(0, at(17)) == ([], none)
  expect camp.actions(2, at(17)) == (["search"], none)
}

test "an action stays with someone who leaves the party after it was taken" {
  var camp = camp_with_summit_out()
  camp.enter(at(13), :done("call", ["Summit"]))
  camp.enter(each(at(13), at(14)), :change(carla_splits_off(at(20))))
  expect camp.actions(2, at(14)) == ([], at(16))
}

fn hurt(stage: Text, who: Who) -> Change {
  :report(Report { kind: :hurt, stage, who, note: "Rockfall" })
}

test "an injury asks for its own stage alone, until that's done on a later line" {
  var camp = camp_with_summit_out()
  camp.enter(at(8), :done("search", ["Ben"]))
  camp.enter(at(8), :change(hurt("search", ["Ben"])))
  camp.check_in(at(9), ["Ben"])
  expect camp.levels(at(9)) == "-2--" and camp.actions(1, at(9)) == (["search"], none)

  camp.enter(at(9), :done("search", ["Summit"]))
  expect camp.levels(at(9)) == "-2--" and camp.actions(1, at(9)) == ([], none)
  expect camp.actions(1, at(13)) == (["call"], at(16))
}

test "a party's return leaves out someone who's hurt, until they're named" {
  var camp = camp_with_summit_out()
  camp.enter(at(8), :change(hurt("call", ["Ben"])))
  camp.enter(at(9), :come_back(["Summit"]))
  expect camp.levels(at(9)) == "-1--" and camp.statuses(at(9))[1].place == :party("Summit")
  camp.enter(at(10), :come_back(["Ben"]))
  expect camp.levels(at(40)) == "----"
}

test "a report has to be of people who were out, and haven't come back" {
  var camp = camp_with_summit_out()
  expect camp.enter(at(8), :change(hurt("pray", ["Ben"]))) fails :unknown_stage("pray")
  expect camp.enter(at(8), :change(hurt("call", ["Summit"]))) fails :not_a_person("Summit")
  expect camp.enter(at(8), :change(hurt("call", ["Dev"]))) fails :not_in_field("Dev")

  camp.enter(at(9), :come_back(["Ben"]))
  camp.enter(at(9), :depart(NewParty { who: ["Ben"], name: "Lake", plan: calling_at([]) }))
  expect camp.relay(at(10), ["Ana"], at(8), [hurt("call", ["Ben"])]) fails :returned_since("Ben")
}

test "an action for a party doesn't answer the report of someone who turns out to have left it" {
  var camp = camp_with_summit_out()
  camp.enter(at(9), :change(hurt("search", ["Carla"])))
  camp.enter(at(10), :done("search", ["Summit"]))
  camp.relay(at(11), ["Ana"], at(8), [carla_splits_off(at(20))])
  expect camp.actions(2, at(11)) == (["search"], none)
}

test "a standdown ends every report of an injury, and isn't contact" {
  var camp = camp_with_summit_out()
  camp.enter(at(8), :change(hurt("search", ["Ana", "Ben"])))
  camp.enter(at(9), :change(hurt("call", ["Ben"])))
  camp.enter(at(10), :stand_down(["Ben"]))
  expect camp.levels(at(12)) == "2---" and camp.levels(at(13)) == "211-"
  expect camp.enter(at(13), :stand_down(["Ana", "Ben"])) fails :not_hurt("Ben")
  expect camp.enter(at(13), :stand_down(["Summit"])) fails :not_a_person("Summit")
}

fn missing(stage: Text, who: Who) -> Change {
  :report(Report { kind: :missing, stage, who, note: "Lost" })
}

test "being heard between two missing reports ends just the earlier" {
  var camp = camp_with_summit_out()
  camp.enter(at(10), :change(missing("call", ["Carla"])))
  camp.relay(at(11), ["Ana"], at(8), [missing("search", ["Carla"])])
  expect camp.levels(at(11)) == "--2-" and camp.statuses(at(11))[2].alert?.overdue_since == at(8)

  camp.relay(at(11), ["Carla"], at(9))
  expect camp.levels(at(11)) == "--1-" and camp.actions(2, at(11)) == (["call"], at(14))
}

test "a party that was heard before someone went missing still accounts for them then" {
  var camp = camp_with_summit_out()
  camp.enter(at(10), :change(missing("call", ["Carla"])))
  for heard in [at(9), at(10), at(11)] { camp.relay(at(11), ["Summit"], heard) }
  expect camp.statuses(at(11))[2].last_contact.heard == at(9) and camp.levels(at(11)) == "--1-"
}

test "a missing report doesn't take back a contact from its own minute" {
  var camp = camp_with_summit_out()
  camp.check_in(at(9), ["Summit"])
  camp.relay(each(at(9), at(10)), ["Ana"], at(9), [missing("call", ["Carla"])])
  expect camp.statuses(at(10))[2].last_contact.heard == at(9) and camp.levels(at(10)) == "--1-"
}

test "an action counts for someone who's missing if it's on a later line than any report" {
  var camp = camp_with_summit_out()
  camp.enter(at(9), :done("call", ["Carla"]))
  camp.relay(at(9), ["Ana"], at(8), [missing("call", ["Carla"])])
  camp.enter(at(9), :done("search", ["Summit"]))
  camp.enter(at(9), :change(missing("search", ["Carla"])))
  expect camp.actions(2, at(9)) == (["call"], none)
}

fn hourly() -> Change { :plan("Summit", Plan { longest_silence: 1h }) }

test "a contact that a later change in the message excuses was never missed" {
  var camp = camp_with_summit_out()

  // Those whom it doesn't account for still owe the old plan's call at 12:00, and nothing sooner.
  camp.relay(at(11), ["Ana"], at(8), [hourly(), dead_zone(at(9), at(14))])
  expect camp.statuses(at(11)).map(each => each.promise?.due) == [at(14), at(12), at(12), none]
}

test "a party's name in a change means who the changes before it have left there" {
  var camp = camp_with_summit_out()
  camp.relay(at(9), ["Summit"], at(8), [carla_splits_off(at(20)), :join(["Summit"], "Valley")])
  expect camp.statuses(at(9))[..3].all(each => each.place == :party("Valley"))
  expect camp.levels(at(20)) == "----"
}

test "if any change is refused, none is made" {
  var camp = camp_with_summit_out()
  changes: List<Change> = [
    carla_splits_off(at(9)),
    hurt("call", ["Ben"]),
    :join(["Summit"], "Valley"),
  ]
  expect camp.relay(at(9), ["Summit"], at(8), changes + [hourly()]) fails :empty_party("Summit")
  expect camp == camp_with_summit_out()
}

test "a message can't be from a party that it forms" {
  var camp = camp_with_summit_out()
  expect camp.relay(at(9), ["Valley"], at(8), [carla_splits_off(at(20))]) fails :unknown("Valley")
}

test "a second plan corrects the first in a check-in, and can only repeat it in a relay" {
  var camp = camp_with_summit_out()
  changes: List<Change> = [:plan("Summit", calling_at([])), hourly()]
  expect camp.relay(at(8), ["Summit"], at(8), changes) fails :different_plan("Summit")
  if each(false, true) {
    camp.relay(at(8), ["Summit"], at(8), [hourly(), hourly()])
  } else {
    camp.enter(at(8), :message(Message { who: ["Summit"], heard: at(8), changes }))
  }

  expect camp.statuses(at(8))[0].promise == Promise { promised: at(9), due: at(9) }
}

test "a party's name doesn't account for someone whom any of the changes reports missing" {
  var camp = camp_with_summit_out()
  camp.relay(at(9), ["Summit"], at(8), [carla_splits_off(at(20)), missing("call", ["Carla"])])
  expect camp.statuses(at(9)).map(each => each.last_contact.heard) == [at(8), at(8), at(7), at(6)]
}

test "a plan can't follow its party's dead zone, even as a repeat or after other changes" {
  var camp = camp_with_summit_out()
  before = each<List<Change>>([], [hourly()])
  between = each<List<Change>>([], [carla_splits_off(at(20))])
  changes = before + [dead_zone(at(9), at(14))] + between + [hourly()]
  expect camp.relay(at(9), ["Summit"], at(8), changes) fails :plan_after_dead_zone("Summit")
}

test "a plan can follow another party's dead zone, even one that had the same name" {
  var camp = camp_with_summit_out()
  zone = Change.dead_zone("Valley", DeadZone { from: at(9), until: at(14) })
  ben_splits_off = Change.split(NewParty { who: ["Ben"], name: "Valley", plan: calling_at([]) })
  changes: List<Change> = [
    carla_splits_off(at(20)),
    zone,
    hourly(),
    :join(["Valley"], "Summit"),
    ben_splits_off,
    :plan("Valley", calling_at([at(10)])),
  ]

  camp.enter(at(8), :message(Message { who: ["Summit"], heard: at(8), changes }))
  expect camp.statuses(at(8)).map(each => each.promise?.due) == [at(9), at(10), at(9), none]
}
