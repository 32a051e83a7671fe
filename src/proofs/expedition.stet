// What the checks on an entry's changes establish, and what follows from that.
part of expedition

// What `check_change` makes sure of, once the changes before have been `made`.
spec fn Expedition.allows(self, made: [Change], change: Change, time: Moment) -> Bool {
  match change {
    :plan(name, _) | :dead_zone(name, _) => @has_member(made, time, name)
    :split(party) => @can_move(made, party.who, time) and not @has_member(made, time, party.name)
    :join(who, name) => @can_move(made, who, time) and @has_member(made, time, name)
    :report(report) => @can_report(report, time)
  }
}

spec fn Expedition.has_member(self, changes: [Change], time: Moment, name: Text) -> Bool {
  any person in @people { person.place_after(changes, time) == :party(name) }
}

spec fn Expedition.can_move(self, made: [Change], who: Who, time: Moment) -> Bool {
  every person in @people {
    if takes_in(who, person.name, person.place_after(made, time)) { person.is_known_by(time) }
  }
}

spec fn Expedition.can_report(self, report: Report, time: Moment) -> Bool {
  every person in @people {
    if report.who.has(person.name) {
      person.promise is not none and (report.kind is :hurt or person.last_contact.heard <= time)
    }
  }
}

spec fn Expedition.allows_all(self, changes: [Change], time: Moment, is_relay: Bool) -> Bool {
  last = changes.last() else return true
  made = changes[..changes.size - 1]
  @allows_all(made, time, is_relay)
    and @allows(made, last, time)
    and (if is_relay and last is :split(party) { not has_terms_since(@parties, party.name, time) })
    and if last is :plan(name, _) {
      zones_declared(made, name).size == 0
        and not (is_relay and terms_after_changes(@parties, made, time, name, time)?.agreed == time)
    }
}

proof fn repeats_declare_nothing(camp: Expedition, entry: Entry, changes: [Change]) {
  claim every name: Text {
    zones_declared(camp.new_changes(entry, changes), name) == zones_declared(changes, name)
  }

  if changes.size > 0 {
    repeats_declare_nothing(camp, entry, changes[..changes.size - 1])
  }
}

proof fn repeats_move_nobody(camp: Expedition, entry: Entry, changes: [Change], person: Person) {
  claim person.moves(camp.new_changes(entry, changes), entry.happened())
    == person.moves(changes, entry.happened())

  if changes.size > 0 {
    repeats_move_nobody(camp, entry, changes[..changes.size - 1], person)
  }
}

proof fn members_have_plans(camp: Expedition, changes: [Change], at: Moment, is_relay: Bool) {
  require camp.allows_all(changes, at, is_relay)
  claim every person in camp.people {
    if person.place_after(changes, at) is :party(name) {
      terms_after_changes(camp.parties, changes, at, name, at) is not none
    }
  }

  if changes.size > 0 {
    members_have_plans(camp, changes[..changes.size - 1], at, is_relay)
  }
}

proof fn people_can_follow(camp: Expedition, changes: [Change], at: Moment, is_relay: Bool) {
  require camp.allows_all(changes, at, is_relay)
  claim every person in camp.people {
    person.moves(changes, at).is_empty() or person.is_known_by(at)
  }

  claim every change in changes {
    if change is :report(report) { camp.can_report(report, at) }
  }

  if changes.size > 0 {
    people_can_follow(camp, changes[..changes.size - 1], at, is_relay)
  }
}

proof fn relay_keeps_plan(
  camp: Expedition,
  changes: [Change],
  at: Moment,
  name: Text,
  time: Moment,
) {
  require camp.allows_all(changes, at, true)
  claim if terms_after_changes(camp.parties, changes, at, name, at) is some(terms) {
    terms.agreed <= at
  }

  claim if terms_of(camp.parties, name, time) is some(had) and had.agreed == time {
    terms_after_changes(camp.parties, changes, at, name, time) is some(has)
      and has.agreed == time
      and has.plan == had.plan
      and every zone in had.zones { has.zones.has(zone) or time < at < zone.declared }
  }

  if changes.size > 0 {
    relay_keeps_plan(camp, changes[..changes.size - 1], at, name, time)
  }
}

proof fn zones_stand(camp: Expedition, changes: [Change], at: Moment, is_relay: Bool, name: Text) {
  require camp.allows_all(changes, at, is_relay)
  claim every zone in zones_declared(changes, name) {
    terms_after_changes(camp.parties, changes, at, name, at) is some(terms)
      and terms.zones.has(DeclaredZone { declared: at, zone })
  }

  if changes.size > 0 {
    zones_stand(camp, changes[..changes.size - 1], at, is_relay, name)
    members_have_plans(camp, changes[..changes.size - 1], at, is_relay)
  }
}

// Any party that the entry moves them to has a plan from then on.
spec fn goes_to_real_party(person: Person, entry: Entry, parties: Map<Text, Party>) -> Bool {
  every time: Moment {
    if person.destination(entry) is some(:party(name)) and time >= entry.happened() {
      terms_after(parties, entry, name, time) is not none
    }
  }
}

// Anyone can take an entry that has passed its checks.
proof fn changes_are_safe(camp: Expedition, entry: Entry, fresh: Entry) {
  require fresh.at == entry.at and camp.latest <= fresh.at and fresh.happened() <= fresh.at
  require camp.allows_all(fresh.changes(), fresh.happened(), entry.is_relay())
  require if fresh.event is :depart(party) {
    every person in camp.people {
      if person.is_named(party.who, fresh.at) { person.promise is none }
    }
  }

  claim every person in camp.people { person.can_take(fresh) }
  claim every person in camp.people { goes_to_real_party(person, fresh, camp.parties) }

  people_can_follow(camp, fresh.changes(), fresh.happened(), entry.is_relay())
  members_have_plans(camp, fresh.changes(), fresh.happened(), entry.is_relay())
}

proof fn plans_and_zones_stand(
  camp: Expedition,
  parties: Map<Text, Party>,
  entry: Entry,
  fresh: Entry,
) {
  spec at = entry.happened()

  require fresh.happened() == at and fresh.changes() == camp.new_changes(entry, entry.changes())
  require (fresh.event is :depart(_)) == (entry.event is :depart(_))
  require camp.allows_all(fresh.changes(), at, entry.is_relay())
  require follows_plan_rules(parties, camp.parties, fresh)

  claim every name: Text {
    every time: Moment {
      if entry.is_relay() { keeps_plan_from(parties, camp.parties, name, time, at) }
    }
  } by {
    relay_keeps_plan(camp, fresh.changes(), at, name, time)
  }

  claim every name: Text {
    every zone in zones_declared(entry.changes(), name) {
      terms_of(parties, name, at) is some(terms)
        and terms.zones.has(DeclaredZone { declared: at, zone })
    }
  } by {
    repeats_declare_nothing(camp, entry, entry.changes())
    zones_stand(camp, fresh.changes(), at, entry.is_relay(), name)
  }
}

proof fn relay_keeps_places(camp: Expedition, entry: Entry, changes: [Change]) {
  spec at = entry.happened()

  require entry.is_relay() and changes == camp.new_changes(entry, entry.changes())
  require camp.allows_all(changes, at, true) and camp.keeps_moves(changes, at)

  claim camp.keeps_moves(entry.changes(), at)
  claim every person in camp.people {
    every time: Moment {
      if person.has_move_since(at) and time >= at and person.destination(entry) is some(place) {
        person.place_at(time) == place
      }
    }
  }

  people_can_follow(camp, changes, at, true)
  prove every person in camp.people {
    person.moves(changes, at) == person.moves(entry.changes(), at)
  } by {
    repeats_move_nobody(camp, entry, entry.changes(), person)
  }
}

// Any contact that they had missed still is, and each `missing` report of them stands.
spec fn is_still_sought(person: Person, before: Person, now: Moment) -> Bool {
  opaque
  (if before.promise is some(missed) and now > missed.due {
    person.promise is some(promise) and promise.due <= missed.due
  })
    and every report in before.reports.standing {
      report.kind is :hurt or person.reports.standing.has(report)
    }
}

spec fn remembers_weather(sky: Sky, before: Sky, now: Moment) -> Bool {
  opaque
  every weather: Weather {
    if before.last_had(weather, now) is some(had) {
      sky.last_had(weather, now) is some(has) and has >= had
    }
  }
}

proof fn alerts_stand(earlier: Expedition, camp: Expedition, news: News, now: Moment) {
  require camp.escalation == earlier.escalation and remembers_weather(camp.sky, earlier.sky, now)
  require camp.people.size >= earlier.people.size
  require every i, before in earlier.people {
    before.has_word_in(news) or is_still_sought(camp.people[i], before, now)
  }

  claim every i, before in earlier.people {
    if not before.has_word_in(news) {
      camp.gravity(camp.people[i], now) >= earlier.gravity(before, now)
    }
  } by {
    alert_stands(earlier, camp, before, camp.people[i], now)
  }
}

proof fn alert_stands(
  earlier: Expedition,
  camp: Expedition,
  before: Person,
  after: Person,
  now: Moment,
) {
  require camp.escalation == earlier.escalation and remembers_weather(camp.sky, earlier.sky, now)
  require is_still_sought(after, before, now)
  claim camp.gravity(after, now) >= earlier.gravity(before, now)
}
