// The terms that the expedition's claims are written in. None of this runs, and it's kept apart
// from the code that it judges so that one slip can't change both.
part of expedition

// Whenever they were in a party, it had a plan.
spec fn always_has_plan(person: Person, parties: Map<Text, Party>) -> Bool {
  every time: Moment {
    if person.place_at(time) is :party(name) { terms_of(parties, name, time) is not none }
  }
}

// Returns whether this is a check-in or relay, in order, from people who were in the field, that
// reports no change. A relay that only repeats the plan from its time reports none, and a relay's
// names may have been in the field only until it was heard.
spec fn Expedition.is_sound_message(self, entry: Entry) -> Bool {
  entry.at >= @latest
    and entry.event is :message(message)
    and message.heard <= entry.at
    and @has_only_repeats(entry)
    and @has_sound_names(message)
}

spec fn Expedition.has_sound_names(self, message: Message) -> Bool {
  message.who.size > 0 and every name in message.who {
    @was_in_field(name, message.heard)
      or (message.via is not none and @was_in_field(name, just_before(message.heard)))
  }
}

// Returns whether the name is of a person in the field or of a party with members.
spec fn Expedition.was_in_field(self, name: Text, time: Moment) -> Bool {
  if any person in @people { person.name == name } {
    any person in @people { person.name == name and person.place_at(time) is :party(_) }
  } else {
    any person in @people { person.place_at(time) == :party(name) }
  }
}

spec fn Expedition.has_only_repeats(self, entry: Entry) -> Bool {
  every change in entry.changes() { @compare_relayed_plan(entry, [], change) is :same }
}

// Returns whether this is a report by itself, in order, of people who are in the field, with a
// stage and a note.
spec fn Expedition.is_sound_report(self, entry: Entry) -> Bool {
  entry.at >= @latest
    and entry.event is :change(:report(report))
    and @escalation.stages.any(stage => stage.name == report.stage)
    and not report.note.is_blank()
    and report.who.size > 0
    and every name in report.who {
      any person in @people {
        person.name == name and person.place_at(entry.at) is :party(_)
      }
    }
}

spec fn Expedition.are_new(self, names: [Text]) -> Bool {
  every i, name in names {
    (every person in @people { person.name != name }) and every j in 0..i { names[j] != name }
  }
}

spec fn gives_name(entry: Entry, name: Text) -> Bool {
  match entry.event {
    :message(message) => message.who.has(name)
    :come_back(who) | :stand_down(who) => who.has(name)
    else => false
  }
}

// Leaves out of some of an entry's changes each plan that a relay only repeats.
spec fn Expedition.new_changes(self, entry: Entry, changes: [Change]) -> [Change] {
  claim result.size <= changes.size and every change in result { changes.has(change) }

  last = changes.last() else return []
  made = @new_changes(entry, changes[..changes.size - 1])
  if @compare_relayed_plan(entry, made, last) is :same { made } else { made + [last] }
}

type PlanMatch = nothing_to_compare | same | different

// Compares a plan that a relay reports with the one that the party already got at that time, from
// the log or from the changes that the relay has `made`.
spec fn Expedition.compare_relayed_plan(
  self,
  entry: Entry,
  made: [Change],
  change: Change,
) -> PlanMatch {
  if entry.event is :message(message)
      and message.via is not none
      and change is :plan(name, plan)
      and terms_after_changes(@parties, made, message.heard, name, message.heard) is some(terms)
      and terms.agreed == message.heard {
    if plan.is_same_as(terms.plan) { :same } else { :different }
  } else {
    :nothing_to_compare
  }
}

// If the party had a plan that was agreed at this very time, it still has it. It also has that
// plan's dead zones, unless a plan that was `heard` since could have taken them over.
spec fn keeps_plan_from(
  parties: Map<Text, Party>,
  before: Map<Text, Party>,
  name: Text,
  time: Moment,
  heard: Moment,
) -> Bool {
  if terms_of(before, name, time) is some(had) and had.agreed == time {
    terms_of(parties, name, time) is some(has)
      and has.agreed == time
      and has.plan == had.plan
      and every zone in had.zones { has.zones.has(zone) or time < heard < zone.declared }
  }
}

// Returns whether this name has a plan or a dead zone that dates from `since` or later.
spec fn has_terms_since(parties: Map<Text, Party>, name: Text, since: Moment) -> Bool {
  any time: Moment {
    terms_of(parties, name, time) is some(terms)
      and (terms.agreed >= since or any zone in terms.zones { zone.declared >= since })
  }
}

// Ranks alerts: 0 for someone who isn't overdue or missing, 1 if they are, and 1 more for each
// stage.
spec fn Expedition.gravity(self, person: Person, now: Moment) -> Int {
  since = person.overdue_since(now) else return 0
  1 + max(@escalation.level(since, @sky, now), person.reports.level(:missing, @escalation))
}

// Ranks injuries on the same scale.
spec fn Expedition.injury_gravity(self, person: Person) -> Int {
  if person.reports.has(:hurt) { 1 + person.reports.level(:hurt, @escalation) } else { 0 }
}

spec fn Expedition.is_shown_by(self, person: Person, status: Status, now: Moment) -> Bool {
  status.name == person.name
    and status.place == person.place_at(now)
    and status.last_contact == person.last_contact
    and status.promise == person.promise
    and (status.place is :camp) == (status.promise is none)
    and status.reports == person.reports.standing
    and status.alert?.overdue_since == person.overdue_since(now)
    and max(@gravity(person, now), @injury_gravity(person))
      == if status.alert is some(alert) { 1 + alert.level } else { 0 }
    and if status.alert is some(alert) and person.promise is some(promise) {
      @lists_actions(alert, person, promise.due, now)
    }
}

// Every stage that has been reached, or that an injury asks for, is on the list until its action is
// taken, and no other is.
spec fn Expedition.lists_actions(
  self,
  alert: Alert,
  person: Person,
  due: Moment,
  now: Moment,
) -> Bool {
  alert.level <= @escalation.stages.size
    and (every stage in alert.to_do { @escalation.stages.has(stage) })
    and every i, stage in @escalation.stages {
      alert.to_do.has(stage)
        == ((i + 1 < @gravity(person, now) and not person.is_done(stage.name, due))
          or person.needs_for_injury(stage.name))
    }
}
