// What a person's deadline has to be. Only claims use this. It goes by where they were, what their
// party was held to and when they were last heard, each of which `record` ties to the entries.
import ./entries { Change, Entry }
import ./escalation { Wait }
import ./party { Party, terms_after, terms_after_changes, terms_of }
import ./person { Person }

// Whenever they were in a party, it had a plan.
pub spec fn always_has_plan(person: Person, parties: Map<Text, Party>) -> Bool {
  every time: Moment {
    if person.place_at(time) is :party(name) { terms_of(parties, name, time) is not none }
  }
}

pub spec fn goes_to_real_party(person: Person, entry: Entry, parties: Map<Text, Party>) -> Bool {
  every time: Moment {
    if person.destination(entry) is some(:party(name)) and time >= entry.happened() {
      terms_after(parties, entry, name, time) is not none
    }
  }
}

pub spec fn stays_put(person: Person, from: Moment, until: Moment) -> Bool {
  every time: Moment {
    if from <= time <= until { person.place_at(time) == person.place_at(from) }
  }
}

// Returns whether they should have been heard by `time`, going by the party that they were in at
// `since` and the plan that it had then. That binds them until they're heard after `since`.
pub spec fn is_due_by(
  person: Person,
  parties: Map<Text, Party>,
  early: Wait,
  since: Moment,
  time: Moment,
) -> Bool {
  heard = person.last_contact.heard
  since >= heard
    and person.place_at(since) is :party(name)
    and terms_of(parties, name, since) is some(terms)
    and terms.plan.asks_by(terms.agreed, heard, since, early, time)
    and not any zone in terms.zones {
      zone.excuses(time) and stays_put(person, since, zone.declared)
    }
}

// Their deadline is no later than any plan that they've been on since their last contact allows.
pub spec fn is_never_late(person: Person, parties: Map<Text, Party>, early: Wait) -> Bool {
  every since: Moment {
    every time: Moment {
      if person.promise is some(promise) and is_due_by(person, parties, early, since, time) {
        promise.due <= time
      }
    }
  }
}

// One of those plans, which they were on by `now`, does have them due by their deadline.
pub spec fn is_never_early(
  person: Person,
  parties: Map<Text, Party>,
  early: Wait,
  now: Moment,
) -> Bool {
  if person.promise is some(promise) {
    any since: Moment {
      since <= now and is_due_by(person, parties, early, since, promise.due)
    }
  }
}

pub spec fn has_missed(person: Person, now: Moment) -> Bool {
  person.promise is some(promise) and now > promise.due
}

// Every party has the plans and dead zones that it had before, changed just as the entry says.
pub spec fn follows_plan_rules(
  parties: Map<Text, Party>,
  before: Map<Text, Party>,
  entry: Entry,
) -> Bool {
  every name: Text {
    every time: Moment {
      terms_of(parties, name, time) == terms_after(before, entry, name, time)
    }
  }
}

// If the party had a plan that was agreed at this very time, it still has it. It also has that
// plan's dead zones, unless a plan that was `heard` since could have taken them over.
pub spec fn keeps_plan_from(
  parties: Map<Text, Party>,
  before: Map<Text, Party>,
  name: Text,
  time: Moment,
  heard: Moment,
) -> Bool {
  if terms_of(before, name, time) is some(had) and had.agreed == time {
    terms_of(parties, name, time) is some(has)
      and has.agreed == time
      and has.plan == had.plan
      and every zone in had.zones { has.zones.has(zone) or time < heard < zone.declared }
  }
}

// Returns whether this name has a plan or a dead zone that dates from `since` or later.
pub spec fn has_terms_since(parties: Map<Text, Party>, name: Text, since: Moment) -> Bool {
  any time: Moment {
    terms_of(parties, name, time) is some(terms)
      and (terms.agreed >= since or any zone in terms.zones { zone.declared >= since })
  }
}

// A departing party's name isn't one that this person is still out under.
pub spec fn is_clear_of(person: Person, entry: Entry) -> Bool {
  every time: Moment {
    if entry.event is :depart(party) and time >= entry.at {
      person.place_at(time) != :party(party.name)
    }
  }
}

pub proof fn bystander_owes_the_same(
  before: Person,
  after: Person,
  old_parties: Map<Text, Party>,
  parties: Map<Text, Party>,
  early: Wait,
  entry: Entry,
) {
  require after.follows_place_rules(before, entry) and after.follows_contact_rules(before, entry)
  require follows_plan_rules(parties, old_parties, entry) and is_clear_of(before, entry)
  require not before.has_word_in(entry) and not entry.changes_plans()
  claim every since: Moment {
    every time: Moment {
      is_due_by(after, parties, early, since, time)
        == is_due_by(before, old_parties, early, since, time)
    }
  }
}

// Returns whether the entry puts them back in the party that they left at that very time.
spec fn is_move_undone(person: Person, entry: Entry) -> Bool {
  at = entry.happened()
  person.destination(entry) == person.place_at(at - 1us)
    and person.place_at(at) != person.place_at(at - 1us)
}

// Returns whether nothing in the entry could rightly excuse them: it has no word of them, declares
// no dead zone, and doesn't undo a move that kept them out of one.
pub spec fn has_no_excuse(person: Person, entry: Entry) -> Bool {
  not person.has_word_in(entry) and not entry.has_dead_zone() and not is_move_undone(person, entry)
}

// They still owe every contact that they owed under a plan from before the entry happened.
pub spec fn still_owes(
  after: Person,
  before: Person,
  old_parties: Map<Text, Party>,
  early: Wait,
  entry: Entry,
) -> Bool {
  every since: Moment {
    every time: Moment {
      if since < entry.happened()
          and is_due_by(before, old_parties, early, since, time)
          and after.promise is some(promise) {
        promise.due <= time
      }
    }
  }
}

pub proof fn change_excuses_nothing(
  before: Person,
  after: Person,
  old_parties: Map<Text, Party>,
  parties: Map<Text, Party>,
  early: Wait,
  entry: Entry,
) {
  require after.follows_place_rules(before, entry) and after.follows_contact_rules(before, entry)
  require follows_plan_rules(parties, old_parties, entry) and before.can_take(entry)
  require has_no_excuse(before, entry) and is_never_late(after, parties, early)
  claim still_owes(after, before, old_parties, early, entry)

  prove every since: Moment {
    every until: Moment {
      if since < entry.happened() and stays_put(after, since, until) {
        stays_put(before, since, until)
      }
    }
  }

  prove every since: Moment {
    every time: Moment {
      if since < entry.happened() and is_due_by(before, old_parties, early, since, time) {
        is_due_by(after, parties, early, since, time)
      }
    }
  } by {
    if before.place_at(since) is :party(name) {
      earlier_plan_stands(old_parties, entry.changes(), entry.happened(), name, since)
    }
  }
}

proof fn earlier_plan_stands(
  parties: Map<Text, Party>,
  changes: [Change],
  at: Moment,
  name: Text,
  time: Moment,
) {
  require time < at and every change in changes { change is not :dead_zone(_, _) }
  claim if terms_of(parties, name, time) is some(had) {
    terms_after_changes(parties, changes, at, name, time) is some(has)
      and has.agreed == had.agreed
      and has.plan == had.plan
      and every zone in has.zones { had.zones.has(zone) }
  }

  if changes.size > 0 {
    earlier_plan_stands(parties, changes[..changes.size - 1], at, name, time)
  }
}
