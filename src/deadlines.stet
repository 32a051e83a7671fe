// What a person's deadline has to be. Only claims use this. It goes by where they were, what their
// party was held to and when they were last heard, each of which `record` ties to the entries.
import ./entries { Change, Entry, just_before }
import ./escalation { Wait }
import ./news { News }
import ./party { Party, follows_plan_rules, terms_after_changes, terms_of }
import ./person { Person }

part proofs/deadlines

pub spec fn stays_put(person: Person, from: Moment, until: Moment) -> Bool {
  every time: Moment {
    if from <= time <= until { person.place_at(time) == person.place_at(from) }
  }
}

// Returns whether they should have been heard by `time`, going by the party that they were in at
// `since` and the plan that it had then. That binds them until they're heard after `since`.
pub spec fn is_due_by(
  person: Person,
  parties: Map<Text, Party>,
  early: Wait,
  since: Moment,
  time: Moment,
) -> Bool {
  heard = person.last_contact.heard
  since >= heard
    and person.place_at(since) is :party(name)
    and terms_of(parties, name, since) is some(terms)
    and terms.plan.asks_by(terms.agreed, heard, since, early, time)
    and not any zone in terms.zones {
      zone.excuses(time) and stays_put(person, since, zone.declared)
    }
}

// Their deadline is no later than any plan that they've been on since their last contact allows.
pub spec fn is_never_late(person: Person, parties: Map<Text, Party>, early: Wait) -> Bool {
  every since: Moment {
    every time: Moment {
      if person.promise is some(promise) and is_due_by(person, parties, early, since, time) {
        promise.due <= time
      }
    }
  }
}

// One of those plans, which they were on by `now`, does have them due by their deadline.
pub spec fn is_never_early(
  person: Person,
  parties: Map<Text, Party>,
  early: Wait,
  now: Moment,
) -> Bool {
  if person.promise is some(promise) {
    any since: Moment {
      since <= now and is_due_by(person, parties, early, since, promise.due)
    }
  }
}

pub spec fn has_missed(person: Person, now: Moment) -> Bool {
  person.promise is some(promise) and now > promise.due
}

// Returns whether the entry puts them back in the party that they left at that very time.
spec fn is_move_undone(person: Person, entry: Entry) -> Bool {
  at = entry.happened()
  person.destination(entry) == person.place_at(just_before(at))
    and person.place_at(at) != person.place_at(just_before(at))
}

// Returns whether nothing in the entry could rightly excuse them: it has no word of them, declares
// no dead zone, and doesn't undo a move that kept them out of one.
pub spec fn has_no_excuse(person: Person, news: News) -> Bool {
  not person.has_word_in(news)
    and not news.entry.has_dead_zone()
    and not is_move_undone(person, news.entry)
}

// They still owe every contact that they owed under a plan from before the entry happened.
pub spec fn still_owes(
  after: Person,
  before: Person,
  old_parties: Map<Text, Party>,
  early: Wait,
  entry: Entry,
) -> Bool {
  every since: Moment {
    every time: Moment {
      if since < entry.happened()
          and is_due_by(before, old_parties, early, since, time)
          and after.promise is some(promise) {
        promise.due <= time
      }
    }
  }
}
