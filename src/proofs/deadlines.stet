// Why an entry that brings no word of someone doesn't put off their deadline.
part of deadlines

// A departing party's name isn't one that this person is still out under.
pub spec fn is_clear_of(person: Person, entry: Entry) -> Bool {
  every time: Moment {
    if entry.event is :depart(party) and time >= entry.at {
      person.place_at(time) != :party(party.name)
    }
  }
}

pub proof fn bystander_owes_the_same(
  before: Person,
  after: Person,
  old_parties: Map<Text, Party>,
  parties: Map<Text, Party>,
  early: Wait,
  news: News,
) {
  spec entry = news.entry

  require after.follows_place_rules(before, entry) and after.follows_contact_rules(before, news)
  require follows_plan_rules(parties, old_parties, entry) and is_clear_of(before, entry)
  require not before.has_word_in(news) and not entry.changes_plans()

  claim every since: Moment {
    every time: Moment {
      is_due_by(after, parties, early, since, time)
        == is_due_by(before, old_parties, early, since, time)
    }
  }
}

pub proof fn change_excuses_nothing(
  before: Person,
  after: Person,
  old_parties: Map<Text, Party>,
  parties: Map<Text, Party>,
  early: Wait,
  news: News,
) {
  spec entry = news.entry

  require after.follows_place_rules(before, entry) and after.follows_contact_rules(before, news)
  require follows_plan_rules(parties, old_parties, entry) and before.can_take(entry)
  require has_no_excuse(before, news) and is_never_late(after, parties, early)

  claim still_owes(after, before, old_parties, early, entry)

  prove every since: Moment {
    every until: Moment {
      if since < entry.happened() and stays_put(after, since, until) {
        stays_put(before, since, until)
      }
    }
  }

  prove every since: Moment {
    every time: Moment {
      if since < entry.happened() and is_due_by(before, old_parties, early, since, time) {
        is_due_by(after, parties, early, since, time)
      }
    }
  } by {
    if before.place_at(since) is :party(name) {
      earlier_plan_stands(old_parties, entry.changes(), entry.happened(), name, since)
    }
  }
}

proof fn earlier_plan_stands(
  parties: Map<Text, Party>,
  changes: [Change],
  at: Moment,
  name: Text,
  time: Moment,
) {
  require time < at and every change in changes { change is not :dead_zone(_, _) }
  claim if terms_of(parties, name, time) is some(had) {
    terms_after_changes(parties, changes, at, name, time) is some(has)
      and has.agreed == had.agreed
      and has.plan == had.plan
      and every zone in has.zones { had.zones.has(zone) }
  }

  if changes.size > 0 {
    earlier_plan_stands(parties, changes[..changes.size - 1], at, name, time)
  }
}
