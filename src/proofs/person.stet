// What the proofs about a person's deadline need, in terms of their list of stays.
part of person

// Returns when their first stay after `time` began, or none if there hasn't been one.
spec fn next_stay_began(stays: [Stay], time: Moment) -> Moment? {
  stays.first_where(stay => stay.since > time)?.since
}

// Returns whether the plan that they were on at `since` has them due by `time`.
spec fn owes(
  stays: [Stay],
  heard: Moment,
  parties: Map<Text, Party>,
  early: Wait,
  since: Moment,
  time: Moment,
) -> Bool {
  since >= heard
    and place_in(stays, since) is :party(name)
    and terms_of(parties, name, since) is some(terms)
    and terms.is_due_by(since, next_stay_began(stays, since), heard, early, time)
}

// They owe a contact by `due` under a plan that they were on at a time that the log has reached.
spec fn has_cause(
  stays: [Stay],
  heard: Moment,
  parties: Map<Text, Party>,
  early: Wait,
  due: Moment,
) -> Bool {
  any since: Moment {
    owes(stays, heard, parties, early, since, due)
      and (since == heard
        or stays.any(stay => stay.since == since)
        or any _, party in parties { party.has_plan_from(since) })
  }
}

proof fn stay_gives_cause(
  stays: [Stay],
  index: Size,
  heard: Moment,
  parties: Map<Text, Party>,
  early: Wait,
  due: Moment,
) {
  require index < stays.size and is_in_order(stays)
  require is_before(max(stays[index].since, heard), stays.get(index + 1)?.since)
  require stays[index].place is :party(name)
    and parties.get(name) is some(party)
    and party.has_cause(stays[index].since, stays.get(index + 1)?.since, heard, early, due)
  claim has_cause(stays, heard, parties, early, due)

  prove every since: Moment {
    if stays[index].since <= since and is_before(since, stays.get(index + 1)?.since) {
      place_in(stays, since) == stays[index].place
        and next_stay_began(stays, since) == stays.get(index + 1)?.since
    }
  }
}

// Since their last contact, each stay has lasted some time, and the next has been somewhere else.
spec fn are_real_stays(stays: [Stay], heard: Moment) -> Bool {
  every i in 1..stays.size {
    if stays[i].since > heard {
      stays[i - 1].since < stays[i].since and stays[i - 1].place != stays[i].place
    }
  }
}

proof fn stays_put_until_next_stay(person: Person, since: Moment, until: Moment) {
  require since >= person.last_contact.heard and person.place_at(since) is :party(_)
  claim stays_put(person, since, until) == is_before(until, next_stay_began(person.stays, since))

  if next_stay_began(person.stays, since) is some(began) {
    prove person.place_at(began) != person.place_at(since)
  }
}

proof fn owes_when_due(
  person: Person,
  parties: Map<Text, Party>,
  early: Wait,
  since: Moment,
  time: Moment,
) {
  claim is_due_by(person, parties, early, since, time)
    == owes(person.stays, person.last_contact.heard, parties, early, since, time)

  if since >= person.last_contact.heard and person.place_at(since) is :party(_) {
    prove every until: Moment {
      stays_put(person, since, until) == is_before(until, next_stay_began(person.stays, since))
    } by {
      stays_put_until_next_stay(person, since, until)
    }
  }
}

// Turns what `first_promise` claims into the terms of deadlines.stet.
proof fn stays_give_deadline(person: Person, parties: Map<Text, Party>, early: Wait, now: Moment) {
  require person.is_known_by(now) and every _, party in parties { party.is_known_by(now) }
  claim if person.promise is some(promise)
      and is_owed_no_sooner(person.stays, person.last_contact.heard, parties, early, promise.due) {
    is_never_late(person, parties, early)
  }

  claim if person.promise is some(promise)
      and has_cause(person.stays, person.last_contact.heard, parties, early, promise.due) {
    is_never_early(person, parties, early, now)
  }

  prove every since: Moment {
    every time: Moment {
      is_due_by(person, parties, early, since, time)
        == owes(person.stays, person.last_contact.heard, parties, early, since, time)
    }
  } by {
    owes_when_due(person, parties, early, since, time)
  }
}

spec fn is_owed_no_sooner(
  stays: [Stay],
  heard: Moment,
  parties: Map<Text, Party>,
  early: Wait,
  due: Moment,
) -> Bool {
  every since: Moment {
    every time: Moment {
      if owes(stays, heard, parties, early, since, time) { due <= time }
    }
  }
}

proof fn moves_only_grow(person: Person, changes: [Change], count: Size, time: Moment) {
  require count <= changes.size
  claim person.moves(changes[..count], time).size <= person.moves(changes, time).size

  if count < changes.size {
    moves_only_grow(person, changes[..changes.size - 1], count, time)
  }
}
