// What the proofs about a person's deadline need, in terms of their list of stays.
part of person

// Returns the time of the first move after `time`, or none if there hasn't been one.
spec fn next_move(stays: [Stay], time: Moment) -> Moment? {
  stays.first_where(stay => stay.since > time)?.since
}

// Returns whether the plan that they were on at `since` has them due by `time`.
spec fn owes(
  stays: [Stay],
  heard: Moment,
  parties: Map<Text, Party>,
  early: Wait,
  since: Moment,
  time: Moment,
) -> Bool {
  since >= heard
    and place_in(stays, since) is :party(name)
    and terms_of(parties, name, since) is some(terms)
    and terms.is_due_by(since, next_move(stays, since), heard, early, time)
}

// They owe a contact by `due` under a plan that they were on at a time that the log has reached.
spec fn has_cause(
  stays: [Stay],
  heard: Moment,
  parties: Map<Text, Party>,
  early: Wait,
  due: Moment,
) -> Bool {
  any since: Moment {
    owes(stays, heard, parties, early, since, due)
      and (since == heard
        or stays.any(stay => stay.since == since)
        or any _, party in parties { party.has_plan_from(since) })
  }
}

proof fn stay_gives_cause(
  stays: [Stay],
  index: Size,
  heard: Moment,
  parties: Map<Text, Party>,
  early: Wait,
  due: Moment,
) {
  require index < stays.size and is_in_order(stays)
  require is_before(max(stays[index].since, heard), stays.get(index + 1)?.since)
  require stays[index].place is :party(name)
    and parties.get(name) is some(party)
    and party.has_cause(stays[index].since, stays.get(index + 1)?.since, heard, early, due)
  claim has_cause(stays, heard, parties, early, due)

  prove every since: Moment {
    if stays[index].since <= since and is_before(since, stays.get(index + 1)?.since) {
      place_in(stays, since) == stays[index].place
        and next_move(stays, since) == stays.get(index + 1)?.since
    }
  }
}
