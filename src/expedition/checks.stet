// Decides whether an entry is refused. Nothing here changes the expedition.
part of expedition

// Checks all of an entry but its changes.
fn Expedition.check(self, entry: Entry) {
  claim if succeeds { entry.at >= @latest and entry.happened() <= entry.at }
  claim if succeeds and entry.event is :arrive(names) { @are_new(names) }
  claim if @is_sound_message(entry) or @is_sound_report(entry) { succeeds }
  claim if succeeds {
    every person in @people { is_clear_of(person, entry) }
  }

  claim if succeeds and entry.event is :depart(party) {
    every person in @people {
      if person.is_named(party.who, entry.at) { person.promise is none }
    }
  }

  if entry.at < @latest { fail Refusal.out_of_order }
  time = entry.happened()
  if time > entry.at { fail Refusal.heard_in_future }

  unchanged = Draft(time)
  match entry.event {
    :arrive(names) => @check_arrivals(names)
    :depart(party) => {
      @check_names(party.who, unchanged)
      @check_new_party(party, unchanged)
      for person in @people {
        if person.is_among(party.who, time) and person.place() is not :camp {
          fail Refusal.not_at_camp(person.name)
        }
      }
    }
    :message(message) => @check_senders(message)
    :come_back(who) => @check_were_out(who, unchanged)
    :done(stage, who) => {
      @check_stage(stage)
      @check_names(who, unchanged)
    }
    :stand_down(names) => @check_hurt(names)
    :change(_) | :weather(_) => {}
  }
}

// Checks each change as if those before it had been made, and returns those that are to be. That
// leaves out a relay's repeat of a plan, which would drop that plan's dead zones.
fn Expedition.check_changes(self, entry: Entry) -> List<Change> {
  claim if succeeds { result == @new_changes(entry, entry.changes()) }
  claim if @is_sound_message(entry) or @is_sound_report(entry) { succeeds }
  claim if @has_different_plan(entry) or has_plan_after_dead_zone(entry) { fails }
  claim if succeeds { @allows_all(result, entry.happened(), entry.is_relay()) }
  claim if succeeds and entry.is_relay() { @keeps_moves(result, entry.happened()) }
  claim if @has_erasing_split(entry) { fails }

  changes = entry.changes()
  var draft = Draft(entry.happened())
  for index, change in changes {
    invariant draft.time == entry.happened()
      and draft.changes == @new_changes(entry, changes[..index])
    invariant draft.has_moves(@people) and draft.has_plans(@parties)
    invariant @allows_all(draft.changes, draft.time, entry.is_relay())
    invariant if entry.is_relay() { @keeps_moves(draft.changes, draft.time) }
    invariant every i in 0..index {
      if entry.is_relay() and changes[i] is :split(party) {
        not has_terms_since(@parties, party.name, draft.time)
      }
    }

    invariant if @has_only_repeats(entry) { draft.changes.is_empty() }
    invariant every i in 0..index {
      @compare_relayed_plan(entry, @new_changes(entry, changes[..i]), changes[i]) is not :different
        and if changes[i] is :plan(name, _) { zones_declared(changes[..i], name).size == 0 }
    }

    proof repeats_declare_nothing(self, entry, changes[..index])
    proof members_have_plans(self, draft.changes, draft.time, entry.is_relay())
    if change is :plan(party, plan) {
      if draft.has_dead_zone(party) { fail Refusal.plan_after_dead_zone(party) }
      if entry.is_relay() and @is_repeated_plan(party, plan, draft) { continue }
    }

    @check_change(change, draft)
    if entry.is_relay() { @check_clashes(change, draft) }

    draft.add(change, @people, proof_only(@parties))
  }

  draft.changes
}

fn Expedition.check_change(self, change: Change, draft: Draft) {
  proved require draft.has_moves(@people)
  claim if succeeds { @allows(draft.changes, change, draft.time) }
  claim if @is_sound_report(Entry { at: draft.time, event: :change(change) }) { succeeds }

  time = draft.time
  match change {
    :plan(party, plan) => {
      @check_party(party, draft)
      if not plan.is_ahead_of(time) { fail Refusal.plan_in_past }
    }
    :dead_zone(party, zone) => {
      @check_party(party, draft)
      if zone.until <= max(zone.from, time) { fail Refusal.bad_dead_zone }
    }
    :split(party) => {
      @check_movers(party.who, draft)
      @check_new_party(party, draft)
      @check_no_later_move_names(party.name, time)
    }
    :join(who, party) => {
      @check_movers(who, draft)
      @check_party(party, draft)
      if not draft.has_formed(party) and @parties[party].formed() > time {
        fail Refusal.newer_news(party)
      }

      @check_no_later_move_names(party, time)
    }
    :report(report) => @check_report(report, time)
  }
}

fn Expedition.check_stage(self, name: Str) {
  if not @escalation.stages.any(stage => stage.name == name) { fail Refusal.unknown_stage(name) }
}

fn Expedition.check_report(self, report: Report, time: Moment) {
  claim if @is_sound_report(Entry { at: time, event: :change(:report(report)) }) { succeeds }
  claim if succeeds { @can_report(report, time) }

  @check_stage(report.stage)
  if report.note.is_blank() { fail Refusal.no_note }
  @check_people(report.who)
  @check_were_out(report.who, Draft(time))
  for person in @people {
    if not report.who.has(person.name) { continue }
    if person.has_returned_after(time) { fail Refusal.returned_since(person.name) }

    // A party's check-in may have counted them wrongly, and only the keeper can tell.
    if report.kind is :missing and person.last_contact.heard > time {
      fail Refusal.heard_since(person.name)
    }
  }
}

fn Expedition.check_hurt(self, names: [Text]) {
  @check_people(names)
  for person in @people {
    if names.has(person.name) and not person.reports.has(:hurt) {
      fail Refusal.not_hurt(person.name)
    }
  }
}

fn Expedition.check_people(self, names: [Text]) {
  if names.is_empty() { fail Refusal.nobody_named }
  for name in names {
    if not @has_person(name) { fail Refusal.not_a_person(name) }
  }
}

// A relayed move can't go in under later news of the same person. A check-in from their old party
// may have counted them when they had already gone, and only the keeper can tell.
fn Expedition.check_movers(self, who: Who, draft: Draft) {
  claim if succeeds {
    every person in @people {
      if draft.is_among(person, who) { person.is_known_by(draft.time) }
    }
  }

  time = draft.time
  @check_were_out(who, draft)
  for person in @people {
    if not draft.is_among(person, who) { continue }
    if person.has_news_after(time) { fail Refusal.newer_news(person.name) }

    // A later join says where they are, even if camp had them in that party already.
    @check_no_later_move_names(person.name, time)
    if draft.party_of(person) is some(party) { @check_no_later_move_names(party, time) }
  }
}

fn Expedition.has_person(self, name: Str) -> Bool { @people.any(person => person.name == name) }

fn Expedition.check_arrivals(self, names: [Text]) {
  claim if succeeds { @are_new(names) }

  if names.is_empty() { fail Refusal.nobody_named }
  for index, name in names {
    if @has_person(name) or @parties.has(name) or names[..index].has(name) {
      fail Refusal.name_taken(name)
    }
  }
}

fn Expedition.check_names(self, who: Who, draft: Draft) {
  if who.is_empty() { fail Refusal.nobody_named }
  for name in who {
    if not @has_person(name) { @check_party(name, draft) }
  }
}

fn Expedition.check_party(self, name: Str, draft: Draft) {
  claim if succeeds {
    any person in @people { draft.party_of(person) == name }
  }

  claim if draft.has_no_moves()
      and any person in @people { person.place_at(draft.time) == :party(name) } {
    succeeds
  }

  if not @parties.has(name) and not draft.has_formed(name) { fail Refusal.unknown(name) }
  if not @people.any(person => draft.party_of(person) == name) { fail Refusal.empty_party(name) }
}

// Checks that each name is of a person or a party that was in the field at the draft's time.
fn Expedition.check_were_out(self, who: Who, draft: Draft) {
  claim if draft.has_no_moves()
      and who.size > 0
      and every name in who { @was_in_field(name, draft.time) } {
    succeeds
  }

  claim if succeeds {
    every person in @people {
      if who.has(person.name) { draft.party_of(person) is not none }
    }
  }

  @check_names(who, draft)
  for person in @people {
    if who.has(person.name) and draft.party_of(person) is none {
      fail Refusal.not_in_field(person.name)
    }
  }
}

fn Expedition.check_new_party(self, party: NewParty, draft: Draft) {
  claim if succeeds {
    every person in @people { not draft.has_been_in(person, party.name) }
  }

  if @has_person(party.name) or @people.any(person => draft.has_been_in(person, party.name)) {
    fail Refusal.name_taken(party.name)
  }

  if not party.plan.is_ahead_of(draft.time) { fail Refusal.plan_in_past }
}
