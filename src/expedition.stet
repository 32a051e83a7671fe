// The library's front door. Make an Expedition, `record` each entry in the order it was written
// down, and ask for the `statuses` at any time from the last entry on.
import ./deadlines {
  always_has_plan, bystander_owes_the_same, change_excuses_nothing, follows_plan_rules,
  goes_to_real_party, has_missed, has_no_excuse, has_terms_since, is_clear_of, is_never_early,
  is_never_late, keeps_plan_from, still_owes,
}
import ./draft { Draft }
import ./entries { Change, Entry, Message, NewParty, Refusal, Report, Who, zones_declared }
import ./escalation { Sky, Stage, Table, Wait, Weather }
import ./party { Party, Promise, Terms, terms_after_changes, terms_of }
import ./person { Contact, Person, Place, takes_in }
import ./plans { DeclaredZone }
import ./reports { StandingReport }

part proofs/expedition

const earliest = Moment.from_seconds(-576_460_752_304)

// Each name that a message has given, and when it was heard.
type Mentions = Set<(Text, Moment)>

pub type Expedition {
  pub readonly escalation: Table,
  early: Wait,
  pub readonly latest: Moment = earliest,  // when the last entry was written down
  pub readonly sky: Sky,
  people: List<Person> = [],
  parties: Map<Text, Party> = Map(),
  mentions: Mentions = Set(),
  last_moves: Map<Text, Moment> = Map(),  // when a split or join last moved each name that it gave
}
  // Nobody is listed twice.
  claim every i in 0..@people.size {
    every j in 0..i { @people[i].name != @people[j].name }
  }

  claim @sky.is_known_by(@latest)
  claim every person in @people { person.is_known_by(@latest) }
  claim every _, party in @parties { party.is_known_by(@latest) }
  claim every person in @people { always_has_plan(person, @parties) }

  // Everyone's deadline is just what their plans and dead zones make it, or else is an earlier one
  // that they've already missed.
  claim every person in @people { is_never_late(person, @parties, @early) }
  claim every person in @people {
    is_never_early(person, @parties, @early, @latest) or has_missed(person, @latest)
  }

// A contact up to `early` before a listed call counts as that call.
pub fn Expedition.new(take escalation: Table, early: Wait = 0s) -> Expedition {
  claim result.escalation == old escalation and result.early == early
  claim result.people.is_empty() and result.mentions.is_empty() and result.sky.current is :fair

  Expedition { escalation, early, sky: Sky() }
}

pub fn Expedition.record(edit self, entry: Entry) fails Refusal {
  spec news = (old self).without_repeats(entry)

  claim if fails { identical(self, old self) }
  claim if succeeds { @latest == entry.at and entry.at >= old @latest }

  // The settings are fixed, and only a weather entry changes the weather.
  claim @early == old @early and @escalation == old @escalation
  claim if succeeds {
    if entry.event is :weather(weather) { @sky.current == weather } else { @sky == old @sky }
  }

  // A check-in or relay from people who were in the field is never refused, unless it reports a
  // change. A relay that only repeats the plan from its time reports none, and a relay's names may
  // have been in the field only until it was heard.
  claim if (old self).is_sound_message(entry) { succeeds }

  // Nor is a report by itself of people who are in the field, with a stage and a note.
  claim if (old self).is_sound_report(entry) { succeeds }

  // A relay that gives another plan for its time is refused.
  claim if (old self).has_different_plan(entry) { fails }

  // So is a plan that follows its party's dead zone.
  claim if has_plan_after_dead_zone(entry) { fails }

  // Nobody drops off the list.
  claim @people.size >= old @people.size
  claim every i, before in old @people { @people[i].name == before.name }

  // Just those who arrive are added to it.
  claim if succeeds {
    if entry.event is :arrive(names) {
      @people.size == old @people.size + names.size
        and every i, name in names { @people[old @people.size + i].name == name }
    } else {
      @people.size == old @people.size
    }
  }

  // Everyone is where the entries put them, now and at every time in the past.
  claim if succeeds {
    every i, before in old @people { @people[i].follows_place_rules(before, entry) }
  }

  // Everyone's latest split or join is remembered, even if it was undone.
  claim if succeeds {
    every i, before in old @people { @people[i].follows_assignment_rules(before, entry) }
  }

  // If that's from when a relay was heard, or later, the relay leaves them where they were.
  claim every i, before in old @people {
    every time: Moment {
      if entry.is_relay() and before.is_assigned_since(entry.happened()) {
        @people[i].place_at(time) == before.place_at(time)
      }
    }
  }

  // It's refused if any of its changes would put them elsewhere, even for the next to put them
  // back.
  claim if entry.is_relay() and not (old self).keeps_moves(entry.changes(), entry.happened()) {
    fails
  }

  // A newcomer has only been at camp, was last seen on arriving, and has no report or action.
  claim every person in @people[old @people.size..] {
    person.last_contact == Contact { heard: entry.at }
      and person.reports.standing.is_empty()
      and every time: Moment {
        person.place_at(time) is :camp and every stage: Text { not person.is_done(stage, time) }
      }
  }

  // Every party has the plans and dead zones that the entries gave it, and no others.
  claim if succeeds { follows_plan_rules(@parties, old @parties, news) }

  // A relay never erases or replaces a plan that the log has, for any party and from any time.
  claim every name: Text {
    every time: Moment {
      if entry.is_relay() {
        keeps_plan_from(@parties, old @parties, name, time, entry.happened())
      }
    }
  }

  // Its split is refused if the new name has a plan or dead zone from when it was heard, or later.
  claim if (old self).has_erasing_split(entry) { fails }

  // No dead zone is lost to a later change in its message, while its party lasts.
  claim if succeeds {
    every name: Text {
      every zone in zones_declared(entry.changes(), name) {
        terms_of(@parties, name, entry.happened()) is some(terms)
          and terms.zones.has(DeclaredZone { declared: entry.happened(), zone })
      }
    }
  }

  // A message counts from when it was heard, and only for those that it accounts for.
  claim if succeeds {
    every i, before in old @people { @people[i].follows_contact_rules(before, news) }
  }

  // A name is a repeat just if an earlier message gave it for the same time.
  claim if succeeds { follows_mention_rules(@mentions, old @mentions, entry) }

  // So a message that gives only repeats changes nobody's last contact.
  claim if entry.event is :message(message)
      and message.who.all(name => (old @mentions).has((name, message.heard))) {
    every i, before in old @people { @people[i].last_contact == before.last_contact }
  }

  // A relay clears nobody who only came into their party when it was heard, unless it names them.
  claim every i, before in old @people {
    if entry.is_relay()
        and before.place_at(entry.happened()) != before.place_at(entry.happened() - 1us) {
      gives_name(entry, before.name) or @people[i].last_contact == before.last_contact
    }
  }

  // Only a `done` that names someone, or the party they were in, marks an action as taken for them.
  claim if succeeds {
    every i, before in old @people { @people[i].follows_action_rules(before, news) }
  }

  // Everyone has just the reports that the entries have made of them and haven't ended.
  claim if succeeds {
    every i, before in old @people {
      @people[i].reports.follows_rules(before.reports, before.name, news)
    }
  }

  // Only an entry that gives someone's own name ends a report of them, or brings them back to camp
  // while one stands.
  claim every i, before in old @people {
    gives_name(entry, before.name) or every report in before.reports.standing {
      @people[i].reports.standing.has(report) and @people[i].place_at(@latest) is :party(_)
    }
  }

  // Word of someone releases them from every earlier deadline, and no entry makes up a missed one.
  claim if succeeds {
    every i, before in old @people {
      is_never_early(@people[i], @parties, @early, entry.at)
        or (not before.has_word_in(news) and @people[i].promise == before.promise)
    }
  }

  // A plan, split or join doesn't put off what someone owes under an earlier plan, if they weren't
  // heard.
  claim if succeeds {
    every i, before in old @people {
      if has_no_excuse(before, news) { still_owes(@people[i], before, old @parties, @early, entry) }
    }
  }

  // So if it's the newest thing in the log, it doesn't put their deadline off at all.
  claim if succeeds and entry.happened() > old @latest and not entry.has_dead_zone() {
    every i, before in old @people {
      if not before.has_word_in(news) and before.promise is some(owed) {
        @people[i].promise is some(promise) and promise.due <= owed.due
      }
    }
  }

  // Without word of someone, their alert for being overdue or missing isn't lowered.
  claim if succeeds {
    every i, before in old @people {
      before.has_word_in(news)
        or @gravity(@people[i], entry.at) >= (old self).gravity(before, entry.at)
    }
  }

  // Nor is the one for being hurt, except by their own return or a standdown.
  claim if succeeds {
    every i, before in old @people {
      (entry.event is :come_back(_) | :stand_down(_) and gives_name(entry, before.name))
        or @injury_gravity(@people[i]) >= (old self).injury_gravity(before)
    }
  }

  @check(entry)
  changes = @check_changes(entry)
  fresh = @without_repeated_names(entry, changes)
  prove fresh == news and fresh.changes() == changes
  prove entry.has_dead_zone() or not fresh.has_dead_zone()
  prove every person in @people { person.destination(fresh) == person.destination(entry) } by {
    repeats_move_nobody(self, entry, entry.changes(), person)
  }

  proof changes_are_safe(self, entry, fresh)
  proof if entry.is_relay() { relay_keeps_places(self, entry, changes) }
  @latest = entry.at
  match entry.event {
    :arrive(names) => for name in names { @people.push(Person(name, entry.at)) }
    :weather(weather) => @sky.change(weather, entry.at)
    :depart(_) | :message(_) | :change(_) | :come_back(_) | :done(_, _) | :stand_down(_) => {}
  }

  prove remembers_weather(@sky, old @sky, entry.at)
  note_mentions(edit @mentions, entry)
  note_moves(edit @last_moves, changes, entry.happened())
  spec old_parties = @parties
  note_plans(edit @parties, fresh, changes)
  proof plans_and_zones_stand(old self, @parties, entry, fresh)
  for edit person in @people {
    update(edit person, fresh, changes, @parties, @early, proof_only(old_parties))
  }

  prove every i, before in old @people {
    before.has_word_in(fresh) or is_still_sought(@people[i], before, entry.at)
  }

  prove every i, before in old @people {
    if is_still_sought(@people[i], before, entry.at) {
      @gravity(@people[i], entry.at) >= (old self).gravity(before, entry.at)
    }
  } by {
    alert_stands(old self, self, before, @people[i], entry.at)
  }
}

spec fn has_plan_after_dead_zone(entry: Entry) -> Bool {
  any i, change in entry.changes() {
    change is :plan(name, _) and zones_declared(entry.changes()[..i], name).size > 0
  }
}

spec fn Expedition.has_member(self, changes: [Change], time: Moment, name: Text) -> Bool {
  any person in @people { person.place_after(changes, time) == :party(name) }
}

spec fn Expedition.has_erasing_split(self, entry: Entry) -> Bool {
  entry.is_relay() and any change in entry.changes() {
    change is :split(party) and has_terms_since(@parties, party.name, entry.happened())
  }
}

spec fn Expedition.keeps_moves(self, changes: [Change], time: Moment) -> Bool {
  every person in @people {
    if person.is_assigned_since(time) {
      every party in person.moves(changes, time) { person.place_at(time) == :party(party) }
    }
  }
}

spec fn gives_name(entry: Entry, name: Text) -> Bool {
  match entry.event {
    :message(message) => message.who.has(name)
    :come_back(who) | :stand_down(who) => who.has(name)
    else => false
  }
}

// Returns what's news in an entry.
spec fn Expedition.without_repeats(self, entry: Entry) -> Entry {
  @without_repeated_names(entry, @new_changes(entry, entry.changes()))
}

// Leaves out of a message each name that has already been given for that time. Otherwise a
// party's name would account, the second time, for anyone who has been put in it since the first.
// A relay also loses any party that's too new. The message is left with just these changes.
fn Expedition.without_repeated_names(self, entry: Entry, changes: [Change]) -> Entry {
  claim result.at == entry.at and result.happened() == entry.happened()
  claim if entry.event is :message(message) {
    result.event is :message(news)
      and (news.heard, news.via) == (message.heard, message.via)
      and news.changes == changes
      and every name: Text {
        news.who.has(name)
          == (message.who.has(name)
            and not @mentions.has((name, message.heard))
            and not @is_too_new(name, message))
      }
  } else {
    result == entry
  }

  :message(message) = entry.event else return entry
  who = message.who.filter(
    name => not @mentions.has((name, message.heard)) and not @is_too_new(name, message)
  )
  news = Message { who, heard: message.heard, via: message.via, changes }
  Entry { at: entry.at, event: :message(news) }
}

// Returns whether this is a relay from the very time that the party was formed. All of its members
// are then newcomers, even any who were in another party that had its name.
fn Expedition.is_too_new(self, name: Str, message: Message) -> Bool {
  message.via is not none
    and @parties.get(name) is some(party)
    and party.formed_by(message.heard) == message.heard
}

// Leaves out of some of an entry's changes each plan that a relay only repeats.
spec fn Expedition.new_changes(self, entry: Entry, changes: [Change]) -> [Change] {
  claim result.size <= changes.size and every change in result { changes.has(change) }

  last = changes.last() else return []
  made = @new_changes(entry, changes[..changes.size - 1])
  if @compare_relayed_plan(entry, made, last) is :same { made } else { made + [last] }
}

type PlanMatch = nothing_to_compare | same | different

// Compares a plan that a relay reports with the one that the party already got at that time, from
// the log or from the changes that the relay has `made`.
spec fn Expedition.compare_relayed_plan(
  self,
  entry: Entry,
  made: [Change],
  change: Change,
) -> PlanMatch {
  if entry.event is :message(message)
      and message.via is not none
      and change is :plan(name, plan)
      and terms_after_changes(@parties, made, message.heard, name, message.heard) is some(terms)
      and terms.agreed == message.heard {
    if plan.is_same_as(terms.plan) { :same } else { :different }
  } else {
    :nothing_to_compare
  }
}

spec fn Expedition.has_different_plan(self, entry: Entry) -> Bool {
  any i, change in entry.changes() {
    @compare_relayed_plan(entry, @new_changes(entry, entry.changes()[..i]), change) is :different
  }
}

spec fn Expedition.has_only_repeats(self, entry: Entry) -> Bool {
  every change in entry.changes() { @compare_relayed_plan(entry, [], change) is :same }
}

spec fn follows_mention_rules(mentions: Mentions, before: Mentions, entry: Entry) -> Bool {
  every name: Text {
    every time: Moment {
      mentions.has((name, time))
        == (before.has((name, time))
          or (entry.event is :message(message) and message.heard == time and message.who.has(name)))
    }
  }
}

fn note_mentions(edit mentions: Mentions, entry: Entry) {
  claim follows_mention_rules(mentions, old mentions, entry)

  :message(message) = entry.event else return
  mentions.extend(message.who.map(name => (name, message.heard)))
}

fn note_moves(edit last_moves: Map<Text, Moment>, changes: [Change], time: Moment) {
  for change in changes {
    who = match change {
      :split(party) => party.who
      :join(who, _) => who
      :plan(_, _) | :dead_zone(_, _) | :report(_) => continue
    }

    // A move is refused if one of its names has a later one, so none of these times goes back.
    for name in who { last_moves[name] = time }
  }
}

spec fn Expedition.is_sound_message(self, entry: Entry) -> Bool {
  entry.at >= @latest
    and entry.event is :message(message)
    and message.heard <= entry.at
    and @has_only_repeats(entry)
    and @has_sound_names(message)
}

spec fn Expedition.has_sound_names(self, message: Message) -> Bool {
  message.who.size > 0 and every name in message.who {
    @was_in_field(name, message.heard)
      or (message.via is not none and @was_in_field(name, message.heard - 1us))
  }
}

spec fn Expedition.is_sound_report(self, entry: Entry) -> Bool {
  entry.at >= @latest
    and entry.event is :change(:report(report))
    and @escalation.stages.any(stage => stage.name == report.stage)
    and not report.note.is_blank()
    and report.who.size > 0
    and every name in report.who {
      any person in @people {
        person.name == name and person.place_at(entry.at) is :party(_)
      }
    }
}

// Returns whether the name is of a person in the field or of a party with members.
spec fn Expedition.was_in_field(self, name: Text, time: Moment) -> Bool {
  if any person in @people { person.name == name } {
    any person in @people { person.name == name and person.place_at(time) is :party(_) }
  } else {
    any person in @people { person.place_at(time) == :party(name) }
  }
}

// Applies an entry to one person. `old_parties` is how the parties stood before it.
fn update(
  edit person: Person,
  entry: Entry,
  changes: [Change],
  parties: Map<Text, Party>,
  early: Wait,
  old_parties: ProofOnly<Map<Text, Party>>,
) {
  proved require changes == entry.changes()
  proved require person.can_take(entry) and is_clear_of(person, entry)
  proved require follows_plan_rules(parties, old_parties, entry)
  proved require every _, party in parties { party.is_known_by(entry.at) }
  proved require always_has_plan(person, old_parties)
    and goes_to_real_party(person, entry, old_parties)
  proved require is_never_late(person, old_parties, early)
  proved require is_never_early(person, old_parties, early, entry.at)
    or has_missed(person, entry.at)
  claim person.name == old person.name and person.is_known_by(entry.at)
  claim person.follows_place_rules(old person, entry)
    and person.follows_contact_rules(old person, entry)
  claim if has_no_excuse(old person, entry) {
    still_owes(person, old person, old_parties, early, entry)
  }

  claim person.follows_assignment_rules(old person, entry)
  claim person.follows_action_rules(old person, entry)
  claim person.reports.follows_rules(old person.reports, person.name, entry)
  claim (old person).has_word_in(entry) or is_still_sought(person, old person, entry.at)
  claim always_has_plan(person, parties)
  claim is_never_late(person, parties, early)
  claim is_never_early(person, parties, early, entry.at)
    or (not (old person).has_word_in(entry)
      and person.promise == old person.promise
      and has_missed(person, entry.at))

  spec before = person
  person.apply(entry, changes, parties, early)
  proof if not before.has_word_in(entry) and not entry.changes_plans() {
    bystander_owes_the_same(before, person, old_parties, parties, early, entry)
  }

  proof if has_no_excuse(before, entry) {
    change_excuses_nothing(before, person, old_parties, parties, early, entry)
  }
}

fn note_plans(edit parties: Map<Text, Party>, entry: Entry, changes: [Change]) {
  proved require entry.happened() <= entry.at and changes == entry.changes()
  proved require every _, party in parties { party.is_known_by(entry.at) }
  claim every _, party in parties { party.is_known_by(entry.at) }
  claim follows_plan_rules(parties, old parties, entry)

  at = entry.happened()
  if entry.event is :depart(party) { form(edit parties, party, at) }
  spec departed = parties
  for index, change in changes {
    invariant every name: Text {
      every time: Moment {
        terms_of(parties, name, time)
          == terms_after_changes(departed, changes[..index], at, name, time)
      }
    }

    match change {
      :plan(name, plan) => parties[name].change_plan(plan, at)
      :dead_zone(name, zone) => parties[name].declare(zone, at)
      :split(party) => form(edit parties, party, at)
      :join(_, _) | :report(_) => {}
    }
  }
}

fn form(edit parties: Map<Text, Party>, new: NewParty, at: Moment) {
  if edit parties.get(new.name) is some(party) {
    party.form_again(new.plan, at)
  } else {
    parties[new.name] = Party(new.plan, at)
  }
}

// Checks all of an entry but its changes.
fn Expedition.check(self, entry: Entry) {
  claim if succeeds { entry.at >= @latest and entry.happened() <= entry.at }
  claim if succeeds and entry.event is :arrive(names) { @are_new(names) }
  claim if @is_sound_message(entry) or @is_sound_report(entry) { succeeds }
  claim if succeeds {
    every person in @people { is_clear_of(person, entry) }
  }

  claim if succeeds and entry.event is :depart(party) {
    every person in @people {
      if person.is_named(party.who, entry.at) { person.promise is none }
    }
  }

  if entry.at < @latest { fail Refusal.out_of_order }
  time = entry.happened()
  if time > entry.at { fail Refusal.heard_in_future }

  unchanged = Draft(time)
  match entry.event {
    :arrive(names) => @check_newcomers(names)
    :depart(party) => {
      @check_names(party.who, unchanged)
      @check_new_party(party, unchanged)
      for person in @people {
        if person.is_among(party.who, time) and person.place() is not :camp {
          fail Refusal.not_at_camp(person.name)
        }
      }
    }
    :message(message) => @check_senders(message)
    :come_back(who) => @check_in_field(who, unchanged)
    :done(stage, who) => {
      @check_stage(stage)
      @check_names(who, unchanged)
    }
    :stand_down(names) => @check_hurt(names)
    :change(_) | :weather(_) => {}
  }
}

// Checks each change as if those before it had been made, and returns those that are to be. That
// leaves out a relay's repeat of a plan, which would drop that plan's dead zones.
fn Expedition.check_changes(self, entry: Entry) -> List<Change> {
  claim if succeeds { result == @new_changes(entry, entry.changes()) }
  claim if @is_sound_message(entry) or @is_sound_report(entry) { succeeds }
  claim if @has_different_plan(entry) or has_plan_after_dead_zone(entry) { fails }
  claim if succeeds { @allows_all(result, entry.happened(), entry.is_relay()) }
  claim if succeeds and entry.is_relay() { @keeps_moves(result, entry.happened()) }
  claim if @has_erasing_split(entry) { fails }

  changes = entry.changes()
  var draft = Draft(entry.happened())
  for index, change in changes {
    invariant draft.time == entry.happened()
      and draft.changes == @new_changes(entry, changes[..index])
    invariant draft.has_moves(@people) and draft.has_plans(@parties)
    invariant @allows_all(draft.changes, draft.time, entry.is_relay())
    invariant if entry.is_relay() { @keeps_moves(draft.changes, draft.time) }
    invariant every i in 0..index {
      if entry.is_relay() and changes[i] is :split(party) {
        not has_terms_since(@parties, party.name, draft.time)
      }
    }

    invariant if @has_only_repeats(entry) { draft.changes.is_empty() }
    invariant every i in 0..index {
      @compare_relayed_plan(entry, @new_changes(entry, changes[..i]), changes[i]) is not :different
        and if changes[i] is :plan(name, _) { zones_declared(changes[..i], name).size == 0 }
    }

    proof repeats_declare_nothing(self, entry, changes[..index])
    proof members_have_plans(self, draft.changes, draft.time, entry.is_relay())
    if change is :plan(party, plan) {
      if draft.has_dead_zone(party) { fail Refusal.plan_after_dead_zone(party) }
      if entry.is_relay() and draft.plan_of(party, @parties) is some(standing) {
        if plan.is_same_as(standing) { continue }
        fail Refusal.different_plan(party)
      }
    }

    @check_change(change, draft)
    if entry.is_relay() { @check_clashes(change, draft) }

    draft.add(change, @people, proof_only(@parties))
  }

  draft.changes
}

fn Expedition.check_change(self, change: Change, draft: Draft) {
  proved require draft.has_moves(@people)
  claim if succeeds { @allows(draft.changes, change, draft.time) }
  claim if @is_sound_report(Entry { at: draft.time, event: :change(change) }) { succeeds }

  time = draft.time
  match change {
    :plan(party, plan) => {
      @check_party(party, draft)
      if not plan.is_ahead_of(time) { fail Refusal.plan_in_past }
    }
    :dead_zone(party, zone) => {
      @check_party(party, draft)
      if zone.until <= max(zone.from, time) { fail Refusal.bad_dead_zone }
    }
    :split(party) => {
      @check_movers(party.who, draft)
      @check_new_party(party, draft)
      @check_not_moved_after(party.name, time)
    }
    :join(who, party) => {
      @check_movers(who, draft)
      @check_party(party, draft)
      if not draft.has_formed(party) and @parties[party].formed() > time {
        fail Refusal.newer_news(party)
      }

      @check_not_moved_after(party, time)
    }
    :report(report) => @check_report(report, time)
  }
}

// A relay may be a second report of a call, so it can't overrule earlier lines. It isn't held to
// its own changes in that way, and can move someone twice or use a name twice.
fn Expedition.check_clashes(self, change: Change, draft: Draft) {
  proved require draft.has_moves(@people) and @keeps_moves(draft.changes, draft.time)
  claim if succeeds { @keeps_moves(draft.changes + [change], draft.time) }
  claim if change is :split(party) and has_terms_since(@parties, party.name, draft.time) { fails }
  claim if change is :report(_) { succeeds }

  match change {
    :split(party) => {
      @check_erases_nothing(party.name, draft.time)
      @check_undoes_no_move(party.who, party.name, draft)
    }
    :join(who, party) => @check_undoes_no_move(who, party, draft)
    :plan(_, _) | :dead_zone(_, _) | :report(_) => {}
  }
}

// A new party drops all that its name has from then on.
fn Expedition.check_erases_nothing(self, name: Text, time: Moment) {
  claim if has_terms_since(@parties, name, time) { fails }

  if @parties.get(name) is some(party) and party.has_terms_since(time) {
    fail Refusal.erases_plan(name)
  }
}

fn Expedition.check_undoes_no_move(self, who: Who, party: Text, draft: Draft) {
  claim if succeeds {
    every person in @people {
      if person.is_assigned_since(draft.time) and draft.is_among(person, who) {
        person.place_at(draft.time) == :party(party)
      }
    }
  }

  for person in @people {
    if not (person.is_assigned_since(draft.time) and draft.is_among(person, who)) { continue }
    left_in = person.party_at(draft.time) else panic("those who are moved were in the field")
    if left_in != party { fail Refusal.undoes_move(person.name, left_in) }
  }
}

fn Expedition.check_stage(self, name: Str) {
  if not @escalation.stages.any(stage => stage.name == name) { fail Refusal.unknown_stage(name) }
}

fn Expedition.check_report(self, report: Report, time: Moment) {
  claim if @is_sound_report(Entry { at: time, event: :change(:report(report)) }) { succeeds }
  claim if succeeds { @can_report(report, time) }

  @check_stage(report.stage)
  if report.note.is_blank() { fail Refusal.no_note }
  @check_people(report.who)
  @check_in_field(report.who, Draft(time))
  for person in @people {
    if not report.who.has(person.name) { continue }
    if person.has_returned_after(time) { fail Refusal.returned_since(person.name) }

    // A party's check-in may have counted them wrongly, and only the keeper can tell.
    if report.kind is :missing and person.last_contact.heard > time {
      fail Refusal.heard_since(person.name)
    }
  }
}

fn Expedition.check_hurt(self, names: [Text]) {
  @check_people(names)
  for person in @people {
    if names.has(person.name) and not person.reports.has(:hurt) {
      fail Refusal.not_hurt(person.name)
    }
  }
}

fn Expedition.check_people(self, names: [Text]) {
  if names.is_empty() { fail Refusal.nobody_named }
  for name in names {
    if not @has_person(name) { fail Refusal.not_a_person(name) }
  }
}

// A relayed move can't go in under later news of the same person. A check-in from their old party
// may have counted them when they had already gone, and only the keeper can tell.
fn Expedition.check_movers(self, who: Who, draft: Draft) {
  claim if succeeds {
    every person in @people {
      if draft.is_among(person, who) { person.is_known_by(draft.time) }
    }
  }

  time = draft.time
  @check_in_field(who, draft)
  for person in @people {
    if not draft.is_among(person, who) { continue }
    if person.has_news_after(time) { fail Refusal.newer_news(person.name) }

    // A later join says where they are, even if camp had them in that party already.
    @check_not_moved_after(person.name, time)
    if draft.party_of(person) is some(party) { @check_not_moved_after(party, time) }
  }
}

// A later move that gave this name would have meant other people, or taken them somewhere else.
fn Expedition.check_not_moved_after(self, name: Str, time: Moment) {
  if @last_moves.get(name) is some(moved) and moved > time { fail Refusal.newer_news(name) }
}

fn Expedition.has_person(self, name: Str) -> Bool { @people.any(person => person.name == name) }

spec fn Expedition.are_new(self, names: [Text]) -> Bool {
  every i, name in names {
    (every person in @people { person.name != name }) and every j in 0..i { names[j] != name }
  }
}

fn Expedition.check_newcomers(self, names: [Text]) {
  claim if succeeds { @are_new(names) }

  if names.is_empty() { fail Refusal.nobody_named }
  for index, name in names {
    if @has_person(name) or @parties.has(name) or names[..index].has(name) {
      fail Refusal.name_taken(name)
    }
  }
}

fn Expedition.check_names(self, who: Who, draft: Draft) {
  if who.is_empty() { fail Refusal.nobody_named }
  for name in who {
    if not @has_person(name) { @check_party(name, draft) }
  }
}

fn Expedition.check_party(self, name: Str, draft: Draft) {
  claim if succeeds {
    any person in @people { draft.party_of(person) == name }
  }

  claim if draft.has_no_moves()
      and any person in @people { person.place_at(draft.time) == :party(name) } {
    succeeds
  }

  if not @parties.has(name) and not draft.has_formed(name) { fail Refusal.unknown(name) }
  if not @people.any(person => draft.party_of(person) == name) { fail Refusal.empty_party(name) }
}

fn Expedition.check_in_field(self, who: Who, draft: Draft) {
  claim if draft.has_no_moves()
      and who.size > 0
      and every name in who { @was_in_field(name, draft.time) } {
    succeeds
  }

  claim if succeeds {
    every person in @people {
      if who.has(person.name) { draft.party_of(person) is not none }
    }
  }

  @check_names(who, draft)
  for person in @people {
    if who.has(person.name) and draft.party_of(person) is none {
      fail Refusal.not_in_field(person.name)
    }
  }
}

// A relay may have been heard just before a party emptied, or someone returned, at that very time.
fn Expedition.check_senders(self, message: Message) {
  claim if @has_sound_names(message) { succeeds }

  if message.who.is_empty() { fail Refusal.nobody_named }
  who = message.who.filter(name => message.via is none or not @is_out(name, message.heard - 1us))
  if not who.is_empty() { @check_in_field(who, Draft(message.heard)) }
}

fn Expedition.is_out(self, name: Text, time: Moment) -> Bool {
  @people.any(
    person => person.party_at(time) is some(party) and (person.name == name or party == name)
  )
}

fn Expedition.check_new_party(self, party: NewParty, draft: Draft) {
  claim if succeeds {
    every person in @people { not draft.has_been_in(person, party.name) }
  }

  if @has_person(party.name) or @people.any(person => draft.has_been_in(person, party.name)) {
    fail Refusal.name_taken(party.name)
  }

  if not party.plan.is_ahead_of(draft.time) { fail Refusal.plan_in_past }
}

pub data Alert {
  level: Size,  // the gravest stage that's reached or reported, from 1, or 0 if there's none yet
  to_do: List<Stage>,  // the stages whose action is asked for and hasn't been taken, mildest first
  // the next stage with an action that silence will bring, if there's one left
  upcoming: Upcoming?,
  overdue_since: Moment? = none,  // This is none for someone who's only hurt.
}

// `at` supposes that the weather stays as it is.
pub data Upcoming { stage: Stage, at: Moment }

// `promise` is none for someone at camp, and `alert` is none for someone who's accounted for.
pub data Status {
  name: Text,
  place: Place,
  last_contact: Contact,
  promise: Promise?,
  alert: Alert?,
  reports: List<StandingReport> = [],  // in the order they were entered
}

// Ranks alerts: 0 for someone who isn't overdue or missing, 1 if they are, and 1 more for each
// stage.
spec fn Expedition.gravity(self, person: Person, now: Moment) -> Int {
  since = person.overdue_since(now) else return 0
  1 + max(@escalation.level(since, @sky, now), person.reports.level(:missing, @escalation))
}

// Ranks injuries on the same scale.
spec fn Expedition.injury_gravity(self, person: Person) -> Int {
  if person.reports.has(:hurt) { 1 + person.reports.level(:hurt, @escalation) } else { 0 }
}

// Between entries, time never lowers an alert.
pub proof fn time_lowers_nothing(
  expedition: Expedition,
  person: Person,
  now: Moment,
  later: Moment,
) {
  require now <= later

  claim expedition.gravity(person, later) >= expedition.gravity(person, now)
}

spec fn Expedition.is_shown_by(self, person: Person, status: Status, now: Moment) -> Bool {
  status.name == person.name
    and status.place == person.place_at(now)
    and status.last_contact == person.last_contact
    and status.promise == person.promise
    and (status.place is :camp) == (status.promise is none)
    and status.reports == person.reports.standing
    and status.alert?.overdue_since == person.overdue_since(now)
    and max(@gravity(person, now), @injury_gravity(person))
      == if status.alert is some(alert) { 1 + alert.level } else { 0 }
    and if status.alert is some(alert) and person.promise is some(promise) {
      @lists_actions(alert, person, promise.due, now)
    }
}

// Every stage that has been reached, or that an injury asks for, is on the list until its action is
// taken, and no other is.
spec fn Expedition.lists_actions(
  self,
  alert: Alert,
  person: Person,
  due: Moment,
  now: Moment,
) -> Bool {
  alert.level <= @escalation.stages.size
    and (every stage in alert.to_do { @escalation.stages.has(stage) })
    and every i, stage in @escalation.stages {
      alert.to_do.has(stage)
        == ((i + 1 < @gravity(person, now) and not person.is_done(stage.name, due))
          or person.needs_for_injury(stage.name))
    }
}

// Lists everyone, in the order they arrived.
pub fn Expedition.statuses(self, now: Moment) -> List<Status> {
  require now >= @latest

  claim result.size == @people.size
  claim every i, status in result { @is_shown_by(@people[i], status, now) }

  // Nobody with a report standing is shown as accounted for.
  claim every status in result { status.reports.is_empty() or status.alert is not none }

  @people.map(person => @status(person, now))
}

// Returns the last route that a party gave, or none if there's no such party or it gave none.
pub fn Expedition.route(self, party: Str) -> Str? {
  claim if result is some(route) { not route.is_blank() }

  (try @parties.get(party)).route()
}

// Returns the route that someone's party had at their last contact, counting any change from that
// very time. It's none if there's no such person, they're at camp or that party had given none.
pub fn Expedition.route_when_heard(self, name: Str) -> Str? {
  claim if result is some(route) { not route.is_blank() }

  person = try @people.first_where(each => each.name == name)
  heard = person.last_contact.heard
  @parties[try person.party_at(heard)].route_at(heard)
}

fn Expedition.status(self, person: Person, now: Moment) -> Status {
  Status {
    name: person.name,
    place: person.place(),
    last_contact: person.last_contact,
    promise: person.promise,
    alert: @alert(person, now),
    reports: person.reports.standing,
  }
}

// An injury adds its own stage's action to any that are asked for, and brings on no other.
fn Expedition.alert(self, person: Person, now: Moment) -> Alert? {
  overdue = @overdue_alert(person, now)
  if not person.reports.has(:hurt) { return overdue }

  alert = overdue else Alert { level: 0, to_do: [], upcoming: none }
  Alert {
    ..alert,
    level: max(alert.level, person.reports.level(:hurt, @escalation)),
    to_do: @escalation.stages.filter(
      stage => alert.to_do.has(stage) or person.needs_for_injury(stage.name)
    ),
  }
}

fn Expedition.overdue_alert(self, person: Person, now: Moment) -> Alert? {
  due = (try person.promise).due
  since = try person.overdue_since(now)
  level = max(@escalation.level(since, @sky, now), person.reports.level(:missing, @escalation))
  next = @escalation.stages[level..].first_where(stage => not person.is_done(stage.name, due))
  Alert {
    level,
    to_do: @escalation.stages[..level].filter(stage => not person.is_done(stage.name, due)),
    upcoming: next.map(stage => Upcoming { stage, at: since + stage.wait(@sky.current) }),
    overdue_since: since,
  }
}
