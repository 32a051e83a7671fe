// The library's front door. Make an Expedition, `record` each entry in the order it was written
// down, and ask for the `statuses` at any time from the last entry on.
import ./deadlines {
  bystander_owes_the_same, change_excuses_nothing, has_missed, has_no_excuse, is_clear_of,
  is_never_early, is_never_late, still_owes,
}
import ./draft { Draft }
import ./entries {
  Change, Entry, Message, NewParty, Refusal, Report, Who, just_before, zones_declared,
}
import ./escalation { Sky, Stage, Table, Wait, Weather }
import ./news { News }
import ./party {
  Party, Promise, Terms, follows_plan_rules, terms_after, terms_after_changes, terms_of,
}
import ./person { Contact, Person, Place, takes_in }
import ./plans { DeclaredZone }
import ./reports { StandingReport }

part expedition/checks, expedition/relays, expedition/statuses, expedition/vocabulary
part proofs/expedition

// The first Moment that there is, some 18,000 years before 1970, so that no first entry is out of
// order. This is the least number that `from_seconds` takes.
const earliest = Moment.from_seconds(-576_460_752_304)

// Each name that a message has given, and when it was heard.
type Mentions = Set<(Text, Moment)>

pub type Expedition {
  pub readonly escalation: Table,
  early: Wait,
  pub readonly latest: Moment = earliest,  // when the last entry was written down
  pub readonly sky: Sky,
  people: List<Person> = [],
  parties: Map<Text, Party> = Map(),
  mentions: Mentions = Set(),
  // when a split or join last gave each name, a person's or a party's, for those who were to move
  last_named_in_move: Map<Text, Moment> = Map(),
}
  // Nobody is listed twice.
  claim every i in 0..@people.size {
    every j in 0..i { @people[i].name != @people[j].name }
  }

  claim @sky.is_known_by(@latest)
  claim every person in @people { person.is_known_by(@latest) }
  claim every _, party in @parties { party.is_known_by(@latest) }
  claim every person in @people { always_has_plan(person, @parties) }

  // Everyone's deadline is just what their plans and dead zones make it, or else is an earlier one
  // that they've already missed.
  claim every person in @people { is_never_late(person, @parties, @early) }
  claim every person in @people {
    is_never_early(person, @parties, @early, @latest) or has_missed(person, @latest)
  }

// A contact up to `early` before a listed call counts as that call.
pub fn Expedition.new(take escalation: Table, early: Wait = 0s) -> Expedition {
  claim result.escalation == old escalation and result.early == early
  claim result.people.is_empty() and result.mentions.is_empty() and result.sky.current is :fair

  Expedition { escalation, early, sky: Sky() }
}

pub fn Expedition.record(edit self, entry: Entry) fails Refusal {
  spec news = (old self).news_in(entry, (old self).new_changes(entry, entry.changes()))

  claim if fails { identical(self, old self) }
  claim if succeeds { @latest == entry.at and entry.at >= old @latest }

  // The settings are fixed, and only a weather entry changes the weather.
  claim @early == old @early and @escalation == old @escalation
  claim if succeeds {
    if entry.event is :weather(weather) { @sky.current == weather } else { @sky == old @sky }
  }

  // A check-in or relay from people who were in the field is never refused, unless it reports a
  // change. A relay that only repeats the plan from its time reports none, and a relay's names may
  // have been in the field only until it was heard.
  claim if (old self).is_sound_message(entry) { succeeds }

  // Nor is a report by itself of people who are in the field, with a stage and a note.
  claim if (old self).is_sound_report(entry) { succeeds }

  // A relay that gives another plan for its time is refused.
  claim if (old self).has_different_plan(entry) { fails }

  // So is a plan that follows its party's dead zone.
  claim if has_plan_after_dead_zone(entry) { fails }

  // Nobody drops off the list.
  claim @people.size >= old @people.size
  claim every i, before in old @people { @people[i].name == before.name }

  // Just those who arrive are added to it.
  claim if succeeds {
    if entry.event is :arrive(names) {
      @people.size == old @people.size + names.size
        and every i, name in names { @people[old @people.size + i].name == name }
    } else {
      @people.size == old @people.size
    }
  }

  // Everyone is where the entries put them, now and at every time in the past.
  claim if succeeds {
    every i, before in old @people { @people[i].follows_place_rules(before, entry) }
  }

  // Everyone's latest split or join is remembered, even if it was undone.
  claim if succeeds {
    every i, before in old @people { @people[i].follows_move_rules(before, entry) }
  }

  // If that's from when a relay was heard, or later, the relay leaves them where they were.
  claim every i, before in old @people {
    every time: Moment {
      if entry.is_relay() and before.has_move_since(entry.happened()) {
        @people[i].place_at(time) == before.place_at(time)
      }
    }
  }

  // It's refused if any of its changes would put them elsewhere, even for the next to put them
  // back.
  claim if entry.is_relay() and not (old self).keeps_moves(entry.changes(), entry.happened()) {
    fails
  }

  // A newcomer has only been at camp, was last seen on arriving, and has no report or action.
  claim every person in @people[old @people.size..] {
    person.last_contact == Contact { heard: entry.at }
      and person.reports.standing.is_empty()
      and every time: Moment {
        person.place_at(time) is :camp and every stage: Text { not person.is_done(stage, time) }
      }
  }

  // Every party has the plans and dead zones that the entries gave it, and no others.
  claim if succeeds { follows_plan_rules(@parties, old @parties, news.entry) }

  // A relay never erases or replaces a plan that the log has, for any party and from any time.
  claim every name: Text {
    every time: Moment {
      if entry.is_relay() {
        keeps_plan_from(@parties, old @parties, name, time, entry.happened())
      }
    }
  }

  // Its split is refused if the new name has a plan or dead zone from when it was heard, or later.
  claim if (old self).has_erasing_split(entry) { fails }

  // No dead zone is lost to a later change in its message, while its party lasts.
  claim if succeeds {
    every name: Text {
      every zone in zones_declared(entry.changes(), name) {
        terms_of(@parties, name, entry.happened()) is some(terms)
          and terms.zones.has(DeclaredZone { declared: entry.happened(), zone })
      }
    }
  }

  // A message counts from when it was heard, and only for those that it accounts for.
  claim if succeeds {
    every i, before in old @people { @people[i].follows_contact_rules(before, news) }
  }

  // A name is a repeat just if an earlier message gave it for the same time.
  claim if succeeds { follows_mention_rules(@mentions, old @mentions, entry) }

  // So a message that gives only repeats changes nobody's last contact.
  claim if entry.event is :message(message)
      and message.who.all(name => (old @mentions).has((name, message.heard))) {
    every i, before in old @people { @people[i].last_contact == before.last_contact }
  }

  // A relay clears nobody who only came into their party when it was heard, unless it names them.
  claim every i, before in old @people {
    if entry.is_relay()
        and before.place_at(entry.happened()) != before.place_at(just_before(entry.happened())) {
      gives_name(entry, before.name) or @people[i].last_contact == before.last_contact
    }
  }

  // Only a `done` that names someone, or the party they were in, marks an action as taken for them.
  claim if succeeds {
    every i, before in old @people { @people[i].follows_action_rules(before, news.entry) }
  }

  // Everyone has just the reports that the entries have made of them and haven't ended.
  claim if succeeds {
    every i, before in old @people {
      @people[i].reports.follows_rules(before.reports, before.name, news.entry)
    }
  }

  // Only an entry that gives someone's own name ends a report of them, or brings them back to camp
  // while one stands.
  claim every i, before in old @people {
    gives_name(entry, before.name) or every report in before.reports.standing {
      @people[i].reports.standing.has(report) and @people[i].place_at(@latest) is :party(_)
    }
  }

  // Word of someone releases them from every earlier deadline, and no entry makes up a missed one.
  claim if succeeds {
    every i, before in old @people {
      is_never_early(@people[i], @parties, @early, entry.at)
        or (not before.has_word_in(news) and @people[i].promise == before.promise)
    }
  }

  // A plan, split or join doesn't put off what someone owes under an earlier plan, if they weren't
  // heard.
  claim if succeeds {
    every i, before in old @people {
      if has_no_excuse(before, news) { still_owes(@people[i], before, old @parties, @early, entry) }
    }
  }

  // So if it's the newest thing in the log, it doesn't put their deadline off at all.
  claim if succeeds and entry.happened() > old @latest and not entry.has_dead_zone() {
    every i, before in old @people {
      if not before.has_word_in(news) and before.promise is some(owed) {
        @people[i].promise is some(promise) and promise.due <= owed.due
      }
    }
  }

  // Without word of someone, their alert for being overdue or missing isn't lowered.
  claim if succeeds {
    every i, before in old @people {
      before.has_word_in(news)
        or @gravity(@people[i], entry.at) >= (old self).gravity(before, entry.at)
    }
  }

  // Nor is the one for being hurt, except by their own return or a standdown.
  claim if succeeds {
    every i, before in old @people {
      (entry.event is :come_back(_) | :stand_down(_) and gives_name(entry, before.name))
        or @injury_gravity(@people[i]) >= (old self).injury_gravity(before)
    }
  }

  @check(entry)
  fresh = @news_in(entry, @check_changes(entry))
  prove fresh == news and fresh.changes == @new_changes(entry, entry.changes())
  prove entry.has_dead_zone() or not fresh.entry.has_dead_zone()
  prove every person in @people {
    person.destination(fresh.entry) == person.destination(entry)
  } by {
    repeats_move_nobody(self, entry, entry.changes(), person)
  }

  proof changes_are_safe(self, entry, fresh.entry)
  proof if entry.is_relay() { relay_keeps_places(self, entry, fresh.changes) }
  @latest = entry.at
  match entry.event {
    :arrive(names) => for name in names { @people.push(Person(name, entry.at)) }
    :weather(weather) => @sky.change(weather, entry.at)
    :depart(_) | :message(_) | :change(_) | :come_back(_) | :done(_, _) | :stand_down(_) => {}
  }

  prove remembers_weather(@sky, old @sky, entry.at)
  note_mentions(edit @mentions, entry)
  note_names_in_moves(edit @last_named_in_move, fresh.changes, entry.happened())
  spec old_parties = @parties
  note_plans(edit @parties, fresh)
  proof plans_and_zones_stand(old self, @parties, entry, fresh.entry)
  for edit person in @people {
    update(edit person, fresh, @parties, @early, proof_only(old_parties))
  }

  proof alerts_stand(old self, self, fresh, entry.at)
}

// Applies an entry to one person. `old_parties` is how the parties stood before it.
fn update(
  edit person: Person,
  news: News,
  parties: Map<Text, Party>,
  early: Wait,
  old_parties: ProofOnly<Map<Text, Party>>,
) {
  spec entry = news.entry

  proved require person.can_take(entry) and is_clear_of(person, entry)
  proved require follows_plan_rules(parties, old_parties, entry)
  proved require every _, party in parties { party.is_known_by(entry.at) }
  proved require always_has_plan(person, old_parties)
    and goes_to_real_party(person, entry, old_parties)
  proved require is_never_late(person, old_parties, early)
  proved require is_never_early(person, old_parties, early, entry.at)
    or has_missed(person, entry.at)
  claim person.name == old person.name and person.is_known_by(entry.at)
  claim person.follows_place_rules(old person, entry)
    and person.follows_contact_rules(old person, news)
  claim if has_no_excuse(old person, news) {
    still_owes(person, old person, old_parties, early, entry)
  }

  claim person.follows_move_rules(old person, entry)
  claim person.follows_action_rules(old person, entry)
  claim person.reports.follows_rules(old person.reports, person.name, entry)
  claim (old person).has_word_in(news) or is_still_sought(person, old person, entry.at)
  claim always_has_plan(person, parties)
  claim is_never_late(person, parties, early)
  claim is_never_early(person, parties, early, entry.at)
    or (not (old person).has_word_in(news)
      and person.promise == old person.promise
      and has_missed(person, entry.at))

  spec before = person
  person.apply(news, parties, early)
  proof if not before.has_word_in(news) and not entry.changes_plans() {
    bystander_owes_the_same(before, person, old_parties, parties, early, news)
  }

  proof if has_no_excuse(before, news) {
    change_excuses_nothing(before, person, old_parties, parties, early, news)
  }
}

fn note_plans(edit parties: Map<Text, Party>, news: News) {
  proved require news.entry.happened() <= news.entry.at
  proved require every _, party in parties { party.is_known_by(news.entry.at) }
  claim every _, party in parties { party.is_known_by(news.entry.at) }
  claim follows_plan_rules(parties, old parties, news.entry)

  at = news.entry.happened()
  if news.entry.event is :depart(party) { form(edit parties, party, at) }
  spec departed = parties
  for index, change in news.changes {
    invariant every name: Text {
      every time: Moment {
        terms_of(parties, name, time)
          == terms_after_changes(departed, news.changes[..index], at, name, time)
      }
    }

    match change {
      :plan(name, plan) => parties[name].change_plan(plan, at)
      :dead_zone(name, zone) => parties[name].declare(zone, at)
      :split(party) => form(edit parties, party, at)
      :join(_, _) | :report(_) => {}
    }
  }
}

fn form(edit parties: Map<Text, Party>, new: NewParty, at: Moment) {
  if edit parties.get(new.name) is some(party) {
    party.form_again(new.plan, at)
  } else {
    parties[new.name] = Party(new.plan, at)
  }
}
