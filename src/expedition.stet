// The library's front door. Make an Expedition, `record` each entry in the order it was written
// down, and ask for the `statuses` at any time from the last entry on.
//
// This file applies an entry. Its parts in expedition/ check one, hold the rules for relays and
// work out the statuses, and rules.stet and vocabulary.stet there say what the claims mean.
import ./deadlines {
  bystander_owes_the_same, change_excuses_nothing, has_missed, has_no_excuse, is_clear_of,
  is_never_early, is_never_late, still_owes,
}
import ./draft { Draft }
import ./entries {
  Change, Entry, Message, NewParty, Refusal, Report, Who, just_before, zones_declared,
}
import ./escalation { Sky, Stage, Table, Wait, Weather }
import ./news { News }
import ./party {
  Party, Promise, Terms, follows_plan_rules, terms_after, terms_after_changes, terms_of,
}
import ./person { Contact, Person, Place, takes_in }
import ./plans { DeclaredZone, Plan }
import ./reports { StandingReport }

part expedition/checks, expedition/relays, expedition/statuses
part expedition/rules, expedition/vocabulary, proofs/expedition

// The first Moment that there is, some 18,000 years before 1970, so that no first entry is out of
// order. This is the least number that `from_seconds` takes.
const earliest = Moment.from_seconds(-576_460_752_304)

// Each name that a message has given, and when it was heard.
type Mentions = Set<(Text, Moment)>

pub type Expedition {
  pub readonly escalation: Table,
  early: Wait,
  pub readonly latest: Moment = earliest,  // when the last entry was written down
  pub readonly sky: Sky,
  people: List<Person> = [],
  parties: Map<Text, Party> = Map(),
  mentions: Mentions = Set(),
  // when a split or join last gave each name, a person's or a party's, for those who were to move
  last_named_in_move: Map<Text, Moment> = Map(),
}
  // Nobody is listed twice.
  claim every i in 0..@people.size {
    every j in 0..i { @people[i].name != @people[j].name }
  }

  claim @sky.is_known_by(@latest)
  claim every person in @people { person.is_known_by(@latest) }
  claim every _, party in @parties { party.is_known_by(@latest) }
  claim every person in @people { always_has_plan(person, @parties) }

  // Everyone's deadline is just what their plans and dead zones make it, or else is an earlier one
  // that they've already missed.
  claim every person in @people { is_never_late(person, @parties, @early) }
  claim every person in @people {
    is_never_early(person, @parties, @early, @latest) or has_missed(person, @latest)
  }

// A contact up to `early` before a listed call counts as that call.
pub fn Expedition.new(take escalation: Table, early: Wait = 0s) -> Expedition {
  claim result.escalation == old escalation and result.early == early
  claim result.people.is_empty() and result.mentions.is_empty() and result.sky.current is :fair

  Expedition { escalation, early, sky: Sky() }
}

// Checks an entry and applies it. The claims stand under the rules in NOTES.md that they carry,
// and expedition/rules.stet spells them out.
pub fn Expedition.record(edit self, entry: Entry) fails Refusal {
  spec earlier = old self
  spec news = earlier.news_in(entry, earlier.new_changes(entry, entry.changes()))

  // Rule 1: everyone is in exactly one party or at camp.
  claim @keeps_everyone(earlier)
  claim if succeeds { @adds_just_arrivals(earlier, entry) }
  claim @starts_arrivals_at_camp(earlier, entry)
  claim if succeeds { @follows_place_rules(earlier, entry) }

  // Rules 2 and 3, with the type's claims: deadlines are what the plans and dead zones make them.
  claim if succeeds { follows_plan_rules(@parties, earlier.parties, news.entry) }
  claim if succeeds { @has_zones_declared(entry) }
  claim if has_plan_after_dead_zone(entry) { fails }
  claim if succeeds { @makes_up_no_deadline(earlier, news) }
  claim if succeeds { @keeps_what_is_owed(earlier, news) }
  claim if succeeds and entry.happened() > earlier.latest and not entry.has_dead_zone() {
    @puts_off_no_deadline(earlier, news)
  }

  // Rules 4 and 5: a message counts from when it was heard, and only for those it accounts for.
  claim if succeeds { @follows_contact_rules(earlier, news) }
  claim if succeeds { follows_mention_rules(@mentions, earlier.mentions, entry) }
  claim @clears_nobody_by_repeats(earlier, entry)

  // Rules 5 to 7: a relay clears no newcomer, and overrules no earlier line.
  claim if entry.is_relay() { @clears_no_newcomer(earlier, entry) }
  claim if entry.is_relay() { @keeps_every_plan(earlier, entry) }
  claim if earlier.has_different_plan(entry) { fails }
  claim if earlier.has_erasing_split(entry) { fails }
  claim if succeeds { @follows_move_rules(earlier, entry) }
  claim if entry.is_relay() { @undoes_no_move(earlier, entry) }
  claim if entry.is_relay() and not earlier.keeps_moves(entry.changes(), entry.happened()) { fails }

  // Rule 8, with `time_lowers_nothing`: silence never lowers an alert.
  claim if succeeds { @keeps_overdue_alerts(earlier, news) }
  claim if succeeds { @keeps_injury_alerts(earlier, entry) }

  // Rule 9: only a person's own name ends a report of them.
  claim if succeeds { @follows_report_rules(earlier, news) }
  claim @ends_reports_only_by_name(earlier, entry)

  // Rule 10: an action counts only for those that it named.
  claim if succeeds { @follows_action_rules(earlier, news) }

  // Rule 12: a refused entry changes nothing. A sound message or report isn't refused.
  claim if fails { identical(self, earlier) }
  claim if earlier.is_sound_message(entry) { succeeds }
  claim if earlier.is_sound_report(entry) { succeeds }

  // Entries are in order, the settings are fixed, and only a weather entry changes the weather.
  claim if succeeds { @latest == entry.at and entry.at >= earlier.latest }
  claim @early == earlier.early and @escalation == earlier.escalation
  claim if succeeds {
    if entry.event is :weather(weather) { @sky.current == weather } else { @sky == earlier.sky }
  }

  @check(entry)
  fresh = @news_in(entry, @check_changes(entry))
  prove fresh == news and fresh.changes == @new_changes(entry, entry.changes())
  prove entry.has_dead_zone() or not fresh.entry.has_dead_zone()
  prove every person in @people {
    person.destination(fresh.entry) == person.destination(entry)
  } by {
    repeats_move_nobody(self, entry, entry.changes(), person)
  }

  proof changes_are_safe(self, entry, fresh.entry)
  proof if entry.is_relay() { relay_keeps_places(self, entry, fresh.changes) }
  @latest = entry.at
  match entry.event {
    :arrive(names) => for name in names { @people.push(Person(name, entry.at)) }
    :weather(weather) => @sky.change(weather, entry.at)
    :depart(_) | :message(_) | :change(_) | :come_back(_) | :done(_, _) | :stand_down(_) => {}
  }

  prove remembers_weather(@sky, old @sky, entry.at)
  note_mentions(edit @mentions, entry)
  note_names_in_moves(edit @last_named_in_move, fresh)
  spec old_parties = @parties
  note_plans(edit @parties, fresh)
  proof plans_and_zones_stand(old self, @parties, entry, fresh.entry)
  for edit person in @people {
    update(edit person, fresh, @parties, @early, proof_only(old_parties))
  }

  proof alerts_stand(old self, self, fresh, entry.at)
}

// Applies an entry to one person. `old_parties` is how the parties stood before it.
fn update(
  edit person: Person,
  news: News,
  parties: Map<Text, Party>,
  early: Wait,
  old_parties: ProofOnly<Map<Text, Party>>,
) {
  spec entry = news.entry

  proved require person.can_take(entry) and is_clear_of(person, entry)
  proved require follows_plan_rules(parties, old_parties, entry)
  proved require every _, party in parties { party.is_known_by(entry.at) }
  proved require always_has_plan(person, old_parties)
    and goes_to_real_party(person, entry, old_parties)
  proved require is_never_late(person, old_parties, early)
  proved require is_never_early(person, old_parties, early, entry.at)
    or has_missed(person, entry.at)
  claim person.name == old person.name and person.is_known_by(entry.at)
  claim person.follows_place_rules(old person, entry)
    and person.follows_contact_rules(old person, news)
  claim if has_no_excuse(old person, news) {
    still_owes(person, old person, old_parties, early, entry)
  }

  claim person.follows_move_rules(old person, entry)
  claim person.follows_action_rules(old person, entry)
  claim person.reports.follows_rules(old person.reports, person.name, entry)
  claim (old person).has_word_in(news) or is_still_sought(person, old person, entry.at)
  claim always_has_plan(person, parties)
  claim is_never_late(person, parties, early)
  claim is_never_early(person, parties, early, entry.at)
    or (not (old person).has_word_in(news)
      and person.promise == old person.promise
      and has_missed(person, entry.at))

  spec before = person
  person.apply(news, parties, early)
  proof if not before.has_word_in(news) and not entry.changes_plans() {
    bystander_owes_the_same(before, person, old_parties, parties, early, news)
  }

  proof if has_no_excuse(before, news) {
    change_excuses_nothing(before, person, old_parties, parties, early, news)
  }
}

fn note_plans(edit parties: Map<Text, Party>, news: News) {
  proved require news.entry.happened() <= news.entry.at
  proved require every _, party in parties { party.is_known_by(news.entry.at) }
  claim every _, party in parties { party.is_known_by(news.entry.at) }
  claim follows_plan_rules(parties, old parties, news.entry)

  at = news.entry.happened()
  if news.entry.event is :depart(party) { form(edit parties, party, at) }
  spec departed = parties
  for index, change in news.changes {
    invariant every name: Text {
      every time: Moment {
        terms_of(parties, name, time)
          == terms_after_changes(departed, news.changes[..index], at, name, time)
      }
    }

    match change {
      :plan(name, plan) => parties[name].change_plan(plan, at)
      :dead_zone(name, zone) => parties[name].declare(zone, at)
      :split(party) => form(edit parties, party, at)
      :join(_, _) | :report(_) => {}
    }
  }
}

fn form(edit parties: Map<Text, Party>, new: NewParty, at: Moment) {
  if edit parties.get(new.name) is some(party) {
    party.form_again(new.plan, at)
  } else {
    parties[new.name] = Party(new.plan, at)
  }
}
