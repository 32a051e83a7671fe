// The rules for a call that's heard late or twice, which has to fit in with what the log has
// already. Whom a relay then accounts for is up to `Person.is_accounted_for`.
//
// Three records of earlier splits and joins each answer a question of their own:
// - `Person.stays`: where was this person at the time heard, and have they gone elsewhere since?
// - `Person.last_move`: did a split or join from that time cover them, even one that was undone? A
//   relay can't then put them anywhere else.
// - `last_named_in_move`: did a later one give this very name? A relayed move can't go in under it,
//   since that could change whom the name meant, or where they ended up.
part of expedition

// Returns what's news in an entry. `changes` are those of its changes that aren't repeats.
fn Expedition.news_in(self, entry: Entry, take changes: List<Change>) -> News {
  claim result.entry.at == entry.at and result.entry.happened() == entry.happened()
  claim if entry.event is :message(message) {
    result.entry.event is :message(fresh)
      and (fresh.heard, fresh.via) == (message.heard, message.via)
      and fresh.changes == old changes
      and every name: Text {
        fresh.who.has(name) == (message.who.has(name) and not @mentions.has((name, message.heard)))
          and result.new_parties.has(name)
            == (entry.is_relay() and message.who.has(name) and @was_formed_at(name, message.heard))
      }
  } else {
    result.entry == entry
  }

  :message(message) = entry.event else return News(entry)
  fresh = Message {
    who: @unrepeated_names(message),
    heard: message.heard,
    via: message.via,
    changes,
  }

  new_parties = message.who.filter(name => entry.is_relay() and @was_formed_at(name, message.heard))
  News(Entry { at: entry.at, event: :message(fresh) }, new_parties)
}

// Leaves out each name that has already been given for that time. Otherwise a party's name would
// account, the second time, for anyone who has been put in it since the first.
fn Expedition.unrepeated_names(self, message: Message) -> Who {
  message.who.filter(name => not @mentions.has((name, message.heard)))
}

fn Expedition.was_formed_at(self, name: Str, time: Moment) -> Bool {
  @parties.get(name) is some(party) and party.formed_by(time) == time
}

fn note_mentions(edit mentions: Mentions, entry: Entry) {
  claim follows_mention_rules(mentions, old mentions, entry)

  :message(message) = entry.event else return
  mentions.extend(message.who.map(name => (name, message.heard)))
}

fn note_names_in_moves(edit last_named_in_move: Map<Text, Moment>, news: News) {
  for change in news.changes {
    who = match change {
      :split(party) => party.who
      :join(who, _) => who
      :plan(_, _) | :dead_zone(_, _) | :report(_) => continue
    }

    // A move is refused if one of its names has a later one, so none of these times goes back.
    for name in who { last_named_in_move[name] = news.entry.happened() }
  }
}

// A later move that gave this name would have meant other people, or taken them somewhere else.
fn Expedition.check_no_later_move_names(self, name: Str, time: Moment) {
  if @last_named_in_move.get(name) is some(moved) and moved > time { fail Refusal.newer_news(name) }
}

// A relay may have been heard just before a party emptied, or someone returned, at that very time.
fn Expedition.check_senders(self, message: Message) {
  claim if @has_sound_names(message) { succeeds }

  if message.who.is_empty() { fail Refusal.nobody_named }
  who = message.who.filter(
    name => message.via is none or not @is_out(name, just_before(message.heard))
  )
  if not who.is_empty() { @check_were_out(who, Draft(message.heard)) }
}

fn Expedition.is_out(self, name: Text, time: Moment) -> Bool {
  @people.any(
    person => person.party_at(time) is some(party) and (person.name == name or party == name)
  )
}

// Returns whether a relay only repeats the plan that the party got at the time heard. It can't
// correct that plan, so this fails if it gives another.
fn Expedition.is_repeated_plan(self, party: Text, plan: Plan, draft: Draft) -> Bool {
  standing = draft.plan_of(party, @parties) else return false
  if not plan.is_same_as(standing) { fail Refusal.different_plan(party) }
  true
}

// A relay may be a second report of a call, so it can't overrule earlier lines. It isn't held to
// its own changes in that way, and can move someone twice or use a name twice.
fn Expedition.check_clashes(self, change: Change, draft: Draft) {
  proved require draft.has_moves(@people) and @keeps_moves(draft.changes, draft.time)
  claim if succeeds { @keeps_moves(draft.changes + [change], draft.time) }
  claim if change is :split(party) and has_terms_since(@parties, party.name, draft.time) { fails }
  claim if change is :report(_) { succeeds }

  match change {
    :split(party) => {
      @check_erases_nothing(party.name, draft.time)
      @check_undoes_no_move(party.who, party.name, draft)
    }
    :join(who, party) => @check_undoes_no_move(who, party, draft)
    :plan(_, _) | :dead_zone(_, _) | :report(_) => {}
  }
}

// A new party drops all that its name has from then on.
fn Expedition.check_erases_nothing(self, name: Text, time: Moment) {
  claim if has_terms_since(@parties, name, time) { fails }

  if @parties.get(name) is some(party) and party.has_terms_since(time) {
    fail Refusal.erases_plan(name)
  }
}

fn Expedition.check_undoes_no_move(self, who: Who, party: Text, draft: Draft) {
  claim if succeeds {
    every person in @people {
      if person.has_move_since(draft.time) and draft.is_among(person, who) {
        person.place_at(draft.time) == :party(party)
      }
    }
  }

  for person in @people {
    if not (person.has_move_since(draft.time) and draft.is_among(person, who)) { continue }
    left_in = person.party_at(draft.time) else panic("those who are moved were in the field")
    if left_in != party { fail Refusal.undoes_move(person.name, left_in) }
  }
}
