// Where one person is, when they were last heard and what they owe, and how an entry changes that.
import ./deadlines { has_missed, is_due_by, is_never_early, is_never_late, stays_put }
import ./entries { Change, Entry, Message, Who, just_before }
import ./escalation { Wait }
import ./news { News }
import ./party { Party, Promise, is_before, sooner, terms_of }
import ./reports { Reports }

part proofs/person

pub type Place = camp | party(Text)

// `via` is who passed it on, or none if camp saw or heard them itself.
pub data Contact { heard: Moment, via: Text? = none }

data Stay { since: Moment, place: Place }

// A stage's action that camp took. `who` is as the entry gave it, so it may name only their party.
// `last_report` is the number of the last report of them that was entered before it, or else 0.
data Action { stage: Text, taken: Moment, who: Who, last_report: Int }

pub type Person {
  pub readonly name: Text,
  pub readonly last_contact: Contact,
  pub readonly promise: Promise? = none,
  pub readonly reports: Reports = Reports(),
  actions: List<Action> = [],

  // Where they have been, oldest first. Each stay lasts until the next, so no two overlap.
  stays: List<Stay>,

  // When they last had a move, which is any split or join that covers them, by their own name or
  // their party's. One that's undone at once, or is to the party they're in, begins no stay.
  last_move: Moment? = none,
}
  // Everyone is somewhere, and owes a contact unless that's camp.
  claim @stays.size > 0 and (@stays[@stays.size - 1].place is :camp) == (@promise is none)
  claim is_in_order(@stays)
  claim are_real_stays(@stays, @last_contact.heard)

  // No action counts as later than a report that's still to be entered.
  claim every action in @actions { action.last_report <= @reports.entered }

  // Nobody at camp has a report standing, and nobody who's missing has been heard since.
  claim @reports.standing.is_empty() or @promise is not none
  claim every report in @reports.standing {
    if report.kind is :missing { @last_contact.heard <= report.at }
  }

spec fn is_in_order(stays: [Stay]) -> Bool {
  every j in 0..stays.size {
    every i in 0..j { stays[i].since <= stays[j].since }
  }
}

spec fn place_in(stays: [Stay], time: Moment) -> Place {
  last = stays.last() else return :camp
  if last.since <= time { last.place } else { place_in(stays[..stays.size - 1], time) }
}

// Where they were at any time. Only claims use this, and `follows_place_rules` ties it to the log.
pub spec fn Person.place_at(self, time: Moment) -> Place { place_in(@stays, time) }

pub spec fn Person.stay_began(self) -> Moment { @stays[@stays.size - 1].since }

pub spec fn Person.is_known_by(self, time: Moment) -> Bool {
  @last_contact.heard <= time and @stay_began() <= time
}

pub fn Person.new(name: Str, arrived: Moment) -> Person {
  Person {
    name,
    last_contact: Contact { heard: arrived },
    stays: [Stay { since: arrived, place: :camp }],
  }
}

pub fn Person.place(self) -> Place { @stays[@stays.size - 1].place }

// Returns none if they weren't in the field at that time.
pub fn Person.party_at(self, time: Moment) -> Str? {
  claim match @place_at(time) {
    :camp => result is none
    :party(name) => result == name
  }

  stay = try @stays.last_where(each => each.since <= time)
  if stay.place is :party(name) { name } else { none }
}

// Returns whether they've been in the party at any point from `time` on.
pub fn Person.has_been_in(self, party: Str, time: Moment) -> Bool {
  claim every later: Moment {
    if later >= time and @place_at(later) == :party(party) { result }
  }

  for stay in reverse @stays {
    if stay.place is :party(name) and name == party { return true }
    if stay.since <= time { break }
  }

  false
}

pub fn Person.has_news_after(self, time: Moment) -> Bool {
  @last_contact.heard > time or @stays[@stays.size - 1].since > time
}

pub fn Person.has_move_since(self, time: Moment) -> Bool {
  @last_move is some(moved) and moved >= time
}

pub fn Person.has_returned_after(self, time: Moment) -> Bool {
  @stays.any(stay => stay.since > time and stay.place is :camp)
}

// It's `inline` for speed, as it runs for everyone at each message.
pub inline fn Person.is_among(self, who: Who, time: Moment) -> Bool {
  claim result == @is_named(who, time)

  who.has(@name) or (@party_at(time) is some(party) and who.any(name => name == party))
}

// Returns the time that they count as overdue from, or none if they aren't overdue or missing.
pub fn Person.overdue_since(self, now: Moment) -> Moment? {
  claim (result is not none)
    == (has_missed(self, now) or any report in @reports.standing { report.kind is :missing })

  // It's the earliest of their deadline and the times of those reports.
  claim if result is some(since) and @promise is some(promise) {
    since <= promise.due
      and not @reports.has_missing_before(since)
      and (since == promise.due
        or any report in @reports.standing { report.kind is :missing and report.at == since })
  }

  due = (try @promise).due
  if @reports.missing_since() is some(reported) { return min(reported, due) }
  if now > due { due } else { none }
}

// An action counts if it was taken after the contact fell due, or entered after a `missing` report.
pub fn Person.is_done(self, stage: Str, due: Moment) -> Bool {
  claim result == any action in @actions {
    action.stage == stage
      and (action.taken > due or any report in @reports.standing {
        report.kind is :missing and report.number <= action.last_report
      })
  }

  answered = @last_answered(stage)
  @actions.any(action => action.stage == stage and action.taken > due)
    or @reports.standing.any(report => report.kind is :missing and report.number <= answered)
}

// Returns the number of the last report that was entered before this stage's action was last taken.
fn Person.last_answered(self, stage: Str) -> Int {
  @actions.filter(action => action.stage == stage).map(action => action.last_report).max() else 0
}

// Returns whether a report that they're hurt asks for this stage's action, and is still waiting.
pub fn Person.needs_for_injury(self, stage: Str) -> Bool {
  claim result == any report in @reports.standing {
    report.kind is :hurt and report.stage == stage and not any action in @actions {
      action.stage == stage and action.last_report >= report.number
    }
  }

  answered = @last_answered(stage)
  @reports.standing.any(
    report => report.kind is :hurt and report.stage == stage and report.number > answered
  )
}

// Returns whether the entry says that they were seen or heard. A party's name doesn't vouch for
// someone who's missing, nor in a relay for a newcomer, and doesn't bring back anyone with a
// report. A long log is 5% slower without `inline`.
pub inline fn Person.is_accounted_for(self, news: News) -> Bool {
  entry = news.entry
  match entry.event {
    :depart(party) => @is_among(party.who, entry.at)
    :message(message) => @is_among(message.who, message.heard)
      and (message.who.has(@name)
        or not (@reports.is_missing_by(message.heard)
          or @is_newcomer_in(message, news.new_parties)))
    :come_back(who) => @is_among(who, entry.at) and (@reports.standing.is_empty() or who.has(@name))
    :arrive(_) | :change(_) | :weather(_) | :done(_, _) | :stand_down(_) => false
  }
}

// Returns whether this is a relay from the very time that they came into their party, which may
// have been heard before they did. Everyone in a new party has just come into it, even someone who
// was in an old one of the same name.
fn Person.is_newcomer_in(self, message: Message, new_parties: [Text]) -> Bool {
  message.via is not none
    and @party_at(message.heard) is some(party)
    and (@party_at(just_before(message.heard)) != party or new_parties.any(name => name == party))
}

// The claims' own version of `is_among`, kept apart so that one slip can't change both.
pub spec fn Person.is_named(self, who: Who, time: Moment) -> Bool {
  takes_in(who, @name, @place_at(time))
}

// A party's name doesn't account for someone who's missing by then, or whom the message says is.
// In a relay, they also have to have been in that same party just before it was heard.
spec fn Person.is_heard_in(self, message: Message, new_parties: [Text]) -> Bool {
  is_missing = (any report in @reports.standing {
    report.kind is :missing and report.at <= message.heard
  })
    or any change in message.changes {
      change is :report(new) and new.kind is :missing and new.who.has(@name)
    }

  place = @place_at(message.heard)
  is_new_party = place is :party(name) and new_parties.has(name)
  was_there =
    message.via is none or (@place_at(just_before(message.heard)) == place and not is_new_party)
  message.who.has(@name) or (@is_named(message.who, message.heard) and was_there and not is_missing)
}

// Nor does it bring back anyone who has a report standing.
spec fn Person.is_back_with(self, who: Who, time: Moment) -> Bool {
  who.has(@name) or (@is_named(who, time) and @reports.standing.is_empty())
}

// Returns each party that these changes move them to. A party's name means those who are in it once
// the changes before have been made.
pub spec fn Person.moves(self, changes: [Change], time: Moment) -> [Text] {
  claim if changes.all(change => change is :report(_)) { result.is_empty() }

  last = changes.last() else return []
  earlier = @moves(changes[..changes.size - 1], time)
  place = if earlier.last() is some(party) { Place.party(party) } else { @place_at(time) }
  match last {
    :split(party) if takes_in(party.who, @name, place) => earlier + [party.name]
    :join(who, party) if takes_in(who, @name, place) => earlier + [party]
    else => earlier
  }
}

pub spec fn takes_in(who: Who, person: Text, place: Place) -> Bool {
  any name in who { name == person or place == :party(name) }
}

pub spec fn Person.place_after(self, changes: [Change], time: Moment) -> Place {
  if @moves(changes, time).last() is some(party) { :party(party) } else { @place_at(time) }
}

// Returns where the entry says that they went, or none if it doesn't move them.
pub spec fn Person.destination(self, entry: Entry) -> Place? {
  time = entry.happened()
  match entry.event {
    :depart(party) if @is_named(party.who, time) => Place.party(party.name)
    :come_back(who) if @is_back_with(who, time) => Place.camp
    else => Place.party(try @moves(entry.changes(), time).last())
  }
}

// An entry moves just those that it names, from when it happened. The rest of the past stands.
pub spec fn Person.follows_place_rules(self, before: Person, entry: Entry) -> Bool {
  every time: Moment {
    @place_at(time)
      == if time >= entry.happened() and before.destination(entry) is some(place) {
        place
      } else {
        before.place_at(time)
      }
  }
}

// Each of their moves is remembered, wherever it leaves them.
pub spec fn Person.follows_move_rules(self, before: Person, entry: Entry) -> Bool {
  @remembers(before, before.moves(entry.changes(), entry.happened()), entry.happened())
}

spec fn Person.remembers(self, before: Person, moves: [Text], at: Moment) -> Bool {
  every time: Moment {
    @has_move_since(time) == (before.has_move_since(time) or (moves.size > 0 and time <= at))
  }
}

// Returns whether the entry says that camp saw them, or they were heard after their last contact.
pub spec fn Person.has_word_in(self, news: News) -> Bool {
  entry = news.entry
  match entry.event {
    :message(message) =>
      @is_heard_in(message, news.new_parties) and message.heard > @last_contact.heard
    :depart(party) => @is_named(party.who, entry.at)
    :come_back(who) => @is_back_with(who, entry.at)
    else => false
  }
}

// Says how `self` may differ from `before`, once the entry has been applied.
pub spec fn Person.follows_contact_rules(self, before: Person, news: News) -> Bool {
  entry = news.entry
  if before.has_word_in(news) {
    @last_contact == match entry.event {
      :message(message) => Contact { heard: message.heard, via: message.via }
      else => Contact { heard: entry.at }
    }
  } else {
    @last_contact == before.last_contact
      and (@promise is none) == (before.promise is none)
      and (if not entry.changes_plans() { @promise == before.promise })
      and (if before.promise is some(missed) and entry.at > missed.due {
        @promise is some(promise) and promise.due <= missed.due
      })
  }
}

// An action counts as taken for them once an entry says so. If they turn out to have moved before
// it was taken, it still counts just if it named them, or each party that they had moved to.
pub spec fn Person.follows_action_rules(self, before: Person, entry: Entry) -> Bool {
  @actions
    == if entry.event is :done(stage, who) and before.is_named(who, entry.at) {
      before.actions + [Action { stage, taken: entry.at, who, last_report: before.reports.entered }]
    } else {
      before.actions_after(before.moves(entry.changes(), entry.happened()), entry.happened())
    }
}

spec fn Person.actions_after(self, moves: [Text], time: Moment) -> [Action] {
  party = moves.last() else return @actions
  @actions_after(moves[..moves.size - 1], time)
    .filter(action => action.taken <= time or action.who.has(@name) or action.who.has(party))
}

// What `apply` relies on the entry's checks for.
pub spec fn Person.can_take(self, entry: Entry) -> Bool {
  entry.happened() <= entry.at
    and @is_known_by(entry.at)
    and (@destination(entry) is none or @is_known_by(entry.happened()))
    and (if entry.event is :depart(party) and @is_named(party.who, entry.at) { @promise is none })
    and (if entry.has_report(:hurt, @name) { @promise is not none })
    and if entry.has_report(:missing, @name) {
      @promise is not none and @last_contact.heard <= entry.happened()
    }
}

// Applies an entry to this person. `parties` already has any plan that's in it.
pub fn Person.apply(edit self, news: News, parties: Map<Text, Party>, early: Wait) {
  proved require @can_take(news.entry)
  proved require every _, party in parties { party.is_known_by(news.entry.at) }
  claim @name == old @name and @is_known_by(news.entry.at)
  claim @follows_place_rules(old self, news.entry)
  claim @follows_move_rules(old self, news.entry)
  claim @follows_contact_rules(old self, news)
  claim @follows_action_rules(old self, news.entry)
  claim @reports.follows_rules(old @reports, @name, news.entry)
  claim if (old self).has_word_in(news) or news.entry.changes_plans() {
    is_never_late(self, parties, early)
  }

  claim if (old self).has_word_in(news) {
    is_never_early(self, parties, early, news.entry.at)
  } else if news.entry.changes_plans() {
    is_never_early(self, parties, early, news.entry.at)
      or (has_missed(self, news.entry.at) and @promise == old @promise)
  }

  entry = news.entry

  // This comes first, so that a party's name doesn't account for those that it reports missing.
  @reports.apply(@name, news)
  if entry.event is :done(stage, who) and @is_among(who, entry.at) {
    @actions.push(Action { stage, taken: entry.at, who, last_report: @reports.entered })
  }

  // This comes before any move, so that a party's own report of a split accounts for both halves.
  is_accounted_for = @is_accounted_for(news)
  if news.changes.any(change => change is not :report(_)) {
    @follow(news.changes, entry.happened())

    // This waits for the last change, which may excuse a contact that an earlier one asks for.
    @review(entry.at, parties, early)
  }

  if not is_accounted_for { return }
  match entry.event {
    :depart(party) => @pass_through_camp(:party(party.name), entry.at, parties, early)
    :come_back(_) => @pass_through_camp(:camp, entry.at, parties, early)
    :message(message) => @hear(message, parties, early)
    :arrive(_) | :change(_) | :weather(_) | :done(_, _) | :stand_down(_) => {}
  }

  proof stays_give_deadline(self, parties, early, entry.at)
}

spec fn Person.has_made(self, before: Person, moves: [Text], time: Moment) -> Bool {
  @actions == before.actions_after(moves, time)
    and @remembers(before, moves, time)
    and if moves.last() is some(party) {
      @stay_began() <= time and every other: Moment {
        @place_at(other) == if other >= time { :party(party) } else { before.place_at(other) }
      }
    } else {
      @stays == before.stays
    }
}

fn Person.follow(edit self, changes: [Change], time: Moment) {
  spec moves = (old self).moves(changes, time)

  proved require @moves(changes, time).is_empty() or @stay_began() <= time
  claim identical(self, Person {
    ..old self,
    stays: @stays,
    actions: @actions,
    last_move: @last_move,
  })

  claim @has_made(old self, moves, time)

  for index, change in changes {
    invariant @has_made(old self, (old self).moves(changes[..index], time), time)

    proof moves_only_grow(old self, changes, index + 1, time)
    match change {
      :split(party) => if @is_among(party.who, time) { @move(party.name, time) }
      :join(who, party) => if @is_among(who, time) { @move(party, time) }
      :plan(_, _) | :dead_zone(_, _) | :report(_) => {}
    }
  }
}

fn Person.move(edit self, party: Str, time: Moment) {
  proved require @stay_began() <= time
  claim @stay_began() <= time
  claim every other: Moment {
    @place_at(other) == if other >= time { :party(party) } else { (old self).place_at(other) }
  }

  if @promise is none { panic("only people in the field change party") }

  if not @has_move_since(time) { @last_move = time }

  // If this was relayed, what camp has since done for their old party wasn't done for them.
  @actions.retain(action => action.taken <= time or action.who.has(@name) or action.who.has(party))

  // A move that's corrected at once never happened.
  if @stays[@stays.size - 1].since == time { _ = @stays.pop() }
  place = Place.party(party)
  if @stays.last()?.place != place { @stays.push(Stay { since: time, place }) }
}

// Takes in a change without hearing from them. Once a deadline is missed, that can't put it off.
fn Person.review(edit self, now: Moment, parties: Map<Text, Party>, early: Wait) {
  proved require @is_known_by(now) and every _, party in parties { party.is_known_by(now) }
  claim is_never_late(self, parties, early)
  claim is_never_early(self, parties, early, now)
    or (has_missed(self, now) and @promise == old @promise)

  before = @promise else return
  after = first_promise(@stays, @last_contact.heard, parties, early) else return
  @promise = if now > before.due { sooner(before, after) } else { after }
  proof stays_give_deadline(self, parties, early, now)
}

// Camp sees everyone who leaves it or comes back.
fn Person.pass_through_camp(
  edit self,
  take place: Place,
  at: Moment,
  parties: Map<Text, Party>,
  early: Wait,
) {
  proved require @reports.standing.is_empty()
  proved require @is_known_by(at) and every _, party in parties { party.is_known_by(at) }
  claim is_never_late(self, parties, early) and is_never_early(self, parties, early, at)

  @stays.push(Stay { since: at, place })
  @last_contact = Contact { heard: at }
  @promise = first_promise(@stays, at, parties, early)
  proof stays_give_deadline(self, parties, early, at)
}

fn Person.hear(edit self, message: Message, parties: Map<Text, Party>, early: Wait) {
  proved require not @reports.has_missing_before(message.heard)

  if message.heard <= @last_contact.heard { return }
  @last_contact = Contact { heard: message.heard, via: message.via }
  @promise = first_promise(@stays, message.heard, parties, early)
}

// Returns the first contact that's owed to any party they've been in since they were last heard.
fn first_promise(stays: [Stay], heard: Moment, parties: Map<Text, Party>, early: Wait) -> Promise? {
  require stays.size > 0
  proved require is_in_order(stays)
  claim (result is none) == (stays[stays.size - 1].place is :camp)
  claim if result is some(promise) {
    has_cause(stays, heard, parties, early, promise.due)
      and is_owed_no_sooner(stays, heard, parties, early, promise.due)
  }

  latest = stays[stays.size - 1]
  :party(name) = latest.place else return none
  var soonest = find(parties, name).promise(latest.since, none, heard, early)
  for index in reverse 1..stays.size {
    invariant every since: Moment {
      every time: Moment {
        if since >= stays[index - 1].since and owes(stays, heard, parties, early, since, time) {
          soonest.due <= time
        }
      }
    }

    stay = stays[index - 1]
    left = stays[index].since
    if left <= heard { break }
    if stay.place is :party(earlier) and stay.since < left {
      promise = find(parties, earlier).promise(stay.since, left, heard, early)
      proof stay_gives_cause(stays, index - 1, heard, parties, early, promise.due)
      soonest = sooner(promise, soonest)
    }
  }

  soonest
}

fn find(parties: Map<Text, Party>, name: Str) -> read Party {
  parties.get(name) else panic("a party is recorded before anyone is put in it")
}
