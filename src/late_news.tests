// News reaches camp late, and often more than once. These tests say what that mustn't do to the
// people in the field, without going by the library's rules or the model's.
import random
import ./days { everyday, play, with_reports, with_several_changes }
import ./entries { Change, Entry, Event, Message, NewParty, Who }
import ./escalation { Table }
import ./expedition { Expedition, Status }
import ./model { moment, stages }
import ./person { Place }
import ./plans { Plan }

test "hearing any message again changes nobody's status" (seed: u64) {
  day = match each(0..3) {
    0 => play(seed, 24, everyday)
    1 => play(seed, 24, with_reports)
    else => play(seed, 4, with_several_changes)
  }

  var camp = Expedition(Table(stages), 1m * day.early), messages = List<Message>()
  var seen = List<Entry>()
  for entry in day.entries {
    seen.push(as_seen(entry, camp))
    camp.record(entry)
    if entry.event is :message(message) { messages.push(message) }

    for message in messages.last_items(5) {
      var again = copy camp
      repeat = Message { who: message.who, heard: message.heard, via: "Refugio" }

      // It's only refused for a name that wasn't out just before the minute that it was heard.
      again.record(Entry { at: entry.at, event: :message(repeat) }) catch e {
        before = Hindsight(seen.filter(each => each.happened() < message.heard))
        expect e is :empty_party(name) | :not_in_field(name) and not before.is_out(name)
      }

      expect again.statuses(entry.at) == camp.statuses(entry.at)
    }
  }
}

// What camp would have, if every message had reached it at once.
data Hindsight {
  places: Map<Text, Place> = Map(),
  actions: Map<(Text, Text), Moment> = Map(),  // when each stage was last done for each person
}

fn is_named(who: Who, person: Text, place: Place) -> Bool {
  who.has(person) or (place is :party(name) and who.has(name))
}

fn Hindsight.move(edit self, who: Who, to: Place) {
  for person in @places.keys() {
    if is_named(who, person, @places[person]) { @places[person] = to }
  }
}

fn Hindsight.is_out(self, name: Text) -> Bool {
  @places.any((person, place) => place is not :camp and is_named([name], person, place))
}

fn Hindsight.new(entries: [Entry]) -> Hindsight {
  var known = Hindsight {}
  for entry in entries.sorted_by(each => each.happened()) {
    match entry.event {
      :arrive(names) => for name in names { known.places[name] = :camp }
      :depart(party) => known.move(party.who, :party(party.name))
      :come_back(who) => known.move(who, :camp)
      :done(stage, who) => for person, place in known.places {
        if is_named(who, person, place) { known.actions[(stage, person)] = entry.at }
      }
      else => {}
    }

    for change in entry.changes() {
      if change is :split(party) { known.move(party.who, :party(party.name)) }
      if change is :join(who, party) { known.move(who, :party(party)) }
    }
  }

  known
}

// A return is of the people that camp saw, whoever else turns out to have been in their party.
fn as_seen(entry: Entry, camp: Expedition) -> Entry {
  :come_back(who) = entry.event else return entry
  seen = camp.statuses(entry.at)
    .filter(status => is_named(who, status.name, status.place))
    .filter(status => status.reports.is_empty() or who.has(status.name))
  Entry { at: entry.at, event: :come_back(seen.map(status => status.name)) }
}

const people: List<Text> = ["Ana", "Ben", "Carla", "Dev"]
const parties: List<Text> = ["Summit", "Lake", "Col"]
const plan = Plan { longest_silence: 1m }

fn any_move(edit rng: random.Rng) -> (NewParty, Change) {
  names = people + parties
  who: Who = [names[rng.below(names.size)]]
  party = NewParty { who, name: parties[rng.below(parties.size)], plan }
  (party, if rng.below(2) == 0 { :split(party) } else { :join(who, party.name) })
}

// The model's days have too few late moves. In these, little else happens.
fn any_event(edit rng: random.Rng, now: Int, moves_per_message: Int) -> Event {
  (party, change) = any_move(edit rng)
  who = party.who
  var changes: List<Change> = [change]
  for _ in 1..moves_per_message { changes.push(any_move(edit rng).1) }
  heard = moment(now - rng.below(6))
  match rng.below(16) {
    0 => :come_back(who)
    1..=3 => :depart(party)
    4..=6 => :change(change)
    7..=9 => :done(stages[rng.below(stages.size)].name, who)
    else => :message(Message { who: [people[rng.below(people.size)]], heard, via: "Hut", changes })
  }
}

// Each stage that someone has reached is asked for, unless it has really been done for them.
fn Hindsight.check(self, status: Status) {
  expect status.place == @places[status.name]
  (some(promise), some(alert)) = (status.promise, status.alert) else return
  for stage in stages[..alert.level] {
    is_done = @actions.get((stage.name, status.name)) is some(taken) and taken > promise.due
    expect is_done or alert.to_do.has(stage)
  }
}

test "a late message misplaces nobody, and hides no action" (seed: u64) {
  var rng = random.new(seed), camp = Expedition(Table(stages))
  var entries: List<Entry> = [
    Entry { at: moment(0), event: :arrive(people) },
    Entry { at: moment(0), event: :depart(NewParty { who: people, name: "Summit", plan }) },
  ]

  for entry in entries { camp.record(entry) }
  moves_per_message = each(1, 2, 3)
  for step in 0..200 {
    now = step / 2
    entry = Entry { at: moment(now), event: any_event(edit rng, now, moves_per_message) }
    seen = as_seen(entry, camp)
    camp.record(entry) catch _ { continue }
    entries.push(seen)

    known = Hindsight(entries)
    for status in camp.statuses(entry.at) { known.check(status) }
  }
}
