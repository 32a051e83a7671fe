// Draws entries for days.tests to give to the library and the model. Some look at what the model
// has accepted so far, so as to meet an earlier entry in its own minute.
import random
import ./entries { Change, Entry, Event, Message, NewParty, Report, ReportKind, Who }
import ./escalation { Weather }
import ./model { Model, blank_routes, moment, stages, tick }
import ./plans { DeadZone, Plan }

pub const people: List<Text> = ["Ana", "Ben", "Carla"]      // These arrive at the start.
pub const parties: List<Text> = ["Summit", "Lake", "Camp"]  // One sounds like base camp.

// Now and then, what's drawn below is a mistake of each kind that a keeper could make.
fn is_slip(edit rng: random.Rng) -> Bool { rng.below(40) == 0 }

fn any_person(edit rng: random.Rng) -> Text {
  if rng.below(10) == 0 { "Dev" } else { people[rng.below(3)] }
}

fn any_party(edit rng: random.Rng) -> Text {
  if is_slip(edit rng) { any_person(edit rng) } else { parties[rng.below(3)] }
}

fn any_who(edit rng: random.Rng) -> Who {
  if is_slip(edit rng) { return [] }
  match rng.below(7) {
    0 | 1 => [any_party(edit rng)]
    2 | 3 => [any_person(edit rng)]
    4 | 5 => [any_person(edit rng), any_person(edit rng)]
    else => [any_party(edit rng), any_person(edit rng)]
  }
}

fn any_time_after(edit rng: random.Rng, at: Int, most: Int) -> Moment {
  moment(if is_slip(edit rng) { at - rng.below(2) } else { at + 1 + rng.below(most) })
}

fn any_plan(edit rng: random.Rng, at: Int) -> Plan {
  var plan = Plan { longest_silence: 1m * (1 + rng.below(15)) }
  for _ in 0..rng.below(4) { plan.calls.push(any_time_after(edit rng, at, 12)) }
  if rng.below(2) == 0 { plan.back = any_time_after(edit rng, at, 15) }
  plan.route = if rng.below(2) == 0 {
    "route {rng.below(100)}"
  } else {
    blank_routes[rng.below(blank_routes.size)]
  }

  plan
}

fn any_new_party(edit rng: random.Rng, at: Int) -> NewParty {
  NewParty { who: any_who(edit rng), name: any_party(edit rng), plan: any_plan(edit rng, at) }
}

fn any_stage(edit rng: random.Rng) -> Text {
  if is_slip(edit rng) { "pray" } else { stages[rng.below(3)].name }
}

fn any_change(edit rng: random.Rng, at: Int) -> Change {
  from = at - 2 + rng.below(8)
  zone = DeadZone { from: moment(from), until: moment(from + rng.below(10)) }
  match rng.below(4) {
    0 => :plan(any_party(edit rng), any_plan(edit rng, at))
    1 => :dead_zone(any_party(edit rng), zone)
    2 => :split(any_new_party(edit rng, at))
    else => :join(any_who(edit rng), any_party(edit rng))
  }
}

fn any_event(edit rng: random.Rng, now: Int) -> Event {
  who = any_who(edit rng)
  if is_slip(edit rng) { return :arrive(who) }

  heard = if is_slip(edit rng) { now + 1 } else { max(now - rng.below(2) * rng.below(10), 0) }
  var message = Message { who, heard: moment(heard) }
  if heard != now or rng.below(4) == 0 { message.via = "Hut{rng.below(100)}" }
  match rng.below(12) {
    0 | 1 => :depart(any_new_party(edit rng, now))
    2 => :come_back(who)
    3 => :weather(Weather.all[rng.below(3)])
    4 => :done(any_stage(edit rng), who)
    5 | 6 => :message(message)
    7 | 8 => :message(Message { ..message, changes: [any_change(edit rng, heard)] })
    else => :change(any_change(edit rng, now))
  }
}

// Another message with a plan that was given lately, as it was or with one part changed.
fn any_repeated_plan(edit rng: random.Rng, model: Model, now: Int) -> Event? {
  group = try rng.choice(model.groups.last_items(3))
  agreement = try rng.choice(group.agreements.last_items(2))
  heard = agreement.agreed.0
  other = any_plan(edit rng, heard)
  var plan = agreement.plan
  match rng.below(8) {
    0 => plan.longest_silence = other.longest_silence
    1 => plan.calls.extend(other.calls)
    2 => plan.back = other.back
    3 => plan.route = other.route
    else => rng.shuffle(edit plan.calls)
  }

  via: Text? = if heard == now and rng.below(2) == 0 { none } else { "Hut" }
  change = Change.plan(group.name, plan)
  :message(Message { who: any_who(edit rng), heard: moment(heard), via, changes: [change] })
}

// The hut passes on a recent entry, maybe by other names, and with any part of its changes.
fn any_echo(edit rng: random.Rng, model: Model) -> Event? {
  entry = try rng.choice(model.accepted.last_items(4))
  changes = entry.changes()
  :message(Message {
    who: any_who(edit rng),
    heard: entry.happened(),
    via: "Hut",
    changes: changes[..rng.below(changes.size + 1)],
  })
}

// A party joins another, and its name goes to a new one, at the time of a recent entry.
fn any_regrouping(edit rng: random.Rng, model: Model, now: Int) -> Event? {
  heard = tick((try rng.choice(model.accepted.last_items(4))).happened())
  name = (try rng.choice(model.walkers)).places[heard]
  other = (try rng.choice(model.walkers)).places[heard]
  if name == other { return none }
  party = NewParty { who: [any_person(edit rng)], name, plan: any_plan(edit rng, heard) }
  via: Text? = if heard == now and rng.below(2) == 0 { none } else { "Hut" }
  changes: List<Change> = [:join([name], other), :split(party)]
  :message(Message { who: [any_person(edit rng)], heard: moment(heard), via, changes })
}

fn any_reported(edit rng: random.Rng) -> Who {
  if rng.below(2) == 0 { any_who(edit rng) } else { [any_person(edit rng)] }
}

fn any_report(edit rng: random.Rng, who: Who) -> Change {
  note: Text = if is_slip(edit rng) { " ".repeat(rng.below(2)) } else { "note {rng.below(100)}" }
  kind = ReportKind.all[rng.below(2)]
  :report(Report { kind, stage: any_stage(edit rng), who, note })
}

// A report, by itself or in a message, or what camp does about one.
fn any_trouble(edit rng: random.Rng, now: Int) -> Event {
  who = any_reported(edit rng)
  change = any_report(edit rng, who)
  heard = max(now - rng.below(2) * rng.below(10), 0)
  via: Text? = if heard == now and rng.below(2) == 0 { none } else { "Hut" }
  match rng.below(6) {
    0 => :change(change)
    1 | 2 =>
      :message(Message { who: any_who(edit rng), heard: moment(heard), via, changes: [change] })
    3 => :stand_down(who)
    else => :done(any_stage(edit rng), who)
  }
}

// A message with several changes. Few would be accepted if they were drawn blindly, so one that the
// model finds at fault is seldom kept.
fn any_long_message(edit rng: random.Rng, model: Model, now: Int) -> Event {
  heard = max(now - rng.below(2) * rng.below(10), 0)
  via: Text? = if heard == now and rng.below(2) == 0 { none } else { "Hut" }
  var message = Message { who: any_who(edit rng), heard: moment(heard), via }
  for _ in 0..rng.below(16) {
    change = match rng.below(12) {
      0 => any_report(edit rng, any_reported(edit rng))
      1 if rng.choice(message.changes) is some(earlier) => earlier
      else => any_change(edit rng, heard)
    }

    message.changes.push(change)
    if not model.reported_faults(message).is_empty() and not is_slip(edit rng) {
      _ = message.changes.pop()
    }
  }

  :message(message)
}

// Each kind of entry that can be drawn, and how seldom it's tried when its turn comes.
pub table Kind  | one_in: Int {
  ordinary      | 1
  repeated_plan | 8
  echo          | 4
  trouble       | 2
  long_message  | 2
  regrouping    | 1
}

// Returns none if this kind sits out its turn, or the day so far has nothing for it to go on.
pub fn any_entry(edit rng: random.Rng, kind: Kind, model: Model, now: Int) -> Entry? {
  if kind.one_in > 1 and rng.below(kind.one_in) != 0 { return none }

  at = if kind is :ordinary and is_slip(edit rng) { model.latest - 1 } else { now }
  event = match kind {
    :ordinary => any_event(edit rng, now)
    :repeated_plan => try any_repeated_plan(edit rng, model, now)
    :echo => try any_echo(edit rng, model)
    :trouble => any_trouble(edit rng, now)
    :long_message => any_long_message(edit rng, model, now)
    :regrouping => try any_regrouping(edit rng, model, now)
  }

  Entry { at: moment(at), event }
}
