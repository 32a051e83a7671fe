// Compares the library with a slow model of README.md's rules, which keeps a row for every tick of
// the clock and finds each deadline by counting forward. A tick is a minute.
import random
import ./entries { Change, Entry, Event, Message, NewParty }
import ./escalation { Stage, Table, Weather }
import ./expedition { Expedition }
import ./plans { DeadZone, Plan }

const people: List<Text> = ["Ana", "Ben", "Carla"]
const parties: List<Text> = ["Summit", "Lake", "Col"]
const early = 2
const ticks = 60

// Each stage's name, and its wait in fair, poor and stormy weather.
const waits: [(Str, [Int; 3]); 3] = [("call", [0, 0, 0]), ("ask", [5, 3, 1]), ("search", [9, 9, 4])]

fn moment(tick: Int) -> Moment { Moment.from_seconds(tick * 60) }
fn tick(time: Moment) -> Int { time.seconds() / 60 }

data Walker {
  places: List<Text>,  // for each tick, their party or else ""
  heard: Int = 0,
  due: Int? = none,
  actions: List<(Text, Int)> = [],
}

// Things are ordered by their tick, and within one tick by the line of the log that they're on.
type Order = (Int, Int)

data Agreement { agreed: Int, line: Int, plan: Plan }
data Zone { party: Text, declared: Int, line: Int, from: Int, until: Int }

data Model {
  walkers: List<Walker> = List.filled(3, Walker { places: List.filled(ticks, Text("")) }),
  plans: Map<(Text, Int), Agreement> = Map(),  // for each party and tick
  agreements: Map<Text, List<Order>> = Map(),  // for each party
  zones: List<Zone> = [],
  lines: Int = 0,
  weather: List<(Weather, Int)> = [],  // each kind that each tick had, even for a moment
}

fn Model.named(self, who: [Text], at: Int) -> List<Int> {
  [0, 1, 2].filter(index => who.has(people[index]) or who.has(@walkers[index].places[at]))
}

fn Model.move(edit self, who: [Text], place: Str, from: Int) {
  for index in @named(who, from) {
    for at in from..ticks { @walkers[index].places[at] = place }
  }
}

fn Model.agree(edit self, party: Str, plan: Plan, agreed: Int) {
  @agreements.get_or_insert(party, []).push((agreed, @lines))
  for at in agreed..ticks {
    if @plans.get((party, at)) is some(newer) and newer.agreed > agreed { return }
    @plans[(party, at)] = Agreement { agreed, line: @lines, plan }
  }
}

// Returns whether this was the last plan that the party had agreed when it declared the zone.
fn Model.is_under(self, zone: Zone, agreement: Agreement) -> Bool {
  declared: Order = (zone.declared, zone.line)
  latest = @agreements[zone.party].filter(order => order < declared).max()
  latest == (agreement.agreed, agreement.line)
}

// Counts forward from `start` to the first contact that's owed under the plan they had then.
fn Model.deadline(self, walker: Walker, start: Int, now: Int) -> Int {
  party = walker.places[start]
  agreement = @plans[(party, start)]
  calls = agreement.plan.calls.map(tick)

  // The one call that their last contact may have made early.
  var made_early: Int? = none
  previous = max(agreement.agreed, calls.filter(call => call <= walker.heard).max() else 0)
  if calls.filter(call => call > walker.heard).min() is some(next)
      and next - walker.heard <= early
      and next - walker.heard < walker.heard - previous {
    made_early = next
  }

  var due = start + 1
  while due < start + agreement.plan.longest_silence / 1m
      and agreement.plan.back != moment(due)
      and not (calls.has(due) and made_early != due) {
    due += 1
  }

  var last = start
  while last < now and walker.places[last + 1] == party { last += 1 }
  zones = @zones.filter(
    zone => zone.party == party and zone.declared <= last and @is_under(zone, agreement)
  )
  while zones.any(zone => zone.declared <= due and zone.from <= due < zone.until) { due += 1 }
  due
}

fn Model.is_same_footing(self, walker: Walker, a: Int, b: Int) -> Bool {
  party = walker.places[a]
  party == walker.places[b] and @plans[(party, a)].agreed == @plans[(party, b)].agreed
}

fn Model.first_deadline(self, walker: Walker, now: Int) -> Int? {
  if walker.places[now] == "" { return none }
  var deadlines = List<Int>()
  for start in walker.heard..=now {
    if start == walker.heard or not @is_same_footing(walker, start - 1, start) {
      deadlines.push(@deadline(walker, start, now))
    }
  }

  deadlines.min()
}

fn Model.change(edit self, change: Change, at: Int) {
  match change {
    :plan(party, plan) => @agree(party, plan, at)
    :dead_zone(party, zone) => {
      (from, until) = (tick(zone.from), tick(zone.until))
      @zones.push(Zone { party, declared: at, line: @lines, from, until })
    }
    :split(party) => {
      @agree(party.name, party.plan, at)
      @move(party.who, party.name, at)
    }
    :join(who, party) => @move(who, party, at)
  }
}

fn Model.record(edit self, event: Event, now: Int) {
  @lines += 1
  var heard = now, accounted = List<Int>()
  match event {
    :depart(party) => {
      accounted = @named(party.who, now)
      @change(:split(party), now)
    }
    :come_back(who) => {
      accounted = @named(who, now)
      @move(who, "", now)
    }
    :message(message) => {
      heard = tick(message.heard)
      accounted = @named(message.who, heard)
      if message.change is some(change) { @change(change, heard) }
    }
    :change(change) => @change(change, now)
    :weather(kind) => @weather.push((kind, now))
    :done(stage, who) => for index in @named(who, now) {
      @walkers[index].actions.push((stage, now))
    }
    :arrive(_) => panic("everyone arrives at the start")
  }

  for index in 0..3 {
    is_seen = event is :depart(_) | :come_back(_)
    is_news = accounted.has(index) and (is_seen or heard > @walkers[index].heard)
    if is_news { @walkers[index].heard = heard }
    var due = @first_deadline(@walkers[index], now)
    if not is_news and @walkers[index].due is some(missed) and missed < now {
      due = min(missed, due else missed)
    }

    @walkers[index].due = due
  }
}

fn Model.compare(self, camp: Expedition, now: Int) {
  statuses = camp.statuses(moment(now))
  expect statuses.map(status => status.name) == people
  for index, status in statuses {
    walker = @walkers[index]
    place = walker.places[now]
    expect status.place == if place == "" { :camp } else { :party(place) }
    expect status.last_contact.heard == moment(walker.heard)
    expect status.promise?.due == walker.due.map(moment)

    due = walker.due else now
    expect (status.alert is not none) == (now > due)
    alert = status.alert else continue

    var level = 0, to_do = List<Text>(), upcoming: (Text, Moment)? = none
    for row, (name, wait) in waits {
      is_reached = @weather.any(((kind, at)) => at - due >= wait[Int(kind)])
      if is_reached { level = row + 1 }
      if walker.actions.any(((stage, at)) => stage == name and at > due) { continue }
      if is_reached {
        to_do.push(name)
      } else if upcoming is none {
        upcoming = (name, moment(due + wait[Int(@weather[@weather.size - 1].0)]))
      }
    }

    expect alert.level == level
    expect alert.to_do.map(stage => stage.name) == to_do
    expect alert.upcoming.map(next => (next.stage.name, next.at)) == upcoming
  }
}

fn any_party(edit rng: random.Rng) -> Text { parties[rng.below(3)] }

fn any_who(edit rng: random.Rng) -> List<Text> {
  match rng.below(3) {
    0 => [any_party(edit rng)]
    1 => [people[rng.below(3)]]
    else => [people[rng.below(3)], people[rng.below(3)]]
  }
}

fn any_plan(edit rng: random.Rng, at: Int) -> Plan {
  var plan = Plan { longest_silence: 1m * (1 + rng.below(15)) }
  for _ in 0..rng.below(4) { plan.calls.push(moment(at + 1 + rng.below(12))) }
  if rng.below(2) == 0 { plan.back = moment(at + 1 + rng.below(15)) }
  plan
}

fn any_new_party(edit rng: random.Rng, at: Int) -> NewParty {
  NewParty { who: any_who(edit rng), name: any_party(edit rng), plan: any_plan(edit rng, at) }
}

fn any_change(edit rng: random.Rng, at: Int) -> Change {
  from = at - 2 + rng.below(8)
  zone = DeadZone { from: moment(from), until: moment(from + rng.below(10)) }
  match rng.below(4) {
    0 => :plan(any_party(edit rng), any_plan(edit rng, at))
    1 => :dead_zone(any_party(edit rng), zone)
    2 => :split(any_new_party(edit rng, at))
    else => :join(any_who(edit rng), any_party(edit rng))
  }
}

fn any_event(edit rng: random.Rng, now: Int) -> Event {
  who = any_who(edit rng)
  heard = max(now - rng.below(2) * rng.below(10), 0)
  match rng.below(12) {
    0 | 1 => :depart(any_new_party(edit rng, now))
    2 => :come_back(who)
    3 => :weather(Weather.all[rng.below(3)])
    4 => :done(waits[rng.below(3)].0, who)
    5 | 6 => :message(Message { who, heard: moment(heard) })
    7 | 8 => :message(Message { who, heard: moment(heard), change: any_change(edit rng, heard) })
    else => :change(any_change(edit rng, now))
  }
}

// Refused entries are left out of the model, so this also tests that they leave no trace.
fn play(seed: u64, entries_per_tick: Int) {
  stages = waits.map(((name, wait)) => Stage {
    name,
    action: "",
    fair: 1m * wait[0],
    poor: 1m * wait[1],
    storm: 1m * wait[2],
  })

  var camp = Expedition(Table(stages), 1m * early), model = Model {}, rng = random.new(seed)
  camp.record(Entry { at: moment(0), event: :arrive(people) })
  for now in 0..ticks {
    model.weather.push((model.weather.last()?.0 else :fair, now))
    model.compare(camp, now)
    for _ in 0..rng.below(entries_per_tick + 1) {
      event = any_event(edit rng, now)
      camp.record(Entry { at: moment(now), event }) catch _ { continue }
      model.record(event, now)
      model.compare(camp, now)
    }
  }
}

test "quiet days and busy ones match the model" (seed: u64) {
  for entries_per_tick in [1, 3, 8] { play(seed, entries_per_tick) }
}
