// A slow model of the rules in README.md and NOTES.md, which keeps a row for every tick of the
// clock and finds each deadline by counting forward. A tick is a minute. The model decides for
// itself which entries to refuse, and works out all that a Status holds. days.tests compares the
// library with it.
import ./entries { Change, Entry, Event, Message, NewParty, Refusal, Report, ReportKind, Who }
import ./escalation { Stage, Weather }
import ./expedition { Alert, Status, Upcoming }
import ./party { Promise }
import ./person { Contact }
import ./plans { Plan }
import ./reports { StandingReport }

pub const blank_routes: List<Text> = ["", " ", " \t", "\u{A0}"]
pub const ticks = 60

pub const stages: List<Stage> = [
  Stage { name: "call", action: "Call", fair: 0s, poor: 0s, storm: 0s },
  Stage { name: "ask", action: "Ask", fair: 5m, poor: 3m, storm: 1m },
  Stage { name: "search", action: "Search", fair: 9m, poor: 9m, storm: 4m },
]

pub fn moment(tick: Int) -> Moment { Moment.from_seconds(tick * 60) }
pub fn tick(time: Moment) -> Int { time.seconds() / 60 }

pub data Walker {
  name: Text,
  heard: Int,
  via: Text? = none,
  places: List<Text> = List.filled(ticks, Text("")),  // for each tick, their party or else ""
  returns: List<(Text, Int)> = [],  // each party that they came back from, and when
  moves: List<Int> = [],  // when each split or join that covered them was
  promise: Promise? = none,
  actions: List<Deed> = [],
  concerns: List<Concern> = [],  // every report that there has been of them
}

pub data Deed { stage: Text, at: Int, line: Int, who: Who }
pub data Concern { report: Report, at: Int, line: Int, stands: Bool = true }

fn Walker.standing(self) -> List<Concern> { @concerns.filter(each => each.stands) }

fn Walker.reported(self, kind: ReportKind) -> List<Concern> {
  @standing().filter(each => each.report.kind == kind)
}

fn Walker.is_done_after(self, stage: Stage, concern: Concern) -> Bool {
  @actions.any(deed => deed.stage == stage.name and deed.line > concern.line)
}

// Things are ordered by their tick, and within one tick by the line of the log that they're on.
// Each of a message's changes is counted as a line.
pub type Order = (Int, Int)

pub data Agreement { agreed: Order, plan: Plan }
pub data Zone { declared: Order, from: Int, until: Int }

// One party. Another that has the same name shares nothing with it.
pub data Group { name: Text, formed: Int, agreements: List<Agreement>, zones: List<Zone> = [] }

fn Group.agreement_by(self, order: Order) -> read Agreement {
  @agreements.last_where(each => each.agreed <= order) else panic("it wasn't formed yet")
}

fn Group.agreement_at(self, at: Int) -> read Agreement { @agreement_by((at, Int.max_value())) }

pub data Model {
  early: Int,
  latest: Int = 0,
  lines: Int = 0,
  accepted: List<Entry> = [],
  walkers: List<Walker> = [],
  groups: List<Group> = [],
  weather: List<(Weather, Int)> = [],  // each kind that each tick had, even for a moment
}

fn Model.group(self, name: Str, at: Int) -> edit Group {
  @groups.last_where(each => each.name == name and each.formed <= at) else panic("there's none")
}

fn Walker.is_in(self, who: Who, at: Int) -> Bool { who.has(@name) or who.has(@places[at]) }

fn Model.named(self, who: Who, at: Int) -> List<Text> {
  @walkers.filter(walker => walker.is_in(who, at)).map(walker => walker.name)
}

// Returns whether they were in one and the same party before this minute's moves and after them.
fn Model.has_stayed(self, walker: Walker, at: Int) -> Bool {
  party = walker.places[at]
  party != "" and @group(party, at).formed < at and walker.places[at - 1] == party
}

fn Model.was_mentioned(self, name: Text, heard: Int) -> Bool {
  @accepted.any(
    entry => entry.event is :message(message)
      and tick(message.heard) == heard
      and message.who.has(name)
  )
}

// For a relay that reports a plan, returns the one that stands for that minute, if there is one.
fn Model.standing_plan(self, message: Message, change: Change) -> Plan? {
  (some(_), :plan(party, _)) = (message.via, change) else return none
  heard = tick(message.heard)
  group = try @groups.last_where(each => each.name == party and each.formed <= heard)
  (try group.agreements.last_where(each => each.agreed.0 == heard)).plan
}

fn has_route(plan: Plan) -> Bool { not blank_routes.has(plan.route) }

fn tidied(plan: Plan) -> Plan {
  var calls = plan.calls.sorted()
  calls.dedup()
  Plan { ..plan, calls, route: if has_route(plan) { plan.route } else { "" } }
}

fn Model.is_repeat(self, message: Message, change: Change) -> Bool {
  change is :plan(_, plan)
    and @standing_plan(message, change) is some(standing)
    and tidied(plan) == tidied(standing)
}

fn Model.move(edit self, who: Who, place: Str, from: Int) {
  for edit walker in @walkers {
    if not walker.is_in(who, from) { continue }
    if place == "" { walker.returns.push((walker.places[from], from)) }
    if place != "" and walker.places[from] != "" { walker.moves.push(from) }
    for at in from..ticks { walker.places[at] = place }
    walker.actions =
      walker.actions.filter(deed => deed.at <= from or walker.is_in(deed.who, deed.at))
  }
}

// Counts forward from `start` to the first contact that's owed under the plan they had then.
fn Model.promise_from(self, walker: Walker, start: Int, now: Int) -> Promise {
  party = walker.places[start]
  group = @group(party, start)
  agreement = group.agreement_at(start)
  calls = agreement.plan.calls.map(tick)

  // The one call that their last contact may have made early.
  var made_early: Int? = none
  previous = max(agreement.agreed.0, calls.filter(call => call <= walker.heard).max() else 0)
  if calls.filter(call => call > walker.heard).min() is some(next)
      and next - walker.heard <= @early
      and next - walker.heard < walker.heard - previous {
    made_early = next
  }

  var promised = start + 1
  while promised < start + agreement.plan.longest_silence / 1m
      and agreement.plan.back != moment(promised)
      and not (calls.has(promised) and made_early != promised) {
    promised += 1
  }

  var last = start, due = promised
  while last < now and walker.places[last + 1] == party { last += 1 }
  zones = group.zones.filter(
    zone => zone.declared.0 <= last and group.agreement_by(zone.declared) == agreement
  )
  while zones.any(zone => zone.declared.0 <= due and zone.from <= due < zone.until) { due += 1 }

  is_from_earlier_plan = last < now or @footing(walker, start) != @footing(walker, now)
  Promise { promised: moment(promised), due: moment(due), is_from_earlier_plan }
}

// Says which plan someone was on. No two plans are on the same line.
fn Model.footing(self, walker: Walker, at: Int) -> Order {
  @group(walker.places[at], at).agreement_at(at).agreed
}

// Of two that fall due together, the newer is shown.
fn Model.first_promise(self, walker: Walker, now: Int) -> Promise? {
  if walker.places[now] == "" { return none }
  var promises = List<Promise>()
  for start in reverse walker.heard..=now {
    if start == walker.heard
        or walker.places[start - 1] != walker.places[start]
        or @footing(walker, start - 1) != @footing(walker, start) {
      promises.push(@promise_from(walker, start, now))
    }
  }

  promises.min_by(promise => promise.due)
}

fn Model.change(edit self, change: Change, at: Int) {
  @lines += 1
  order: Order = (at, @lines)
  match change {
    :plan(party, plan) => {
      edit group = @group(party, at)
      group.agreements.push(Agreement { agreed: order, plan })
      group.agreements.sort_by(each => each.agreed)
    }
    :dead_zone(party, zone) => {
      edit group = @group(party, at)
      group.zones.push(Zone { declared: order, from: tick(zone.from), until: tick(zone.until) })
    }
    :split(party) => {
      first = Agreement { agreed: order, plan: party.plan }
      @groups.push(Group { name: party.name, formed: at, agreements: [first] })
      @move(party.who, party.name, at)
    }
    :join(who, party) => @move(who, party, at)
    :report(report) => for edit walker in @walkers {
      if report.who.has(walker.name) { walker.concerns.push(Concern { report, at, line: @lines }) }
    }
  }
}

pub fn Model.record(edit self, event: Event, now: Int) {
  @latest = now
  @lines += 1
  var heard = now, via: Text? = none, accounted = List<Text>()
  match event {
    :arrive(names) => for name in names { @walkers.push(Walker { name, heard: now }) }
    :depart(party) => {
      accounted = @named(party.who, now)
      @change(:split(party), now)
    }
    :come_back(who) => {
      for edit walker in @walkers {
        if who.has(walker.name) {
          for edit concern in walker.concerns { concern.stands = false }
        }

        if walker.is_in(who, now) and walker.standing().is_empty() { accounted.push(walker.name) }
      }

      @move(accounted, "", now)
    }
    :message(message) => {
      (heard, via) = (tick(message.heard), message.via)
      fresh = message.who.filter(name => not @was_mentioned(name, heard))
      for walker in @walkers {
        is_with_party =
          fresh.has(walker.places[heard]) and (via is none or @has_stayed(walker, heard))
        if fresh.has(walker.name) or is_with_party { accounted.push(walker.name) }
      }

      for change in message.changes {
        if not @is_repeat(message, change) { @change(change, heard) }
      }

      for edit walker in @walkers {
        for edit concern in walker.concerns {
          if not concern.stands or concern.report.kind is :hurt { continue }
          if message.who.has(walker.name) and heard > concern.at { concern.stands = false }
          if not fresh.has(walker.name) and heard >= concern.at {
            accounted.retain(name => name != walker.name)
          }
        }
      }
    }
    :change(change) => @change(change, now)
    :stand_down(names) => for edit walker in @walkers {
      if not names.has(walker.name) { continue }
      for edit concern in walker.concerns {
        if concern.report.kind is :hurt { concern.stands = false }
      }
    }
    :weather(kind) => @weather.push((kind, now))
    :done(stage, who) => for edit walker in @walkers {
      if walker.is_in(who, now) {
        walker.actions.push(Deed { stage, at: now, line: @lines, who })
      }
    }
  }

  is_seen = event is :depart(_) | :come_back(_)
  for index in 0..@walkers.size {
    is_news = accounted.has(@walkers[index].name) and (is_seen or heard > @walkers[index].heard)
    if is_news { (@walkers[index].heard, @walkers[index].via) = (heard, via) }

    promise = @first_promise(@walkers[index], now)
    stays_missed = not is_news
      and @walkers[index].promise is some(before)
      and before.due < moment(now)
      and promise is some(after)
      and before.due < after.due
    if not stays_missed { @walkers[index].promise = promise }
  }
}

fn Model.is_person(self, name: Str) -> Bool { @walkers.any(walker => walker.name == name) }
fn Model.is_party(self, name: Str) -> Bool { @groups.any(group => group.name == name) }

// Each of these lists every reason for a refusal, since the library may give any one of them.
fn Model.party_faults(self, name: Str, at: Int) -> List<Refusal> {
  if not @is_party(name) { return [:unknown(name)] }
  if @walkers.all(walker => walker.places[at] != name) { [:empty_party(name)] } else { [] }
}

fn Model.name_faults(self, who: Who, at: Int) -> List<Refusal> {
  if who.is_empty() { return [:nobody_named] }
  who.filter(name => not @is_person(name)).flat_map(name => @party_faults(name, at))
}

fn Model.field_faults(self, who: Who, at: Int) -> List<Refusal> {
  at_camp = @walkers.filter(walker => walker.is_in(who, at) and walker.places[at] == "")
  @name_faults(who, at) + at_camp.map(walker => Refusal.not_in_field(walker.name))
}

// A relay's name is only at fault if it would also have been in the minute before.
fn Model.sender_faults(self, message: Message) -> List<Refusal> {
  heard = tick(message.heard)
  if message.via is none or message.who.is_empty() or heard == 0 {
    return @field_faults(message.who, heard)
  }

  message.who
    .filter(name => not @field_faults([name], heard - 1).is_empty())
    .flat_map(name => @field_faults([name], heard))
}

fn Model.later_move_faults(self, name: Text, at: Int) -> List<Refusal> {
  is_moved = @accepted.any(
    entry => tick(entry.happened()) > at and entry.changes().any(change => match change {
      :split(party) => party.who.has(name)
      :join(who, _) => who.has(name)
      else => false
    })
  )

  if is_moved { [:newer_news(name)] } else { [] }
}

fn Model.mover_faults(self, who: Who, at: Int) -> List<Refusal> {
  var faults = @field_faults(who, at)
  for walker in @walkers {
    if not walker.is_in(who, at) { continue }
    has_moved = walker.places[at..].any(place => place != walker.places[at])
    if walker.heard > at or has_moved { faults.push(:newer_news(walker.name)) }
    faults.append(@later_move_faults(walker.name, at) + @later_move_faults(walker.places[at], at))
  }

  faults
}

fn plan_faults(plan: Plan, at: Int) -> List<Refusal> {
  var times = copy plan.calls
  if plan.back is some(back) { times.push(back) }
  times.filter(time => tick(time) <= at).map(_ => Refusal.plan_in_past)
}

fn Model.new_party_faults(self, party: NewParty, at: Int) -> List<Refusal> {
  var faults = plan_faults(party.plan, at)
  for walker in @walkers {
    if walker.name == party.name
        or walker.places[at..].has(party.name)
        or walker.returns.any(((name, when)) => name == party.name and when > at) {
      faults.push(:name_taken(party.name))
    }
  }

  faults
}

fn stage_faults(name: Text) -> List<Refusal> {
  if stages.all(each => each.name != name) { [:unknown_stage(name)] } else { [] }
}

fn Model.person_faults(self, names: [Text]) -> List<Refusal> {
  if names.is_empty() { return [:nobody_named] }
  names.filter(name => not @is_person(name)).map(name => Refusal.not_a_person(name))
}

fn Model.report_faults(self, report: Report, at: Int) -> List<Refusal> {
  var faults = stage_faults(report.stage) + @person_faults(report.who)
  if report.note.trim() == "" { faults.push(:no_note) }
  for walker in @walkers {
    if not report.who.has(walker.name) { continue }
    if walker.places[at] == "" { faults.push(:not_in_field(walker.name)) }
    if walker.returns.any(((_, when)) => when > at) { faults.push(:returned_since(walker.name)) }
    if report.kind is :missing and walker.heard > at { faults.push(:heard_since(walker.name)) }
  }

  faults
}

fn Model.change_faults(self, change: Change, at: Int) -> List<Refusal> {
  match change {
    :plan(party, plan) => @party_faults(party, at) + plan_faults(plan, at)
    :dead_zone(party, zone) => {
      var faults = @party_faults(party, at)
      if zone.until <= zone.from or tick(zone.until) <= at { faults.push(:bad_dead_zone) }
      faults
    }
    :split(party) => @mover_faults(party.who, at)
      + @new_party_faults(party, at)
      + @later_move_faults(party.name, at)
    :join(who, party) => {
      var faults = @mover_faults(who, at) + @party_faults(party, at) + @later_move_faults(party, at)
      if @groups.last_where(group => group.name == party) is some(last) and last.formed > at {
        faults.push(:newer_news(party))
      }

      faults
    }
    :report(report) => @report_faults(report, at)
  }
}

fn Model.erased_plan_faults(self, name: Text, heard: Int) -> List<Refusal> {
  namesakes = @groups.filter(group => group.name == name)
  has_plan = namesakes.any(group => group.agreements.any(each => each.agreed.0 >= heard))
  has_zone = namesakes.any(group => group.zones.any(zone => zone.declared.0 >= heard))
  if has_plan or has_zone { [:erases_plan(name)] } else { [] }
}

fn Model.undone_move_faults(self, movers: [Text], party: Text, heard: Int) -> List<Refusal> {
  @walkers
    .filter(each => movers.has(each.name) and each.moves.has(heard) and each.places[heard] != party)
    .map(each => Refusal.undoes_move(each.name, each.places[heard]))
}

// What a relay's next change clashes with on earlier lines. `trial` has those before it made.
fn Model.clashes(self, trial: Model, change: Change, heard: Int) -> List<Refusal> {
  match change {
    :split(party) => @erased_plan_faults(party.name, heard)
      + @undone_move_faults(trial.named(party.who, heard), party.name, heard)
    :join(who, party) => @undone_move_faults(trial.named(who, heard), party, heard)
    else => []
  }
}

// Makes a message's changes to a copy, one by one, as far as the first that has a fault.
pub fn Model.reported_faults(self, message: Message) -> List<Refusal> {
  if message.changes.is_empty() { return [] }
  heard = tick(message.heard)
  var trial = copy self
  for change in message.changes {
    if change is :plan(party, _)
        and trial.groups.last_where(each => each.name == party and each.formed <= heard)
          is some(group)
        and group.zones.any(zone => zone.declared.1 > @lines) {
      return [:plan_after_dead_zone(party)]
    }

    if trial.is_repeat(message, change) { continue }
    var faults = trial.change_faults(change, heard)
    if change is :plan(party, _) and trial.standing_plan(message, change) is not none {
      faults.push(:different_plan(party))
    }

    if message.via is not none { faults.append(@clashes(trial, change, heard)) }
    if not faults.is_empty() { return faults }
    trial.change(change, heard)
  }

  []
}

pub fn Model.faults(self, event: Event, now: Int) -> List<Refusal> {
  if now < @latest { return [:out_of_order] }
  match event {
    :arrive(names) => {
      if names.is_empty() { return [:nobody_named] }
      names
        .filter(
          name => @is_person(name) or @is_party(name) or names.count(each => each == name) > 1
        )
        .map(name => Refusal.name_taken(name))
    }
    :depart(party) => {
      away = @walkers.filter(walker => walker.is_in(party.who, now) and walker.places[now] != "")
      @name_faults(party.who, now)
        + @new_party_faults(party, now)
        + away.map(walker => Refusal.not_at_camp(walker.name))
    }
    :message(message) => {
      if tick(message.heard) > now { return [:heard_in_future] }
      @sender_faults(message) + @reported_faults(message)
    }
    :change(change) => @change_faults(change, now)
    :come_back(who) => @field_faults(who, now)
    :stand_down(names) => {
      well = @walkers.filter(walker => names.has(walker.name) and walker.reported(:hurt).is_empty())
      @person_faults(names) + well.map(walker => Refusal.not_hurt(walker.name))
    }
    :weather(_) => []
    :done(stage, who) => @name_faults(who, now) + stage_faults(stage)
  }
}

fn Model.alert(self, walker: Walker, now: Int) -> Alert? {
  due = tick((try walker.promise).due)
  hurt = walker.reported(:hurt)
  missing = walker.reported(:missing)
  is_overdue = now > due or not missing.is_empty()
  var since = due
  for concern in missing { since = min(since, concern.at) }
  if not is_overdue and hurt.is_empty() { return none }

  var alert = Alert { level: 0, to_do: [], upcoming: none }
  if is_overdue { alert.overdue_since = moment(since) }
  for row, stage in stages {
    for concern in hurt {
      if concern.report.stage != stage.name { continue }
      alert.level = row + 1
      if not walker.is_done_after(stage, concern) { alert.to_do.push_unique(stage) }
    }

    if not is_overdue { continue }
    waits = [stage.fair, stage.poor, stage.storm]
    is_reached = missing.any(
      concern => stages[row..].any(each => each.name == concern.report.stage)
    ) or (now > since and @weather.any(((kind, at)) => 1m * (at - since) >= waits[Int(kind)]))
    if is_reached { alert.level = row + 1 }
    if walker.actions.any(deed => deed.stage == stage.name and deed.at > due) { continue }
    if missing.any(concern => walker.is_done_after(stage, concern)) { continue }
    if is_reached {
      alert.to_do.push_unique(stage)
    } else if alert.upcoming is none {
      wait = waits[Int(@weather[@weather.size - 1].0)]
      alert.upcoming = Upcoming { stage, at: moment(since) + wait }
    }
  }

  alert
}

pub fn Model.route(self, party: Str) -> Str? {
  group = try @groups.last_where(each => each.name == party)
  (try group.agreements.last_where(each => has_route(each.plan))).plan.route
}

pub fn Model.route_when_heard(self, walker: Walker) -> Text? {
  party = walker.places[walker.heard]
  if party == "" { return none }
  agreements = @group(party, walker.heard).agreements
  given = agreements.last_where(each => each.agreed.0 <= walker.heard and has_route(each.plan))
  (try given).plan.route
}

// By name, each party's last route, and the one that each person was on when last heard.
pub type Routes = Map<Text, Text>

pub fn Model.routes(self) -> Routes {
  var routes = Routes()
  for group in @groups {
    if @route(group.name) is some(route) { routes[group.name] = route }
  }

  for walker in @walkers {
    if @route_when_heard(walker) is some(route) { routes[walker.name] = route }
  }

  routes
}

pub fn Model.statuses(self, now: Int) -> List<Status> {
  @walkers.map(walker => Status {
    name: walker.name,
    place: if walker.places[now] == "" { :camp } else { :party(walker.places[now]) },
    last_contact: Contact { heard: moment(walker.heard), via: walker.via },
    promise: walker.promise,
    alert: @alert(walker, now),
    reports: walker.standing().map(concern => StandingReport {
      number: walker.concerns.count(each => each.line <= concern.line),
      at: moment(concern.at),
      kind: concern.report.kind,
      stage: concern.report.stage,
      note: concern.report.note,
    }),
  })
}
