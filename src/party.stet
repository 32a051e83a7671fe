// A party's plans and dead zones over time. Old plans are kept, because they still bind anyone who
// hasn't been heard since, and because a relayed message is judged by the plan of its time.
import ./escalation { Wait }
import ./entries { Change, Entry }
import ./plans { DeadZone, DeclaredZone, Plan, allow_for_dead_zones }

// A contact that someone owes. It's `due` later than `promised` if that falls in a dead zone.
pub data Promise { promised: Moment, due: Moment, is_from_earlier_plan: Bool = false }

// Returns the promise that falls due first, or `newer` if they tie.
pub fn sooner(older: Promise, newer: Promise) -> Promise {
  claim result.due == min(older.due, newer.due)

  if older.due < newer.due { older } else { newer }
}

// A plan, and the dead zones that were declared under it. `route` is the last that was given at
// that time, which may have come with a plan that this one corrected.
data AgreedPlan { agreed: Moment, plan: Plan, route: Text, zones: List<DeclaredZone> = [] }

// The plans are in the order they were agreed, which isn't always when camp learned of them.
// `starts` has when each party with this name was formed, oldest first.
pub type Party { starts: List<Moment>, plans: List<AgreedPlan> }
  claim @starts.size > 0 and @plans.size > 0
  claim every j in 0..@plans.size {
    every i in 0..j { @plans[i].agreed < @plans[j].agreed }
  }

// What a party is held to at some time. Only claims use this.
pub spec data Terms { agreed: Moment, plan: Plan, zones: List<DeclaredZone> = [] }

spec fn AgreedPlan.terms(self) -> Terms { Terms { agreed: @agreed, plan: @plan, zones: @zones } }

pub spec fn Party.terms_at(self, time: Moment) -> Terms? {
  (try @plans.last_where(each => each.agreed <= time)).terms()
}

// A new plan runs from when it was agreed to the next one, with just the zones declared after it.
// These are the party's terms at `time`, and `replaced` are those at `agreed`.
spec fn Terms.with_plan(self, replaced: Terms?, plan: Plan, agreed: Moment, time: Moment) -> Terms {
  if @agreed != replaced?.agreed { return self }
  if time >= agreed {
    Terms { agreed, plan, zones: @zones.filter(zone => zone.declared > agreed) }
  } else {
    Terms { ..self, zones: @zones.filter(zone => zone.declared <= agreed) }
  }
}

// A dead zone is added to the plan that it was declared under, and to no other.
spec fn Terms.with_zone(self, under: Terms?, zone: DeadZone, declared: Moment) -> Terms {
  if @agreed != under?.agreed { return self }
  Terms { ..self, zones: @zones + [DeclaredZone { declared, zone }] }
}

spec fn Party.terms_with_plan(self, plan: Plan, agreed: Moment, time: Moment) -> Terms? {
  (try @terms_at(time)).with_plan(@terms_at(agreed), plan, agreed, time)
}

spec fn Party.terms_with_zone(self, zone: DeadZone, declared: Moment, time: Moment) -> Terms? {
  (try @terms_at(time)).with_zone(@terms_at(declared), zone, declared)
}

pub spec fn Party.is_known_by(self, time: Moment) -> Bool {
  every each in @plans { each.agreed <= time }
}

pub fn Party.new(take plan: Plan, formed: Moment) -> Party {
  claim result.is_known_by(formed)
  claim every time: Moment {
    result.terms_at(time)
      == if time >= formed { some(Terms { agreed: formed, plan }) } else { none }
  }

  Party { starts: [formed], plans: [AgreedPlan { agreed: formed, route: plan.route, plan }] }
}

// Starts a new party under the same name. Nobody has been in the old one since `formed`, so any
// plans that it has from then on bound nobody, and mustn't pass to the new one.
pub fn Party.form_again(edit self, take plan: Plan, formed: Moment) {
  claim @is_known_by(formed)
  claim every time: Moment {
    @terms_at(time)
      == if time >= formed {
        some(Terms { agreed: formed, plan })
      } else {
        (old self).terms_at(time)
      }
  }

  @starts.retain(start => start < formed)
  @starts.push(formed)
  @plans.retain(each => each.agreed < formed)
  @plans.push(AgreedPlan { agreed: formed, route: plan.route, plan })
}

// Returns when the latest party with this name was formed.
pub fn Party.formed(self) -> Moment { @starts[@starts.size - 1] }

// Returns when the party that had this name at that time was formed.
pub fn Party.formed_by(self, time: Moment) -> Moment? {
  try @starts.last_where(start => start <= time)
}

// Returns the position of the plan that the party had at this time.
fn Party.index_at(self, time: Moment) -> Size {
  claim result < @plans.size and @terms_at(time) == @plans[result].terms()
  claim every i, each in @plans { (each.agreed <= time) == (i <= result) }

  Size.of(@plans.partition_point(each => each.agreed <= time) - 1)
    else panic("a party has a plan from when it's formed")
}

// Returns the plan that was agreed at this very time, as it was given.
pub fn Party.plan_from(self, time: Moment) -> read Plan? {
  claim if @terms_at(time) is some(terms) and terms.agreed == time {
    result == terms.plan
  } else {
    result is none
  }

  if time < @plans[0].agreed { return none }
  index = @index_at(time)
  if @plans[index].agreed == time { @plans[index].plan } else { none }
}

// Returns whether any party with this name has a plan or dead zone from this time or later.
pub fn Party.has_terms_since(self, since: Moment) -> Bool {
  @plans.any(each => each.agreed >= since or each.zones.any(zone => zone.declared >= since))
}

pub fn Party.change_plan(edit self, take plan: Plan, agreed: Moment) {
  claim every time: Moment {
    @terms_at(time) == (old self).terms_with_plan(plan, agreed, time)
  }

  claim every time: Moment {
    if time >= agreed and (old self).is_known_by(time) { @is_known_by(time) }
  }

  index = @index_at(agreed)

  // If this was relayed, camp may already have dead zones that were declared after it.
  zones = @plans[index].zones.filter(zone => zone.declared > agreed)
  @plans[index].zones.retain(zone => zone.declared <= agreed)

  // A plan that's replaced at the time it's agreed never bound anyone.
  if @plans[index].agreed == agreed {
    route = if plan.route.is_blank() { @plans[index].route } else { plan.route }
    @plans[index] = AgreedPlan { agreed, plan, route, zones }
  } else {
    @plans.insert(index + 1, AgreedPlan { agreed, route: plan.route, plan, zones })
  }
}

pub fn Party.declare(edit self, zone: DeadZone, declared: Moment) {
  claim every time: Moment {
    @terms_at(time) == (old self).terms_with_zone(zone, declared, time)
  }

  claim every time: Moment {
    if (old self).is_known_by(time) { @is_known_by(time) }
  }

  index = @index_at(declared)
  @plans[index].zones.push(DeclaredZone { declared, zone })
}

// Returns the last route that the party had given by this time, so that a change of times doesn't
// hide where to look. It's never that of an earlier party with the same name.
pub fn Party.route_at(self, time: Moment) -> Str? {
  formed = try @formed_by(time)
  latest =
    try @plans.last_where(each => formed <= each.agreed <= time and not each.route.is_blank())
  latest.route
}

pub fn Party.route(self) -> Str? { @route_at(@plans[@plans.size - 1].agreed) }

// Returns whether a member who was on these terms at `start` should have been heard by `time`: the
// plan asks for a contact by then, and no dead zone that they were there for excuses it.
pub spec fn Terms.is_due_by(
  self,
  start: Moment,
  left: Moment?,
  heard: Moment,
  early: Wait,
  time: Moment,
) -> Bool {
  @plan.asks_by(@agreed, heard, start, early, time)
    and not any zone in @zones { zone.excuses(time) and is_before(zone.declared, left) }
}

pub spec fn is_before(time: Moment, end: Moment?) -> Bool {
  if end is some(at) { time < at } else { true }
}

pub spec fn Party.is_due_by(
  self,
  start: Moment,
  left: Moment?,
  heard: Moment,
  early: Wait,
  time: Moment,
) -> Bool {
  @terms_at(start) is some(terms) and terms.is_due_by(start, left, heard, early, time)
}

pub spec fn Party.has_plan_from(self, time: Moment) -> Bool {
  any each in @plans { each.agreed == time }
}

// A member owes a contact by `due` under the plan that they started on, or one agreed before they
// left.
pub spec fn Party.has_cause(
  self,
  joined: Moment,
  left: Moment?,
  heard: Moment,
  early: Wait,
  due: Moment,
) -> Bool {
  start = max(joined, heard)
  any since: Moment {
    (since == start or (since > start and is_before(since, left) and @has_plan_from(since)))
      and @is_due_by(since, left, heard, early, due)
  }
}

// Returns the first contact that's owed by a member who was last heard at `heard`, under any of the
// plans that the party has had since. `left` is none for someone who's still in it.
pub fn Party.promise(self, joined: Moment, left: Moment?, heard: Moment, early: Wait) -> Promise {
  claim every since: Moment {
    every time: Moment {
      if since >= max(joined, heard)
          and is_before(since, left)
          and @is_due_by(since, left, heard, early, time) {
        result.due <= time
      }
    }
  }

  claim @has_cause(joined, left, heard, early, result.due)

  start = max(joined, heard)
  first = @index_at(start)
  var soonest = @promise_under(first, start, left, heard, early)
  for index in first + 1..@plans.size {
    invariant every since: Moment {
      every time: Moment {
        if since >= start
            and is_before(since, @plans.get(index)?.agreed)
            and @is_due_by(since, left, heard, early, time) {
          soonest.due <= time
        }
      }
    }

    agreed = @plans[index].agreed
    if left is some(end) and agreed >= end { break }
    soonest = sooner(soonest, @promise_under(index, agreed, left, heard, early))
  }

  soonest
}

// A dead zone only excuses those who hadn't left by the time it was declared.
fn Party.promise_under(
  self,
  index: Size,
  start: Moment,
  left: Moment?,
  heard: Moment,
  early: Wait,
) -> Promise {
  require index < @plans.size
  claim @plans[index].terms().is_due_by(start, left, heard, early, result.due)
  claim every since: Moment {
    every time: Moment {
      if since >= start and @plans[index].terms().is_due_by(since, left, heard, early, time) {
        result.due <= time
      }
    }
  }

  current = @plans[index]
  promised = current.plan.next_contact(current.agreed, heard, start, early)
  due = match left {
    none => allow_for_dead_zones(promised, current.zones)
    some(end) => allow_for_dead_zones(promised, current.zones.filter(zone => zone.declared < end))
  }

  Promise { promised, due, is_from_earlier_plan: left is not none or index + 1 < @plans.size }
}

pub spec fn terms_of(parties: Map<Text, Party>, name: Text, time: Moment) -> Terms? {
  (try parties.get(name)).terms_at(time)
}

// Says what a party is held to at `time`, once the entry is in the log.
pub spec fn terms_after(
  parties: Map<Text, Party>,
  entry: Entry,
  name: Text,
  time: Moment,
) -> Terms? {
  at = entry.happened()
  if entry.event is :depart(new) and new.name == name and time >= at {
    Terms { agreed: at, plan: new.plan }
  } else {
    terms_after_changes(parties, entry.changes(), at, name, time)
  }
}

// Says the same for changes that are all made at `at`, each to what those before it have left.
pub spec fn terms_after_changes(
  parties: Map<Text, Party>,
  changes: [Change],
  at: Moment,
  name: Text,
  time: Moment,
) -> Terms? {
  claim (result is not none)
    == (terms_of(parties, name, time) is not none
      or (time >= at and any change in changes { change is :split(new) and new.name == name }))

  claim if changes.all(change => change is :report(_)) { result == terms_of(parties, name, time) }

  last = changes.last() else return terms_of(parties, name, time)
  terms = terms_after_changes(parties, changes[..changes.size - 1], at, name, time)
  current = terms_after_changes(parties, changes[..changes.size - 1], at, name, at)
  match last {
    :split(new) if new.name == name and time >= at => Terms { agreed: at, plan: new.plan }
    :plan(party, plan) if party == name => (try terms).with_plan(current, plan, at, time)
    :dead_zone(party, zone) if party == name => (try terms).with_zone(current, zone, at)
    else => terms
  }
}

// Every party has the plans and dead zones that it had before, changed just as the entry says.
pub spec fn follows_plan_rules(
  parties: Map<Text, Party>,
  before: Map<Text, Party>,
  entry: Entry,
) -> Bool {
  every name: Text {
    every time: Moment {
      terms_of(parties, name, time) == terms_after(before, entry, name, time)
    }
  }
}
