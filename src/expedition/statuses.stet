// Works out where things stand: each person's alert, the actions that it asks for, and the routes.
part of expedition

pub data Alert {
  level: Size,  // the gravest stage that's reached or reported, from 1, or 0 if there's none yet
  to_do: List<Stage>,  // the stages whose action is asked for and hasn't been taken, mildest first
  // the next stage with an action that silence will bring, if there's one left
  upcoming: Upcoming?,
  overdue_since: Moment? = none,  // This is none for someone who's only hurt.
}

// `at` supposes that the weather stays as it is.
pub data Upcoming { stage: Stage, at: Moment }

// `promise` is none for someone at camp, and `alert` is none for someone who's accounted for.
pub data Status {
  name: Text,
  place: Place,
  last_contact: Contact,
  promise: Promise?,
  alert: Alert?,
  reports: List<StandingReport> = [],  // in the order they were entered
}

// Lists everyone, in the order they arrived.
pub fn Expedition.statuses(self, now: Moment) -> List<Status> {
  require now >= @latest

  claim result.size == @people.size
  claim every i, status in result { @is_shown_by(@people[i], status, now) }

  // Nobody with a report standing is shown as accounted for.
  claim every status in result { status.reports.is_empty() or status.alert is not none }

  @people.map(person => @status(person, now))
}

// Returns the last route that a party gave, or none if there's no such party or it gave none.
pub fn Expedition.route(self, party: Str) -> Str? {
  claim if result is some(route) { not route.is_blank() }

  (try @parties.get(party)).route()
}

// Returns the route that someone's party had at their last contact, counting any change from that
// very time. It's none if there's no such person, they're at camp or that party had given none.
pub fn Expedition.route_when_heard(self, name: Str) -> Str? {
  claim if result is some(route) { not route.is_blank() }

  person = try @people.first_where(each => each.name == name)
  heard = person.last_contact.heard
  @parties[try person.party_at(heard)].route_at(heard)
}

fn Expedition.status(self, person: Person, now: Moment) -> Status {
  Status {
    name: person.name,
    place: person.place(),
    last_contact: person.last_contact,
    promise: person.promise,
    alert: @alert(person, now),
    reports: person.reports.standing,
  }
}

// An injury adds its own stage's action to any that are asked for, and brings on no other.
fn Expedition.alert(self, person: Person, now: Moment) -> Alert? {
  overdue = @overdue_alert(person, now)
  if not person.reports.has(:hurt) { return overdue }

  alert = overdue else Alert { level: 0, to_do: [], upcoming: none }
  Alert {
    ..alert,
    level: max(alert.level, person.reports.level(:hurt, @escalation)),
    to_do: @escalation.stages.filter(
      stage => alert.to_do.has(stage) or person.needs_for_injury(stage.name)
    ),
  }
}

fn Expedition.overdue_alert(self, person: Person, now: Moment) -> Alert? {
  due = (try person.promise).due
  since = try person.overdue_since(now)
  level = max(@escalation.level(since, @sky, now), person.reports.level(:missing, @escalation))
  next = @escalation.stages[level..].first_where(stage => not person.is_done(stage.name, due))
  Alert {
    level,
    to_do: @escalation.stages[..level].filter(stage => not person.is_done(stage.name, due)),
    upcoming: next.map(stage => Upcoming { stage, at: since + stage.wait(@sky.current) }),
    overdue_since: since,
  }
}

// Between entries, time never lowers an alert.
pub proof fn time_lowers_nothing(
  expedition: Expedition,
  person: Person,
  now: Moment,
  later: Moment,
) {
  require now <= later

  claim expedition.gravity(person, later) >= expedition.gravity(person, now)
}
