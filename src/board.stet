// Lays out the board that the keeper reads: who is where, what to do now and what comes next.
import time
import unicode
import ./entries { ReportKind }
import ./escalation { Table }
import ./expedition { Expedition, Status }

type Row = List<Text>

pub fn render(expedition: Expedition, now: Moment) -> Text {
  statuses = expedition.statuses(now)
  weather = expedition.sky.current.name

  var board = "{time.date(now)} {clock(now)}, weather {weather}: {head_count(statuses)}\n\n"
  board.add(unicode.format_table(people(statuses, expedition.escalation, now), []))
  board.add(section("Reports", reports(statuses, now)))
  board.add(section("Do now", to_do(statuses, expedition.escalation)))
  board.add(section("Next", upcoming(statuses, now)))
  board.add(section("Routes", routes(expedition, statuses, now)))
  board
}

fn section(title: Str, rows: [Row]) -> Text {
  if rows.is_empty() { "" } else { "\n{title}\n{unicode.format_table(rows, [])}" }
}

// The groups that people are counted and listed in, most urgent first.
table Group     | title: Str      | is_shown_empty: Bool {
  missing       | "missing"       | false
  hurt          | "hurt"          | false
  overdue       | "overdue"       | true
  accounted_for | "accounted for" | true
}

fn is_reported(status: Status, kind: ReportKind) -> Bool {
  status.reports.any(report => report.kind == kind)
}

fn group_of(status: Status) -> Group {
  if is_reported(status, :missing) { return :missing }
  if is_reported(status, :hurt) { return :hurt }
  if status.alert is none { :accounted_for } else { :overdue }
}

fn head_count(statuses: [Status]) -> Text {
  var counts = List<Text>()
  for group in Group.all {
    count = statuses.count(status => group_of(status) == group)
    if count > 0 or group.is_shown_empty { counts.push("{count} {group.title}") }
  }

  counts.join(", ")
}

// Within each group, the longest overdue is at the top.
fn by_urgency(statuses: [Status], now: Moment) -> List<Status> {
  statuses.sorted_by(each => (Int(group_of(each)), each.alert?.overdue_since else now))
}

fn people(statuses: [Status], escalation: Table, now: Moment) -> List<Row> {
  var rows: List<Row> = [["Person", "Where", "Last contact", "Promised", "Status"]]
  for status in by_urgency(statuses, now) {
    contact = status.last_contact
    var heard = when(contact.heard, now)
    if contact.via is some(via) { heard.add(" via {via}") }
    place = whereabouts(status)
    rows.push([status.name, place, heard, promised(status, now), standing(status, escalation, now)])
  }

  rows
}

fn whereabouts(status: Status) -> Text {
  match status.place {
    :camp => "camp"
    :party(name) if unicode.equals_no_case(name, "camp") => "party {name}"
    :party(name) => name
  }
}

fn promised(status: Status, now: Moment) -> Text {
  promise = status.promise else return "-"
  var text = when(promise.promised, now)
  if promise.due > promise.promised { text.add(", dead zone to {when(promise.due, now)}") }
  if promise.is_from_earlier_plan { text.add(" (earlier plan)") }
  text
}

fn standing(status: Status, escalation: Table, now: Moment) -> Text {
  alert = status.alert else return "accounted for"
  var parts = List<Text>()
  if is_reported(status, :hurt) { parts.push("HURT") }
  if alert.overdue_since is some(since) {
    word = if is_reported(status, :missing) { "MISSING" } else { "OVERDUE" }
    parts.push("{word} {length(now - since)}")
  }

  if alert.level > 0 {
    parts.push("stage {alert.level} ({escalation.stages[alert.level - 1].name})")
  }

  parts.join(", ")
}

fn reports(statuses: [Status], now: Moment) -> List<Row> {
  var rows = List<Row>()
  for status in by_urgency(statuses, now) {
    for report in status.reports {
      rows.push([when(report.at, now), report.kind.name, status.name, report.note])
    }
  }

  rows
}

fn to_do(statuses: [Status], escalation: Table) -> List<Row> {
  var rows = List<Row>()
  for stage in escalation.stages {
    waiting = statuses.filter(status => status.alert is some(alert) and alert.to_do.has(stage))
    if not waiting.is_empty() {
      rows.push([stage.name, waiting.map(status => status.name).join(", "), stage.action])
    }
  }

  rows
}

// What happens next for one person if nothing is heard.
data Step { at: Moment, name: Text, action: Text }

fn next_step(status: Status) -> Step? {
  promise = try status.promise
  if status.alert?.overdue_since is none {
    return Step { at: promise.due, name: "listen", action: "Contact is due" }
  }

  next = try status.alert?.upcoming
  Step { at: next.at, name: next.stage.name, action: next.stage.action }
}

fn upcoming(statuses: [Status], now: Moment) -> List<Row> {
  var names_by_step = Map<Step, List<Text>>()
  for status in statuses {
    if next_step(status) is some(step) { names_by_step.get_or_insert(step, []).push(status.name) }
  }

  var rows = List<Row>()
  for step in names_by_step.keys().sorted_by(each => each.at) {
    rows.push([when(step.at, now), step.name, names_by_step[step].join(", "), step.action])
  }

  rows
}

fn routes(expedition: Expedition, statuses: [Status], now: Moment) -> List<Row> {
  var rows = List<Row>()
  for status in statuses {
    if status.place is :party(name) and expedition.route(name) is some(route) {
      rows.push_unique([name, route])
    }
  }

  // Someone who's overdue may never have heard of their party's present route.
  for status in by_urgency(statuses, now) {
    if status.alert?.overdue_since is not none
        and status.place is :party(party)
        and expedition.route_when_heard(status.name) is some(route)
        and expedition.route(party) != route {
      rows.push([status.name, "{route} (when last heard)"])
    }
  }

  rows
}

fn clock(moment: Moment) -> Text {
  of_day = time.time_of_day(moment)
  "{of_day.hour.zero_pad(2)}:{of_day.minute.zero_pad(2)}"
}

// The date is left out if it's today's.
fn when(moment: Moment, now: Moment) -> Text {
  date = time.date(moment)
  if date == time.date(now) { clock(moment) } else { "{date} {clock(moment)}" }
}

fn length(duration: Duration) -> Text {
  minutes = duration / 1m
  if minutes < 60 { "{minutes}m" } else { "{minutes / 60}h{(minutes % 60).zero_pad(2)}m" }
}
