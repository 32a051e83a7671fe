// Writes the model's days out as a keeper would, and checks the replay and the board against the
// model. This covers the way from the text to the library, and from the library to the reader.
import random
import time
import ./board { render }
import ./days { Day, everyday, play, with_reports }
import ./draws { Kind }
import ./entries { Change, Entry, NewParty }
import ./expedition { Status }
import ./logbook { parse_line }
import ./model { Routes, moment, stages }
import ./plans { Plan }
import ./replay { replay }

// The model's day starts at the epoch, and a dead zone may start just before it.
fn written(at: Moment) -> Text {
  of_day = time.time_of_day(at)
  clock = "{of_day.hour.zero_pad(2)}:{of_day.minute.zero_pad(2)}"
  if at >= moment(0) { clock } else { "{time.date(at)}T{clock}" }
}

fn plan_text(plan: Plan) -> Text {
  var text = "every {plan.longest_silence / 1m}m"
  if not plan.calls.is_empty() { text.add(" calls {plan.calls.map(written).join(" ")}") }
  if plan.back is some(back) { text.add(" back {written(back)}") }
  if plan.route != "" { text.add(" \"{plan.route}\"") }
  text
}

fn party_text(party: NewParty) -> Text {
  "{party.who.join(" ")} as {party.name} {plan_text(party.plan)}"
}

fn change_text(change: Change) -> Text {
  match change {
    :plan(party, plan) => "plan {party} {plan_text(plan)}"
    :dead_zone(party, zone) => "deadzone {party} {written(zone.from)} to {written(zone.until)}"
    :split(party) => "split {party_text(party)}"
    :join(who, party) => "join {who.join(" ")} to {party}"
    :report(report) => "{report.kind.name} {report.stage} {report.who.join(" ")} \"{report.note}\""
  }
}

fn event_text(entry: Entry) -> Text {
  match entry.event {
    :arrive(names) => "arrive {names.join(" ")}"
    :depart(party) => "depart {party_text(party)}"
    :message(message) => {
      who = message.who.join(" ")
      text = match message.via {
        some(via) => "relay {who} heard {written(message.heard)} via {via}"
        none => "checkin {who}"
      }

      ([text] + message.changes.map(change_text)).join("; ")
    }
    :change(change) => change_text(change)
    :come_back(who) => "return {who.join(" ")}"
    :stand_down(names) => "standdown {names.join(" ")}"
    :weather(kind) => "weather {kind.name}"
    :done(stage, who) => "done {stage} {who.join(" ")}"
  }
}

fn log_of(day: Day) -> Text {
  var log = "early {day.early}m\n"
  for stage in stages {
    waits = "after {stage.fair / 1m}m poor {stage.poor / 1m}m storm {stage.storm / 1m}m"
    log.add("stage {stage.name} {waits} \"{stage.action}\"\n")
  }

  log.add("1970-01-01\n")
  for entry in day.entries { log.add("{written(entry.at)} {event_text(entry)}\n") }
  log
}

// Returns the rows under the first line that starts with `title`, with single spaces in each.
fn rows_under(board: Str, title: Str) -> List<Text> {
  for section in board.split_text("\n\n") {
    if section.starts_with(title) {
      return section.lines()[1..].map(line => line.words().list().join(" "))
    }
  }

  []
}

fn is_hurt(status: Status) -> Bool { status.reports.any(report => report.kind is :hurt) }
fn is_missing(status: Status) -> Bool { status.reports.any(report => report.kind is :missing) }
fn is_overdue(status: Status) -> Bool { status.alert?.overdue_since is not none }

fn person_row(status: Status, now: Moment) -> Text {
  place: Text = if status.place is :party(name) {
    name.replace("Camp", "party Camp")
  } else {
    "camp"
  }

  var row = "{status.name} {place} {written(status.last_contact.heard)}"
  if status.last_contact.via is some(via) { row.add(" via {via}") }

  promise = status.promise else return "{row} - accounted for"
  row.add(" {written(promise.promised)}")
  if promise.due != promise.promised { row.add(", dead zone to {written(promise.due)}") }
  if promise.is_from_earlier_plan { row.add(" (earlier plan)") }

  alert = status.alert else return "{row} accounted for"
  if is_hurt(status) {
    row.add(if is_overdue(status) { " HURT," } else { " HURT" })
  }

  if alert.overdue_since is some(since) {
    row.add(" {if is_missing(status) { "MISSING" } else { "OVERDUE" }} {(now - since) / 1m}m")
  }

  if alert.level > 0 {
    row.add(", stage {alert.level} ({stages[alert.level - 1].name})")
  }

  row
}

// Returns the start and the end of the row under Next that has to name them.
fn next_row(status: Status) -> (Text, Text)? {
  promise = try status.promise
  if not is_overdue(status) { return ("{written(promise.due)} listen ", " Contact is due") }
  next = try status.alert?.upcoming
  ("{written(next.at)} {next.stage.name} ", " {next.stage.action}")
}

// The parties' rows come first. `in_order` is the people as the board's table has them.
fn route_rows(statuses: [Status], in_order: [Status], routes: Routes) -> List<Text> {
  var rows = List<Text>()
  for status in statuses {
    if status.place is :party(party) and routes.get(party) is some(route) {
      rows.push_unique("{party} {route}")
    }
  }

  for status in in_order {
    (true, :party(party)) = (is_overdue(status), status.place) else continue
    route = routes.get(status.name) else continue
    if not rows.has("{party} {route}") { rows.push("{status.name} {route} (when last heard)") }
  }

  rows
}

fn report_rows(status: Status) -> List<Text> {
  status.reports.map(
    report => "{written(report.at)} {report.kind.name} {status.name} {report.note}"
  )
}

fn longest_overdue_first(group: [Status], now: Moment) -> List<Status> {
  group.filter(is_overdue).sorted_by(status => status.alert?.overdue_since else now)
    + group.filter(status => not is_overdue(status))
}

fn check_board(board: Str, statuses: [Status], routes: Routes, now: Moment) {
  missing = statuses.filter(is_missing)
  hurt = statuses.filter(status => is_hurt(status) and not is_missing(status))
  overdue = statuses.filter(status => is_overdue(status) and status.reports.is_empty())
  fine = statuses.filter(status => status.alert is none)
  reported =
    ": {missing.size} missing, {hurt.size} hurt,".replace(" 0 missing,", "").replace(" 0 hurt,", "")
  expect board.lines()[0].ends_with("{reported} {overdue.size} overdue, {fine.size} accounted for")

  in_order = [missing, hurt, overdue, fine].flat_map(group => longest_overdue_first(group, now))
  expect rows_under(board, "Reports") == in_order.flat_map(report_rows)
  expect rows_under(board, "Person") == in_order.map(status => person_row(status, now))
  expect rows_under(board, "Routes") == route_rows(statuses, in_order, routes)

  // Only those who are at base camp can be taken to be there.
  for index, row in rows_under(board, "Person") {
    expect (row.lower_ascii().words().get(1) == "camp") == (in_order[index].place is :camp)
  }

  var to_do = List<Text>()
  for stage in stages {
    waiting = statuses.filter(status => status.alert is some(alert) and alert.to_do.has(stage))
    names = waiting.map(status => status.name).join(", ")
    if names != "" { to_do.push("{stage.name} {names} {stage.action}") }
  }

  expect rows_under(board, "Do now") == to_do

  next = rows_under(board, "Next")
  expect next.map(row => row.first_bytes("HH:MM".size)).is_sorted()
  for status in statuses {
    rows = next.filter(row => row.contains(status.name))
    if next_row(status) is some((start, end)) {
      expect rows.size == 1 and rows[0].starts_with(start) and rows[0].ends_with(end)
    } else {
      expect rows == []
    }
  }
}

test "a written log gives the model's answers, and the board shows them" (seed: u64) {
  day = play(seed, 3, each<[Kind]>(everyday, with_reports, Kind.all))
  log = log_of(day)
  for tick in 0..day.statuses.size by 7 {
    now = moment(tick)
    replayed = replay(log, now)
    expect replayed.later_entries == day.entries.count(entry => entry.at > now)
    expect replayed.expedition.statuses(now) == day.statuses[tick]
    check_board(render(replayed.expedition, now), day.statuses[tick], day.routes[tick], now)
  }
}

fn reading_of(text: Str) -> Text {
  line = parse_line(text, time.date(moment(0))) catch e { return "refused: {e}" }
  "{line}"
}

const blanks: List<Text> = ["", "", " ", "\t"]
const tails: List<Text> = ["", "", "0", "9", "x", "é", " 2", "#2", "\""]

test "a # anywhere in a line drops nothing, unless it's plainly a comment" (seed: u64) {
  var rng = random.new(seed)
  for line in log_of(play(seed, 3, everyday)).lines() {
    cut = line.first_bytes(rng.below(line.size + 1)).size
    before = "{line[..cut]}{blanks[rng.below(blanks.size)]}"
    after = "{tails[rng.below(tails.size)]}{line[cut..]}"
    reading = reading_of("{before}#{after}")

    is_set_apart =
      (before.ends_with(" ") or before.ends_with("\t")) and after.first_bytes(1).to_int() is none
    if before.count("\"") % 2 == 1 {
      // In quotes it's like any other letter.
      expect reading == reading_of("{before}@{after}").replace("@", "#")
    } else if before.is_blank() or is_set_apart {
      expect reading == reading_of(before)
    } else {
      expect reading.starts_with("refused: ") and reading.contains("#")
    }
  }
}
