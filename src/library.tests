// Uses the library as another project would, through just what the package exports.
import overdue { Entry, Expedition, NewParty, Plan, Report, Stage, Table }
import ./helpers { at }

test "another program can record entries and read who is overdue" {
  call = Stage { name: "call", action: "Call on every channel", fair: 30m, poor: 30m, storm: 0s }
  var camp = Expedition(Table([call]))

  party = NewParty { who: ["Ana"], name: "Summit", plan: Plan { longest_silence: 6h } }
  camp.record(Entry { at: at(6), event: :arrive(["Ana"]) })
  camp.record(Entry { at: at(6), event: :depart(party) })
  expect camp.record(Entry { at: at(7), event: :come_back(["Ben"]) }) fails :unknown("Ben")
  expect camp.statuses(at(13))[0].alert?.to_do == [call]
}

test "another program can replay a log and lay out its board" {
  log = "stage call after 30m \"Call\"\n1970-01-01\n06:00 arrive Ana\n"
  board = overdue.render(overdue.replay(log, at(7)).expedition, at(7))
  expect board.starts_with("1970-01-01 07:00, weather fair: 0 overdue, 1 accounted for\n")
  expect overdue.replay("", at(7)) fails overdue.BadLog { line_number: 1, .. }
}

test "another program can read the route that someone was on when last heard" {
  log = """
    stage call after 30m "Call"
    1970-01-01
    05:00 arrive Ana Ben
    06:00 depart Ana as Summit every 4h "East ridge"
    09:00 plan Summit every 8h "Valley home"
    """

  camp = overdue.replay(log, at(12)).expedition
  expect camp.route("Summit") == "Valley home" and camp.route_when_heard("Ana") == "East ridge"
  expect camp.route_when_heard(each("Ben", "Summit", "Eve")) is none
}

test "another program can report someone, and read the report" {
  log = """
    stage call after 30m "Call"
    1970-01-01
    05:00 arrive Ana
    06:00 depart Ana as Summit every 4h
    """

  var camp = overdue.replay(log, at(6)).expedition
  kind = each(overdue.ReportKind.all)
  report = Report { kind, stage: "call", who: ["Ana", "Ana"], note: "Fell" }
  camp.record(Entry { at: at(7), event: :change(:report(report)) })

  status = camp.statuses(at(7))[0]
  expect status.alert?.level == 1
  expect status.reports
    == [overdue.StandingReport { number: 1, at: at(7), kind, stage: "call", note: "Fell" }]
}

test "a blank route from another program is no route" {
  call = Stage { name: "call", action: "Call", fair: 30m, poor: 30m, storm: 0s }
  var camp = Expedition(Table([call]))
  blank = Plan { longest_silence: 6h, route: " \n" }
  camp.record(Entry { at: at(6), event: :arrive(["Ana"]) })
  party = NewParty { who: ["Ana"], name: "Summit", plan: blank }
  camp.record(Entry { at: at(6), event: :depart(party) })
  expect camp.route("Summit") is none and camp.route_when_heard("Ana") is none

  for plan in [Plan { ..blank, route: "the col" }, blank] {
    camp.record(Entry { at: at(6), event: :change(:plan("Summit", plan)) })
  }

  expect camp.route("Summit") == "the col" and camp.route_when_heard("Ana") == "the col"
}
