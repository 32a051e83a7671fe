import ./helpers { at }

const log = """
  early 15m
  stage call after 30m "Call them"
  1970-01-01
  06:00 arrive Ana
  07:00 depart Ana as Summit every 24h calls 12:00
  11:50 checkin Ana
  1970-01-02
  09:00 return Ana
  """

fn complaint(text: Str) -> Text {
  _ = replay(text, at(8)) catch e { return "{e}" }
  "none"
}

test "a replay counts just what had been written down by then" {
  before = replay(log, at(11, 49))
  expect before.later_entries == 2
  expect before.expedition.statuses(at(11, 49))[0].promise?.due == at(12)

  after = replay(log, at(11, 50))
  expect after.later_entries == 1
  expect after.expedition.statuses(at(11, 50))[0].promise?.due == at(35, 50)

  expect replay(log, at(33)).later_entries == 0
  expect replay(log, at(0)).expedition.statuses(at(0)).is_empty()
}

test "a log from a Windows editor reads the same" {
  expect complaint("\u{FEFF}" + log.replace("\n", "\r\n")) == "none"
}

test "a mistake is reported with its line, even one after the time that's asked for" {
  expect complaint(log + "\n08:00 weather fair")
    == "line 9: this is earlier than the entry before it"
  expect complaint(log + "\nearly 5m")
    == "line 9: stage and early lines have to come before the first entry"

  expect complaint("early 5m\n" + log) == "line 2: early is given twice"
  expect complaint("stage wait after 1h \"Wait\"\n" + log)
    == "line 3: stage call comes sooner than the stage above it"

  expect complaint("") == "line 1: the escalation table has no stages"
}
