import ./helpers { at }

fn parse(text: Str) -> Line { parse_line(text, time.date(at(0))) }

fn event(text: Str) -> Event {
  :entry(entry) = parse("12:00 {text}") else panic("it isn't an entry")
  entry.event
}

fn complaint(text: Str) -> Text {
  _ = parse(text) catch e { return e.message }
  "none"
}

test "a stage's wait carries over to worse weather unless it's given" {
  expect parse(`stage call after 1h30m poor 1h "Call; use #2" # all channels`)
    == :stage(Stage { name: "call", action: "Call; use #2", fair: 90m, poor: 1h, storm: 1h })

  expect parse(`stage call after 2h storm 0m "Call"`)
    == :stage(Stage { name: "call", action: "Call", fair: 2h, poor: 2h, storm: 0s })
}

test "settings, dates and comments" {
  expect parse("early 15m") == :early(15m)
  expect parse("1970-01-02") == :day(time.date(at(24)))
  expect parse(each("", " \t", `# 6" of snow`)) == :blank
}

test "a # that starts a line can have a digit after it, but no other can" {
  expect parse(each("#2", " \t#2")) == :blank
  expect parse(each("early 15m #", "early 15m\t#x", "early 15m # 2")) == :early(15m)
  expect complaint(each("early 15m#", "1970-01-02 #2", `stage call after 1h "Call"# loudly`))
    .starts_with("a name can't have a #")
}

test "a trip plan" {
  plan = Plan { longest_silence: 6h, calls: [at(18), at(31)], back: at(44), route: "the col" }
  expect event(
    `depart Ana Iñaki as Summit every 6h calls 18:00 1970-01-02T07:00 back 1970-01-02T20:00 "the col"`
  ) == :depart(NewParty { who: ["Ana", "Iñaki"], name: "Summit", plan })
}

test "each other kind of entry" {
  plan = Plan { longest_silence: 2h }
  expect event("arrive Ana Ben") == :arrive(["Ana", "Ben"])
  expect event("return Summit Ben") == :come_back(["Summit", "Ben"])
  expect event("weather storm") == :weather(:storm)
  expect event("done call Ana") == :done("call", ["Ana"])
  expect event("checkin Ana") == :message(Message { who: ["Ana"], heard: at(12) })
  expect event("plan Summit every 2h") == :change(:plan("Summit", plan))
  expect event("join Ana Lake to Summit") == :change(:join(["Ana", "Lake"], "Summit"))
  expect event("split Ana as Lake every 2h")
    == :change(:split(NewParty { who: ["Ana"], name: "Lake", plan }))
}

test "a message can report a change" {
  change = Change.dead_zone("Summit", DeadZone { from: at(11), until: at(14) })
  expect event("relay Ana heard 10:30 via Refugio; deadzone Summit 11:00 to 14:00")
    == :message(Message { who: ["Ana"], heard: at(10, 30), via: "Refugio", changes: [change] })
}

test "a message can report several changes, and a ; in quotes doesn't begin one" {
  changes: List<Change> = [
    :plan("Summit", Plan { longest_silence: 1h, route: "up; join Ana to Lake" }),
    :plan("Lake", Plan { longest_silence: 2h, calls: [at(15)] }),
    :join(["Ben"], "Lake"),
  ]

  start = `checkin Ana;plan Summit every 1h "up; join Ana to Lake"`
  expect event("{start};plan Lake every 2h calls 15:00;join Ben to Lake")
    == :message(Message { who: ["Ana"], heard: at(12), changes })
}

test "each ; needs a change after it" {
  (rest, found) = each(
    ("", "the end of the line"),
    (" # later", "the end of the line"),
    ("; join Ben to Lake", `";"`),
    (" standdown Ana", `"standdown"`),
  )
  expect complaint("12:00 checkin Ana{each("", "; join Ana to Lake")};{rest}")
    == "expected plan, deadzone, split, join, missing or hurt, but found {found}"
}

test "only a message can have changes after it" {
  entry = each(
    "arrive Ana",
    "depart Ana as Lake every 1h",
    "return Ana",
    "weather poor",
    "done call Ana",
    "standdown Ana",
    "join Ana to Lake",
    `hurt call Ana "Fell"`,
  )
  expect complaint("12:00 {entry}; plan Lake every 2h")
    == `expected the end of the line, but found ";"`
}

test "the words for reports can still be names" {
  who: Who = ["missing", "hurt", "standdown"]
  expect event("checkin missing hurt standdown") == :message(Message { who, heard: at(12) })
  expect event(`hurt missing missing hurt standdown "Fell"`)
    == :change(:report(Report { kind: :hurt, stage: "missing", who, note: "Fell" }))
}

test "a mistake is named" {
  expect complaint("12:00 relay Ana via Ben") == `expected "heard", but found "via"`
  expect complaint("12:00 checkin") == "expected a name, but found the end of the line"
  expect complaint("12:00 checkin Ana every 2h")
    == `expected the end of the line, but found "every"`
  expect complaint("12:00 checkin Ana; sing")
    == `expected plan, deadzone, split, join, missing or hurt, but found "sing"`
  expect complaint("12:00 plan Summit every 0m") == "the time between contacts can't be zero"
  expect complaint(`12:00 plan Summit every 1h "the col`) == "a quote isn't closed"
  expect complaint("early {each("-1m", "30s", "15")}").starts_with("expected a length of time")
  expect complaint("{each("24:00", "12:00:30", "2027-02-30")} checkin Ana")
    .starts_with("expected a time")
  expect parse_line("12:00 checkin Ana", none) fails BadSyntax { .. }
}
