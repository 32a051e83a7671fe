// These tests run the real main on a simulated machine.
import tasks
import time
import server/scenarios { CommandResult, run_command, write_file }
import ./helpers { ridge_day, storm_day, summit_day, two_parties }

fn with_tool(scene: fn()) {
  scenarios.run(main, autostart: false, settings: ["TZ=ART3"], files: [("log", storm_day)], scene)
}

// Runs the command on a log of 2027-01-08, for a time on that day.
fn run_at(clock: Str, log: Str) -> CommandResult {
  var result: CommandResult? = none
  with_tool(() => { result = run_command("--at 2027-01-08T{clock}", input: log) })
  result else panic("the command wasn't run")
}

fn refusal(message: Str) -> CommandResult {
  CommandResult { exit_code: 2, stderr: "overdue: {message}\n" }
}

test "the exit code says whether anyone is overdue" with scenarios {
  with_tool(() => {
    during = run_command("log --at 2027-01-08T16:00")
    expect during.exit_code == 1
    expect during.stdout.starts_with("2027-01-08 16:00, weather fair: 1 overdue, 4 accounted for\n")
    expect during.stdout.ends_with("\nNot counted: 3 later entries\n")

    after = run_command("--at 2027-01-08T22:00", input: storm_day)
    expect after.exit_code == 0 and not after.stdout.contains("Not counted")
  })
}

test "without --at, the board is for the time on the local clock" with scenarios {
  with_tool(() => {
    today = time.date(Clock.now()).plus_days(1) else panic("it's the year 9999")
    _ = tasks.sleep(today.start_of_day() + 15h + 30s - Clock.now())
    log = """
      stage call after 0m "Call"
      {today}
      06:00 arrive Ana
      06:00 depart Ana as Summit every 6h
      """

    on_time = run_command("", input: log)
    expect on_time.exit_code == 0 and on_time.stdout.starts_with("{today} 12:00,")
    _ = tasks.sleep(1m)
    expect run_command("", input: log).exit_code == 1
  })
}

test "bad input prints no board" with scenarios {
  with_tool(() => {
    expect run_command("x") == refusal(`"x": no such file or folder`)
    expect run_command("log --at 16:00")
      == refusal("--at needs a date and a time, such as 2027-01-08T18:00")

    write_file("typo", concat([storm_day, "22:00 checkin Karla\n"]))
    expect run_command("typo") == refusal("line 21: no person or party is named Karla")

    write_file("latin1", [u8(0xF1)])
    expect run_command("latin1") == refusal("the log isn't UTF-8 text")
  })
}

// Changes one byte of the example, or cuts it off there.
test "a damaged log is shown or refused, and never panics" (position: u16, new_byte: u8?) {
  var input = copy storm_day
  index = Int(position) % input.size
  if new_byte is some(byte) { input[index] = byte } else { input.truncate(index) }

  now = logbook.parse_date_and_time("2027-01-08T16:00") else panic("it isn't a time")
  replayed = replay(input.utf8_lossy(), now) catch _ { return }
  expect board.render(replayed.expedition, now).starts_with("2027-01-08 16:00")
}

fn other_plan_on(line_number: Int, party: Str = "Summit") -> CommandResult {
  refusal(
    "line {line_number}: the log has a different plan for {party} in that minute: "
      + "correct whichever is wrong"
  )
}

test "a relay can't undo a correction" with scenarios {
  log = summit_day + """
    09:00 checkin Summit; plan Summit every 12h
    09:00 plan Summit every 2h
    10:00 relay Summit heard 09:00 via Hut; plan Summit every 12h
    """

  expect run_at("12:00", log) == other_plan_on(8)
}

test "a relay that repeats a plan leaves its dead zone" with scenarios {
  log = summit_day + """
    09:00 checkin Summit; plan Summit every 2h
    09:00 deadzone Summit 10:00 to 14:00
    09:30 relay Summit heard 09:00 via Hut; plan Summit every 2h
    """

  shown = run_at("12:00", log)
  expect shown.exit_code == 0
  expect shown.stdout == """
    2027-01-08 12:00, weather fair: 0 overdue, 3 accounted for

    Person  Where   Last contact  Promised                   Status
    Ana     Summit  09:00         11:00, dead zone to 14:00  accounted for
    Ben     Summit  09:00         11:00, dead zone to 14:00  accounted for
    Carla   Summit  09:00         11:00, dead zone to 14:00  accounted for

    Next
    14:00  listen  Ana, Ben, Carla  Contact is due

    Routes
    Summit  East ridge

    """
}

test "a relay that repeats a plan in other words still accounts for people" with scenarios {
  log = summit_day + """
    09:00 checkin Ana; plan Summit every 2h calls 15:00 18:00
    09:00 deadzone Summit 10:00 to 14:00
    10:30 relay Ben heard 09:00 via Hut; plan Summit every 120m calls 18:00 15:00
    """

  shown = run_at("12:00", log)
  expect shown.exit_code == 1
  expect shown.stdout == """
    2027-01-08 12:00, weather fair: 1 overdue, 2 accounted for

    Person  Where   Last contact   Promised                   Status
    Carla   Summit  06:00          10:00 (earlier plan)       OVERDUE 2h00m, stage 1 (call)
    Ana     Summit  09:00          11:00, dead zone to 14:00  accounted for
    Ben     Summit  09:00 via Hut  11:00, dead zone to 14:00  accounted for

    Do now
    call  Carla  Call

    Next
    14:00  listen  Ana, Ben  Contact is due
    16:00  search  Carla     Search

    Routes
    Summit  East ridge

    """
}

test "a relayed plan is refused if any part differs, however the first was given" with scenarios {
  given = each(
    "split Ana as Lake",
    "return Ana\n09:00 depart Ana as Lake",
    "split Ana as Lake every 1h\n09:00 plan Lake",
  )

  plan = `every 2h calls 15:00 back 20:00 "Moraine"`
  relay = "09:00 {given} {plan}\n09:00 relay Ana heard 09:00 via Hut; plan Lake"
  expect run_at("12:00", summit_day + "{relay} {plan.replace("15:00", "15:00 15:00")}").stderr == ""
  for (from, to) in [
    ("2h", "3h"),
    ("15:00", "15:00 16:00"),
    ("calls 15:00", ""),
    ("20:00", "21:00"),
    ("back 20:00", ""),
    ("Moraine", "Col"),
    (`"Moraine"`, ""),
  ] {
    expect run_at("12:00", summit_day + "{relay} {plan.replace(from, to)}")
      == other_plan_on(5 + relay.lines().size, "Lake")
  }
}

test "a route that a plan only kept isn't part of it" with scenarios {
  corrected = each("", "09:00 plan Summit every 1h \"East ridge\"")
  relay =
    "{corrected}\n09:00 plan Summit every 2h\n10:00 relay Ana heard 09:00 via Hut; plan Summit"
  expect run_at("12:00", summit_day + "{relay} every 2h").stderr == ""
  expect run_at("12:00", summit_day + "{relay} every 2h \"East ridge\"") == other_plan_on(8)
}

test "a plan by itself or after a check-in still corrects one from that minute" with scenarios {
  correction = each("plan", "checkin Summit; plan")
  log = summit_day + """
    09:00 relay Summit heard 09:00 via Hut; plan Summit every 12h
    09:00 {correction} Summit every 2h
    """

  shown = run_at("12:00", log)
  expect shown.stdout.count("11:00     OVERDUE 1h00m") == 3
}

test "a # in a name is refused, and doesn't lose the plan" with scenarios {
  via = each("Hut#2", "Hut #2")
  refused =
    run_at("12:00", summit_day + "09:00 relay Summit heard 08:30 via {via}; plan Summit every 1h")
  expect refused.exit_code == 2 and refused.stdout == ""
  expect refused.stderr.starts_with("overdue: line 6: ") and refused.stderr.contains("#")
}

test "a # can still start a line, be in quotes or be in a comment" with scenarios {
  log = summit_day + """
      #08:00 return Summit
    09:00 checkin Summit; plan Summit every 4h "Pitch #3" #all well, passing Hut#2
    """

  shown = run_at("12:00", log)
  expect shown.exit_code == 0
  expect shown.stdout == """
    2027-01-08 12:00, weather fair: 0 overdue, 3 accounted for

    Person  Where   Last contact  Promised  Status
    Ana     Summit  09:00         13:00     accounted for
    Ben     Summit  09:00         13:00     accounted for
    Carla   Summit  09:00         13:00     accounted for

    Next
    13:00  listen  Ana, Ben, Carla  Contact is due

    Routes
    Summit  Pitch #3

    """
}

test "silence escalates as usual for those who are hurt" with scenarios {
  log = ridge_day + """
    07:00 checkin Summit; hurt rescue Ben "Broken leg"
    07:45 checkin Ben
    08:00 hurt call Ana "Snow blind"
    08:00 done call Summit
    """

  shown = run_at("11:20", log)
  expect shown.exit_code == 1
  expect shown.stdout == """
    2027-01-08 11:20, weather fair: 2 hurt, 1 overdue, 1 accounted for

    Person  Where   Last contact  Promised  Status
    Ana     Summit  07:00         11:00     HURT, OVERDUE 20m, stage 1 (call)
    Ben     Summit  07:45         11:45     HURT, stage 3 (rescue)
    Carla   Summit  07:00         11:00     OVERDUE 20m
    Dev     camp    05:00         -         accounted for

    Reports
    08:00  hurt  Ana  Snow blind
    07:00  hurt  Ben  Broken leg

    Do now
    rescue  Ben  Rescue

    Next
    11:30  call    Ana, Carla  Call
    11:45  listen  Ben         Contact is due

    Routes
    Summit  East ridge

    """
}

test "a report stands, and the exit code is 1, after its action is taken" with scenarios {
  shown = run_at("09:00", ridge_day + "07:00 hurt call Ben \"Sprain\"\n07:00 done call Ben")
  expect shown.exit_code == 1 and not shown.stdout.contains("Do now")
}

test "a report needs a stage, people and a note" with scenarios {
  (rest, reason) = each(
    (`pray Ben "Fell"`, "no stage is named pray"),
    (`call Ben Summit "Fell"`, "no person is named Summit"),
    (`call Dev "Fell"`, "Dev wasn't in the field at that time"),
    ("call Ben", "expected a note, in quotes, but found the end of the line"),
    (`call Ben ""`, "a report needs a note"),
  )

  kind = each("missing", "hurt")
  expect run_at("09:00", ridge_day + "07:00 {kind} {rest}") == refusal("line 7: {reason}")
}

test "a party's check-in, dead zone and return don't clear someone who's missing" with scenarios {
  log = ridge_day + """
    06:10 deadzone Summit 09:30 to 18:00
    09:00 checkin Summit; missing search Carla "Lost below the moraine"
    09:00 done call Carla
    10:30 checkin Summit
    11:00 return Summit
    """

  shown = run_at("11:15", log)
  expect shown.exit_code == 1
  expect shown.stdout == """
    2027-01-08 11:15, weather fair: 1 missing, 0 overdue, 3 accounted for

    Person  Where   Last contact  Promised                   Status
    Carla   Summit  06:00         10:00, dead zone to 18:00  MISSING 2h15m, stage 2 (search)
    Ana     camp    11:00         -                          accounted for
    Ben     camp    11:00         -                          accounted for
    Dev     camp    05:00         -                          accounted for

    Reports
    09:00  missing  Carla  Lost below the moraine

    Do now
    search  Carla  Search

    Next
    21:00  rescue  Carla  Rescue

    Routes
    Summit  East ridge

    """
}

test "someone who's missing counts from their deadline if that's sooner" with scenarios {
  log = ridge_day + """
    09:00 checkin Ana Ben; plan Summit every 8h "Valley home"
    10:40 done call Carla
    11:00 missing call Carla "Not with the others"
    11:30 weather storm
    """

  shown = run_at("12:00", log)
  expect shown.exit_code == 1
  expect shown.stdout == """
    2027-01-08 12:00, weather storm: 1 missing, 0 overdue, 3 accounted for

    Person  Where   Last contact  Promised              Status
    Carla   Summit  06:00         10:00 (earlier plan)  MISSING 2h00m, stage 2 (search)
    Ana     Summit  09:00         17:00                 accounted for
    Ben     Summit  09:00         17:00                 accounted for
    Dev     camp    05:00         -                     accounted for

    Reports
    11:00  missing  Carla  Not with the others

    Do now
    search  Carla  Search

    Next
    15:00  rescue  Carla     Rescue
    17:00  listen  Ana, Ben  Contact is due

    Routes
    Summit  Valley home
    Carla   East ridge (when last heard)

    """
}

test "a missing report ends only for those who are heard by name in a later minute" with scenarios {
  log = ridge_day + """
    09:00 relay Ana heard 08:00 via Hut; missing call Ben Carla "Not at the col"
    09:10 relay Carla heard 08:00 via Boat
    09:20 relay Ben heard 08:01 via Boat
    09:30 relay Summit heard 09:15 via Hut
    """

  shown = run_at("10:00", log)
  expect shown.exit_code == 1
  expect shown.stdout == """
    2027-01-08 10:00, weather fair: 1 missing, 0 overdue, 3 accounted for

    Person  Where   Last contact    Promised  Status
    Carla   Summit  08:00 via Boat  12:00     MISSING 2h00m, stage 1 (call)
    Ana     Summit  09:15 via Hut   13:15     accounted for
    Ben     Summit  09:15 via Hut   13:15     accounted for
    Dev     camp    05:00           -         accounted for

    Reports
    08:00  missing  Carla  Not at the col

    Do now
    call  Carla  Call

    Next
    13:15  listen  Ana, Ben  Contact is due
    14:00  search  Carla     Search

    Routes
    Summit  East ridge

    """
}

test "several reports stand for one person, and outlast their party's return" with scenarios {
  log = ridge_day + """
    07:00 checkin Summit; hurt search Ben "Broken leg, left in the tent"
    07:10 done search Ben
    07:30 hurt rescue Carla "Seen to fall"
    08:00 hurt search Ben "Getting worse"
    09:00 return Summit
    09:00 missing call Carla "Not found below the fall"
    """

  shown = run_at("09:00", log)
  expect shown.exit_code == 1
  expect shown.stdout == """
    2027-01-08 09:00, weather fair: 1 missing, 1 hurt, 0 overdue, 2 accounted for

    Person  Where   Last contact  Promised  Status
    Carla   Summit  07:00         11:00     HURT, MISSING 0m, stage 3 (rescue)
    Ben     Summit  07:00         11:00     HURT, stage 2 (search)
    Ana     camp    09:00         -         accounted for
    Dev     camp    05:00         -         accounted for

    Reports
    07:30  hurt     Carla  Seen to fall
    09:00  missing  Carla  Not found below the fall
    07:00  hurt     Ben    Broken leg, left in the tent
    08:00  hurt     Ben    Getting worse

    Do now
    call    Carla  Call
    search  Ben    Search
    rescue  Carla  Rescue

    Next
    11:00  listen  Ben    Contact is due
    15:00  search  Carla  Search

    Routes
    Summit  East ridge

    """
}

test "a standdown, a check-in and a return each end reports of those they name" with scenarios {
  log = ridge_day + """
    07:00 checkin Summit; hurt rescue Ana Ben "Rockfall"
    07:30 missing search Ben Carla "Went for help"
    08:00 standdown Ana
    08:30 checkin Carla
    09:00 return Ben
    """

  shown = run_at("09:30", log)
  expect shown.exit_code == 0
  expect shown.stdout == """
    2027-01-08 09:30, weather fair: 0 overdue, 4 accounted for

    Person  Where   Last contact  Promised  Status
    Ana     Summit  07:00         11:00     accounted for
    Ben     camp    09:00         -         accounted for
    Carla   Summit  08:30         12:30     accounted for
    Dev     camp    05:00         -         accounted for

    Next
    11:00  listen  Ana    Contact is due
    12:30  listen  Carla  Contact is due

    Routes
    Summit  East ridge

    """
}

test "a relayed missing report is refused for someone who's been heard since" with scenarios {
  log = ridge_day + """
    08:30 checkin Summit
    09:00 relay Ana heard 08:00 via Hut; missing search Carla "Not at the col"
    """

  expect run_at("10:00", log) == refusal(
    "line 8: the log has Carla heard since then: correct that, or enter this report by itself"
  )
}

test "a standdown is refused for someone who's only missing" with scenarios {
  log = ridge_day + """
    08:00 missing search Carla "Not at the col"
    09:00 standdown Carla
    """

  expect run_at("10:00", log) == refusal("line 8: Carla has no hurt report standing")
}

const hourly_but_no_signal =
  "12:00 relay Summit heard 09:50 via Hut; plan Summit every 1h; deadzone Summit 10:00 to 14:00"

test "a relay of a plan and a dead zone raises no false alarm" with scenarios {
  shown = run_at("12:00", ridge_day + hourly_but_no_signal)
  expect shown.exit_code == 0
  expect shown.stdout == """
    2027-01-08 12:00, weather fair: 0 overdue, 4 accounted for

    Person  Where   Last contact   Promised                   Status
    Ana     Summit  09:50 via Hut  10:50, dead zone to 14:00  accounted for
    Ben     Summit  09:50 via Hut  10:50, dead zone to 14:00  accounted for
    Carla   Summit  09:50 via Hut  10:50, dead zone to 14:00  accounted for
    Dev     camp    05:00          -                          accounted for

    Next
    14:00  listen  Ana, Ben, Carla  Contact is due

    Routes
    Summit  East ridge

    """
}

test "their contact is missed once that dead zone has ended" with scenarios {
  shown = run_at("14:45", ridge_day + hourly_but_no_signal)
  expect shown.exit_code == 1
  expect shown.stdout == """
    2027-01-08 14:45, weather fair: 3 overdue, 1 accounted for

    Person  Where   Last contact   Promised                   Status
    Ana     Summit  09:50 via Hut  10:50, dead zone to 14:00  OVERDUE 45m, stage 1 (call)
    Ben     Summit  09:50 via Hut  10:50, dead zone to 14:00  OVERDUE 45m, stage 1 (call)
    Carla   Summit  09:50 via Hut  10:50, dead zone to 14:00  OVERDUE 45m, stage 1 (call)
    Dev     camp    05:00          -                          accounted for

    Do now
    call  Ana, Ben, Carla  Call

    Next
    20:00  search  Ana, Ben, Carla  Search

    Routes
    Summit  East ridge

    """
}

test "a dead zone can be for a party that an earlier change formed" with scenarios {
  entry = `09:00 checkin Summit; split Carla as Lake every 2h "Moraine"; `
    + `deadzone Lake 10:30 to 13:00; plan Summit every 6h "North face"`
  shown = run_at("12:30", ridge_day + entry)
  expect shown.exit_code == 0
  expect shown.stdout == """
    2027-01-08 12:30, weather fair: 0 overdue, 4 accounted for

    Person  Where   Last contact  Promised                   Status
    Ana     Summit  09:00         15:00                      accounted for
    Ben     Summit  09:00         15:00                      accounted for
    Carla   Lake    09:00         11:00, dead zone to 13:00  accounted for
    Dev     camp    05:00         -                          accounted for

    Next
    13:00  listen  Carla     Contact is due
    15:00  listen  Ana, Ben  Contact is due

    Routes
    Summit  North face
    Lake    Moraine

    """
}

test "one message can report someone hurt and someone missing" with scenarios {
  entry = `09:30 relay Ana Ben heard 09:00 via Hut; hurt rescue Ben "Broken leg; awake"; `
    + `missing search Carla "Lost in the fall"`
  shown = run_at("09:45", ridge_day + entry)
  expect shown.exit_code == 1
  expect shown.stdout == """
    2027-01-08 09:45, weather fair: 1 missing, 1 hurt, 0 overdue, 2 accounted for

    Person  Where   Last contact   Promised  Status
    Carla   Summit  06:00          10:00     MISSING 45m, stage 2 (search)
    Ben     Summit  09:00 via Hut  13:00     HURT, stage 3 (rescue)
    Ana     Summit  09:00 via Hut  13:00     accounted for
    Dev     camp    05:00          -         accounted for

    Reports
    09:00  missing  Carla  Lost in the fall
    09:00  hurt     Ben    Broken leg; awake

    Do now
    call    Carla  Call
    search  Carla  Search
    rescue  Ben    Rescue

    Next
    13:00  listen  Ana, Ben  Contact is due
    21:00  rescue  Carla     Rescue

    Routes
    Summit  East ridge

    """
}

test "changes that are out of order, left out or after another entry are refused" with scenarios {
  (entry, reason) = each(
    (
      "checkin Summit; deadzone Lake 10:30 to 13:00; split Carla as Lake every 2h",
      "no person or party is named Lake",
    ),
    (
      "checkin Summit; deadzone Summit 10:00 to 14:00; plan Summit every 1h",
      "the plan for Summit has to come first, or it would drop the dead zone before it",
    ),
    (
      "checkin Summit; plan Summit every 1h;",
      "expected plan, deadzone, split, join, missing or hurt, but found the end of the line",
    ),
    (
      "plan Summit every 1h; deadzone Summit 10:00 to 14:00",
      `expected the end of the line, but found ";"`,
    ),
  )

  expect run_at("10:00", ridge_day + "09:00 {entry}") == refusal("line 7: {reason}")
}

test "a relayed party name doesn't clear someone who joined in that minute" with scenarios {
  repeated = each("", "; join Dev to Summit")
  log = two_parties + """
    09:00 checkin Ana Ben; join Dev to Summit
    09:30 relay Summit heard 09:00 via Hut{repeated}
    """

  shown = run_at("12:00", log)
  expect shown.exit_code == 1
  expect shown.stdout == """
    2027-01-08 12:00, weather fair: 2 overdue, 2 accounted for

    Person  Where   Last contact  Promised              Status
    Carla   Lake    06:00         07:00                 OVERDUE 5h00m, stage 1 (call)
    Dev     Summit  06:00         07:00 (earlier plan)  OVERDUE 5h00m, stage 1 (call)
    Ana     Summit  09:00         13:00                 accounted for
    Ben     Summit  09:00         13:00                 accounted for

    Do now
    call  Carla, Dev  Call

    Next
    13:00  listen  Ana, Ben    Contact is due
    13:00  search  Carla, Dev  Search

    Routes
    Summit  East ridge
    Lake    Shore
    Dev     Shore (when last heard)

    """
}

test "nor does the name of a party that was formed in that minute" with scenarios {
  log = two_parties + """
    09:00 checkin Carla; split Carla Dev as Col every 8h "Pass"
    09:30 relay Col heard 09:00 via Hut
    """

  shown = run_at("12:00", log)
  expect shown.exit_code == 1
  expect shown.stdout == """
    2027-01-08 12:00, weather fair: 3 overdue, 1 accounted for

    Person  Where   Last contact  Promised              Status
    Dev     Col     06:00         07:00 (earlier plan)  OVERDUE 5h00m, stage 1 (call)
    Ana     Summit  06:00         10:00                 OVERDUE 2h00m, stage 1 (call)
    Ben     Summit  06:00         10:00                 OVERDUE 2h00m, stage 1 (call)
    Carla   Col     09:00         17:00                 accounted for

    Do now
    call  Ana, Ben, Dev  Call

    Next
    13:00  search  Dev       Search
    16:00  search  Ana, Ben  Search
    17:00  listen  Carla     Contact is due

    Routes
    Summit  East ridge
    Col     Pass
    Dev     Shore (when last heard)

    """
}

test "a relayed party name is for those who were in it before and after the moves" with scenarios {
  (moves, relayed, cleared) = each(
    ("join Dev to Summit", "Summit Lake heard 09:00", "Ana Ben Carla"),
    ("join Dev to Summit", "Summit Dev heard 09:00", "Ana Ben Dev"),
    ("join Dev to Summit", "Summit heard 09:01", "Ana Ben Dev"),
    ("join Dev to Summit\n09:00 join Dev to Lake", "Lake heard 09:00", "Carla Dev"),
    ("join Lake to Summit\n09:00 split Dev as Lake every 8h", "Lake Ana heard 09:00", "Ana"),
  )

  shown = run_at("09:30", two_parties + "09:00 {moves}\n09:30 relay {relayed} via Hut")
  rows = shown.stdout.lines().filter(row => row.contains("via Hut"))
  expect rows.map(row => row.cut(' ').0).sorted().join(" ") == cleared
}

test "a relayed split can't erase a plan or dead zone under its party's name" with scenarios {
  later = each(
    `10:30 plan Lake every 1h "Glacier"`,
    "10:30 deadzone Lake 16:00 to 23:00",
    "09:00 plan Lake every 1h",
  )

  log = two_parties + """
    09:00 checkin Summit Lake; join Lake to Summit; split Ben as Lake every 8h
    {later}
    11:00 relay Summit Lake heard 09:00 via Hut; join Lake to Summit; split Ben as Lake every 8h
    """

  // The join before the split is the first change that clashes.
  expect run_at("12:00", log) == other_party_on(10, "Ben", "Lake")
}

test "nor can it bring back a plan that was corrected" with scenarios {
  changes = "join Lake to Summit; split Ben as Lake every 12h"
  log = two_parties + """
    07:00 checkin Summit Lake; {changes}
    07:00 plan Lake every 2h
    07:30 relay Summit Lake heard 07:00 via Hut; {changes}
    """

  expect run_at("11:00", log) == other_party_on(10, "Ben", "Lake")
}

test "such a split is refused just if that dates from the minute heard or later" with scenarios {
  given = each("plan Lake every 2h", "deadzone Lake 16:00 to 23:00")
  split = "11:00 relay Ana heard 09:00 via Hut; join Lake to Summit; split Ben as Lake every 8h"
  expect run_at("12:00", two_parties + "08:59 {given}\n{split}").stderr == ""
  for clock in ["09:00", "09:01"] {
    expect run_at("12:00", two_parties + "{clock} {given}\n{split}") == refusal(
      "line 9: the log has a plan or dead zone for Lake from that minute or later, "
        + "which this split would erase: correct whichever is wrong"
    )
  }
}

fn other_party_on(line_number: Int, name: Str, party: Str) -> CommandResult {
  refusal(
    "line {line_number}: the log moves {name} in that minute and leaves them in {party}: "
      + "correct whichever is wrong"
  )
}

test "a relay can't undo a corrected move" with scenarios {
  log = two_parties + """
    07:00 checkin Lake; join Dev to Summit
    07:00 join Dev to Lake
    07:30 relay Lake heard 07:00 via Hut; join Dev to Summit
    """

  expect run_at("09:00", log) == other_party_on(10, "Dev", "Lake")
}

test "nor any move from its minute, whichever names the two give" with scenarios {
  (earlier, party) = each(
    ("join Carla to Summit", "Summit"),
    ("join Lake to Summit", "Summit"),
    ("join Lake to Lake", "Lake"),
    ("relay Ana heard 07:00 via Boat; split Lake as Col every 2h", "Col"),
  )

  who = each("Carla", party)
  undone = each("", "; join Pass to {party}")
  relay = "07:30 relay Ana heard 07:00 via Hut; split {who} as Pass every 8h{undone}"
  expect run_at("09:00", two_parties + "07:00 {earlier}\n{relay}")
    == other_party_on(9, "Carla", party)
}

test "a relay can repeat a move, and move someone else twice" with scenarios {
  twice = `join Carla to Summit; split Carla as Lake every 8h "Pass"`
  log = two_parties + """
    09:00 join Dev to Summit
    09:00 checkin Summit
    09:30 relay Carla heard 09:00 via Hut; {twice}
    09:40 relay Ana heard 09:00 via Boat; join Dev to Summit
    """

  shown = run_at("12:00", log)
  expect shown.exit_code == 0
  expect shown.stdout == """
    2027-01-08 12:00, weather fair: 0 overdue, 4 accounted for

    Person  Where   Last contact   Promised  Status
    Ana     Summit  09:00          13:00     accounted for
    Ben     Summit  09:00          13:00     accounted for
    Carla   Lake    09:00 via Hut  17:00     accounted for
    Dev     Summit  09:00          13:00     accounted for

    Next
    13:00  listen  Ana, Ben, Dev  Contact is due
    17:00  listen  Carla          Contact is due

    Routes
    Summit  East ridge
    Lake    Pass

    """
}

test "a check-in can correct a move, and a relay can follow a departure" with scenarios {
  entries = each(
    "07:00 join Dev to Summit\n07:00 checkin Ana; join Dev to Lake",
    "06:30 relay Ana heard 06:00 via Hut; join Dev to Summit",
  )

  expect run_at("09:00", two_parties + entries).stderr == ""
}

test "a relay can be from the minute that a party emptied or someone returned" with scenarios {
  log = two_parties + """
    09:00 checkin Summit Lake; join Lake to Summit
    09:30 relay Summit Lake heard 09:00 via Hut
    10:00 return Dev
    10:30 relay Ana Dev heard 10:00 via Hut
    """

  shown = run_at("12:00", log)
  expect shown.exit_code == 0
  expect shown.stdout == """
    2027-01-08 12:00, weather fair: 0 overdue, 4 accounted for

    Person  Where   Last contact   Promised  Status
    Ana     Summit  10:00 via Hut  14:00     accounted for
    Ben     Summit  09:00          13:00     accounted for
    Carla   Summit  09:00          13:00     accounted for
    Dev     camp    10:00          -         accounted for

    Next
    13:00  listen  Ben, Carla  Contact is due
    14:00  listen  Ana         Contact is due

    Routes
    Summit  East ridge

    """
}

test "a party that emptied in that minute accounts for nobody" with scenarios {
  emptied = each("09:00 join Lake to Summit", "09:00 return Lake")
  expect run_at("12:00", two_parties + "{emptied}\n09:30 relay Lake heard 09:00 via Hut")
    == run_at("12:00", two_parties + emptied)
}

test "such a name is refused in a change, a check-in or a later minute" with scenarios {
  (entry, reason) = each(
    ("relay Lake heard 09:00 via Hut; join Lake to Summit", "nobody was in Lake at that time"),
    (`relay Dev heard 09:00 via Hut; hurt call Dev "Cut"`, "Dev wasn't in the field at that time"),
    ("checkin Lake", "nobody was in Lake at that time"),
    ("checkin Dev", "Dev wasn't in the field at that time"),
  )

  expect run_at("12:00", two_parties + "09:00 return Lake\n09:00 {entry}")
    == refusal("line 9: {reason}")
  expect run_at("12:00", two_parties + "08:59 return Lake\n09:00 {entry}")
    == refusal("line 9: {reason}")
}

test "a blank route is no route" with scenarios {
  (given, relayed) = each((`" "`, ""), ("", `" "`), ("\"\t\"", "\"\u{A0}\""))
  log = two_parties + """
    07:00 checkin Summit; plan Summit every 1h {given}
    07:30 relay Summit heard 07:00 via Hut; plan Summit every 1h {relayed}
    """

  shown = run_at("12:00", log)
  expect shown.exit_code == 1
  expect shown.stdout == """
    2027-01-08 12:00, weather fair: 4 overdue, 0 accounted for

    Person  Where   Last contact  Promised  Status
    Carla   Lake    06:00         07:00     OVERDUE 5h00m, stage 1 (call)
    Dev     Lake    06:00         07:00     OVERDUE 5h00m, stage 1 (call)
    Ana     Summit  07:00         08:00     OVERDUE 4h00m, stage 1 (call)
    Ben     Summit  07:00         08:00     OVERDUE 4h00m, stage 1 (call)

    Do now
    call  Ana, Ben, Carla, Dev  Call

    Next
    13:00  search  Carla, Dev  Search
    14:00  search  Ana, Ben    Search

    Routes
    Summit  East ridge
    Lake    Shore

    """
}
