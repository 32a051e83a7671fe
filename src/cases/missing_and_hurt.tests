// Reports that people are missing or hurt, and how they end.
import server/scenarios
import ../helpers { ridge_day }
import ../main { refusal, run_at }

test "silence escalates as usual for those who are hurt" with scenarios {
  log = ridge_day + """
    07:00 checkin Summit; hurt rescue Ben "Broken leg"
    07:45 checkin Ben
    08:00 hurt call Ana "Snow blind"
    08:00 done call Summit
    """

  shown = run_at("11:20", log)
  expect shown.exit_code == 1
  expect shown.stdout == """
    2027-01-08 11:20, weather fair: 2 hurt, 1 overdue, 1 accounted for

    Person  Where   Last contact  Promised  Status
    Ana     Summit  07:00         11:00     HURT, OVERDUE 20m, stage 1 (call)
    Ben     Summit  07:45         11:45     HURT, stage 3 (rescue)
    Carla   Summit  07:00         11:00     OVERDUE 20m
    Dev     camp    05:00         -         accounted for

    Reports
    08:00  hurt  Ana  Snow blind
    07:00  hurt  Ben  Broken leg

    Do now
    rescue  Ben  Rescue

    Next
    11:30  call    Ana, Carla  Call
    11:45  listen  Ben         Contact is due

    Routes
    Summit  East ridge

    """
}

test "a report stands, and the exit code is 1, after its action is taken" with scenarios {
  shown = run_at("09:00", ridge_day + "07:00 hurt call Ben \"Sprain\"\n07:00 done call Ben")
  expect shown.exit_code == 1 and not shown.stdout.contains("Do now")
}

test "a report needs a stage, people and a note" with scenarios {
  (rest, reason) = each(
    (`pray Ben "Fell"`, "no stage is named pray"),
    (`call Ben Summit "Fell"`, "no person is named Summit"),
    (`call Dev "Fell"`, "Dev wasn't in the field at that time"),
    ("call Ben", "expected a note, in quotes, but found the end of the line"),
    (`call Ben ""`, "a report needs a note"),
  )

  kind = each("missing", "hurt")
  expect run_at("09:00", ridge_day + "07:00 {kind} {rest}") == refusal("line 7: {reason}")
}

test "a party's check-in, dead zone and return don't clear someone who's missing" with scenarios {
  log = ridge_day + """
    06:10 deadzone Summit 09:30 to 18:00
    09:00 checkin Summit; missing search Carla "Lost below the moraine"
    09:00 done call Carla
    10:30 checkin Summit
    11:00 return Summit
    """

  shown = run_at("11:15", log)
  expect shown.exit_code == 1
  expect shown.stdout == """
    2027-01-08 11:15, weather fair: 1 missing, 0 overdue, 3 accounted for

    Person  Where   Last contact  Promised                   Status
    Carla   Summit  06:00         10:00, dead zone to 18:00  MISSING 2h15m, stage 2 (search)
    Ana     camp    11:00         -                          accounted for
    Ben     camp    11:00         -                          accounted for
    Dev     camp    05:00         -                          accounted for

    Reports
    09:00  missing  Carla  Lost below the moraine

    Do now
    search  Carla  Search

    Next
    21:00  rescue  Carla  Rescue

    Routes
    Summit  East ridge

    """
}

test "someone who's missing counts from their deadline if that's sooner" with scenarios {
  log = ridge_day + """
    09:00 checkin Ana Ben; plan Summit every 8h "Valley home"
    10:40 done call Carla
    11:00 missing call Carla "Not with the others"
    11:30 weather storm
    """

  shown = run_at("12:00", log)
  expect shown.exit_code == 1
  expect shown.stdout == """
    2027-01-08 12:00, weather storm: 1 missing, 0 overdue, 3 accounted for

    Person  Where   Last contact  Promised              Status
    Carla   Summit  06:00         10:00 (earlier plan)  MISSING 2h00m, stage 2 (search)
    Ana     Summit  09:00         17:00                 accounted for
    Ben     Summit  09:00         17:00                 accounted for
    Dev     camp    05:00         -                     accounted for

    Reports
    11:00  missing  Carla  Not with the others

    Do now
    search  Carla  Search

    Next
    15:00  rescue  Carla     Rescue
    17:00  listen  Ana, Ben  Contact is due

    Routes
    Summit  Valley home
    Carla   East ridge (when last heard)

    """
}

test "a missing report ends only for those who are heard by name in a later minute" with scenarios {
  log = ridge_day + """
    09:00 relay Ana heard 08:00 via Hut; missing call Ben Carla "Not at the col"
    09:10 relay Carla heard 08:00 via Boat
    09:20 relay Ben heard 08:01 via Boat
    09:30 relay Summit heard 09:15 via Hut
    """

  shown = run_at("10:00", log)
  expect shown.exit_code == 1
  expect shown.stdout == """
    2027-01-08 10:00, weather fair: 1 missing, 0 overdue, 3 accounted for

    Person  Where   Last contact    Promised  Status
    Carla   Summit  08:00 via Boat  12:00     MISSING 2h00m, stage 1 (call)
    Ana     Summit  09:15 via Hut   13:15     accounted for
    Ben     Summit  09:15 via Hut   13:15     accounted for
    Dev     camp    05:00           -         accounted for

    Reports
    08:00  missing  Carla  Not at the col

    Do now
    call  Carla  Call

    Next
    13:15  listen  Ana, Ben  Contact is due
    14:00  search  Carla     Search

    Routes
    Summit  East ridge

    """
}

test "several reports stand for one person, and outlast their party's return" with scenarios {
  log = ridge_day + """
    07:00 checkin Summit; hurt search Ben "Broken leg, left in the tent"
    07:10 done search Ben
    07:30 hurt rescue Carla "Seen to fall"
    08:00 hurt search Ben "Getting worse"
    09:00 return Summit
    09:00 missing call Carla "Not found below the fall"
    """

  shown = run_at("09:00", log)
  expect shown.exit_code == 1
  expect shown.stdout == """
    2027-01-08 09:00, weather fair: 1 missing, 1 hurt, 0 overdue, 2 accounted for

    Person  Where   Last contact  Promised  Status
    Carla   Summit  07:00         11:00     HURT, MISSING 0m, stage 3 (rescue)
    Ben     Summit  07:00         11:00     HURT, stage 2 (search)
    Ana     camp    09:00         -         accounted for
    Dev     camp    05:00         -         accounted for

    Reports
    07:30  hurt     Carla  Seen to fall
    09:00  missing  Carla  Not found below the fall
    07:00  hurt     Ben    Broken leg, left in the tent
    08:00  hurt     Ben    Getting worse

    Do now
    call    Carla  Call
    search  Ben    Search
    rescue  Carla  Rescue

    Next
    11:00  listen  Ben    Contact is due
    15:00  search  Carla  Search

    Routes
    Summit  East ridge

    """
}

test "a standdown, a check-in and a return each end reports of those they name" with scenarios {
  log = ridge_day + """
    07:00 checkin Summit; hurt rescue Ana Ben "Rockfall"
    07:30 missing search Ben Carla "Went for help"
    08:00 standdown Ana
    08:30 checkin Carla
    09:00 return Ben
    """

  shown = run_at("09:30", log)
  expect shown.exit_code == 0
  expect shown.stdout == """
    2027-01-08 09:30, weather fair: 0 overdue, 4 accounted for

    Person  Where   Last contact  Promised  Status
    Ana     Summit  07:00         11:00     accounted for
    Ben     camp    09:00         -         accounted for
    Carla   Summit  08:30         12:30     accounted for
    Dev     camp    05:00         -         accounted for

    Next
    11:00  listen  Ana    Contact is due
    12:30  listen  Carla  Contact is due

    Routes
    Summit  East ridge

    """
}

test "a relayed missing report is refused for someone who's been heard since" with scenarios {
  log = ridge_day + """
    08:30 checkin Summit
    09:00 relay Ana heard 08:00 via Hut; missing search Carla "Not at the col"
    """

  expect run_at("10:00", log) == refusal(
    "line 8: the log has Carla heard since then: correct that, or enter this report by itself"
  )
}

test "a standdown is refused for someone who's only missing" with scenarios {
  log = ridge_day + """
    08:00 missing search Carla "Not at the col"
    09:00 standdown Carla
    """

  expect run_at("10:00", log) == refusal("line 8: Carla has no hurt report standing")
}

test "people can be named missing, hurt and standdown, and a party Camp" with scenarios {
  log = """
    stage call after 30m "Call"
    stage search after 6h poor 3h storm 2h "Search"
    2027-01-08
    05:00 arrive missing hurt standdown
    06:00 depart missing hurt as Camp every 4h
    07:00 checkin hurt
    """

  shown = run_at("10:15", log)
  expect shown.exit_code == 1
  expect shown.stdout == """
    2027-01-08 10:15, weather fair: 1 overdue, 2 accounted for

    Person     Where       Last contact  Promised  Status
    missing    party Camp  06:00         10:00     OVERDUE 15m
    hurt       party Camp  07:00         11:00     accounted for
    standdown  camp        05:00         -         accounted for

    Next
    10:30  call    missing  Call
    11:00  listen  hurt     Contact is due

    """
}
