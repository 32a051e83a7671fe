// When a contact is due, and which stage it reaches once it's missed.
import server/scenarios { run_command, write_file }
import ../main { run_at, with_tool }

test "a call may be early by just the allowance, and the return may not" with scenarios {
  log = """
    stage call after 30m "Call"
    stage search after 6h poor 3h storm 2h "Search"
    early 15m
    2027-01-08
    05:00 arrive Ana Ben Carla
    06:00 depart Ana Ben Carla as Summit every 12h calls 09:00 back 15:00 "East ridge"
    08:44 checkin Ana
    08:45 checkin Ben Carla
    14:50 checkin Carla
    16:00 return Summit
    """

  with_tool(() => {
    write_file("log.txt", log)
    shown = run_command("log.txt --at 2027-01-08T15:30")
    expect shown.exit_code == 1
    expect shown.stdout == """
      2027-01-08 15:30, weather fair: 3 overdue, 0 accounted for

      Person  Where   Last contact  Promised  Status
      Ana     Summit  08:44         09:00     OVERDUE 6h30m, stage 2 (search)
      Ben     Summit  08:45         15:00     OVERDUE 30m, stage 1 (call)
      Carla   Summit  14:50         15:00     OVERDUE 30m, stage 1 (call)

      Do now
      call    Ana, Ben, Carla  Call
      search  Ana              Search

      Next
      21:00  search  Ben, Carla  Search

      Routes
      Summit  East ridge

      Not counted: 1 later entry

      """
  })
}

test "poor weather that has passed brings a stage on only if its wait was up" with scenarios {
  log = """
    stage call after 30m "Call"
    stage search after 6h poor 3h storm 2h "Search"
    2027-01-08
    05:00 arrive Ana Ben
    06:00 depart Ana as Summit every 2h
    06:00 depart Ben as Lake every 3h
    10:00 weather poor
    11:30 weather fair
    """

  shown = run_at("12:30", log)
  expect shown.exit_code == 1
  expect shown.stdout == """
    2027-01-08 12:30, weather fair: 2 overdue, 0 accounted for

    Person  Where   Last contact  Promised  Status
    Ana     Summit  06:00         08:00     OVERDUE 4h30m, stage 2 (search)
    Ben     Lake    06:00         09:00     OVERDUE 3h30m, stage 1 (call)

    Do now
    call    Ana, Ben  Call
    search  Ana       Search

    Next
    15:00  search  Ben  Search

    """
}

test "a relay and a dead zone run past midnight, and other days are dated" with scenarios {
  log = """
    stage call after 30m "Call"
    stage search after 6h poor 3h storm 2h "Search"
    2027-01-08
    20:00 arrive Ana Ben
    21:00 depart Ana as Summit every 2h "East ridge"
    21:00 depart Ben as Lake every 2h
    21:00 deadzone Lake 22:00 to 2027-01-09T06:00
    2027-01-09
    00:10 relay Summit heard 2027-01-08T22:30 via Hut
    """

  with_tool(() => {
    shown = run_command("--at 2027-01-09T01:00", input: log)
    expect shown.exit_code == 1
    expect shown.stdout == """
      2027-01-09 01:00, weather fair: 1 overdue, 1 accounted for

      Person  Where   Last contact              Promised                              Status
      Ana     Summit  2027-01-08 22:30 via Hut  00:30                                 OVERDUE 30m, stage 1 (call)
      Ben     Lake    2027-01-08 21:00          2027-01-08 23:00, dead zone to 06:00  accounted for

      Do now
      call  Ana  Call

      Next
      06:00  listen  Ben  Contact is due
      06:30  search  Ana  Search

      Routes
      Summit  East ridge

      """
  })
}
