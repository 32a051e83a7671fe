// Whom a relay's names account for, if people moved or returned in the minute heard.
import server/scenarios { run_command }
import ../helpers { two_parties }
import ../main { refusal, run_at, with_tool }

test "a relayed party name doesn't clear someone who joined in that minute" with scenarios {
  repeated = each("", "; join Dev to Summit")
  log = two_parties + """
    09:00 checkin Ana Ben; join Dev to Summit
    09:30 relay Summit heard 09:00 via Hut{repeated}
    """

  shown = run_at("12:00", log)
  expect shown.exit_code == 1
  expect shown.stdout == """
    2027-01-08 12:00, weather fair: 2 overdue, 2 accounted for

    Person  Where   Last contact  Promised              Status
    Carla   Lake    06:00         07:00                 OVERDUE 5h00m, stage 1 (call)
    Dev     Summit  06:00         07:00 (earlier plan)  OVERDUE 5h00m, stage 1 (call)
    Ana     Summit  09:00         13:00                 accounted for
    Ben     Summit  09:00         13:00                 accounted for

    Do now
    call  Carla, Dev  Call

    Next
    13:00  listen  Ana, Ben    Contact is due
    13:00  search  Carla, Dev  Search

    Routes
    Summit  East ridge
    Lake    Shore
    Dev     Shore (when last heard)

    """
}

test "a relayed party name clears nobody if the party was formed in that minute" with scenarios {
  log = two_parties + """
    09:00 checkin Carla; split Carla Dev as Col every 8h "Pass"
    09:30 relay Col heard 09:00 via Hut
    """

  shown = run_at("12:00", log)
  expect shown.exit_code == 1
  expect shown.stdout == """
    2027-01-08 12:00, weather fair: 3 overdue, 1 accounted for

    Person  Where   Last contact  Promised              Status
    Dev     Col     06:00         07:00 (earlier plan)  OVERDUE 5h00m, stage 1 (call)
    Ana     Summit  06:00         10:00                 OVERDUE 2h00m, stage 1 (call)
    Ben     Summit  06:00         10:00                 OVERDUE 2h00m, stage 1 (call)
    Carla   Col     09:00         17:00                 accounted for

    Do now
    call  Ana, Ben, Dev  Call

    Next
    13:00  search  Dev       Search
    16:00  search  Ana, Ben  Search
    17:00  listen  Carla     Contact is due

    Routes
    Summit  East ridge
    Col     Pass
    Dev     Shore (when last heard)

    """
}

test "a relayed party name is for those who were in it before and after the moves" with scenarios {
  (moves, relayed, cleared) = each(
    ("join Dev to Summit", "Summit Lake heard 09:00", "Ana Ben Carla"),
    ("join Dev to Summit", "Summit Dev heard 09:00", "Ana Ben Dev"),
    ("join Dev to Summit", "Summit heard 09:01", "Ana Ben Dev"),
    ("join Dev to Summit\n09:00 join Dev to Lake", "Lake heard 09:00", "Carla Dev"),
    ("join Lake to Summit\n09:00 split Dev as Lake every 8h", "Lake Ana heard 09:00", "Ana"),
  )

  shown = run_at("09:30", two_parties + "09:00 {moves}\n09:30 relay {relayed} via Hut")
  rows = shown.stdout.lines().filter(row => row.contains("via Hut"))
  expect rows.map(row => row.cut(' ').0).sorted().join(" ") == cleared
}

test "a relay can be from the minute that a party emptied or someone returned" with scenarios {
  log = two_parties + """
    09:00 checkin Summit Lake; join Lake to Summit
    09:30 relay Summit Lake heard 09:00 via Hut
    10:00 return Dev
    10:30 relay Ana Dev heard 10:00 via Hut
    """

  shown = run_at("12:00", log)
  expect shown.exit_code == 0
  expect shown.stdout == """
    2027-01-08 12:00, weather fair: 0 overdue, 4 accounted for

    Person  Where   Last contact   Promised  Status
    Ana     Summit  10:00 via Hut  14:00     accounted for
    Ben     Summit  09:00          13:00     accounted for
    Carla   Summit  09:00          13:00     accounted for
    Dev     camp    10:00          -         accounted for

    Next
    13:00  listen  Ben, Carla  Contact is due
    14:00  listen  Ana         Contact is due

    Routes
    Summit  East ridge

    """
}

test "a party that emptied in that minute accounts for nobody" with scenarios {
  emptied = each("09:00 join Lake to Summit", "09:00 return Lake")
  relay = "\n09:30 relay Lake heard 09:00 via Hut"
  with_tool(() => {
    expect run_command("--at 2027-01-08T12:00", input: two_parties + emptied + relay)
      == run_command("--at 2027-01-08T12:00", input: two_parties + emptied)
  })
}

test "a name that has returned is refused in a change, a check-in or a later minute"
    with scenarios {
  (entry, reason) = each(
    ("relay Lake heard 09:00 via Hut; join Lake to Summit", "nobody was in Lake at that time"),
    (`relay Dev heard 09:00 via Hut; hurt call Dev "Cut"`, "Dev wasn't in the field at that time"),
    ("checkin Lake", "nobody was in Lake at that time"),
    ("checkin Dev", "Dev wasn't in the field at that time"),
  )

  returned = each("09:00", "08:59")
  expect run_at("12:00", two_parties + "{returned} return Lake\n09:00 {entry}")
    == refusal("line 9: {reason}")
}

test "a relayed name doesn't clear someone who was in two parties of that name" with scenarios {
  log = two_parties + """
    09:00 checkin Summit; join Lake to Summit; split Dev as Lake every 8h "Pass"
    09:30 relay Lake heard 09:00 via Hut
    """

  shown = run_at("12:00", log)
  expect shown.exit_code == 1
  expect shown.stdout == """
    2027-01-08 12:00, weather fair: 2 overdue, 2 accounted for

    Person  Where   Last contact  Promised              Status
    Carla   Summit  06:00         07:00 (earlier plan)  OVERDUE 5h00m, stage 1 (call)
    Dev     Lake    06:00         07:00 (earlier plan)  OVERDUE 5h00m, stage 1 (call)
    Ana     Summit  09:00         13:00                 accounted for
    Ben     Summit  09:00         13:00                 accounted for

    Do now
    call  Carla, Dev  Call

    Next
    13:00  listen  Ana, Ben    Contact is due
    13:00  search  Carla, Dev  Search

    Routes
    Summit  East ridge
    Lake    Pass
    Carla   Shore (when last heard)
    Dev     Shore (when last heard)

    """
}
