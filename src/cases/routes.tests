// Which route the board gives.
import server/scenarios
import ../helpers { two_parties }
import ../main { run_at }

test "a blank route is no route" with scenarios {
  (given, relayed) = each((`" "`, ""), ("", `" "`), ("\"\t\"", "\"\u{A0}\""))
  log = two_parties + """
    07:00 checkin Summit; plan Summit every 1h {given}
    07:30 relay Summit heard 07:00 via Hut; plan Summit every 1h {relayed}
    """

  shown = run_at("12:00", log)
  expect shown.exit_code == 1
  expect shown.stdout == """
    2027-01-08 12:00, weather fair: 4 overdue, 0 accounted for

    Person  Where   Last contact  Promised  Status
    Carla   Lake    06:00         07:00     OVERDUE 5h00m, stage 1 (call)
    Dev     Lake    06:00         07:00     OVERDUE 5h00m, stage 1 (call)
    Ana     Summit  07:00         08:00     OVERDUE 4h00m, stage 1 (call)
    Ben     Summit  07:00         08:00     OVERDUE 4h00m, stage 1 (call)

    Do now
    call  Ana, Ben, Carla, Dev  Call

    Next
    13:00  search  Carla, Dev  Search
    14:00  search  Ana, Ben    Search

    Routes
    Summit  East ridge
    Lake    Shore

    """
}
