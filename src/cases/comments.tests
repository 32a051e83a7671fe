// What a # in the log does.
import server/scenarios
import ../helpers { summit_day }
import ../main { run_at }

test "a # in a name is refused, and doesn't lose the plan" with scenarios {
  via = each("Hut#2", "Hut #2")
  refused =
    run_at("12:00", summit_day + "09:00 relay Summit heard 08:30 via {via}; plan Summit every 1h")
  expect refused.exit_code == 2 and refused.stdout == ""
  expect refused.stderr.starts_with("overdue: line 6: ") and refused.stderr.contains("#")
}

test "a # can start a line, be in quotes or be in a comment" with scenarios {
  log = summit_day + """
      #08:00 return Summit
    09:00 checkin Summit; plan Summit every 4h "Pitch #3" #all well, passing Hut#2
    """

  shown = run_at("12:00", log)
  expect shown.exit_code == 0
  expect shown.stdout == """
    2027-01-08 12:00, weather fair: 0 overdue, 3 accounted for

    Person  Where   Last contact  Promised  Status
    Ana     Summit  09:00         13:00     accounted for
    Ben     Summit  09:00         13:00     accounted for
    Carla   Summit  09:00         13:00     accounted for

    Next
    13:00  listen  Ana, Ben, Carla  Contact is due

    Routes
    Summit  Pitch #3

    """
}
