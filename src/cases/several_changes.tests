// Messages that report more than one change.
import server/scenarios
import ../helpers { ridge_day }
import ../main { refusal, run_at }

const hourly_but_no_signal =
  "12:00 relay Summit heard 09:50 via Hut; plan Summit every 1h; deadzone Summit 10:00 to 14:00"

test "a relay of a plan and a dead zone raises no false alarm" with scenarios {
  shown = run_at("12:00", ridge_day + hourly_but_no_signal)
  expect shown.exit_code == 0
  expect shown.stdout == """
    2027-01-08 12:00, weather fair: 0 overdue, 4 accounted for

    Person  Where   Last contact   Promised                   Status
    Ana     Summit  09:50 via Hut  10:50, dead zone to 14:00  accounted for
    Ben     Summit  09:50 via Hut  10:50, dead zone to 14:00  accounted for
    Carla   Summit  09:50 via Hut  10:50, dead zone to 14:00  accounted for
    Dev     camp    05:00          -                          accounted for

    Next
    14:00  listen  Ana, Ben, Carla  Contact is due

    Routes
    Summit  East ridge

    """
}

test "a contact is missed once a relayed dead zone has ended" with scenarios {
  shown = run_at("14:45", ridge_day + hourly_but_no_signal)
  expect shown.exit_code == 1
  expect shown.stdout == """
    2027-01-08 14:45, weather fair: 3 overdue, 1 accounted for

    Person  Where   Last contact   Promised                   Status
    Ana     Summit  09:50 via Hut  10:50, dead zone to 14:00  OVERDUE 45m, stage 1 (call)
    Ben     Summit  09:50 via Hut  10:50, dead zone to 14:00  OVERDUE 45m, stage 1 (call)
    Carla   Summit  09:50 via Hut  10:50, dead zone to 14:00  OVERDUE 45m, stage 1 (call)
    Dev     camp    05:00          -                          accounted for

    Do now
    call  Ana, Ben, Carla  Call

    Next
    20:00  search  Ana, Ben, Carla  Search

    Routes
    Summit  East ridge

    """
}

test "a dead zone can be for a party that an earlier change formed" with scenarios {
  entry = `09:00 checkin Summit; split Carla as Lake every 2h "Moraine"; `
    + `deadzone Lake 10:30 to 13:00; plan Summit every 6h "North face"`
  shown = run_at("12:30", ridge_day + entry)
  expect shown.exit_code == 0
  expect shown.stdout == """
    2027-01-08 12:30, weather fair: 0 overdue, 4 accounted for

    Person  Where   Last contact  Promised                   Status
    Ana     Summit  09:00         15:00                      accounted for
    Ben     Summit  09:00         15:00                      accounted for
    Carla   Lake    09:00         11:00, dead zone to 13:00  accounted for
    Dev     camp    05:00         -                          accounted for

    Next
    13:00  listen  Carla     Contact is due
    15:00  listen  Ana, Ben  Contact is due

    Routes
    Summit  North face
    Lake    Moraine

    """
}

test "one message can report someone hurt and someone missing" with scenarios {
  entry = `09:30 relay Ana Ben heard 09:00 via Hut; hurt rescue Ben "Broken leg; awake"; `
    + `missing search Carla "Lost in the fall"`
  shown = run_at("09:45", ridge_day + entry)
  expect shown.exit_code == 1
  expect shown.stdout == """
    2027-01-08 09:45, weather fair: 1 missing, 1 hurt, 0 overdue, 2 accounted for

    Person  Where   Last contact   Promised  Status
    Carla   Summit  06:00          10:00     MISSING 45m, stage 2 (search)
    Ben     Summit  09:00 via Hut  13:00     HURT, stage 3 (rescue)
    Ana     Summit  09:00 via Hut  13:00     accounted for
    Dev     camp    05:00          -         accounted for

    Reports
    09:00  missing  Carla  Lost in the fall
    09:00  hurt     Ben    Broken leg; awake

    Do now
    call    Carla  Call
    search  Carla  Search
    rescue  Ben    Rescue

    Next
    13:00  listen  Ana, Ben  Contact is due
    21:00  rescue  Carla     Rescue

    Routes
    Summit  East ridge

    """
}

test "changes that are out of order, left out or after another entry are refused" with scenarios {
  (entry, reason) = each(
    (
      "checkin Summit; deadzone Lake 10:30 to 13:00; split Carla as Lake every 2h",
      "no person or party is named Lake",
    ),
    (
      "checkin Summit; deadzone Summit 10:00 to 14:00; plan Summit every 1h",
      "the plan for Summit has to come first, or it would drop the dead zone before it",
    ),
    (
      "checkin Summit; plan Summit every 1h;",
      "expected plan, deadzone, split, join, missing or hurt, but found the end of the line",
    ),
    (
      "plan Summit every 1h; deadzone Summit 10:00 to 14:00",
      `expected the end of the line, but found ";"`,
    ),
  )

  expect run_at("10:00", ridge_day + "09:00 {entry}") == refusal("line 7: {reason}")
}
