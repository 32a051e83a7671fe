// A relay can repeat a plan that the log has, but can't replace or erase it.
import server/scenarios { CommandResult }
import ../helpers { summit_day, two_parties }
import ../main { refusal, run_at }

fn other_plan_on(line_number: Int, party: Str = "Summit") -> CommandResult {
  refusal(
    "line {line_number}: the log has a different plan for {party} in that minute: "
      + "correct whichever is wrong"
  )
}

test "a relay can't undo a corrected plan" with scenarios {
  log = summit_day + """
    09:00 checkin Summit; plan Summit every 12h
    09:00 plan Summit every 2h
    10:00 relay Summit heard 09:00 via Hut; plan Summit every 12h
    """

  expect run_at("12:00", log) == other_plan_on(8)
}

test "a relay that repeats a plan leaves its dead zone" with scenarios {
  log = summit_day + """
    09:00 checkin Summit; plan Summit every 2h
    09:00 deadzone Summit 10:00 to 14:00
    09:30 relay Summit heard 09:00 via Hut; plan Summit every 2h
    """

  shown = run_at("12:00", log)
  expect shown.exit_code == 0
  expect shown.stdout == """
    2027-01-08 12:00, weather fair: 0 overdue, 3 accounted for

    Person  Where   Last contact  Promised                   Status
    Ana     Summit  09:00         11:00, dead zone to 14:00  accounted for
    Ben     Summit  09:00         11:00, dead zone to 14:00  accounted for
    Carla   Summit  09:00         11:00, dead zone to 14:00  accounted for

    Next
    14:00  listen  Ana, Ben, Carla  Contact is due

    Routes
    Summit  East ridge

    """
}

test "a relay that repeats a plan in other words still accounts for people" with scenarios {
  log = summit_day + """
    09:00 checkin Ana; plan Summit every 2h calls 15:00 18:00
    09:00 deadzone Summit 10:00 to 14:00
    10:30 relay Ben heard 09:00 via Hut; plan Summit every 120m calls 18:00 15:00
    """

  shown = run_at("12:00", log)
  expect shown.exit_code == 1
  expect shown.stdout == """
    2027-01-08 12:00, weather fair: 1 overdue, 2 accounted for

    Person  Where   Last contact   Promised                   Status
    Carla   Summit  06:00          10:00 (earlier plan)       OVERDUE 2h00m, stage 1 (call)
    Ana     Summit  09:00          11:00, dead zone to 14:00  accounted for
    Ben     Summit  09:00 via Hut  11:00, dead zone to 14:00  accounted for

    Do now
    call  Carla  Call

    Next
    14:00  listen  Ana, Ben  Contact is due
    16:00  search  Carla     Search

    Routes
    Summit  East ridge

    """
}

test "a relayed plan is refused if any part differs, however the first was given" with scenarios {
  given = each(
    "split Ana as Lake",
    "return Ana\n09:00 depart Ana as Lake",
    "split Ana as Lake every 1h\n09:00 plan Lake",
  )

  plan = `every 2h calls 15:00 back 20:00 "Moraine"`
  relay = "09:00 {given} {plan}\n09:00 relay Ana heard 09:00 via Hut; plan Lake"
  (from, to, is_same) = each(
    ("15:00", "15:00 15:00", true),
    ("2h", "3h", false),
    ("15:00", "15:00 16:00", false),
    ("calls 15:00", "", false),
    ("20:00", "21:00", false),
    ("back 20:00", "", false),
    ("Moraine", "Col", false),
    (`"Moraine"`, "", false),
  )

  shown = run_at("12:00", summit_day + "{relay} {plan.replace(from, to)}")
  if is_same {
    expect shown.stderr == ""
  } else {
    expect shown == other_plan_on(5 + relay.lines().size, "Lake")
  }
}

test "a relayed plan is compared without a route that the first only kept" with scenarios {
  corrected = each("", "09:00 plan Summit every 1h \"East ridge\"")
  relay =
    "{corrected}\n09:00 plan Summit every 2h\n10:00 relay Ana heard 09:00 via Hut; plan Summit"
  route = each("", ` "East ridge"`)
  shown = run_at("12:00", summit_day + "{relay} every 2h{route}")
  if route == "" { expect shown.stderr == "" } else { expect shown == other_plan_on(8) }
}

test "a plan by itself or after a check-in corrects one from that minute" with scenarios {
  correction = each("plan", "checkin Summit; plan")
  log = summit_day + """
    09:00 relay Summit heard 09:00 via Hut; plan Summit every 12h
    09:00 {correction} Summit every 2h
    """

  shown = run_at("12:00", log)
  expect shown.stdout.count("11:00     OVERDUE 1h00m") == 3
}

test "a relayed split can't erase a plan or dead zone from the minute heard or later"
    with scenarios {
  given = each("plan Lake every 2h", "deadzone Lake 16:00 to 23:00")
  split = "11:00 relay Ana heard 09:00 via Hut; join Lake to Summit; split Ben as Lake every 8h"
  clock = each("08:59", "09:00", "09:01")
  shown = run_at("12:00", two_parties + "{clock} {given}\n{split}")
  if clock == "08:59" {
    expect shown.stderr == ""
  } else {
    expect shown == refusal(
      "line 9: the log has a plan or dead zone for Lake from that minute or later, "
        + "which this split would erase: correct whichever is wrong"
    )
  }
}
