// A relay can repeat a move from the minute heard, but can't undo it.
import server/scenarios { CommandResult }
import ../helpers { two_parties }
import ../main { refusal, run_at }

fn other_party_on(line_number: Int, name: Str, party: Str) -> CommandResult {
  refusal(
    "line {line_number}: the log moves {name} in that minute and leaves them in {party}: "
      + "correct whichever is wrong"
  )
}

test "a relay can't undo a corrected move" with scenarios {
  log = two_parties + """
    07:00 checkin Lake; join Dev to Summit
    07:00 join Dev to Lake
    07:30 relay Lake heard 07:00 via Hut; join Dev to Summit
    """

  expect run_at("09:00", log) == other_party_on(10, "Dev", "Lake")
}

test "a relayed split can't undo any move from its minute, whichever names the two give"
    with scenarios {
  (earlier, party) = each(
    ("join Carla to Summit", "Summit"),
    ("join Lake to Summit", "Summit"),
    ("join Lake to Lake", "Lake"),
    ("relay Ana heard 07:00 via Boat; split Lake as Col every 2h", "Col"),
  )

  who = each("Carla", party)
  undone = each("", "; join Pass to {party}")
  relay = "07:30 relay Ana heard 07:00 via Hut; split {who} as Pass every 8h{undone}"
  expect run_at("09:00", two_parties + "07:00 {earlier}\n{relay}")
    == other_party_on(9, "Carla", party)
}

test "a relay of a join and a split is refused at the join, after a later plan or zone"
    with scenarios {
  later = each(
    `10:30 plan Lake every 1h "Glacier"`,
    "10:30 deadzone Lake 16:00 to 23:00",
    "09:00 plan Lake every 1h",
  )

  log = two_parties + """
    09:00 checkin Summit Lake; join Lake to Summit; split Ben as Lake every 8h
    {later}
    11:00 relay Summit Lake heard 09:00 via Hut; join Lake to Summit; split Ben as Lake every 8h
    """

  // The relay's split would erase the later line, but its join is the first change that clashes.
  expect run_at("12:00", log) == other_party_on(10, "Ben", "Lake")
}

test "a relay of a join and a split is refused at the join, after a corrected plan" with scenarios {
  changes = "join Lake to Summit; split Ben as Lake every 12h"
  log = two_parties + """
    07:00 checkin Summit Lake; {changes}
    07:00 plan Lake every 2h
    07:30 relay Summit Lake heard 07:00 via Hut; {changes}
    """

  expect run_at("11:00", log) == other_party_on(10, "Ben", "Lake")
}

test "a relay can repeat a move, and move someone else twice" with scenarios {
  twice = `join Carla to Summit; split Carla as Lake every 8h "Pass"`
  log = two_parties + """
    09:00 join Dev to Summit
    09:00 checkin Summit
    09:30 relay Carla heard 09:00 via Hut; {twice}
    09:40 relay Ana heard 09:00 via Boat; join Dev to Summit
    """

  shown = run_at("12:00", log)
  expect shown.exit_code == 0
  expect shown.stdout == """
    2027-01-08 12:00, weather fair: 0 overdue, 4 accounted for

    Person  Where   Last contact   Promised  Status
    Ana     Summit  09:00          13:00     accounted for
    Ben     Summit  09:00          13:00     accounted for
    Carla   Lake    09:00 via Hut  17:00     accounted for
    Dev     Summit  09:00          13:00     accounted for

    Next
    13:00  listen  Ana, Ben, Dev  Contact is due
    17:00  listen  Carla          Contact is due

    Routes
    Summit  East ridge
    Lake    Pass

    """
}

test "a check-in can correct a move, and a relay can follow a departure" with scenarios {
  entries = each(
    "07:00 join Dev to Summit\n07:00 checkin Ana; join Dev to Lake",
    "06:30 relay Ana heard 06:00 via Hut; join Dev to Summit",
  )

  expect run_at("09:00", two_parties + entries).stderr == ""
}

test "a relay can't move someone away and back if they were moved in that minute" with scenarios {
  log = two_parties + """
    09:00 join Dev to Summit
    09:30 relay Ana heard 09:00 via Hut; join Dev to Lake; join Dev to Summit
    """

  expect run_at("12:00", log) == other_party_on(9, "Dev", "Summit")
}
