import ./helpers { storm_day, summit_day }
import ./logbook { parse_date_and_time }
import ./replay { replay }

fn board_of(log: Str, at: Str) -> Text {
  now = parse_date_and_time(at) else panic("it isn't a time")
  render(replay(log, now).expedition, now)
}

fn board(at: Str) -> Text { board_of(storm_day.utf8_lossy(), "2027-01-08T{at}") }

test "the board shows who is overdue, what to do and what comes next" {
  expect board("16:00") == """
    2027-01-08 16:00, weather fair: 1 overdue, 4 accounted for

    Person  Where   Last contact       Promised  Status
    Carla   Lake    08:50              12:50     OVERDUE 3h10m, stage 3 (search)
    Ana     Summit  13:40 via Refugio  21:40     accounted for
    Ben     Summit  13:40 via Refugio  21:40     accounted for
    Dev     Lake    12:45              16:45     accounted for
    Eli     camp    05:00              -         accounted for

    Do now
    ask     Carla  Ask the refugio and other parties
    search  Carla  Send the search team

    Next
    16:45             listen  Dev       Contact is due
    21:40             listen  Ana, Ben  Contact is due
    2027-01-09 00:50  rescue  Carla     Call out the rescue commission

    Routes
    Summit  East ridge
    Lake    Down to the lake by the moraine

    """
}

test "the board shows a dead zone, and a missed contact that has reached no stage" {
  text = board("13:00")
  expect text.contains("Ana     Summit  08:50         12:00, dead zone to 14:00  accounted for\n")
  expect text.contains("  OVERDUE 10m\n") and not text.contains("Do now")
}

test "with everyone at camp there's nothing to do" {
  expect board("23:00").ends_with("Eli     camp   05:00         -         accounted for\n")
}

const replanned = """
  stage call after 0m "Call \u{1B}[2J"
  2027-01-08
  06:00 arrive Ana
  06:00 depart Ana as Summit every 2h
  07:00 plan Summit every 9h
  """

test "the board says when someone is held to an earlier plan" {
  expect board_of(replanned, "2027-01-08T07:00").contains("08:00 (earlier plan)")
}

test "text from the log can't control the terminal" {
  expect board_of(replanned, "2027-01-08T09:00").contains("Call \u{FFFD}[2J")
}

test "a party called camp isn't shown as base camp" {
  log = replanned.replace("Summit", "camp")
  expect board_of(log, "2027-01-08T07:00").contains("\nAna     party camp  06:00")
}

test "the board shows the route that an overdue person was on when last heard" {
  log = summit_day + `09:00 checkin Ana Ben; plan Summit every 8h "Valley home"`
  expect board_of(log, "2027-01-08T17:00") == """
    2027-01-08 17:00, weather fair: 1 overdue, 2 accounted for

    Person  Where   Last contact  Promised              Status
    Carla   Summit  06:00         10:00 (earlier plan)  OVERDUE 7h00m, stage 2 (search)
    Ana     Summit  09:00         17:00                 accounted for
    Ben     Summit  09:00         17:00                 accounted for

    Do now
    call    Carla  Call
    search  Carla  Search

    Next
    17:00  listen  Ana, Ben  Contact is due

    Routes
    Summit  Valley home
    Carla   East ridge (when last heard)

    """
}

test "routes when last heard are in the table's order, and outlast the party and its name" {
  log = summit_day + """
    07:00 checkin Ana Ben; split Ana Ben as Lake every 4h "Moraine"
    08:00 checkin Ana; plan Lake every 4h
    08:30 join Carla to Lake
    09:00 checkin Ben; split Ben as Summit every 8h "West face"
    09:30 plan Lake every 4h "Valley home"
    """

  expect board_of(log, "2027-01-08T12:30") == """
    2027-01-08 12:30, weather fair: 2 overdue, 1 accounted for

    Person  Where   Last contact  Promised              Status
    Carla   Lake    06:00         10:00 (earlier plan)  OVERDUE 2h30m, stage 1 (call)
    Ana     Lake    08:00         12:00 (earlier plan)  OVERDUE 30m, stage 1 (call)
    Ben     Summit  09:00         17:00                 accounted for

    Do now
    call  Ana, Carla  Call

    Next
    16:00  search  Carla  Search
    17:00  listen  Ben    Contact is due
    18:00  search  Ana    Search

    Routes
    Lake    Valley home
    Summit  West face
    Carla   East ridge (when last heard)
    Ana     Moraine (when last heard)

    """
}

// Everyone who's out is overdue by the evening.
fn evening_routes(entries: Str) -> Text {
  board_of(summit_day + entries, "2027-01-08T23:00").cut_text("\nRoutes\n").1 else ""
}

test "an earlier route is shown even if the present party has none" {
  expect evening_routes("07:00 split Summit as Col every 4h\n08:00 checkin Ana Ben")
    == "Carla  East ridge (when last heard)\n"
}

test "a change in the minute of their last contact counts, even if it's relayed later" {
  expect evening_routes("""
    07:00 checkin Summit
    07:00 split Carla as Lake every 4h "Moraine"
    08:00 checkin Ana; plan Summit every 4h "Valley home"
    08:00 join Lake to Summit
    09:00 relay Ana heard 07:00 via Hut; plan Summit every 4h "West face"
    """)
    == """
      Summit  Valley home
      Ben     West face (when last heard)
      Carla   Moraine (when last heard)

      """
}

test "someone whose party had no route isn't given that of another with its name" {
  expect evening_routes("""
    07:00 return Summit
    08:00 depart Carla as Summit every 4h
    09:00 split Carla as Lake every 4h
    10:00 depart Ana as Summit every 4h "West face"
    """)
    == "Summit  West face\n"
}
