import ./logbook { parse_date_and_time }
import ./replay { replay }

const storm_day: [u8] = embed "../examples/storm-day.txt"

fn board_of(log: Str, at: Str) -> Text {
  now = parse_date_and_time(at) else panic("it isn't a time")
  render(replay(log, now).expedition, now)
}

fn board(at: Str) -> Text { board_of(storm_day.utf8_lossy(), "2027-01-08T{at}") }

test "the board shows who is overdue, what to do and what comes next" {
  expect board("16:00") == """
    2027-01-08 16:00, weather fair: 1 overdue, 4 accounted for

    Person  Where   Last contact       Promised  Status
    Carla   Lake    08:50              12:50     OVERDUE 3h10m, stage 3 (search)
    Ana     Summit  13:40 via Refugio  21:40     accounted for
    Ben     Summit  13:40 via Refugio  21:40     accounted for
    Dev     Lake    12:45              16:45     accounted for
    Eli     camp    05:00              -         accounted for

    Do now
    ask     Carla  Ask the refugio and other parties
    search  Carla  Send the search team

    Next
    16:45             listen  Dev       Contact is due
    21:40             listen  Ana, Ben  Contact is due
    2027-01-09 00:50  rescue  Carla     Call out the rescue commission

    Routes
    Summit  East ridge
    Lake    Down to the lake by the moraine

    """
}

test "the board shows a dead zone, and a missed contact that has reached no stage" {
  text = board("13:00")
  expect text.contains("Ana     Summit  08:50         12:00, dead zone to 14:00  accounted for\n")
  expect text.contains("  OVERDUE 10m\n") and not text.contains("Do now")
}

test "with everyone at camp there's nothing to do" {
  expect board("23:00").ends_with("Eli     camp   05:00         -         accounted for\n")
}

const replanned = """
  stage call after 0m "Call \u{1B}[2J"
  2027-01-08
  06:00 arrive Ana
  06:00 depart Ana as Summit every 2h
  07:00 plan Summit every 9h
  """

test "the board says when someone is held to an earlier plan" {
  expect board_of(replanned, "2027-01-08T07:00").contains("08:00 (earlier plan)")
}

test "text from the log can't control the terminal" {
  expect board_of(replanned, "2027-01-08T09:00").contains("Call \u{FFFD}[2J")
}

test "a party called camp isn't shown as base camp" {
  log = replanned.replace("Summit", "camp")
  expect board_of(log, "2027-01-08T07:00").contains("\nAna     party camp  06:00")
}
