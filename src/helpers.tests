// Returns a time on the first day. Later hours run on into the next.
pub fn at(hour: Int, minute: Int = 0) -> Moment { Moment.from_seconds(hour * 3600 + minute * 60) }

pub const storm_day: [u8] = embed "../examples/storm-day.txt"

// Logs for a test to add to. In this one, the next entry is on line 6.
pub const summit_day = """
  stage call after 30m "Call"
  stage search after 6h "Search"
  2027-01-08
  05:00 arrive Ana Ben Carla
  06:00 depart Ana Ben Carla as Summit every 4h "East ridge"

  """

// This has a third stage, and Dev at camp. The next entry is on line 7.
pub const ridge_day = """
  stage call after 30m "Call"
  stage search after 6h storm 2h "Search"
  stage rescue after 12h storm 5h "Rescue"
  2027-01-08
  05:00 arrive Ana Ben Carla Dev
  06:00 depart Ana Ben Carla as Summit every 4h "East ridge"

  """

// The next entry is on line 8.
pub const two_parties = """
  stage call after 30m "Call"
  stage search after 6h storm 2h "Search"
  stage rescue after 12h storm 5h "Rescue"
  2027-01-08
  05:00 arrive Ana Ben Carla Dev
  06:00 depart Ana Ben as Summit every 4h "East ridge"
  06:00 depart Carla Dev as Lake every 1h "Shore"

  """
