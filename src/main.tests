// These tests run the real main on a simulated machine. They're about the command itself: its
// options, input and exit codes. Those in cases/ use it to show what the log's rules do.
import tasks
import time
import server/scenarios { CommandResult, run_command, write_file }
import ./helpers { storm_day }

pub fn with_tool(scene: fn()) {
  scenarios.run(main, autostart: false, settings: ["TZ=ART3"], files: [("log", storm_day)], scene)
}

// Runs the command on a log of 2027-01-08, for a time on that day. Call it once in a test, with
// `each` for several logs, since `--thorough` may not damage the input of a second scene.
pub fn run_at(clock: Str, log: Str) -> CommandResult {
  var result: CommandResult? = none
  with_tool(() => { result = run_command("--at 2027-01-08T{clock}", input: log) })
  result else panic("the command wasn't run")
}

pub fn refusal(message: Str) -> CommandResult {
  CommandResult { exit_code: 2, stderr: "overdue: {message}\n" }
}

const first_day: [u8] = embed "../examples/first-day.txt"
const readme: [u8] = embed "../README.md"

test "README.md shows its first log, and the board that it gives" with scenarios {
  log = first_day.utf8_lossy()
  for text in [log, run_at("12:00", log).stdout] { expect readme.contains("```text\n{text}```") }
}

test "the call leaves the first log's board once it's done, as README.md says" with scenarios {
  called = run_at("12:00", first_day.utf8_lossy() + "12:00 done call Carla")
  expect called.exit_code == 1 and not called.stdout.contains("Do now")
}

test "the exit code says whether anyone is overdue" with scenarios {
  with_tool(() => {
    during = run_command("log --at 2027-01-08T16:00")
    expect during.exit_code == 1
    expect during.stdout.starts_with("2027-01-08 16:00, weather fair: 1 overdue, 4 accounted for\n")
    expect during.stdout.ends_with("\nNot counted: 3 later entries\n")

    after = run_command("--at 2027-01-08T22:00", input: storm_day)
    expect after.exit_code == 0 and not after.stdout.contains("Not counted")
  })
}

test "without --at, the board is for the time on the local clock" with scenarios {
  with_tool(() => {
    today = time.date(Clock.now()).plus_days(1) else panic("it's the year 9999")
    _ = tasks.sleep(today.start_of_day() + 15h + 30s - Clock.now())
    log = """
      stage call after 0m "Call"
      {today}
      06:00 arrive Ana
      06:00 depart Ana as Summit every 6h
      """

    on_time = run_command("", input: log)
    expect on_time.exit_code == 0 and on_time.stdout.starts_with("{today} 12:00,")
    _ = tasks.sleep(1m)
    expect run_command("", input: log).exit_code == 1
  })
}

test "bad input prints no board" with scenarios {
  with_tool(() => {
    expect run_command("x") == refusal(`"x": no such file or folder`)
    expect run_command("log --at 16:00")
      == refusal("--at needs a date and a time, such as 2027-01-08T18:00")

    write_file("typo", concat([storm_day, "22:00 checkin Karla\n"]))
    expect run_command("typo") == refusal("line 21: no person or party is named Karla")

    write_file("latin1", [u8(0xF1)])
    expect run_command("latin1") == refusal("the log isn't UTF-8 text")
  })
}

const ana_sets_out = """
  stage call after 30m "Call"
  stage search after 6h poor 3h storm 2h "Search"
  2027-01-08
  05:00 arrive Ana
  06:00 depart Ana as Summit every 4h

  """

test "a refused entry prints no board, even if it's after the time asked for" with scenarios {
  expect run_at("07:00", ana_sets_out + "09:00 checkin Anna\n")
    == refusal("line 6: no person or party is named Anna")
}

test "--at needs a date as well as a time" with scenarios {
  with_tool(() => {
    expect run_command("--at 07:00", input: ana_sets_out)
      == refusal("--at needs a date and a time, such as 2027-01-08T18:00")
  })
}

// Changes one byte of the example, or cuts it off there.
test "a damaged log is shown or refused, and never panics" (position: u16, new_byte: u8?) {
  var input = copy storm_day
  index = Int(position) % input.size
  if new_byte is some(byte) { input[index] = byte } else { input.truncate(index) }

  now = logbook.parse_date_and_time("2027-01-08T16:00") else panic("it isn't a time")
  replayed = replay(input.utf8_lossy(), now) catch _ { return }
  expect board.render(replayed.expedition, now).starts_with("2027-01-08 16:00")
}
