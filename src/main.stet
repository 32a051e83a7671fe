// overdue [LOG] [--at TIME]
//
// Replays a base camp's log, and prints the board.
import cli
import io
import system
import zone
import ./board
import ./logbook
import ./replay { replay }

// Shows who is overdue, and what to do next. Exits with 1 unless everyone is accounted for.
data Options {
  log: cli.File?,  // the log, or else standard input
  at: Text?,  // show the board as it stood at this time, such as 2027-01-08T18:00, instead of now
}

Options is cli.Cli { log as "LOG", at as "--at TIME" }

data BadTime {}

BadTime is Shown {
  fn text(self) -> Text { "--at needs a date and a time, such as 2027-01-08T18:00" }
}

data NotText {}

NotText is Shown {
  fn text(self) -> Text { "the log isn't UTF-8 text" }
}

// The log's times have no zone, so they're compared with what this machine's clock shows.
fn local_minute() -> Moment {
  local = zone.local(system.time_zone()).to_local(Clock.now())
  local.date.at(local.time).round_down(1m)
}

// The board as it's printed, and what the exit code goes by.
data Output { text: Text, has_alert: Bool }

fn make_output(options: Options) -> Output {
  now = match options.at {
    some(text) => logbook.parse_date_and_time(text) else fail BadTime {}
    none => local_minute()
  }

  bytes = io.reader_or_stdin(options.log?.path()).read_all()
  replayed = replay(bytes.utf8() else fail NotText {}, now)

  var text = board.render(replayed.expedition, now)
  if replayed.later_entries > 0 {
    text.add("\nNot counted: {replayed.later_entries.with_noun("later entry", "later entries")}\n")
  }

  statuses = replayed.expedition.statuses(now)
  Output { text, has_alert: statuses.any(status => status.alert is not none) }
}

fn complain(exit_code: u8, message: Str) -> u8 {
  io.report(exit_code, "overdue: {system.unquoted_line(message)}")
}

fn main() -> u8 {
  options = cli.read<Options>("overdue") catch e { return cli.report(e) }
  output = make_output(options) catch e { return complain(2, "{e}") }
  io.write_stdout(output.text) catch e { return complain(3, "the board is incomplete: {e}") }
  if output.has_alert { 1 } else { 0 }
}
