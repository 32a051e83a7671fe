// Replays a whole log, to find where things stood at a given time.
import time
import ./escalation { Stage, Table, Wait }
import ./expedition { Expedition }
import ./logbook { BadSyntax, parse_line }

// `later_entries` counts those that were written down after the time that was asked for.
pub data Replay { expedition: Expedition, later_entries: Int }

pub data BadLog { line_number: Int, message: Text }

BadLog is Shown {
  fn text(self) -> Text { "line {@line_number}: {@message}" }
}

// Later entries are checked too. Otherwise one mistyped time could hide all that follows it.
pub fn replay(log: Str, until: Moment) -> Replay {
  var reader = Reader { until }
  lines = log.trim_prefix("\u{FEFF}").lines()
  for index, line in lines {
    reader.read(line) catch e { fail BadLog { line_number: index + 1, message: "{e}" } }
  }

  reader.finish() catch e {
    fail BadLog { line_number: max(lines.size, 1), message: "{e}" }
  }
}

type Reader {
  until: Moment,
  stages: List<Stage> = [],
  early: Wait? = none,
  day: time.Date? = none,
  expedition: Expedition? = none,  // It's made at the first entry.
  kept: Replay? = none,            // how things stood before the first entry after `until`
}

fn Reader.read(edit self, text: Str) {
  line = parse_line(text, @day)
  if line is :stage(_) | :early(_) and @expedition is not none {
    fail BadSyntax { message: "stage and early lines have to come before the first entry" }
  }

  match line {
    :blank => {}
    :day(day) => @day = day
    :stage(stage) => {
      @stages.push(stage)
      _ = Table(@stages)  // This reports a bad row on its own line.
    }
    :early(wait) => {
      if @early is not none { fail BadSyntax { message: "early is given twice" } }
      @early = wait
    }
    :entry(entry) => {
      var expedition = @take_expedition()
      if entry.at > @until and @kept is none { @kept = Replay { expedition, later_entries: 0 } }
      if edit @kept is some(kept) { kept.later_entries += 1 }
      expedition.record(entry)
      @expedition = expedition
    }
  }
}

fn Reader.take_expedition(edit self) -> Expedition {
  @expedition.take() else Expedition(Table(@stages), @early else 0s)
}

fn Reader.finish(edit self) -> Replay {
  @kept.take() else Replay { expedition: @take_expedition(), later_entries: 0 }
}
