// The reports that stand for one person, and how an entry adds to them or ends them.
import ./entries { Entry }
import ./escalation { Table }

// `number` says which report of this person it is, counting from 1 in the order they were entered.
pub data StandingReport { number: Int, at: Moment, stage: Text, note: Text }

pub type Reports {
  pub readonly standing: List<StandingReport> = [],  // in the order they were entered
  pub readonly entered: Int = 0,                     // This counts those that have ended too.
}

pub fn Reports.new() -> Reports { Reports {} }

// Applies an entry to the reports of the person with this name. Their party's name does nothing.
pub fn Reports.apply(edit self, name: Text, entry: Entry) {
  match entry.event {
    :come_back(who) | :stand_down(who) => if who.has(name) { @standing.clear() }
    :arrive(_) | :depart(_) | :message(_) | :change(_) | :weather(_) | :done(_, _) => {}
  }

  if entry.change() is some(:report(report)) and report.who.has(name) {
    @entered += 1
    @standing.push(StandingReport {
      number: @entered,
      at: entry.happened(),
      stage: report.stage,
      note: report.note,
    })
  }
}

// Returns the gravest stage that's reported, counting from 1, or 0 if there's none.
pub fn Reports.level(self, escalation: Table) -> Size {
  gravest =
    escalation.stages.find_last_where(stage => @standing.any(report => report.stage == stage.name))

  if gravest is some(index) { index + 1 } else { 0 }
}
