// The reports that stand for one person, and how an entry adds to them or ends them.
import ./entries { Change, Entry, Report, ReportKind }
import ./escalation { Table }
import ./news { News }

// `number` says which report of this person it is, counting from 1 in the order they were entered.
pub data StandingReport { number: Int, at: Moment, kind: ReportKind, stage: Text, note: Text }

pub type Reports {
  pub readonly standing: List<StandingReport> = [],  // in the order they were entered
  pub readonly entered: Int = 0,                     // This counts those that have ended too.
}
  claim @entered >= 0 and every report in @standing { 1 <= report.number <= @entered }

pub fn Reports.new() -> Reports { Reports {} }

pub spec fn StandingReport.is_ended_by(self, entry: Entry, name: Text) -> Bool {
  match entry.event {
    :come_back(who) => who.has(name)
    :stand_down(who) => who.has(name) and @kind is :hurt
    :message(message) => message.who.has(name) and @kind is :missing and message.heard > @at
    else => false
  }
}

// Returns the reports that these changes make of the person with this name.
spec fn reports_of(changes: [Change], name: Text) -> [Report] {
  last = changes.last() else return []
  earlier = reports_of(changes[..changes.size - 1], name)
  if last is :report(report) and report.who.has(name) { earlier + [report] } else { earlier }
}

// Returns whether these are just the reports that were kept, and then the new ones in order.
spec fn Reports.has_added(
  self,
  before: Reports,
  kept: [StandingReport],
  new: [Report],
  at: Moment,
) -> Bool {
  @entered == before.entered + new.size
    and @standing.size == kept.size + new.size
    and @standing[..kept.size] == kept
    and every i, report in new {
      added = @standing[kept.size + i]
      added.number == before.entered + 1 + i
        and (added.at, added.kind) == (at, report.kind)
        and (added.stage, added.note) == (report.stage, report.note)
    }
}

// The reports that stand are those that the entry doesn't end, and then any that it makes.
pub spec fn Reports.follows_rules(self, before: Reports, name: Text, entry: Entry) -> Bool {
  kept = before.standing.filter(report => not report.is_ended_by(entry, name))
  @has_added(before, kept, reports_of(entry.changes(), name), entry.happened())
}

// Applies an entry to the reports of the person with this name. Their party's name does nothing.
// It's `inline` for speed, as it runs for everyone at each entry.
pub inline fn Reports.apply(edit self, name: Text, news: News) {
  claim @follows_rules(old self, name, news.entry)

  // Put another way, a report stands just if it has been kept or the entry makes it.
  claim every report in old @standing {
    report.is_ended_by(news.entry, name) or @standing.has(report)
  }

  claim every report in @standing {
    ((old @standing).has(report) and not report.is_ended_by(news.entry, name))
      or (report.at == news.entry.happened() and news.entry.has_report(report.kind, name))
  }

  claim if news.entry.has_report(:missing, name) { @is_missing_by(news.entry.happened()) }

  entry = news.entry
  match entry.event {
    :come_back(who) => if who.has(name) { @standing.clear() }
    :stand_down(who) => if who.has(name) { @standing.retain(report => report.kind is :missing) }
    :message(message) => if @has(:missing) and message.who.has(name) {
      @standing.retain(report => report.kind is :hurt or report.at >= message.heard)
    }
    :arrive(_) | :depart(_) | :change(_) | :weather(_) | :done(_, _) => {}
  }

  spec kept = @standing
  for index, change in news.changes {
    invariant @has_added(old self, kept, reports_of(news.changes[..index], name), entry.happened())

    :report(report) = change else continue
    if not report.who.has(name) { continue }
    @entered += 1
    @standing.push(StandingReport {
      number: @entered,
      at: entry.happened(),
      kind: report.kind,
      stage: report.stage,
      note: report.note,
    })
  }
}

pub fn Reports.has(self, kind: ReportKind) -> Bool { @standing.any(report => report.kind == kind) }

// Returns the time of the earliest `missing` report, which needn't be the first that was entered.
pub fn Reports.missing_since(self) -> Moment? {
  @standing.filter_map(report => if report.kind is :missing { some(report.at) } else { none }).min()
}

pub fn Reports.is_missing_by(self, time: Moment) -> Bool {
  @standing.any(report => report.kind is :missing and report.at <= time)
}

pub spec fn Reports.has_missing_before(self, time: Moment) -> Bool {
  any report in @standing { report.kind is :missing and report.at < time }
}

spec fn Reports.names_stage(self, kind: ReportKind, stage: Text) -> Bool {
  any report in @standing { report.kind == kind and report.stage == stage }
}

// Returns the gravest stage in a report of this kind, counting from 1, or 0 if there's none.
pub fn Reports.level(self, kind: ReportKind, escalation: Table) -> Size {
  claim result <= escalation.stages.size
  claim result == 0 or @names_stage(kind, escalation.stages[result - 1].name)
  claim every i, stage in escalation.stages {
    if @names_stage(kind, stage.name) { i < result }
  }

  gravest = escalation.stages.find_last_where(
    stage => @standing.any(report => report.kind == kind and report.stage == stage.name)
  )

  if gravest is some(index) { index + 1 } else { 0 }
}
