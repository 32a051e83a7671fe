// What a program that adds this package can use. README.md has an example.
pub module

import ./src/board
import ./src/entries
import ./src/escalation
import ./src/expedition
import ./src/party
import ./src/person
import ./src/plans
import ./src/replay as logs
import ./src/reports

pub type Expedition = expedition.Expedition

// The escalation table.
pub type Table = escalation.Table
pub type Stage = escalation.Stage
pub type Wait = escalation.Wait
pub type BadTable = escalation.BadTable

// What can be entered.
pub type Entry = entries.Entry
pub type Event = entries.Event
pub type Who = entries.Who
pub type NewParty = entries.NewParty
pub type Message = entries.Message
pub type Change = entries.Change
pub type Report = entries.Report
pub type ReportKind = entries.ReportKind
pub type Plan = plans.Plan
pub type Interval = plans.Interval
pub type DeadZone = plans.DeadZone
pub type Weather = escalation.Weather
pub type Refusal = entries.Refusal

// Where things stand.
pub type Status = expedition.Status
pub type Place = person.Place
pub type Contact = person.Contact
pub type Promise = party.Promise
pub type Alert = expedition.Alert
pub type Upcoming = expedition.Upcoming
pub type StandingReport = reports.StandingReport
pub type Sky = escalation.Sky

// A written log, and its board.
pub type Replay = logs.Replay
pub type BadLog = logs.BadLog

pub fn replay(log: Str, until: Moment) -> Replay fails BadLog { logs.replay(log, until) }
pub fn render(camp: Expedition, now: Moment) -> Text { board.render(camp, now) }
