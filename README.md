# Overdue Field Parties

Replays a base camp's log of trip plans, check-ins, relayed messages, weather and changes of party.
It shows who is accounted for, what stage each missed contact has reached and which action comes
next. It's a library in Stet, with a small command.

    stet release -o out/overdue
    out/overdue examples/storm-day.txt --at 2027-01-08T16:00

```text
2027-01-08 16:00, weather fair: 1 overdue, 4 accounted for

Person  Where   Last contact       Promised  Status
Carla   Lake    08:50              12:50     OVERDUE 3h10m, stage 3 (search)
Ana     Summit  13:40 via Refugio  21:40     accounted for
Ben     Summit  13:40 via Refugio  21:40     accounted for
Dev     Lake    12:45              16:45     accounted for
Eli     camp    05:00              -         accounted for

Do now
ask     Carla  Ask the refugio and other parties
search  Carla  Send the search team

Next
16:45             listen  Dev       Contact is due
21:40             listen  Ana, Ben  Contact is due
2027-01-09 00:50  rescue  Carla     Call out the rescue commission

Routes
Summit  East ridge
Lake    Down to the lake by the moraine

Not counted: 3 later entries
```

Without `--at`, the board is for the machine's local time, so set its clock to camp's. Without a
file, the log is read from standard input. The exit code is 0 if everyone is accounted for, 1 if
anyone is overdue, 2 for a bad log or option, and 3 if the board couldn't be written.

## The log
The log is a text file that the keeper adds to, and [examples/storm-day.txt](examples/storm-day.txt)
is a whole one. To mend a mistake, edit its line. `#` begins a comment.

It starts with the escalation table, mildest stage first. A stage is reached when a contact is late
by its wait, which may be shorter in poor weather or a storm. `early` is optional, and lets a contact
up to that long before a listed call count as the call.

    stage search after 6h poor 4h storm 2h "Send the search team"
    early 15m

Then each day has a line with its date, followed by its entries in order, each starting with the
time it was written down. A time on another day is written in full, as `2027-01-09T07:00`.

| After the time | Means |
|-|-|
| `arrive NAME...` | People join the expedition, at camp. |
| `depart WHO as PARTY PLAN` | They leave camp as a new party. |
| `checkin WHO` | Camp hears that they're accounted for. |
| `relay WHO heard TIME via NAME` | Someone else heard them, at that time. |
| `return WHO` | They're back at camp. |
| `plan PARTY PLAN` | The party has a new plan, with no dead zones until they're declared again. |
| `deadzone PARTY TIME to TIME` | A contact that falls in this time is due at its end. |
| `split WHO as PARTY PLAN` | They go off as a new party. |
| `join WHO to PARTY` | They join a party, and take up its plan. |
| `weather fair`, `poor` or `storm` | The weather changes. |
| `done STAGE WHO` | Camp has taken that stage's action for them. |

WHO is one or more people or parties. A party means everyone who was in it at the time, so name the
people if any of them isn't accounted for.

A PLAN is `every 8h calls 09:00 12:00 back 22:00 "East ridge"`, of which only `every` is required.
The next promised contact is the soonest of the next call, the return, and `every` after the last
contact.

A `plan`, `split` or `join` by itself isn't contact. People are held to their earlier plan too until
they're heard, and the board says so. When a party reports a change itself, or a dead zone, put it
after the message, and it counts from when they were heard:

    15:00 relay Summit heard 13:40 via Refugio; plan Summit every 12h

## The library
[src/expedition.stet](src/expedition.stet) is the way in, and [src/entries.stet](src/entries.stet)
lists the entries and the reasons for refusing one. The library reads no clock and no file. From a
file in src/:

```stet
import ./entries { Entry, NewParty }
import ./escalation { Stage, Table }
import ./expedition { Expedition }
import ./plans { Plan }

fn main() {
  call = Stage { name: "call", action: "Call on every channel", fair: 30m, poor: 30m, storm: 0s }
  var camp = Expedition(Table([call]))

  start = Clock.now()
  party = NewParty { who: ["Ana"], name: "Summit", plan: Plan { longest_silence: 6h } }
  camp.record(Entry { at: start, event: :arrive(["Ana"]) })
  camp.record(Entry { at: start, event: :depart(party) })

  for status in camp.statuses(start + 7h) {
    alert = status.alert else continue
    for stage in alert.to_do { Console.print("{status.name}: {stage.action}") }
  }
}
```

`replay.replay` makes an Expedition from a log's text, and `board.render` lays out the board.

## What's proved, and what's tested
Proved, for every entry that the library is given:
- Everyone is listed once, in one party or at camp, and nobody drops off the list. Everyone in the
  field has a next promised contact.
- A message sets the last contact of those it accounts for to when they were heard, unless they've
  been heard since. Nobody else's last contact changes, nor does their deadline unless the message
  reports a change.
- Time never lowers anyone's alert, and nor does an entry that brings no word of them.
- A refused entry changes nothing.

Proved of the parts that those are built from:
- A plan's next contact passes over neither its longest silence, nor its return, nor a call that's
  further off than `early`.
- Given a contact and the dead zones that apply, it's due at the first time that none of them covers.
- A stage is reached once the contact is late by the wait for the present weather, and never before
  its shortest wait.

Only tested, against a slow model that counts minute by minute: who was in a party at a given time,
which plans and dead zones apply to each person, that a contact moves their deadline on, and the
stage and actions that they're shown with. Which entries are refused, reading the log, the board and
the command are tested by examples.

A log of 100 people and 100,000 entries replays in about two seconds.
