# Overdue Field Parties

This program is for the person at a base camp who keeps track of everyone in the field. You keep a
log of who has set out, when they promised to call and what has been heard from them. The program
reads that log and prints a board, which shows who is accounted for, who is overdue and what camp
should do next. It's a library written in Stet, with a small command that drives it.

## A first log
The log is a text file that you add to as things happen. This one is
[examples/first-day.txt](examples/first-day.txt):

```text
stage call   after 30m "Call on every channel"
stage search after 4h  "Send the search team"

2027-01-08
05:00 arrive Ana Ben Carla
06:00 depart Ana Ben as Summit every 4h "East ridge"
06:30 depart Carla as Lake every 3h "Shore path"
08:00 checkin Lake
10:15 relay Summit heard 09:40 via Refugio
```

Its first two lines are the escalation table. Camp is to call when a contact is 30 minutes late, and
to send a search team when it's four hours late. After the date comes one entry on each line. Three
people arrive, and leave as two parties, each of which promises to be heard every few hours. Carla
checks in at 08:00. At 10:15 a hut passes on that it heard Summit at 09:40.

Build the command in this folder, and ask for the board at noon:

    stet release -o out/overdue
    out/overdue examples/first-day.txt --at 2027-01-08T12:00

```text
2027-01-08 12:00, weather fair: 1 overdue, 2 accounted for

Person  Where   Last contact       Promised  Status
Carla   Lake    08:00              11:00     OVERDUE 1h00m, stage 1 (call)
Ana     Summit  09:40 via Refugio  13:40     accounted for
Ben     Summit  09:40 via Refugio  13:40     accounted for

Do now
call  Carla  Call on every channel

Next
13:40  listen  Ana, Ben  Contact is due
15:00  search  Carla     Send the search team

Routes
Summit  East ridge
Lake    Shore path
```

Carla should have been heard again by 11:00, so she's an hour overdue and camp should call her now.
Once that's done, add the line `12:00 done call Carla`, and the call leaves "Do now". Ana and Ben
are due at 13:40, since their four hours run from when the hut heard them.

Without `--at`, the board is for the machine's local time, so set its clock to camp's. Without a
file, the log is read from standard input. The exit code is 0 if everyone is accounted for, 1 if
anyone is overdue, missing or hurt, 2 for a bad log or option, and 3 if the board couldn't be
written. If an entry doesn't make sense, the command prints no board, and names the line for you to
edit. [examples/storm-day.txt](examples/storm-day.txt) is a fuller log.

## What's proved, and what's tested
Stet's prover has shown that the library keeps the promises below, whatever entries it's given.
Reading the log's text and printing the board are only tested.

There is *word* of someone when camp sees them leave or return, or when a message accounts for them
and was heard after their last contact.

- **Nobody drops off the list.** Everyone who has arrived is listed once, in one party or at camp.
  An entry moves only those that it names, or whose party it names, and only from when it happened.
- **Plans are kept as they were entered.** Each party has just the plans and dead zones (times when
  it can't be reached) that the entries gave it. The changes that a message reports count from when
  it was heard, in the order written.
- **Everyone in the field has a deadline.** It's the first contact that's owed under any plan that
  they've been on since their last contact, allowing for that plan's dead zones. It's never later
  than that. It's earlier only if they had already missed it, and there has been no word of them
  since.
- **A change doesn't excuse someone who hasn't been heard.** A new plan or party leaves them bound
  by the plans that they were on before it. This doesn't cover a message that also declares a dead
  zone, or a move that's undone in the same minute.
- **A message clears only those that it accounts for,** as of when they were heard. A party's name
  accounts for those who were in it then and weren't missing, and it counts only once for that time.
  In a relay, it leaves out anyone who wasn't in the party just before.
- **A relay doesn't overrule the log.** It never replaces or erases a plan, and never undoes a split
  or join from the minute that it was heard.
- **Silence never lowers an alert.** Time doesn't, and nor does any entry that brings no word of the
  person, except that their `standdown` ends the alert for being hurt. Only that or their own return
  lowers that alert.
- **A report stands until an entry gives that person's own name.** Until then, someone who was
  reported missing or hurt stays in the field, and is never shown as accounted for.
- **Someone is overdue just when their deadline has passed or they're missing.** They've reached a
  stage once they're late by its wait for the present weather. They never reach it before its
  shortest wait, unless a `missing` report gives that stage or a graver one.
- **An action is asked for until it's done.** Someone's actions are just those of the stages that
  they've reached and of their `hurt` reports. One counts as done only after a `done` that names
  them or their party, and that follows their missed contact or the report.
- **A refused entry changes nothing, and plain news isn't refused.** A check-in or relay is accepted
  if it's in order, comes from people who were in the field and reports no change. So is a report by
  itself that's in order, has a known stage and a note, and names people who are in the field.
- **A blank route is never given** for a party or a person.

These promises count a repeated `deadzone` or report as a new one, so they don't stop a repeated
dead zone from putting off a deadline. They also suppose that the library gives an answer, and it's
only tested that no entry makes it crash or hang.

The following are only tested, on random days that are compared with a slow, separate model:
- which other entries are accepted or refused, and the reason that's given;
- finding that a relay's party was formed in the very minute heard, and so accounts for nobody;
- the promised time that's shown beside a deadline, and the "earlier plan" mark;
- each party's route, and the one that each person was on when last heard;
- just which stages past weather has brought on, and which action comes next, and when;
- reading a log up to a given time, and the counts and rows on its board.

It's also only tested that late relays leave everyone where they'd be if the news had come at once.
The exception is someone who turns out to have joined a party that has returned, who stays out. What
a `#` does is tested on random lines. Other mistakes in a log, the rest of the board, and the
command's options and exit codes are tested by examples.

## Writing the log
A log starts with the escalation table, mildest stage first. A stage is reached when a contact is
late by its wait, which may be shorter in poor weather or a storm. `early` is optional, and lets a
contact up to that long before a listed call count as the call.

    stage search after 6h poor 4h storm 2h "Send the search team"
    early 15m

Then each day has a line with its date, followed by its entries in order, each starting with the
time it was written down. A time on another day is written in full, as `2027-01-09T07:00`.

| After the time | Means |
|-|-|
| `arrive NAME...` | People join the expedition, at camp. |
| `depart WHO as PARTY PLAN` | They leave camp as a new party. |
| `checkin WHO` | Camp hears that they're accounted for. |
| `relay WHO heard TIME via NAME` | Someone else heard them, at that time. |
| `return WHO` | They're back at camp. |
| `plan PARTY PLAN` | The party has a new plan, with no dead zones until they're declared again. |
| `deadzone PARTY TIME to TIME` | A contact that falls in this time is due at its end. |
| `split WHO as PARTY PLAN` | They go off as a new party. |
| `join WHO to PARTY` | They join a party, and take up its plan. |
| `weather fair`, `poor` or `storm` | The weather changes. |
| `done STAGE WHO` | Camp has taken that stage's action for them. |
| `missing STAGE NAME... "NOTE"` | They're reported missing. |
| `hurt STAGE NAME... "NOTE"` | They're reported hurt. |
| `standdown NAME...` | All their `hurt` reports end. |

WHO is one or more people or parties. A party means everyone who was in it at the time, so name the
people if any of them isn't accounted for. The last three entries take only people's names.

A PLAN is `every 8h calls 09:00 12:00 back 22:00 "East ridge"`, of which only `every` is required.
The next promised contact is the soonest of the next call, the return, and `every` after the last
contact. A route that's empty or blank is no route.

### Changes of plan or party
A `plan`, `split` or `join` by itself isn't contact. People are held to their earlier plan too until
they're heard, by camp or through a relay, and the board says so. When a party reports a change
itself, or a dead zone, put it after the message, and it counts from when they were heard:

    15:00 relay Summit heard 13:40 via Refugio; plan Summit every 12h

A `checkin` or `relay` can carry any number of changes, each after a `;`, in any mix of `plan`,
`deadzone`, `split`, `join`, `missing` and `hurt`. No other entry can have one after it.

    12:00 relay Summit heard 09:50 via Hut; plan Summit every 1h; deadzone Summit 10:00 to 14:00

They all count from when it was heard, in the order written, and each is checked with those before
it already made. So a dead zone can be for a party that an earlier change formed, but not a later
one. A contact that one change asks for, and a later one excuses, was never missed: above, Summit is
accounted for until 14:00. A party's `plan` has to come before its `deadzone`, which it would
otherwise drop. A `;` in quotes is part of the note or route, and any other needs a change after it.

A message doesn't account for those that it reports as joining, unless it names them too:

    18:00 checkin Summit Lake; join Lake to Summit

A `plan` by itself, or after a `checkin`, corrects one from the same minute. A `relay` can't. If the
party already got a plan in the minute that it was heard, by `depart`, `split` or `plan`, even
earlier in the same relay, the relay's has to have the same `every`, calls (in any order), `back`
and route as the one that stands. That plan then counts as no change. Otherwise the relay is
refused, as only the keeper can tell which is right. A route left out differs from a route given.

### A call that's heard twice
A hut often relays a call that camp has already entered.

In a relay, a party's name accounts only for those who were in it both before and after all the
splits and joins that earlier lines have for the minute heard. Anyone else has to be named, or heard
later. So this doesn't account for Dev:

    09:00 checkin Ana Ben; join Dev to Summit
    09:30 relay Summit heard 09:00 via Hut

A relay's own names may have been in the field only until the minute heard. A party that emptied in
that minute accounts for nobody, and someone who returned stays at camp. The names in its changes
have no such allowance.

A relayed `split` is refused if an earlier line gave its new party's name a plan or dead zone that
dates from the minute heard or later. And if an earlier line's `split` or `join` from that minute
covered someone, by their name or their party's, even if it was undone, then a relayed `split` or
`join` is refused if it would put them in any party but the one where earlier lines left them. Only
the keeper can tell which is right. One message may still move anyone else twice.

**A repeated dead zone or report still counts as a new one,** so leave those out of the relay. A
zone can come back after a plan has dropped it, and an injury after its `standdown`.

### People who are missing or hurt
A report is a line by itself, or one of a message's changes, and then counts from when that was
heard. Several may stand for one person. No report or `standdown` is contact, or changes Promised.

    09:00 checkin Lake; missing search Carla "Lost below the moraine"
    09:20 hurt rescue Ben "Broken leg"

Someone who's **missing** is overdue at once, counted from their earliest standing `missing` report,
or their deadline if that's sooner. The report's stage and all milder ones are reached at once, and
graver ones follow as for a contact due at that time. A `done` counts if it's on a later line than a
standing `missing` report of them, or counts for their missed contact. From the report's minute on,
a party's name in a message doesn't account for them, so the check-in above is for all but Carla. A
message that gives their own name, heard after that minute, ends the report.

A report that someone is **hurt** asks for its stage's action alone, until a `done` on a later line.
Contacts, escalation on silence and Next go on as without it. A `standdown` ends it, and no message
does.

A `return` with their own name ends all their reports. With only their party's name, it leaves them
out in that party. A party's name in `split`, `join` or `done` still includes them.

A report is refused if they weren't in the field at its time, or have returned since. So is a
relayed `missing` for someone who's been heard since, as only the keeper can tell if they were
really counted, and a `standdown` for someone with no `hurt` report standing.

### Comments
A line that starts with `#`, after any spaces or tabs, is a comment. In any other line, the first
`#` outside quotes begins a comment only if a space or tab comes just before it, and no digit (0 to
9) comes just after it. If not, the line is refused, so a name can't be `Hut#2` or `Hut #2`. This
can't catch every slip: in `via Hut #B; plan Summit every 1h`, the plan is part of a comment, as
a report in its place would be.

## Reading the board
"Do now" has the actions that are waiting, and "Next" has what will fall due if nothing is heard.
Entries that are later than the board's time are checked but left out, and a last line says how many
there are.

The board counts and lists each person in the first group that applies: missing, hurt, overdue or
accounted for. A status such as `HURT, MISSING 2h15m, stage 3 (rescue)` gives the gravest stage
that's reached or reported, and a Reports section lists each report that stands.

Routes gives each party's latest route. If someone who's overdue was on another when last heard,
they get a row too, such as `Carla  East ridge (when last heard)`. That's the route that their party
of that time had in the minute of their last contact, counting any change dated in that minute. It's
never that of another party that has had the same name.

## The library
[overdue.stet](overdue.stet) lists what the library exports. Start with
[src/expedition.stet](src/expedition.stet), and see [src/entries.stet](src/entries.stet) for the
entries and the reasons for refusing one. The library reads no clock and no file. In a project that
has run `stet add FOLDER camp/overdue`:

```stet
import camp/overdue { Entry, Expedition, NewParty, Plan, Stage, Table }

fn main() {
  call = Stage { name: "call", action: "Call on every channel", fair: 30m, poor: 30m, storm: 0s }
  var camp = Expedition(Table([call]))

  start = Clock.now()
  party = NewParty { who: ["Ana"], name: "Summit", plan: Plan { longest_silence: 6h } }
  camp.record(Entry { at: start, event: :arrive(["Ana"]) })
  camp.record(Entry { at: start, event: :depart(party) })

  for status in camp.statuses(start + 7h) {
    alert = status.alert else continue
    for stage in alert.to_do { Console.print("{status.name}: {stage.action}") }
  }
}
```

`overdue.replay` makes an Expedition from a log's text, and `overdue.render` lays out the board.
`camp.route(party)` gives a party's latest route, and `camp.route_when_heard(person)` the one that
someone was on when last heard.

`statuses` checks on every call that it isn't asked about a time before the last entry.

A `Message` lists its `changes` in order. If any of them is refused, none is made.

A report is the change `:report(Report { kind, stage, who, note })`, and a standdown is the event
`:stand_down(names)`. A status lists its standing `reports`, and has an `alert` while there are any.
The alert's `overdue_since` is none for someone who's only hurt.

## Speed
A log of 100 people and 100,000 entries replays in about two seconds. It takes about 15 if every
entry adds a dead zone and the plans never change. Overlapping dead zones for someone who's never
heard are slower still: 2,200 take about a second, and 4,400 take about eight.

## The finer rules
[NOTES.md](NOTES.md) has the rules that must always hold, and the others that aren't given here.
