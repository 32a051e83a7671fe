# Overdue Field Parties

Replays a base camp's log of trip plans, check-ins, relayed messages, weather, changes of party and
reports of people who are missing or hurt. It shows who is accounted for, what stage each alert has
reached and which action comes next. It's a library in Stet, with a small command.

    stet release -o out/overdue
    out/overdue examples/storm-day.txt --at 2027-01-08T16:00

```text
2027-01-08 16:00, weather fair: 1 overdue, 4 accounted for

Person  Where   Last contact       Promised  Status
Carla   Lake    08:50              12:50     OVERDUE 3h10m, stage 3 (search)
Ana     Summit  13:40 via Refugio  21:40     accounted for
Ben     Summit  13:40 via Refugio  21:40     accounted for
Dev     Lake    12:45              16:45     accounted for
Eli     camp    05:00              -         accounted for

Do now
ask     Carla  Ask the refugio and other parties
search  Carla  Send the search team

Next
16:45             listen  Dev       Contact is due
21:40             listen  Ana, Ben  Contact is due
2027-01-09 00:50  rescue  Carla     Call out the rescue commission

Routes
Summit  East ridge
Lake    Down to the lake by the moraine

Not counted: 3 later entries
```

Routes gives each party's latest route. If someone who's overdue was on another when last heard,
they get a row too, such as `Carla  East ridge (when last heard)`. That's the route that their party
of that time had in the minute of their last contact, counting any change dated in that minute. It's
never that of another party that has had the same name.

Without `--at`, the board is for the machine's local time, so set its clock to camp's. Without a
file, the log is read from standard input. The exit code is 0 if everyone is accounted for, 1 if
anyone is overdue or any report stands, 2 for a bad log or option, and 3 if the board couldn't be
written.

## The log
The log is a text file that the keeper adds to, and [examples/storm-day.txt](examples/storm-day.txt)
is a whole one. To mend a mistake, edit its line.

A line that starts with `#`, after any spaces or tabs, is a comment. In any other line, the first
`#` outside quotes begins a comment only if a space or tab comes just before it, and no digit (0 to
9) comes just after it. If not, the line is refused, so a name can't be `Hut#2` or `Hut #2`. This
can't catch every slip: in `via Hut #B; plan Summit every 1h`, the plan is part of a comment.

It starts with the escalation table, mildest stage first. A stage is reached when a contact is late
by its wait, which may be shorter in poor weather or a storm. `early` is optional, and lets a contact
up to that long before a listed call count as the call.

    stage search after 6h poor 4h storm 2h "Send the search team"
    early 15m

Then each day has a line with its date, followed by its entries in order, each starting with the
time it was written down. A time on another day is written in full, as `2027-01-09T07:00`.

| After the time | Means |
|-|-|
| `arrive NAME...` | People join the expedition, at camp. |
| `depart WHO as PARTY PLAN` | They leave camp as a new party. |
| `checkin WHO` | Camp hears that they're accounted for. |
| `relay WHO heard TIME via NAME` | Someone else heard them, at that time. |
| `return WHO` | They're back at camp. |
| `plan PARTY PLAN` | The party has a new plan, with no dead zones until they're declared again. |
| `deadzone PARTY TIME to TIME` | A contact that falls in this time is due at its end. |
| `split WHO as PARTY PLAN` | They go off as a new party. |
| `join WHO to PARTY` | They join a party, and take up its plan. |
| `weather fair`, `poor` or `storm` | The weather changes. |
| `done STAGE WHO` | Camp has taken that stage's action for them. |
| `missing STAGE NAME... "NOTE"` | They're reported missing. |
| `hurt STAGE NAME... "NOTE"` | They're reported hurt. |
| `standdown NAME...` | All their `hurt` reports end. |

WHO is one or more people or parties. A party means everyone who was in it at the time, so name the
people if any of them isn't accounted for. The last three entries take only people's names.

A PLAN is `every 8h calls 09:00 12:00 back 22:00 "East ridge"`, of which only `every` is required.
The next promised contact is the soonest of the next call, the return, and `every` after the last
contact. A route that's empty or blank is no route.

A `plan`, `split` or `join` by itself isn't contact. People are held to their earlier plan too until
they're heard, and the board says so. When a party reports a change itself, or a dead zone, put it
after the message, and it counts from when they were heard:

    15:00 relay Summit heard 13:40 via Refugio; plan Summit every 12h

A `checkin` or `relay` can carry any number of changes, each after a `;`, in any mix of `plan`,
`deadzone`, `split`, `join`, `missing` and `hurt`. No other entry can have one after it.

    12:00 relay Summit heard 09:50 via Hut; plan Summit every 1h; deadzone Summit 10:00 to 14:00

They all count from when it was heard, in the order written, and each is checked with those before
it already made. So a dead zone can be for a party that an earlier change formed, but not a later
one. A contact that one change asks for, and a later one excuses, was never missed: above, Summit is
accounted for until 14:00. A party's `plan` has to come before its `deadzone`, which it would
otherwise drop. A `;` in quotes is part of the note or route, and any other needs a change after it.

A `plan` by itself, or after a `checkin`, corrects one from the same minute. A `relay` can't. If the
party already got a plan in the minute that it was heard, by `depart`, `split` or `plan`, even
earlier in the same relay, the relay's has to have the same `every`, calls (in any order), `back`
and route as the one that stands. That plan then counts as no change. Otherwise the relay is
refused, as only the keeper can tell which is right. A route left out differs from a route given.

A message doesn't account for those that it reports as joining, unless it names them too:

    18:00 checkin Summit Lake; join Lake to Summit

### A call that's heard twice
A hut often relays a call that camp has already entered.

In a relay, a party's name accounts only for those who were in it both before and after all the
splits and joins that earlier lines have for the minute heard. Anyone else has to be named, or heard
later. So this doesn't account for Dev:

    09:00 checkin Ana Ben; join Dev to Summit
    09:30 relay Summit heard 09:00 via Hut

A relay's own names may have been in the field only until the minute heard. A party that emptied in
that minute accounts for nobody, and someone who returned stays at camp. The names in its changes
have no such allowance.

A relayed `split` is refused if an earlier line gave its new party's name a plan or dead zone that
dates from the minute heard or later. And if an earlier line's `split` or `join` from that minute
covered someone, by their name or their party's, even if it was undone, then a relayed `split` or
`join` is refused if it would put them in any party but the one where earlier lines left them. Only
the keeper can tell which is right. One message may still move anyone else twice.

**A repeated dead zone or report still counts as a new one,** so leave those out of the relay. A
zone can come back after a plan has dropped it, and an injury after its `standdown`.

## People who are missing or hurt
A report is a line by itself, or one of a message's changes, and then counts from when that was
heard. Several may stand for one person. No report or `standdown` is contact, or changes Promised.

    09:00 checkin Lake; missing search Carla "Lost below the moraine"
    09:20 hurt rescue Ben "Broken leg"

Someone who's **missing** is overdue at once, counted from their earliest standing `missing` report,
or their deadline if that's sooner. The report's stage and all milder ones are reached at once, and
graver ones follow as for a contact due at that time. A `done` counts if it's on a later line than a
standing `missing` report of them, or counts for their missed contact. From the report's minute on,
a party's name in a message doesn't account for them, so the check-in above is for all but Carla. A
message that gives their own name, heard after that minute, ends the report.

A report that someone is **hurt** asks for its stage's action alone, until a `done` on a later line.
Contacts, escalation on silence and Next go on as without it. A `standdown` ends it, and no message
does.

A `return` with their own name ends all their reports. With only their party's name, it leaves them
out in that party. A party's name in `split`, `join` or `done` still includes them.

A report is refused if they weren't in the field at its time, or have returned since. So is a
relayed `missing` for someone who's been heard since, as only the keeper can tell if they were
really counted, and a `standdown` for someone with no `hurt` report standing.

The board counts and lists each person in the first group that applies: missing, hurt, overdue or
accounted for. A status such as `HURT, MISSING 2h15m, stage 3 (rescue)` gives the gravest stage
that's reached or reported, and a Reports section lists each report that stands.

## The library
[overdue.stet](overdue.stet) lists what the library exports. Start with
[src/expedition.stet](src/expedition.stet), and see [src/entries.stet](src/entries.stet) for the
entries and the reasons for refusing one. The library reads no clock and no file. In a project that
has run `stet add FOLDER camp/overdue`:

```stet
import camp/overdue { Entry, Expedition, NewParty, Plan, Stage, Table }

fn main() {
  call = Stage { name: "call", action: "Call on every channel", fair: 30m, poor: 30m, storm: 0s }
  var camp = Expedition(Table([call]))

  start = Clock.now()
  party = NewParty { who: ["Ana"], name: "Summit", plan: Plan { longest_silence: 6h } }
  camp.record(Entry { at: start, event: :arrive(["Ana"]) })
  camp.record(Entry { at: start, event: :depart(party) })

  for status in camp.statuses(start + 7h) {
    alert = status.alert else continue
    for stage in alert.to_do { Console.print("{status.name}: {stage.action}") }
  }
}
```

`overdue.replay` makes an Expedition from a log's text, and `overdue.render` lays out the board.
`camp.route(party)` gives a party's latest route, and `camp.route_when_heard(person)` the one that
someone was on when last heard.

A `Message` lists its `changes` in order. If any of them is refused, none is made.

A report is the change `:report(Report { kind, stage, who, note })`, and a standdown is the event
`:stand_down(names)`. A status lists its standing `reports`, and has an `alert` while there are any.
The alert's `overdue_since` is none for someone who's only hurt.

## What's proved, and what's tested
The rules below are proved of the library's `Expedition`, for every entry. Reading the log and
printing the board are only tested.

*Word* of someone is camp seeing them leave or return, or a message that accounts for them and was
heard after their last contact. A party's name doesn't account for someone who was missing by then,
and doesn't bring back anyone who has a report standing.

- Everyone who has arrived is listed once, in one party or at camp. An entry moves just those that
  it names, from when it happened, and where anyone was before then doesn't change.
- Each party has, at each time, just the plan and dead zones that the entries gave it. A new plan or
  a new party takes over no dead zone that was declared before it.
- A message's changes all count from when it was heard, each on top of those before it. A plan that
  follows its party's dead zone is refused, and no dead zone is lost to a later change in its
  message, unless that gives the party's name to a new one.
- A relay never replaces or erases a plan that the log has, from any time. Nor does it take away the
  dead zones of one from the minute heard or later. If it reports the same plan as that minute's,
  that counts as no change in all of these rules. If it reports another, it's refused. So is its
  `split`, if the new party's name has a plan or dead zone from that minute or later.
- A relay doesn't move anyone whom an earlier `split` or `join` from the minute heard covered, even
  one that was undone. It's refused if any of its changes would put them in another party.
- Word of someone sets their last contact to when they were heard, and says who relayed it. A
  party's name accounts for just those who were in it then and weren't missing, or for nobody if an
  earlier message gave that name for the same time. In a relay it accounts only for those who were
  also in it just before, and for nobody if the party was formed at that very time. Nobody else's
  last contact changes, nor does their deadline unless the entry has a plan, dead zone, split or
  join.
- Everyone in the field has a deadline. It's the first time by which any plan that they've been on
  since their last contact asks for another, and which none of that plan's dead zones excuses. It's
  never later than that. It's earlier only if they had already missed it, and there has been no word
  of them since. A deadline that stood only partway through a message isn't one that they missed.
- Without word of someone, a plan, split or join doesn't release them from any plan from before its
  own time. If it's later than every other entry, it doesn't put off their deadline at all. This
  leaves out a message that also has a dead zone, and a move that's undone in the same minute.
- Everyone has just the reports that the entries have made of them and haven't ended. Only an entry
  that gives their own name ends one: a return ends all, a standdown ends the `hurt` ones, and a
  message that isn't a repeat ends the `missing` ones from before it was heard. Until then they're
  in the field, and are never shown as accounted for.
- Time never lowers anyone's alert, and nor does a report or any other entry that brings no word of
  them. The exception is their own standdown, which lowers just the alert for being hurt. Nothing
  else but their own return lowers that one.
- Someone is shown as overdue just when their deadline has passed or they're missing, counted from
  the earliest of their deadline and their standing `missing` reports. They're at the gravest stage
  that's reached or reported. A `missing` report reaches its stage and all milder ones. Any other is
  reached once they're late by the wait for the present weather, and never before its shortest wait.
- Someone's list of actions has just the stages that they've reached and those that their `hurt`
  reports ask for, until a `done` names them or their party. For a stage that's reached, the `done`
  has to follow their deadline or a standing `missing` report. For an injury, it has to follow that
  report. A `done` that didn't give their own name stops counting if a relay moves them, from before
  it, to a party that it didn't name, even if the relay's next change puts them back.
- The library never gives a blank route for a party or a person.
- A refused entry changes nothing. A check-in or relay that's in order, names only people or parties
  that were in the field, and reports no change is never refused. For a relay, it's enough that each
  was in the field just before it was heard. Nor is a report by itself refused if it's in order, has
  a known stage and a note, and names only people who are in the field.

These rules count a repeated `deadzone` or report as a new one, so they don't stop a repeated dead
zone from putting off a deadline.

The proofs are about calls that return. That no entry makes the library panic or hang is only
tested. `statuses` checks at run time that it isn't asked about a time before the last entry.

Only tested, against a slow model that counts minute by minute:
- Which other entries are accepted, which are refused, and the reason that's given. That includes
  accepting a change that only an earlier one in its message makes possible.
- Finding whether a relay's party was formed at the very time heard, and so accounts for nobody.
- The promised time that's shown beside a deadline, and the "earlier plan" mark.
- Each party's route, and the one that each person was on when last heard.
- Just which stages past weather has brought on, and which action is upcoming, and when.
- Reading a log and replaying it up to a time, and the board's counts, people, "Reports", "Do now",
  "Next" and "Routes".

It's also only tested that late relays leave everyone where they'd be if the news had come at once.
The exception is someone who turns out to have joined a party that has returned, who stays out.

What a `#` does is tested at drawn points in drawn lines. Other mistakes in the log's syntax or its
table, the rest of the board, and the command's options and exit codes are tested by examples.

A log of 100 people and 100,000 entries replays in about two seconds. It takes about 15 if every
entry adds a dead zone and the plans never change.
