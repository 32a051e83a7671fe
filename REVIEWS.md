# Reviews

## 2027-01-08, of 12e1745
Two bugs were found.

### What was tried
- By hand: several changes in a message, ties within a minute, late and repeated relays, reused party
  names, midnight, huge and odd durations, odd text, and time zones.
- The example log cut short at every byte, given twice, with CRLF and a BOM, and through a link. Also
  the board piped back in, and a full disk.
- 3,000 drawn logs. None panicked, and a check-in's changes gave the same board as separate lines
  (`missing` aside). Repeating their messages as relays showed bug 1, and the first question below.
- The library through its exports: a message that's refused at its last change, an empty name, and
  the earliest and very late times.
- 100 people and 100,000 check-ins took 0.1 s, but 14 s with a dead zone in every one, and a quarter
  of that log took 0.9 s. A season of 30 people and 4,400 such check-ins took under 0.1 s.

### Bug 1: a repeated relay erases a later plan, and hides an overdue person
```text
stage call after 30m "Call"
stage search after 4h "Search"
2027-01-08
05:00 arrive Ana Carla Dev
06:00 depart Ana Carla as Summit every 12h
06:00 depart Dev as Lake every 12h
09:00 checkin Summit Lake; join Lake to Summit; split Carla as Lake every 8h "Shore"
10:30 plan Lake every 1h "Glacier"
11:00 relay Summit Lake heard 09:00 via Hut; join Lake to Summit; split Carla as Lake every 8h "Shore"
```
Run it with `--at 2027-01-08T16:00`. The last line only repeats the 09:00 call, which the hut overheard.

**Right answer:** the board that the log gives without its last line, or else a refusal of that line.
That board has Carla `OVERDUE 4h30m, stage 2 (search)`, asks for `call` and `search`, gives Lake's
route as Glacier, and exits with 1. She has been on `every 1h` since 10:30 and hasn't been heard, and
NOTES.md's rule 8 says that no deadline is later than such a plan allows. Rule 5 says that a repeat
of old news never lowers an alert. NOTES.md does let a relay give an emptied party's name to a new
one, but only one new Lake was ever formed here, and it also says that a relayed move is refused if
it could mix up two parties with the same name.

**What it did:** `0 overdue, 3 accounted for`, and exit code 0, with no warning. Carla isn't due until
17:00, and Glacier is nowhere on the board.

A dead zone is lost in the same way. With `10:30 deadzone Lake 16:00 to 23:00` in place of the 10:30
plan, Carla should be accounted for at 20:00, but is `OVERDUE 3h00m`.

### Bug 2 (small): a blank route wipes out the real one
```text
stage call after 30m "Call"
2027-01-08
05:00 arrive Ana
06:00 depart Ana as Summit every 4h "East ridge"
07:00 checkin Summit; plan Summit every 1h " "
```
Run it with `--at 2027-01-08T12:00`.

**Right answer:** Routes has `Summit  East ridge`, as it does with `""`, or else the line is refused.
A space gives no route, and NOTES.md says that a plan which gives none keeps the party's last one.

**What it did:** Ana is overdue, Routes has `Summit` with nothing beside it, and East ridge is nowhere
on the board.

### For the owner to decide
These look deliberate, but each was seen, gives no error, and could hurt someone. They start from
Ana, Ben and Carla leaving at 06:00 as `Summit every 4h "East ridge"`.

1. **Should a repeat undo a correction?** After `07:00 checkin Summit; split Carla as Lake every 8h`
   and `07:00 join Carla to Summit`, a relay of the first line puts her back in Lake. At 12:00 she's
   accounted for, and not an hour overdue. A repeated `deadzone` likewise comes back after a `plan`
   from its minute has dropped it.
2. **Should a comment be able to hide a report?** `07:00 checkin Summit # windy; missing search Carla
   "Lost"` accounts for Carla, with exit code 0. So does a relay with `via Hut #B; missing ...`.
3. **Should a radio call keep the promise to be back?** On `every 24h back 18:00`, a check-in at 18:00
   leaves a party that never returns accounted for until 18:00 the next day.
4. **Should a new party with no route show its old one?** After `07:00 checkin Summit; split Summit
   as Upper every 1h`, all three go overdue with no route on the board at all.
5. **Should a relayed plan put off someone that it doesn't name?** After `08:00 checkin Ben`, `09:00
   relay Ana heard 07:00 via Hut; plan Summit every 12h` moves Ben's deadline from 12:00 to 20:00.
6. **Should a report that's dated ahead of the clock leave the exit code 0?** At 09:00, `13:00 missing
   search Carla "Lost"` shows only as `Not counted: 1 later entry`.
7. **Should there be a longest dead zone?** A slip in the year, as in `deadzone Summit 08:00 to
   2028-01-08T14:00`, keeps a silent party accounted for all year. The board does show the date.
8. **Should a time take the date of its own entry?** Under the date line 2027-01-09,
   `2027-01-10T01:10 relay Summit heard 01:05 via Hut` is heard a day early. It isn't word of anyone
   who was heard later on the 9th, so they go overdue.
9. **Should a repeat bring back an injury?** A relay that repeats a `hurt rescue` from before its
   `done` and `standdown` asks for the rescue again.

## 2027-01-09, of 95e3362
Two more bugs were found. The code is the same as in the review above, so its two are still open.

### What was tried
- 8,000 drawn logs with late relays, reports, `done` and weather, each compared with the same news
  entered on time. In 18 the late log had someone in another place, a later last contact or one
  action fewer, all as NOTES.md allows. In the rest, no alert was lower and no route differed.
- 5,000 drawn logs with ties. Nothing changed that shouldn't with each line entered twice, another
  party's lines in between, names such as `missing`, `09:00` and `山`, or a move across New Year or a
  leap day. `--at` gave the same board as cutting the log there. None panicked.
- By hand: one call entered in two wordings, reports that meet `done` and `return`, dates around
  midnight, bad options, and README.md's two examples, from a release and from another project.
- 8,800 plans, moves or reports for someone who's never heard took under a second. With overlapping
  dead zones in their place, 2,200 took 1 s and 4,400 took 9 s.

Every example below follows these lines, and its board is for 12:00 unless it says otherwise.
```text
stage call after 30m "Call"
stage search after 4h "Search"
2027-01-08
05:00 arrive Ana Ben Dev
06:00 depart Ana Ben as Summit every 4h "East ridge"
06:00 depart Dev as Lake every 1h "Shore"
```

### Bug 1: a relay of a call that's already entered clears someone whom nobody heard
```text
09:00 checkin Ana Ben; join Dev to Summit
09:30 relay Summit heard 09:00 via Hut
```
Ana and Ben radio that Dev is to join them. The hut overhears that call, and passes it on under their
party's name. No change is entered twice, so README.md's warning doesn't cover this.

**Right answer:** Dev is `OVERDUE 5h00m, stage 2 (search)`, with exit code 1, or else the relay is
refused. That's his status without the relay, and also with it if the first line says `Summit` for
`Ana Ben`, who are the same people. NOTES.md says that a second line for the same call isn't word of
anyone, and its rule 5 that a repeat of old news never lowers an alert. README.md's proved rule
permits the wrong answer, as it only discounts a name that an earlier message gave.

**What it did:** `0 overdue, 3 accounted for`, and exit code 0. Dev's last contact is `09:00 via
Hut`, and the search and his route are gone from the board.

It does the same if the relay ends in `; join Dev to Summit`, although README.md says that a message
doesn't account for those that it reports as joining. Either line by itself then leaves Dev overdue.

### Bug 2 (small): a relay is refused if the party rejoined or returned in that minute
```text
09:00 checkin Summit Lake; join Lake to Summit
09:30 relay Summit Lake heard 09:00 via Hut
```

**Right answer:** the board without the relay, which has all three accounted for. NOTES.md says that
a message that's no newer than someone's last contact is accepted, "even if it's from that very
minute".

**What it did:** no board, exit code 2, and `line 8: nobody was in Lake at that time`, though the line
above has Lake heard then. After `09:00 checkin Dev` and `09:00 return Dev`, a relay of Dev from 09:00
is refused too. A test in src/late_news.tests allows these refusals, but no rule tells the keeper.

### For the owner to decide
These follow the written rules, but each was seen, gives no error, and could hurt someone.

1. **Should a relay's short times be on the day that it was heard?** Under the date line 2027-01-09,
   `00:10 relay Summit heard 2027-01-08T21:00 via Hut; plan Summit every 48h back 23:30` has them back
   a day late. At 06:00 they're accounted for, and not 6h30m overdue.
2. **Should a dead zone be able to start hours before it's declared?** `09:00 checkin Summit; deadzone
   Summit 02:00 to 2027-01-09T06:00` is meant for the small hours, but excuses them from 09:00 on. At
   23:00 they're accounted for, and not 10 hours overdue.
3. **Should a first `missing` report ask again for a search?** After `11:30 done search Dev`, `15:00
   missing search Dev "Seen on the glacier"` asks for no search, though it gives a new place.
4. **Should an action for one person's injury count for another who's missing?** After `09:00 checkin
   Summit`, `09:05 hurt search Ben "Leg"`, `09:10 missing call Ana "Lost"` and `09:20 done search
   Summit`, no search is ever asked for Ana.
5. **Should one message both account for someone and report them missing?** After `09:00 missing
   search Ben "Lost"`, `10:00 checkin Ana Ben; missing call Ben "Still looking"` drops the search and
   its note, and shows Ben as heard at 10:00.
6. **Should weather that's corrected in the same minute count?** If the search has `storm 1h`, `11:30
   weather storm` and `11:30 weather fair` ask for Summit's search at once, and not at 14:00. A plan
   or move that's corrected like that never took effect.
