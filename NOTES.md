# Notes

## Open questions
There are none.

## Rules that must always hold
1. Everyone is in exactly one party or at camp.
2. Nobody is in the field without a next promised contact, and nobody's deadline is later than any
   plan that they've been on since their last contact allows.
3. A dead zone puts a contact off until the zone ends, and no longer.
4. A message counts from when the party was actually heard, and so do all of its changes, in the
   order written.
5. A message clears only the people it accounts for. A relayed party name never accounts for someone
   who only came into that party in the minute heard. That includes someone who was in both an old
   and a new party of that name in that minute.
6. A relay never replaces a plan that the log already has for the minute heard, nor erases any other
   plan from an earlier line.
7. A relay never undoes an earlier line's move from the minute heard. Nor can it move someone away
   and back if an earlier line moved them in that minute.
8. Silence never lowers an alert: not time, better weather, a new plan, a late dead zone, a change
   of party, an action taken, a `missing` or `hurt` report or a repeat of old news.
9. Only an entry that gives a person's own name ends a `missing` or `hurt` report of them, and until
   then they're never shown as accounted for.
10. An action counts only for those that it named, and those who were then in a party that it named.
11. The board always gives the route, if there was one, that an overdue person was on when last
    heard.
12. An entry that's refused changes nothing.

## Other rules
These are the rules that neither SPEC.md nor README.md gives.

### Contacts and plans
- A contact is missed once its time has passed, and not at that time itself.
- An early contact stands in for one listed call at most, and only if it's nearer to that call than
  to the call before, or to when the plan was agreed. It never stands in for the return.
- Any contact at or after the `back` time keeps that promise, even by radio. The party then isn't
  overdue until its next call or `every`, however long it stays out.
- There's no longest `every`. A deadline past the year 9999 is shown as 9999-12-31.
- Someone who's heard in the same minute as a change of plan or party is held to just the new plan.
- A plan or a move that's replaced in the same minute never took effect, and such a plan's dead
  zones go with it. The one entered last stands, as far as rules 6 and 7 allow.
- A new plan that gives no route keeps the party's last one, even from a plan that it corrects. A
  new party takes none over, so if it gives none, the board may have no route for its people at all.
- A missed contact that a late dead zone or a relayed change would have excused stays on the board
  as it was, and doesn't gain the "earlier plan" mark.

### Dead zones
- A dead zone is a time, declared for one party, and not a place. It includes its start but not its
  end, and zones that touch run together. It has no longest length.
- It dates from when it's declared, and counts only from then, so it can't explain away a contact
  that was already missed. One that starts before it's declared is still accepted.
- It only excuses contacts that are owed under the plan it was declared under. If a zone and a plan
  date from the same minute, the order of their lines says which came first.
- It doesn't excuse someone who had left the party by the minute it was declared. Those who join
  later share it.
- A `plan` after its party's `deadzone` in one message is refused even if it's only a repeat. It's
  accepted if a `split` between them has given the name to a new party.

### Messages and relays
- A message's own names mean who they did before any of its changes, so it can't be from a party
  that it forms. A `missing` report anywhere in it keeps a party's name from accounting for them.
- A name counts once for each minute that it was heard in, so a second line for the same call isn't
  word of anyone. Anyone who's put in a party after its message was entered has to be named or heard
  later.
- A message that's no newer than someone's last contact is accepted, and doesn't count as word of
  them, even if it's from that very minute. Any changes that it reports still go into the party's
  history, as far as rules 6 and 7 allow, but can't clear their alert.
- A relay can't be from a party that was both formed and emptied in the minute heard, or from
  someone who both left camp and returned in it.
- A relayed plan is compared with the one for its minute as that was written, without any route that
  it only kept from another. A call that's listed twice counts once.
- A relayed plan releases those who were heard after its time, even if it doesn't name them. If Ben
  checked in at 08:00 on `every 4h`, a relay of `every 12h` from 07:00 puts him off to 20:00.

### Parties and moves
- A party ends when it's empty, and its name can then be used for another party, even in the same
  message, but not for a person.
- Someone at camp joins a party in the field by departing as a party of their own, and then joining.
- A `depart` isn't a move for rule 7, but a `join` to the party that they're already in is.
- A relayed split or join releases those it moves from any plan that their old party agreed after
  they had left, unless they've already missed its contact.
- A relayed split or join is refused if the log has later news of anyone that it moves. A later
  split or join is such news if it moves them, their old party or their new one by name, even to
  where camp had them already, but a report isn't. It's also refused if it could mix up two parties
  that had the same name.
- A party's later check-in, return or `done` doesn't count for someone who is then found, by a
  relay, to have joined it before that.
- A `done` stops counting for someone whom a relay moves from before it, unless it named them or
  each party that the relay moves them to, even if its next change puts them back.

### Reports and actions
- `done` counts only for a contact that was already missed when it was entered, or for a report on
  an earlier line. It may be entered before its stage is reached, and that action then isn't asked
  for, unless a later `hurt` report asks for it.
- A `done` for a party counts for each member's own alert, whoever's alert it was meant for.
- A message can both name someone and report them missing. It's then their last contact and ends
  their earlier `missing` reports, so only the new one stands.
- A report doesn't take back a contact from an earlier line. After `09:00 checkin Summit`, a
  `missing` report from 09:00 is accepted, even by relay, and the last contact stays at 09:00.
- A name that's given twice in one report counts once. A note that's empty or blank is no note.
- A relayed report of someone who has returned since is refused even if they've gone out again.
- Someone whom a party's `return` left out stays in that party after their reports end, until they
  return too.

### Weather, names and times
- The weather is one setting for the whole area, and is fair until the log says otherwise. It never
  excuses a missed contact. Weather that's corrected in the same minute still counts.
- The escalation table is fixed for the whole log.
- Names are matched exactly, including their case. `as`, `to`, `heard`, `via`, `calls`, `every` and
  `back` can't be names, but `missing`, `hurt` and `standdown` can.
- A party that's named `camp`, in any case, is shown as `party camp`.
- A time without a date is on the day of the last date line, even in an entry that's dated in full
  or a relay that was heard on another day.
- An entry that's later than the board's time, even a report, doesn't affect the exit code unless
  it's refused.
- Times have no zone, so a change to or from daylight saving time isn't allowed for.

### The library
- A `Message` with no `via` is a check-in, even if it was heard before it's entered. The rules for
  relays don't apply to it.
- The library doesn't round times. For it, "the same minute" in these rules means the same moment.
