# Notes

## Open questions
- If a party empties and its name is given to a new one in the same minute, should a relay of that
  name from that minute account for someone who was in both? It doesn't, since they're two parties,
  and a false alarm costs less than a missed one.
- Should a relay be able to move someone away and back, if an earlier line moved them in that
  minute? It's refused at the first of the two moves, and so is a relay that repeats both moves of a
  call. "One message may still move someone twice" is taken to be about anyone else.

## Rules that must always hold
1. Everyone is in exactly one party or at camp.
2. Nobody is in the field without a next promised contact.
3. A relayed message counts from when the party was actually heard.
4. A check-in clears only the people it accounts for.
5. Silence never lowers an alert: not time, better weather, a new plan, a late dead zone, a change
   of party, an action taken or a repeat of old news.
6. A dead zone puts a contact off until the zone ends, and no longer.
7. An entry that's refused changes nothing.
8. Nobody's deadline is later than any plan that they've been on since their last contact allows.
9. An action counts only for those that it named, and those who were then in a party that it named.
10. The board always gives the route, if there was one, that an overdue person was on when last
    heard.
11. A relay never replaces a plan that the log already has for that minute, nor erases any other
    plan from an earlier line.
12. Only an entry that gives a person's own name ends a `missing` or `hurt` report of them, and
    until then they're never shown as accounted for.
13. A report never lowers an alert.
14. A log without `missing`, `hurt` or `standdown` gives the same answer as it did before those were
    added, except as rules 15 and 16 allow. So those three words can still be names.
15. All of a message's changes count from when it was heard, in the order written.
16. A log that was accepted when a message took only one change gives the same board as it did then.
    Of those that were refused, only one with a second `;` in a message, or no change after a `;`,
    gets another answer. Both give way to README.md's rules for a call that's heard twice, and for a
    blank route.
17. A relayed party name never clears someone who only came into that party in the minute heard.
18. A relay never undoes an earlier line's move from the minute heard.

## Other rules
- A contact is missed once its time has passed, and not at that time itself.
- An early contact stands in for one listed call at most, and only if it's nearer to that call than
  to the call before, or to when the plan was agreed. It never stands in for the return.
- Any contact at or after the `back` time keeps that promise, even by radio. The party then isn't
  overdue until its next call or `every`, however long it stays out.
- There's no longest `every`. A deadline past the year 9999 is shown as 9999-12-31.
- Camp can add to what people owe without hearing them, but can't excuse them. After a change of
  plan or party, they're held to the old plan as well as the new one until they're heard.
- Being overheard releases people from a plan that camp changed, as a direct check-in does.
- A relayed plan releases those who were heard after its time, even if it doesn't name them. If Ben
  checked in at 08:00 on `every 4h`, a relay of `every 12h` from 07:00 puts him off to 20:00.
- A second line for the same call isn't word of anyone.
- A message's own names mean who they did before any of its changes, so it can't be from a party
  that it forms. A `missing` report anywhere in it keeps a party's name from accounting for them.
- In a check-in, a second plan for a party corrects the first. In a relay it has to be the same as
  the first, even if that came with a `split`.
- A `plan` after its party's `deadzone` in one message is refused even if it's only a repeat. It's
  accepted if a `split` between them has given the name to a new party.
- A message that moves someone twice loses them a later `done`, as two lines would, unless that
  named them or both of the parties that they were moved to.
- A message that's no newer than someone's last contact is accepted, and doesn't count as word of
  them, even if it's from that very minute. Any changes that it reports still go into the party's
  history, as far as rules 11 and 18 allow, but can't clear their alert.
- A relay can't be from a party that was both formed and emptied in the minute heard, or from
  someone who both left camp and returned in it, since neither was out just before it or after it.
- A relayed plan is compared with the one for its minute as that was written, without any route that
  it only kept from another. A call that's listed twice counts once.
- A party's name accounts for everyone who was in it when it was heard, except anyone who had been
  reported missing by then, or whom rule 17 leaves out. If camp isn't sure of them all, it has to
  name the people.
- A party's name counts once for each minute that it was heard in. Anyone who's put in the party
  after that message was entered, or by a change that it reports, has to be named or heard later.
- A dead zone is a time, declared for one party, and not a place. It counts only from when it's
  declared, so it can't explain away a contact that was already missed.
- A dead zone includes its start but not its end, and zones that touch run together. It doesn't
  excuse someone who had left the party by the minute it was declared. Those who join later share
  it.
- A dead zone only excuses contacts that are owed under the plan it was declared under. If a zone
  and a plan date from the same minute, the order of their lines says which came first.
- A new plan that gives no route keeps the party's last one on the board.
- A plan or a move that's replaced in the same minute never took effect. Such a plan's dead zones go
  with it, but its route stays unless another is given.
- Someone who's heard in the same minute as a change of plan or party is held to just the new plan.
- A missed contact that a late dead zone or a relayed change would have excused stays on the board
  as it was, and doesn't gain the "earlier plan" mark.
- Of two moves from one minute, the one entered last stands, as far as rule 18 allows. A `depart`
  isn't a move for that rule, but a `join` to the party that they're already in is.
- A relay may empty a party and then give its name to a new one, if all of that name's plans and
  dead zones on earlier lines date from before the minute heard. A dead zone dates from when it's
  declared, and not from when it starts.
- A relayed split or join releases those it moves from any plan that their old party agreed after
  they had left, unless they've already missed its contact.
- A relayed split or join is refused if the log has later news of anyone that it moves, since a
  check-in from their old party may have counted them wrongly. A later split or join is such news if
  it moves them, their old party or their new one by name, even to where camp had them already. It's
  also refused if it could mix up two parties that had the same name.
- A party's later check-in, return or `done` doesn't count for someone who is then found, by a
  relay, to have joined it before that.
- A party ends when it's empty, and its name can then be used for another party, but not a person.
- A party that's named `camp`, in any case, is shown as `party camp`.
- Someone at camp joins a party in the field by departing as a party of their own, and then joining.
- `done` counts only for a contact that was already missed when it was entered, or for a report on
  an earlier line. It may be entered before its stage is reached, and that action then isn't asked
  for, unless a later `hurt` report asks for it.
- A second `missing` report doesn't ask again for an action that was taken since the first, as long
  as the first stands.
- A report doesn't take back a contact from an earlier line. After `09:00 checkin Summit`, a
  `missing` report from 09:00 is accepted, even by relay, and the last contact stays at 09:00.
- Each `missing` report ends by itself. Being heard between two of them ends just the earlier.
- A stage that's graver than a `missing` report's, and has no wait, is reached once the report's
  time has passed, as for a contact.
- Every report is a new one, even if it repeats another or is relayed from before a `standdown`. A
  name that's given twice in one report counts once. A note that's empty or blank is no note.
- A relayed report of someone who has returned since is refused even if they've gone out again.
- A report isn't later news that makes a relayed split or join be refused.
- Someone who's hurt gets a "(when last heard)" route only if they're also overdue or missing.
- Someone whom a party's `return` left out stays in that party after their reports end, until they
  return too.
- A time without a date is on the day of the last date line, even in an entry that's dated in full.
- The weather is one setting for the whole area. It can shorten a stage's wait, as the table says,
  and never excuses a missed contact.
- The weather is fair until the log says otherwise. The table is fixed for the whole log.
- Names are matched exactly, including their case. `as`, `to`, `heard`, `via`, `calls`, `every` and
  `back` can't be names.
- In the library, a `Message` with no `via` is a check-in, even if it was heard before it's entered.
  The rules for relays don't apply to it.
- The library doesn't round times. For it, "the same minute" in these rules means the same moment.
- Times have no zone, so a change to or from daylight saving time isn't allowed for.
