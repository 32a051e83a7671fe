# Notes

## Open questions
### For the owner to decide
As built, each of these can make an alarm late, or hide something from the keeper.

- **Should a relayed plan release people that it doesn't name?** It does if they were heard after
  its time. If Ben checked in at 08:00 on `every 4h`, a relay that Ana changed their plan to
  `every 12h` at 07:00 puts him off from 12:00 to 20:00. He could be held to both until he's heard.
- **Should being overheard release people from a plan that camp changed?** It does, though they may
  not know of the new one. The alternative is to need a direct check-in.
- **Should a radio call keep the promise to be back?** It does, so a party that calls five minutes
  after its `back` time isn't overdue again until its next call or `every`, however long it stays
  out. The alternative is an alert until it returns or gives a new plan.

These only cause a false alarm or an odd board.

- **Should a message be able to report two changes?** It can't, and a second line for the same call
  isn't word of anyone. So if a relayed plan has already run out, a dead zone from the same call
  can't clear the alert. For now, date the first line a minute earlier.
- **Should there be a longest `every`?** There's none, so a deadline can be past the year 9999, and is
  then shown as 9999-12-31.

### Decided here
SPEC.md is a short brief, so these were decided here. Each errs toward a false alarm.

- **Can camp change a plan for people it hasn't heard?** It can add to what they owe, but not excuse
  them. They're held to the old plan as well as the new one until they're heard. The same goes for
  someone who changes party.
- **What does weather do?** It's one setting for the whole area: fair, poor or storm. The table may
  give a stage a shorter wait in worse weather. Weather never excuses a missed contact.
- **Is a dead zone a place or a time?** A time, declared for one party, since camp doesn't know where
  a party is. It counts only from when it's declared, so it can't explain away a contact that was
  already missed.
- **Who does a party's name account for?** Everyone who was in that party when it was heard. If
  camp isn't sure of them all, it has to name the people.
- **Does a second report of the same contact count?** No. If a relay was heard in the very minute of
  someone's last contact, a change that it reports can't clear their alert. Only a later contact can.

## Rules that must always hold
1. Everyone is in exactly one party or at camp.
2. Nobody is in the field without a next promised contact.
3. A relayed message counts from when the party was actually heard.
4. A check-in clears only the people it accounts for.
5. Silence never lowers an alert: not time, better weather, a new plan, a late dead zone, a change
   of party, an action taken or a repeat of old news.
6. A dead zone puts a contact off until the zone ends, and no longer.
7. An entry that's refused changes nothing.
8. Nobody's deadline is later than any plan that they've been on since their last contact allows.
9. An action counts only for those that it named, and those who were then in a party that it named.
10. The board always gives the route, if there was one, that an overdue person was on when last heard.
11. A relay never replaces a plan that the log already has for that minute.

## Other rules
- A contact is missed once its time has passed, and not at that time itself.
- An early contact stands in for one listed call at most, and only if it's nearer to that call than
  to the call before, or to when the plan was agreed. It never stands in for the return.
- Any contact at or after the `back` time keeps that promise, even by radio.
- A message that's no newer than someone's last contact is accepted, and doesn't count as word of
  them. Any change that it reports still goes into the party's history, as far as rule 11 allows.
- A relayed plan is compared with the one for its minute as that was written, without any route that
  it only kept from another. A call that's listed twice counts once, and `""` is no route.
- A party's name counts once for each minute that it was heard in. Anyone who's put in the party
  after that message was entered, or by the change that it reports, has to be named or heard later.
- A dead zone includes its start but not its end, and zones that touch run together. It doesn't
  excuse someone who had left the party by the minute it was declared. Those who join later share it.
- A dead zone only excuses contacts that are owed under the plan it was declared under. If a zone
  and a plan date from the same minute, the order of their lines says which came first.
- A new plan that gives no route keeps the party's last one on the board.
- A plan or a move that's replaced in the same minute never took effect. Such a plan's dead zones go
  with it, but its route stays unless another is given.
- Someone who's heard in the same minute as a change of plan or party is held to just the new plan.
- A missed contact that a late dead zone or a relayed change would have excused stays on the board
  as it was, and doesn't gain the "earlier plan" mark.
- A relayed split or join releases those it moves from any plan that their old party agreed after
  they had left, unless they've already missed its contact.
- A relayed split or join is refused if the log has later news of anyone that it moves, since a
  check-in from their old party may have counted them wrongly. A later split or join is such news if
  it moves them, their old party or their new one by name, even to where camp had them already. It's
  also refused if it could mix up two parties that had the same name.
- A party's later check-in, return or `done` doesn't count for someone who is then found, by a relay,
  to have joined it before that.
- A party ends when it's empty, and its name can then be used for another party, but not a person.
- A party that's named `camp`, in any case, is shown as `party camp`.
- Someone at camp joins a party in the field by departing as a party of their own, and then joining.
- `done` counts only for a contact that was already missed when it was entered. It may be entered
  before its stage is reached, and that action then isn't asked for.
- A time without a date is on the day of the last date line, even in an entry that's dated in full.
- The weather is fair until the log says otherwise. The table is fixed for the whole log.
- Names are matched exactly, including their case. `as`, `to`, `heard`, `via`, `calls`, `every` and
  `back` can't be names.
- Times have no zone, so a change to or from daylight saving time isn't allowed for.
