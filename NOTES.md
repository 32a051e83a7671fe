# Notes

## Open questions
SPEC.md is a short brief, so these were decided here. Each errs toward a false alarm.

- **Can camp change a plan for people it hasn't heard?** It can add to what they owe, but not excuse
  them. They're held to the old plan as well as the new one until they're heard. The same goes for
  someone who changes party.
- **What does weather do?** It's one setting for the whole area: fair, poor or storm. The table may
  give a stage a shorter wait in worse weather. Weather never excuses a missed contact.
- **Is a dead zone a place or a time?** A time, declared for one party, since camp doesn't know where
  a party is. It counts only from when it's declared, so it can't explain away a contact that was
  already missed.
- **Who does a party's name account for?** Everyone who was in that party when it was heard. If
  camp isn't sure of them all, it has to name the people.

## Rules that must always hold
1. Everyone is in exactly one party or at camp.
2. Nobody is in the field without a next promised contact.
3. A relayed message counts from when the party was actually heard.
4. A check-in clears only the people it accounts for.
5. Silence never lowers an alert: not time, better weather, a new plan, a late dead zone, a change
   of party or an action taken.
6. A dead zone puts a contact off until the zone ends, and no longer.
7. An entry that's refused changes nothing.
