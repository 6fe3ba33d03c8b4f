# Notes

## Open questions
The brief leaves these open. Each says what the app does today.

- **Who sets the wait after diving?** The dive center does, since it answers for divers' safety. It starts at 24 hours, and can be 12 to 72, so that a slip such as 2 for 24 is refused.
- **May a manager change a flight?** No. The brief says that only the front desk may, so a manager who covers the desk needs a front desk account.
- **Can a dive be entered before it has ended?** No. The log holds what has happened, and the countdown says how long is left for another dive.
- **Is the wait kept for each guest?** No, for the party, as the brief has it. Guests who leave separately are entered as separate parties.
- **Are seats counted?** No. The airline sells them, and the front desk confirms the seaplane on which it got them.
- **May a party with no confirmed seats dive until the latest seaplane's deadline?** Yes, and so may one whose seaplane was canceled. If the latest then turns out to be full, it has dived too late for any other. The alternative is to close diving a seaplane earlier until seats are confirmed.
- **What if a party checks out and then misses its seaplane?** The app can't tell, so it shows "Past takeoff" and no problem, even if the flight is then moved. The front desk has to release its seats or confirm others. The alternative is to show a problem for every such party until it's marked as left.
- **May a party that has dived too late be checked out?** Yes, and it can be marked as left after a warning, since it may go by boat. The alternative is to refuse both until its plan is mended.
- **Can a dive be logged for a party that's marked as left?** No, and the rest of its boat is refused with it, until it's taken off the form or brought back. So nobody is warned for a party that's still in Malé. The alternative is to accept dives until its flight has gone.
- **Does editing a service change a seaplane that flew earlier today?** Yes, as it should for a delay. So moving the 07:00 to 15:00 at noon offers it again today. For a new season, give the service a last day and add another. The alternative is to ask from which day an edit applies.

## Rules that must always hold

### Who may see and do what
Nobody joins by themselves: a manager invites each person and gives them a role. Someone who isn't signed in sees nothing about any guest.

| Role | Sees | Changes |
|-|-|-|
| Front desk | Every party, dive, warning and seaplane | Parties and their flights, the timetable, the times to connect and to check out, which seaplane a party takes, and whether they've checked out or left |
| Dive center | The same | The dive log, and the wait after diving |
| Observer, such as a villa host | The same | Nothing |
| Manager | The same, and everyone's email address | Who can sign in, and their roles |

### Planning
1. Every seaplane that's suggested or confirmed lands in time to leave the full connection time before the party's flight.
2. The wait after diving runs from the end of the party's latest dive to the seaplane's takeoff, in whatever order the dives were logged. No seaplane that takes off inside that wait is suggested or can be confirmed. For a party with no seaplane, the wait runs to its flight.
3. The seaplane that's suggested is the latest that works. One that's canceled or has taken off doesn't work.
4. A party that ends its last dive by the time shown has waited in full at takeoff.
5. A plan that no longer works says so on both teams' screens, until it's mended or the party has left.
6. A change that brings a last dive or a checkout forward, or breaks a plan, warns both teams. So does one that keeps a party that dived too late on the ground for longer, or takes the last seaplane that works from a broken plan. Each team acknowledges for itself alone.
7. A dive is never refused for being too close to takeoff. It happened, so it's logged. Both teams are warned, unless the log already has a dive that ended at least as late.

### Working together
8. Only the front desk changes flights. Only the dive center changes dives.
9. A change made from an old screen never overwrites a colleague's newer one, even if that put back what the screen shows.
10. Nobody can rewrite a party's history.

## Other rules
- Every time is Maldives time (UTC+5), whatever the device's time zone or clock says.
- A seaplane is looked for on the day of the flight and the seven days before, so an early flight gets one on the day before, and a night in Malé.
- Once a seaplane is confirmed, the deadlines count back from it, even if a later one would work. If it's retimed, they follow. If it's canceled or no longer connects, they count back from the latest that does connect, and the party is marked as having a problem.
- A new resort has 180 minutes to connect, and checks guests out 60 minutes before takeoff. A margin that's met to the minute is met.
- A seaplane can be canceled for today or a later day, and put back. To move just one day's, cancel it and add a service whose first and last day are that day.
- A flight that has already gone can't be entered. One that no seaplane works for can, and the party is marked as having a problem.
- Inviting someone again before they've accepted sends a new link. It's refused if the name or the role differs, since that would overwrite the earlier invitation.
- A party can be deleted only while it has no dives in the log.
- A dive that ended over a week ago is refused, as a likely slip in the date.
- The front desk may confirm any seaplane that works, since the latest may be full.
- A party stays on the board until the front desk marks it as left. It can't be changed after that, unless it's brought back.
- Nobody is warned about a party that has left. If it's brought back with a problem, or with an earlier deadline than it left with, both teams are warned then.
- A warning ends when its team acknowledges it, or the party leaves. Observers and managers see it until both teams have.
- While a party has dived too late for its seaplane, its checkout is on hold, and that day's sheet says that it must not board.
