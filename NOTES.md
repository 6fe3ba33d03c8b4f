# Notes

## Rules that must always hold

### Who may see and do what
1. Nobody joins by themselves: a manager invites each person and gives them a role. Someone who isn't signed in sees nothing about any guest.
2. Each role sees and changes only what this table gives it. So a manager who covers the desk needs a front desk account.

| Role | Sees | Changes |
|-|-|-|
| Front desk | Every party, dive, boat, warning and seaplane | Parties and their flights, the timetable, the times to connect and to check out, which seaplane a party takes, and whether they've checked out or left |
| Dive center | The same | The dive log, the boats, and the wait after diving |
| Observer, such as a villa host | The same | Nothing |
| Manager | The same, and everyone's email address | Who can sign in, and their roles |

### Planning
3. Only a seaplane that works is suggested or can be confirmed, and the suggestion is the latest. One works if it isn't canceled, has yet to take off, takes off after the party's wait, and leaves the full time to connect.
4. The wait runs from the end of the party's latest dive, in whatever order the dives were logged. For a party on the island, a boat that's out counts as a dive that ends at its planned end.
5. A party that ends its last dive by the time shown has waited in full at takeoff.
6. A party on the island is "Dived too late" whenever its wait runs past the seaplane that it counts down to, its flight, or its seats on a seaplane that flies. Seats count whether or not they connect, and even once the wait is over.
7. Nobody is put on a boat that ends after their last-dive time.
8. A plan that no longer works says so on both teams' screens, until it's mended or the party has left. No party stays on the board with no problem an hour after its confirmed seaplane took off.

### Warnings and questions
9. Both teams are warned of a change that brings a last dive or a checkout forward, breaks a plan, makes a booking too late, keeps a party that dived too late on the ground for longer, or takes the last seaplane that works from a broken plan. Each team acknowledges for itself alone.
10. A dive of the last week can be logged for a party that's on the island, or whose flight has yet to depart. It happened, so it's never refused for being too close to takeoff. Both teams are warned if it ended later than any other in the party's log, and its wait runs past the flight or past seats on a seaplane that flies. Nothing else warns about a party that has left.
11. Nobody goes without the question that's due. Check out asks first if the party has dived too late, and Mark as left while its wait is running. Each gives the end of the wait, and the front desk may go on, since the party may go by boat. If the question wasn't asked, or gave too early an end, nothing is saved: the front desk is told that something has changed, and pressing again asks.

### Working together
12. A change made from an old screen never overwrites a colleague's newer one, even if that put back what the screen shows. Nor does it log a boat that has since been changed, logged or canceled.
13. Nobody can rewrite a party's history.
14. With the box ticked, a flight moves for all of the other parties on it, or for nobody. A party on another flight, or one that has left, is never moved.
15. A form never reports success while leaving out a party that it shows. While a field for parties holds text that wasn't picked, other than spaces, its form saves nothing, keeps what was entered, and says at that field that the text has to be picked or cleared.

## Other rules

### Times and margins
- Every time is Maldives time (UTC+5), whatever the device's time zone or clock says.
- A new resort has 180 minutes to connect, and checks guests out 60 minutes before takeoff. A margin that's met to the minute is met.
- The wait after diving starts at 24 hours, and can be 12 to 72, so that a slip such as 2 for 24 is refused.
- A flight that has already gone can't be entered. One that no seaplane works for can, and the party is marked as having a problem.
- A dive that ended over a week ago is refused, as a likely slip in the date.

### Seaplanes
- A flight that's too early for that day's seaplanes gets one on an earlier day, and a night in Malé.
- Seats aren't counted. The airline sells them, so the front desk may confirm any seaplane that works.
- If a confirmed seaplane is retimed, the party keeps its seats, and its deadlines follow.
- A party with no confirmed seats, or whose seaplane was canceled, may dive until the latest seaplane's deadline, though that seaplane may turn out to be full.
- A seaplane can be canceled for today or a later day, and put back. To move just one day's, cancel it and add a service whose first and last day are that day.
- Editing a service also changes a seaplane that flew earlier today, as it should for a delay. So moving the 07:00 to 15:00 at noon offers it again today. For a new season, give the service a last day and add another.

### Problems and warnings
- While a party is "Dived too late", its checkout is on hold, and "The way home" isn't shown. It keeps any "Won't connect" or "No seaplane". The day's sheet says "must not board" under each of its seaplanes that's inside the wait, and the party's list marks such seats as too soon until they take off.
- A screen says that a party can't fly only until the end of its wait, and only before then. A warning, the history or a preview that has any other end says "Their wait was then due to end", and not in red.
- A party that hasn't checked out has the problem "Seaplane has gone" from its confirmed seaplane's takeoff. One that has checked out gets it an hour later, even if that seaplane no longer connects. Neither does if it was canceled.
- "Broken plans" counts the parties on the board that have a problem, and each that has left while a warning on that screen says that it must not board.
- A warning about a party on the island ends when its team acknowledges it, or the party leaves. Observers and managers see any warning until both teams have acknowledged it.

### Parties and people
- The wait is kept for the party, and not for each guest. Guests who leave separately are entered as separate parties.
- Inviting someone again before they've accepted sends a new link. It's refused if the name or the role differs, since that would overwrite the earlier invitation.

### Moving a flight for every party on it
- When a flight's date or time is changed, the form offers a box, unticked at first, that names the other parties on that flight and moves them too. They're the parties on the island, checked out or not, whose flight has the number, date and time that this party's had. Numbers match whatever their capitals and spaces.
- There's no box if there's no such party, or if the number is changed to another flight's. A tick counts only while its box is shown, and not once a colleague has given this party another date, time or number.
- With or without a box, a form whose date or time is changed, and whose number isn't, names each party on the island that has that number and date but another time. It gives that time, and says that the party won't move. It leaves out any that already has the new date and time.
- The others get only the new date and time. The preview covers each, and each gets the history entry and warnings that it would get alone.
- If the front desk changes one of the others while the box is shown, or changes who they are, the next save with it ticked is stopped.

### Boats
- A boat has a date, a time that it leaves, a later time on that day when its last dive should end, an optional site, and one or more parties. A new or changed end has to be in the future. A party may be on several boats, even at the same time.
- A booking is also refused if any party on it has checked out or left, or has no last-dive time. The refusal names each party that's in the way and says why, as the form does beforehand.
- A boat can be edited or canceled until it's logged. An edit is checked like a booking for the parties that it adds, and for all of them if it makes the end later. So a party that has left stops the end from being made later, unless it's taken off in the same edit.
- The Diving screen lists the boats, earliest end first, and a party's screen lists its own. Its history has each change to its own bookings, even after it has left, but not who else joins or leaves the boat.
- Until a boat leaves, a party on it is "Booked too late" if the boat ends after its last-dive time, or it has no such time. That doesn't put its checkout on hold, and its status shows any other problem first. The Diving screen labels it "too late" on each boat that gives it that problem.
- A party's list of seaplanes marks each that works but would have it booked too late. Confirming one asks first, and the front desk may go on.
- From the minute that it leaves until it's logged or canceled, a boat reads "Out", or "To log" from its planned end. Its leaving saves no warning. A party that it makes "Dived too late" is told that the boat isn't logged yet, and isn't counted under "May still dive".
- Only a boat that's out can be logged. That logs the dives and ends the booking for everyone on it, or does neither. A party that was already "Dived too late" by the planned end may get no further warning.

### A party that has left
- A party stays on the board until the front desk marks it as left. After that only its dives can be changed, unless it's brought back.
- It stays on its boats, labeled as having left, and can be taken off them. They count for nothing about it unless it's brought back, or the dive is logged.
- Until its flight departs, it's offered under "Who dived" as having left, and its dives are among the latest. From that minute its dives can't be logged or removed. The refusal names it, and saves nothing for the rest of its boat.
- The warning of a late dive stays until its team acknowledges it, even after the flight, after the dive is removed, or if the party is brought back and leaves again.
- That warning's words go by the log and the wait as they are now. They say that the party has left and when it may fly, and while a wait that isn't over runs past the flight, that it must not board.
- If it's brought back with a problem, or with an earlier deadline than it left with, both teams are warned then. Its old warnings also come back, for a team that never acknowledged them.
