# Notes

## Open questions
None.

## Rules that must always hold

### Who may see and do what
Nobody joins by themselves: a manager invites each person and gives them a role. Someone who isn't signed in sees nothing about any guest.

| Role | Sees | Changes |
|-|-|-|
| Front desk | Every party, dive, boat, warning and seaplane | Parties and their flights, the timetable, the times to connect and to check out, which seaplane a party takes, and whether they've checked out or left |
| Dive center | The same | The dive log, the boats, and the wait after diving |
| Observer, such as a villa host | The same | Nothing |
| Manager | The same, and everyone's email address | Who can sign in, and their roles |

### Planning
1. Every seaplane that's suggested or confirmed lands in time to leave the full connection time before the party's flight.
2. The wait after diving runs from the end of the party's latest dive to the seaplane's takeoff, in whatever order the dives were logged. No seaplane that takes off inside that wait is suggested or can be confirmed. For a party with no seaplane, the wait runs to its flight.
3. The seaplane that's suggested is the latest that works. One that's canceled or has taken off doesn't work.
4. A party that ends its last dive by the time shown has waited in full at takeoff.
5. A plan that no longer works says so on both teams' screens, until it's mended or the party has left.
6. A change that brings a last dive or a checkout forward, or breaks a plan, warns both teams. So does one that keeps a party that dived too late on the ground for longer, or takes the last seaplane that works from a broken plan. Each team acknowledges for itself alone.
7. Until a party's flight departs, a dive of the last week can be logged for it, even if it has left. It happened, so it's never refused for being too close to takeoff. One that has the party flying inside its wait, by its flight or by a confirmed seaplane that still flies, warns both teams, unless the log already has a dive that ended at least as late.
8. No party stays on the board with no problem an hour after its confirmed seaplane took off.

### Boats
9. Nobody is put on a boat that ends after their last-dive time, and a change that makes a booking too late warns both teams.
10. For a party on the island, a boat that's out counts as a dive that ends at its planned end, wherever the wait matters. So no seaplane is suggested or can be confirmed inside the wait after it.

### Working together
11. Only the front desk changes a party's flight, its seats, or whether it has left. A manager who covers the desk needs a front desk account. Only the dive center changes dives, boats and the wait.
12. A change made from an old screen never overwrites a colleague's newer one, even if that put back what the screen shows. Nor does it log a boat twice.
13. Nobody can rewrite a party's history.

### Moving a flight
14. With the box ticked, a flight moves for all of the other parties on it, or for nobody.
15. A party on another flight, or one that has left, is never moved.

### Nothing hides a wait
16. A form never reports success while leaving out a party that it shows.
17. A party on the island with seats inside its wait, on a seaplane that flies, is always "Dived too late".
18. Nobody is checked out or marked as left without the question that's due.

## Other rules
- Every time is Maldives time (UTC+5), whatever the device's time zone or clock says.
- A seaplane is looked for on the day of the flight and the seven days before, so an early flight gets one on the day before, and a night in Malé.
- Once a seaplane is confirmed, the deadlines count back from it, even if a later one would work. If it's retimed, they follow. If it's canceled or no longer connects, they count back from the latest that does connect, and the party is marked as having a problem.
- A party with no confirmed seats, or whose seaplane was canceled, may dive until the latest seaplane's deadline, though that seaplane may turn out to be full.
- The wait after diving starts at 24 hours, and can be 12 to 72, so that a slip such as 2 for 24 is refused.
- The wait is kept for the party, and not for each guest. Guests who leave separately are entered as separate parties.
- Seats aren't counted. The airline sells them, and the front desk confirms the seaplane on which it got them.
- A new resort has 180 minutes to connect, and checks guests out 60 minutes before takeoff. A margin that's met to the minute is met.
- A seaplane can be canceled for today or a later day, and put back. To move just one day's, cancel it and add a service whose first and last day are that day.
- Editing a service also changes a seaplane that flew earlier today, as it should for a delay. So moving the 07:00 to 15:00 at noon offers it again today. For a new season, give the service a last day and add another.
- A flight that has already gone can't be entered. One that no seaplane works for can, and the party is marked as having a problem.
- Inviting someone again before they've accepted sends a new link. It's refused if the name or the role differs, since that would overwrite the earlier invitation.
- A party can be deleted only while it has no dives in the log, and is on no boat.
- While a field for parties holds text that wasn't picked, other than spaces, its form saves nothing. It keeps what was entered, and says at that field that the text has to be picked or cleared.
- A dive can't be logged before it has ended. One that ended over a week ago is refused, as a likely slip in the date.
- The front desk may confirm any seaplane that works, since the latest may be full.
- A warning about a party on the island ends when its team acknowledges it, or the party leaves. Observers and managers see any warning until both teams have acknowledged it.
- While a party has dived too late for its seaplane, its checkout is on hold, and that day's sheet says that it must not board. The front desk may still check it out or mark it as left, since it may go by boat. Check out asks first, giving the end of the wait, and so does Mark as left while the wait is running.
- Check out and Mark as left save nothing if an up-to-date screen would ask a question that wasn't asked, or would give a later end of the wait in it. The front desk is told that something has changed, and pressing again asks. Bringing a party back, or undoing its checkout, asks nothing.
- Seats inside the wait count whether or not their seaplane connects. The party keeps "Won't connect", and any "No seaplane", beside "Dived too late". The day's sheet says "must not board" under that seaplane, and the party's list marks it as too soon until it takes off.
- Once a party's wait is over, no screen says that it can't fly. If it's still confirmed on a seaplane inside that wait, it's still marked "Dived too late".
- A warning, the history and a preview say "Can't fly until" only while that time is the end of the party's wait, and is yet to come. Otherwise they say "Their wait was then due to end", and not in red.
- A party has the problem "Seaplane has gone" from its confirmed seaplane's takeoff if it hasn't checked out, and from 60 minutes later if it has. One that has checked out has it even if that seaplane no longer connects. A party that has dived too late, or whose seaplane was canceled, has that problem in its place.
- "Broken plans" counts the parties on the board that have a problem, and each that has left while a warning on that screen says that it must not board.

### Moving a flight for every party on it
- When a flight's date or time is changed, the form offers a box, unticked at first, that names the other parties on that flight and moves them too. They're the parties on the island, checked out or not, whose flight has the number, date and time that this party's had. Numbers match whatever their capitals and spaces. No party can be left out of the box.
- There's no box if there's no such party, or if the number is changed to another flight's. A tick counts only while its box is shown, and not once a colleague has given this party another date, time or number.
- With or without a box, a form whose date or time is changed, and whose number isn't, names each party on the island that has that number and date but another time. It gives that time, and says that the party won't move. It leaves out any that already has the new date and time.
- The others get the new date and time, and nothing else about them changes. The preview covers each, and each gets the history entry and warnings that it would get alone.
- If a colleague changes one of the others while the box is shown, or changes who they are, the next save with it ticked is stopped, and moves nobody. A new dive or boat doesn't stop it.

### Booking a boat
- A boat has a date, a time that it leaves, a later time on that day when its last dive should end, an optional site, and one or more parties. A new or changed end has to be in the future. A party may be on several boats, even at the same time.
- A booking is refused if any party on it has checked out or left, has no last-dive time, or has one before the boat's end. The refusal names each and says why, as the form does beforehand.
- A boat can be edited or canceled until it's logged. An edit is checked like a booking for the parties that it adds, and for all of them if it makes the end later. So a party that has left stops the end from being made later, unless it's taken off in the same edit.
- Checking a party out doesn't mention its boats. It stays on them, and they count for it as for anyone on the island.
- The Diving screen lists the boats, earliest end first, and a party's screen lists its own. Its history has each change to its own bookings, even after it has left, but not who else joins or leaves the boat.
- Until a boat leaves, it moves no deadline and doesn't change the suggestion. A party on it is "Booked too late" if the boat ends after its last-dive time, or it has no such time. That doesn't put its checkout on hold, and its status shows any other problem first. The Diving screen labels it "too late" on each boat that gives it that problem, and so not on one that's out.
- A party's list of seaplanes marks each that works but would have it booked too late. Confirming one asks first, and the front desk may go on.

### A boat that's out
- From the minute that it leaves until it's logged or canceled, a boat reads "Out", or "To log" from its planned end. It isn't in the dive log.
- A boat's leaving is no change, so it saves no warning. A party that it makes "Dived too late" is told that the boat isn't logged yet, and isn't counted under "May still dive".
- Only a boat that's out can be logged. That logs the dives and ends the booking for everyone on it, or does neither. The dives are accepted, and warn, as any others do, so a party that was already "Dived too late" by the planned end may get no further warning.
- Logging a boat is refused if it has been changed, logged or canceled since the form was opened. A dive that's logged by hand leaves the boats alone.

### A party that has left
- A party stays on the board until the front desk marks it as left. After that only its dives can be changed, unless it's brought back.
- It stays on its boats, labeled as having left, and can be taken off them. They count for nothing about it unless it's brought back, or the dive is logged.
- Until its flight departs, it's offered under "Who dived" as having left, and its dives are among the latest. From that minute its dives can't be logged or removed. The refusal names it, and saves nothing for the rest of its boat.
- Both teams are warned of a dive that ended later than any other of the party's, if its wait ends after the flight, or after the takeoff of a confirmed seaplane that the timetable still flies. No other seaplane counts, and nothing else warns about the party.
- That warning stays until its team acknowledges it, even after the flight, after the dive is removed, or if the party is brought back and leaves again.
- Its words go by the log and the wait as they are now. They say that the party has left and when it may fly, and while a wait that isn't over runs past the flight, that it must not board.
- If it's brought back with a problem, or with an earlier deadline than it left with, both teams are warned then. Its old warnings also come back, for a team that never acknowledged them.
