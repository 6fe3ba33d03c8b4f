# Reviews

## 2027-01-09, at 7eff93f
One bug, and six gaps for the owner. Each case starts as those of the ticket "Move a flight for every party on it" do: it's Monday 1 March at 14:00, with the usual margins, and TMA 101 (07:00), TMA 202 (11:30 to 12:15) and TMA 303 (16:00) fly daily. Sato, Rossi and Okafor are on Wednesday's EK653 at 18:00, and Patel is on Thursday's.

### What I tried
- **In scenes:** a colleague's change while the box is shown, followed by a tick, more typing, a long pause or a reload. A ticked save across an outage and a restart. Changes behind an open question, two people editing one boat, a double click, forms left open over midnight, and years from 1000 to 9999. The countdowns and statuses around takeoff, bringing a party back, and the gaps below.
- **On the built server, with Chromium:** dates typed key by key, odd spaces in flight numbers, markup and emoji in a name, and a device's clock that jumps. Calls from a stranger, the wrong roles, and accounts just demoted or disabled. With 300 parties, 30 services, 6,000 dives and 20 boats, nothing was slow. Two desks moved those 300 at once 12 times, with the server killed within 60 ms in 9 of them, and no flight was ever split.

### Bug
**"Dived too late" disappears from a party that still holds seats inside its wait, once those seats no longer connect.**

Input:
1. Confirm Sato on Wednesday's TMA 202.
2. On Tuesday at 15:00, log a dive for Sato that ended at 14:00, and have both teams acknowledge the warning.
3. On Wednesday at 08:00, Sato rightly reads "Dived too late", the day's sheet has "Sato (must not board)" under TMA 202, and Check out would ask first. Now change Sato's flight to 15:00.

The right answer: Sato still reads "Dived too late", as well as "Won't connect". TMA 202 still flies, Sato is still confirmed on it, and it takes off 2 h 30 min inside the wait. NOTES.md says that while a party has dived too late for its seaplane, the sheet says that it must not board, and Check out asks first. Rule 2 runs the wait to the flight only for a party with no seaplane, and rule 7 counts "a confirmed seaplane that still flies".

What it did: the only problems are "No seaplane" and "Won't connect". The board and "Needs attention" no longer mention the dive, Sato is gone from the day's sheet, and Check out goes through with no question. On Sato's screen, TMA 202 goes from "Too soon after their latest dive" to "Lands 15 min too late to connect", and is still "Confirmed". So a desk that settles for a connection that's 15 minutes short would fly a diver inside the wait. The wait now shows only in the Dives card and the history, and in the question before Mark as left.

### For the owner to decide
Each of these follows NOTES.md or README.md, but could hurt a guest. I saw each, and the worst come first.

1. **Should two flights that share a number and a date move together?** This is NOTES.md's open question, and it also bites the other way round. Move Wednesday's three to Thursday 01:30, and then delay Patel to 19:45 with the box ticked. All three go to 19:45, so their checkout is Thursday 15:00, after their real flight has gone. Nobody is warned, and neither the box nor the preview says that they fly at 01:30.
2. **Should a party that has left follow its retimed flight, or at least be mentioned?** Rossi dives until Tuesday 17:00 and is marked as left. EK653 is then brought forward to 15:30 for everyone, which is inside Rossi's wait. Rossi stays at 18:00, and the board says "all is well". If it's delayed to 23:00 instead, a dive for Rossi is refused at 18:30, since "their flight has departed".
3. **Should "must not board" outlast a party's leaving?** A party whose unlogged boat ended on Monday at 16:00 has its flight moved to Tuesday 11:00, and is marked as left. Its warning ends with neither team having acknowledged it, and the board says "all is well". Nor is anyone warned about a party that has left when the wait is raised to 48 hours, past its flight.
4. **Should a boat be logged with a dive that ended before it left?** Log Sato's boat of Tuesday 09:00 to 11:30 with 01:30, as a slip for 13:30. It's saved with no question, and Sato can then be confirmed on Wednesday's 07:00, which is only 22 hours after the boat set out.
5. **Should a boat that has been out be moved to a later day with no question?** At Tuesday noon, change the date of Patel's unlogged boat of that morning to Wednesday. Its dive stops counting, and Patel can be confirmed on Tuesday's 16:00. Canceling a boat says that it will count toward nobody's wait, and this doesn't.
6. **Should "EK0653" and "EK-653" match "EK653"?** They don't, so those parties aren't offered, and keep the old time.
