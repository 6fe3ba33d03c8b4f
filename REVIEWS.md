# Reviews
The four bugs below have been fixed, and so has the first review's first gap, about two flights that share a number and a date. On the other gaps, the owner has said that today's answers stand.

## 2027-01-09, at 7eff93f
One bug, and six gaps for the owner. Each case starts as those of the ticket "Move a flight for every party on it" do: it's Monday 1 March at 14:00, with the usual margins, and TMA 101 (07:00), TMA 202 (11:30 to 12:15) and TMA 303 (16:00) fly daily. Sato, Rossi and Okafor are on Wednesday's EK653 at 18:00, and Patel is on Thursday's.

### What I tried
- **In scenes:** a colleague's change while the box is shown, followed by a tick, more typing, a long pause or a reload. A ticked save across an outage and a restart. Changes behind an open question, two people editing one boat, a double click, forms left open over midnight, and years from 1000 to 9999. The countdowns and statuses around takeoff, bringing a party back, and the gaps below.
- **On the built server, with Chromium:** dates typed key by key, odd spaces in flight numbers, markup and emoji in a name, and a device's clock that jumps. Calls from a stranger, the wrong roles, and accounts just demoted or disabled. With 300 parties, 30 services, 6,000 dives and 20 boats, nothing was slow. Two desks moved those 300 at once 12 times, with the server killed within 60 ms in 9 of them, and no flight was ever split.

### Bug
**"Dived too late" disappears from a party that still holds seats inside its wait, once those seats no longer connect.**

Input:
1. Confirm Sato on Wednesday's TMA 202.
2. On Tuesday at 15:00, log a dive for Sato that ended at 14:00, and have both teams acknowledge the warning.
3. On Wednesday at 08:00, Sato rightly reads "Dived too late", the day's sheet has "Sato (must not board)" under TMA 202, and Check out would ask first. Now change Sato's flight to 15:00.

The right answer: Sato still reads "Dived too late", as well as "Won't connect". TMA 202 still flies, Sato is still confirmed on it, and it takes off 2 h 30 min inside the wait. NOTES.md says that while a party has dived too late for its seaplane, the sheet says that it must not board, and Check out asks first. Rule 2 runs the wait to the flight only for a party with no seaplane, and rule 7 counts "a confirmed seaplane that still flies".

What it did: the only problems are "No seaplane" and "Won't connect". The board and "Needs attention" no longer mention the dive, Sato is gone from the day's sheet, and Check out goes through with no question. On Sato's screen, TMA 202 goes from "Too soon after their latest dive" to "Lands 15 min too late to connect", and is still "Confirmed". So a desk that settles for a connection that's 15 minutes short would fly a diver inside the wait. The wait now shows only in the Dives card and the history, and in the question before Mark as left.

### For the owner to decide
Each of these follows NOTES.md or README.md, but could hurt a guest. I saw each, and the worst come first.

1. **Should two flights that share a number and a date move together?** This is NOTES.md's open question, and it also bites the other way round. Move Wednesday's three to Thursday 01:30, and then delay Patel to 19:45 with the box ticked. All three go to 19:45, so their checkout is Thursday 15:00, after their real flight has gone. Nobody is warned, and neither the box nor the preview says that they fly at 01:30.
2. **Should a party that has left follow its retimed flight, or at least be mentioned?** Rossi dives until Tuesday 17:00 and is marked as left. EK653 is then brought forward to 15:30 for everyone, which is inside Rossi's wait. Rossi stays at 18:00, and the board says "all is well". If it's delayed to 23:00 instead, a dive for Rossi is refused at 18:30, since "their flight has departed".
3. **Should "must not board" outlast a party's leaving?** A party whose unlogged boat ended on Monday at 16:00 has its flight moved to Tuesday 11:00, and is marked as left. Its warning ends with neither team having acknowledged it, and the board says "all is well". Nor is anyone warned about a party that has left when the wait is raised to 48 hours, past its flight.
4. **Should a boat be logged with a dive that ended before it left?** Log Sato's boat of Tuesday 09:00 to 11:30 with 01:30, as a slip for 13:30. It's saved with no question, and Sato can then be confirmed on Wednesday's 07:00, which is only 22 hours after the boat set out.
5. **Should a boat that has been out be moved to a later day with no question?** At Tuesday noon, change the date of Patel's unlogged boat of that morning to Wednesday. Its dive stops counting, and Patel can be confirmed on Tuesday's 16:00. Canceling a boat says that it will count toward nobody's wait, and this doesn't.
6. **Should "EK0653" and "EK-653" match "EK653"?** They don't, so those parties aren't offered, and keep the old time.

## 2027-01-09, a second review, at 1d15060
Three more bugs, and eight more gaps for the owner. The code hasn't changed since the review above, so its bug is still there. Each case starts on Monday 1 March at 14:00, with the same margins and timetable, but with only the parties that it names.

### What I tried
- **In scenes:** old screens after a change to the wait or the timetable, warnings after their cause is undone, two people removing dives, restoring a seaplane, and the gaps below.
- **On the built server, with Chromium:** the dive log, the boats' party pickers, the timetable and the margins, key by key. Half-typed dates, odd numbers, a colleague reordering the timetable under an open form, Back behind a question, the guests' printed sheet, and a session that ends under a form. Acknowledging 3,000 warnings at once took under 5 seconds.
- **Accounts and saved data, which all held:** links that were replaced, withdrawn or disabled, a changed password, two managers demoting each other at once, and a restart with a disabled or taken ADMIN_EMAIL. Data from the first release (17b1239) opens intact. A log that's cut short, or a second server on the same data, is refused. I didn't try backups.

### Bugs
#### 1. A party that's typed under "Who dived", but not picked, gets no dive, and the form reports success
Input:
1. Sato flies on Thursday at 18:00, and Rossi on Tuesday at 18:00.
2. Under "Log a dive", type "Sato" and press Enter. Type "Rossi", and press Tab or click the next field. "Who dived" now shows both names.
3. Leave the time at 14:00, and press "Log the dive".

The right answer: the dive is logged for both, so that Rossi reads "Dived too late" and both teams are warned. Or else the form stops, and says that Rossi hasn't been chosen. A form that shows two names mustn't save one and say that it's done.

What it did: it said "The dive has been logged", and logged only Sato's. Rossi has "No dives", the board says "all is well", and the front desk can confirm Rossi on Tuesday's TMA 202, 21 h 30 min after the dive. The name stays in the field. Typing "Rosi" and Enter in step 2 sends the form at once, with the same result. "Log this boat" and "Book a boat" also drop a name that isn't picked, and they close, so it's no longer on the screen.

#### 2. From an old screen, Mark as left and Check out skip their question if the wait or the timetable has changed
Input:
1. Sato flies on Tuesday at 18:00, is confirmed on Tuesday's TMA 202, and has a dive that ended on Monday at 11:00.
2. On Tuesday at 11:10, check Sato out, and open Sato's screen. The desk's network then drops for 5 seconds.
3. Meanwhile the dive center raises the wait to 48 hours, which warns both teams that Sato dived too late. The desk presses "Mark as left", and its network comes back.

The right answer: it's refused, or the desk is asked first. NOTES.md says that Mark as left asks while the wait is running, and Check out while a party has dived too late. With the network up, it does ask, and says that Sato must not board EK653. If the colleague logs a dive in step 3 instead, the old screen is refused.

What it did: Sato was marked as left, with no question or notice. That ended the new warning before either team had acknowledged it, and the board says "all is well", though the wait runs 17 hours past the flight. Check out also goes through unasked, at 10:20, after the same change or after a colleague moves TMA 202 to 10:45. There the problem and the warning stay.

#### 3. A party whose wait is over is still shown as "Can't fly until…"
Input:
1. Sato flies on Tuesday at 18:00. Log a dive that ended on Monday at 12:00.
2. Raise the wait to 48 hours, and put it back to 24.
3. Move the flight to 22:00, confirm Tuesday's TMA 303, and look on Tuesday at 14:00.

The right answer: nothing says that Sato can't fly, since the wait ended at 12:00. NOTES.md says "Once a party's wait is over, no screen says that it can't fly."

What it did: the board's warning, and the warning and history on Sato's screen, have a red "Can't fly until Wed 3 Mar 12:00". The same screen says "Their wait is over, so they're clear to fly". The warning adds only "Their times have changed again since", and the history nothing. Logging a second late dive by mistake, and removing it, leaves the same kind of label.

### For the owner to decide
Each of these follows NOTES.md or README.md, or isn't ruled out by them. I saw each, and the worst come first.

1. **Should a party that splits take its dives along?** Guests who leave separately are entered as separate parties. Sato's party dives until 13:00, and two of them are then entered as a new party, for Tuesday at 18:00. That one has no dives, and is confirmed on TMA 202, inside its wait. The board says "all is well", and nothing prompts anyone to log the dive again.
2. **Should the dive center be able to say that a boat is running late?** Sato flies on Wednesday at 18:00, and is on Tuesday's boat until 11:30. At noon, changing its end to 13:00 is refused, as too late for Sato, and the dive can't be logged until it has ended. Meanwhile Wednesday's TMA 202 can be confirmed, and all is well.
3. **Should a late dive warn about a party that left without confirmed seats?** Sato flies on Tuesday at 23:00, is counted down to TMA 303, and is marked as left at 15:50. A dive of Monday 20:00 is then logged, 20 hours before that takeoff. Nobody is warned, though they are if the seats were confirmed.
4. **Should removing a dive be stopped if a colleague has just removed another?** Two people log Sato's dive of 13:00, for a flight on Tuesday at 18:00. Both notice, and each presses Remove on a different copy. Both removals are saved, so Sato has no dive, and TMA 202 is suggested inside the wait.
5. **Should a cancellation let a party dive later, and should Restore show what it would do?** Sato flies on Tuesday at 22:00, and is confirmed on TMA 202. Canceling that reopens diving until 16:00, and a dive of 13:00 is logged. Restore then makes Sato "must not board" in one click. Both teams are warned, but there's no preview, as there is for Cancel.
6. **Should retiming a service mend the plan of a party that missed it?** That same party is confirmed on Tuesday's TMA 101 instead, and at noon reads "Seaplane has gone". Moving the service to 15:00, for a new season, makes it "Confirmed" on a seaplane that won't fly today, and all is well.
7. **Should a villa's exact number come first under "Who dived"?** Typing "12" and Enter picks the party in villa 112, if it leaves before the one in villa 12. The field does show whom it picked.
8. **Should a flight that's put back by days warn anyone?** Sato is confirmed on Tuesday's TMA 202, and the flight moves to 12 March. The status is an amber "Leaves early", but nobody is warned, and checkout still counts down to Tuesday, for 10 nights in Malé.
