# Island Departure Countdown

This is a web app for a Maldivian resort. Its guests leave by seaplane to catch a flight home, and divers have to wait a set number of hours before they fly at all. The app works backward from each party's flight to its seaplane, its checkout and its last dive, and counts down to them for the front desk and the dive center.

The dive center also books its boats here, so that a late dive is caught beforehand. When a change hurts a party's plan, both teams are warned. NOTES.md has the roles and the rules.

## An example
Every time here is Maldives time, so take today's date from the top of the Departures screen.

1. Start the server, open http://127.0.0.1:8080, and sign in with this email address and password. That makes you a manager.

       ADMIN_EMAIL=manager@example.com ADMIN_PASSWORD=a-trial-password stet run

2. Under People, invite Aisha (aisha@example.com) to the front desk, and Bo (bo@example.com) to the dive center. The terminal prints a link for each in place of mailing it. Open each link, and choose a password.
3. Sign in as Aisha. Under Timetable, add a seaplane named TMA 202 that takes off at 11:30 and lands at 12:15.
4. Under Departures, add a party named Sato, in villa 12, whose flight EK653 departs at 18:00 on the day after tomorrow.
5. Read Sato's deadlines. The seaplane is that day's TMA 202, and checkout is by 10:30 on that day. The wait after diving is 24 hours, so the last dive reads "end by Tomorrow 11:30".
6. Sign out, sign in as Bo, and go to Diving. A dive can't be logged until it has ended, so to try a late one now, change the wait to 72 hours. Sato's last dive then had to end by 11:30 yesterday.
7. Under "Log a dive", pick Sato, and log a dive that ended yesterday at 14:00. Both teams now see that Sato "Dived too late", with a wait that ends "2 h 30 min after the takeoff", and the first seaplane that Sato may take. Sato's checkout is "On hold".

The example is saved in the folder data/, so delete that to start afresh.

## What's proved
`stet prove` proves these for every input. The proofs are about calls that return, take Stet's store and libraries on trust, and don't cover rows that another release saved. In them, a boat that's out counts as a dive for a party on the island. These are the main claims, and `stet prove --list-claims` lists them all.

### The plan
- A suggested seaplane is in the timetable, isn't canceled, has yet to take off, leaves the full time to connect, and takes off after the full wait. Nothing later works, and there's a suggestion whenever one works on the day of the flight or in the week before.
- The deadlines count back from the confirmed seaplane while it flies and connects, and otherwise from the latest in that week that's yet to go and connects. A dive that ends by the last-dive time has had its full wait at takeoff, and checkout is exactly its margin before takeoff.
- A plan is "Dived too late" exactly when the wait runs past that seaplane, the flight, or seats on a seaplane that flies. It has each other problem exactly when that's true, except that a late dive hides "Checkout overdue" and "Seaplane has gone".
- A plan with no problem leaves the full time to connect and the full wait, even after the boats that the party is booked on.
- A party on the island has a red status exactly when its plan has a problem. A countdown runs only to the plan's own deadline. One for diving runs only while a dive that ended now would have its full wait, and one for checkout never runs after a late dive.

### Every saved change, including any kind that's added later
- Only the front desk changes parties, flights, the timetable and its margins. Only the dive center changes dives, boats and the wait.
- A party, a service, a boat or a margin is changed or deleted only after it's compared with what the caller saw, and each change raises the revision that gives away an old screen. A dive is removed only by its id.
- A seaplane is confirmed only if it works. A party is put on a boat only if it hasn't checked out or left, and the boat ends by its last-dive time.
- A party is checked out or marked as left only if the call says that any question that's due was asked, and gave no earlier an end of the wait than the real one.
- A warning is saved for each party on the island whose deadline comes forward or whose plan gets a new problem. One is also saved if a party that has dived too late has to wait longer, or a broken plan loses the last seaplane that works.
- Until a party's flight departs, a warning is saved for a logged dive that's later than its others, if the wait runs past the flight or past seats on a seaplane that flies. That holds even if the party has left.
- Nobody edits or removes an entry in the history, and a team acknowledges only for itself. A party that has dives or is on a boat isn't deleted.

### Today's calls
- From a screen that's up to date, the front desk can confirm any seaplane that works. The dive center can log any dive of the last week, however late, for a party that's on the island or yet to fly.
- Logging a boat saves a dive for each party that was chosen, keeps every earlier dive, and removes the boat.
- An accepted move of a whole flight gives its new date and time to just the parties on the island that had its number, date and time. If the number is changed to another flight's, no other party moves.
- The screens are sent the saved timetable, every boat, and every party on the island with all of its dives. Each team is sent just the warnings in force that it has yet to acknowledge.

## What's only tested
`stet test` runs the tests, and needs Node 22.15 or later and Chromium. They run the real page and server through old screens, colleagues who act at once, lost replies and crashes. These are tested, and not proved:
- The screens draw the plan, the previews and the history correctly, in the right words and by the server's clock.
- The page asks the questions that are due, sends what its screen showed, and stops a form that holds a name that wasn't picked.
- The right flight numbers count as the same, and a refusal or a crash never moves just some of a flight's parties.
- A party that's brought back is compared with the deadlines that it left with.
- A valid change to a party, the timetable or a margin is accepted.
- People can sign in, each role is refused what isn't its job, a visitor learns nothing about a party, and only a manager sees email addresses.

That only a manager sets someone else's name isn't proved either, but is checked on every save.

## Limits
- The app can't know who boarded a seaplane. A party that has checked out reads "Past takeoff" for an hour, even if it missed it. It then reads "Seaplane has gone", even if it was on board, until the front desk marks it as left or changes its seats.
- Nor can it know when a boat's divers surfaced, so it goes by the planned end until the boat is logged. If the boat runs late, the wait that's shown is too short, and a seaplane inside the real wait can be confirmed. If it ends early, or a party stayed ashore, the wait is too long.
- A boat can be logged with a dive that ended before it left. One that's out can be moved to a later day with no question, and then no longer counts as a dive.
- A party that has left keeps its old flight time, and its warnings end when it's marked as left. If it had no seats, a late dive warns only by its flight.
- Guests who split off as a new party have no dives, until those are logged again.
- If a dive was logged twice, two people who each remove one copy leave none.
- Retiming a service can mend the plan of a party that missed it. Restoring a canceled seaplane has no preview.
- A flight is known by its number, date and time. So a party that was entered with another time isn't moved with the rest, though the form names it. "EK0653" doesn't match "EK653", so such a party isn't even named.
- A flight that's put back by days warns nobody. A party that keeps its old seats just reads "Leaves early".

## Where things are
- share/ is the planning, which both the server and the page use. Start at share/planner.stet.
- src/ is the server. src/state.stet has the data, src/rules.stet has the rules for every change, and src/access.stet says who may do what. The screens' tests are in src/screens/, and what the tests share is in src/helpers/.
- site/ is the page, which starts in site/src/app.stet.

The page uses Stet's look, data tables, dialogs, menus, toasts, icons and MultiSelect. It leaves out `relative_time`, since a countdown needs hours and minutes by the server's clock, and `tabs` for the timetable's days, since any date can be chosen. The boats are a list and not a data table, since they have one order and nothing to sort or filter by.

## Putting it online
Stet's pages are experimental. After a saved type changes, run `stet accept` and commit saved/.

For a hosting service, run `stet release --verify --target x86_64-linux-gnu` and then `stet deploy docker`, which adds a Dockerfile and out/backup. Ship everything in out/, and give it these settings. `stet doc DEPLOY BACKUPS` has the rest.
- HOST=0.0.0.0 serves other machines, and PORT is 8080 by default. HOSTS lists the names that people call it by, separated by commas, such as notes.example.com or a router's nas.lan or nas.fritz.box. The server refuses any other, apart from an address or a local name such as localhost.
- STET_BEHIND_PROXY=https says that a proxy in front of it handles TLS. With no proxy, as on a local network, set it to `none`. Passwords and cookies then travel unencrypted.
- DATA is the folder that it saves in, which has to be on a disk that lasts. After the first start, set DATA_THERE=1, so that it won't start empty if that disk is missing. Back it up with `out/backup --from FOLDER --to NEW_FOLDER`, and never with cp.
- ADMIN_EMAIL and ADMIN_PASSWORD add a manager. Use an address that's yours, since its mail can reset the password. If no manager can sign in, a new address adds another.
- SMTP is the mail relay's HOST:PORT, and SMTP_LOGIN is user:password@HOST if it needs a login. MAIL_FROM is the sender's address, and SITE_URL is where a mail's links lead.
