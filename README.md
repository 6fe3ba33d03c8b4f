# Island Departure Countdown

A Maldivian resort's planner. It works backward from each party's flight home to its seaplane, its checkout and its last dive, and counts down to them for the front desk and the dive center. The dive center books its boats here, so that a late dive is caught beforehand. When a flight is retimed, one save can move every party on it. A form shows what a change would do before it's saved, and a change that hurts a plan warns both teams. NOTES.md has the roles and the rules.

The app can't know who boarded a seaplane. For 60 minutes after takeoff, a party that has checked out is taken to be on its confirmed one, and reads "Past takeoff" even if it missed it. From then on it has the problem "Seaplane has gone", even if it was on board, until the front desk marks it as left or changes its seats.

Nor can it know when a boat's divers surfaced. From the minute that a boat leaves until it's logged or canceled, it counts as a dive that ends at its planned end, for every party on it that's on the island. So if the boat runs late, the wait that's shown is too short, and a seaplane inside the real wait can be confirmed, until the boat is logged. If it ends early, or a party stayed ashore, the wait is too long until the boat is logged or the party is taken off it.

A flight is known by its number, date and time, since two share a number and a date once one has slipped past midnight. So a party on the same flight that was entered with another time isn't moved with the rest, and has to be edited alone. The form names it, and says that it won't move.

## Starting it
    ADMIN_EMAIL=you@example.com ADMIN_PASSWORD=… stet run    # then open http://127.0.0.1:8080

Sign in as that manager, and under People invite someone for the front desk and someone for the dive center. `stet run` prints their links in place of mailing them. The front desk then enters the timetable and the flights, which a manager can't. Any manager can demote or disable another.

`stet test` runs the tests, and needs Node 22.15 or later and Chromium. `stet prove` proves the claims.

## What's proved
Of the planner, for any timetable, flight, dives and boats. Here a party's dives include each boat that's out, by its planned end, unless the party has left:
- A suggested seaplane is in the timetable, isn't canceled, has yet to take off, leaves the full time to connect, and takes off at least the full wait after every one of the party's dives.
- Nothing in the timetable that works is later than the suggestion. There's a suggestion whenever a seaplane works on the day of the flight or in the week before.
- The deadlines count back from the confirmed seaplane for as long as it flies and connects, and otherwise from the latest in that week that's yet to go and connects.
- A dive that ends by the last-dive time has had its full wait at takeoff, and a later one hasn't. Checkout is exactly its margin before takeoff.
- A boat moves no deadline, and doesn't change the suggestion or the wait until it leaves.
- A plan has the problem "Dived too late" exactly when the wait runs past its flight, past the seaplane that its deadlines count back from, or past a confirmed seaplane that still flies, whether or not that connects.
- A plan has each of its other six problems when that's true, and at no other time. But a party that has dived too late doesn't also get "Checkout overdue" or "Seaplane has gone".
- A plan with no problem leaves the full time to connect and the full wait, even after the boats that the party is booked on. A party whose seaplane works, and whose boats end in time, has no problem until its checkout has passed.
- No party that has seats stays on the board with no problem an hour after its confirmed seaplane took off.
- The seaplane that's named after a late dive is the first in the timetable that's past the wait and has yet to take off. The flight that's named with it is the earliest that leaves the full time to connect.
- The dates and times of flights and seaplanes are taken as UTC+5.

Of every change that the server saves, including any kind that's added later:
- Only the front desk changes a party, its flight, its seats or whether it has left, or the timetable and its margins. Only the dive center changes dives, boats and the wait.
- A party, a service, a boat or a margin is changed or deleted only after it has been compared with what the caller saw, and each change raises its revision, the number that gives away an old screen. A dive leaves the log only when it's named by its id. That the page sends what its screen showed is only tested.
- The same goes for changing an account's role, and for disabling, enabling or withdrawing it. An invitation sets a role with no such comparison, and that a second one doesn't overwrite the first is only tested.
- A party that has dived too late is checked out, and one whose wait is running is marked as left, only if the call says that its question gave an end of the wait that's no earlier than the real one. That the page asks that question, and sends what it said, is only tested.
- A seaplane is confirmed only if it's in the timetable, isn't canceled, has yet to take off, leaves the full time to connect, and takes off at least the full wait after the party's logged dives and its boats that are out.
- A party is put on a boat, or kept on one whose end is made later, only if it hasn't checked out or left, and the boat ends by its last-dive time.
- A warning is saved for each party on the island whose last dive or checkout the change brings forward, or whose plan it gives a new problem, and so whenever a boat that ended in time for a party no longer does. One is also saved if a party that has dived too late now has to wait longer, or a broken plan loses the last seaplane that works. The warning's words and times are only tested.
- Until a party's flight departs, a warning is saved for a logged dive that ended later than any other in the party's log, if its wait runs past the flight or past a confirmed seaplane that still flies. Nothing else warns about a party that has left.
- A party that's added or brought back with a problem gets a warning. Finding the deadlines that it left with, to warn of earlier ones, is only tested.
- Nobody edits or removes an entry in the history, or makes one in another's name. A team acknowledges only for itself.
- A party that has dives in the log, or is on a boat, isn't deleted. One that has left can only be brought back, be taken off a boat, or have its dives changed before its flight departs.

Of the calls that the server takes today:
- From a screen that's up to date, the front desk can confirm any seaplane that works. The dive center can log any dive of the last week, and remove any dive, for a party that's on the island or whose flight has yet to depart, whatever its plan. That other valid changes are accepted is only tested.
- From a screen that shows a party as it is, the front desk can check it out, mark it as left or undo either, unless a question is due that wasn't asked or gave too early an end.
- The dive center can book any boat that ends in the future and that all of its parties may join, and no other. From a screen that's up to date, it can cancel any boat, and log one that's out with any dive that the log would take. If an edit changes a boat's end, the new end is in the future.
- Logging a boat saves a dive, at the time that was entered, for each party chosen under "Who dived". Neither has to match the booking. It keeps every earlier dive, and removes the boat, so that it can't be logged twice. A dive that's logged by hand leaves the boats alone.
- An edit that's accepted saves the flight, seats, stage, service, cancellation, booking or margin that was asked for. So does adding a party, a service or a boat. Deleting one, and saving who a party is, are only tested.
- A move of a whole flight that's accepted gives its new date and time to every other party on the island that had the same number, date and time. It changes nothing else about them but their revision. If the number is changed to another flight's, or the date and time stay the same, it moves none of them.
- A move never changes a party that has left, or one whose flight has another number, date or time. A plain edit changes no other party.
- The rest of a move is only tested: which numbers count as the same, the box and the names on it, the names of those that won't move, and that a refusal or a crash never moves just some of the parties.
- Acknowledging covers only the warnings that were named.
- The screens are sent the saved timetable, every boat in the order of their ends, and every party on the island with all of its dives and boats.
- Each team is sent just the warnings that it has yet to acknowledge. Once a party has left, those are only the warnings of a late dive that was logged after it left.
- A party that has left is still sent while it's on a boat, while such a warning is about it, or until its flight departs. Offering it under "Who dived" is only tested.

Of the page's countdowns:
- They run only to the plan's own last dive and checkout. One for diving runs only while a dive that ended now would have its full wait, and one for checkout never runs for a party that has dived too late. That a countdown shows when it should is only tested, as are the deadline that's written under it and the clock that it goes by.
- A party counts as one that must not board its flight exactly while the wait after one of its dives is running, and runs past that flight. Saying so is only tested, and for a party that has left, a screen says so only while it has a warning about that party.
- A party on the island has a red status exactly when its plan has a problem.
- A boat counts as too late for a party exactly when the party is on the island and on that boat, and the boat has yet to leave and ends after the party's last-dive time, or there's no such time. Putting the label on that boat is only tested.

The compiler checks that a party's name, villa and note are read only through one function, which takes a signed-in user, that the page never makes up by hand what a button says was seen, and that every field for several parties is the one that objects to unpicked text.

These proofs are about calls that return, and take Stet's store and libraries on trust. Those about saved changes don't cover rows that another release saved.

## What's only tested
Everything else, including the words for dates, times and refusals, a form's preview, that unpicked text stops a form, when a screen says "Can't fly until", the marks on seats that are inside the wait, the words of the questions before a party goes, the question before a seaplane that clashes with a boat, the marks on such seaplanes, what the history says of a boat, the count of broken plans, how the screens draw what's above, and signing in. Scenes run the real page and server through old screens, colleagues acting at once, lost replies and crashes, and call each route as each role. Two of them test that a visitor's replies don't depend on whether there's a party, and that only a manager's depend on an email address. Two draw their steps, for what's done in a field for parties and for what happens to a wait. The suggestion is also compared with a slow model. A device with a wrong clock is tested against a fake server.

That only a manager sets someone else's name is checked on every save.

## Where things are
- share/ is the planning, which both the server and the page use. Start at share/planner.stet.
- src/ is the server. src/state.stet has the data and its rules, src/access.stet says who may do what, and src/old_screens.stet what a change has to have seen. The screens' tests are in src/screens/.
- site/ is the page, which starts in site/src/app.stet.

The page uses Stet's look, data tables, dialogs, menus, toasts, icons and MultiSelect. It leaves out `relative_time`, since a countdown needs hours and minutes by the server's clock, and `tabs` for the timetable's days, since any date can be chosen. The boats are a list and not a data table, since they have one order and nothing to sort or filter by.

## Putting it online
Stet's pages are experimental. After a saved type changes, run `stet accept` and commit saved/.

For a hosting service, run `stet release --verify --target x86_64-linux-gnu` and then `stet deploy docker`, which adds a Dockerfile and out/backup. Ship everything in out/, and give it these settings. `stet doc DEPLOY BACKUPS` has the rest.
- HOST=0.0.0.0 serves other machines, and PORT is 8080 by default. HOSTS lists the names that people call it by, separated by commas, such as notes.example.com or a router's nas.lan or nas.fritz.box. The server refuses any other, apart from an address or a local name such as localhost.
- STET_BEHIND_PROXY=https says that a proxy in front of it handles TLS. With no proxy, as on a local network, set it to `none`. Passwords and cookies then travel unencrypted.
- DATA is the folder that it saves in, which has to be on a disk that lasts. After the first start, set DATA_THERE=1, so that it won't start empty if that disk is missing. Back it up with `out/backup --from FOLDER --to NEW_FOLDER`, and never with cp.
- ADMIN_EMAIL and ADMIN_PASSWORD add a manager. Use an address that's yours, since its mail can reset the password. If no manager can sign in, a new address adds another.
- SMTP is the mail relay's HOST:PORT, and SMTP_LOGIN is user:password@HOST if it needs a login. MAIL_FROM is the sender's address, and SITE_URL is where a mail's links lead.
