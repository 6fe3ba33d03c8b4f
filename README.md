# Island Departure Countdown

A Maldivian resort's planner. It works backward from each party's flight home to its seaplane, its checkout and its last dive, and counts down to them for the front desk and the dive center. A form shows what a change would do before it's saved, and a change that hurts a plan warns both teams. NOTES.md has the roles, the rules and the open questions.

## Starting it
    ADMIN_EMAIL=you@example.com ADMIN_PASSWORD=… stet run    # then open http://127.0.0.1:8080

Sign in as that manager, and under People invite someone for the front desk and someone for the dive center. `stet run` prints their links in place of mailing them. The front desk then enters the timetable and the flights, which a manager can't. Any manager can demote or disable another.

`stet test` runs the tests, and needs Node 22.15 or later and Chromium. `stet prove` proves the claims.

## What's proved
Of the planner, for any timetable, flight and dives:
- A suggested seaplane has yet to take off, leaves the full time to connect, and takes off at least the full wait after every one of the party's dives.
- Among the seaplanes that were found for the flight, none that works is later than the one suggested, and there's a suggestion whenever one works. Finding them in the timetable is only tested.
- A plan that has no problem keeps both margins.
- A dive that ends by the plan's last-dive time has had its full wait at takeoff, and a later one hasn't (for any takeoff since 1970).
- If a change brings a last dive or a checkout forward, or gives a sound plan a problem, it counts as a warning. That the warning is then saved and shown is only tested.

Of every mutation on the server, including any that's added later:
- Only the front desk changes parties, flights, the timetable and its margins. Only the dive center changes dives and the wait.
- A seaplane is confirmed only if it has yet to take off and keeps both margins. That it's in the timetable is only tested.
- A party that has dives in the log isn't deleted.
- Each change to a party, a service or a margin raises its revision. That a change from an old screen is then refused is only tested.

The compiler checks that a party's name, villa and note are read only through one function, which takes a signed-in user.

## What's only tested
Everything else, including turning dates and times into Maldives time, the time of checkout, and all that the screens show. Scenes run the real page and server through old screens, colleagues acting at once, lost replies, crashes and a wrong clock, and call each route as each role. The suggestion is also compared with a slow model. That nobody rewrites the history, and that a team acknowledges only for itself, are checked on every save.

## Where things are
- share/ is the planning, which both the server and the page use. Start at share/planner.stet.
- src/ is the server. src/state.stet has the data and its rules, and src/access.stet says who may do what. The screens' tests are in src/screens/.
- site/ is the page, which starts in site/src/app.stet.

The page uses Stet's look, data tables, dialogs, menus, toasts, icons and MultiSelect. It leaves out `relative_time`, since a countdown needs hours and minutes by the server's clock, and `tabs` for the timetable's days, since any date can be chosen.

## Putting it online
Stet's pages are experimental. After a saved type changes, run `stet accept` and commit saved/.

For a hosting service, run `stet release --verify --target x86_64-linux-gnu` and then `stet deploy docker`, which adds a Dockerfile and out/backup. Ship everything in out/, and give it these settings. `stet doc DEPLOY BACKUPS` has the rest.
- HOST=0.0.0.0 serves other machines, and PORT is 8080 by default. HOSTS lists the names that people call it by, separated by commas, such as notes.example.com or a router's nas.lan or nas.fritz.box. The server refuses any other, apart from an address or a local name such as localhost.
- STET_BEHIND_PROXY=https says that a proxy in front of it handles TLS. With no proxy, as on a local network, set it to `none`. Passwords and cookies then travel unencrypted.
- DATA is the folder that it saves in, which has to be on a disk that lasts. After the first start, set DATA_THERE=1, so that it won't start empty if that disk is missing. Back it up with `out/backup --from FOLDER --to NEW_FOLDER`, and never with cp.
- ADMIN_EMAIL and ADMIN_PASSWORD add a manager. Use an address that's yours, since its mail can reset the password. If no manager can sign in, a new address adds another.
- SMTP is the mail relay's HOST:PORT, and SMTP_LOGIN is user:password@HOST if it needs a login. MAIL_FROM is the sender's address, and SITE_URL is where a mail's links lead.
