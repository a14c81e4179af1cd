# Observer Sea Cards

A logbook that keeps fisheries observers qualified through recent days at sea.

- **Observers** log their trips. Their card shows which kinds of gear they're qualified for, when each will lapse, and how many sea days would regain one. Each has a chart, and a planner for trying out the next trip.
- **Coordinators** set what each kind of gear requires, and accept or reject trips, with the overlaps and every edit in front of them. Their roster shows who is qualified and who lapses next.
- **Admins** are coordinators who also give out roles. Any admin can demote or disable another.

NOTES.md has the rules, and the questions that the brief left open.

## Starting it

    ADMIN_EMAIL=you@example.com ADMIN_PASSWORD=a-long-password stet run --watch

Open http://127.0.0.1:8081, sign in, and add the kinds of gear and the time zone under Gear. Observers can then join, or be invited from People. `stet run` prints the mail that it would send. It and the tests need Node 22.15 or later, and the page tests need Chromium.

    stet prove --thorough
    stet test --thorough --scripts
    stet accept    # after changing a saved type

## What's proved
These are proved for every mutation, and are also checked on every save (src/state.stet and src/trip_rules.stet):
- No account accepts or rejects its own trip, and only a coordinator's decides anyone's. Nothing stops one person from having two accounts.
- Only its observer logs, edits or withdraws a trip, and a new or edited trip waits for a decision.
- A trip is never deleted or given to someone else. Each change to one raises its revision and has an entry in its history, and no entry is rewritten. What an entry says is only tested.
- No trip is logged as landing after today. Working out today from the time zone is only tested.
- Only a coordinator sets a requirement or the time zone. A trip is only logged with gear that exists, and no kind is deleted.

These are proved of the functions that work out a card (src/qualification.stet and share/):
- The days that count toward a kind of gear are exactly those that an accepted trip with that gear touches, and each counts once.
- A qualification is current exactly when its period has the required days. It's current on every day from today until its lapse date, and not on that date. One that was lost lapsed on the day after it was last current.
- Sailing the days needed without a break meets the requirement, and fewer wouldn't. Choosing the day on which that would start is only tested.

Fetching an observer's trips for those functions, and putting their answers on the screen, are only tested.

Two more are proved of one function each:
- The check before a decision passes only for the revision that the caller says they saw. That accepting and rejecting both make that check, and that the page sends the revision that was opened, are tested.
- An observer can't open another's saved trip or its history. The compiler checks that queries and mutations have no other way in.

## What's only tested
Everything else, including all of the page. Scenes run the real server and page for several people, with stale screens, races, lost replies, crashes and midnight. The forecasts are also compared with counting on a calendar, and two tests look for anything that another observer could learn about a trip. A trip's id does reveal roughly when it was logged.

Cards are worked out afresh from the trips each time. With 100 observers and 15,000 trips, the roster took about 70 ms and the server used about 80 MB, measured once by hand.

## Where things are
- share/ has the counting and the forecasts, which the server and the planner both use.
- src/ is the server. Start at state.stet for the data, and access.stet for who may see and do what.
- site/ is the page, which starts in site/src/app.stet.

The page uses Stet's look, data_table, dialog, toasts, tabs, menus, combobox and icons. It leaves out these parts, which might have fitted:
- **diff_view** compares files and prose, and an edit to a trip reads better field by field.
- **tooltips,** since every explanation is written out, where a phone can show it too.
- **shortcuts,** since accepting a trip should take a look and not one key.
- **`calls.deciding_on`,** for a coordinator's decision only. It lets a second press through, whereas here the buttons stay off until the coordinator says that they've looked again.

## Putting it online
Stet's pages are experimental, and `stet doc KNOWN.pages` lists their known bugs.

For a hosting service, run `stet release --verify --target x86_64-linux-gnu` and then `stet deploy docker`, which adds a Dockerfile and out/backup. Ship everything in out/, and give it these settings. `stet doc DEPLOY BACKUPS` has the rest.
- HOST=0.0.0.0 serves other machines, and PORT is 8080 by default. HOSTS lists the names that people call it by, separated by commas, such as notes.example.com or a router's nas.lan or nas.fritz.box. The server refuses any other, apart from an address or a local name such as localhost.
- STET_BEHIND_PROXY=https says that a proxy in front of it handles TLS. With no proxy, as on a local network, set it to `none`. Passwords and cookies then travel unencrypted.
- DATA is the folder that it saves in, which has to be on a disk that lasts. After the first start, set DATA_THERE=1, so that it won't start empty if that disk is missing. Back it up with `out/backup --from FOLDER --to NEW_FOLDER`, and never with cp.
- ADMIN_EMAIL and ADMIN_PASSWORD add an admin. Use an address that's yours, since its mail can reset the password. If no admin can sign in, a new address adds another.
- SMTP is the mail relay's HOST:PORT, and SMTP_LOGIN is user:password@HOST if it needs a login. MAIL_FROM is the sender's address, and SITE_URL is where a mail's links lead.
