# Observer Sea Cards

Fisheries observers ride on commercial boats to record the catch. To stay qualified for a kind of fishing gear, an observer needs enough recent days at sea with it, such as 10 in the last 90. This web app is the logbook that keeps count. It shows who is qualified, when each qualification will lapse, and how many sea days would regain one that's lost.

Three kinds of people sign in to it.
- **Observers** log their trips. Each has a card that shows their qualifications, with a chart and a planner for trying out the next trip. They also see the boats that they're booked on, and log each booking from a form that comes filled in.
- **Coordinators** set what each kind of gear requires. They accept or reject each trip, with its overlaps and edits in front of them, or tick up to 100 and accept them together. Their roster shows who is qualified, who lapses next and who is at sea. From Board they find someone for a boat, book them, and see which bookings need attention.
- **Admins** are coordinators who also admit new accounts, enable disabled ones, set names and give out roles. Any admin can demote or disable another.

NOTES.md has the detailed rules.

## From starting it to a trip on a card
You need Stet, and Node 22.15 or later. Run this in the project's folder, and leave it running. It saves its data in data/, and prints any mail in place of sending it.

    ADMIN_EMAIL=you@example.com ADMIN_PASSWORD=a-long-password stet run --watch

Nobody can accept their own trip, so this example has two people. You are the admin, and Ann is an observer.

1. Wait until it prints "Open http://127.0.0.1:8081", and open that address. Sign in as you@example.com, with the password a-long-password.
2. Go to **Gear**, and press **Add gear**. Name it Trawl, require 10 sea days in a rolling period of 90, and press **Save**. You can set the time zone on that screen too. Until you do, today is the date in UTC.
3. Open the same address in a private window, which will be Ann's. Press **Create an account**, enter ann@example.com, the name Ann and a password such as anns-long-password, and press **Join**. The terminal prints a mail with a code. Enter that code, and press **Join** again.
4. In your own window, go to **People**. Open the menu at the end of Ann's row, choose **Admit…**, and press **Admit**.
5. In Ann's window, press **Log a trip**. Enter the vessel Kestrel, the port Kodiak and the gear Trawl. Say that she sailed 12 days ago and landed yesterday, with 12 hauls of which 9 were sampled. Press **Send for review**.
6. In your own window, go to **Review**, open Ann's trip, and press **Accept**.
7. In Ann's window, go to **My card**. Trawl is now Current, with "12 of 10 sea days in the last 90 days", and lapses in 80 days.

On March 1, 2027, for instance, her trip would be from February 17 to 28, and her card would say "Lapses May 20, 2027".

## What's proved
In short, it's proved that only accepted trips count toward a card and each day counts once, that nobody accepts their own trip, and that a decision is only saved for the version of the trip that it names. The rest of this section gives each proved rule, and says where its proof stops.

The proofs cover the server, and not the page. They say what a request does if it succeeds, so it's only tested that a fair request isn't refused. They take Stet's store and sign-in on trust. Working out today from the time zone is only tested, wherever a rule below mentions it.

### Saved data
These are proved for every mutation, and are also checked on every save (src/account_rules.stet, src/gear_rules.stet, src/trip_rules.stet and src/booking_rules.stet). They're about changes, so they say nothing of rows that an earlier release saved. Who is given which role, and that a mutation saves what was typed, are only tested.
- Only a coordinator accepts or rejects a trip, and never one that the same account logged.
- An account that isn't admitted logs or changes no trip. A new account isn't admitted unless an admin made it, and only an admin admits one. These rules know an account by its saved name, and that each account has one is only tested.
- Only an admin renames someone else, or an account that's admitted.
- A withdrawn trip can't be accepted or rejected, and a rejection has a reason.
- Only its observer logs, edits or withdraws a trip, and a new or edited trip waits for a decision.
- A trip is never deleted or given to someone else. Each change to one raises its revision and adds one entry to its history, which has the person who made the change, its time and what they did. No entry is added otherwise, and none is rewritten.
- No trip is logged as landing after today. Comparing a date with today, for this and for logging a booking, is only tested.
- Only a coordinator sets a requirement or the time zone. The time zone is only set to one that exists.
- Each new requirement adds one entry to its kind's record, with who set it and the program's date. No entry is added otherwise, and none is rewritten.
- A change that's dated after a kind's first day leaves every earlier day judged by the same requirement.
- A trip is only given a kind of gear that exists and isn't retired, and no kind is deleted.
- No trip is logged or edited if that leaves its observer over their allowance of 1,000 history entries in trips that aren't accepted. Adding up what they've used is only tested.
- No booking is made or changed so that it clashes with another open booking of its observer's.
- Only a coordinator makes, changes or cancels a booking. Only its observer logs it, from its sailing day, and together with a new trip of theirs.
- A booking is never deleted or given to someone else. Logging or cancelling one leaves what was booked as it was, and after that it never changes, so it's logged at most once.
- A booking is only made or changed with gear that's in use, and a new sailing day is from today to 730 days ahead.

### Disabled accounts
Only an admin's request enables an account (src/people.stet), and the compiler checks that no other code calls for one to be enabled. That a disabled account can't come back by joining, an invitation or a reset is left to Stet's sign-in.

### Looking again
A trip that's edited after a coordinator opened it has to be looked at again. Each change gives a trip a new revision, and a decision names the revision that it's about.
- It's proved that a trip is only accepted or rejected at the revision that the request names, and that Accept only accepts and Reject only rejects (src/reviews.stet).
- On a trip's own screen, that the request names the revision that the coordinator opened is only tested. The server doesn't know what was opened, and only the browser remembers it. So after signing out, or in another browser, opening the trip counts as the look.
- It's proved that a tick never accepts a trip that has been edited or sent again, so that doesn't depend on the browser (src/state_writers.stet).

### Accepting together
The page sends a list of trips, each with a revision. If the request succeeds:
- It accepts exactly the listed trips that are still waiting at that revision, have had no change since they were logged, and aren't the coordinator's own.
- Each of those gains exactly one entry in its history, with the coordinator, the time and the note. Listing it twice, or sending the request again, adds no second entry.
- No other trip, history or table changes.
- The reply says which of the listed trips this request accepted.

These are only tested:
- A trip that can't be accepted doesn't get the whole request refused, and the reason given for it is right.
- The page lists just the ticked trips, each as it was when it was ticked.
- A request that's sent again gets its first answer.

### Cards and the roster
- A card has its observer's name, and every kind of gear that's in use. Each is worked out from that kind's saved requirements, and from all of that observer's saved trips and nobody else's. So is each standing on the roster, and it's beside the right name and in the right column.
- The days that count toward a kind of gear are exactly those that an accepted trip with that gear touches, and each counts once. Waiting trips only add to the figures for what would be, if they were accepted.
- A qualification is current exactly when its period has the days that the latest requirement asks for. It's current on every day from today until its lapse date, and not on that date.
- One that was lost lapsed on the day after it was last current. That's judged by the last requirement that was set on or before each day, or for a day before the kind was added, by the end of its first day. Reading the earlier requirements and their dates from the record is only tested.
- If it isn't current, someone who is at sea from today until the date that it gives meets the requirement on that date, and no way of sailing from today on would do so sooner. The days to regain it are just those days, less any that they already have.
- The chart and the planner are sent the same days and requirements.

For the roster, the proofs stop at `Roster.new`. So who is listed, and the query that sends its answer to the page, are only tested.

### Bookings
- No booking changes a card or a standing, since those are worked out from trips alone.
- An open booking is Qualified if its observer's accepted trips with that gear meet the requirement on the sailing day. It's Provisional if that also takes their waiting trips or other open bookings, and otherwise Not qualified. A booked day doesn't count if it was logged with that gear only in rejected or withdrawn trips. Choosing which requirement applies on that day, past or future, is only tested.
- An open booking has no verdict exactly when its gear isn't in use.
- In the list of who could go, someone has a clash exactly when one of their open bookings clashes. Otherwise their verdict is counted in the same way, by the latest requirement. So is whether they would be short on landing, and by how many days.

These proofs stop at `judged_for` and `Availability.new`, so the queries that call them are only tested. So are refusing someone who is Not qualified or off the roster, the list's order and lapse dates, what needs attention, the queue's marks, and who is at sea.

### Privacy
An observer can't open another's saved trip, its history, or another's booking. The compiler checks that queries and mutations have no other way in. A few facts are also in the store's keys and indexes, so keeping them secret is only tested.
- For a trip, those are whose it is, whether it's waiting or accepted, when a waiting one was sent, and how long its history is.
- For a booking, they're whose it is, whether it's open, and which trip it became.

## What's only tested
Everything else is only tested. That includes all of the page, withdrawing a sender's invitations, what else a waiting account is refused, the record as Gear shows it, the preview of a changed requirement, a trip's overlaps and effect, searching, and which names are the same.
- Tests called scenes run the real server and page for several people, with stale screens, races, lost replies, crashes and midnight. One follows the example above (src/walkthrough.tests).
- A plain model of the rules takes the same generated steps as the server (src/model.tests). Each call has to succeed exactly when the model allows it, and the cards, histories, roster, bookings, board, queue and list of who could go have to agree afterward.
- A second model does the same for inviting, admitting, renaming, demoting, disabling and enabling, and then tries every link that was mailed (src/people_model.tests).
- The overlaps in the queue and its confirmation are compared with a calendar, for generated trips (src/queue_remarks.tests).
- Each list of bookings is searched for the text of each of its cells (src/searching.tests).
- The screens that judge an observer are searched for a standing, a verdict or a forecast once their gear is retired (src/cards.tests).
- Names with invisible characters anywhere in them are tried as kinds of gear and as species (src/lookalikes.tests).
- Standings are compared with counting on a calendar, with sea days and changes of requirement before, on and after today (share/standing.tests).
- The screens that show typed text are opened with direction controls in every name and note, and measured with the longest unbroken ones (src/screens.tests).
- The built server opens data from before accounts were admitted or requirements recorded, from before bookings, and with names that look alike (test/earlier_data.py).
- The built server answers every query about trips and bookings after a dozen accounts have filled their allowances with the largest trips, and been booked for 730 days each. It then accepts 100 of those trips together, with the longest note (test/full_accounts.py).
- Four tests look for anything that another observer could learn about a trip or a booking. A trip's id does reveal roughly when it was logged.

To run the proofs and then the tests, use these two commands. The page's tests need Chromium. Two scripts need Python 3.9 or later, and one of them is skipped without 4 GB of free disk.

    stet prove --thorough
    stet test --thorough --scripts

## Limits
- **An admin can admit a second account of their own,** and accept its trips. The program can't tell who is behind an address, so it relies on admins to keep each person to one account.
- **Putting the time zone back may reopen a day.** A change of requirement goes by the program's date, so for up to 26 hours after a day ends, a coordinator can put the date back to it and change what it required. If that's a kind's first day, this changes every day before it too. The change is on the record under that date, but the change of time zone isn't recorded.
- **Withdrawn trips use up an observer's allowance for good.** Someone who has logged and withdrawn 500 trips can't log another or send one again. They're told to wait for some to be accepted, but a withdrawn trip can't be, so nobody can free them.
- **A Provisional booking may rest only on another booking,** and needs no attention. Someone with no sea days who is booked for enough training can be booked, not as training, from the day that it lands.
- **An observer can close a booking with no trip to show for it,** by logging it with other dates and withdrawing the trip. It leaves the open board, and no coordinator is told.
- **Two bookings for the same single day can make each other Provisional.** They don't clash, so someone who is one sea day short can have both, with neither marked as training or needing attention.
- **Two observers with one name look the same** in the queue, its filter and the list of who could go. An admin can rename one of them.
- **Dates are only found in English,** with the month's short name, as in "Apr 10" or "17 Sept 2027". That's how the page writes them, whatever the browser's language.
- **Names that look alike by their letters still differ,** such as Trawl with a Cyrillic "а".
- **Only the three lists of bookings search all that their rows show.** Other tables leave out remarks, standings and forecasts, so that a search of the queue for Bo doesn't find everyone who has a Provisional booking.

## Speed
Cards are worked out afresh from the trips each time. With 100 observers and 15,000 trips, the roster took about 50 ms and a newly started server used about 40 MB, measured once by hand. A kind's record has no limit, and slows the roster as it grows: 20 changes made no difference, and with 1,000 it took about 200 ms.

Verdicts are worked out afresh too. With those trips, 1,000 open bookings and 15,000 closed ones, the board and the list of who could go each took under 30 ms. The queue reads the trips of everyone who has one waiting, to find overlaps, and took about 40 ms. Searching the closed bookings took about 20 ms, or 250 ms when 8,000 of them had the longest reason. Bookings have no limit, and the board sends every open one: with 73,000 it took about 1 s and sent about 30 MB before compression.

## Where things are
- share/ has what the server and the page both use: the counting, the forecasts, a trip's report, and a booking with the words of its row.
- src/ is the server. Start at state.stet for the data, and access.stet for who may see and do what.
- site/ is the page, which starts in site/src/app.stet.

AGENTS.md says how to change the program.

The page uses Stet's look, data_table, dialog, toasts, tabs, menus, combobox and icons. It leaves out these parts, which might have fitted:
- **data_table's own checkboxes,** since a search or a filter clears them. The queue draws its own, and keeps the ticks in data_table's `Selection`.
- **diff_view** compares files and prose, and an edit to a trip reads better field by field.
- **tooltips,** since every explanation is written out, where a phone can show it too.
- **shortcuts,** since accepting a trip should take a look and not one key.
- **`calls.deciding_on`,** for a coordinator's decision only. It lets a second press through, whereas here the buttons stay off until the coordinator says that they've looked again. Ticked trips don't use it either, since one that has changed is left and the rest go through.

## Putting it online
Stet's pages are experimental, and `stet doc KNOWN.pages` lists their known bugs.

For a hosting service, run `stet release --verify --target x86_64-linux-gnu` and then `stet deploy docker`, which adds a Dockerfile and out/backup. Ship everything in out/, and give it these settings. `stet doc DEPLOY BACKUPS` has the rest.
- HOST=0.0.0.0 serves other machines, and PORT is 8080 by default. HOSTS lists the names that people call it by, separated by commas, such as notes.example.com or a router's nas.lan or nas.fritz.box. The server refuses any other, apart from an address or a local name such as localhost.
- STET_BEHIND_PROXY=https says that a proxy in front of it handles TLS. With no proxy, as on a local network, set it to `none`. Passwords and cookies then travel unencrypted.
- DATA is the folder that it saves in, which has to be on a disk that lasts. After the first start, set DATA_THERE=1, so that it won't start empty if that disk is missing. Back it up with `out/backup --from FOLDER --to NEW_FOLDER`, and never with cp.
- ADMIN_EMAIL and ADMIN_PASSWORD add an admin. Use an address that's yours, since its mail can reset the password. If no admin can sign in, a new address adds another.
- SMTP is the mail relay's HOST:PORT, and SMTP_LOGIN is user:password@HOST if it needs a login. MAIL_FROM is the sender's address, and SITE_URL is where a mail's links lead.
