# Notes

## Open questions
None.

## Rules that always hold
Who may see and do what:
- A visitor sees nothing, and can only join, sign in or reset a password.
- An account that joins, or that a coordinator invites, waits until an admin admits it. Meanwhile it can only sign in and out and change its name or password. It logs no trip, isn't on the roster, and can't be given a role.
- Only an admin admits an account, renames someone else, or changes an admitted account's name.
- An observer sees the kinds of gear and their own card and trips. They log, edit and withdraw their own trips.
- A coordinator may go to sea too, and does all that an observer does. They also see everyone's cards and trips, accept or reject other people's trips, set the requirements and the time zone, and invite or disable observers.
- An admin is a coordinator who also admits people and gives out roles.
- Only an admin enables a disabled account, whoever disabled it.
- When someone is disabled or given a lower role, every unused invitation that they were the last to send is withdrawn. A withdrawn invitation lets nobody in, and restoring its sender doesn't bring it back.

Trips:
- Nobody accepts or rejects their own trip, whatever their role.
- Only a coordinator accepts or rejects a trip, and doing so never changes what the observer wrote.
- Only its observer logs, edits or withdraws a trip, and it never becomes someone else's.
- A trip that was edited after the coordinator opened it has to be looked at again, even if it was then changed back.
- An edited trip waits for a new decision, even if it had been accepted.
- A withdrawn trip counts for nothing and can't be decided, until its observer sends it again.
- A rejection has a reason.
- Accepting together only accepts trips that the coordinator ticked, and that are still waiting. So it never reverses a rejection.
- A trip that was edited or sent again is never accepted together.
- Each trip that's accepted together gains exactly one entry in its history, even if the button is pressed twice or the reply is lost.
- Nobody logs a day that hasn't come yet.
- An observer can't log or edit a trip if that would leave them with over 1,000 history entries in trips that aren't accepted. They can still withdraw one, and a coordinator can still decide it.
- A trip is never deleted. Each change to it is in its history, which is never rewritten. Each entry there says who made the change, when, and what they did.

Qualifications:
- Only accepted trips count, and only toward their own kind of gear.
- A calendar day counts once toward a qualification, however many trips touch it.
- A qualification is current on a day exactly when the period that ends on that day has the sea days that were required on it.
- Today and later days are judged by the latest requirement. An earlier day is judged by the last one that was set on or before it, going by the program's date when it was set.
- Days before a kind was added are judged by what it required at the end of its first day. A requirement from before the record began has always held, until the next change.
- After a kind's first day, no change of requirement alters who was current on an earlier day. That goes by the program's date, so putting the time zone back may reopen a day.
- Only a coordinator sets a requirement or the time zone. They may change any requirement, even one that they're judged by.
- Every change of requirement is on its kind's record, with who set it and when. The record is never rewritten, and everyone who is admitted sees it.
- A kind of gear is never deleted, so every trip has one. A retired kind takes no new trips, though one that it already has can be corrected.

Bookings:
- Nobody has two open bookings that clash, even when two coordinators book at once. Two clash unless one lands on or before the day the other sails.
- A booking is never a sea day. Only accepted trips change who is current.
- Only a coordinator makes, changes or cancels a booking, and a cancellation has a reason. Nothing cancels one by itself.
- Only its observer logs a booking, from its sailing day, and at most once. Every rule for trips applies.
- No other observer sees a booking.
- A booking is open until it's logged or cancelled, and then never changes, whatever becomes of its trip. It's never deleted, and never becomes someone else's.
- A booking is made or changed only for someone on the roster, with gear that's in use, and within a trip's limits. It sails from today to 730 days ahead, though an unchanged sailing day may have passed.
- An open booking is judged afresh for its gear, on its sailing day, by that day's requirement. It's Qualified if the observer is current by accepted trips alone, Provisional if that takes their waiting trips and other open bookings with that gear, and otherwise Not qualified. With retired gear it has no verdict.
- A day that its observer logged only in rejected or withdrawn trips never helps a booking with that gear, even if another booking has that day. It counts again if a waiting or accepted trip with that gear has it.
- Saving a booking that's Not qualified is refused, unless it's marked as training.
- An open booking needs attention if it's Not qualified and not training, its observer is disabled, or its gear is retired.

## Other rules
- Anyone who can show that an email address is theirs may join, as an observer. To take people only by invitation, change share/joining.stet.
- The day of sailing and the day of landing are both whole sea days.
- A period is a number of days, up to 3,650, and includes today. It can't be shorter than the sea days that it requires.
- A qualification's lapse date is the first day on which it isn't current. It's "lapsing soon" in the 30 days before that.
- The days needed to regain a qualification are those that someone who sails from today without a break really needs, less any that are already accepted. That can be more than today's shortfall, since old days leave the period meanwhile, so the card shows today's count beside it.
- A trip has one kind of gear. One day counts toward two kinds if an accepted trip with each touches it.
- "Today" is the date in the program's time zone, which is UTC until a coordinator sets it.
- If the time zone is put back so that an accepted day is after today, that day counts once it comes again, and meanwhile the card doesn't ask for it. So for a day or two, a qualification may be neither current nor in need of any more sea days.
- Someone who enters more old trips than their allowance has to wait for some to be accepted. A disabled account's waiting trips stay in the queue.
- A trip lasts at most 366 days, sails in 2000 or later, and lists at most 60 species, each of them once.
- Trips may overlap. The coordinator is shown the overlap, and decides.
- A row in the queue says how many of its days are in its observer's other waiting or accepted trips, with any gear, and each day counts once. The confirmation says how many of the ticked trips overlap, going by the queue as it is now, so one that has left it doesn't count.
- An observer sees why their trip was rejected. They can then correct it and send it again.
- A trip stays "opened" in a coordinator's browser until they decide it or sign out, even if they leave its screen, reload or close the tab. Opening it after that, or in another browser, is a first look.
- A coordinator can reverse a decision, whether it was theirs or another's. That and rejecting are only done from the trip's own screen.
- A coordinator can tick any trips in the queue, opened or not, and accept from 1 to 100 of them together. They confirm how many, and may give a note that goes to each. With over 100 ticked, none is accepted.
- One control ticks the trips that are showing on the page. Ticks last through sorting, searching, filtering and paging, and even if a trip leaves the queue. Accepting clears them all, and so does leaving the queue, even to open a trip.
- A ticked trip is left as it is, and the rest go through, if it's the coordinator's own, is no longer waiting, or has been edited or sent again since it was logged. Each of those is listed as it was when it was ticked, with why, until that's dismissed or they leave the queue, even if they accept more meanwhile.
- A trip that was edited or sent again is decided from its own screen, whoever has opened it and even if they've looked again.
- Saving a waiting or an accepted trip with nothing changed leaves it as it was.
- Adding a kind of gear is the first entry in its record, and renaming or retiring it adds none. An entry's date is the program's date when it was set. A requirement from before the record began has no author or date.
- Two names are the same if they differ only in case, in how an accent was typed, in invisible characters, or in the number or kind of spaces in a gap or at their ends. That goes for kinds of gear, the species in a catch and a form's suggestions. A pair of kinds or species that's already saved can stay, and is only refused when that name or that catch is changed.
- Two kinds of gear can't have the same name. A retired kind is left off cards and the roster, until it's brought back. Meanwhile a trip's checks give the sea days that it adds and say that the gear is retired, with no date or shortfall. Its chart says that it's retired and lists the trips, with no standing, forecast or planner. Changing its requirement previews nothing, unless it's being brought back.
- The roster lists every admitted observer who can sign in, and any coordinator or admin who has logged a trip.
- Admins made at startup, people invited by an admin, and accounts from before admission began count as admitted.
- On admitting an account, the admin confirms or corrects its name. An admin can change any name, including their own.
- Someone whom a coordinator invites waits from then on, and can be admitted before they choose a password.
- If a coordinator sends an invitation again, it keeps its name, and stays admitted or waiting as it was. If an admin does, it's admitted under the name that they give.
- An invitation that was sent before senders were recorded isn't withdrawn with its sender, unless it has been sent again since.
- Disabling a waiting account turns it away, and it no longer counts as waiting. If an admin enables it, it waits again.
- A coordinator can withdraw an observer's unused invitation even if it's disabled. Inviting that address again makes a new account, which waits.
- A trip's history and a kind's record show the names that people have now.
- On every screen, typed text leaves the text beside it as it is. An override still applies to the rest of the name or note that it's in.
- A name or a note that's one long word wraps.
- Every other open booking with the same gear counts toward Provisional, even one that's training, Not qualified or Overdue. A booking's own days don't. A rejected or withdrawn trip takes away the days and the gear that it has now, and not those that it had before an edit.
- Bookings with different gear clash too. A booking of one day doesn't clash with another that sails or lands on that day, even a second of one day. A booking never clashes with a trip.
- A booking whose observer has left the roster, by being disabled or by becoming a coordinator with no trips, can be cancelled but not changed. One with retired gear is changed or logged only by giving it other gear.
- Changing or cancelling a booking isn't refused for what it does to the verdicts of others.
- The list of who could go takes only the gear and dates that a new booking could have. It has the Qualified and then the Provisional, each by who lapses soonest without the trip, and then the Not qualified and those with a clash. Ties and those last two groups go by name.
- That list names a booking that clashes beside the verdict, and gives no forecast for its observer.
- That list counts waiting trips and open bookings. A day that's only in rejected or withdrawn trips is left out of its verdicts and forecasts, even if the proposed trip sails on it. Its shortfall is what the period lacks on the day of landing, and not the days that a card would ask for.
- The board has the bookings that need attention first, and each part goes by sailing day. A booking is Booked, At sea from its sailing day to its landing day, and then Overdue. Being Overdue doesn't need attention.
- On both of the board's tabs and in an observer's own list, a search finds the bookings whose rows show all of its words, on any page. A word may be part of a longer one, and may be in any cell. So "Qualified" also finds "Not qualified", and "Training" also finds a row that needs attention for being "not training".
- Beside each waiting trip, the review queue says if its observer has a Provisional booking with that gear, whether or not the booking depends on that trip.
- The roster has someone at sea while an open booking covers today, until it lands. If two cover today, it gives the later landing.
- A trip's checks compare it, as it is now, with the booking that it was logged from. Logging a trip in the ordinary way closes no booking.
