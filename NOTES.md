# Notes

## Open questions
None.

## Rules that always hold
Who may see and do what:
- A visitor sees nothing, and can only join, sign in or reset a password.
- An account that joins, or that a coordinator invites, waits until an admin admits it. Meanwhile it can only sign in and out and change its name or password. It logs no trip, isn't on the roster, and can't be given a role.
- An observer sees the kinds of gear with their records, and their own card, trips and bookings. They see nobody else's.
- A coordinator may go to sea too, and does all that an observer does. They also see everyone's cards, trips and bookings, and invite or disable observers.
- An admin is also a coordinator. Only an admin admits an account, gives out roles, renames someone else, changes an admitted account's name, or enables a disabled account, whoever disabled it.
- When someone is disabled or given a lower role, every unused invitation that they were the last to send is withdrawn. A withdrawn invitation lets nobody in, and restoring its sender doesn't bring it back.

Trips:
- Only its observer logs, edits or withdraws a trip. Nobody logs a day that hasn't come yet.
- Only a coordinator accepts or rejects a trip, and never their own, whatever their role. A decision never changes what the observer wrote, and a rejection has a reason.
- An edited trip waits for a new decision, even if it had been accepted. If it was edited after the coordinator opened it, it has to be looked at again, even if it was then changed back.
- A withdrawn trip counts for nothing and can't be decided, until its observer sends it again.
- Accepting together only accepts trips that the coordinator ticked, and that are still waiting as they were first logged. So it never reverses a rejection, and a trip that was edited or sent again is only decided from its own screen, whoever has looked at it.
- Each trip that's accepted together gains exactly one entry in its history, even if the button is pressed twice or the reply is lost.
- An observer can't log or edit a trip if that would leave them with over 1,000 history entries in trips that aren't accepted. That allowance never stops a withdrawal or a decision.
- A trip is never deleted, and never becomes someone else's. Each change to it is in its history, which is never rewritten. Each entry there says who made the change, when, and what they did.

Qualifications:
- Only accepted trips count, and only toward their own kind of gear. A calendar day counts once toward a qualification, however many trips touch it, and a booking is never a sea day.
- A qualification is current on a day exactly when the period that ends on that day has the sea days that were required on it.
- Today and later days are judged by the latest requirement. An earlier day is judged by the last one that was set on or before it, going by the program's date when it was set. So after a kind's first day, no change of requirement alters who was current on a day before the program's date.
- Days before a kind was added are judged by what it required at the end of its first day. A requirement from before the record began has always held, until the next change.
- Only a coordinator sets a requirement or the time zone. They may change any requirement, even one that they're judged by.
- Every change of requirement is on its kind's record, with who set it and when. The record is never rewritten.
- A kind of gear is never deleted, but it can be retired. No trip is then given it, though one that already has it can be corrected. No booking is made, changed or logged with it, and an open one that has it gets no verdict.

Bookings:
- Nobody has two open bookings that clash, even when two coordinators book at once. Two clash, whatever their gear, unless one lands on or before the day the other sails.
- Only a coordinator makes, changes or cancels a booking, and a cancellation has a reason. Nothing cancels one by itself.
- Only its observer logs a booking, from its sailing day, and at most once. Every rule for trips applies.
- A booking is open until it's logged or cancelled, and then never changes, whatever becomes of its trip. It's never deleted, and never becomes someone else's.
- A booking is made or changed only for someone on the roster, and within a trip's limits. It sails from today to 730 days ahead, though an unchanged sailing day may have passed.
- An open booking is judged afresh for its gear, on its sailing day, by that day's requirement. It's Qualified if the observer is current by accepted trips alone, Provisional if that takes their waiting trips and other open bookings with that gear, and otherwise Not qualified.
- A day that an observer has only in rejected or withdrawn trips with some gear never helps a verdict or a forecast for a booking with that gear, even if another booking or a proposed trip sails on it. That goes by the days and the gear that those trips have now. The day counts again if a waiting or accepted trip with that gear has it.
- Saving a booking that's Not qualified is refused, unless it's marked as training.
- An open booking needs attention exactly if it's Not qualified and not training, its observer is disabled, or its gear is retired.

## Other rules
Accounts:
- Anyone who can show that an email address is theirs may join, as an observer. To take people only by invitation, change share/joining.stet.
- Admins made at startup, people invited by an admin, and accounts from before admission began count as admitted.
- On admitting an account, the admin confirms or corrects its name. Someone whom a coordinator invites can be admitted before they choose a password.
- An admin can change any name, including their own. A trip's history and a kind's record show the names that people have now.
- If a coordinator sends an invitation again, it keeps its name, and stays admitted or waiting as it was. If an admin does, it's admitted under the name that they give.
- An invitation that was sent before senders were recorded isn't withdrawn with its sender, unless it has been sent again since.
- Disabling a waiting account turns it away, and it no longer counts as waiting. If an admin enables it, it waits again.
- A coordinator can withdraw an observer's unused invitation even if it's disabled. Inviting that address again makes a new account, which waits.

Gear and cards:
- "Today" is the date in the program's time zone, which is UTC until a coordinator sets it.
- A period is a number of days, up to 3,650, and includes today. It can't be shorter than the sea days that it requires.
- A qualification is "lapsing soon" in the 30 days before its lapse date.
- A card shows today's count beside the days needed to regain a qualification. Those can be more than today's shortfall, since old days leave the period meanwhile.
- If the time zone is put back so that an accepted day is after today, that day counts once it comes again, and meanwhile the card doesn't ask for it. So for a day or two, a qualification may be neither current nor in need of any more sea days.
- Adding a kind of gear is the first entry in its record, and renaming or retiring it adds none. A requirement from before the record began has no author or date.
- Until a retired kind is brought back, no screen gives a standing or a forecast with it. It's left off cards and the roster. A trip's checks give only the sea days that it adds, its chart only lists the trips, and both say that it's retired. Changing its requirement previews nothing, unless it's being brought back.
- The roster lists every admitted observer who can sign in, and any coordinator or admin who has logged a trip. It has someone at sea while an open booking covers today, and if two do, it gives the later landing.

Trips:
- A trip has one kind of gear, and the days of sailing and of landing are both whole sea days. One day counts toward two kinds if an accepted trip with each touches it.
- A trip lasts at most 366 days, sails in 2000 or later, and lists at most 60 species.
- Saving a waiting or an accepted trip with nothing changed leaves it as it was. An observer sees why a trip was rejected, and can correct it and send it again.
- Trips may overlap. A row in the queue says how many of its days are in its observer's other waiting or accepted trips, with any gear, and each day counts once. The confirmation says how many of the ticked trips overlap, going by the queue as it is now, so one that has left it doesn't count.
- A row in the queue also says if its observer has a Provisional booking with that gear, whether or not the booking depends on that trip. A disabled account's waiting trips are in the queue too.
- A trip stays "opened" in a coordinator's browser until they decide it or sign out, even if they leave its screen, reload or close the tab.
- A coordinator can reverse a decision, whether it was theirs or another's. That and rejecting are only done from the trip's own screen.
- A coordinator can tick any trips in the queue, opened or not. They confirm how many, and may give a note that goes to each. With over 100 ticked, none is accepted.
- One control ticks the trips that are showing on the page. Ticks last through sorting, searching, filtering and paging, and even if a trip leaves the queue. Accepting clears them all, and so does leaving the queue, even to open a trip.
- A ticked trip that can't be accepted together is left as it is, and the rest go through. It's listed as it was when it was ticked, with why, until that's dismissed or the coordinator leaves the queue, even if they accept more meanwhile.

Bookings:
- A booking is Booked, At sea from its sailing day to its landing day, and then Overdue. The board has those that need attention first, and each part goes by sailing day.
- Every other open booking with the same gear counts toward Provisional, even one that's training, Not qualified or Overdue. A booking's own days don't.
- Changing or cancelling a booking isn't refused for what it does to the verdicts of others. One whose observer has left the roster, or whose gear is retired, can be cancelled.
- A booking never clashes with a trip, and only its own form logs it. That trip's checks compare the trip, as it is now, with the booking.
- The list of who could go takes only the gear and dates that a new booking could have. It has the Qualified and then the Provisional, each by who lapses soonest without the trip, and then the Not qualified and those with a clash. Ties and those last two groups go by name.
- That list names a booking that clashes, and gives no forecast for its observer. Its forecasts count waiting trips and open bookings. Its shortfall is what the period lacks on the day of landing, and not the days that a card would ask for.
- On both of the board's tabs and in an observer's own list, a search finds the bookings whose rows show all of its words, on any page. A word may be part of a longer one, and may be in any cell. So "Qualified" also finds "Not qualified", and "Training" also finds a row that needs attention for being "not training".

Typed text:
- Two names are the same if they differ only in case, in how an accent was typed, in invisible characters, or in the number or kind of spaces in a gap or at their ends. No two kinds of gear, species in a catch or suggestions in a form have the same name. A pair of kinds or species that's already saved can stay, and is only refused when that name or that catch is changed.
- On every screen, typed text leaves the text beside it as it is, and one long word wraps. An override of direction applies to the rest of the name or note that it's in.
