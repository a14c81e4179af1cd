# Reviews
Each review is of the commit that it names. Both bugs below, and the first two questions of each review, have since been mended. README.md gives the other questions as limits.

## 2027-01-08, of 3380a4f
I read the server, the shared code and the page, and looked hardest at accepting trips together.
- **On the page:** ticks through paging, filters with odd names, reloads, two tabs, two browsers, an ended session and a server outage. Also Cancel during a send, lost replies, drafts whose gear or booking changed, a far time zone, the planner's limits, random steps, and pictures at both widths.
- **On the built server:** strangers, eight requests at once for the same 100 trips, a repeat after `kill -9`, odd revisions, blank-looking text, every time zone, invitations sent again, and 27 years of trips with each of 20 kinds of gear.

I found one bug. The examples use the ticket's people: it's March 1, 2027, Trawl needs 10 sea days in 90, and Cora is a coordinator.

### Bug: a trip that was edited after it was opened can be accepted with no second look
**Input.** Cora opens Cy's trip of February 15 to 18. Cy changes it to January 15 to February 18, and her screen says that it has changed and turns Accept off. She signs out and in again, goes to the queue, ticks all, and accepts them.

**Right answer.** Cy's trip is left and listed. SPEC.md says that "a trip edited after the coordinator opened it must be looked at again", and NOTES.md that "ticking isn't looking". NOTES.md does let a browser forget, so that *opening* the trip afterward is a first look. But here she never opens it again.

**What it did.** It said "4 trips were accepted." Cy's card has 35 sea days and is current until May 10, though she had opened a trip of 4 days.

An edited trip is accepted in the same way, without signing out, if:
- she opens it on a laptop and ticks it on her phone. The laptop still shows "This trip has changed since you opened it", now beside her own acceptance.
- her browser's storage is full, and she opens it, goes back to the queue and ticks it.

### For the owner to decide
I tried each of these. They look deliberate, but could hurt someone.
1. **Should a trip that's edited after a decision need a look?** Cora opens Cy's 4 days and accepts them, and he makes them 35. "Tick all on this page" then accepts that. It also accepts a trip that she rejected and he sent again unchanged. The only sign is "Sent again" in its row.
2. **Should the queue show overlaps?** Bo logs January 10 to 21 twice, with Trawl on the Kestrel and with Longline on the Petrel. Both are accepted together, and he's current for both kinds. No row, confirmation or result mentions the overlap, though NOTES.md says "The coordinator is shown the overlap, and decides."
3. **Should withdrawn trips use up the allowance for ever?** Someone who has logged and withdrawn 500 trips can't log another or send one again. They're told to wait until a coordinator accepts some, but a withdrawn trip can't be accepted, so nobody can free them.
4. **Should a Provisional booking that rests only on another booking need attention?** Bo has no sea days, and is booked for 12 days of training. He can then be booked, not as training, from the day that it lands. That's Provisional, and the board flags neither.

README.md already warns of two more, and both happen as it says. An admin can admit a second account and accept its trips. A coordinator can put the time zone back and change what a kind's first day required, which turned Bo from current to never having earned it.

## 2027-01-08, of 4ca591e
A second review of the same code, which looked where the first didn't: bookings, accounts, the forms and the data folder. I didn't try the first review's findings again, and they're still open.
- **On the page:** searching, sorting and paging the board, the planner against a calendar (64 plans, with periods of 1 to 3,650 days), and weights typed in seven languages. Also two people editing one booking, requirement or catch, a reply that's lost for days, a shared browser, a demotion while a trip is open, joining by an invited or a used address, double clicks, and a trip with 300 edits. I looked at pictures at a tablet's width, with ten kinds of gear, and in dark mode.
- **On the built server:** a data file that's cut short, damaged or missing, a folder that's linked or replaced while in use, and two servers on one folder. Also restarts with ADMIN_EMAIL naming an observer, or an admin who was demoted or disabled.

I found one small bug, and no wrong card or verdict. The examples use the same people and date as above.

### Bug: searching the bookings says "No results" for what their rows show
**Input.** Cora books Ann on the Kestrel for April 10 to 17, and searches the board for "Apr 10", which finds it. She cancels it with the reason "Engine trouble", goes to "Logged and cancelled", and searches for "Apr 10" again.

**Right answer.** The booking, whose row reads "Apr 10 – Apr 17, 2027", "Cancelled" and "Engine trouble". The same search finds it under "Open" before it's cancelled, and in Ann's own list afterward. Nothing says that this tab searches less, and it has no other way to pick out a date, so Cora would conclude that there was no such booking.

**What it did.** It said "No results", as it did for "Kestrel 2027", "Cancelled" and "Engine". "Kestrel" alone finds it. Likewise, "Engine" finds nothing in Ann's own list, and "Training" finds nothing under "Open", though a row there says it.

### For the owner to decide
I tried each of these. They look deliberate, but could hurt someone.
1. **Should a coordinator be able to enable an account that an admin disabled?** The admin admits Cora's second account by mistake, finds out, and disables it. Cora presses Enable under People, and it's still admitted. She logs 12 days with it and accepts them herself, and its card is current. An admission can't be taken back, and no screen says who enabled it. README.md relies on admins to keep each person to one account, and NOTES.md only says that coordinators "invite or disable observers".
2. **Should an Overdue booking count after its trip was rejected?** Di has no sea days, and is booked for training on March 1 to 12. She logs those days with "Log a trip", which leaves the booking open, and Cora rejects the trip with "Never sailed". Di can still be booked for April 1 to 10, not as training. That's Provisional, on the rejected days alone, and nothing needs attention. Unlike the first review's fourth question, these days are past and are known not to count.
3. **Should a coordinator be told when an observer closes a booking with no trip to show for it?** Ann is booked for March 1 to 17. On March 1 she logs it with the dates February 1 to 2, and withdraws that trip. The booking leaves the open board for good, the roster stops saying that she's at sea, and she can be booked for March 5 to 10. Nothing is left in the queue, and the booking's screen says only "This booking has been logged."
4. **Should two bookings for the same single day make each other Provisional?** Di has 9 sea days, and is booked for March 10 alone, as training. A second booking for that day doesn't clash, and is Provisional because of the first. The first can then be unmarked as training, because of the second. She's booked twice on a day when she sails unqualified, and neither needs attention.
5. **Should two observers with one name be told apart?** With two called Jo Lee, the queue's filter has one "Jo Lee" for both people's trips, and their rows don't say whose is whose. The list of who could go has two rows with that name and no address. So a coordinator could accept or book for the wrong one.
