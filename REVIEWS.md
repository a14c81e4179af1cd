# Reviews

## 2027-01-08, of 3380a4f
I read the server, the shared code and the page, and looked hardest at accepting trips together.
- **On the page:** ticks through paging, filters with odd names, reloads, two tabs, two browsers, an ended session and a server outage. Also Cancel during a send, lost replies, drafts whose gear or booking changed, a far time zone, the planner's limits, random steps, and pictures at both widths.
- **On the built server:** strangers, eight requests at once for the same 100 trips, a repeat after `kill -9`, odd revisions, blank-looking text, every time zone, invitations sent again, and 27 years of trips with each of 20 kinds of gear.

I found one bug. The examples use the ticket's people: it's March 1, 2027, Trawl needs 10 sea days in 90, and Cora is a coordinator.

### Bug: a trip that was edited after it was opened can be accepted with no second look
**Input.** Cora opens Cy's trip of February 15 to 18. Cy changes it to January 15 to February 18, and her screen says that it has changed and turns Accept off. She signs out and in again, goes to the queue, ticks all, and accepts them.

**Right answer.** Cy's trip is left and listed. SPEC.md says that "a trip edited after the coordinator opened it must be looked at again", and NOTES.md that "ticking isn't looking". NOTES.md does let a browser forget, so that *opening* the trip afterward is a first look. But here she never opens it again.

**What it did.** It said "4 trips were accepted." Cy's card has 35 sea days and is current until May 10, though she had opened a trip of 4 days.

An edited trip is accepted in the same way, without signing out, if:
- she opens it on a laptop and ticks it on her phone. The laptop still shows "This trip has changed since you opened it", now beside her own acceptance.
- her browser's storage is full, and she opens it, goes back to the queue and ticks it.

### For the owner to decide
I tried each of these. They look deliberate, but could hurt someone.
1. **Should a trip that's edited after a decision need a look?** Cora opens Cy's 4 days and accepts them, and he makes them 35. "Tick all on this page" then accepts that. It also accepts a trip that she rejected and he sent again unchanged. The only sign is "Sent again" in its row.
2. **Should the queue show overlaps?** Bo logs January 10 to 21 twice, with Trawl on the Kestrel and with Longline on the Petrel. Both are accepted together, and he's current for both kinds. No row, confirmation or result mentions the overlap, though NOTES.md says "The coordinator is shown the overlap, and decides."
3. **Should withdrawn trips use up the allowance for ever?** Someone who has logged and withdrawn 500 trips can't log another or send one again. They're told to wait until a coordinator accepts some, but a withdrawn trip can't be accepted, so nobody can free them.
4. **Should a Provisional booking that rests only on another booking need attention?** Bo has no sea days, and is booked for 12 days of training. He can then be booked, not as training, from the day that it lands. That's Provisional, and the board flags neither.

README.md already warns of two more, and both happen as it says. An admin can admit a second account and accept its trips. A coordinator can put the time zone back and change what a kind's first day required, which turned Bo from current to never having earned it.
