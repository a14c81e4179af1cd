// These tests break each rule in `State.rules` on purpose. The mutations never do, so nothing else
// would notice if a rule were weakened or removed.

import ../share/booking { BookingStatus, Plan, sample_plan }
import ../share/report { Report, day, sample_report }
import ../share/requirement { Requirement }
import ./saved_gear { SavedRequirement }
import ./trip { Status }

const trawl = SavedGear { name: "Trawl", requirement: Requirement { days: 10, period: 90 } }
const march_first = day("2027-03-01").start_of_day()
const first_report = sample_report("trawl")
const longer_report = sample_report("trawl", landed: "2027-02-20")

// Saves a trip's next revision, without any of a mutation's checks. Its history says that Cora made
// any decision, and that its owner did anything else.
fn force(
  edit db: State,
  id: Str,
  status: Status,
  report: Report = first_report,
  owner: Str = "ann",
) {
  revision = db.history.count_under(id) + 1
  db.trips.put(id, Private(owner, Trip { report, status, revision, sent_at: march_first }))
  action: Action = match status {
    :waiting => if revision == 1 { :logged(report) } else { :edited(report) }
    :accepted => :accepted("")
    :rejected => :rejected("Wrong vessel")
    :withdrawn => :withdrew
  }

  by_id = if status.is_decided() { "cora" } else { owner }
  db.history.put((id, revision), entry(action, by_id, owner: owner))
}

fn entry(
  action: Action,
  by_id: Str,
  at: Moment = march_first,
  owner: Str = "ann",
) -> Private<Event> {
  Private(owner, Event { action, by_id, at })
}

// Returns the rule that `user_id` would break by this edit, if any. Cora is the only coordinator,
// and Wes is waiting to be admitted. Cora has a trip that's waiting, and Ann has one in each of
// three statuses.
fn broken_rule(user_id: Str, make_edit: fn(edit State)) -> Text? {
  var before = State {}
  before.names.insert("ann", "Ann")
  before.add_waiting("wes", "Wes")
  before.gear.insert("trawl", trawl)
  before.gear.insert("weir", SavedGear { ..trawl, name: "Weir", is_retired: true })
  force(edit before, "cora's", :waiting, owner: "cora")
  force(edit before, "waiting", :waiting)
  force(edit before, "accepted", :accepted)
  force(edit before, "withdrawn", :withdrawn)
  broken_rule_from(before, user_id, make_edit)
}

fn broken_rule_from(before: State, user_id: Str, make_edit: fn(edit State)) -> Text? {
  role: Role = match user_id {
    "admin" => :admin
    "cora" => :coordinator
    else => :observer
  }

  var after = copy before, tx = saved_state.fake_tx(user_id, march_first, role.rank())
  make_edit(edit after)
  saved_state.run_rules(before, after, edit tx)
  tx.broken_rule.map(rule => "{rule.text()}")
}

test "a new account waits, unless an admin made it" {
  expect broken_rule(each("eve", "cora"), db => db.names.insert("eve", "Eve"))
    == "a new account waits, unless an admin made it"
  expect broken_rule("admin", db => db.names.insert("eve", "Eve")) is none
}

test "only an admin admits an account, though a coordinator may remove one that's waiting" {
  expect broken_rule(each("wes", "ann", "cora"), db => db.unadmitted.remove("wes"))
    == "only an admin admits an account"
  expect broken_rule("admin", db => db.unadmitted.remove("wes")) is none
  removed = broken_rule("cora", db => {
    db.names.remove("wes")
    db.unadmitted.remove("wes")
  })

  expect removed is none
}

test "an account that isn't admitted logs no trip" {
  expect broken_rule("wes", db => force(edit db, "new", :waiting, owner: "wes"))
    == "an account that isn't admitted logs no trip"
}

test "only a coordinator sets someone else's name" {
  expect broken_rule(each("eve", "cora"), db => db.add_waiting("eve", "Eve")) is none
  rule = "only a coordinator sets someone else's name"
  expect broken_rule("bo", db => db.add_waiting("eve", "Eve")) == rule
  expect broken_rule("bo", db => db.names.put("ann", "Amy")) == rule
}

test "only an admin renames someone else, or an account that's admitted" {
  rule = "only an admin renames someone else, or an account that's admitted"
  expect broken_rule(each("ann", "cora"), db => db.names.put("ann", "Amy")) == rule
  expect broken_rule("cora", db => db.names.put("wes", "Cora")) == rule
  expect broken_rule("wes", db => db.names.put("wes", "Cora")) is none
  id = each("ann", "wes")
  expect broken_rule("admin", db => db.names.put(id, "Amy")) is none
}

// Trawl, once `user_id` has lowered what it requires.
fn easier_trawl(user_id: Str) -> SavedGear {
  SavedGear {
    name: "Trawl",
    requirement: Requirement { days: 1, period: 90 },
    signed: Signature { by_id: user_id, on: day("2027-03-01") },
    earlier: [SavedRequirement { requirement: trawl.requirement, signed: none }],
  }
}

test "only a coordinator sets a requirement" {
  id = each("trawl", "new")
  for (user_id, rule) in [("cora", none), ("ann", some("only a coordinator sets a requirement"))] {
    var easier = easier_trawl(user_id)
    if id == "new" { easier.earlier = [] }
    expect broken_rule(user_id, db => db.gear.put(id, easier)) == rule
  }
}

const record_rule = "each new requirement is added to a record that's never rewritten"

test "a new requirement is signed by whoever set it, with that day's date" {
  fair = easier_trawl("cora")
  backdated = Signature { by_id: "cora", on: day("2027-02-28") }
  signed = each(none, easier_trawl("admin").signed, some(backdated))
  expect broken_rule("cora", db => db.gear.put("trawl", SavedGear { ..fair, signed }))
    == record_rule
  expect broken_rule("cora", db => db.gear.put("new", SavedGear { ..trawl, signed })) == record_rule
}

test "a kind's record is never rewritten, and only a new requirement adds to it" {
  fair = easier_trawl("cora")
  rewritten = each(
    SavedGear { ..fair, earlier: [] },
    SavedGear {
      ..fair,
      earlier: [SavedRequirement { requirement: fair.requirement, signed: none }],
    },
    SavedGear { ..fair, requirement: trawl.requirement },
    SavedGear { ..trawl, signed: fair.signed },
    SavedGear { ..trawl, earlier: fair.earlier },
  )
  expect broken_rule("cora", db => db.gear.put("trawl", rewritten)) == record_rule
  expect broken_rule("cora", db => db.gear.put("new", fair)) == record_rule
  renamed = SavedGear { ..trawl, name: "Bottom trawl", is_retired: true }
  expect broken_rule("cora", db => db.gear.put("trawl", renamed)) is none
}

test "a kind of gear is never deleted" {
  expect broken_rule("cora", db => db.gear.remove("trawl")) == "a kind of gear is never deleted"
}

test "only a coordinator sets the time zone" {
  expect broken_rule("cora", db => { db.time_zone = "Europe/Oslo" }) is none
  expect broken_rule("ann", db => { db.time_zone = "Europe/Oslo" })
    == "only a coordinator sets the time zone"
}

test "the time zone is one that exists" {
  expect broken_rule("cora", db => { db.time_zone = "Atlantis" })
    == "the time zone is one that exists"
}

test "nobody accepts or rejects their own trip, and only a coordinator decides another's" {
  decided = each(Status.accepted, Status.rejected)
  expect broken_rule("cora", db => force(edit db, "waiting", decided)) is none
  expect broken_rule("cora", db => force(edit db, each("cora's", "new"), decided, owner: "cora"))
    == "nobody accepts or rejects their own trip"
  expect broken_rule("bo", db => force(edit db, "waiting", decided))
    == "only a coordinator accepts or rejects a trip"
}

test "a withdrawn trip can't be decided, but it can be sent again" {
  expect broken_rule(
    "cora",
    db => force(edit db, "withdrawn", each(Status.accepted, Status.rejected)),
  ) == "a withdrawn trip can't be decided"
  expect broken_rule("ann", db => force(edit db, "withdrawn", :waiting)) is none
}

test "only its observer logs, edits or withdraws a trip" {
  rule = "only its observer logs, edits or withdraws a trip"
  (id, status) = (each("new", "accepted"), each(Status.waiting, Status.withdrawn))
  expect broken_rule(each("bo", "cora"), db => force(edit db, id, status)) == rule
  expect broken_rule("cora", db => force(edit db, "waiting", :accepted, longer_report)) == rule
  expect broken_rule("ann", db => force(edit db, "accepted", status)) is none
}

test "a new or edited trip waits for a decision" {
  id = each("new", "accepted")
  expect broken_rule("ann", db => force(edit db, id, :waiting, longer_report)) is none
  expect broken_rule("ann", db => force(edit db, id, :accepted, longer_report)) is not none
  expect broken_rule("ann", db => force(edit db, id, :withdrawn, longer_report))
    == "a new or edited trip waits for a decision"
}

test "nobody logs a day that hasn't come yet, or gear that doesn't exist" {
  (to_today, to_tomorrow) =
    (sample_report("trawl", landed: "2027-03-01"), sample_report("trawl", landed: "2027-03-02"))
  id = each("new", "waiting")
  expect broken_rule("ann", db => force(edit db, id, :waiting, to_today)) is none
  expect broken_rule("ann", db => force(edit db, id, :waiting, to_tomorrow))
    == "nobody logs a day that hasn't come yet"
  expect broken_rule("ann", db => force(edit db, id, :waiting, sample_report("harpoon")))
    == "a trip's gear exists"
}

test "a retired kind of gear takes no new trips" {
  id = each("new", "waiting")
  expect broken_rule("ann", db => force(edit db, id, :waiting, sample_report("weir")))
    == "a retired kind of gear takes no new trips"
}

test "a trip is never deleted or given to someone else" {
  rule = "a trip is never deleted or given to someone else"
  expect broken_rule(each("ann", "cora"), db => db.trips.remove("waiting")) == rule
  expect broken_rule("bo", db => force(edit db, "waiting", :waiting, owner: "bo")) == rule
}

test "each change to a trip is in its history, which is never rewritten" {
  unrecorded = broken_rule("ann", db => {
    trip = Trip { report: longer_report, revision: each(1, 2), sent_at: march_first }
    db.trips.put("waiting", Private("ann", trip))
  })

  expect unrecorded == "each change to a trip is a new revision in its history"
  expect broken_rule("cora", db => db.history.remove(("waiting", 1)))
    == "history is never rewritten"
}

// Like `broken_rule`, for a fair change to a trip that's given this entry in its history.
fn broken_by_entry(user_id: Str, id: Str, status: Status, recorded: Private<Event>) -> Text? {
  broken_rule(user_id, db => {
    force(edit db, id, status)
    db.history.put((id, db.history.count_under(id)), recorded)
  })
}

test "a history entry says who made the change, and when" {
  forged = each(entry(:accepted(""), "ann"), entry(:accepted(""), "cora", at: march_first - 1s))
  expect broken_by_entry("cora", "waiting", :accepted, forged)
    == "a history entry says who made the change, and when"
}

const true_entry_rule = "a history entry says what happened to its trip"

test "a history entry has the action that was taken, and no other" {
  changes: [(Str, Str, Status, Action)] = [
    ("ann", "new", :waiting, :logged(first_report)),
    ("ann", "accepted", :waiting, :edited(first_report)),
    ("cora", "waiting", :accepted, :accepted("")),
    ("cora", "waiting", :rejected, :rejected("No")),
    ("ann", "waiting", :withdrawn, :withdrew),
  ]
  actions =
    changes.map(change => copy change.3) + [Action.logged(longer_report), :edited(longer_report)]
  for (user_id, id, status, taken) in changes {
    for action in actions {
      broken = broken_by_entry(user_id, id, status, entry(action, user_id))
      if action == taken { expect broken is none } else { expect broken == true_entry_rule }
    }
  }
}

test "a history entry belongs to its trip's observer, and comes only with a change to the trip" {
  expect broken_by_entry("cora", "waiting", :accepted, entry(:accepted(""), "cora", owner: "cora"))
    == true_entry_rule

  edited = entry(:edited(first_report), "ann")
  expect broken_rule("ann", db => db.history.put(each(("waiting", 2), ("new", 1)), edited))
    == true_entry_rule
  one_too_many = broken_rule("ann", db => {
    force(edit db, "waiting", :waiting)
    db.history.put(("waiting", 3), edited)
  })

  expect one_too_many == true_entry_rule
}

test "a rejection has a reason" {
  expect broken_by_entry("cora", "waiting", :rejected, entry(:rejected(each("", " ")), "cora"))
    == "a rejection has a reason"
}

// Returns the rule that's broken, if any, when `user_id` gives one of Ann's trips this status. Her
// waiting one has 1 entry in its history, and she has another that's in status `other`.
fn broken_with_history(
  other: Status,
  entries: Int,
  user_id: Str,
  id: Str,
  status: Status,
) -> Text? {
  long_one = Trip { report: first_report, status: other, revision: entries, sent_at: march_first }
  var before = State {}
  before.gear.insert("trawl", trawl)
  before.trips.put("other", Private("ann", long_one))
  before.trips.put("bo's", Private("bo", long_one))
  force(edit before, "waiting", :waiting)
  broken_rule_from(before, user_id, db => force(edit db, id, status))
}

test "nobody sends in more than their allowance, whatever they spent it on" {
  (other, id) = (each(Status.waiting, Status.rejected, Status.withdrawn), each("new", "waiting"))
  expect broken_with_history(other, 998, "ann", id, :waiting) is none
  expect broken_with_history(other, 999, "ann", id, :waiting)
    == "nobody sends in more than their allowance"
}

test "the allowance doesn't count accepted trips, or stop a withdrawal or a decision" {
  expect broken_with_history(:accepted, 20_000, "ann", "new", :waiting) is none
  expect broken_with_history(:waiting, 20_000, "ann", "waiting", :withdrawn) is none
  decided = each(Status.accepted, Status.rejected)
  expect broken_with_history(:waiting, 20_000, "cora", "waiting", decided) is none
}

// ## Bookings

const todays_plan = sample_plan("trawl", "2027-03-01", "2027-03-05")
const later_plan = sample_plan("trawl", "2027-03-10", "2027-03-17")
const free_plan = sample_plan("trawl", "2027-04-01", "2027-04-05")
const called_off: BookingStatus = :cancelled("No fuel")

fn force_booking(
  edit db: State,
  id: Str,
  plan: Plan,
  status: BookingStatus = :open,
  owner: Str = "ann",
) {
  db.bookings.put(id, Private(owner, Booking { plan, status }))
}

// Saves a new trip for `owner`, and closes their booking with it.
fn force_logging(edit db: State, id: Str, plan: Plan, owner: Str = "ann") {
  force(edit db, "new", :waiting, owner: owner)
  force_booking(edit db, id, plan, :logged("new"), owner: owner)
}

// Like `broken_rule`. Ann has three bookings that are open, and two for April that are closed.
fn broken_booking_rule(user_id: Str, make_edit: fn(edit State)) -> Text? {
  var before = State {}
  before.gear.insert("trawl", trawl)
  before.gear.insert("weir", SavedGear { ..trawl, name: "Weir", is_retired: true })
  force(edit before, "old trip", :waiting)
  force(edit before, "logged trip", :waiting)
  force_booking(edit before, "overdue", sample_plan("weir", "2027-02-01", "2027-02-05"))
  force_booking(edit before, "today's", todays_plan)
  force_booking(edit before, "later", later_plan)
  force_booking(edit before, "logged", free_plan, :logged("logged trip"))
  force_booking(edit before, "cancelled", free_plan, called_off)
  broken_rule_from(before, user_id, make_edit)
}

test "only a coordinator makes, changes or cancels a booking" {
  (id, plan, status) = each(
    ("new", free_plan, BookingStatus.open),
    ("later", free_plan, BookingStatus.open),
    ("later", later_plan, called_off),
  )
  expect broken_booking_rule("cora", db => force_booking(edit db, id, plan, status)) is none
  expect broken_booking_rule(each("ann", "bo"), db => force_booking(edit db, id, plan, status))
    == "only a coordinator makes, changes or cancels a booking"
}

test "only its observer logs a booking" {
  expect broken_booking_rule("ann", db => force_logging(edit db, "today's", todays_plan)) is none
  by_another = broken_booking_rule(each("bo", "cora"), db => {
    force_booking(edit db, "today's", todays_plan, :logged("old trip"))
  })

  expect by_another == "only its observer logs a booking"
}

test "a booking is never deleted or given to someone else" {
  (rule, id) = ("a booking is never deleted or given to someone else", each("later", "cancelled"))
  expect broken_booking_rule("cora", db => db.bookings.remove(id)) == rule
  expect broken_booking_rule("cora", db => force_booking(edit db, id, later_plan, owner: "bo"))
    == rule
}

test "a logged or cancelled booking never changes" {
  (rule, id) = ("a logged or cancelled booking never changes", each("logged", "cancelled"))
  status = each(BookingStatus.open, BookingStatus.cancelled("Another reason"))
  expect broken_booking_rule("cora", db => force_booking(edit db, id, free_plan, status)) == rule
  expect broken_booking_rule("ann", db => force_logging(edit db, id, free_plan)) == rule
}

test "a booking is logged or cancelled as it was booked" {
  (rule, id) = ("a booking is logged or cancelled as it was booked", each("today's", "new"))
  moved = Plan { ..todays_plan, port: "Homer" }
  expect broken_booking_rule("ann", db => force_logging(edit db, id, moved)) == rule
  expect broken_booking_rule("cora", db => force_booking(edit db, id, moved, called_off)) == rule
}

test "a booking is logged as a new trip, from its sailing day" {
  rule = "a booking is logged as a new trip, from its sailing day"
  expect broken_booking_rule("ann", db => force_logging(edit db, "later", later_plan)) == rule
  logged = BookingStatus.logged(each("old trip", "no trip"))
  expect broken_booking_rule("ann", db => force_booking(edit db, "today's", todays_plan, logged))
    == rule
}

test "a new sailing day is from today to 730 days ahead" {
  (rule, id) = ("a new sailing day is from today to 730 days ahead", each("new", "overdue"))
  for (sailing, broken) in [
    ("2027-02-28", some(rule)),
    ("2027-03-01", none),
    ("2029-02-28", none),
    ("2029-03-01", some(rule)),
  ] {
    plan = sample_plan("trawl", sailing, sailing)
    expect broken_booking_rule("cora", db => force_booking(edit db, id, plan)) == broken
  }

  longer = sample_plan("trawl", "2027-02-01", "2027-02-20")
  expect broken_booking_rule("cora", db => force_booking(edit db, "overdue", longer)) is none
}

test "a booking is made or changed with gear that's in use, and cancelled with any" {
  (id, plan) = (each("new", "later"), Plan { ..free_plan, gear_id: each("weir", "harpoon") })
  expect broken_booking_rule("cora", db => force_booking(edit db, id, plan))
    == "a booking is made or changed with gear that's in use"
  retired = sample_plan("weir", "2027-02-01", "2027-02-05")
  expect broken_booking_rule("cora", db => force_booking(edit db, "overdue", retired, called_off))
    is none
}

test "nobody has two open bookings that clash" {
  (rule, id) = ("nobody has two open bookings that clash", each("new", "overdue"))
  for (sailing, landing, broken) in [
    ("2027-03-05", "2027-03-10", none),
    ("2027-03-17", "2027-03-17", none),
    ("2027-03-06", "2027-03-11", some(rule)),
    ("2027-03-12", "2027-03-12", some(rule)),
    ("2027-03-16", "2027-03-20", some(rule)),
    ("2027-03-09", "2027-03-18", some(rule)),
  ] {
    plan = sample_plan("trawl", sailing, landing)
    expect broken_booking_rule("cora", db => force_booking(edit db, id, plan)) == broken
    expect broken_booking_rule("cora", db => force_booking(edit db, "bo's", plan, owner: "bo"))
      is none
  }

  both_new = broken_booking_rule("cora", db => {
    for new_id in ["one", "other"] { force_booking(edit db, new_id, free_plan) }
  })

  expect both_new == rule
}
