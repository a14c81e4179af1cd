// These tests break each rule in `State.rules` on purpose. The mutations never do, so nothing else
// would notice if a rule were weakened or removed.

import ../share/report { Report, day, sample_report }
import ./trip { Status }

const trawl = SavedGear { name: "Trawl", requirement: Requirement { days: 10, period: 90 } }
const march_first = day("2027-03-01").start_of_day()
const first_report = sample_report("trawl")
const longer_report = sample_report("trawl", landed: "2027-02-20")

// Saves a trip's next revision and an event for it, without any of a mutation's checks.
fn force(
  edit db: State,
  id: Str,
  status: Status,
  report: Report = first_report,
  owner: Str = "ann",
) {
  revision = db.history.count_under(id) + 1
  db.trips.put(id, Private(owner, Trip { report, status, revision, sent_at: march_first }))
  event = Event { action: :edited(report), by_id: owner, at: march_first }
  db.history.put((id, revision), Private(owner, event))
}

// Returns the rule that `user_id` would break by this edit, if any. Cora is the only coordinator.
// She has a trip that's waiting, and Ann has one that's waiting and one that's accepted.
fn broken_rule(user_id: Str, make_edit: fn(edit State)) -> Text? {
  var before = State {}
  before.gear.insert("trawl", trawl)
  force(edit before, "cora's", :waiting, owner: "cora")
  force(edit before, "waiting", :waiting)
  force(edit before, "accepted", :accepted)
  role: Role = if user_id == "cora" { :coordinator } else { :observer }
  var after = copy before, tx = saved_state.fake_tx(user_id, march_first, role.rank())
  make_edit(edit after)
  saved_state.run_rules(before, after, edit tx)
  tx.broken_rule.map(rule => "{rule.text()}")
}

test "only a coordinator sets someone else's name" {
  expect broken_rule(each("ann", "cora"), db => db.names.put("ann", "Ann")) is none
  expect broken_rule("bo", db => db.names.put("ann", "Ann"))
    == "only a coordinator sets someone else's name"
}

test "only a coordinator sets a requirement" {
  easier = SavedGear { ..trawl, requirement: Requirement { days: 1, period: 90 } }
  id = each("trawl", "new")
  expect broken_rule("cora", db => db.gear.put(id, easier)) is none
  expect broken_rule("ann", db => db.gear.put(id, easier))
    == "only a coordinator sets a requirement"
}

test "a kind of gear is never deleted" {
  expect broken_rule("cora", db => db.gear.remove("trawl")) == "a kind of gear is never deleted"
}

test "only a coordinator sets the time zone" {
  expect broken_rule("cora", db => { db.time_zone = "Europe/Oslo" }) is none
  expect broken_rule("ann", db => { db.time_zone = "Europe/Oslo" })
    == "only a coordinator sets the time zone"
}

test "nobody accepts or rejects their own trip, and only a coordinator decides another's" {
  decided = each(Status.accepted, Status.rejected)
  expect broken_rule("cora", db => force(edit db, "waiting", decided)) is none
  expect broken_rule("cora", db => force(edit db, each("cora's", "new"), decided, owner: "cora"))
    == "nobody accepts or rejects their own trip"
  expect broken_rule("bo", db => force(edit db, "waiting", decided))
    == "only a coordinator accepts or rejects a trip"
}

test "only its observer logs, edits or withdraws a trip" {
  rule = "only its observer logs, edits or withdraws a trip"
  (id, status) = (each("new", "accepted"), each(Status.waiting, Status.withdrawn))
  expect broken_rule(each("bo", "cora"), db => force(edit db, id, status)) == rule
  expect broken_rule("cora", db => force(edit db, "waiting", :accepted, longer_report)) == rule
  expect broken_rule("ann", db => force(edit db, "accepted", status)) is none
}

test "a new or edited trip waits for a decision" {
  id = each("new", "accepted")
  expect broken_rule("ann", db => force(edit db, id, :waiting, longer_report)) is none
  expect broken_rule("ann", db => force(edit db, id, :accepted, longer_report)) is not none
  expect broken_rule("ann", db => force(edit db, id, :withdrawn, longer_report))
    == "a new or edited trip waits for a decision"
}

test "nobody logs a day that hasn't come yet, or gear that doesn't exist" {
  (to_today, to_tomorrow) =
    (sample_report("trawl", landed: "2027-03-01"), sample_report("trawl", landed: "2027-03-02"))
  id = each("new", "waiting")
  expect broken_rule("ann", db => force(edit db, id, :waiting, to_today)) is none
  expect broken_rule("ann", db => force(edit db, id, :waiting, to_tomorrow))
    == "nobody logs a day that hasn't come yet"
  expect broken_rule("ann", db => force(edit db, id, :waiting, sample_report("harpoon")))
    == "a trip's gear exists"
}

test "a trip is never deleted or given to someone else" {
  rule = "a trip is never deleted or given to someone else"
  expect broken_rule(each("ann", "cora"), db => db.trips.remove("waiting")) == rule
  expect broken_rule("bo", db => force(edit db, "waiting", :waiting, owner: "bo")) == rule
}

test "each change to a trip is in its history, which is never rewritten" {
  unrecorded = broken_rule("ann", db => {
    trip = Trip { report: longer_report, revision: each(1, 2), sent_at: march_first }
    db.trips.put("waiting", Private("ann", trip))
  })

  expect unrecorded == "each change to a trip is a new revision in its history"
  expect broken_rule("cora", db => db.history.remove(("waiting", 1)))
    == "history is never rewritten"
}
