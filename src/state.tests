// These tests break each rule in `State.rules` on purpose. The mutations never do, so nothing else
// would notice if a rule were weakened or removed.

const trawl = SavedGear { name: "Trawl", requirement: Requirement { days: 10, period: 90 } }

// Returns the rule that `user_id` would break by this edit, if any. Cora is the only coordinator.
fn broken_rule(user_id: Str, make_edit: fn(edit State)) -> Text? {
  var before = State {}
  before.gear.insert("trawl", trawl)
  role: Role = if user_id == "cora" { :coordinator } else { :observer }
  var after = copy before, tx = saved_state.fake_tx(user_id, Moment.epoch(), role.rank())
  make_edit(edit after)
  saved_state.run_rules(before, after, edit tx)
  tx.broken_rule.map(rule => "{rule.text()}")
}

test "only a coordinator sets someone else's name" {
  expect broken_rule(each("ann", "cora"), db => db.names.put("ann", "Ann")) is none
  expect broken_rule("bo", db => db.names.put("ann", "Ann"))
    == "only a coordinator sets someone else's name"
}

test "only a coordinator sets a requirement" {
  easier = SavedGear { ..trawl, requirement: Requirement { days: 1, period: 90 } }
  id = each("trawl", "new")
  expect broken_rule("cora", db => db.gear.put(id, easier)) is none
  expect broken_rule("ann", db => db.gear.put(id, easier))
    == "only a coordinator sets a requirement"
}

test "a kind of gear is never deleted" {
  expect broken_rule("cora", db => db.gear.remove("trawl")) == "a kind of gear is never deleted"
}

test "only a coordinator sets the time zone" {
  expect broken_rule("cora", db => { db.time_zone = "Europe/Oslo" }) is none
  expect broken_rule("ann", db => { db.time_zone = "Europe/Oslo" })
    == "only a coordinator sets the time zone"
}
