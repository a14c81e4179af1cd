// The part of `State.rules` that's about the kinds of gear and the time zone.
part of state

fn check_gear(before: State, after: State, edit tx: saved_state.Tx) {
  is_coordinator = tx.role >= Role.coordinator.rank()

  is_same_gear = after.gear.all_changes(before.gear, (_, _, _) => false)
  kept_requirements =
    tx.keeps_rule("only a coordinator sets a requirement", is_coordinator or is_same_gear)
  proved require kept_requirements

  gear_stays = after.gear.all_changes(before.gear, (_, _, kind) => kind is not none)
  kept_gear = tx.keeps_rule("a kind of gear is never deleted", gear_stays)
  proved require kept_gear

  (user_id, now) = (copy tx.user_id, tx.now)
  is_on_record = after.gear.all_changes(before.gear, (_, was, kind) => {
    keeps_record(was, kind else return true, Signature { by_id: user_id, on: before.today(now) })
  })

  kept_record =
    tx.keeps_rule("each new requirement is added to a record that's never rewritten", is_on_record)
  proved require kept_record
}

// Whether the record is as it was, apart from one signed entry if the requirement is new.
pub fn keeps_record(was: SavedGear?, kind: SavedGear, signature: Signature) -> Bool {
  match was {
    none => kind.earlier.is_empty() and kind.signed == signature
    some(same) if same.requirement == kind.requirement =>
      kind.earlier == same.earlier and kind.signed == same.signed
    some(other) => kind.earlier == other.record() and kind.signed == signature
  }
}

// After a kind's first day, no change that the rules allow alters what an earlier day is judged by.
pub proof fn earlier_days_stay(was: SavedGear, kind: SavedGear, signature: Signature, day: Int) {
  spec today = signature.on.day_number()

  require keeps_record(was, kind, signature)
  require if was.record()[0].signed is some(added) { added.on.day_number() < today }
  require day < today

  claim kind.requirements().on_earlier_day(day) == was.requirements().on_earlier_day(day)
}

fn check_time_zone(before: State, after: State, edit tx: saved_state.Tx) {
  is_coordinator = tx.role >= Role.coordinator.rank()

  is_same_zone = after.time_zone == before.time_zone
  kept_zone = tx.keeps_rule("only a coordinator sets the time zone", is_coordinator or is_same_zone)
  proved require kept_zone

  // Without one there's no today, and so no card.
  has_known_zone = is_same_zone or tzdata.load(after.time_zone) is not none
  kept_known_zone = tx.keeps_rule("the time zone is one that exists", has_known_zone)
  proved require kept_known_zone
}
