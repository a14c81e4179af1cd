// The part of `State.rules` that's about trips.
part of state

// Tests each trip that a change adds or alters, given its owner, what it was and what it becomes.
fn all_saved_trips(before: State, after: State, is_allowed: fn(Str, Trip?, Trip) -> Bool) -> Bool {
  after.trips.all_changes(before.trips, (_, old_row, new_row) => {
    saved = new_row else return true
    is_allowed(saved.owner, old_row.map(row => contents_of(row)), contents_of(saved))
  })
}

fn is_same_report(one: Report, other: Report) -> Bool {
  claim if result { one == other }
  claim if identical(one, other) { result }

  one == other
}

fn has_same_report(was: Trip?, trip: Trip) -> Bool {
  claim if result { was is some(earlier) and earlier.report == trip.report }

  // This saves each rule's proof from comparing a report with itself, part by part.
  claim if was is some(earlier) and identical(earlier.report, trip.report) { result }

  was?.report == trip.report
}

fn check_decisions(before: State, after: State, edit tx: saved_state.Tx) {
  (user_id, is_coordinator) = (copy tx.user_id, tx.role >= Role.coordinator.rank())

  not_own = all_saved_trips(before, after, (owner, _, trip) => {
    not trip.status.is_decided() or owner != user_id
  })

  kept_not_own = tx.keeps_rule("nobody accepts or rejects their own trip", not_own)
  proved require kept_not_own

  by_coordinator = all_saved_trips(before, after, (_, _, trip) => {
    not trip.status.is_decided() or is_coordinator
  })

  kept_by_coordinator =
    tx.keeps_rule("only a coordinator accepts or rejects a trip", by_coordinator)
  proved require kept_by_coordinator

  not_withdrawn = all_saved_trips(before, after, (_, was, trip) => {
    not trip.status.is_decided() or was?.status != :withdrawn
  })

  kept_not_withdrawn = tx.keeps_rule("a withdrawn trip can't be decided", not_withdrawn)
  proved require kept_not_withdrawn

  has_reason = after.history.all_changes(before.history, (_, _, new_row) => {
    :rejected(reason) = contents_of(new_row else return true).action else return true
    not reason.is_blank()
  })

  kept_has_reason = tx.keeps_rule("a rejection has a reason", has_reason)
  proved require kept_has_reason
}

fn check_who_changes_trips(before: State, after: State, edit tx: saved_state.Tx) {
  user_id = copy tx.user_id
  by_observer = all_saved_trips(before, after, (owner, was, trip) => {
    owner == user_id or (trip.status.is_decided() and has_same_report(was, trip))
  })

  kept_by_observer = tx.keeps_rule("only its observer logs, edits or withdraws a trip", by_observer)
  proved require kept_by_observer
}

fn check_reports(before: State, after: State, edit tx: saved_state.Tx) {
  waits = all_saved_trips(before, after, (_, was, trip) => {
    has_same_report(was, trip) or trip.status is :waiting
  })

  kept_waits = tx.keeps_rule("a new or edited trip waits for a decision", waits)
  proved require kept_waits

  // A change of time zone can put today back, so this only tests a new report.
  now = tx.now
  has_landed = all_saved_trips(before, after, (_, was, trip) => {
    before.has_come(trip.report.dates.landed, now) or has_same_report(was, trip)
  })

  kept_has_landed = tx.keeps_rule("nobody logs a day that hasn't come yet", has_landed)
  proved require kept_has_landed

  has_gear = all_saved_trips(before, after, (_, was, trip) => {
    was?.report.gear_id == trip.report.gear_id or after.gear.has(trip.report.gear_id)
  })

  kept_has_gear = tx.keeps_rule("a trip's gear exists", has_gear)
  proved require kept_has_gear

  is_in_use = all_saved_trips(before, after, (_, was, trip) => {
    was?.report.gear_id == trip.report.gear_id
      or after.gear.get(trip.report.gear_id)?.is_retired != true
  })

  kept_in_use = tx.keeps_rule("a retired kind of gear takes no new trips", is_in_use)
  proved require kept_in_use
}

fn check_history(before: State, after: State, edit tx: saved_state.Tx) {
  stays = after.trips.all_changes(before.trips, (_, old_row, new_row) => {
    old_row is none or new_row?.owner == old_row?.owner
  })

  kept_stays = tx.keeps_rule("a trip is never deleted or given to someone else", stays)
  proved require kept_stays

  is_recorded = after.trips.all_changes(before.trips, (id, old_row, new_row) => {
    saved = new_row else return true
    revision = (old_row.map(row => contents_of(row).revision) else 0) + 1
    contents_of(saved).revision == revision
      and after.history.has((id, revision))
      and not before.history.has((id, revision))
  })

  kept_recorded =
    tx.keeps_rule("each change to a trip is a new revision in its history", is_recorded)
  proved require kept_recorded

  is_fixed = after.history.all_old_rows(before.history, _ => false)
  kept_fixed = tx.keeps_rule("history is never rewritten", is_fixed)
  proved require kept_fixed
}

fn check_new_entries(before: State, after: State, edit tx: saved_state.Tx) {
  (user_id, now) = (copy tx.user_id, tx.now)

  is_signed = after.history.all_changes(before.history, (_, _, new_row) => {
    event = contents_of(new_row else return true)
    event.by_id == user_id and event.at == now
  })

  kept_signed = tx.keeps_rule("a history entry says who made the change, and when", is_signed)
  proved require kept_signed

  is_true = after.history.all_changes(before.history, ((id, revision), _, new_row) => {
    entry = new_row else return true
    saved = after.trips.get(id) else return false
    (was, trip) = (before.trips.get(id).map(row => contents_of(row)), contents_of(saved))
    entry.owner == saved.owner
      and trip.revision == revision
      and was?.revision != revision
      and describes(contents_of(entry).action, was, trip)
  })

  kept_true = tx.keeps_rule("a history entry says what happened to its trip", is_true)
  proved require kept_true
}

// This doesn't call `Trip.after`, or a mistake there would be in the rule too.
fn describes(action: Action, was: Trip?, trip: Trip) -> Bool {
  match action {
    :logged(report) =>
      was is none and trip.status is :waiting and is_same_report(report, trip.report)
    :edited(report) =>
      was is not none and trip.status is :waiting and is_same_report(report, trip.report)
    :accepted(_) => trip.status is :accepted
    :rejected(_) => trip.status is :rejected
    :withdrew => trip.status is :withdrawn
  }
}

// A withdrawal or a rejection may go over the limit, since it has to be possible at any time.
fn check_allowances(before: State, after: State, edit tx: saved_state.Tx) {
  has_room = all_saved_trips(before, after, (owner, _, trip) => {
    trip.status is not :waiting or after.unaccepted_entries(owner) <= max_unaccepted_entries
  })

  kept_has_room = tx.keeps_rule("nobody sends in more than their allowance", has_room)
  proved require kept_has_room
}
