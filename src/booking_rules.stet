// The part of `State.rules` that's about bookings.
part of state

// Tests each booking that a change adds or alters, given its owner, what it was and what it
// becomes.
fn all_saved_bookings(
  before: State,
  after: State,
  is_allowed: fn(Str, Booking?, Booking) -> Bool,
) -> Bool {
  after.bookings.all_changes(before.bookings, (_, old_row, new_row) => {
    saved = new_row else return true
    is_allowed(saved.owner, old_row.map(row => contents_of(row)), contents_of(saved))
  })
}

fn check_who_changes_bookings(before: State, after: State, edit tx: saved_state.Tx) {
  (user_id, is_coordinator) = (copy tx.user_id, tx.role >= Role.coordinator.rank())

  by_coordinator = all_saved_bookings(before, after, (_, _, booking) => {
    is_coordinator or booking.status is :logged(_)
  })

  kept_by_coordinator =
    tx.keeps_rule("only a coordinator makes, changes or cancels a booking", by_coordinator)
  proved require kept_by_coordinator

  by_observer = all_saved_bookings(before, after, (owner, _, booking) => {
    booking.status is not :logged(_) or owner == user_id
  })

  kept_by_observer = tx.keeps_rule("only its observer logs a booking", by_observer)
  proved require kept_by_observer
}

fn has_same_plan(was: Booking?, booking: Booking) -> Bool {
  claim if result { was is some(earlier) and earlier.plan == booking.plan }
  claim if was is some(earlier) and identical(earlier.plan, booking.plan) { result }

  was?.plan == booking.plan
}

fn check_closings(before: State, after: State, edit tx: saved_state.Tx) {
  stays = after.bookings.all_changes(before.bookings, (_, old_row, new_row) => {
    old_row is none or new_row?.owner == old_row?.owner
  })

  kept_stays = tx.keeps_rule("a booking is never deleted or given to someone else", stays)
  proved require kept_stays

  was_open = after.bookings.all_old_rows(before.bookings, row => contents_of(row).status is :open)
  kept_closed = tx.keeps_rule("a logged or cancelled booking never changes", was_open)
  proved require kept_closed

  same_plan = all_saved_bookings(before, after, (_, was, booking) => {
    booking.status is :open or has_same_plan(was, booking)
  })

  kept_plan = tx.keeps_rule("a booking is logged or cancelled as it was booked", same_plan)
  proved require kept_plan

  now = tx.now
  has_trip = all_saved_bookings(before, after, (owner, _, booking) => {
    :logged(trip_id) = booking.status else return true
    before.has_come(booking.plan.dates.sailed, now)
      and not before.trips.has(trip_id)
      and after.trips.get(trip_id)?.owner == owner
  })

  kept_has_trip = tx.keeps_rule("a booking is logged as a new trip, from its sailing day", has_trip)
  proved require kept_has_trip
}

fn check_plans(before: State, after: State, edit tx: saved_state.Tx) {
  now = tx.now
  sails_in_time = all_saved_bookings(before, after, (_, was, booking) => {
    sailing = booking.plan.dates.sailed
    was?.plan.dates.sailed == sailing or may_sail_on(sailing, before.today(now))
  })

  kept_in_time = tx.keeps_rule("a new sailing day is from today to 730 days ahead", sails_in_time)
  proved require kept_in_time

  is_in_use = all_saved_bookings(before, after, (_, _, booking) => {
    booking.status is not :open or after.gear.get(booking.plan.gear_id)?.is_retired == false
  })

  kept_in_use = tx.keeps_rule("a booking is made or changed with gear that's in use", is_in_use)
  proved require kept_in_use

  are_apart = after.bookings.all_changes(before.bookings, (id, _, new_row) => {
    saved = new_row else return true
    booking = contents_of(saved)
    booking.status is not :open or has_no_clash(after, saved.owner, id, booking.plan.dates)
  })

  kept_apart = tx.keeps_rule("nobody has two open bookings that clash", are_apart)
  proved require kept_apart
}

fn has_no_clash(db: State, observer_id: Str, own_id: Str, dates: Dates) -> Bool {
  claim result == db.is_free(observer_id, own_id, dates)

  ids = db.bookings.all_with_key(it => it.open, observer_id).keys()
  prove every id: Text { ids.has(id) == db.is_open_booking(id, observer_id) }
  for id in ids {
    other = contents_of(db.bookings.get(id) else panic("it has just been listed"))
    if id != own_id and clash(dates, other.plan.dates) { return false }
  }

  true
}
