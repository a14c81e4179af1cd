// What a coordinator does with a booking: make it, change it, and cancel it.
import calls { Edit, Seen }
import time { Date }
import server/backend { Staff, Tx, User }
import ../share/booking { Booking, CancelReason, Plan, SavedBooking, clash }
import ../share/sailing { max_days_ahead, may_sail_on }
import ../share/typed_text { isolated }
import ./access
import ./account
import ./date_words
import ./gear
import ./roster
import ./schedule
import ./state { State }

export mutation add(
  staff: Staff,
  edit db: State,
  edit tx: Tx,
  observer_id: Text,
  plan: Plan,
) -> Text {
  check_sailing_day(plan.dates.sailed, db.today(tx.now))
  id = tx.new_id()
  if db.bookings.has(id) { panic("a new id is unused") }
  save_plan(edit db, tx, User.of_staff(staff), SavedBooking {
    id,
    observer_id,
    booking: Booking { plan },
  })

  id
}

export mutation update(
  staff: Staff,
  edit db: State,
  edit tx: Tx,
  id: Text,
  change: Edit<Plan>,
) -> Plan {
  user = User.of_staff(staff)
  saved = access.open_booking(db, user, id)
  plan = change.over(saved.booking.plan)
  if plan.dates.sailed != saved.booking.plan.dates.sailed {
    check_sailing_day(plan.dates.sailed, db.today(tx.now))
  }

  save_plan(edit db, tx, user, SavedBooking { ..saved, booking: Booking { plan } })
  plan
}

// A booking as the coordinator saw it.
pub data SeenBooking { id: Text, plan: Plan }

export mutation cancel(
  staff: Staff,
  edit db: State,
  seen: Seen<SeenBooking>,
  reason: CancelReason,
) {
  saved = access.open_booking(db, User.of_staff(staff), seen.value.id)
  plan = saved.booking.plan
  seen.check_unchanged(SeenBooking { id: saved.id, plan })
  db.save_booking(SavedBooking { ..saved, booking: Booking { plan, status: :cancelled(reason) } })
}

// The last checks are given the State with the booking already in it. If one fails, none of that is
// saved.
fn save_plan(edit db: State, tx: Tx, user: User, saved: SavedBooking) {
  if not (tx.members.get(saved.observer_id) is some(member) and roster.is_listed(db, member)) {
    fail calls.forbidden("Only someone who is on the roster can be booked.")
  }

  gear.check_in_use(db, saved.booking.plan.gear_id, :booking)
  db.save_booking(saved)
  check_no_clash(db, user, saved)
  check_verdict(db, user, saved, db.today(tx.now))
}

pub fn check_sailing_day(day: Date, today: Date) {
  claim succeeds == may_sail_on(day, today)

  if not may_sail_on(day, today) {
    fail calls.invalid(
      "A booking sails from today to {max_days_ahead} days ahead.",
      field: "dates.sailed",
    )
  }
}

fn check_no_clash(db: State, user: User, saved: SavedBooking) {
  claim if succeeds {
    db.is_free(saved.observer_id, saved.id, saved.booking.plan.dates)
  }

  for other in access.open_bookings_of(db, user, saved.observer_id) {
    Plan { vessel, dates, .. } = other.booking.plan
    if other.id != saved.id and clash(saved.booking.plan.dates, dates) {
      name = isolated(account.name_of(db, saved.observer_id))
      when = date_words.for_message(dates)
      fail calls.invalid("That clashes with {name}'s booking on {isolated(vessel)}, {when}.")
    }
  }
}

fn check_verdict(db: State, user: User, saved: SavedBooking, today: Date) {
  if saved.booking.plan.is_training { return }
  judged = schedule.judged_for(db, user, saved.observer_id, gear.kinds_in_use(db), today)
  if judged.any(it => it.saved.id == saved.id and it.verdict == :not_qualified) {
    name = isolated(account.name_of(db, saved.observer_id))
    fail calls.invalid(
      "{name} isn't qualified on the sailing day, so this has to be marked as training.",
      field: "is_training",
    )
  }
}
