// Who may see and do what. Queries and mutations get their rows from these functions, and don't
// test the user themselves. One that's only for coordinators just takes `Staff`.
import calls
import time { Date }
import server/backend { Staff, User }
import server/members { Member }
import server/private_rows { Private }
import ../share/booking { SavedBooking }
import ./roles { Role }
import ./state { State }
import ./trip { Event, LoggedTrip, Status, Version }

pub fn is_coordinator(user: User) -> Bool { user.role >= Role.coordinator.rank() }
pub fn is_admin(user: User) -> Bool { user.role >= Role.admin.rank() }

// An account that isn't admitted can only manage itself, so every other export that takes a `User`
// comes here first. It can't be given a role, so `Staff` keeps it out of the rest.
pub fn check_admitted(db: State, user: User) {
  claim succeeds == (db.unadmitted.row(user.id) is none)

  if not db.is_admitted(user.id) {
    fail calls.forbidden("Your account is waiting for an admin to admit it.")
  }
}

pub fn check_may_decide(db: State, user: User) {
  check_admitted(db, user)
  if not is_coordinator(user) {
    fail calls.forbidden("Only a coordinator can accept or reject a trip.")
  }
}

pub fn check_admin(staff: Staff) {
  if not is_admin(User.of_staff(staff)) { fail calls.forbidden("You aren't allowed to do that.") }
}

// This is for the page to know what to offer. server/members applies the same rule to each change.
pub fn may_change_account(user: User, member: Member) -> Bool {
  member.role < user.role or (member.role == user.role and is_admin(user) and member.id != user.id)
}

pub fn may_rename_self(db: State, user: User) -> Bool {
  is_admin(user) or not db.is_admitted(user.id)
}

fn may_see(user: User, observer_id: Str) -> Bool { user.id == observer_id or is_coordinator(user) }

// This is the only way for a query or a mutation to look inside a private row.
pub fn open<T>(user: User, stored: Private<T>) -> read T? {
  from stored

  // Whoever joins has rank 0, and so can open only their own rows.
  claim if result is not none { stored.owner == user.id or user.role > 0 }

  if not may_see(user, stored.owner) { return none }
  stored.read(private_rows.read_as(stored.owner))
}

// Whether this is what's saved under the trip's id.
pub spec fn is_saved(db: State, logged: LoggedTrip) -> Bool {
  db.trips.row(logged.id) is some(stored)
    and stored.owner == logged.observer_id
    and stored.read(private_rows.read_as(stored.owner)) is some(trip)
    and identical(trip, logged.trip)
}

// Whether these are all of an observer's saved trips, and nobody else's.
pub spec fn is_logbook(db: State, observer_id: Str, trips: [LoggedTrip]) -> Bool {
  (every logged in trips { logged.observer_id == observer_id and is_saved(db, logged) })
    and every id: Text {
      if db.trips.row(id) is some(stored) and stored.owner == observer_id {
        any logged in trips { logged.id == id }
      }
    }
}

// Someone who may not see a trip can't tell whether it exists.
pub fn visible_trip(db: State, user: User, id: Str) -> LoggedTrip {
  check_admitted(db, user)
  if db.trips.get(id) is some(stored) and open(user, stored) is some(trip) {
    return LoggedTrip { id, observer_id: stored.owner, trip }
  }

  fail calls.not_found("There's no such trip.")
}

pub fn trips_of(db: State, user: User, observer_id: Str) -> List<LoggedTrip> {
  claim if succeeds { is_logbook(db, observer_id, result) }
  claim succeeds
    == (db.is_admitted(user.id)
      and db.names.row(observer_id) is not none
      and (observer_id == user.id or user.role > 0))

  check_admitted(db, user)
  if not may_see(user, observer_id) or not db.names.has(observer_id) {
    fail calls.not_found("There's no such observer.")
  }

  ids = db.trips.all_with_key(it => it.owner, observer_id).keys()
  ids.map(id => visible_trip(db, user, id))
}

// Goes through the trips that wait for a decision, in the order that they were sent. They may not
// all fit in a request's memory, so it holds one at a time. This is for coordinators.
pub fn map_waiting_trips<T: Owned>(db: State, user: User, keep: fn(LoggedTrip) -> T) -> List<T> {
  db.trips.all_by(it => it.waiting).keys().map(id => keep(visible_trip(db, user, id)))
}

// Oldest first.
pub fn history_of(db: State, user: User, logged: LoggedTrip) -> List<Event> {
  var events = List<Event>()
  for stored in db.history.all().under(logged.id).values() {
    if open(user, stored) is some(event) { events.push(event) }
  }

  events
}

pub type Change = update | withdraw | accept | reject

// Returns why `user` may not make this change, or none if they may. The queries ask this too, so
// the page offers only what the server would allow.
pub fn refusal(user: User, logged: LoggedTrip, change: Change) -> Str? {
  is_own = logged.observer_id == user.id
  if refusal_for_user(change, is_own, is_coordinator(user)) is some(reason) { return reason }
  refusal_for_status(change, logged.trip.status)
}

table refusal_for_user(change: Change, is_own: Bool, coordinates: Bool) -> Str? {
  :update or :withdraw | false | _     => "Only the observer who logged a trip can change it."
  :accept or :reject   | true  | _     => "Nobody can accept or reject their own trip."
  :accept or :reject   | _     | false => "Only a coordinator can accept or reject a trip."
  _                    | _     | _     => none
}

const already_rejected = "This trip has already been rejected."

table refusal_for_status(change: Change, status: Status) -> Str? {
  :update | _          => none
  _       | :withdrawn => "This trip has been withdrawn."
  :accept | :accepted  => "This trip has already been accepted."
  :reject | :rejected  => already_rejected
  _       | _          => none
}

// Returns why a ticked trip is left, or none if it may be accepted with the others. A rejection is
// only reversed from the trip's own screen. An edited trip is decided there too, since the server
// doesn't know who has looked at it.
pub fn refusal_to_accept_together(user: User, logged: LoggedTrip, tick: Version) -> Str? {
  if refusal(user, logged, :accept) is some(reason) { return reason }
  if logged.trip.status is :rejected { return already_rejected }
  if logged.trip.is_edited() or Version(logged) != tick {
    return "This trip has been edited or sent again. Decide it from its own screen."
  }

  none
}

// Returns the trip if `user` may make this change to it. Otherwise the page shows why they may not.
pub fn trip_to_change(db: State, user: User, id: Str, change: Change) -> LoggedTrip {
  logged = visible_trip(db, user, id)
  if refusal(user, logged, change) is some(reason) { fail calls.forbidden(reason) }
  logged
}

// Someone who may not see a booking can't tell whether it exists.
pub fn visible_booking(db: State, user: User, id: Str) -> SavedBooking {
  claim if succeeds {
    result.id == id and db.holds(result) and db.is_admitted(user.id)
  }

  claim if succeeds { result.observer_id == user.id or user.role > 0 }

  check_admitted(db, user)
  if db.bookings.get(id) is some(stored) and open(user, stored) is some(booking) {
    return SavedBooking { id, observer_id: stored.owner, booking }
  }

  fail calls.not_found("There's no such booking.")
}

// Returns a booking that can still be changed, cancelled or logged.
pub fn open_booking(db: State, user: User, id: Str) -> SavedBooking {
  claim if succeeds {
    result.id == id
      and db.holds(result)
      and result.booking.status is :open
      and db.is_admitted(user.id)
  }

  saved = visible_booking(db, user, id)
  match saved.booking.status {
    :open => saved
    :logged(_) => fail calls.forbidden("This booking has already been logged.")
    :cancelled(_) => fail calls.forbidden("This booking has been cancelled.")
  }
}

// Returns why `user` may not log this open booking today, or none if they may.
pub fn refusal_to_log(user: User, saved: SavedBooking, today: Date) -> Str? {
  if saved.observer_id != user.id { return "Only the observer who is booked can log this trip." }
  if today < saved.booking.plan.dates.sailed { return "A booking can't be logged before it sails." }

  none
}

// The booking that a trip was logged from, if any.
pub fn booking_for(db: State, user: User, logged: LoggedTrip) -> SavedBooking? {
  (id, _) = try db.bookings.find(it => it.trip, logged.id)
  visible_booking(db, user, id)
}

pub fn open_bookings_of(db: State, user: User, observer_id: Str) -> List<SavedBooking> {
  // These are all of the observer's open bookings, and no others.
  claim if succeeds {
    (every saved in result {
      db.holds(saved) and db.is_open_booking(saved.id, observer_id)
    })
      and every id: Text {
        if db.is_open_booking(id, observer_id) {
          any saved in result { saved.id == id }
        }
      }
  }

  check_admitted(db, user)
  if not may_see(user, observer_id) { fail calls.not_found("There's no such observer.") }
  ids = db.bookings.all_with_key(it => it.open, observer_id).keys()
  ids.map(id => visible_booking(db, user, id))
}

pub fn own_closed_bookings(db: State, user: User) -> List<SavedBooking> {
  ids = db.bookings.all_with_key(it => it.owner, user.id).keys()
  ids.map(id => visible_booking(db, user, id)).filter(saved => saved.booking.status is not :open)
}
