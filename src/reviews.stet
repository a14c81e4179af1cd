// What a coordinator does with other people's trips: see which are waiting, and decide them.
import calls { Seen }
import server/backend { Now, Staff, Tx, User }
import ../share/report { Notes }
import ./access { Change }
import ./logbook { TripSummary }
import ./queue_remarks
import ./state { Look, State }
import ./trip { Event, LoggedTrip, Ticks, Version }

pub type Reason = Notes where not it.is_blank(), "Say what's wrong, so that it can be corrected."

pub data WaitingTrip {
  summary: TripSummary,
  revision: Int,
  may_decide: Bool,
  is_edited: Bool,
  has_provisional_booking: Bool,
  shared_days: Int,  // those that are in another of its observer's waiting or accepted trips
}

// The trip that has waited longest comes first.
export query queue(staff: Staff, db: State, now: Now) -> List<WaitingTrip> {
  user = User.of_staff(staff)
  provisional = queue_remarks.provisional_gear(db, user, now)
  shared = queue_remarks.shared_days_of_waiting(db, user)
  access.map_waiting_trips(db, user, logged => WaitingTrip {
    summary: TripSummary(db, logged),
    revision: logged.trip.revision,
    may_decide: access.refusal(user, logged, :accept) is none,
    is_edited: logged.trip.is_edited(),
    has_provisional_booking: provisional.has((logged.observer_id, logged.trip.report.gear_id)),
    shared_days: shared.get(logged.id) else panic("it's waiting"),
  })
}

export query count_to_decide(staff: Staff, db: State) -> Int {
  user = User.of_staff(staff)
  access
    .map_waiting_trips(db, user, logged => access.refusal(user, logged, :accept) is none)
    .count(may_decide => may_decide)
}

export mutation accept(user: User, edit db: State, edit tx: Tx, seen: Seen<Version>, note: Notes) {
  claim before State.change_trip(_, _, decided, action) {
    is_version(decided, seen.value) and action is :accepted(_)
  }

  logged = trip_as_seen(db, user, seen, :accept)
  db.change_trip(tx, logged, :accepted(note), look: :opened(seen))
}

export mutation reject(user: User, edit db: State, edit tx: Tx, seen: Seen<Version>, note: Reason) {
  claim before State.change_trip(_, _, decided, action) {
    is_version(decided, seen.value) and action is :rejected(_)
  }

  logged = trip_as_seen(db, user, seen, :reject)
  db.change_trip(tx, logged, :rejected(note), look: :opened(seen))
}

pub type Outcome = accepted | left(reason: Text)

// Returns what became of each trip, in the order that they were given.
export mutation accept_together(
  user: User,
  edit db: State,
  edit tx: Tx,
  seen: Seen<Ticks>,
  note: Notes,
) -> List<Outcome> {
  spec event = Event { action: :accepted(note), by_id: (old tx).user_id, at: (old tx).now }

  claim before State.change_trip(_, _, decided, action) {
    (any tick in seen.value { is_version(decided, tick) }) and action is :accepted(_)
  }

  claim if succeeds { db.has_accepted_just(old db, seen.value, user.id, event) }
  claim if succeeds { is_told(old db, seen.value, user.id, result) }

  access.check_may_decide(db, user)
  look = some(Look.ticked(seen))
  var outcomes = List<Outcome>()
  for done, tick in seen.value {
    invariant db.has_accepted_just(old db, seen.value[..done], user.id, event)
    invariant is_told(old db, seen.value[..done], user.id, outcomes)

    logged = access.visible_trip(db, user, tick.id)
    if access.refusal_to_accept_together(user, logged, tick) is some(reason) {
      outcomes.push(:left(reason))
    } else {
      db.change_trip(tx, logged, :accepted(note), look: look)
      outcomes.push(:accepted)
    }
  }

  outcomes
}

// A trip that's ticked twice is reported as accepted only the first time.
spec fn is_told(before: State, ticks: [Version], user_id: Str, outcomes: [Outcome]) -> Bool {
  outcomes.size == ticks.size and every i in 0..ticks.size {
    (outcomes[i] is :accepted)
      == (before.awaits(ticks[i], user_id) and every j in 0..i { ticks[j] != ticks[i] })
  }
}

spec fn is_version(logged: LoggedTrip, version: Version) -> Bool {
  logged.id == version.id and logged.trip.revision == version.revision
}

fn trip_as_seen(db: State, user: User, seen: Seen<Version>, decision: Change) -> LoggedTrip {
  claim if succeeds { is_version(result, seen.value) }

  logged = access.trip_to_change(db, user, seen.value.id, decision)
  seen.check_unchanged(
    Version(logged),
    "This trip has changed since you opened it. Look at it again before you decide.",
  )
  logged
}
