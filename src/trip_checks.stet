// How a trip fits with its observer's others, for whoever is checking it.
import server/backend { Now, User }
import ../share/sea_days { SeaDays }
import ../share/standing { Standing }
import ./access
import ./gear
import ./logbook { TripSummary }
import ./qualification { accepted_days }
import ./schedule { BookingSummary }
import ./state { State }
import ./trip { LoggedTrip }

pub data Overlap { other: TripSummary, shared_days: Int }

pub data Effect { without_it: Standing, with_it: Standing }

pub data TripChecks {
  overlaps: List<Overlap>,
  new_days: Int,             // those that no other accepted trip with this gear has
  effect: Effect?,           // none if its gear is retired, and so on no card
  booking: BookingSummary?,  // the one that it was logged from
}

export query one(user: User, db: State, now: Now, id: Text) -> TripChecks {
  logged = access.visible_trip(db, user, id)
  report = logged.trip.report
  others = access.trips_of(db, user, logged.observer_id).filter(other => other.id != id)
  kind = gear.find(db, report.gear_id)

  without_it = accepted_days(others, report.gear_id)
  var with_it = copy without_it
  with_it.add(report.dates.first_day(), report.dates.last_day())
  TripChecks {
    overlaps: others.filter_map(other => overlap(db, logged, other)),
    new_days: with_it.days.size - without_it.days.size,
    effect: if kind.gear.is_retired {
      none
    } else {
      Effect {
        without_it: Standing(without_it, kind.requirements, db.today(now)),
        with_it: Standing(with_it, kind.requirements, db.today(now)),
      }
    },
    booking: access.booking_for(db, user, logged)
      .map(booked => BookingSummary(db, booked, none, db.today(now))),
  }
}

fn overlap(db: State, logged: LoggedTrip, other: LoggedTrip) -> Overlap? {
  shared_days = logged.trip.report.dates.days_shared_with(other.trip.report.dates)
  if shared_days == 0 or other.trip.status.is_void() { return none }
  Overlap { other: TripSummary(db, other), shared_days }
}

// How many days each waiting trip shares with its observer's other waiting or accepted trips, by
// id. Everyone's trips may not fit in a request's memory, so this holds one observer's at a time.
pub fn shared_days_of_waiting(db: State, user: User) -> Map<Text, Int> {
  var shared = Map<Text, Int>()
  for id in Set.of(db.trips.all_by(it => it.waiting).map(row => row.value().owner)) {
    trips = access.trips_of(db, user, id)
    twice = days_logged_twice(trips)
    for logged in trips {
      if logged.trip.status is not :waiting { continue }
      dates = logged.trip.report.dates
      shared[logged.id] = twice.count_after(dates.first_day() - 1, dates.last_day())
    }
  }

  shared
}

// The days that are in two or more waiting or accepted trips, with any gear.
fn days_logged_twice(trips: [LoggedTrip]) -> SeaDays {
  spans = trips.filter(it => not it.trip.status.is_void()).map(it => it.trip.report.dates)
  var twice = SeaDays(), last_landing: Int? = none
  for dates in spans.sorted_by(it => it.first_day()) {
    // Its days up to the latest that's been found are all there, so they needn't be added again.
    first = max(dates.first_day(), twice.days.last() else dates.first_day())
    if last_landing is some(last) { twice.add(first, min(dates.last_day(), last)) }
    last_landing = max(dates.last_day(), last_landing else dates.last_day())
  }

  twice
}
