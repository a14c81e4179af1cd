// What the review queue says beside a waiting trip: that it overlaps others, and that its observer
// has a Provisional booking.
import server/backend { User }
import ../share/sea_days { SeaDays }
import ./access
import ./schedule { map_open_bookings }
import ./state { State }
import ./trip { LoggedTrip }

// How many days each waiting trip shares with its observer's other waiting or accepted trips, by
// id. Everyone's trips may not fit in a request's memory, so this holds one observer's at a time.
pub fn shared_days_of_waiting(db: State, user: User) -> Map<Text, Int> {
  var shared = Map<Text, Int>()
  for id in Set.of(db.trips.all_by(it => it.waiting).map(row => row.value().owner)) {
    trips = access.trips_of(db, user, id)
    twice = days_logged_twice(trips)
    for logged in trips {
      if logged.trip.status is not :waiting { continue }
      dates = logged.trip.report.dates
      shared[logged.id] = twice.count_after(dates.first_day() - 1, dates.last_day())
    }
  }

  shared
}

// The days that are in two or more waiting or accepted trips, with any gear.
fn days_logged_twice(trips: [LoggedTrip]) -> SeaDays {
  spans = trips
    .filter(it => not it.trip.status.is_rejected_or_withdrawn())
    .map(it => it.trip.report.dates)
  var twice = SeaDays(), last_landing: Int? = none
  for dates in spans.sorted_by(it => it.first_day()) {
    // Its days up to the latest that's been found are all there, so they needn't be added again.
    first = max(dates.first_day(), twice.days.last() else dates.first_day())
    if last_landing is some(last) { twice.add(first, min(dates.last_day(), last)) }
    last_landing = max(dates.last_day(), last_landing else dates.last_day())
  }

  twice
}

// The observer and the gear of each booking that's Provisional.
pub fn provisional_gear(db: State, user: User, now: Moment) -> Set<(Text, Text)> {
  found = map_open_bookings(db, user, now, judged => {
    (judged.verdict, judged.saved.observer_id, judged.saved.booking.plan.gear_id)
  })

  Set.of(found.filter(it => it.0 == :provisional).map(it => (it.1, it.2)))
}
