// An observer's card. It's worked out from their trips whenever it's read, so it can't go stale.
import time { Date }
import server/backend { Now, User }
import ./access
import ./account
import ./gear { Gear }
import ./logbook { TripSummary }
import ./qualification { Qualification, accepted_days, hoped_for_days }
import ./state { State }

pub data Card { observer_id: Text, name: Text, today: Date, qualifications: List<Qualification> }

// With no id, this gives the user's own card.
export query one(user: User, db: State, now: Now, observer_id: Text?) -> Card {
  id = observer_id else user.id
  (trips, today) = (access.trips_of(db, user, id), db.today(now))
  Card {
    observer_id: id,
    name: account.name_of(db, id),
    today,
    qualifications: gear.kinds_in_use(db).map(kind => Qualification(trips, kind, today)),
  }
}

// What a page needs to chart one qualification, and to try out plans for it.
pub data Forecast {
  name: Text,
  today: Date,
  gear: Gear,
  accepted_days: List<Int>,
  hoped_for_days: List<Int>,
  trips: List<TripSummary>,
}

export query forecast(
  user: User,
  db: State,
  now: Now,
  observer_id: Text,
  gear_id: Text,
) -> Forecast {
  trips = access.trips_of(db, user, observer_id).filter(it => it.trip.report.gear_id == gear_id)
  Forecast {
    name: account.name_of(db, observer_id),
    today: db.today(now),
    gear: gear.find(db, gear_id),
    accepted_days: accepted_days(trips, gear_id).days,
    hoped_for_days: hoped_for_days(trips, gear_id).days,
    trips: trips.map(logged => TripSummary(db, logged)),
  }
}
