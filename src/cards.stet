// An observer's card. It's worked out from their trips whenever it's read, so it can't go stale.
import json { Json }
import time { Date }
import server/backend { Now, User }
import ./access
import ./account
import ./gear { GearKind }
import ./logbook { TripSummary }
import ./qualification { Qualification, accepted_days, accepted_or_waiting_days }
import ./state { State }

pub data Card { observer_id: Text, name: Text, today: Date, qualifications: List<Qualification> }

// With no id, this gives the user's own card.
export query one(user: User, db: State, now: Now, observer_id: Text?) -> Card {
  claim if succeeds {
    result.observer_id == (observer_id else user.id)
      and result.name == db.names.row(result.observer_id)
      and result.today == db.today(now)
      and result.qualifications.size == gear.kinds_in_use(db).size
      and every i, kind in gear.kinds_in_use(db) {
        result.qualifications[i]
          == Qualification(access.trips_of(db, user, result.observer_id), kind, result.today)
      }
  }

  id = observer_id else user.id
  (trips, today) = (access.trips_of(db, user, id), db.today(now))
  Card {
    observer_id: id,
    name: account.name_of(db, id),
    today,
    qualifications: gear.kinds_in_use(db).map(kind => Qualification(trips, kind, today)),
  }
}

// What a page needs to chart one qualification, and to try out plans for it.
pub data Forecast {
  name: Text,
  today: Date,
  kind: GearKind,
  accepted_days: List<Int>,
  accepted_or_waiting_days: List<Int>,
  trips: List<TripSummary>,
}

// A page that was loaded from an earlier release reads that field by its old name.
pub Forecast is Json { accepted_or_waiting_days as "hoped_for_days" }

export query forecast(
  user: User,
  db: State,
  now: Now,
  observer_id: Text,
  gear_id: Text,
) -> Forecast {
  claim if succeeds {
    result.name == db.names.row(observer_id)
      and result.today == db.today(now)
      and result.kind.requirements == db.gear.row(gear_id)?.requirements()
      and result.accepted_days
        == accepted_days(access.trips_of(db, user, observer_id), gear_id).days
      and result.accepted_or_waiting_days
        == accepted_or_waiting_days(access.trips_of(db, user, observer_id), gear_id).days
  }

  trips = access.trips_of(db, user, observer_id)
  with_gear = trips.filter(it => it.trip.report.gear_id == gear_id)
  Forecast {
    name: account.name_of(db, observer_id),
    today: db.today(now),
    kind: gear.find(db, gear_id),
    accepted_days: accepted_days(trips, gear_id).days,
    accepted_or_waiting_days: accepted_or_waiting_days(trips, gear_id).days,
    trips: with_gear.map(logged => TripSummary(db, logged)),
  }
}
