// How a trip fits with its observer's others, for whoever is checking it.
import server/backend { Now, User }
import ../share/booking { BookingSummary }
import ../share/standing { Standing }
import ./access
import ./gear
import ./logbook { TripSummary }
import ./qualification { accepted_days }
import ./schedule { summary_of }
import ./state { State }
import ./trip { LoggedTrip }

pub data Overlap { other: TripSummary, shared_days: Int }

pub data Effect { without_it: Standing, with_it: Standing }

pub data TripChecks {
  overlaps: List<Overlap>,
  new_days: Int,             // those that no other accepted trip with this gear has
  effect: Effect?,           // none if its gear is retired, and so on no card
  booking: BookingSummary?,  // the one that it was logged from
}

export query one(user: User, db: State, now: Now, id: Text) -> TripChecks {
  logged = access.visible_trip(db, user, id)
  report = logged.trip.report
  others = access.trips_of(db, user, logged.observer_id).filter(other => other.id != id)
  kind = gear.find(db, report.gear_id)

  without_it = accepted_days(others, report.gear_id)
  var with_it = copy without_it
  with_it.add(report.dates.first_day(), report.dates.last_day())
  TripChecks {
    overlaps: others.filter_map(other => overlap(db, logged, other)),
    new_days: with_it.days.size - without_it.days.size,
    effect: if kind.gear.is_retired {
      none
    } else {
      Effect {
        without_it: Standing(without_it, kind.requirements, db.today(now)),
        with_it: Standing(with_it, kind.requirements, db.today(now)),
      }
    },
    booking: access.booking_for(db, user, logged)
      .map(saved => summary_of(db, saved, none, db.today(now))),
  }
}

fn overlap(db: State, logged: LoggedTrip, other: LoggedTrip) -> Overlap? {
  shared_days = logged.trip.report.dates.days_shared_with(other.trip.report.dates)
  if shared_days == 0 or other.trip.status.is_rejected_or_withdrawn() { return none }
  Overlap { other: TripSummary(db, other), shared_days }
}
