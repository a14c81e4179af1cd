// Reading bookings, with their verdicts: an observer's own, one by itself, and all that are open.
import time { Date }
import server/backend { Now, User }
import ../share/booking { BookingStatus, BookingSummary, Plan, SavedBooking, Stage, Verdict }
import ./access
import ./account
import ./gear { GearKind }
import ./state { State }
import ./verdict { Judged, is_verdict, judge }

fn stage_of(saved: SavedBooking, today: Date) -> Stage {
  dates = saved.booking.plan.dates
  match saved.booking.status {
    :open if today < dates.sailed => :booked
    :open if today <= dates.landed => :at_sea
    :open => :overdue
    :logged(_) => :logged
    :cancelled(_) => :cancelled
  }
}

pub fn summary_of(
  db: State,
  saved: SavedBooking,
  verdict: Verdict?,
  today: Date,
) -> BookingSummary {
  plan = saved.booking.plan
  BookingSummary {
    id: saved.id,
    observer_id: saved.observer_id,
    observer: account.name_of(db, saved.observer_id),
    gear: db.gear.get(plan.gear_id)?.name else panic("a booking's gear exists"),
    plan,
    status: saved.booking.status,
    stage: stage_of(saved, today),
    verdict,
  }
}

// An observer's open bookings. Verdicts are worked out whenever they're read, so none goes stale.
pub fn judged_for(
  db: State,
  user: User,
  observer_id: Str,
  in_use: [GearKind],
  today: Date,
) -> List<Judged> {
  claim if succeeds {
    result.size == access.open_bookings_of(db, user, observer_id).size
      and every i, saved in access.open_bookings_of(db, user, observer_id) {
        identical(result[i].saved, saved)
          and is_verdict(
            result[i].verdict,
            saved,
            access.trips_of(db, user, observer_id),
            access.open_bookings_of(db, user, observer_id),
            in_use,
            today,
          )
      }
  }

  open = access.open_bookings_of(db, user, observer_id)
  judge(access.trips_of(db, user, observer_id), open, in_use, today)
}

// Goes through everyone's open bookings, for a coordinator. Their trips may not all fit in a
// request's memory, so this holds one observer's at a time.
pub fn map_open_bookings<T: Owned>(
  db: State,
  user: User,
  now: Moment,
  keep: fn(Judged) -> T,
) -> List<T> {
  (in_use, today) = (gear.kinds_in_use(db), db.today(now))
  var kept = List<T>()
  for id in Set.of(db.bookings.all_by(it => it.open).map(row => row.value().owner)) {
    for judged in judged_for(db, user, id, in_use, today) { kept.push(keep(judged)) }
  }

  kept
}

// The open ones come first, by sailing day, and then the rest, with the latest first.
export query mine(user: User, db: State, now: Now) -> List<BookingSummary> {
  today = db.today(now)
  open = judged_for(db, user, user.id, gear.kinds_in_use(db), today)
    .map(it => summary_of(db, it.saved, it.verdict, today))
  closed = access.own_closed_bookings(db, user).map(saved => summary_of(db, saved, none, today))
  open.sorted_by(it => it.plan.dates.first_day())
    + closed.sorted_by(it => -it.plan.dates.first_day())
}

pub data BookingDetail { summary: BookingSummary, may_change: Bool, may_log: Bool }

export query one(user: User, db: State, now: Now, id: Text) -> BookingDetail {
  (saved, today) = (access.visible_booking(db, user, id), db.today(now))
  judged = judged_for(db, user, saved.observer_id, gear.kinds_in_use(db), today)
  is_open = saved.booking.status is :open
  BookingDetail {
    summary: summary_of(db, saved, judged.first_where(it => it.saved.id == id)?.verdict, today),
    may_change: access.is_coordinator(user) and is_open,
    may_log: access.refusal_to_log(user, saved, today) is none and is_open,
  }
}
