// Who could go on a boat, for coordinators.
import time { Date }
import extra/text_order
import server/backend { Now, Request, Staff, User }
import ../share/booking { Plan, SavedBooking, Verdict, clash }
import ../share/forecast { days_counted, is_current, lapse_day }
import ../share/report { Dates }
import ../share/requirement { Requirement }
import ../share/sea_days
import ../share/standing { date_of }
import ./access
import ./account
import ./bookings
import ./gear { GearKind }
import ./roster
import ./state { State, database }
import ./trip { LoggedTrip }
import ./verdict {
  Outlook, is_accepted_waiting_or_booked, is_only_rejected_or_withdrawn,
  verdict_follows_the_calendar, verdict_on_calendar,
}

// How someone would stand on the day of landing, with the trip.
pub type Landing = lapses_on(Date) | short(sea_days: Int)

// Both forecasts count waiting trips and open bookings. Someone who isn't qualified has no lapse to
// come without the trip.
pub data Prospect { verdict: Verdict, lapses_without: Date?, with_trip: Landing }

pub type Availability = free(Prospect) | clashes_with(Plan)

pub data Candidate { key id: Text, name: Text, availability: Availability }

// Everyone on the roster. Their trips may not all fit in a request's memory, so this holds one
// observer's at a time.
export query list(
  staff: Staff,
  request: Request,
  now: Now,
  gear_id: Text,
  dates: Dates,
) -> List<Candidate> {
  (user, accounts) = (User.of_staff(staff), database.members().list().items)
  found = database.read(request, db => {
    gear.check_in_use(db, gear_id, :booking)
    bookings.check_sailing_day(dates.sailed, db.today(now))
    kind = gear.find(db, gear_id)
    roster.observer_ids(db, accounts).map(id => {
      (trips, open) = (access.trips_of(db, user, id), access.open_bookings_of(db, user, id))
      Candidate {
        id,
        name: account.name_of(db, id),
        availability: Availability(trips, open, kind, dates),
      }
    })
  })

  found.sorted_by(it => (it.availability.place(), text_order.sort_key(it.name)))
}

// The group, and then the day of the lapse that the trip would put off.
fn Availability.place(self) -> (Int, Int) {
  match self {
    :free(prospect) => (Int(prospect.verdict), prospect.lapses_without?.day_number() else 0)
    :clashes_with(_) => (Verdict.all.size, 0)
  }
}

// The dates are from today on, so they're judged by the latest requirement.
fn Availability.new(
  trips: [LoggedTrip],
  open: [SavedBooking],
  kind: GearKind,
  dates: Dates,
) -> Availability {
  spec sailing = dates.sailed.day_number()

  // Nobody is offered for a boat while they're booked on another.
  claim (result is :free(_)) == every saved in open { not clash(saved.booking.plan.dates, dates) }
  claim if result is :free(prospect) {
    prospect.verdict
      == verdict_on_calendar(trips, open, kind.id, none, kind.requirements.latest(), sailing)
  }

  claim if result is :free(prospect) {
    prospect.with_trip.shortfall()
      == shortfall_on_calendar(trips, open, kind.id, kind.requirements.latest(), dates)
  }

  clashing = open.map(saved => saved.booking.plan).filter(plan => clash(plan.dates, dates))
  if clashing.min_by(plan => plan.dates.first_day()) is some(first) { return :clashes_with(first) }

  (outlook, required) = (Outlook(trips, open, kind.id), kind.requirements.latest())
  proof verdict_follows_the_calendar(outlook, trips, open, none, required, dates.sailed)
  verdict = outlook.verdict(open, none, required, dates.sailed)
  :free(Prospect {
    verdict,
    lapses_without: if verdict is :not_qualified {
      none
    } else {
      date_of(lapse_day(outlook.accepted_waiting_or_booked, required, dates.first_day()))
    },
    with_trip: Landing(outlook, required, dates),
  })
}

spec fn Landing.shortfall(self) -> Int? {
  if self is :short(days) { days } else { none }
}

// What the period lacks on the day of landing, if anything, with the trip.
spec fn shortfall_on_calendar(
  trips: [LoggedTrip],
  open: [SavedBooking],
  gear_id: Str,
  required: Requirement,
  dates: Dates,
) -> Int? {
  (sailing, landing) = (dates.sailed.day_number(), dates.landed.day_number())
  counted = range_list(landing - required.period + 1, landing + 1).count(day => {
    is_accepted_waiting_or_booked(trips, open, gear_id, none, day)
      or (sailing <= day and not is_only_rejected_or_withdrawn(trips, gear_id, day))
  })

  if counted < required.days { required.days - counted } else { none }
}

// The trip's days count as they would once it was booked.
fn Landing.new(outlook: Outlook, required: Requirement, dates: Dates) -> Landing {
  var at_sea = copy outlook.accepted_waiting_or_booked
  at_sea.add_except(dates.first_day(), dates.last_day(), outlook.rejected_or_withdrawn)
  proof sea_days.each_day_counts_once(at_sea, dates.last_day() - required.period, dates.last_day())
  if is_current(at_sea, required, dates.last_day()) {
    return :lapses_on(date_of(lapse_day(at_sea, required, dates.last_day())))
  }

  :short(required.days - days_counted(at_sea, required, dates.last_day()))
}
