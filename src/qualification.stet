// Works out a qualification from an observer's trips.
import time { Date, DayNumber }
import ../share/forecast { days_counted, is_current }
import ../share/requirement { Requirement }
import ../share/sea_days { SeaDays }
import ../share/standing { Standing }
import ./gear { GearKind }
import ./trip { LoggedTrip, Status }

// Whether a trip with this gear and this status was at sea on the day.
pub spec fn has_trip_on(trips: [LoggedTrip], gear_id: Str, status: Status, day: Int) -> Bool {
  any logged in trips {
    logged.trip.status == status
      and logged.trip.report.gear_id == gear_id
      and logged.trip.report.dates.sailed.day_number()
        <= day
        <= logged.trip.report.dates.landed.day_number()
  }
}

// The brief's rule, which shares no code with a card: go through the period's days on a calendar,
// and count those that an accepted trip with this gear touches.
pub spec fn is_qualified(
  trips: [LoggedTrip],
  gear_id: Str,
  required: Requirement,
  on: Int,
) -> Bool {
  period = range_list(on - required.period + 1, on + 1)
  period.count(day => has_trip_on(trips, gear_id, :accepted, day)) >= required.days
}

// The days that count toward a kind of gear.
pub fn accepted_days(trips: [LoggedTrip], gear_id: Str) -> SeaDays {
  claim every day: Int {
    result.days.has(day) == has_trip_on(trips, gear_id, :accepted, day)
  }

  var at_sea = SeaDays()
  add_trips(edit at_sea, trips, gear_id, :accepted)
  at_sea
}

// The days that would count if every waiting trip were accepted.
pub fn accepted_or_waiting_days(trips: [LoggedTrip], gear_id: Str) -> SeaDays {
  claim every day: Int {
    result.days.has(day)
      == (has_trip_on(trips, gear_id, :accepted, day) or has_trip_on(trips, gear_id, :waiting, day))
  }

  var at_sea = accepted_days(trips, gear_id)
  add_trips(edit at_sea, trips, gear_id, :waiting)
  at_sea
}

// The days of rejected and withdrawn trips, whether or not another trip has them.
pub fn rejected_or_withdrawn_days(trips: [LoggedTrip], gear_id: Str) -> SeaDays {
  claim every day: Int {
    result.days.has(day)
      == (has_trip_on(trips, gear_id, :rejected, day)
        or has_trip_on(trips, gear_id, :withdrawn, day))
  }

  var at_sea = SeaDays()
  add_trips(edit at_sea, trips, gear_id, :rejected)
  add_trips(edit at_sea, trips, gear_id, :withdrawn)
  at_sea
}

fn add_trips(edit at_sea: SeaDays, trips: [LoggedTrip], gear_id: Str, status: Status) {
  claim every day: Int {
    at_sea.days.has(day) == ((old at_sea).days.has(day) or has_trip_on(trips, gear_id, status, day))
  }

  for logged in trips {
    report = logged.trip.report
    if logged.trip.status == status and report.gear_id == gear_id {
      at_sea.add(report.dates.first_day(), report.dates.last_day())
    }
  }
}

pub data Qualification {
  kind: GearKind,
  standing: Standing,
  days_counted: Int,
  has_sailed: Bool,   // whether any trip with this gear is accepted or waiting
  days_waiting: Int,  // what the waiting trips would add to `days_counted`
  if_accepted: Standing,
}

pub fn Qualification.new(trips: [LoggedTrip], kind: GearKind, today: Date) -> Qualification {
  spec day = today.day_number()
  spec earned = accepted_days(trips, kind.id)
  spec with_waiting = accepted_or_waiting_days(trips, kind.id)
  claim result.kind == kind
  claim result.standing == Standing(earned, kind.requirements, today)
  claim result.days_counted == days_counted(earned, kind.requirements.latest(), day)
  claim result.if_accepted == Standing(with_waiting, kind.requirements, today)
  claim result.days_counted + result.days_waiting
    == days_counted(with_waiting, kind.requirements.latest(), day)

  // Nobody is sent to sea unqualified, or kept ashore when they've done their days.
  claim (result.standing is :current(_))
    == is_qualified(trips, kind.id, kind.requirements.latest(), day)

  required = kind.requirements.latest()
  accepted = accepted_days(trips, kind.id)
  accepted_or_waiting = accepted_or_waiting_days(trips, kind.id)
  counted = days_counted(accepted, required, today.day_number())
  proof current_means_qualified(accepted, trips, kind.id, required, day)
  Qualification {
    kind,
    standing: Standing(accepted, kind.requirements, today),
    days_counted: counted,
    has_sailed: not accepted_or_waiting.days.is_empty(),
    days_waiting: days_counted(accepted_or_waiting, required, today.day_number()) - counted,
    if_accepted: Standing(accepted_or_waiting, kind.requirements, today),
  }
}

pub proof fn current_means_qualified(
  at_sea: SeaDays,
  trips: [LoggedTrip],
  gear_id: Str,
  required: Requirement,
  on: DayNumber,
) {
  require every day: Int {
    at_sea.days.has(day) == has_trip_on(trips, gear_id, :accepted, day)
  }

  claim is_current(at_sea, required, on) == is_qualified(trips, gear_id, required, on)

  sea_days.each_day_counts_once(at_sea, on - required.period, on)
}
