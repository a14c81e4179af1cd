// Works out a qualification from an observer's trips.
import time { Date }
import ../share/forecast { days_counted }
import ../share/sea_days { SeaDays }
import ../share/standing { Standing }
import ./gear { GearKind }
import ./trip { LoggedTrip, Status }

// The days that count toward a kind of gear.
pub fn accepted_days(trips: [LoggedTrip], gear_id: Str) -> SeaDays {
  claim every day: Int {
    result.days.has(day) == any logged in trips {
      logged.trip.status == :accepted
        and logged.trip.report.gear_id == gear_id
        and logged.trip.report.dates.sailed.day_number()
          <= day
          <= logged.trip.report.dates.landed.day_number()
    }
  }

  var at_sea = SeaDays()
  add_trips(edit at_sea, trips, gear_id, :accepted)
  at_sea
}

// The days that would count if every waiting trip were accepted.
pub fn hoped_for_days(trips: [LoggedTrip], gear_id: Str) -> SeaDays {
  var at_sea = accepted_days(trips, gear_id)
  add_trips(edit at_sea, trips, gear_id, :waiting)
  at_sea
}

fn add_trips(edit at_sea: SeaDays, trips: [LoggedTrip], gear_id: Str, status: Status) {
  for logged in trips {
    report = logged.trip.report
    if logged.trip.status == status and report.gear_id == gear_id {
      at_sea.add(report.dates.first_day(), report.dates.last_day())
    }
  }
}

pub data Qualification {
  kind: GearKind,
  standing: Standing,
  days_counted: Int,
  has_sailed: Bool,   // whether any trip with this gear is accepted or waiting
  days_waiting: Int,  // what the waiting trips would add to `days_counted`
  if_accepted: Standing,
}

pub fn Qualification.new(trips: [LoggedTrip], kind: GearKind, today: Date) -> Qualification {
  required = kind.gear.requirement
  (accepted, hoped_for) = (accepted_days(trips, kind.id), hoped_for_days(trips, kind.id))
  counted = days_counted(accepted, required, today.day_number())
  Qualification {
    kind,
    standing: Standing(accepted, required, today),
    days_counted: counted,
    has_sailed: not hoped_for.days.is_empty(),
    days_waiting: days_counted(hoped_for, required, today.day_number()) - counted,
    if_accepted: Standing(hoped_for, required, today),
  }
}
