// Whether an observer will be qualified when a booking sails.
import time { Date }
import ../share/forecast { is_current }
import ../share/requirement { Requirement }
import ../share/sea_days { SeaDays }
import ./booking { Booked }
import ./gear { GearKind }
import ./qualification { accepted_days, has_trip_on, hoped_for_days, is_qualified }
import ./trip { LoggedTrip }

pub type Verdict = qualified | provisional | not_qualified

// Whether a booking with this gear, other than `own_id`, is at sea on the day.
pub spec fn has_booking_on(open: [Booked], gear_id: Str, own_id: Text?, day: Int) -> Bool {
  any booked in open {
    booked.id != own_id
      and booked.booking.plan.gear_id == gear_id
      and booked.booking.plan.dates.sailed.day_number()
        <= day
        <= booked.booking.plan.dates.landed.day_number()
  }
}

// The owner's rule, which shares no code with `Outlook`: go through the period on a calendar.
pub spec fn verdict_on_calendar(
  trips: [LoggedTrip],
  open: [Booked],
  gear_id: Str,
  own_id: Text?,
  required: Requirement,
  sailing: Int,
) -> Verdict {
  if is_qualified(trips, gear_id, required, sailing) { return :qualified }
  counted = range_list(sailing - required.period + 1, sailing + 1).count(day => {
    has_trip_on(trips, gear_id, :accepted, day)
      or has_trip_on(trips, gear_id, :waiting, day)
      or has_booking_on(open, gear_id, own_id, day)
  })

  if counted >= required.days { :provisional } else { :not_qualified }
}

// One observer's days with one kind of gear. Each set of days includes the one before it.
pub data Outlook {
  gear_id: Text,
  accepted: SeaDays,
  hoped_for: SeaDays,  // with waiting trips
  expected: SeaDays,   // with open bookings too
}

pub fn Outlook.new(trips: [LoggedTrip], open: [Booked], gear_id: Str) -> Outlook {
  hoped_for = hoped_for_days(trips, gear_id)
  var expected = copy hoped_for
  for booked in open {
    plan = booked.booking.plan
    if plan.gear_id == gear_id { expected.add(plan.dates.first_day(), plan.dates.last_day()) }
  }

  Outlook { gear_id, accepted: accepted_days(trips, gear_id), hoped_for, expected }
}

// `open` is what this was made from. `own_id` is the booking that sails then, if it's one of them.
pub fn Outlook.verdict(
  self,
  open: [Booked],
  own_id: Text?,
  required: Requirement,
  sailing: Date,
) -> Verdict {
  day = sailing.day_number()
  if is_current(@accepted, required, day) { return :qualified }

  // A booking has no days before it sails, so only the last day of the period could be its own.
  // That lets all of an observer's bookings share one outlook.
  lacking = required.days - @expected.count_after(day - required.period, day - 1)
  is_enough = lacking <= 0 or (lacking == 1 and @is_at_sea_anyway(open, own_id, day))
  if is_enough { :provisional } else { :not_qualified }
}

fn Outlook.is_at_sea_anyway(self, open: [Booked], own_id: Text?, day: Int) -> Bool {
  @hoped_for.days.has(day) or open.any(other => {
    plan = other.booking.plan
    plan.dates.covers(day) and plan.gear_id == @gear_id and other.id != own_id
  })
}

// The verdict is none if the booking's gear is retired.
pub data Judged { booked: Booked, verdict: Verdict? }

// Judges all of one observer's open bookings.
pub fn judge(trips: [LoggedTrip], open: [Booked], in_use: [GearKind], today: Date) -> List<Judged> {
  kinds = in_use.filter(kind => open.any(booked => booked.booking.plan.gear_id == kind.id))
  outlooks = kinds.map(kind => Outlook(trips, open, kind.id))
  open.map(booked => {
    plan = booked.booking.plan
    i = kinds.find_where(kind => kind.id == plan.gear_id)
      else return Judged { booked, verdict: none }
    required = kinds[i].requirements.on(plan.dates.first_day(), today.day_number())
    Judged { booked, verdict: outlooks[i].verdict(open, booked.id, required, plan.dates.sailed) }
  })
}
