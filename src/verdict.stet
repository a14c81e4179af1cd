// Whether an observer will be qualified when a booking sails.
import time { Date }
import ../share/booking { SavedBooking, Verdict }
import ../share/forecast { is_current }
import ../share/requirement { Requirement }
import ../share/sea_days { SeaDays }
import ./gear { GearKind }
import ./qualification {
  accepted_days, accepted_or_waiting_days, has_trip_on, is_qualified, rejected_or_withdrawn_days,
}
import ./trip { LoggedTrip }

// Whether a booking with this gear, other than `own_id`, is at sea on the day.
pub spec fn has_booking_on(open: [SavedBooking], gear_id: Str, own_id: Text?, day: Int) -> Bool {
  any saved in open {
    saved.id != own_id
      and saved.booking.plan.gear_id == gear_id
      and saved.booking.plan.dates.sailed.day_number()
        <= day
        <= saved.booking.plan.dates.landed.day_number()
  }
}

// Whether the observer logged the day with this gear, but only in rejected or withdrawn trips.
pub spec fn is_only_rejected_or_withdrawn(trips: [LoggedTrip], gear_id: Str, day: Int) -> Bool {
  (has_trip_on(trips, gear_id, :rejected, day) or has_trip_on(trips, gear_id, :withdrawn, day))
    and not has_trip_on(trips, gear_id, :accepted, day)
    and not has_trip_on(trips, gear_id, :waiting, day)
}

// A booked day is left out if it was logged only in rejected or withdrawn trips.
pub spec fn is_accepted_waiting_or_booked(
  trips: [LoggedTrip],
  open: [SavedBooking],
  gear_id: Str,
  own_id: Text?,
  day: Int,
) -> Bool {
  has_trip_on(trips, gear_id, :accepted, day)
    or has_trip_on(trips, gear_id, :waiting, day)
    or (has_booking_on(open, gear_id, own_id, day)
      and not is_only_rejected_or_withdrawn(trips, gear_id, day))
}

// The owner's rule, which shares no code with `Outlook`: go through the period on a calendar.
pub spec fn verdict_on_calendar(
  trips: [LoggedTrip],
  open: [SavedBooking],
  gear_id: Str,
  own_id: Text?,
  required: Requirement,
  sailing: Int,
) -> Verdict {
  if is_qualified(trips, gear_id, required, sailing) { return :qualified }
  period = range_list(sailing - required.period + 1, sailing + 1)
  counted = period.count(day => is_accepted_waiting_or_booked(trips, open, gear_id, own_id, day))
  if counted >= required.days { :provisional } else { :not_qualified }
}

// One observer's days with one kind of gear.
pub data Outlook {
  gear_id: Text,
  accepted: SeaDays,
  accepted_or_waiting: SeaDays,

  // An open booking adds its days to those above, apart from any of those below.
  accepted_waiting_or_booked: SeaDays,

  // Another trip may have some of these days too, and they then count for that trip.
  rejected_or_withdrawn: SeaDays,
}

pub spec fn Outlook.is_made_from(
  self,
  trips: [LoggedTrip],
  open: [SavedBooking],
  gear_id: Str,
) -> Bool {
  @gear_id == gear_id and every day: Int {
    @accepted.days.has(day) == has_trip_on(trips, gear_id, :accepted, day)
      and @accepted_or_waiting.days.has(day)
        == (@accepted.days.has(day) or has_trip_on(trips, gear_id, :waiting, day))
      and @accepted_waiting_or_booked.days.has(day)
        == is_accepted_waiting_or_booked(trips, open, gear_id, none, day)
      and @rejected_or_withdrawn.days.has(day)
        == (has_trip_on(trips, gear_id, :rejected, day)
          or has_trip_on(trips, gear_id, :withdrawn, day))
  }
}

pub fn Outlook.new(trips: [LoggedTrip], open: [SavedBooking], gear_id: Str) -> Outlook {
  claim result.is_made_from(trips, open, gear_id)

  // Nobody is sent to sea on the strength of a day that was rejected or withdrawn.
  claim every day in result.accepted_waiting_or_booked.days {
    not is_only_rejected_or_withdrawn(trips, gear_id, day)
  }

  accepted_or_waiting = accepted_or_waiting_days(trips, gear_id)
  rejected_or_withdrawn = rejected_or_withdrawn_days(trips, gear_id)
  var accepted_waiting_or_booked = copy accepted_or_waiting
  for saved in open {
    plan = saved.booking.plan
    if plan.gear_id == gear_id {
      accepted_waiting_or_booked.add_except(
        plan.dates.first_day(),
        plan.dates.last_day(),
        rejected_or_withdrawn,
      )
    }
  }

  Outlook {
    gear_id,
    accepted: accepted_days(trips, gear_id),
    accepted_or_waiting,
    accepted_waiting_or_booked,
    rejected_or_withdrawn,
  }
}

// `open` is what this was made from. `own_id` is the booking that sails then, if it's one of them.
pub fn Outlook.verdict(
  self,
  open: [SavedBooking],
  own_id: Text?,
  required: Requirement,
  sailing: Date,
) -> Verdict {
  day = sailing.day_number()
  if is_current(@accepted, required, day) { return :qualified }

  // A booking has no days before it sails, so only the last day of the period could be its own.
  // That lets all of an observer's bookings share one outlook.
  lacking = required.days - @accepted_waiting_or_booked.count_after(day - required.period, day - 1)
  is_enough = lacking <= 0 or (lacking == 1 and @is_at_sea_anyway(open, own_id, day))
  if is_enough { :provisional } else { :not_qualified }
}

fn Outlook.is_at_sea_anyway(self, open: [SavedBooking], own_id: Text?, day: Int) -> Bool {
  claim result
    == (@accepted_or_waiting.days.has(day)
      or (has_booking_on(open, @gear_id, own_id, day) and not @rejected_or_withdrawn.days.has(day)))

  if @accepted_or_waiting.has(day) { return true }
  not @rejected_or_withdrawn.has(day) and open.any(other => {
    plan = other.booking.plan
    plan.dates.covers(day) and plan.gear_id == @gear_id and other.id != own_id
  })
}

pub proof fn verdict_follows_the_calendar(
  outlook: Outlook,
  trips: [LoggedTrip],
  open: [SavedBooking],
  own_id: Text?,
  required: Requirement,
  sailing: Date,
) {
  require outlook.is_made_from(trips, open, outlook.gear_id)
  require every saved in open {
    saved.id != own_id or saved.booking.plan.dates.sailed == sailing
  }

  spec day = sailing.day_number()
  claim outlook.verdict(open, own_id, required, sailing)
    == verdict_on_calendar(trips, open, outlook.gear_id, own_id, required, day)

  qualification.current_means_qualified(outlook.accepted, trips, outlook.gear_id, required, day)
  sea_days.each_day_counts_once(outlook.accepted_waiting_or_booked, day - required.period, day - 1)

  // Split the period into its last day and the rest, where the booking has no days of its own.
  first = day - required.period + 1
  prove every earlier in first..day {
    outlook.accepted_waiting_or_booked.days.has(earlier)
      == is_accepted_waiting_or_booked(trips, open, outlook.gear_id, own_id, earlier)
  }
}

// The verdict is none if the booking's gear is retired.
pub data Judged { saved: SavedBooking, verdict: Verdict? }

// Judges all of one observer's open bookings.
pub fn judge(
  trips: [LoggedTrip],
  open: [SavedBooking],
  in_use: [GearKind],
  today: Date,
) -> List<Judged> {
  proved require has_distinct_ids(open)

  claim result.size == open.size
  claim every i, saved in open {
    identical(result[i].saved, saved)
      and is_verdict(result[i].verdict, saved, trips, open, in_use, today)
  }

  kinds = in_use.filter(kind => open.any(saved => saved.booking.plan.gear_id == kind.id))
  outlooks = kinds.map(kind => Outlook(trips, open, kind.id))
  var judged = List<Judged>()
  for done, saved in open {
    invariant judged.size == done
    invariant every i in 0..done {
      identical(judged[i].saved, open[i])
        and is_verdict(judged[i].verdict, open[i], trips, open, in_use, today)
    }

    plan = saved.booking.plan
    var verdict: Verdict? = none
    if kinds.find_where(kind => kind.id == plan.gear_id) is some(k) {
      required = kinds[k].requirements.on(plan.dates.first_day(), today.day_number())
      proof verdict_follows_the_calendar(
        outlooks[k],
        trips,
        open,
        saved.id,
        required,
        plan.dates.sailed,
      )
      verdict = outlooks[k].verdict(open, saved.id, required, plan.dates.sailed)
    }

    judged.push(Judged { saved, verdict })
  }

  judged
}

pub spec fn has_distinct_ids(open: [SavedBooking]) -> Bool {
  every one in open {
    every other in open { one.id != other.id or identical(one.booking, other.booking) }
  }
}

// Whether it's the calendar's verdict for the booking's gear, by its sailing day's requirement.
pub spec fn is_verdict(
  verdict: Verdict?,
  saved: SavedBooking,
  trips: [LoggedTrip],
  open: [SavedBooking],
  in_use: [GearKind],
  today: Date,
) -> Bool {
  (gear_id, sailing) = (saved.booking.plan.gear_id, saved.booking.plan.dates.sailed.day_number())
  if verdict is none {
    return every kind in in_use { kind.id != gear_id }
  }

  any kind in in_use {
    kind.id == gear_id
      and verdict == verdict_on_calendar(
        trips,
        open,
        gear_id,
        saved.id,
        kind.requirements.on(sailing, today.day_number()),
        sailing,
      )
  }
}
