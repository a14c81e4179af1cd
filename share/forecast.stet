// When sea days meet a requirement, when they'll stop, and how many more it would take.
import time { DayNumber }
import ./requirement { Requirement }
import ./requirements { Requirements }
import ./sea_days { SeaDays }

// The sea days in the period that ends on `day`.
pub fn days_counted(at_sea: SeaDays, required: Requirement, day: Int) -> Size {
  claim result == at_sea.days.count(sea_day => day - required.period < sea_day <= day)

  at_sea.count_after(day - required.period, day)
}

pub fn is_current(at_sea: SeaDays, required: Requirement, day: Int) -> Bool {
  claim result
    == (at_sea.days.count(sea_day => day - required.period < sea_day <= day) >= required.days)

  days_counted(at_sea, required, day) >= required.days
}

// The first day, from `today` on, on which the qualification isn't current.
pub fn lapse_day(at_sea: SeaDays, required: Requirement, today: Int) -> Int {
  claim result >= today and not is_current(at_sea, required, result)

  // Nobody who sails before their lapse date turns out to have been unqualified.
  claim every day in today..result { is_current(at_sea, required, day) }

  var day = today
  while is_current(at_sea, required, day) { day += 1 }
  day
}

// The last day before `today` on which the qualification was current, if it ever was.
pub fn last_current_day(at_sea: SeaDays, requirements: Requirements, today: Int) -> Int? {
  claim if result is some(last) { last < today and was_current(at_sea, requirements, last) }
  claim every day: DayNumber {
    if day < today and was_current(at_sea, requirements, day) {
      result is some(last) and day <= last
    }
  }

  earliest = try at_sea.days.first()
  for day in reverse earliest..today {
    if was_current(at_sea, requirements, day) { return day }
  }

  none
}

// For a day before today.
pub fn was_current(at_sea: SeaDays, requirements: Requirements, day: Int) -> Bool {
  spec required = requirements.on_earlier_day(day)
  claim result
    == (at_sea.days.count(sea_day => day - required.period < sea_day <= day) >= required.days)

  is_current(at_sea, requirements.on_earlier_day(day), day)
}

// How many days in a row at sea, beginning on `start`, it takes to meet the requirement. That can
// be more than today's shortfall, since old days leave the period meanwhile.
pub fn days_needed(at_sea: SeaDays, required: Requirement, start: Int) -> Int {
  claim 1 <= result <= required.days

  // Nobody sails the days that they were told to and still falls short.
  claim counted_after_sailing(at_sea, required, start, result) >= required.days
  claim every fewer in 1..result {
    counted_after_sailing(at_sea, required, start, fewer) < required.days
  }

  for sailed in 1..required.days {
    last_day = start + sailed - 1
    still_counted = at_sea.count_after(last_day - required.period, start - 1)
    if still_counted + sailed >= required.days { return sailed }
  }

  required.days
}

// The count on the last day of a trip that begins on `start`, and is no longer than the period.
spec fn counted_after_sailing(
  at_sea: SeaDays,
  required: Requirement,
  start: Int,
  length: Int,
) -> Int {
  length + at_sea.days.count(day => start + length - required.period <= day < start)
}

// `counted_after_sailing` is the most that any sea days from `start` on can make the count, and
// sailing on all of them makes it that.
pub proof fn sailing_every_day_is_best(
  at_sea: SeaDays,
  later: SeaDays,
  required: Requirement,
  start: Int,
  last: Int,
) {
  require start <= last < start + required.period
  require later.agrees_before(at_sea, start)

  spec counted = later.days.count(day => last - required.period < day <= last)
  spec most = counted_after_sailing(at_sea, required, start, last - start + 1)
  claim counted <= most
  claim if every day in start..=last { later.days.has(day) } { counted == most }

  // Split the period at `start`. The two agree before it, and after it each day adds at most 1.
  first = last - required.period + 1
  sea_days.each_day_counts_once(later, last - required.period, last)
  sea_days.each_day_counts_once(at_sea, last - required.period, start - 1)
  prove later.on_calendar(first, start) == at_sea.on_calendar(first, start)
  prove counted == later.on_calendar(first, start) + later.on_calendar(start, last + 1)
}
