// What a card says about one qualification, in dates.
import time { Date, DayNumber }
import ./forecast { days_needed, is_current, lapse_day, last_current_day }
import ./requirement { Requirement }
import ./sea_days { SeaDays }

// Someone who sails for `days` without a break, starting now, is qualified on `done_on`.
pub data CatchUp { days: Int, done_on: Date }

pub type Standing =
  | current(lapses_on: Date)
  | lapsed(lapsed_on: Date, needs: CatchUp)
  | unearned(needs: CatchUp)

pub fn Standing.new(at_sea: SeaDays, required: Requirement, date: Date) -> Standing {
  spec day = date.day_number()
  claim (result is :current(_)) == is_current(at_sea, required, day)
  claim match result {
    :current(lapses_on) => lapses_on.day_number() == lapse_day(at_sea, required, day)
    :lapsed(lapsed_on, _) =>
      last_current_day(at_sea, required, day) is some(last) and lapsed_on.day_number() == last + 1
    :unearned(_) => last_current_day(at_sea, required, day) is none
  }

  today = date.day_number()
  if is_current(at_sea, required, today) {
    return :current(date_of(lapse_day(at_sea, required, today)))
  }

  needs = catch_up(at_sea, required, today)
  last = last_current_day(at_sea, required, today) else return :unearned(needs)
  :lapsed(date_of(last + 1), needs)
}

fn catch_up(at_sea: SeaDays, required: Requirement, today: Int) -> CatchUp {
  // If a trip landed today, sailing again at once wouldn't add a day.
  start = if at_sea.has(today) { today + 1 } else { today }
  days = days_needed(at_sea, required, start)
  CatchUp { days, done_on: date_of(start + days - 1) }
}

pub fn date_of(day: Int) -> Date { Date.from_day_number(DayNumber(day)) }
