// What a card says about one qualification, in dates.
import time { Date, DayNumber }
import ./forecast { days_needed, is_current, lapse_day, last_current_day }
import ./requirement { Requirement }
import ./sea_days { SeaDays }

// Someone who is at sea from today without a break is qualified on `done_on`, having earned `days`
// more sea days. That's 0 if they already have them all, and only need those days to come.
pub data CatchUp { days: Int, done_on: Date }

pub type Standing =
  | current(lapses_on: Date)
  | lapsed(lapsed_on: Date, needs: CatchUp)
  | unearned(needs: CatchUp)

pub fn Standing.new(at_sea: SeaDays, required: Requirement, date: Date) -> Standing {
  spec day = date.day_number()
  claim (result is :current(_)) == is_current(at_sea, required, day)
  claim match result {
    :current(lapses_on) => lapses_on.day_number() == lapse_day(at_sea, required, day)
    :lapsed(lapsed_on, _) =>
      last_current_day(at_sea, required, day) is some(last) and lapsed_on.day_number() == last + 1
    :unearned(_) => last_current_day(at_sea, required, day) is none
  }

  today = date.day_number()
  if is_current(at_sea, required, today) {
    return :current(date_of(lapse_day(at_sea, required, today)))
  }

  needs = catch_up(at_sea, required, today)
  last = last_current_day(at_sea, required, today) else return :unearned(needs)
  :lapsed(date_of(last + 1), needs)
}

fn catch_up(at_sea: SeaDays, required: Requirement, today: Int) -> CatchUp {
  length = days_needed(at_sea, required, today)
  last_day = today + length - 1

  // A trip may have landed today, or even later if the time zone has been put back since.
  already_earned = at_sea.count_after(today - 1, last_day)
  CatchUp { days: length - already_earned, done_on: date_of(last_day) }
}

pub fn date_of(day: Int) -> Date { Date.from_day_number(DayNumber(day)) }
