// What a card says about one qualification, in dates.
import time { Date, DayNumber }
import ./forecast { days_needed, is_current, lapse_day, last_current_day }
import ./requirement { Requirement }
import ./requirements { Requirements }
import ./sea_days { SeaDays }

// Someone who is at sea from today without a break is qualified on `done_on`, having earned `days`
// more sea days. That's 0 if they already have them all, and only need those days to come.
pub data CatchUp { days: Int, done_on: Date }

pub type Standing =
  | current(lapses_on: Date)
  | lapsed(lapsed_on: Date, needs: CatchUp)
  | unearned(needs: CatchUp)

pub fn Standing.new(at_sea: SeaDays, requirements: Requirements, date: Date) -> Standing {
  spec latest = requirements.latest()
  spec day = date.day_number()
  claim (result is :current(_)) == is_current(at_sea, latest, day)
  claim match result {
    :current(lapses_on) => lapses_on.day_number() == lapse_day(at_sea, latest, day)
    :lapsed(lapsed_on, _) => last_current_day(at_sea, requirements, day) is some(last)
      and lapsed_on.day_number() == last + 1
    :unearned(_) => last_current_day(at_sea, requirements, day) is none
  }

  claim if result is :lapsed(_, needs) | :unearned(needs) { needs == catch_up(at_sea, latest, day) }

  (today, required) = (date.day_number(), requirements.latest())
  if is_current(at_sea, required, today) {
    return :current(date_of(lapse_day(at_sea, required, today)))
  }

  needs = catch_up(at_sea, required, today)
  last = last_current_day(at_sea, requirements, today) else return :unearned(needs)
  :lapsed(date_of(last + 1), needs)
}

fn catch_up(at_sea: SeaDays, required: Requirement, today: Int) -> CatchUp {
  spec done = result.done_on.day_number()
  claim done == today + days_needed(at_sea, required, today) - 1

  // Nobody is asked for a day that they already have, or let off one that they lack.
  claim result.days == range_list(today, done + 1).count(day => not at_sea.days.has(day))
  claim 0 <= result.days <= required.days

  length = days_needed(at_sea, required, today)
  last_day = today + length - 1

  // A trip may have landed today, or even later if the time zone has been put back since.
  already_earned = at_sea.count_after(today - 1, last_day)
  proof sea_days.each_day_counts_once(at_sea, today - 1, last_day)
  CatchUp { days: length - already_earned, done_on: date_of(last_day) }
}

pub fn date_of(day: Int) -> Date { Date.from_day_number(DayNumber(day)) }

// Whoever sails as their card says is qualified on the date that it gave, and no way of sailing
// would have qualified them sooner. `later` is their sea days as they turn out.
pub proof fn catching_up_works(
  at_sea: SeaDays,
  later: SeaDays,
  required: Requirement,
  today: DayNumber,
  needs: CatchUp,
) {
  require needs == catch_up(at_sea, required, today)
  require later.agrees_before(at_sea, today)

  spec done = needs.done_on.day_number()
  claim if every day in today..=done { later.days.has(day) } { is_current(later, required, done) }
  claim every day in today..done { not is_current(later, required, day) } by {
    forecast.sailing_every_day_is_best(at_sea, later, required, today, day)
  }

  forecast.sailing_every_day_is_best(at_sea, later, required, today, done)
}
