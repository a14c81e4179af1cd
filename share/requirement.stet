// What it takes to be qualified for one kind of gear.

pub type DayCount = Int where 1 <= it <= 3_650, "Enter a number of days from 1 to 3,650."

// An observer needs `days` at sea within the last `period` days, of which today is one.
pub data Requirement { days: DayCount, period: DayCount = 365 }
  where days <= period, "The period can't be shorter than the sea days that it requires."

pub fn Requirement.describe(self) -> Text {
  "{@days.with_noun("sea day", "sea days")} in {@period.with_noun("day", "days")}"
}

expect [0, 1, 3_650, 3_651].map(days => DayCount.of(days) is not none) == [false, true, true, false]
