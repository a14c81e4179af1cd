import ./requirements { Setting }

const five_in_thirty = Requirement { days: 5, period: 30 }

pub fn always(requirement: Requirement) -> Requirements {
  Requirements { settings: [Setting { requirement, set_on: none }] }
}

pub fn sailed(trips: [(Int, Int)]) -> SeaDays {
  var at_sea = SeaDays()
  for (first, last) in trips { at_sea.add(first, last) }
  at_sea
}

test "a day counts for the length of the period, starting with itself" {
  at_sea = sailed([(100, 100)])
  expect [99, 100, 129, 130].map(day => days_counted(at_sea, five_in_thirty, day)) == [0, 1, 1, 0]
}

test "a qualification lapses when the oldest day that it needs leaves the period" {
  at_sea = sailed([(100, 103), (110, 112)])
  expect lapse_day(at_sea, five_in_thirty, 115) == 132
  expect last_current_day(at_sea, always(five_in_thirty), each(132, 2_000_000)) == 131
}

test "days that are too far apart never qualified anyone" {
  expect last_current_day(sailed([(100, 103), (130, 130)]), always(five_in_thirty), 200) is none
  expect last_current_day(sailed([]), always(five_in_thirty), 200) is none
}

test "regaining takes more than the shortfall if old days leave meanwhile" {
  at_sea = sailed([(100, 103)])
  expect days_needed(at_sea, five_in_thirty, 129) == 1
  expect days_needed(at_sea, five_in_thirty, 130) == 5
  expect days_needed(sailed([]), Requirement { days: 7, period: 7 }, 0) == 7
}

pub type SmallNumber = Int where 0 <= it <= 12
pub type EarlyDay = Int where 0 <= it <= 60

// This goes through the calendar a day at a time, and shares no code with the forecast.
pub fn is_current_by_hand(trips: [(Int, Int)], required: Requirement, day: Int) -> Bool {
  var count = 0
  for ago in 0..required.period {
    if trips.any(((first, last)) => first <= day - ago <= last) { count += 1 }
  }

  count >= required.days
}

test "each forecast agrees with counting on a calendar" (
  drawn: List<(EarlyDay, SmallNumber)>,
  days: SmallNumber,
  slack: EarlyDay,
  ashore: SmallNumber,
) {
  trips = drawn.map(((first, nights)) => (Int(first), first + nights))
  required = Requirement { days: days + 1, period: days + 1 + slack }
  (at_sea, today) = (sailed(trips), 73 + ashore)
  current_days =
    List.filled_by(200, day => Int(day)).filter(day => is_current_by_hand(trips, required, day))

  expect is_current(at_sea, required, today) == current_days.has(today)
  if current_days.has(today) {
    expect current_days.last() == lapse_day(at_sea, required, today) - 1
  } else {
    expect current_days.last() == last_current_day(at_sea, always(required), today)
    back_on = today + days_needed(at_sea, required, today) - 1
    for day in today..=back_on {
      expect is_current_by_hand(trips + [(today, day)], required, day) == (day == back_on)
    }
  }
}
