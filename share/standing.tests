import ./forecast { EarlyDay, SmallNumber, always, is_current_by_hand, sailed }
import ./requirements { Setting }

// What an earlier day is judged by. `record` has each requirement and the day on which it was set,
// in the order that they were set. The first has no day if it has always held.
pub fn required_by_hand(record: [(Int?, Requirement)], day: Int) -> Requirement {
  if record[0].0 is some(added) and day < added { return required_by_hand(record, added) }
  var required = record[0].1
  for (set_on, requirement) in record {
    if (set_on else day) <= day { required = requirement }
  }

  required
}

// This turns the pages of a calendar, and shares no counting with `Standing`.
pub fn standing_by_hand(
  trips: [(Int, Int)],
  record: [(Int?, Requirement)],
  today: Int,
) -> Standing {
  required = record[record.size - 1].1
  var day = today
  if is_current_by_hand(trips, required, today) {
    while is_current_by_hand(trips, required, day) { day += 1 }
    return :current(date_of(day))
  }

  var new_days = 0
  loop {
    if not trips.any(((first, last)) => first <= day <= last) { new_days += 1 }
    if is_current_by_hand(trips + [(today, day)], required, day) { break }
    day += 1
  }

  needs = CatchUp { days: new_days, done_on: date_of(day) }
  first_sailed = trips.map(trip => trip.0).min() else today
  for past in reverse first_sailed..today {
    if is_current_by_hand(trips, required_by_hand(record, past), past) {
      return :lapsed(date_of(past + 1), needs)
    }
  }

  :unearned(needs)
}

// Today comes before, among and after the sea days.
test "a standing agrees with a calendar, for every way to spend a week" {
  for at_sea_bits in 0..128 {
    trips =
      [0, 1, 2, 3, 4, 5, 6].filter(day => (at_sea_bits >> day) % 2 == 1).map(day => (day, day))
    for period in 1..=5 {
      for days in 1..=period {
        required = Requirement { days, period }
        for today in -1..=12 {
          expect Standing(sailed(trips), always(required), date_of(today))
            == standing_by_hand(trips, [(none, required)], today)
        }
      }
    }
  }
}

test "a standing agrees with a calendar on the days around each landing" (
  drawn: List<(EarlyDay, SmallNumber)>,
  days: SmallNumber,
  slack: EarlyDay,
) {
  trips = drawn.map(((first, nights)) => (Int(first), first + nights))
  (at_sea, required) = (sailed(trips), Requirement { days: days + 1, period: days + 1 + slack })
  for landed in Set.of(trips.map(trip => trip.1)) {
    for today in landed - 2..=landed + 1 {
      expect Standing(at_sea, always(required), date_of(today))
        == standing_by_hand(trips, [(none, required)], today)
    }
  }
}

// The changes' days are in any order, and may be after today, as when the time zone is put back.
test "a standing agrees with a calendar, whatever was required and when" (
  drawn: List<(EarlyDay, SmallNumber)>,
  added: EarlyDay?,
  changes: List<(EarlyDay, SmallNumber, SmallNumber)>,
) {
  trips = drawn.map(((first, nights)) => (Int(first), first + nights))
  var record: List<(Int?, Requirement)> = [
    (added.map(day => Int(day)), Requirement { days: 3, period: 9 }),
  ]
  for (day, days, slack) in changes {
    record.push((Int(day), Requirement { days: days + 1, period: days + 1 + slack }))
  }

  requirements = Requirements {
    settings: record.map(((set_on, requirement)) => Setting { requirement, set_on }),
  }

  for today in 0..=100 by 10 {
    expect Standing(sailed(trips), requirements, date_of(today))
      == standing_by_hand(trips, record, today)
  }
}
