import ../share/booking { Booking, Plan, sample_plan }
import ../share/forecast { SmallNumber, is_current_by_hand }
import ../share/report { Dates, Report, day, sample_report }
import ../share/requirements { Requirements, Setting }
import ../share/standing { date_of, required_by_hand }
import ./gear { Gear }
import ./trip { Status, Trip }

// The days of these bookings that none of the rejected or withdrawn trips has, each as a span.
pub fn booked_by_hand(
  booked: [(Int, Int)],
  rejected_or_withdrawn: [(Int, Int)],
) -> List<(Int, Int)> {
  booked
    .flat_map(((first, last)) => List.filled_by(last - first + 1, i => (first + i, first + i)))
    .filter(((day, _)) => not rejected_or_withdrawn.any(((first, last)) => first <= day <= last))
}

// `unsure` has the waiting trips, and the days that count from other open bookings.
pub fn verdict_by_hand(
  accepted: [(Int, Int)],
  unsure: [(Int, Int)],
  required: Requirement,
  sailing: Int,
) -> Verdict {
  if is_current_by_hand(accepted, required, sailing) { return :qualified }
  if is_current_by_hand(accepted + unsure, required, sailing) { return :provisional }
  :not_qualified
}

const first_day = day("2027-03-01").day_number()

type Nights = Int where 0 <= it <= 3

data Outing { start: SmallNumber, nights: Nights, is_trawl: Bool = true }

fn Outing.span(self) -> (Int, Int) { (first_day + @start, first_day + @start + @nights) }

fn Outing.dates(self) -> Dates {
  Dates { sailed: date_of(@span().0), landed: date_of(@span().1) }
}

fn Outing.gear_id(self) -> Text {
  if @is_trawl { "trawl" } else { "weir" }
}

// Only Trawl is in use.
fn verdicts(
  trips: [(Outing, Status)],
  booked: [Outing],
  record: [(Int?, Requirement)],
  today: Int = first_day,
) -> List<Verdict?> {
  logbook = trips.map(((outing, status)) => {
    report = Report { ..sample_report(outing.gear_id()), dates: outing.dates() }
    trip = Trip { report, status, sent_at: date_of(today).start_of_day() }
    LoggedTrip { id: "trip", observer_id: "ann", trip }
  })

  open = List.filled_by(booked.size, i => {
    sample = sample_plan(booked[i].gear_id(), "2027-03-01", "2027-03-01")
    booking = Booking { plan: Plan { ..sample, dates: booked[i].dates() } }
    SavedBooking { id: "{i}", observer_id: "ann", booking }
  })

  requirements = Requirements {
    settings: record.map(((set_on, requirement)) => Setting { requirement, set_on }),
  }

  gear = Gear { name: "Trawl", requirement: requirements.latest() }
  kinds = [GearKind { id: "trawl", gear, requirements }]
  judge(logbook, open, kinds, date_of(today)).map(judged => judged.verdict)
}

test "a booking's own sailing day doesn't count, unless something else is at sea on it" {
  three_days: [(Int?, Requirement)] = [(none, Requirement { days: 3, period: 9 })]
  (two_days, booked) = (Outing { start: 0, nights: 1 }, Outing { start: 5, nights: 3 })
  that_day = Outing { start: 5, nights: 0 }
  expect verdicts([(two_days, :accepted)], [booked], three_days) == [some(:not_qualified)]
  expect verdicts([(two_days, :accepted)], [booked, that_day], three_days)[0] == :provisional
  for (status, verdict) in [
    (Status.accepted, Verdict.qualified),
    (:waiting, :provisional),
    (:rejected, :not_qualified),
    (:withdrawn, :not_qualified),
  ] {
    for others in [List<Outing>(), [that_day]] {
      trips = [(two_days, Status.accepted), (that_day, status)]
      expect verdicts(trips, [booked] + others, three_days)[0] == verdict
    }
  }
}

test "each verdict agrees with counting on a calendar" (
  trips: List<(Outing, Status)>,
  booked: List<Outing>,
  changes: List<(SmallNumber, SmallNumber, Nights)>,
  days_gone: SmallNumber,
) {
  var record: List<(Int?, Requirement)> = [(none, Requirement { days: 3, period: 5 })]
  for (set_on, days, slack) in changes {
    record.push((first_day + set_on, Requirement { days: days + 1, period: days + 1 + slack }))
  }

  today = first_day + days_gone
  trawling = trips.filter(trip => trip.0.is_trawl)
  accepted = trawling.filter(trip => trip.1 is :accepted).map(trip => trip.0.span())
  rejected_or_withdrawn =
    trawling.filter(trip => trip.1 is :rejected | :withdrawn).map(trip => trip.0.span())
  for i, verdict in verdicts(trips, booked, record, today) {
    var unsure = trawling.filter(trip => trip.1 is :waiting).map(trip => trip.0.span())
    for j, other in booked {
      if j != i and other.is_trawl {
        unsure.extend(booked_by_hand([other.span()], rejected_or_withdrawn))
      }
    }

    sailing = booked[i].span().0
    required = if sailing < today {
      required_by_hand(record, sailing)
    } else {
      record[record.size - 1].1
    }

    expect verdict
      == if booked[i].is_trawl {
        some(verdict_by_hand(accepted, unsure, required, sailing))
      } else {
        none
      }
  }
}
