// What a trip would do for its observer's card, and anything in it that deserves a second look.
import icons { Icon }
import locale
import ../../share/booking { BookingSummary }
import ../../share/typed_text { isolated }
import ../../src/logbook { TripDetail }
import ../../src/trip_checks { TripChecks }
import ./standing_view { outcome }
import ./wording

pub view Checks(trip: TripDetail, checks: TripChecks) {
  live hauls = trip.report.hauls

  <ul class="checks">
    <li><Icon name={icons.calendar_check}/><span>{effect(trip, checks)}</span></li>
    if checks.booking is some(booking) { <BookingChecks trip={trip} booking={booking}/> }
    if checks.overlaps.is_empty() {
      <li>
        <Icon name={icons.check} class="success"/>
        <span>"It overlaps no trip that's accepted or waiting."</span>
      </li>
    }
    for overlap in checks.overlaps key overlap.other.id {
      other = overlap.other
      <Concern>
        "It shares {wording.days(overlap.shared_days)} with "
        <a href="/trips/{other.id}">
          "{isolated(other.vessel)}, {wording.date_range(other.dates)}"
        </a>
        " ({isolated(other.gear)}, {other.status.name})."
      </Concern>
    }
    if @hauls.sampled == 0 { <Concern>"No hauls were sampled."</Concern> }
    if @hauls.sampled > 0 and trip.report.catch_lines.is_empty() {
      <Concern>"Hauls were sampled, but no catch is listed."</Concern>
    }
  </ul>
}

view BookingChecks(trip: TripDetail, booking: BookingSummary) {
  changes = unlike_booking(trip, booking)

  if changes.is_empty() {
    <li>
      <Icon name={icons.check} class="success"/>
      <span>"Its vessel, port, gear and dates are as booked."</span>
    </li>
  }
  for change in changes { <Concern>{change}</Concern> }
}

fn unlike_booking(trip: TripDetail, booking: BookingSummary) -> List<Text> {
  (report, plan) = (trip.report, booking.plan)
  var changes = List<Text>()
  if report.vessel != plan.vessel {
    changes.push("It was on {isolated(report.vessel)}, and was booked on {isolated(plan.vessel)}.")
  }

  if report.port != plan.port {
    changes.push("It was from {isolated(report.port)}, and was booked from {isolated(plan.port)}.")
  }

  if report.gear_id != plan.gear_id {
    changes.push(
      "It used {isolated(trip.summary.gear)}, and was booked for {isolated(booking.gear)}."
    )
  }

  if report.dates.sailed != plan.dates.sailed {
    (real, booked) = (locale.date(report.dates.sailed), locale.date(plan.dates.sailed))
    changes.push("It sailed on {real}, and was booked to sail on {booked}.")
  }

  if report.dates.landed != plan.dates.landed {
    (real, booked) = (locale.date(report.dates.landed), locale.date(plan.dates.landed))
    changes.push("It landed on {real}, and was booked to land on {booked}.")
  }

  changes
}

view Concern(children: view()) {
  <li><Icon name={icons.triangle_alert} class="warning"/><span>children()</span></li>
}

fn effect(trip: TripDetail, checks: TripChecks) -> Text {
  opening = if trip.summary.status is :accepted { "It adds" } else { "If it's accepted, it adds" }
  added = "{opening} {wording.sea_days(checks.new_days)}"
  gear = isolated(trip.summary.gear)
  on_card = checks.effect else return "{added}. {gear} is retired, so it's on no card."
  if on_card.with_it == on_card.without_it { return "{added}, which changes no date on the card." }
  "{added}, and {gear} is {outcome(on_card.with_it)}."
}
