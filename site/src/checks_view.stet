// What a trip would do for its observer's card, and anything in it that deserves a second look.
import icons { Icon }
import ../../share/typed_text { isolated }
import ../../src/logbook { TripDetail }
import ../../src/trip_checks { TripChecks }
import ./standing_view { outcome }
import ./wording

pub view Checks(trip: TripDetail, checks: TripChecks) {
  live hauls = trip.report.hauls

  <ul class="checks">
    <li><Icon name={icons.calendar_check}/><span>{effect(trip, checks)}</span></li>
    if checks.overlaps.is_empty() {
      <li>
        <Icon name={icons.check} class="success"/>
        <span>"It overlaps no trip that's accepted or waiting."</span>
      </li>
    }
    for overlap in checks.overlaps key overlap.other.id {
      other = overlap.other
      <Concern>
        "It shares {wording.days(overlap.shared_days)} with "
        <a href="/trips/{other.id}">
          "{isolated(other.vessel)}, {wording.date_range(other.dates)}"
        </a>
        " ({isolated(other.gear)}, {other.status.name})."
      </Concern>
    }
    if @hauls.sampled == 0 { <Concern>"No hauls were sampled."</Concern> }
    if @hauls.sampled > 0 and trip.report.catch_lines.is_empty() {
      <Concern>"Hauls were sampled, but no catch is listed."</Concern>
    }
  </ul>
}

view Concern(children: view()) {
  <li><Icon name={icons.triangle_alert} class="warning"/><span>children()</span></li>
}

fn effect(trip: TripDetail, checks: TripChecks) -> Text {
  opening = if trip.summary.status is :accepted { "It adds" } else { "If it's accepted, it adds" }
  added = "{opening} {wording.sea_days(checks.new_days)}"
  gear = isolated(trip.summary.gear)
  on_card = checks.effect else return "{added}. {gear} is retired, so it's on no card."
  if on_card.with_it == on_card.without_it { return "{added}, which changes no date on the card." }
  "{added}, and {gear} is {outcome(on_card.with_it)}."
}
