// The user's own bookings, and one booking with what the user can do about it.
import calls
import ../../share/booking { BookingSummary }
import ../../share/typed_text { isolated }
import ../../src/bookings { SeenBooking }
import ../../src/gear
import ../../src/schedule { BookingDetail }
import ./booking_dialogs { CancelBookingDialog, ChangeBookingDialog }
import ./booking_table { OwnBookingTable }
import ./booking_view { StageBadge, VerdictAndTraining, meaning_of, row_of }
import ./layout { Heading, Shell }
import ./wording

view MyBookingsScreen() at "/bookings" in Shell {
  live bookings = await Server.schedule.mine()

  <Heading title="My bookings" detail="Once a booking has sailed, open it to log the trip."/>
  <OwnBookingTable bookings={@bookings}/>
}

view BookingScreen(id: Text) at "/bookings/{id}" in Shell {
  live detail = await Server.schedule.one(id)

  <BookingPage detail={@detail}/>
}

// This is the same screen, at an address that keeps Board marked in the navigation.
view BookingOnBoardScreen(id: Text) at "/board/{id}" in Shell {
  live detail = await Server.schedule.one(id)

  <BookingPage detail={@detail}/>
}

view BookingPage(detail: BookingDetail) {
  <BookingHeader detail={detail}/>
  <Outcome booking={detail.summary}/>
}

view BookingHeader(detail: BookingDetail) {
  BookingSummary { id, observer_id, observer, gear, plan, stage, .. } = detail.summary

  <title>"Booking: {isolated(plan.vessel)}, {wording.date_range(plan.dates)}"</title>
  <header>
    <hgroup>
      <h1 class="row">{isolated(plan.vessel)} <StageBadge stage={stage}/></h1>
      <p>
        <a href="/roster/{observer_id}">{isolated(observer)}</a>
        " · {isolated(gear)} from {isolated(plan.port)} · {wording.date_range(plan.dates)}"
      </p>
    </hgroup>
    if detail.may_change { <CoordinatorButtons booking={detail.summary}/> }
    if detail.may_log {
      <a class="button primary" href="/bookings/{id}/log">"Log this trip"</a>
    }
  </header>
}

view CoordinatorButtons(booking: BookingSummary) {
  live kinds = Server.gear.list()
  live decision = calls.deciding_on(SeenBooking { id: booking.id, plan: booking.plan })
  var is_changing = false
  var is_cancelling = false

  <button class="ghost" on.click={@is_cancelling = true}>"Cancel booking"</button>
  <button on.click={@is_changing = true}>"Change"</button>
  if @is_changing and @kinds is some(kinds) {
    <ChangeBookingDialog booking={booking} kinds={kinds} on.close={@is_changing = false}/>
  }
  if @is_cancelling {
    <CancelBookingDialog booking={booking} seen={@decision.seen} on.close={@is_cancelling = false}/>
  }
}

view Outcome(booking: BookingSummary) {
  match booking.status {
    :open => <div class="card stack outcome">
      <p><VerdictAndTraining row={row_of(booking)}/></p>
      <p>{meaning_of(booking.verdict)}</p>
      <p class="muted">
        "A booking isn't a sea day. Its days count once its trip is logged and accepted."
      </p>
    </div>
    :logged(trip_id) => <p class="alert success">
      <span>"This booking has been logged. " <a href="/trips/{trip_id}">"See the trip"</a></span>
    </p>
    :cancelled(reason) => <p class="alert written">"It was cancelled: {isolated(reason)}"</p>
  }
}
