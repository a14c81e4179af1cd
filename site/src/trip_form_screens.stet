// The screens for logging a trip, logging a booking and editing a trip.
import ../../src/gear
import ../../src/logbook
import ../../src/schedule
import ./gear_choices
import ./layout { Heading, Shell }
import ./trip_forms { EditTripForm, LogBookingForm, NewTripForm }

view NewTripScreen() at "/trips/new" in Shell {
  live kinds = await Server.gear.list()
  live in_use = gear_choices.offered(@kinds)

  <Heading title="Log a trip" detail="A coordinator checks it before its days count."/>
  if @in_use.is_empty() {
    <p class="empty">"Trips can be logged once a coordinator has set up a kind of gear."</p>
  } else {
    <NewTripForm kinds={@in_use}/>
  }
}

view LogBookingScreen(id: Text) at "/bookings/{id}/log" in Shell {
  live detail = await Server.schedule.one(id)
  live kinds = await Server.gear.list()

  <Heading title="Log a booked trip" detail="Correct anything that didn't go as it was booked."/>
  if @detail.may_log {
    <LogBookingForm booking={@detail.summary} kinds={gear_choices.offered(@kinds)}/>
  } else {
    <div class="empty">
      <p>"Only its observer can log a booking, from its sailing day and while it's open."</p>
      <a href="/bookings/{id}">"See the booking"</a>
    </div>
  }
}

view EditTripScreen(id: Text) at "/trips/{id}/edit" in Shell {
  live trip = await Server.logbook.one(id)
  live kinds = await Server.gear.list()
  live offered = gear_choices.offered(@kinds, already_has: @trip.report.gear_id)

  <Heading title="Edit a trip" detail="A coordinator looks at it again after any change."/>
  if @trip.allowed.has(:update) {
    <EditTripForm trip={@trip} kinds={@offered}/>
  } else {
    <p class="empty">"Only the observer who logged a trip can change it."</p>
  }
}
