// The forms for logging a trip and for editing one. Each keeps its draft on the device until it's
// sent, since a connection in port can't be relied on.
import drafts
import editing { Draft }
import router
import widgets/toasts
import ../../share/report { Report }
import ../../share/typed_text { isolated }
import ../../src/gear { GearKind }
import ../../src/logbook { TripDetail }
import ../../src/schedule { BookingSummary }
import ../../src/trips
import ./gear_choices
import ./layout { Heading, Shell }
import ./report_fields { ReportFields }

view NewTripScreen() at "/trips/new" in Shell {
  live kinds = await Server.gear.list()
  live in_use = gear_choices.offered(@kinds)

  <Heading title="Log a trip" detail="A coordinator checks it before its days count."/>
  if @in_use.is_empty() {
    <p class="empty">"Trips can be logged once a coordinator has set up a kind of gear."</p>
  } else {
    <NewTripForm kinds={@in_use}/>
  }
}

view NewTripForm(kinds: List<GearKind>) {
  var draft = Draft<Report>.blank()

  <form
    class="trip-form"
    edits={edit @draft}
    key={1}
    on.submit={
      id = await Server.trips.log(form)
      form.reset()
      toasts.show("Your trip has been sent for review.", kind: :success)
      router.push("/trips/{id}")
    }
  >
    <ReportFields draft={edit @draft} kinds={kinds}/>
    <drafts.Autosave name="new trip"/>
    <footer>
      <button
        type="button"
        on.click={
          form.reset()
          router.push("/trips")
        }
      >
        "Cancel"
      </button>
      <button class="primary">"Send for review"</button>
    </footer>
  </form>
}

view LogBookingScreen(id: Text) at "/bookings/{id}/log" in Shell {
  live detail = await Server.schedule.one(id)
  live kinds = await Server.gear.list()

  <Heading title="Log a booked trip" detail="Correct anything that didn't go as it was booked."/>
  if @detail.may_log {
    <LogBookingForm booking={@detail.summary} kinds={gear_choices.offered(@kinds)}/>
  } else {
    <div class="empty">
      <p>"Only its observer can log a booking, from its sailing day and while it's open."</p>
      <a href="/bookings/{id}">"See the booking"</a>
    </div>
  }
}

view LogBookingForm(booking: BookingSummary, kinds: List<GearKind>) {
  live is_in_use = kinds.any(kind => kind.id == booking.plan.gear_id)
  var draft = Draft<Report>.blank().preset((edit new) => {
    new.vessel.set(booking.plan.vessel)
    new.port.set(booking.plan.port)
    new.dates.set(booking.plan.dates)
    if @is_in_use { new.gear_id.set(booking.plan.gear_id) }
  })

  <form
    class="trip-form"
    edits={edit @draft}
    key={booking.id}
    on.submit={
      id = await Server.trips.log_booking(booking.id, form)
      form.reset()
      toasts.show("Your trip has been sent for review.", kind: :success)
      router.push("/trips/{id}")
    }
  >
    if not @is_in_use {
      <p class="alert warning">
        "{isolated(booking.gear)} has been retired, so it takes no new trips."
      </p>
    }
    <ReportFields draft={edit @draft} kinds={kinds}/>
    <drafts.Autosave name="booking {booking.id}"/>
    <footer>
      <button
        type="button"
        on.click={
          form.reset()
          router.push("/bookings/{booking.id}")
        }
      >
        "Cancel"
      </button>
      <button class="primary">"Send for review"</button>
    </footer>
  </form>
}

view EditTripScreen(id: Text) at "/trips/{id}/edit" in Shell {
  live trip = await Server.logbook.one(id)
  live kinds = await Server.gear.list()
  live offered = gear_choices.offered(@kinds, already_has: @trip.report.gear_id)

  <Heading title="Edit a trip" detail="A coordinator looks at it again after any change."/>
  if @trip.allowed.has(:update) {
    <EditTripForm trip={@trip} kinds={@offered}/>
  } else {
    <p class="empty">"Only the observer who logged a trip can change it."</p>
  }
}

view EditTripForm(trip: TripDetail, kinds: List<GearKind>) {
  live id = trip.version.id
  var draft = Draft.of(trip.report)

  <form
    class="trip-form"
    edits={edit @draft}
    key={@id}
    on.submit={
      await Server.trips.update(@id, form)
      router.push("/trips/{@id}")
    }
  >
    match trip.history.last()?.action {
      some(:accepted(_)) => <p class="alert warning">
        "This trip has been accepted. If you change it, its days stop counting until it's accepted again."
      </p>
      some(:rejected(reason)) => <p class="alert danger written">
        "It was rejected: {isolated(reason)}"
      </p>
      else => {}
    }
    <ReportFields draft={edit @draft} kinds={kinds}/>
    <drafts.Autosave name="trip {@id}"/>
    <footer>
      <button
        type="button"
        on.click={
          form.reset()
          router.push("/trips/{@id}")
        }
      >
        "Cancel"
      </button>
      <button class="primary">"Send for review"</button>
    </footer>
  </form>
}
