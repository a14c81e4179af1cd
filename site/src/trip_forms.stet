// The forms for logging a trip, logging a booking and editing a trip. They differ in how the draft
// starts, what's said above the fields, what's sent, and where they lead.
//
// They can't share one <form>. Stet wants the draft and its Autosave declared beside that, and a
// handler that chooses between mutations gets the browser's messages for a field in place of ours.
//
// Each draft stays on the device until it's sent, since a connection in port can't be relied on.
// It's stored with its form's key and its Autosave name, so keep those as they are.
import drafts
import editing { Draft }
import router
import widgets/toasts
import ../../share/booking { BookingSummary }
import ../../share/report { Report }
import ../../share/typed_text { isolated }
import ../../src/gear { GearKind }
import ../../src/logbook { TripDetail }
import ../../src/trips
import ./report_fields { ReportFields }

pub view NewTripForm(kinds: List<GearKind>) {
  var draft = Draft<Report>.blank()

  <form
    class="trip-form"
    edits={edit @draft}
    key={1}
    on.submit={
      id = await Server.trips.log(form)
      form.reset()
      show_new_trip(id)
    }
  >
    <ReportFields draft={edit @draft} kinds={kinds}/>
    <drafts.Autosave name="new trip"/>
    <SendOrCancel
      on.click={
        form.reset()
        router.push("/trips")
      }
    />
  </form>
}

pub view LogBookingForm(booking: BookingSummary, kinds: List<GearKind>) {
  live is_in_use = kinds.any(kind => kind.id == booking.plan.gear_id)
  var draft = Draft<Report>.blank().preset((edit new) => {
    new.vessel.set(booking.plan.vessel)
    new.port.set(booking.plan.port)
    new.dates.set(booking.plan.dates)
    if @is_in_use { new.gear_id.set(booking.plan.gear_id) }
  })

  <form
    class="trip-form"
    edits={edit @draft}
    key={booking.id}
    on.submit={
      id = await Server.trips.log_booking(booking.id, form)
      form.reset()
      show_new_trip(id)
    }
  >
    if not @is_in_use {
      <p class="alert warning">
        "{isolated(booking.gear)} has been retired, so it takes no new trips."
      </p>
    }
    <ReportFields draft={edit @draft} kinds={kinds}/>
    <drafts.Autosave name="booking {booking.id}"/>
    <SendOrCancel
      on.click={
        form.reset()
        router.push("/bookings/{booking.id}")
      }
    />
  </form>
}

pub view EditTripForm(trip: TripDetail, kinds: List<GearKind>) {
  live id = trip.version.id
  var draft = Draft.of(trip.report)

  <form
    class="trip-form"
    edits={edit @draft}
    key={@id}
    on.submit={
      await Server.trips.update(@id, form)
      router.push("/trips/{@id}")
    }
  >
    match trip.history.last()?.action {
      some(:accepted(_)) => <p class="alert warning">
        "This trip has been accepted. If you change it, its days stop counting until it's accepted again."
      </p>
      some(:rejected(reason)) => <p class="alert danger written">
        "It was rejected: {isolated(reason)}"
      </p>
      else => {}
    }
    <ReportFields draft={edit @draft} kinds={kinds}/>
    <drafts.Autosave name="trip {@id}"/>
    <SendOrCancel
      on.click={
        form.reset()
        router.push("/trips/{@id}")
      }
    />
  </form>
}

// The caller's `on.click` is Cancel's, since only an element's own handler can reset its form.
view SendOrCancel(...button) {
  <footer>
    <button type="button" ...>"Cancel"</button>
    <button class="primary">"Send for review"</button>
  </footer>
}

fn show_new_trip(id: Str) {
  toasts.show("Your trip has been sent for review.", kind: :success)
  router.push("/trips/{id}")
}
