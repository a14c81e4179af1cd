// The dialogs in which a coordinator makes, changes or cancels a booking.
import calls { Seen }
import editing { Draft }
import widgets/dialog
import widgets/toasts
import ../../share/booking { BookingSummary, Plan }
import ../../share/report { Dates }
import ../../share/typed_text { isolated }
import ../../src/bookings { SeenBooking }
import ../../src/gear { GearKind }
import ./gear_choices
import ./layout { Field }
import ./wording

pub view NewBookingDialog(
  observer_id: Text,
  name: Text,
  gear_id: Text,
  dates: Dates,
  kinds: List<GearKind>,
  on.close,
) {
  var draft = Draft<Plan>.blank().preset((edit new) => {
    new.gear_id.set(gear_id)
    new.dates.set(dates)
  })

  <dialog.Dialog aria-label="Book someone" on.close={on.close()}>
    <form
      edits={edit @draft}
      key={observer_id}
      on.submit={
        _ = await Server.bookings.add(observer_id, form)
        toasts.show("You've booked {isolated(name)}.", kind: :success)
        on.close()
      }
    >
      <h2>"Book {isolated(name)}"</h2>
      <PlanFields draft={edit @draft} kinds={kinds}/>
      <footer>
        <button type="button" on.click={on.close()}>"Close"</button>
        <button class="primary">"Make the booking"</button>
      </footer>
    </form>
  </dialog.Dialog>
}

pub view ChangeBookingDialog(booking: BookingSummary, kinds: List<GearKind>, on.close) {
  var draft = Draft.of(booking.plan)

  <dialog.Dialog aria-label="Change a booking" on.close={on.close()}>
    <form
      edits={edit @draft}
      key={booking.id}
      on.submit={
        await Server.bookings.update(booking.id, form)
        on.close()
      }
    >
      <h2>"Change {isolated(booking.observer)}'s booking"</h2>
      <PlanFields
        draft={edit @draft}
        kinds={gear_choices.offered(kinds, already_has: booking.plan.gear_id)}
      />
      <footer>
        <button type="button" on.click={on.close()}>"Close"</button>
        <button class="primary">"Save"</button>
      </footer>
    </form>
  </dialog.Dialog>
}

view PlanFields(edit draft: Draft<Plan>, kinds: List<GearKind>) {
  <div class="fields">
    <Field label="Vessel" value={edit @draft.vessel} required/>
    <Field label="Port" value={edit @draft.port} required/>
  </div>
  <div>
    <label>
      "Kind of gear"
      <select value={edit @draft.gear_id} required>
        for kind in kinds { <option value={kind.id}>{kind.gear.name}</option> }
      </select>
    </label>
  </div>
  <div class="fields">
    <Field label="Sails" type="date" value={edit @draft.dates.sailed} required/>
    <Field label="Lands" type="date" value={edit @draft.dates.landed} required/>
  </div>
  <div>
    <label><input type="checkbox" checked={edit @draft.is_training}/>"Training"</label>
  </div>
  <small class="muted">"Someone who isn't qualified can only be booked for training."</small>
}

pub view CancelBookingDialog(booking: BookingSummary, seen: Seen<SeenBooking>, on.close) {
  <dialog.Dialog aria-label="Cancel a booking" on.close={on.close()}>
    <form
      on.submit={
        await Server.bookings.cancel(seen, form)
        on.close()
      }
    >
      <h2>"Cancel {isolated(booking.observer)}'s booking"</h2>
      <p>"{isolated(booking.plan.vessel)}, {wording.date_range(booking.plan.dates)}"</p>
      <div>
        <label>
          "Reason"
          <textarea name="reason" placeholder="The observer will see this"></textarea>
        </label>
      </div>
      <footer>
        <button type="button" on.click={on.close()}>"Keep it"</button>
        <button class="danger">"Cancel it"</button>
      </footer>
    </form>
  </dialog.Dialog>
}
