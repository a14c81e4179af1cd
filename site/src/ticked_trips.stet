// Accepting the trips that are ticked in the queue: the limit, the confirmation and the request.
import calls { Seen }
import extra/data_table/selection { Selection }
import widgets/dialog
import ../../share/report { Notes }
import ../../share/ticks { max_ticks }
import ../../src/reviews { Outcome }
import ../../src/trip { Ticks }
import ./last_look
import ./receipts { ReceiptList, Receipts }
import ./tick_bar { TickBar, TickedTrip }

// `showing` has the trips on the table's page, by id. `overlapping` has ids from the whole queue.
pub view AcceptTogether(
  edit ticked: Selection<TickedTrip>,
  showing: List<(Text, TickedTrip)>,
  overlapping: List<Text>,
) {
  var is_confirming = false
  var is_refused = false
  var receipts = Receipts()
  live count = @ticked.picked.size

  fn ask() {
    @is_refused = @count > max_ticks
    @is_confirming = not @is_refused
  }

  fn accept(note: Notes) {
    trips = @ticked.picked.values()
    outcomes = await send(trips, note)
    @ticked.set(trips.map(it => (it.version.id, it)), false)
    @is_confirming = false
    @receipts.add(trips, outcomes)
  }

  <ReceiptList receipts={edit @receipts}/>
  if @is_refused and @count > max_ticks { <TooManyTicks count={@count}/> }
  <TickBar ticked={edit @ticked} showing={showing} on.accept={ask()}/>
  if @is_confirming {
    <Confirmation
      count={@count}
      overlaps={overlapping.count(id => @ticked.picked.has(id))}
      on.accept={await accept(value)}
      on.close={@is_confirming = false}
    />
  }
}

// Returns an outcome for each trip.
fn send(trips: List<TickedTrip>, note: Notes) -> List<Outcome> {
  ticks = Ticks.of(trips.map(it => it.version)) else panic("`ask` counted them")

  // allow(unchecked-edit): No refresh changes what was ticked. Only the coordinator does.
  outcomes = await Server.reviews.accept_together(Seen.of(ticks), note)
  for i, trip in trips {
    if outcomes[i] is :accepted { last_look.forget(trip.version.id) }
  }

  outcomes
}

view TooManyTicks(count: Int) {
  <p class="alert danger" role="alert">
    "None was accepted, since you can accept at most {max_ticks} trips at once. "
    "Untick {count - max_ticks} of the {count}."
  </p>
}

view Confirmation(count: Int, overlaps: Int, on.accept: Notes, on.close) {
  // This gives the parameter the name of its field.
  fn confirm(note: Notes) { await on.accept(note) }

  <dialog.Dialog aria-label="Accept the ticked trips" on.close={on.close()}>
    <form on.submit={await confirm(form)}>
      <h2>"Accept {count.with_noun("trip", "trips")}?"</h2>
      if overlaps > 0 {
        <p class="alert warning" role="status">{overlap_warning(overlaps, count)}</p>
      }
      <div>
        <label>
          "Note to the observers"
          <textarea name="note" placeholder="Optional. It goes on each trip."></textarea>
        </label>
      </div>
      <footer>
        <button type="button" on.click={on.close()}>"Cancel"</button>
        <button class="primary">"Accept"</button>
      </footer>
    </form>
  </dialog.Dialog>
}

fn overlap_warning(overlaps: Int, ticked: Int) -> Text {
  if ticked == 1 { return "It overlaps a trip that's waiting or accepted." }
  if overlaps == 1 {
    return "1 of the {ticked} overlaps a trip that's waiting or accepted."
  }

  "{overlaps} of the {ticked} overlap other trips that are waiting or accepted."
}
