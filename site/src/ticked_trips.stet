// Accepting the trips that are ticked in the queue, and saying what became of them.
import calls { Seen }
import extra/data_table/selection { Selection }
import widgets/dialog
import ../../share/report { Notes }
import ../../share/ticks { max_ticks }
import ../../src/reviews
import ../../src/trip { Ticks, Version }
import ./last_look

// A trip as it was when it was ticked. The label has its observer, vessel and dates.
pub data TickedTrip { version: Version, label: Text }

data LeftTrip { key id: Text, label: Text, reason: Text }

// What came of one confirmation.
data Receipt { key number: Int, accepted: Int, left: List<LeftTrip> }

fn overlap_warning(overlaps: Int, ticked: Int) -> Text {
  if ticked == 1 { return "It overlaps a trip that's waiting or accepted." }
  if overlaps == 1 {
    return "1 of the {ticked} overlaps a trip that's waiting or accepted."
  }

  "{overlaps} of the {ticked} overlap other trips that are waiting or accepted."
}

// `showing` has the trips on the table's page, by id. `overlapping` has ids from the whole queue.
pub view TickBar(
  edit ticked: Selection<TickedTrip>,
  showing: List<(Text, TickedTrip)>,
  overlapping: List<Text>,
) {
  var is_confirming = false
  var is_refused = false
  var receipts = List<Receipt>()
  var confirmations = 0
  live count = @ticked.picked.size
  live overlaps = overlapping.count(id => @ticked.picked.has(id))
  live unticked = showing.filter(((id, _)) => not @ticked.picked.has(id))

  fn ask() {
    @is_refused = @count > max_ticks
    @is_confirming = not @is_refused
  }

  fn accept(note: Notes) {
    trips = @ticked.picked.values()
    ticks = Ticks.of(trips.map(it => it.version)) else panic("`ask` counted them")

    // allow(unchecked-edit): No refresh changes what was ticked. Only the coordinator does.
    outcomes = await Server.reviews.accept_together(Seen.of(ticks), note)
    var left = List<LeftTrip>()
    for i, trip in trips {
      match outcomes[i] {
        :accepted => last_look.forget(trip.version.id)
        :left(reason) => left.push(LeftTrip { id: trip.version.id, label: trip.label, reason })
      }
    }

    @ticked.set(trips.map(it => (it.version.id, it)), false)
    @is_confirming = false
    @confirmations += 1
    @receipts.retain(earlier => not earlier.left.is_empty())
    @receipts.insert(0, Receipt { number: @confirmations, accepted: trips.size - left.size, left })
  }

  for receipt in @receipts {
    <ReceiptNotice receipt={receipt} on.dismiss={@receipts.retain(it => it != receipt)}/>
  }
  if @is_refused and @count > max_ticks {
    <p class="alert danger" role="alert">
      "None was accepted, since you can accept at most {max_ticks} trips at once. "
      "Untick {@count - max_ticks} of the {@count}."
    </p>
  }
  <div class="row tick-bar">
    <label>
      <input
        type="checkbox"
        checked={not showing.is_empty() and @unticked.is_empty()}
        disabled={showing.is_empty()}
        on.change={@ticked.set(if checked { @unticked } else { showing }, checked)}
      />
      "Tick all on this page"
    </label>
    <div class="row end">
      <span class="muted" role="status">"{@count} ticked"</span>
      <button class="ghost" disabled={@count == 0} on.click={@ticked = selection.empty()}>
        "Untick all"
      </button>
      <button class="primary" disabled={@count == 0} on.click={ask()}>"Accept ticked"</button>
    </div>
  </div>
  if @is_confirming {
    <dialog.Dialog aria-label="Accept the ticked trips" on.close={@is_confirming = false}>
      <form on.submit={await accept(form)}>
        <h2>"Accept {@count.with_noun("trip", "trips")}?"</h2>
        if @overlaps > 0 {
          <p class="alert warning" role="status">{overlap_warning(@overlaps, @count)}</p>
        }
        <div>
          <label>
            "Note to the observers"
            <textarea name="note" placeholder="Optional. It goes on each trip."></textarea>
          </label>
        </div>
        <footer>
          <button type="button" on.click={@is_confirming = false}>"Cancel"</button>
          <button class="primary">"Accept"</button>
        </footer>
      </form>
    </dialog.Dialog>
  }
}

view ReceiptNotice(receipt: Receipt, on.dismiss) {
  <div
    class="alert receipt {if receipt.left.is_empty() { "success" } else { "warning" }}"
    role="status"
    tabindex="-1"
    autofocus
  >
    <strong>"{receipt.accepted.with_noun("trip was", "trips were")} accepted."</strong>
    <button class="small" on.click={on.dismiss()}>"Dismiss"</button>
    if not receipt.left.is_empty() {
      <p>"{receipt.left.size.with_noun("was left as it is", "were left as they are")}:"</p>
      <ul>
        for trip in receipt.left { <li>"{trip.label}: {trip.reason}"</li> }
      </ul>
    }
  </div>
}
