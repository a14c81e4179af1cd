// What became of the ticked trips, each time that some were accepted together.
import ../../src/reviews { Outcome }
import ./tick_bar { TickedTrip }

data LeftTrip { key id: Text, label: Text, reason: Text }

// What came of one confirmation.
data Receipt { key number: Int, accepted: Int, left: List<LeftTrip> }

// The newest comes first.
pub type Receipts { showing: List<Receipt> = [], issued: Int = 0 }

pub fn Receipts.new() -> Receipts { Receipts {} }

// There's an outcome for each trip. An earlier receipt stays if it lists a trip that was left.
pub fn Receipts.add(edit self, trips: [TickedTrip], outcomes: [Outcome]) {
  var left = List<LeftTrip>()
  for i, trip in trips {
    if outcomes[i] is :left(reason) {
      left.push(LeftTrip { id: trip.version.id, label: trip.label, reason })
    }
  }

  @issued += 1
  @showing.retain(earlier => not earlier.left.is_empty())
  @showing.insert(0, Receipt { number: @issued, accepted: trips.size - left.size, left })
}

pub view ReceiptList(edit receipts: Receipts) {
  for receipt in @receipts.showing {
    <ReceiptNotice receipt={receipt} on.dismiss={@receipts.showing.retain(it => it != receipt)}/>
  }
}

view ReceiptNotice(receipt: Receipt, on.dismiss) {
  <div
    class="alert receipt {if receipt.left.is_empty() { "success" } else { "warning" }}"
    role="status"
    tabindex="-1"
    autofocus
  >
    <strong>"{receipt.accepted.with_noun("trip was", "trips were")} accepted."</strong>
    <button class="small" on.click={on.dismiss()}>"Dismiss"</button>
    if not receipt.left.is_empty() {
      <p>"{receipt.left.size.with_noun("was left as it is", "were left as they are")}:"</p>
      <ul>
        for trip in receipt.left { <li>"{trip.label}: {trip.reason}"</li> }
      </ul>
    }
  </div>
}
