// The trips that are waiting for a coordinator.
import fields
import time { Date }
import extra/data_table { DataTable, column }
import widgets/relative_time { RelativeTime }
import ../../share/typed_text { isolated }
import ../../src/logbook { TripSummary }
import ../../src/reviews { WaitingTrip }
import ./layout { Heading, Shell }
import ./wording

data QueueRow {
  id: Text,
  observer: Text,
  vessel: Text,
  gear: Text,
  sailed: Date,
  dates: Text,
  days: Int,
  sent_at: Moment,
  may_decide: Bool,
  is_edited: Bool,
  has_provisional_booking: Bool,
}

QueueRow is fields.Fields

fn QueueRow.new(waiting: WaitingTrip) -> QueueRow {
  TripSummary { id, observer, vessel, gear, dates, sent_at, .. } = waiting.summary
  QueueRow {
    id,
    observer,
    vessel,
    gear,
    sailed: dates.sailed,
    dates: wording.date_range(dates),
    days: dates.day_count(),
    sent_at,
    may_decide: waiting.may_decide,
    is_edited: waiting.is_edited,
    has_provisional_booking: waiting.has_provisional_booking,
  }
}

view ReviewScreen() at "/review" in Shell {
  live queue = await Server.reviews.queue()
  live columns = [
    column("observer", "Observer", filter: true, cell_class: "wrap"),
    column("vessel", "Vessel", cell_class: "wrap"),
    column("gear", "Gear", filter: true, cell_class: "wrap"),
    column("sailed", "Dates", also_shows: ["dates"]),
    column("days", "Days"),
    column("sent_at", "Sent"),
  ]
  live table = data_table.table(
    @queue.map(it => QueueRow(it)),
    row => row.id,
    @columns,
    default_sort: "sent_at",
  )

  <Heading
    title="Trips to review"
    detail="Open a trip to check its data, and then accept or reject it."
  />
  <DataTable table={@table} label="Trips to review" empty="All caught up. No trips are waiting.">
    view cell(row, field) {
      match field {
        "observer" => <ObserverCell row={row}/>
        "sailed" => "{row.dates}"
        "sent_at" => <RelativeTime at={row.sent_at} is_past={true}/>
        else => "{@table.cell_text(row, field)}"
      }
    }
  </DataTable>
}

view ObserverCell(row: QueueRow) {
  <a class="row-link" href="/review/{row.id}">{isolated(row.observer)}</a>
  if not row.may_decide {
    " " <span class="badge">"For another coordinator"</span>
  } else if row.is_edited {
    " " <span class="badge primary">"Sent again"</span>
  }
  if row.has_provisional_booking {
    <small class="remark warning">"{isolated(row.observer)} has a Provisional booking"</small>
  }
}
