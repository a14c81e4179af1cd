// The trips that are waiting for a coordinator.
import fields
import time { Date }
import extra/data_table { column }
import extra/data_table/selection
import widgets/relative_time { RelativeTime }
import ../../share/typed_text { isolated }
import ../../src/logbook { TripSummary }
import ../../src/reviews { WaitingTrip }
import ../../src/trip { Version }
import ./layout { Heading, Shell }
import ./tick_bar { TickedTrip }
import ./ticked_trips { AcceptTogether }
import ./wording

data QueueRow {
  id: Text,
  revision: Int,
  observer: Text,
  vessel: Text,
  gear: Text,
  sailed: Date,
  dates: Text,
  days: Int,
  sent_at: Moment,
  may_decide: Bool,
  is_edited: Bool,
  has_provisional_booking: Bool,
  shared_days: Int,
}

QueueRow is fields.Fields

fn QueueRow.new(waiting: WaitingTrip) -> QueueRow {
  TripSummary { id, observer, vessel, gear, dates, sent_at, .. } = waiting.summary
  QueueRow {
    id,
    revision: waiting.revision,
    observer,
    vessel,
    gear,
    sailed: dates.sailed,
    dates: wording.date_range(dates),
    days: dates.day_count(),
    sent_at,
    may_decide: waiting.may_decide,
    is_edited: waiting.is_edited,
    has_provisional_booking: waiting.has_provisional_booking,
    shared_days: waiting.shared_days,
  }
}

fn QueueRow.as_ticked(self) -> TickedTrip {
  TickedTrip {
    version: Version { id: @id, revision: @revision },
    label: "{isolated(@observer)}, {isolated(@vessel)}, {@dates}",
  }
}

view ReviewScreen() at "/review" in Shell {
  live queue = await Server.reviews.queue()
  live columns = [
    column("observer", "Observer", filter: true, cell_class: "wrap"),
    column("vessel", "Vessel", cell_class: "wrap"),
    column("gear", "Gear", filter: true, cell_class: "wrap"),
    column("sailed", "Dates", also_shows: ["dates"]),
    column("days", "Days"),
    column("sent_at", "Sent"),
  ]
  live table = data_table.table(
    @queue.map(it => QueueRow(it)),
    row => row.id,
    @columns,
    default_sort: "sent_at",
  )

  // The table's own selection would be cleared by a search or a filter.
  var ticked = selection.empty<TickedTrip>()

  <Heading
    title="Trips to review"
    detail="Open a trip to check its data and decide it, or tick several to accept them together."
  />
  <data_table.Toolbar table={@table}/>
  <AcceptTogether
    ticked={edit @ticked}
    showing={@table.page.map(row => (row.id, row.record.as_ticked()))}
    overlapping={@queue.filter(it => it.shared_days > 0).map(it => it.summary.id)}
  />
  <data_table.Table
    table={@table}
    label="Trips to review"
    empty="All caught up. No trips are waiting."
  >
    view cell(row, field) {
      match field {
        "observer" => <ObserverCell
          row={row}
          is_ticked={@ticked.picked.has(row.id)}
          on.tick={@ticked.set([(row.id, row.as_ticked())], value)}
        />
        "sailed" => "{row.dates}"
        "sent_at" => <RelativeTime at={row.sent_at} is_past={true}/>
        else => "{@table.cell_text(row, field)}"
      }
    }
  </data_table.Table>
  <data_table.Footer table={@table}/>
}

view ObserverCell(row: QueueRow, is_ticked: Bool, on.tick: Bool) {
  <div class="tickable">
    <label>
      <input
        type="checkbox"
        aria-label="Tick {row.as_ticked().label}"
        checked={is_ticked}
        on.change={on.tick(checked)}
      />
    </label>
    <div>
      <a class="row-link" href="/review/{row.id}">{isolated(row.observer)}</a>
      if not row.may_decide {
        " " <span class="badge">"For another coordinator"</span>
      } else if row.is_edited {
        " " <span class="badge primary">"Sent again"</span>
      }
      if row.shared_days > 0 {
        <small class="remark warning">
          "Shares {wording.days(row.shared_days)} with other trips"
        </small>
      }
      if row.has_provisional_booking {
        <small class="remark warning">"{isolated(row.observer)} has a Provisional booking"</small>
      }
    </div>
  </div>
}
