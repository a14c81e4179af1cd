// Bookings, as a table. It starts in the order that the server gave them.
import fields
import time { Date }
import extra/data_table { DataTable, column }
import ../../share/booking { BookingSummary, Stage, Verdict }
import ../../share/typed_text { isolated }
import ./booking_view { StageBadge, VerdictBadge, verdict_words }
import ./wording

pub data BookingRow {
  id: Text,
  observer: Text,
  vessel: Text,
  port: Text,
  from_port: Text,
  gear: Text,
  sailed: Date,
  dates: Text,
  stage: Stage,
  verdict: Verdict?,
  is_training: Bool,
  reason: Text,   // why it was cancelled
  remarks: Text,  // all that an open booking's verdict cell says
}

pub BookingRow is fields.Fields

pub fn BookingRow.new(summary: BookingSummary) -> BookingRow {
  BookingSummary { id, observer, gear, plan, status, stage, verdict, .. } = summary
  BookingRow {
    id,
    observer,
    vessel: plan.vessel,
    port: plan.port,
    from_port: "from {isolated(plan.port)}",
    gear,
    sailed: plan.dates.sailed,
    dates: wording.date_range(plan.dates),
    stage,
    verdict,
    is_training: plan.is_training,
    reason: if status is :cancelled(reason) { reason } else { "" },
    remarks: if status is :open { verdict_words(verdict, plan.is_training) } else { "" },
  }
}

pub view OwnBookingTable(bookings: List<BookingSummary>) {
  live columns = [
    column("vessel", "Vessel", cell_class: "wrap"),
    column("sailed", "Dates", also_shows: ["dates"]),
    column("gear", "Gear", cell_class: "wrap"),
    column("port", "Port", cell_class: "wrap"),
    column("stage", "Status", cell_class: "card-top"),
    column("verdict", "Verdict or reason", sortable: false, cell_class: "wrap", also_shows: [
      "remarks", "reason",
    ]),
  ]
  live table = data_table.table(bookings.map(it => BookingRow(it)), row => row.id, @columns)

  <DataTable table={@table} label="Bookings" empty="You haven't been booked yet.">
    view cell(row, field) {
      match field {
        "vessel" => <a class="row-link" href="/bookings/{row.id}">{row.vessel}</a>
        "sailed" => "{row.dates}"
        "stage" => <StageBadge stage={row.stage}/>
        "verdict" if row.stage is :logged | :cancelled => "{isolated(row.reason)}"
        "verdict" => <VerdictBadge verdict={row.verdict} is_training={row.is_training}/>
        else => "{@table.cell_text(row, field)}"
      }
    }
  </DataTable>
}
