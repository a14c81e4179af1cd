// An observer's own bookings, as a table. It starts in the order that the server gave them.
//
// A search reads each column's field and its `also_shows`, so those name all that its cell draws.
import extra/data_table { DataTable, column }
import ../../share/booking { BookingSummary }
import ../../share/typed_text { isolated }
import ./booking_view { StageBadge, VerdictAndTraining, row_of }

pub view OwnBookingTable(bookings: List<BookingSummary>) {
  live columns = [
    column("vessel", "Vessel", cell_class: "wrap"),
    column("sailed", "Dates", also_shows: ["dates"]),
    column("gear", "Gear", cell_class: "wrap"),
    column("port", "Port", cell_class: "wrap"),
    column("stage", "Status", cell_class: "card-top"),
    column("verdict", "Verdict or reason", sortable: false, cell_class: "wrap", also_shows: [
      "verdict_label", "training_mark", "reason",
    ]),
  ]
  live table = data_table.table(bookings.map(it => row_of(it)), row => row.id, @columns)

  <DataTable table={@table} label="Bookings" empty="You haven't been booked yet.">
    view cell(row, field) {
      match field {
        "vessel" => <a class="row-link" href="/bookings/{row.id}">{row.vessel}</a>
        "sailed" => "{row.dates}"
        "stage" => <StageBadge stage={row.stage}/>
        "verdict" if row.stage is :logged | :cancelled => "{isolated(row.reason)}"
        "verdict" => <VerdictAndTraining row={row}/>
        else => "{@table.cell_text(row, field)}"
      }
    }
  </DataTable>
}
