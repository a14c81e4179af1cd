// An observer's trips, as a table to search, filter and sort.
import fields
import time { Date }
import extra/data_table { DataTable, FilterOption, column }
import ../../src/logbook { TripSummary }
import ../../src/trip { Status }
import ./wording

table look_of(status: Status) -> (Str, Literal) {
  :waiting   => ("Waiting", "warning")
  :accepted  => ("Accepted", "success")
  :rejected  => ("Rejected", "danger")
  :withdrawn => ("Withdrawn", "muted")
}

pub view StatusBadge(status: Status) {
  (label, tone) = look_of(status)

  <span class="badge {tone}">{label}</span>
}

data TripRow {
  id: Text,
  sailed: Date,
  dates: Text,
  vessel: Text,
  port: Text,
  gear: Text,
  days: Int,
  status: Status,
}

TripRow is fields.Fields

fn TripRow.new(summary: TripSummary) -> TripRow {
  TripSummary { id, vessel, port, gear, dates, status, .. } = summary
  TripRow {
    id,
    sailed: dates.sailed,
    dates: wording.date_range(dates),
    vessel,
    port,
    gear,
    days: dates.day_count(),
    status,
  }
}

pub view TripTable(trips: List<TripSummary>, empty: Str) {
  live statuses = Status.all.map(it => FilterOption { value: it.name, label: look_of(it).0 })
  live columns = [
    column("vessel", "Vessel", cell_class: "wrap"),
    column("sailed", "Dates", also_shows: ["dates"]),
    column("gear", "Gear", filter: true, cell_class: "wrap"),
    column("port", "Port", cell_class: "wrap"),
    column("days", "Days"),
    column("status", "Status", options: @statuses, cell_class: "card-top"),
  ]
  live table =
    data_table.table(trips.map(it => TripRow(it)), row => row.id, @columns, default_sort: "-sailed")

  <DataTable table={@table} label="Trips" empty={empty}>
    view cell(row, field) {
      match field {
        "vessel" => <a class="row-link" href="/trips/{row.id}">{row.vessel}</a>
        "sailed" => "{row.dates}"
        "status" => <StatusBadge status={row.status}/>
        else => "{@table.cell_text(row, field)}"
      }
    }
  </DataTable>
}
