// The board's two tables.
import extra/data_table { DataTable, FilterOption, Query, column }
import ../../share/booking { Stage }
import ../../share/typed_text { isolated }
import ../../src/board { BoardEntry, Concern, Search }
import ./booking_table { BookingRow }
import ./booking_view { StageBadge, VerdictBadge, look_of }

table in_words(concern: Concern) -> Str {
  :not_qualified     => "Not qualified, and not training"
  :observer_disabled => "The observer is disabled"
  :gear_retired      => "The gear is retired"
}

fn warning_of(concern: Concern) -> Text { " Needs attention: {in_words(concern)}." }

fn row_for(entry: BoardEntry) -> BookingRow {
  var row = BookingRow(entry.summary)
  for concern in entry.concerns { row.remarks.add(warning_of(concern)) }
  row
}

fn options_for(stages: [Stage]) -> List<FilterOption> {
  stages.map(stage => FilterOption { value: stage.name, label: look_of(stage).0 })
}

// This starts in the order that the server gave.
pub view OpenTable(entries: List<BoardEntry>) {
  live concerns = Map.of(entries, entry => (entry.summary.id, entry.concerns))
  live columns = [
    column("observer", "Observer", cell_class: "wrap"),
    column("vessel", "Vessel", cell_class: "wrap", also_shows: ["from_port"]),
    column("gear", "Gear", filter: true, cell_class: "wrap"),
    column("sailed", "Dates", cell_class: "wrap", also_shows: ["dates"]),
    column(
      "stage",
      "Status",
      options: options_for([:booked, :at_sea, :overdue]),
      cell_class: "card-top",
    ),
    column("verdict", "Verdict", sortable: false, cell_class: "wrap", also_shows: ["remarks"]),
  ]
  live table = data_table.table(entries.map(it => row_for(it)), row => row.id, @columns)

  <DataTable table={@table} label="Open bookings" empty="No bookings are open.">
    view cell(row, field) {
      if field == "verdict" {
        <div class="roster-cell">
          <div><VerdictBadge verdict={row.verdict} is_training={row.is_training}/></div>
          for concern in @concerns.get(row.id) else [] {
            <small class="danger concern">{warning_of(concern)}</small>
          }
        </div>
      } else {
        <BookingCell row={row} field={field}/>
      }
    }
  </DataTable>
}

fn search_for(query: Query) -> Search {
  Search {
    words: query.search_words(),
    stages: query.filter_values("stage").filter_map(name => Stage.from_name(name)),
    is_oldest_first: not query.order("-sailed").is_descending,
    offset: query.offset(),
    limit: query.limit(),
  }
}

pub view ClosedTable() {
  var query = Query {}
  live found = Server.board.closed(search_for(@query))
  live columns = [
    column("observer", "Observer", sortable: false, cell_class: "wrap"),
    column("vessel", "Vessel", sortable: false, cell_class: "wrap"),
    column("gear", "Gear", sortable: false, cell_class: "wrap"),
    column("sailed", "Dates", cell_class: "wrap"),
    column(
      "stage",
      "Status",
      sortable: false,
      options: options_for([:logged, :cancelled]),
      cell_class: "card-top",
    ),
    column("reason", "Reason", sortable: false, cell_class: "wrap"),
  ]
  live table = data_table.table(
    @found.map(page => page.rows.map(it => BookingRow(it))),
    row => row.id,
    @columns,
    @query,
    default_sort: "-sailed",
    server_total: @found?.total else 0,
    on.query: @query = value,
  )

  <DataTable
    table={@table}
    label="Closed bookings"
    empty="No booking has been logged or cancelled."
  >
    view cell(row, field) { <BookingCell row={row} field={field}/> }
  </DataTable>
}

view BookingCell(row: BookingRow, field: Str) {
  match field {
    "observer" => <a class="row-link" href="/board/{row.id}"><strong>{row.observer}</strong></a>
    "vessel" => <div class="roster-cell">
      <span>{isolated(row.vessel)}</span>
      <small class="muted">" {row.from_port}"</small>
    </div>
    "gear" => "{row.gear}"
    "sailed" => "{row.dates}"
    "stage" => <StageBadge stage={row.stage}/>
    else => "{row.reason}"
  }
}
