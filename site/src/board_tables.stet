// The board's two tables. A search has to find all that a cell draws. For open bookings it reads
// each column's field and its `also_shows`, and for closed ones `BookingRow.closed_text`.
import extra/data_table { DataTable, FilterOption, Query, column }
import ../../share/booking { Stage }
import ../../share/booking_row { BookingRow }
import ../../share/typed_text { isolated }
import ../../src/board { BoardEntry, Concern, Search }
import ./booking_view { StageBadge, VerdictAndTraining, row_of }

table in_words(concern: Concern) -> Str {
  :not_qualified     => "Not qualified, and not training"
  :observer_disabled => "The observer is disabled"
  :gear_retired      => "The gear is retired"
}

fn row_with_warnings(entry: BoardEntry) -> BookingRow {
  warnings = entry.concerns.map(concern => "Needs attention: {in_words(concern)}.")
  BookingRow { ..row_of(entry.summary), warnings }
}

fn options_for(stages: [Stage]) -> List<FilterOption> {
  stages.map(stage => FilterOption { value: stage.name, label: stage.label() })
}

// This starts in the order that the server gave.
pub view OpenTable(entries: List<BoardEntry>) {
  live columns = [
    column("observer", "Observer", cell_class: "wrap"),
    column("vessel", "Vessel", cell_class: "wrap", also_shows: ["from_port"]),
    column("gear", "Gear", filter: true, cell_class: "wrap"),
    column("sailed", "Dates", cell_class: "wrap", also_shows: ["dates"]),
    column(
      "stage",
      "Status",
      options: options_for([:booked, :at_sea, :overdue]),
      cell_class: "card-top",
    ),
    column("verdict", "Verdict", sortable: false, cell_class: "wrap", also_shows: [
      "verdict_label", "training_mark", "warnings",
    ]),
  ]
  live table = data_table.table(entries.map(it => row_with_warnings(it)), row => row.id, @columns)

  <DataTable table={@table} label="Open bookings" empty="No bookings are open.">
    view cell(row, field) { <BookingCell row={row} field={field}/> }
  </DataTable>
}

fn search_for(query: Query) -> Search {
  Search {
    words: query.search_words(),
    stages: query.filter_values("stage").filter_map(name => Stage.from_name(name)),
    is_oldest_first: not query.order("-sailed").is_descending,
    offset: query.offset(),
    limit: query.limit(),
  }
}

pub view ClosedTable() {
  var query = Query {}
  live found = Server.board.closed(search_for(@query))
  live columns = [
    column("observer", "Observer", sortable: false, cell_class: "wrap"),
    column("vessel", "Vessel", sortable: false, cell_class: "wrap"),
    column("gear", "Gear", sortable: false, cell_class: "wrap"),
    column("sailed", "Dates", cell_class: "wrap"),
    column(
      "stage",
      "Status",
      sortable: false,
      options: options_for([:logged, :cancelled]),
      cell_class: "card-top",
    ),
    column("reason", "Reason", sortable: false, cell_class: "wrap"),
  ]
  live table = data_table.table(
    @found.map(page => page.rows.map(it => row_of(it))),
    row => row.id,
    @columns,
    @query,
    default_sort: "-sailed",
    server_total: @found?.total else 0,
    on.query: @query = value,
  )

  <DataTable
    table={@table}
    label="Closed bookings"
    empty="No booking has been logged or cancelled."
  >
    view cell(row, field) { <BookingCell row={row} field={field}/> }
  </DataTable>
}

view BookingCell(row: BookingRow, field: Str) {
  match field {
    "observer" => <a class="row-link" href="/board/{row.id}"><strong>{row.observer}</strong></a>
    "vessel" => <div class="roster-cell">
      <span>{isolated(row.vessel)}</span>
      <small class="muted">" {row.from_port}"</small>
    </div>
    "gear" => "{row.gear}"
    "sailed" => "{row.dates}"
    "stage" => <StageBadge stage={row.stage}/>
    "verdict" => <div class="roster-cell">
      <div><VerdictAndTraining row={row}/></div>
      for warning in row.warnings { <small class="danger concern">" {warning}"</small> }
    </div>
    "reason" => "{row.reason}"
    else => "{panic("the board has no such column")}"
  }
}
