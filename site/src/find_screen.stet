// Who could go on a boat, given its gear and dates. A coordinator books from here.
import fields
import locale
import time { Date }
import extra/data_table { DataTable, column }
import ../../share/report { Dates, max_trip_days }
import ../../share/sailing { max_days_ahead, may_sail_on }
import ../../share/typed_text { isolated }
import ../../src/candidates { Availability, Candidate, Landing }
import ../../src/gear { GearKind }
import ../../src/program_time
import ./booking_dialogs { NewBookingDialog }
import ./booking_view { VerdictBadge }
import ./gear_choices
import ./layout { Field, Heading, Shell }
import ./standing_view { days_until }
import ./wording

view FindScreen(
  edit gear_id: Text = "",
  edit sails: Date? = none,
  edit lands: Date? = none,
) at "/board/find" in Shell {
  live kinds = await Server.gear.list()
  live current_time = await Server.program_time.current()
  live in_use = gear_choices.offered(@kinds)

  <Heading
    title="Find someone"
    detail="Lapses and shortfalls here count waiting trips and open bookings."
  />
  <div class="fields search">
    <div>
      <label>
        "Gear"
        <select value={edit @gear_id}>
          <option value="">"Choose…"</option>
          for kind in @in_use { <option value={kind.id}>{kind.gear.name}</option> }
        </select>
      </label>
    </div>
    <Field label="Sailing on" type="date" value={edit @sails}/>
    <Field label="Landing on" type="date" value={edit @lands}/>
  </div>
  if @in_use.any(kind => kind.id == @gear_id)
      and @sails is some(sailed)
      and @lands is some(landed) {
    if not may_sail_on(sailed, @current_time.today) {
      <p class="alert warning" role="status">
        "A booking sails from today to {max_days_ahead} days ahead."
      </p>
    } else if not (0 <= days_until(landed, sailed) < max_trip_days) {
      <p class="alert warning" role="status">
        "A trip can't land before it sails, or last over {max_trip_days} days."
      </p>
    } else {
      <Candidates gear_id={@gear_id} dates={Dates { sailed, landed }} kinds={@in_use}/>
    }
  } else {
    <p class="empty">"Choose the gear and the dates, to see who could go."</p>
  }
}

data CandidateRow { id: Text, name: Text }

CandidateRow is fields.Fields

// This keeps the order that the server gave.
view Candidates(gear_id: Text, dates: Dates, kinds: List<GearKind>) {
  live found = Server.candidates.list(gear_id, dates)
  var chosen: CandidateRow? = none
  live columns = [
    column("name", "Observer", sortable: false, cell_class: "wrap"),
    column("verdict", "Verdict", cell_class: "card-top", has_data: false),
    column("without", "Without this trip", cell_class: "wrap", has_data: false),
    column("with", "With it", cell_class: "wrap", has_data: false),
    data_table.actions_column("Actions", width: 88),
  ]
  live table = data_table.table(
    @found.map(all => all.map(it => CandidateRow { id: it.id, name: it.name })),
    row => row.id,
    @columns,
  )

  <DataTable table={@table} label="Who could go" empty="Nobody is on the roster yet.">
    view cell(row, field) {
      if field == "name" {
        <a href="/roster/{row.id}/{gear_id}"><strong>{row.name}</strong></a>
      } else if @found?.first_where(it => it.id == row.id) is some(candidate) {
        <CandidateCell candidate={candidate} field={field} on.book={@chosen = row}/>
      }
    }
  </DataTable>
  if @chosen is some(row) {
    <NewBookingDialog
      observer_id={row.id}
      name={row.name}
      gear_id={gear_id}
      dates={dates}
      kinds={kinds}
      on.close={@chosen = none}
    />
  }
}

view CandidateCell(candidate: Candidate, field: Str, on.book) {
  match candidate.availability {
    :clashes_with(other) => if field == "verdict" {
      <span class="badge">"Clash"</span>
      <small class="remark">
        "Booked on {isolated(other.vessel)}, {wording.date_range(other.dates)}"
      </small>
    }
    :free(prospect) => match field {
      "verdict" => <VerdictBadge verdict={prospect.verdict}/>
      "without" => match prospect.lapses_without {
        some(day) => "Lapses {locale.date(day)}"
        none => <span class="muted">"Not current on sailing"</span>
      }
      "with" => "{in_words(prospect.with_trip)}"
      else => <button
        class="small"
        aria-label="Book {isolated(candidate.name)}"
        on.click={on.book()}
      >
        "Book"
      </button>
    }
  }
}

fn in_words(landing: Landing) -> Text {
  match landing {
    :lapses_on(day) => "Lapses {locale.date(day)}"
    :short(days) => "{wording.sea_days(days)} short on landing"
  }
}
