// The roster's two tables.
import fields
import locale
import time { Date }
import extra/data_table { DataTable, column }
import ../../share/standing { Standing }
import ../../share/typed_text { isolated }
import ../../src/roster { Roster }
import ./standing_view { HealthBadge, days_until, headline, health_of }

data ObserverRow { id: Text, name: Text, at_sea_until: Date? }

ObserverRow is fields.Fields

// This has a row for each observer, and a column for each kind of gear.
pub view ObserverTable(everyone: Roster) {
  live rows = everyone.entries.map(entry => ObserverRow {
    id: entry.id,
    name: entry.name,
    at_sea_until: entry.at_sea_until,
  })

  live columns = [column("name", "Observer", cell_class: "wrap")]
    + everyone.kinds.map(kind => column(kind.id, kind.gear.name, has_data: false))
  live table = data_table.table(@rows, row => row.id, @columns, default_sort: "name")

  <DataTable table={@table} label="Observers" empty="No observers have joined yet.">
    view cell(row, field) {
      if field == "name" {
        <div class="roster-cell">
          <a class="row-link" href="/roster/{row.id}"><strong>{isolated(row.name)}</strong></a>
          if row.at_sea_until is some(landing) {
            <small class="at-sea">" At sea until {locale.date(landing)}"</small>
          }
        </div>
      } else if standing_of(everyone, row.id, field) is some(standing) {
        <div class="roster-cell">
          <HealthBadge health={health_of(standing, everyone.today)}/>
          <small class="muted">" {headline(standing)}"</small>
        </div>
      } else {
        <span class="muted">"No sea days"</span>
      }
    }
  </DataTable>
}

fn standing_of(everyone: Roster, observer_id: Str, gear_id: Str) -> Standing? {
  entry = try everyone.entries.first_where(it => it.id == observer_id)
  entry.standings[try everyone.kinds.find_where(kind => kind.id == gear_id)]
}

data LapseRow {
  observer_id: Text,
  gear_id: Text,
  name: Text,
  gear: Text,
  lapses_on: Date,
  days_left: Int,
}

LapseRow is fields.Fields

fn lapse_rows(everyone: Roster) -> List<LapseRow> {
  var rows = List<LapseRow>()
  for entry in everyone.entries {
    for position, kind in everyone.kinds {
      some(:current(lapses_on)) = entry.standings[position] else continue
      rows.push(LapseRow {
        observer_id: entry.id,
        gear_id: kind.id,
        name: entry.name,
        gear: kind.gear.name,
        lapses_on,
        days_left: days_until(lapses_on, everyone.today),
      })
    }
  }

  rows
}

// This has every current qualification, so that whoever lapses next can be sent out first.
pub view LapseTable(everyone: Roster) {
  live columns = [
    column("name", "Observer", cell_class: "wrap"),
    column("gear", "Gear", filter: true, cell_class: "wrap"),
    column("lapses_on", "Lapses"),
    column("days_left", "Days left"),
    column("standing", "Standing", cell_class: "card-top", has_data: false),
  ]
  live table = data_table.table(
    lapse_rows(everyone),
    row => "{row.observer_id}/{row.gear_id}",
    @columns,
    default_sort: "lapses_on",
  )

  <DataTable table={@table} label="Current qualifications" empty="Nobody is qualified yet.">
    view cell(row, field) {
      match field {
        "name" => <a class="row-link" href="/roster/{row.observer_id}/{row.gear_id}">
          <strong>{row.name}</strong>
        </a>
        "lapses_on" => "{locale.date(row.lapses_on)}"
        "standing" => <HealthBadge health={health_of(:current(row.lapses_on), everyone.today)}/>
        else => "{@table.cell_text(row, field)}"
      }
    }
  </DataTable>
}
