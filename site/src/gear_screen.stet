// What each kind of gear requires. Coordinators add and edit the kinds here.
import fields
import icons { Icon }
import locale
import extra/data_table { column }
import ../../share/typed_text { isolated }
import ../../src/account
import ../../src/gear { Gear, GearKind, GearRecord }
import ../../src/program_time
import ./gear_dialogs { EditGearDialog, NewGearDialog }
import ./layout { Heading, Shell }
import ./time_zone_section { TimeZoneSection }

view GearScreen() at "/gear" in Shell {
  live me = await Server.account.me()
  live kinds = await Server.gear.list()
  live records = await Server.gear.records()
  live current_time = await Server.program_time.current()
  var is_adding = false
  var editing_id: Text? = none

  <Heading title="Gear" detail="The recent sea days that keep an observer qualified for each kind.">
    if @me.is_coordinator {
      <button class="primary" on.click={@is_adding = true}>
        <Icon name={icons.plus}/>"Add gear"
      </button>
    }
  </Heading>
  <GearTable kinds={@kinds} may_edit={@me.is_coordinator} on.choose={@editing_id = value}/>
  if not @records.is_empty() { <Records records={@records}/> }
  <TimeZoneSection current={@current_time} may_edit={@me.is_coordinator}/>
  if @is_adding { <NewGearDialog on.close={@is_adding = false}/> }
  if @kinds.first_where(it => it.id == @editing_id) is some(kind) {
    <EditGearDialog kind={kind} on.close={@editing_id = none}/>
  }
}

view Records(records: List<GearRecord>) {
  <h2>"Record of requirements"</h2>
  <div class="records">
    for record in records {
      <div class="card stack">
        <h3>{record.name}</h3>
        <ol class="history">
          for i, entry in record.entries key i {
            <li>
              <strong>{entry.requirement.describe()}</strong>
              <span class="muted">
                match entry.set_by {
                  some(author) => "Set by {isolated(author.name)} on {locale.date(author.on)}"
                  none => "Set before this record began"
                }
              </span>
            </li>
          }
        </ol>
      </div>
    }
  </div>
}

data GearRow { id: Text, name: Text, days: Int, period: Int, is_retired: Bool }

GearRow is fields.Fields

fn GearRow.new(kind: GearKind) -> GearRow {
  Gear { name, requirement, is_retired } = kind.gear
  GearRow { id: kind.id, name, days: requirement.days, period: requirement.period, is_retired }
}

fn gear_columns(may_edit: Bool) -> List<data_table.Column> {
  var columns: List<data_table.Column> = [
    column("name", "Gear", cell_class: "wrap"),
    column("days", "Sea days"),
    column("period", "Within the last"),
    column("is_retired", "Status"),
  ]
  if may_edit {
    columns.push(data_table.actions_column("Actions", width: 80))
  }

  columns
}

view GearTable(kinds: List<GearKind>, may_edit: Bool, on.choose: Text) {
  live columns = gear_columns(may_edit)
  live table =
    data_table.table(kinds.map(kind => GearRow(kind)), row => row.id, @columns, is_paged: false)

  <data_table.Table
    table={@table}
    label="Kinds of gear"
    empty="No kinds of gear have been set up yet."
  >
    view cell(row, field) {
      match field {
        "name" => <strong>{row.name}</strong>
        "period" => "{row.period.with_noun("day", "days")}"
        "is_retired" if row.is_retired => <span class="badge">"Retired"</span>
        "is_retired" => <span class="badge success">"In use"</span>
        "actions" => <button
          class="small"
          aria-label="Edit {row.name}"
          on.click={on.choose(row.id)}
        >
          "Edit"
        </button>
        else => "{@table.cell_text(row, field)}"
      }
    }
  </data_table.Table>
}
