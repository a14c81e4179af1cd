// Shows the program's time zone, and lets a coordinator change it.
import editing { Draft }
import locale
import text_search
import widgets/combobox { Option }
import ../../src/program_time { ProgramTime }

const max_suggestions = 30

pub view TimeZoneSection(current: ProgramTime, may_edit: Bool) {
  <div class="card stack time-zone">
    <h2>"When a day ends"</h2>
    <p class="muted">
      "Qualifications lapse at midnight in the program's time zone. "
      "Today is {locale.date(current.today, :long)} in {option_for(current.zone).label}."
    </p>
    if may_edit { <TimeZoneForm zone={current.zone}/> }
  </div>
}

view TimeZoneForm(zone: Text) {
  var draft = Draft<Text?>.of(zone)
  var search = ""
  live names = Server.program_time.zone_names()

  <form
    class="row inline-form"
    edits={edit @draft}
    key={1}
    on.submit={await Server.program_time.set_zone(form)}
  >
    <div>
      <combobox.SelectField
        aria-label="Time zone"
        value={edit @draft}
        saved={option_for(zone)}
        options={@names.map(all => matching(all, @search))}
        on.search={@search = value}
      />
    </div>
    <button>"Set time zone"</button>
  </form>
}

fn option_for(zone: Str) -> Option { Option { value: zone, label: zone.replace("_", " ") } }

fn matching(zones: [Text], search: Str) -> List<Option> {
  var options = zones.map(zone => option_for(zone))
  options.retain(option => text_search.contains(option.label, search))
  options.truncate(max_suggestions)
  options
}
