// The fields of a trip's report, which the forms for logging and for editing share.
import editing { Draft }
import icons { Icon }
import text_search
import widgets/combobox { Combobox }
import ../../share/report { CatchLines, Name, Report, max_species }
import ../../src/gear { GearKind }
import ../../src/logbook
import ./layout { Field }
import ./wording

pub view ReportFields(edit draft: Draft<Report>, kinds: List<GearKind>) {
  live used = Server.logbook.names_used()

  <div class="card stack">
    <h2>"The trip"</h2>
    <div class="fields">
      <div>
        <label>
          "Vessel" <NameField value={edit @draft.vessel} used={@used?.vessels else []}/>
        </label>
      </div>
      <div>
        <label>"Port" <NameField value={edit @draft.port} used={@used?.ports else []}/></label>
      </div>
      <div>
        <label>
          "Kind of gear"
          <select value={edit @draft.gear_id} required>
            <option value="">"Choose…"</option>
            for kind in kinds { <option value={kind.id}>{kind.gear.name}</option> }
          </select>
        </label>
      </div>
    </div>
    <div class="fields">
      <Field label="Sailed" type="date" value={edit @draft.dates.sailed} required/>
      <Field label="Landed" type="date" value={edit @draft.dates.landed} required/>
      <Field label="Hauls" inputmode="numeric" value={edit @draft.hauls.total} required/>
      <Field label="Hauls sampled" inputmode="numeric" value={edit @draft.hauls.sampled} required/>
    </div>
    <p class="muted">
      "The days of sailing and of landing both count. "
      if @draft.dates.value() is some(dates) {
        <output>"That makes {wording.days(dates.day_count())} at sea."</output>
      }
    </p>
  </div>
  <div class="card stack">
    <h2>"Catch"</h2>
    for line in @draft.catch_lines {
      <CatchFields
        lines={edit @draft.catch_lines}
        id={line.id.value()}
        used={@used?.species else []}
      />
    }
    <div>
      <button
        type="button"
        disabled={@draft.catch_lines.size >= max_species}
        on.click={@draft.catch_lines.add().id.set(Random.below(1 << 50))}
      >
        <Icon name={icons.plus}/>"Add a species"
      </button>
    </div>
    <div>
      <label>
        "Notes"
        <textarea
          value={edit @draft.notes}
          placeholder="Weather, protected species, or anything else that the coordinator should know"
        ></textarea>
      </label>
    </div>
  </div>
}

view CatchFields(edit lines: Draft<CatchLines>, id: Int?, used: List<Text>) {
  i = @lines.find_where(line => line.id.value() == id) else return
  number = i + 1

  <div class="catch-line">
    <div>
      <label>
        "Species"
        <NameField aria-label="Species {number}" value={edit @lines[i].species} used={used}/>
      </label>
    </div>
    <Field
      label="Kept, kg"
      aria-label="Kept, kg, of species {number}"
      inputmode="numeric"
      value={edit @lines[i].kept}
      required
    />
    <Field
      label="Discarded, kg"
      aria-label="Discarded, kg, of species {number}"
      inputmode="numeric"
      value={edit @lines[i].discarded}
      required
    />
    <button
      type="button"
      class="ghost icon"
      aria-label="Remove species {number}"
      on.click={@lines.retain(line => line.id.value() != id)}
    >
      <Icon name={icons.x}/>
    </button>
  </div>
}

// Takes any name, and suggests those that the observer has used before.
view NameField(edit value: Draft<Name>, used: List<Text>, ...Combobox) {
  live typed = @value.text()

  <Combobox
    text={@typed}
    options={used.filter(name => name != @typed and text_search.contains(name, @typed))}
    no_options=""
    form-part={edit @value}
    on.input={editing.enter(edit @value, value)}
    on.pick={editing.enter(edit @value, value)}
    ...
  >
    view row(name) { "{name}" }
  </Combobox>
}
