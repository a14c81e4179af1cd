// The dialogs in which a coordinator adds a kind of gear, or edits one.
import editing { Draft }
import locale
import widgets/dialog
import ../../share/requirement { Requirement }
import ../../share/typed_text { isolated }
import ../../src/gear { Gear, GearKind }
import ../../src/roster { Impact }
import ./layout { Field }

pub view NewGearDialog(on.close) {
  var draft = Draft<Gear>.blank()

  <dialog.Dialog aria-label="Add a kind of gear" on.close={on.close()}>
    <form
      edits={edit @draft}
      key={1}
      on.submit={
        _ = await Server.gear.add(form)
        on.close()
      }
    >
      <h2>"Add a kind of gear"</h2>
      <GearFields draft={edit @draft}/>
      <SaveOrCancel on.cancel={on.close()}/>
    </form>
  </dialog.Dialog>
}

pub view EditGearDialog(kind: GearKind, on.close) {
  var draft = Draft.of(kind.gear)
  live stays_retired = kind.gear.is_retired and @draft.is_retired.value() == true

  <dialog.Dialog aria-label="Edit a kind of gear" on.close={on.close()}>
    <form
      edits={edit @draft}
      key={kind.id}
      on.submit={
        await Server.gear.update(kind.id, form)
        on.close()
      }
    >
      <h2>{kind.gear.name}</h2>
      <GearFields draft={edit @draft}/>
      if @draft.requirement.value() is some(proposed)
          and proposed != kind.gear.requirement
          and not @stays_retired {
        <ImpactPreview gear_id={kind.id} proposed={proposed}/>
      }
      <label>
        <input type="checkbox" role="switch" checked={edit @draft.is_retired}/>"Retired"
      </label>
      <small class="muted">
        "A retired kind takes no new trips, and is left off cards and the roster."
      </small>
      <SaveOrCancel on.cancel={on.close()}/>
    </form>
  </dialog.Dialog>
}

// A change applies at once, so this says whom it would affect before it's saved.
view ImpactPreview(gear_id: Text, proposed: Requirement) {
  live impact = Server.roster.impact(gear_id, proposed)

  if @impact is some(impact) {
    <p class="alert" class.warning={not impact.losing.is_empty()} role="status">
      {describe(impact)}
    </p>
  }
}

fn describe(impact: Impact) -> Text {
  losing = if impact.losing.is_empty() { "Nobody" } else { listed(impact.losing) }
  if impact.gaining.is_empty() { return "{losing} would lose this qualification today." }
  "{losing} would lose this qualification today, and {listed(impact.gaining)} would gain it."
}

fn listed(names: [Text]) -> Text { locale.list(names.map(name => isolated(name))) }

view GearFields(edit draft: Draft<Gear>) {
  <Field label="Name" value={edit @draft.name} placeholder="Bottom trawl" required/>
  <div class="fields">
    <Field
      label="Sea days required"
      inputmode="numeric"
      value={edit @draft.requirement.days}
      required
    />
    <Field
      label="Rolling period, in days"
      inputmode="numeric"
      value={edit @draft.requirement.period}
      required
    />
  </div>
}

view SaveOrCancel(on.cancel) {
  <footer>
    <button type="button" on.click={on.cancel()}>"Cancel"</button>
    <button class="primary">"Save"</button>
  </footer>
}
