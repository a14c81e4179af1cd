// What has happened to a trip, with the latest first.
import locale
import ../../share/report { Report }
import ../../share/typed_text { isolated }
import ../../src/gear { GearKind }
import ../../src/logbook { HistoryEntry }
import ../../src/trip { Action }
import ./differences { Difference }

table verb(action: Action) -> Literal {
  :logged(_)   => "logged"
  :edited(_)   => "revised"
  :accepted(_) => "accepted"
  :rejected(_) => "rejected"
  :withdrew    => "withdrew"
}

fn report_in(entry: HistoryEntry) -> Report? {
  if entry.action is :logged(report) | :edited(report) { report } else { none }
}

// Shows the entries after revision `since`.
pub view History(entries: List<HistoryEntry>, kinds: List<GearKind>, since: Int = 0) {
  <ol class="history">
    for i, entry in reverse entries key i {
      if i < since { continue }
      <li class={verb(entry.action)}>
        <strong>"{isolated(entry.by)} {verb(entry.action)} it"</strong>
        <time class="muted">{locale.date_time(entry.at)}</time>
        if entry.action is :accepted(note) | :rejected(note) and not note.is_blank() {
          <p class="written">{note}</p>
        }
        if entry.action is :edited(report)
            and entries[..i].filter_map(report_in).last() is some(earlier) {
          <Differences changed={differences.between(earlier, report, kinds)}/>
        }
      </li>
    }
  </ol>
}

view Differences(changed: List<Difference>) {
  if changed.is_empty() { <p>"Its data didn't change."</p> }
  for part in changed {
    <p class="written">
      "{isolated(part.label)}: "
      <del>{isolated(part.was else "none")}</del>
      " → "
      <ins>{isolated(part.now else "none")}</ins>
    </p>
  }
}
