// Says what an edit changed, so that a coordinator knows where to look again.
import ../../share/report { CatchLine, Report }
import ../../src/gear { GearKind }
import ./wording

// `was` or `now` is none if the edit added or removed that part.
pub data Difference { key label: Text, was: Text?, now: Text? }

pub fn between(earlier: Report, later: Report, kinds: [GearKind]) -> List<Difference> {
  (was, now) = (parts_of(earlier, kinds), parts_of(later, kinds))
  labels = was.keys() + now.keys().filter(label => not was.has(label))
  compared = labels.map(label => Difference { label, was: was.get(label), now: now.get(label) })
  compared.filter(part => part.was != part.now)
}

// All that a report says, by label. A new field won't compile until it's listed here.
fn parts_of(report: Report, kinds: [GearKind]) -> Map<Text, Text> {
  Report { vessel, port, gear_id, dates, hauls, catch_lines, notes } = report
  var parts = Map<Text, Text>()
  parts["Vessel"] = vessel
  parts["Port"] = port
  parts["Gear"] = kinds.first_where(kind => kind.id == gear_id)?.gear.name else "A new kind"
  parts["Dates"] = wording.date_range(dates)
  parts["Hauls sampled"] = "{hauls.sampled} of {hauls.total}"
  for line in catch_lines { parts["Catch of {line.species}"] = weights(line) }
  if not notes.is_blank() { parts["Notes"] = notes }
  parts
}

fn weights(line: CatchLine) -> Text {
  "{line.kept.with_commas()} kg kept, {line.discarded.with_commas()} kg discarded"
}
