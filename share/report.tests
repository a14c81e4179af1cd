pub fn day(text: Str) -> Date { Date.parse(text) else panic("that isn't a date") }

pub fn between(sailed: Str, landed: Str) -> Dates {
  Dates { sailed: day(sailed), landed: day(landed) }
}

pub fn sample_report(
  gear_id: Str,
  sailed: Str = "2027-02-01",
  landed: Str = "2027-02-05",
  vessel: Str = "Kestrel",
) -> Report {
  Report {
    vessel,
    port: "Kodiak",
    gear_id,
    dates: between(sailed, landed),
    hauls: Hauls { total: 12, sampled: 9 },
    catch_lines: [CatchLine { id: 1, species: "Pollock", kept: 900, discarded: 100 }],
  }
}

expect between("2027-02-01", "2027-02-01").day_count() == 1
expect between("2024-02-28", "2024-03-01").day_count() == 3

test "a report's limits are those in NOTES.md" {
  expect between("2024-01-01", "2024-12-31").day_count() == 366
  expect TripDate.of(day("2000-01-01")) is not none and TripDate.of(day("1999-12-31")) is none

  var lines = List.filled_by(60, id => CatchLine { id, species: "Species {id}", kept: 1 })
  expect CatchLines.of(lines) is not none
  lines.push(CatchLine { id: 60, species: "Cod", kept: 1 })
  expect CatchLines.of(lines) is none
}
