pub fn day(text: Str) -> Date { Date.parse(text) else panic("that isn't a date") }

pub fn between(sailed: Str, landed: Str) -> Dates {
  Dates { sailed: day(sailed), landed: day(landed) }
}

pub fn sample_report(
  gear_id: Str,
  sailed: Str = "2027-02-01",
  landed: Str = "2027-02-05",
  vessel: Str = "Kestrel",
) -> Report {
  Report {
    vessel,
    port: "Kodiak",
    gear_id,
    dates: between(sailed, landed),
    hauls: Hauls { total: 12, sampled: 9 },
    catch_lines: [CatchLine { id: 1, species: "Pollock", kept: 900, discarded: 100 }],
  }
}

expect between("2027-02-01", "2027-02-01").day_count() == 1
expect between("2024-02-28", "2024-03-01").day_count() == 3
