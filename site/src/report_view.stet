// What an observer wrote about a trip, laid out for reading.
import fields
import extra/data_table { column }
import ../../share/report { CatchLine, Report }

pub view ReportFigures(report: Report) {
  <dl class="stats">
    <div><dt>"Days at sea"</dt><dd>"{report.dates.day_count()}"</dd></div>
    <div><dt>"Hauls sampled"</dt><dd>"{report.hauls.sampled} of {report.hauls.total}"</dd></div>
    <div><dt>"Kept"</dt><dd>"{report.kept().with_commas()} kg"</dd></div>
    <div><dt>"Discarded"</dt><dd>"{report.discarded().with_commas()} kg"</dd></div>
  </dl>
}

data CatchRow { species: Text, kept: Int, discarded: Int }

CatchRow is fields.Fields

pub view CatchTable(lines: List<CatchLine>) {
  live rows =
    lines.map(it => CatchRow { species: it.species, kept: it.kept, discarded: it.discarded })
  live columns = [
    column("species", "Species", cell_class: "wrap"),
    column("kept", "Kept, kg"),
    column("discarded", "Discarded, kg"),
  ]
  live table = data_table.table(@rows, row => row.species, @columns, is_paged: false)

  <data_table.Table table={@table} label="Catch" empty="No catch was recorded." cards={false}>
    view cell(row, field) {
      match field {
        "kept" => "{row.kept.with_commas()}"
        "discarded" => "{row.discarded.with_commas()}"
        else => "{row.species}"
      }
    }
  </data_table.Table>
}
