// The days that were closed in one month, with what the factory paid itself.
import locale
import extra/data_table
import ../../src/day_reports { ClosedDay }
import ./amounts { dollars }

const columns = [
  data_table.column("date", "Date"),
  data_table.column("line", "Line"),
  data_table.column("cleaning", "Cleaning done"),
  data_table.column("charged", "Charged to brands"),
  data_table.column("factorys_own", "Factory's own"),
]

pub view ClosedDays(rows: List<ClosedDay>) {
  live table = data_table.table(rows, row => row.id, columns, default_sort: "-date")

  if rows.is_empty() {
    <p class="empty">"No day in this month has been closed."</p>
  } else {
    <dl class="stats">
      <div><dt>"Cleaning done"</dt><dd>{dollars(rows.sum(row => row.cleaning))}</dd></div>
      <div><dt>"Charged to brands"</dt><dd>{dollars(rows.sum(row => row.charged))}</dd></div>
      <div><dt>"Factory's own"</dt><dd>{dollars(rows.sum(row => row.factorys_own))}</dd></div>
    </dl>
    <data_table.Table table={@table} label="Closed days">
      view cell(row, field) {
        match field {
          "date" => <a class="row-link" href="/days/{row.id}">{locale.date(row.date)}</a>
          "line" => {
            "{row.line}"
            if row.is_amended { <span class="badge mark">"Amended"</span> }
          }
          "cleaning" => "{dollars(row.cleaning)}"
          "charged" => "{dollars(row.charged)}"
          else => "{dollars(row.factorys_own)}"
        }
      }
    </data_table.Table>
    if @table.page_count > 1 { <data_table.Footer table={@table}/> }
  }
}
