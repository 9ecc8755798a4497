// A month's charges, under totals that follow the table's search and filters.
import browser
import icons { Icon }
import locale
import extra/data_table { Column, FilterOption }
import ../../share/day { Status }
import ../../src/charges { Charge }
import ./amounts { dollars }
import ./badges { StatusBadge }
import ./charges_file { as_csv }

fn columns(shows_brand: Bool) -> List<Column> {
  statuses = Status.all.map(status => FilterOption { value: status.name, label: status.label })
  all_columns = [
    data_table.column("date", "Date"),
    data_table.column("brand_name", "Brand", filter: true),
    data_table.column("line", "Line", also_shows: ["mark"]),
    data_table.column("recipes", "Recipes", cell_class: "wrap"),
    data_table.column("status", "Status", options: statuses),
    data_table.column("stand_alone", "If run alone"),
    data_table.column("saving", "Saved"),
    data_table.column("charge", "Charge"),
  ]

  all_columns.filter(column => shows_brand or column.field != "brand_name")
}

pub view ChargesTable(rows: List<Charge>, shows_brand: Bool, file_name: Text) {
  live table = data_table.table(
    rows,
    row => "{row.brand_id}/{row.day_id}",
    columns(shows_brand),
    default_sort: "-date",
  )

  <Totals rows={@table.matching_rows()}/>
  <data_table.DataTable
    table={@table}
    label="The month's charges"
    empty="There are no charges in this month."
  >
    view buttons() {
      <button
        class="ghost"
        disabled={rows.is_empty()}
        on.click={Files.download(File([as_csv(@table.matching_rows())], file_name))}
      >
        <Icon name={icons.download}/>"Download CSV"
      </button>
    }
    view cell(row, field) {
      match field {
        "date" => <a class="row-link" href="/charges/{row.brand_id}/{row.day_id}">
          {locale.date(row.date)}
        </a>
        "line" => {
          "{row.line}"
          if row.mark is some(mark) { <span class="badge mark">{mark}</span> }
        }
        "status" => <StatusBadge status={row.status}/>
        "stand_alone" => "{dollars(row.stand_alone)}"
        "saving" => <span class="saving">{dollars(row.saving)}</span>
        "charge" => <strong class="charge">{dollars(row.charge)}</strong>
        else => "{@table.cell_text(row, field)}"
      }
    }
  </data_table.DataTable>
}

view Totals(rows: List<Charge>) {
  live open_rows = rows.filter(row => row.status is not :closed)
  live open_amount = @open_rows.sum(row => row.charge)
  live saving = rows.sum(row => row.saving)

  <dl class="stats">
    <div>
      <dt>"Charged"</dt>
      <dd>{dollars(rows.sum(row => row.charge))}</dd>
      if @open_amount != 0 {
        <dd>"{dollars(@open_amount)} isn't final yet"</dd>
      } else if @open_rows.any(row => row.mark is not none) {
        <dd>"This isn't final yet"</dd>
      }
    </div>
    <div>
      <dt>"Saved by sharing"</dt><dd class.success={@saving >= 0}>{dollars(@saving)}</dd>
    </div>
    <div><dt>"Cost if run alone"</dt><dd>{dollars(rows.sum(row => row.stand_alone))}</dd></div>
  </dl>
}
