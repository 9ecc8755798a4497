// The table where a planner enters each brand's stand-alone cost, and sees its charge.
import editing { Draft }
import extra/data_table
import ../../src/brands { Brand }
import ../../src/day_reports { Report, Share }
import ../../src/sheets
import ./amounts { CostInput, dollars, dollars_or_dash }
import ./brand_label { BrandLabel }

const columns = [
  data_table.column("brand.name", "Brand", cell_class: "wrap"),
  data_table.column("stand_alone", "Stand-alone cost"),
  data_table.column("charge", "Charge"),
  data_table.column("saving", "Saved"),
]

pub view Shares(report: Report, edit is_unsaved: Map<Text, Bool>) {
  live table =
    data_table.table(report.shares, share => share.brand.id, columns, default_sort: "brand.name")

  <data_table.Table
    table={@table}
    label="Shares"
    class="shares"
    empty="Each brand that runs will be listed here."
  >
    view cell(share, field) {
      match field {
        "brand.name" => <BrandLabel brand={share.brand}/>
        "stand_alone" => if report.entry.stage is :closed {
          {dollars_or_dash(share.stand_alone)}
        } else {
          <StandAloneForm day_id={report.entry.id} share={share} is_unsaved={edit @is_unsaved}/>
        }
        "charge" => <strong class="charge">{dollars_or_dash(share.charge)}</strong>
        else => <span class="saving">{dollars_or_dash(share.saving)}</span>
      }
    }
  </data_table.Table>
  if @table.page_count > 1 { <data_table.Footer table={@table}/> }
}

view StandAloneForm(day_id: Text, share: Share, edit is_unsaved: Map<Text, Bool>) {
  var draft = Draft.of(share.stand_alone)
  live is_changed = @draft.value() != share.stand_alone

  task report_change {
    restart on @is_changed

    @is_unsaved[share.brand.id] = @is_changed
  }

  <form
    class="stand-alone"
    edits={edit @draft}
    key={share.brand.id}
    on.submit={await Server.sheets.set_stand_alone(day_id, share.brand.id, form)}
  >
    <div><CostInput aria-label="Stand-alone cost for {share.brand.name}" value={edit @draft}/></div>
    <button class.primary={@is_changed} aria-label="Save cost for {share.brand.name}">
      "Save"
    </button>
  </form>
}
