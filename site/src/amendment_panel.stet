// What a day's screen adds for amendments.
import editing { Draft }
import icons { Icon }
import router
import extra/data_table
import ../../share/names { Message }
import ../../share/terms
import ../../src/amendments
import ../../src/day_reports { AmendmentLink, Change }
import ./amounts { dollars, dollars_or_dash }
import ./badges { StageBadge }
import ./brand_label { BrandLabel }

pub view AmendButton(day_id: Text) {
  <button
    on.click={
      id = await Server.amendments.start(day_id)
      router.push("/days/{id}")
    }
  >
    <Icon name={icons.pencil}/>"Start an amendment"
  </button>
}

pub view Amendments(links: List<AmendmentLink>) {
  <div class="card amendments">
    <h2>"Amendments"</h2>
    <p class="muted">"The figures below are the day's own, as it was closed."</p>
    <ul class="list">
      for link in links {
        <li>
          <div><a href="/days/{link.id}">{terms.amendment_name(link.number)}</a></div>
          <StageBadge stage={link.stage}/>
        </li>
      }
    </ul>
  </div>
}

pub view Reason(id: Text, reason: Message?, is_closed: Bool, edit is_unsaved: Bool) {
  var draft = Draft.of(reason)
  live is_changed = @draft.value() != reason

  task report_change {
    restart on @is_changed

    @is_unsaved = @is_changed
  }

  <section class="stack">
    <h2>"What was wrong"</h2>
    if not is_closed {
      <form
        class="reason"
        edits={edit @draft}
        key={id}
        on.submit={await Server.amendments.set_reason(id, form)}
      >
        <div>
          <label>"Reason" <textarea rows="3" value={edit @draft}></textarea></label>
          <small class="muted">
            "Every buyer who gets an adjustment will read this, so don't name brands or recipes."
          </small>
        </div>
        <footer><button class.primary={@is_changed}>"Save reason"</button></footer>
      </form>
    } else if reason is some(text) {
      <p class="message">{text}</p>
    }
  </section>
}

const columns = [
  data_table.column("brand", "Who", cell_class: "wrap", has_data: false),
  data_table.column("so_far", "Charge so far", sortable: false),
  data_table.column("amended", "New charge", sortable: false),
  data_table.column("difference", "Difference", sortable: false),
]

pub view Changes(rows: List<Change>) {
  live table = data_table.table(rows, row => row.brand?.id else "factory", columns)

  <section class="stack">
    <h2>"What changes"</h2>
    <data_table.Table table={@table} label="Changes" class="changes">
      view cell(row, field) {
        match field {
          "brand" => if row.brand is some(brand) {
            <BrandLabel brand={brand}/>
          } else {
            "Factory's own"
          }
          "so_far" => "{dollars(row.so_far)}"
          "amended" => "{dollars_or_dash(row.amended)}"
          else => <strong>{dollars_or_dash(row.difference)}</strong>
        }
      }
    </data_table.Table>
    if @table.page_count > 1 { <data_table.Footer table={@table}/> }
  </section>
}
