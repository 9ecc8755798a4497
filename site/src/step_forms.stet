// The forms that add a run or a cleaning, and the dialog that corrects one.
import editing { Draft }
import widgets/dialog { Dialog }
import ../../share/money { Cost }
import ../../share/work { CleaningKind, Step }
import ../../src/brands { Brand }
import ../../src/sheets
import ../../src/suggestions
import ./amounts { CostInput }
import ./brand_label { BrandOptions }
import ./layout { DialogButtons, Field }
import ./suggesting { SuggestingInput }

pub view NewRunForm(day_id: Text, choices: List<Brand>) {
  live recent = Server.suggestions.recent()
  var brand_id = ""
  var recipe = ""
  live recipes =
    (@recent?.runs else []).filter(run => run.brand_id == @brand_id).map(run => Text(run.recipe))

  if choices.is_empty() {
    <p class="alert">
      <span>"Before you can enter a run, " <a href="/brands">"add its brand"</a> "."</span>
    </p>
  } else {
    <form
      class="add-step"
      on.submit={
        // allow(unchecked-edit): this adds a run, and its fields start blank.
        await Server.sheets.add_run(day_id, form)
        (@brand_id, @recipe) = ("", "")
      }
    >
      <div>
        <select name="brand_id" aria-label="Brand of the new run" value={edit @brand_id} required>
          <BrandOptions choices={choices}/>
        </select>
      </div>
      <div>
        <SuggestingInput
          text={edit @recipe}
          known={@recipes}
          name="recipe"
          aria-label="Recipe of the new run"
          placeholder="Recipe"
          required
        />
      </div>
      <button>"Add run"</button>
    </form>
  }
}

pub view NewCleaningForm(day_id: Text) {
  live recent = Server.suggestions.recent()
  var kind = CleaningKind.rinse
  var added_count = 0
  var offered: Cost? = none

  // `recent` follows the other planners' work, and the cost that's on offer mustn't.
  task offer_cost {
    run while @recent is not none
    restart on @kind, @added_count

    @offered = (@recent?.cleanings else []).first_where(done => done.kind == @kind)?.cost
  }

  <form
    class="add-step"
    on.submit={
      // allow(unchecked-edit): the last cost is only a suggestion for a new cleaning.
      await Server.sheets.add_cleaning(day_id, form)
      form.reset()
      @kind = :rinse
      @added_count += 1
    }
  >
    <div>
      <select name="kind" aria-label="Kind of the new cleaning" value={edit @kind}>
        <KindOptions/>
      </select>
    </div>
    <div>
      <CostInput
        name="cost"
        value={@offered}
        aria-label="Cost of the new cleaning"
        placeholder="Cost"
        required
      />
    </div>
    <div class="note">
      // A note that was left unsaved isn't put back, so that the form always begins without one.
      <input
        name="note"
        aria-label="Note on the new cleaning"
        placeholder="Why it was needed (optional)"
        autocomplete="off"
        data-never-store=""
      />
      <NoteAdvice/>
    </div>
    <button>"Add cleaning"</button>
  </form>
}

pub view StepDialog(day_id: Text, step: Step, choices: List<Brand>, on.close) {
  var draft = Draft.of(step.work)

  <Dialog aria-label="Correction" on.close={on.close()}>
    <h2>
      if step.work is :run(_) { "Correct this run" } else { "Correct this cleaning" }
    </h2>
    <form
      edits={edit @draft}
      key={step.id}
      on.submit={
        await Server.sheets.change_step(day_id, step.id, form)
        await on.close()
      }
    >
      if @draft.run.is_on() {
        <label>
          "Brand"
          <select value={edit @draft.run.brand_id}><BrandOptions choices={choices}/></select>
        </label>
        <Field label="Recipe" value={edit @draft.run.recipe} required/>
      } else {
        <label>"Kind" <select value={edit @draft.cleaning.kind}><KindOptions/></select></label>
        <Field
          label="Cost in dollars"
          inputmode="decimal"
          value={edit @draft.cleaning.cost}
          required
        />
        <div>
          <label>
            "Note (optional)" <input value={edit @draft.cleaning.note} autocomplete="off"/>
          </label>
          <NoteAdvice/>
        </div>
      }
      <DialogButtons accept="Save" on.cancel={on.close()}/>
    </form>
  </Dialog>
}

view NoteAdvice() {
  <small class="muted">"The day's buyers will read this, so don't name brands or recipes."</small>
}

view KindOptions() {
  for kind in CleaningKind.all key kind { <option value={kind.name}>{kind.label}</option> }
}
