// The forms that add a run or a cleaning, and the dialog that corrects one.
import editing { Draft }
import widgets/dialog { Dialog }
import ../../share/work { CleaningKind, Step }
import ../../src/brands { Brand }
import ../../src/sheets
import ./amounts { CostInput }
import ./brand_label { BrandOptions }
import ./layout { DialogButtons, Field }

pub view NewRunForm(day_id: Text, choices: List<Brand>) {
  if choices.is_empty() {
    <p class="alert">
      <span>"Before you can enter a run, " <a href="/brands">"add its brand"</a> "."</span>
    </p>
  } else {
    <form
      class="add-step"
      on.submit={
        await Server.sheets.add_run(day_id, form)
        form.reset()
      }
    >
      <div>
        <select name="brand_id" aria-label="Brand of the new run" required>
          <BrandOptions choices={choices}/>
        </select>
      </div>
      <div>
        <input name="recipe" aria-label="Recipe of the new run" placeholder="Recipe" required/>
      </div>
      <button>"Add run"</button>
    </form>
  }
}

pub view NewCleaningForm(day_id: Text) {
  <form
    class="add-step"
    on.submit={
      await Server.sheets.add_cleaning(day_id, form)
      form.reset()
    }
  >
    <div><select name="kind" aria-label="Kind of the new cleaning"><KindOptions/></select></div>
    <div>
      <CostInput name="cost" aria-label="Cost of the new cleaning" placeholder="Cost" required/>
    </div>
    <button>"Add cleaning"</button>
  </form>
}

pub view StepDialog(day_id: Text, step: Step, choices: List<Brand>, on.close) {
  var draft = Draft.of(step.work)

  <Dialog aria-label="Correction" on.close={on.close()}>
    <h2>
      if step.work is :run(_) { "Correct this run" } else { "Correct this cleaning" }
    </h2>
    <form
      edits={edit @draft}
      key={step.id}
      on.submit={
        await Server.sheets.change_step(day_id, step.id, form)
        await on.close()
      }
    >
      if @draft.run.is_on() {
        <label>
          "Brand"
          <select value={edit @draft.run.brand_id}><BrandOptions choices={choices}/></select>
        </label>
        <Field label="Recipe" value={edit @draft.run.recipe} required/>
      } else {
        <label>"Kind" <select value={edit @draft.cleaning.kind}><KindOptions/></select></label>
        <div>
          <label>
            "Cost" <CostInput aria-label="Cost" value={edit @draft.cleaning.cost} required/>
          </label>
        </div>
      }
      <DialogButtons accept="Save" on.cancel={on.close()}/>
    </form>
  </Dialog>
}

view KindOptions() {
  for kind in CleaningKind.all key kind { <option value={kind.name}>{kind.label}</option> }
}
