// A day's runs and cleanings, in the order that they happened.
import calls
import icons { Icon }
import extra/sortable { Sortable }
import ../../share/work { Step }
import ../../src/brands { Brand }
import ../../src/days { Entry }
import ../../src/sheets
import ./amounts { dollars }
import ./brand_label { BrandLabel }
import ./step_forms { NewCleaningForm, NewRunForm, StepDialog }

pub view Timeline(entry: Entry, choices: List<Brand>) {
  var edited_id: Text? = none

  // A row stays where it was dropped while the move is being saved.
  live steps = if Server.sheets.move_step.pending_for(entry.id) is some(move) {
    with_move(entry.sheet.steps, move.step_id, move.before_id)
  } else {
    entry.sheet.steps
  }

  if entry.stage is :closed {
    <ul class="timeline">
      for step in @steps {
        <li><div class="step"><StepText step={step} choices={choices}/></div></li>
      }
    </ul>
  } else {
    if @steps.is_empty() {
      <p class="empty">"Add the day's runs and cleanings, in the order that they happened."</p>
    } else {
      <Sortable
        class="timeline"
        items={@steps}
        id={step => step.id}
        name={step => name_of(step)}
        label="Runs and cleanings"
        on.move={Server.sheets.move_step(entry.id, value.id, value.before)}
      >
        view row(step) {
          <div class="step">
            <StepText
              step={step}
              choices={choices}
              is_unwashed={follows_other_recipe(@steps, step)}
            />
            <StepButtons day_id={entry.id} step={step} on.edit={@edited_id = step.id}/>
          </div>
        }
      </Sortable>
    }
    <NewRunForm day_id={entry.id} choices={choices}/>
    <NewCleaningForm day_id={entry.id}/>
    if @steps.first_where(step => step.id == @edited_id) is some(edited) {
      <StepDialog day_id={entry.id} step={edited} choices={choices} on.close={@edited_id = none}/>
    }
  }
}

view StepText(step: Step, choices: List<Brand>, is_unwashed: Bool = false) {
  match step.work {
    :run(run) => <div class="run">
      <span class="step-name">{run.recipe}</span>
      if choices.first_where(brand => brand.id == run.brand_id) is some(brand) {
        <small><BrandLabel brand={brand}/></small>
      }
      if is_unwashed {
        <small class="warning">"No cleaning is entered before this recipe."</small>
      }
    </div>
    :cleaning(cleaning) => <div class="cleaning">
      <Icon name={if cleaning.kind is :rinse { icons.droplet } else { icons.shower_head }}/>
      <span class="step-name">{cleaning.kind.label}</span>
      <span class="number end">{dollars(cleaning.cost)}</span>
      if cleaning.note is some(note) { <small class="note">{note}</small> }
    </div>
  }
}

view StepButtons(day_id: Text, step: Step, on.edit) {
  live decision = calls.deciding_on(step)

  <button class="ghost icon small" aria-label="Edit {name_of(step)}" on.click={on.edit()}>
    <Icon name={icons.pencil}/>
  </button>
  <button
    class="ghost icon small"
    aria-label="Remove {name_of(step)}"
    on.click={await Server.sheets.remove_step(day_id, @decision.seen)}
  >
    <Icon name={icons.x}/>
  </button>
}

fn name_of(step: Step) -> Text {
  match step.work {
    :run(run) => run.recipe
    :cleaning(cleaning) => cleaning.kind.label
  }
}

// Whether this run comes straight after another recipe, which suggests that a cleaning was left
// out.
fn follows_other_recipe(steps: [Step], step: Step) -> Bool {
  at = steps.find_where(other => other.id == step.id) else return false
  previous = steps.get(at - 1) else return false
  step.work is :run(run) and previous.work is :run(earlier) and run != earlier
}

fn with_move(take steps: List<Step>, step_id: Str, before_id: Text?) -> List<Step> {
  from = steps.find_where(step => step.id == step_id) else return steps
  moved = steps.remove(from)
  steps.insert(steps.find_where(step => step.id == before_id) else steps.size, moved)
  steps
}
