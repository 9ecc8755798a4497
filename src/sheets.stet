// Entering a day's sheet. All of this is only for planners.
import calls { Edit, Seen }
import unicode
import server/backend { Staff, Tx }
import ../share/money { Cost }
import ../share/work { Cleaning, has_run, Run, Step, Work }
import ./access
import ./sheet { Sheet }
import ./state { Day, State }

// Each edit saves the whole day again, so a day can't be allowed to grow without end.
const max_steps = 200

export mutation add_run(planner: Staff, edit db: State, edit tx: Tx, id: Text, run: Run) {
  add_step(planner, edit db, id, Step { id: tx.new_id(), work: :run(run) })
}

export mutation add_cleaning(
  planner: Staff,
  edit db: State,
  edit tx: Tx,
  id: Text,
  cleaning: Cleaning,
) {
  add_step(planner, edit db, id, Step { id: tx.new_id(), work: tidied(:cleaning(cleaning)) })
}

fn add_step(planner: Staff, edit db: State, id: Str, step: Step) {
  saved = access.open_day(db, planner, id)
  check_brand(db, planner, step.work)
  if saved.sheet.steps.size >= max_steps {
    fail calls.invalid("A day can't have more than {max_steps} runs and cleanings.")
  }

  db.put_day(id, Day { ..saved, sheet: saved.sheet.with_steps(saved.sheet.steps + [step]) })
}

export mutation change_step(
  planner: Staff,
  edit db: State,
  id: Text,
  step_id: Text,
  change: Edit<Work>,
) -> Work {
  saved = access.open_day(db, planner, id)
  at = position_of(saved.sheet, step_id)
  var steps = saved.sheet.steps
  changed = tidied(change.over(steps[at].work))
  check_brand(db, planner, changed)
  steps[at].work = changed
  db.put_day(id, Day { ..saved, sheet: saved.sheet.with_steps(steps) })
  changed
}

export mutation remove_step(planner: Staff, edit db: State, id: Text, seen: Seen<Step>) {
  saved = access.open_day(db, planner, id)
  var steps = saved.sheet.steps
  seen.check_unchanged(steps.remove(position_of(saved.sheet, seen.value.id)))
  db.put_day(id, Day { ..saved, sheet: saved.sheet.with_steps(steps) })
}

// Puts a step just before another, or else last.
export mutation move_step(
  planner: Staff,
  edit db: State,
  id: Text,
  step_id: Text,
  before_id: Text?,
) {
  saved = access.open_day(db, planner, id)
  from = position_of(saved.sheet, step_id)
  gap = if before_id is some(next) {
    position_of(saved.sheet, next)
  } else {
    saved.sheet.steps.size
  }

  to = if gap > from { gap - 1 } else { gap }
  db.put_day(id, Day { ..saved, sheet: saved.sheet.with_move(from, to) })
}

// A blank takes the brand's figure away.
export mutation set_stand_alone(
  planner: Staff,
  edit db: State,
  id: Text,
  brand_id: Text,
  change: Edit<Cost?>,
) -> Cost? {
  saved = access.open_day(db, planner, id)
  if not has_run(saved.sheet.steps, brand_id) {
    fail calls.invalid("That brand has no run on this day.")
  }

  var stand_alone = saved.sheet.stand_alone
  entered = change.over(stand_alone.get(brand_id))
  if entered is some(cost) {
    stand_alone[brand_id] = cost
  } else {
    _ = stand_alone.swap_remove(brand_id)
  }

  // allow(slow-guard): it looks for each brand's run among at most 200 steps, once for each save.
  db.put_day(id, Day { ..saved, sheet: Sheet { ..saved.sheet, stand_alone } })
  entered
}

// Drops the spaces around a cleaning's note. A blank means no note.
fn tidied(entered: Work) -> Work {
  :cleaning(done) = entered else return entered
  note = unicode.trim(done.note else "")
  :cleaning(Cleaning { ..done, note: if note.is_blank() { none } else { note } })
}

fn position_of(saved: Sheet, step_id: Str) -> Int {
  saved.steps.find_where(step => step.id == step_id)
    else fail calls.invalid("Someone else has just removed that run or cleaning.")
}

fn check_brand(db: State, planner: Staff, entered: Work) {
  if entered is :run(run) { _ = access.brand(db, planner, run.brand_id) }
}
