// What was entered on recent days, which the planners' forms offer to save typing.
import server/backend { Staff }
import ../share/work { Cleaning, Run }
import ./access
import ./state { State }

const days_to_recall = 60

// Each list has the most recent first. There's at most one cleaning of each kind.
pub data Recent { lines: List<Text> = [], runs: List<Run> = [], cleanings: List<Cleaning> = [] }

export query recent(planner: Staff, db: State) -> Recent {
  var found = Recent {}
  for id in db.days.all().reversed().limit(days_to_recall).keys() {
    saved = access.any_day(db, planner, id)
    if not found.lines.has(saved.heading.line) { found.lines.push(saved.heading.line) }
    for step in reverse saved.sheet.steps {
      match step.work {
        :run(run) => if not found.runs.has(run) { found.runs.push(run) }
        :cleaning(done) => if found.cleanings.all(it => it.kind != done.kind) {
          found.cleanings.push(done)
        }
      }
    }
  }

  found
}
