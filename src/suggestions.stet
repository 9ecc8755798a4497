// What was entered on recent days, which the planners' forms offer to save typing.
import server/backend { Staff }
import ../share/work { Cleaning, Run }
import ./access
import ./state { State }

const days_to_recall = 60

// Each list has the most recent first. There's at most one cleaning of each kind.
pub data Recent { lines: List<Text> = [], runs: List<Run> = [], cleanings: List<Cleaning> = [] }

export query recent(planner: Staff, db: State) -> Recent {
  var found = Recent {}, days_seen = 0
  for row in db.days.all().reversed() {
    if days_seen == days_to_recall { break }
    saved = access.any_day(db, planner, row.key())

    // An amendment repeats an old day's line and costs.
    if saved.amends is not none { continue }
    days_seen += 1
    if not found.lines.has(saved.heading.line) { found.lines.push(saved.heading.line) }
    for step in reverse saved.sheet.steps {
      match step.work {
        :run(run) => if not found.runs.has(run) { found.runs.push(run) }
        :cleaning(done) => if found.cleanings.all(it => it.kind != done.kind) {
          found.cleanings.push(done)
        }
      }
    }
  }

  found
}
