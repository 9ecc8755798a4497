// What planners are shown of the days.
import server/backend { Staff }
import ./access
import ./days { Entry }
import ./state { State }

pub data Report { entry: Entry }

export query one(planner: Staff, db: State, id: Text) -> Report { report(db, planner, id) }

// Gives the days that haven't been closed, newest first.
export query open(planner: Staff, db: State) -> List<Report> {
  db.days.all_by(it => it.open).reversed().keys().map(id => report(db, planner, id))
}

fn report(db: State, planner: Staff, id: Str) -> Report {
  saved = access.any_day(db, planner, id)
  Report { entry: Entry(id, saved) }
}
