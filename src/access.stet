// Who may see and do what. Queries and mutations get their rows from these functions, and don't
// test the user themselves. An export that takes `Staff` is only for planners and admins.
import calls
import server/backend { Staff }
import server/private_rows { Private }
import ./state { Brand, State }

// Planners may read every row. Only the server can make a Staff, so no buyer gets here.
pub fn read_as_planner<T>(_planner: Staff, stored: Private<T>) -> read T {
  from stored

  stored.read(private_rows.read_as(stored.owner)) else never
}

pub fn brand(db: State, planner: Staff, id: Str) -> Brand {
  stored = db.brands.get(id) else fail calls.not_found("There's no such brand.")
  read_as_planner(planner, stored)
}

// Every brand, by id.
pub fn brands(db: State, planner: Staff) -> Map<Text, Brand> {
  var found = Map<Text, Brand>()
  for row in db.brands.all() { found[row.key()] = read_as_planner(planner, row.value()) }
  found
}
