// The brands that the factory cooks for. All of this is only for planners.
import calls { Edit }
import unicode
import server/backend { Staff, Tx }
import server/private_rows { Private }
import ../share/names { BrandName }
import ./access
import ./lookalikes
import ./state { State }

pub data Brand { key id: Text, name: BrandName, hue: Int }

fn Brand.new(id: Str, saved: state.Brand) -> Brand {
  Brand { id, name: saved.name, hue: saved.hue }
}

pub fn get(db: State, planner: Staff, id: Str) -> Brand { Brand(id, access.brand(db, planner, id)) }

// Gives the brands in the order of their names.
export query list(planner: Staff, db: State) -> List<Brand> {
  access.brands(db, planner)
    .map((id, saved) => Brand(id, saved))
    .sorted_by(brand => unicode.name_key(brand.name))
}

export mutation add(planner: Staff, edit db: State, edit tx: Tx, name: BrandName) -> Text {
  id = tx.new_id()
  check_name_is_free(db, planner, id, name)
  db.brands.insert(id, Private(id, state.Brand { name, hue: nth_hue(db.brands.size()) }))
  id
}

export mutation rename(
  planner: Staff,
  edit db: State,
  id: Text,
  change: Edit<BrandName>,
) -> BrandName {
  saved = access.brand(db, planner, id)
  name = change.over(saved.name)
  check_name_is_free(db, planner, id, name)
  db.brands.put(id, Private(id, state.Brand { ..saved, name }))
  name
}

fn check_name_is_free(db: State, planner: Staff, id: Str, name: Str) {
  for other_id, other in access.brands(db, planner) {
    if other_id != id and lookalikes.key(other.name) == lookalikes.key(name) {
      fail calls.invalid("There's already a brand called {other.name}.")
    }
  }
}

// Steps of about the golden angle keep each new color far from those before it.
fn nth_hue(position: Int) -> Int { (25 + position % 360 * 137) % 360 }
