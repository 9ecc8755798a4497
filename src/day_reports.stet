// What planners are shown of the days.
import fields
import unicode
import server/backend { Staff }
import ../share/money { Cost, Money }
import ./access
import ./brands { Brand }
import ./days { Entry }
import ./sharing { Split }
import ./state { State }

pub data Share { brand: Brand, stand_alone: Cost?, charge: Money? = none, saving: Money? = none }

pub Share is fields.Fields

// One missing figure would make every charge wrong, so until the sheet is complete there's no
// `split`, and no share has a charge.
pub data Report { entry: Entry, cleaning: Money, split: Split?, shares: List<Share> }

export query one(planner: Staff, db: State, id: Text) -> Report { report(db, planner, id) }

// Gives the days that haven't been closed, newest first.
export query open(planner: Staff, db: State) -> List<Report> {
  db.days.all_by(it => it.open).reversed().keys().map(id => report(db, planner, id))
}

fn report(db: State, planner: Staff, id: Str) -> Report {
  saved = access.any_day(db, planner, id)
  split = if saved.sheet.is_complete() { some(saved.sheet.split()) } else { none }
  var shares = saved.sheet.brand_ids().map(brand_id => {
    brand = Brand(brand_id, access.brand(db, planner, brand_id))
    share_of(brand, saved.sheet.stand_alone.get(brand_id), split)
  })

  shares.sort_by(share => unicode.name_key(share.brand.name))
  Report { entry: Entry(id, saved), cleaning: saved.sheet.cleaning_cost(), split, shares }
}

fn share_of(brand: Brand, stand_alone: Cost?, split: Split?) -> Share {
  (some(alone), some(known)) = (stand_alone, split) else return Share { brand, stand_alone }
  charge = known.pool.charge(alone)
  Share { brand, stand_alone, charge, saving: alone - charge }
}
