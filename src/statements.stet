// One brand's statement for one day. Its buyers and the planners all see the same thing.
import server/backend { Now, User }
import ../share/day { Status }
import ./access
import ./account
import ./billing { Bill }
import ./state { State }
import ./statement { Act, Statement }

// A statement as someone saw it. They pass this back to accept or answer it, so that they can't do
// so past a correction or a question that they haven't read.
pub data Version { brand_id: Text, day_id: Text, bill: Bill, event_count: Int }

fn Version.new(brand_id: Str, day_id: Str, saved: Statement) -> Version {
  Version { brand_id, day_id, bill: saved.bill, event_count: saved.history.size }
}

pub data ShownEvent { at: Moment, author: Text, act: Act }

pub data ShownStatement {
  version: Version,
  brand_name: Text,
  status: Status,
  deadline: Moment,
  history: List<ShownEvent>,
}

export query one(user: User, db: State, now: Now, brand_id: Text, day_id: Text) -> ShownStatement {
  saved = access.visible_statement(db, user, brand_id, day_id)
  ShownStatement {
    version: Version(brand_id, day_id, saved),
    brand_name: access.brand_name(db, user, brand_id),
    status: saved.status(now),
    deadline: saved.deadline(),
    history: saved.history.map(event => ShownEvent {
      at: event.stamp.at,
      author: account.name_of(db, event.stamp.user_id),
      act: event.act,
    }),
  }
}
