// These tests break each rule in `State.rules` on purpose. The mutations never do, so nothing else
// would notice if a rule were weakened or removed.
import ./days { heading }

// Returns the name of the rule that stops this edit, or "" if none does. Pat is the only planner.
fn broken_rule(before: State, user_id: Str, make_edit: fn(edit State)) -> Text {
  role = if user_id == "pat" { Role.planner } else { Role.buyer }
  var after = copy before, tx = saved_state.fake_tx(user_id, Moment.epoch(), role.rank())
  make_edit(edit after)
  saved_state.run_rules(before, after, edit tx)
  if tx.broken_rule is some(rule) { "{rule.text()}" } else { "" }
}

test "only a planner sets someone else's name" {
  expect broken_rule(State {}, each("ann", "pat"), db => db.names.put("ann", "Ann")) == ""
  expect broken_rule(State {}, "bo", db => db.names.put("ann", "Ann"))
    == "only a planner sets someone else's name"
}

test "only a planner adds a brand" {
  alder = Private("alder", Brand { name: "Alder", hue: 0 })
  expect broken_rule(State {}, "pat", db => db.brands.put("alder", alder)) == ""
  expect broken_rule(State {}, "ann", db => db.brands.put("alder", alder))
    == "only a planner changes the factory's records"
}

test "only a planner says which brand a buyer works for" {
  expect broken_rule(State {}, "pat", db => db.buyers.put("ann", "alder")) == ""
  expect broken_rule(State {}, "ann", db => db.buyers.put("ann", "alder"))
    == "only a planner changes the factory's records"
}

fn day_at(stage: Stage) -> Day { Day { heading: heading("2027-02-26"), stage } }

fn state_with_day(stage: Stage) -> State {
  var db = State {}
  db.put_day("friday", day_at(stage))
  db
}

test "only a planner starts a day" {
  expect broken_rule(State {}, "pat", db => db.put_day("friday", day_at(:draft))) == ""
  expect broken_rule(State {}, "ann", db => db.put_day("friday", day_at(:draft)))
    == "only a planner changes the factory's records"
}

test "a closed day never changes" {
  (before, rule) = (state_with_day(:closed), "a closed day never changes")
  expect broken_rule(before, "pat", db => db.put_day("friday", day_at(:in_review))) == rule
  expect broken_rule(before, "pat", db => db.days.remove("friday")) == rule
}

test "a day that has been sent isn't deleted or taken back" {
  (before, rule) =
    (state_with_day(:in_review), "a day that has been sent isn't deleted or taken back")
  expect broken_rule(state_with_day(:draft), "pat", db => db.days.remove("friday")) == ""
  expect broken_rule(before, "pat", db => db.days.remove("friday")) == rule
  expect broken_rule(before, "pat", db => db.put_day("friday", day_at(:draft))) == rule
}
