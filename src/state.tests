// These tests break each rule in `State.rules` on purpose. The mutations never do, so nothing else
// would notice if a rule were weakened or removed.
import ./helpers { heading, sample_sheet }
import ./statement { Event }

const present = Moment.epoch() + 100h

fn by(user_id: Str) -> Stamp { Stamp { user_id, at: present } }

// Returns the name of the rule that stops this edit, or "" if none does. Pat is the only planner.
fn broken_rule(before: State, user_id: Str, make_edit: fn(edit State)) -> Text {
  role = if user_id == "pat" { Role.planner } else { Role.buyer }
  var after = copy before, tx = saved_state.fake_tx(user_id, present, role.rank())
  make_edit(edit after)
  saved_state.run_rules(before, after, edit tx)
  if tx.broken_rule is some(rule) { "{rule.text()}" } else { "" }
}

test "only a planner sets someone else's name" {
  expect broken_rule(State {}, each("ann", "pat"), db => db.names.put("ann", "Ann")) == ""
  expect broken_rule(State {}, "bo", db => db.names.put("ann", "Ann"))
    == "only a planner sets someone else's name"
}

test "only a planner adds a brand" {
  alder = Private("alder", Brand { name: "Alder", hue: 0 })
  expect broken_rule(State {}, "pat", db => db.brands.put("alder", alder)) == ""
  expect broken_rule(State {}, "ann", db => db.brands.put("alder", alder))
    == "only a planner changes the factory's records"
}

test "only a planner says which brand a buyer works for" {
  var before = State {}
  before.brands.put("alder", Private("alder", Brand { name: "Alder", hue: 0 }))
  expect broken_rule(before, "pat", db => db.buyers.put("ann", "alder")) == ""
  expect broken_rule(before, "ann", db => db.buyers.put("ann", "alder"))
    == "only a planner changes the factory's records"
}

fn day_at(stage: Stage) -> Day {
  Day { heading: heading("2027-02-26"), sheet: sample_sheet(), stage }
}

fn Day.bill_for(self, brand_id: Str) -> Bill {
  billing.bill_to_send(@heading, @sheet, @amends, brand_id)
}

fn state_with_day(stage: Stage) -> State {
  var db = State {}
  db.put_day("friday", day_at(stage))
  db
}

test "only a planner starts a day" {
  expect broken_rule(State {}, "pat", db => db.put_day("friday", day_at(:draft))) == ""
  expect broken_rule(State {}, "ann", db => db.put_day("friday", day_at(:draft)))
    == "only a planner changes the factory's records"
}

test "a closed day never changes" {
  (before, rule) = (state_with_day(:closed), "a closed day never changes")
  expect broken_rule(before, "pat", db => db.put_day("friday", day_at(:in_review))) == rule
  expect broken_rule(before, "pat", db => db.days.remove("friday")) == rule
}

test "a day that has been sent isn't deleted or taken back" {
  (before, rule) =
    (state_with_day(:in_review), "a day that has been sent isn't deleted or taken back")
  expect broken_rule(state_with_day(:draft), "pat", db => db.days.remove("friday")) == ""
  expect broken_rule(before, "pat", db => db.days.remove("friday")) == rule
  expect broken_rule(before, "pat", db => db.put_day("friday", day_at(:draft))) == rule
}

// Tess buys for Tiffin, which was sent its statement `age` ago. Al buys for Alder.
fn state_in_review(age: Duration = 1h) -> State {
  var db = state_with_day(:in_review)
  db.buyers.put("tess", "tiffin")
  db.buyers.put("al", "alder")
  stamp = Stamp { user_id: "pat", at: present - age }
  db.put_statement("tiffin", "friday", Statement(day_at(:in_review).bill_for("tiffin"), stamp))
  db
}

fn edit_statement(edit db: State, make_edit: fn(edit Statement)) {
  var saved = copy inside(db.statements.get(("tiffin", "friday")) else never)
  make_edit(edit saved)
  db.put_statement("tiffin", "friday", saved)
}

fn rule_against(before: State, user_id: Str, make_edit: fn(edit Statement)) -> Text {
  broken_rule(before, user_id, db => edit_statement(edit db, make_edit))
}

test "a buyer can't change their own bill, and a planner can't make one up" {
  expect rule_against(state_in_review(), "tess", saved => { saved.bill.rinses = 0 })
    == "only a planner changes the factory's records"
  expect rule_against(state_in_review(), "pat", saved => {
    saved.correct(Bill { ..saved.bill, charge: 400 }, Stamp { user_id: "pat", at: present })
  }) == "what's sent or closed is what the day's figures give"
}

test "a closed statement never changes" {
  var before = state_in_review()
  edit_statement(edit before, saved => { saved.is_closed = true })
  expect rule_against(before, "pat", saved => { saved.is_closed = false })
    == "a closed day never changes"
}

test "a statement isn't removed, given away or rewritten" {
  before = state_in_review()
  key: (Text, Text) = ("tiffin", "friday")
  given_away = Private("alder", copy inside(before.statements.get(key) else never))
  expect broken_rule(before, "pat", db => db.statements.remove(key))
    == "a statement stays with its brand"
  expect broken_rule(before, "pat", db => db.statements.put(key, given_away))
    == "a statement stays with its brand"
  expect rule_against(before, "pat", saved => { saved.history[0].act = :sent(1) })
    == "nothing that was said is changed or removed"
}

test "a statement isn't backdated, and a correction doesn't keep an acceptance" {
  rule = "a new or corrected bill is reviewed afresh"
  expect rule_against(state_in_review(), "pat", saved => { saved.sent_at = Moment.epoch() }) == rule

  var before = state_in_review(age: 0s)
  edit_statement(edit before, saved => {
    saved.bill.rinses = 9
    saved.standing = :accepted
  })

  expect rule_against(before, "pat", saved => { saved.bill.rinses = 1 }) == rule
}

test "only a brand's own buyer accepts or questions its charge" {
  rule = "only a brand's own buyer accepts or questions its charge"
  response = each(Standing.accepted, Standing.questioned)
  expect rule_against(state_in_review(), "tess", saved => {
    if response is :accepted { saved.accept(by("tess")) } else { saved.ask("Why?", by("tess")) }
  }) == ""

  expect rule_against(state_in_review(), each("al", "pat", "nobody"), saved => {
    saved.standing = response
  }) == rule

  expect rule_against(state_in_review(), "tess", saved => { saved.standing = :answered }) == rule
}

test "a statement isn't closed early, or over a question" {
  rule = "a statement isn't closed until its brand has had its say"
  expect rule_against(state_in_review(age: 71h), "pat", saved => { saved.is_closed = true }) == rule

  var before = state_in_review(age: 99h)
  edit_statement(edit before, saved => { saved.standing = :questioned })
  expect rule_against(before, "pat", saved => { saved.is_closed = true }) == rule
}

test "a statement isn't closed within 24 hours of its bill's first answer" {
  age = each(24h - 1ms, 24h)
  var before = state_in_review(age: 99h)
  for answered_at in [present - age, present] {
    edit_statement(edit before, saved => {
      saved.ask("Why?", Stamp { user_id: "tess", at: answered_at })
      saved.answer("No.", Stamp { user_id: "pat", at: answered_at })
    })
  }

  expect (rule_against(before, "pat", saved => { saved.is_closed = true })
      == "a statement isn't closed until its brand has had its say")
    == (age < 24h)
}

test "a question is only withdrawn by the account that asked it" {
  rule = "a question is only withdrawn by the account that asked it"
  var before = state_in_review()
  before.buyers.put("tom", "tiffin")
  edit_statement(edit before, saved => saved.ask("Why?", by("tess")))
  expect rule_against(before, "tess", saved => saved.accept(by("tess"))) == ""
  expect rule_against(before, "tom", saved => saved.accept(by("tom"))) == rule

  edit_statement(edit before, saved => saved.ask("Yes, why?", by("tom")))
  accepter = each("tess", "tom")
  expect rule_against(before, accepter, saved => saved.accept(by(accepter))) == rule

  edit_statement(edit before, saved => saved.answer("Nuts.", by("pat")))
  expect rule_against(before, accepter, saved => saved.accept(by(accepter))) == ""
}

test "an unanswered question keeps its statement marked and open" {
  var before = state_in_review()
  edit_statement(edit before, saved => saved.ask("Why?", by("tess")))
  expect rule_against(before, "pat", saved => { saved.standing = :waiting })
    == "an unanswered question keeps its statement marked and open"
}

test "nothing is recorded in someone else's name, or at another time" {
  forged = each(by("al"), Stamp { user_id: "tess", at: present - 1s })
  expect rule_against(state_in_review(), "tess", saved => saved.accept(forged))
    == "nothing is recorded in someone else's name, or at another time"
}

test "a statement changes only as its history says" {
  expect rule_against(state_in_review(), "tess", saved => { saved.standing = :accepted })
    == "a statement changes only as its history says"
}

test "a day and its statements are closed together" {
  (before, rule) = (state_in_review(age: 72h), "a day and its statements are closed together")
  expect rule_against(before, "pat", saved => { saved.is_closed = true }) == rule
  expect broken_rule(before, "pat", db => db.put_day("friday", day_at(:closed))) == rule

  // Alder ran too, and has no statement.
  expect rule == broken_rule(before, "pat", db => {
    edit_statement(edit db, saved => { saved.is_closed = true })
    db.put_day("friday", day_at(:closed))
  })
}

test "no buyer is given the factory's rows, or another brand's name" {
  rule = "the factory owns the days, and each brand its name"
  misfiled = Private("tiffin", Brand { name: "Alder", hue: 0 })
  expect broken_rule(State {}, "pat", db => db.brands.put("alder", misfiled)) == rule
  expect broken_rule(State {}, "pat", db => db.days.put("friday", Private("alder", day_at(:draft))))
    == rule
  expect broken_rule(State {}, "pat", db => db.buyers.put("ann", factory))
    == "a buyer works for a real brand"
}

test "a day isn't given another's line and date, but two that already share them can be mended" {
  var before = state_with_day(:draft)
  twin = Day { heading: heading("2027-02-26", "Line  1") }
  expect broken_rule(before, "pat", db => db.put_day("twin", twin))
    == "a line has one day for each date"

  before.put_day("twin", twin)
  edited = each(Day { ..twin, sheet: sample_sheet() }, Day { heading: heading("2027-02-25") })
  expect broken_rule(before, "pat", db => db.put_day("twin", edited)) == ""
}

test "a line and date are billed by just one day, even after that day has been moved" {
  var before = state_in_review()
  before.put_day("friday", Day { ..day_at(:in_review), heading: heading("2027-02-25") })
  expect broken_rule(before, "pat", db => send_another(edit db, heading("2027-02-26", "LINE 1")))
    == "a line and date are billed by just one day"
  free = each(heading("2027-02-26", "Line 2"), heading("2027-02-27"))
  expect broken_rule(before, "pat", db => send_another(edit db, free)) == ""
}

fn send_another(edit db: State, named: Heading) {
  send_to(edit db, "another", Day { ..day_at(:in_review), heading: named }, ["tiffin", "alder"])
}

fn send_to(edit db: State, day_id: Str, sent: Day, brand_ids: [Text]) {
  db.put_day(day_id, sent)
  for id in brand_ids {
    db.put_statement(id, day_id, Statement(sent.bill_for(id), by("pat")))
  }
}

test "a day isn't sent to just some of its brands" {
  rule = "a day's bills and the factory's own part add up to its cleaning"
  (before, sent) = (state_with_day(:in_review), day_at(:in_review))
  expect broken_rule(before, "pat", db => send_to(edit db, "friday", sent, ["tiffin", "alder"]))
    == ""
  expect broken_rule(before, "pat", db => send_to(edit db, "friday", sent, ["tiffin"])) == rule
}

test "a day isn't sent while a brand that ran has no figure" {
  var sent = day_at(:in_review)
  _ = sent.sheet.stand_alone.swap_remove("alder")
  expect broken_rule(State {}, "pat", db => send_to(edit db, "friday", sent, ["tiffin", "alder"]))
    == "what's sent or closed is what the day's figures give"
}

test "a brand that's taken off a day isn't left with its charge" {
  var before = State {}
  whole = day_at(:in_review)
  send_to(edit before, "friday", whole, ["tiffin", "alder"])
  without_alder = Day { ..whole, sheet: whole.sheet.with_steps(whole.sheet.steps[..3]) }
  before.put_day("friday", without_alder)
  expect rule_against(
    before,
    "pat",
    saved => saved.correct(without_alder.bill_for("tiffin"), by("pat")),
  ) == "a day's bills and the factory's own part add up to its cleaning"
}

// ## Amendments

// Amendment 1 to Friday, as it's started.
fn new_amendment() -> Day {
  amendment = Amendment { day_id: "friday", number: 1, reason: "A slip" }
  Day {
    ..day_at(:draft),
    amends: Amends { amendment, earlier_id: "friday", earlier: sample_sheet() },
  }
}

fn with_amends(saved: Day, make_edit: fn(edit Amends)) -> Day {
  var amends = saved.amends else panic("it's an amendment")
  make_edit(edit amends)
  Day { ..saved, amends }
}

test "an amendment follows on from its closed day's standing figures" {
  rule = "an amendment follows on from its closed day's standing figures"
  (closed, right) = (state_with_day(:closed), new_amendment())
  expect broken_rule(closed, "pat", db => db.put_day("first", right)) == ""
  expect broken_rule(state_with_day(:in_review), "pat", db => db.put_day("first", right)) == rule

  var started = copy closed
  started.put_day("first", right)
  wrong = each(
    Day { ..right, heading: heading("2027-02-25") },
    with_amends(right, amends => { amends.earlier = Sheet {} }),
    with_amends(right, amends => { amends.earlier_id = "thursday" }),
    with_amends(right, amends => { amends.amendment.day_id = "thursday" }),
    with_amends(right, amends => { amends.amendment.number = 2 }),
  )

  for before in [closed, copy started] {
    expect broken_rule(before, "pat", db => db.put_day("first", wrong)) == rule
  }

  second = with_amends(right, amends => {
    amends.earlier_id = "first"
    amends.amendment.number = 2
  })

  expect broken_rule(started, "pat", db => db.put_day("second", second)) == rule
}

// Takes Alder off Friday, so Tiffin pays its whole stand-alone cost.
fn amendment_without_alder() -> Day {
  whole = sample_sheet()
  Day { ..new_amendment(), sheet: whole.with_steps(whole.steps[..3]), stage: :in_review }
}

test "an amendment goes to every brand that it concerns, and with its reason" {
  var before = state_with_day(:closed)
  before.put_day("first", new_amendment())
  sent = amendment_without_alder()
  expect broken_rule(before, "pat", db => send_to(edit db, "first", sent, ["tiffin", "alder"]))
    == ""
  expect broken_rule(before, "pat", db => send_to(edit db, "first", sent, [
    each("tiffin", "alder"),
  ])) == "a day's bills and the factory's own part add up to its cleaning"

  unexplained = with_amends(sent, amends => { amends.amendment.reason = none })
  expect broken_rule(before, "pat", db => send_to(edit db, "first", unexplained, [
    "tiffin", "alder",
  ])) == "what's sent or closed is what the day's figures give"
}

test "an amendment doesn't bill its day again in full" {
  var before = state_with_day(:closed)
  sent = amendment_without_alder()
  before.put_day("first", sent)
  expect broken_rule(before, "pat", db => {
    for id in ["tiffin", "alder"] {
      db.put_statement(
        id,
        "first",
        Statement(Bill { ..sent.bill_for(id), adjustment: none }, by("pat")),
      )
    }
  }) == "what's sent or closed is what the day's figures give"
}
