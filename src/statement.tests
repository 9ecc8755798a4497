import ./helpers { heading }

fn after(time_passed: Duration) -> Stamp {
  Stamp { user_id: "pat", at: Moment.epoch() + time_passed }
}

fn bill_of(charge: Money) -> Bill {
  Bill { heading: heading("2027-02-26"), stand_alone: 500, charge }
}

test "silence settles a statement after exactly 72 hours, and accepting does at once" {
  var sent = Statement(bill_of(300), after(0s))
  expect not sent.is_settled(after(72h - 1ms).at) and sent.is_settled(after(72h).at)
  sent.accept(after(1h))
  expect sent.is_settled(after(1h).at)
}

test "a question unsettles a statement until it's answered, even if it's corrected" {
  var sent = Statement(bill_of(300), after(0s))
  sent.accept(after(1h))
  sent.ask("Why?", after(2h))
  sent.correct(bill_of(250), after(3h))
  expect not sent.is_settled(after(1000h).at)
  sent.answer("It was a slip.", after(1000h))
  expect not sent.is_settled(after(1024h - 1ms).at) and sent.is_settled(after(1024h).at)
}

test "a correction ends an acceptance, and restarts the 72 hours" {
  var sent = Statement(bill_of(300), after(0s))
  sent.accept(after(1h))
  sent.correct(bill_of(350), after(70h))
  expect not sent.is_settled(after(141h).at) and sent.is_settled(after(142h).at)
}

// An earlier release let any of a brand's buyers accept over a question.
test "an acceptance that's already saved stands, and the question before it holds nobody back" {
  var sent = Statement(bill_of(300), after(0s))
  sent.ask("Why?", Stamp { ..after(1h), user_id: "tess" })
  expect sent.awaits_other_than("tom") and not sent.awaits_other_than("tess")
  sent.accept(Stamp { ..after(2h), user_id: "tom" })
  expect sent.is_settled(after(2h).at)
  sent.correct(bill_of(250), after(3h))
  expect not sent.awaits_other_than("tom")
}

test "the answer to a question from before a correction is the new bill's first" {
  var sent = Statement(bill_of(300), after(0s))
  sent.ask("Why?", after(1h))
  sent.answer("Nuts.", after(2h))
  sent.ask("Really?", after(3h))
  sent.correct(bill_of(250), after(10h))
  expect sent.awaits_other_than("tom")
  sent.answer("It was a slip.", after(90h))
  expect sent.deadline() == after(114h).at
}
