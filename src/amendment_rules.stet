// What the rules in rules.stet ask of amendments.
part of state

// No two amendments have the same day and number, so this also lets only one of a day's be open.
fn amendments_follow_on(before: State, after: State) -> Bool {
  after.days.all_changes(before.days, (_, old_row, new_row) => {
    now = inside(new_row else return true)
    if old_row is some(was) { return amends_the_same(inside(was), now) }
    amends = now.amends else return true
    earlier = before.days.get(amends.earlier_id) else return false
    now.sheet == amends.earlier and follows(now.heading, amends, inside(earlier))
  })
}

fn follows(heading: Heading, amends: Amends, earlier: Day) -> Bool {
  previous = earlier.amends?.amendment else Amendment { day_id: amends.earlier_id, number: 0 }
  earlier.stage is :closed
    and heading == earlier.heading
    and amends.earlier == earlier.sheet
    and amends.amendment.day_id == previous.day_id
    and amends.amendment.number - 1 == previous.number
}

// A day stays a day. Of an amendment, only the sheet, the stage and the reason change.
fn amends_the_same(was: Day, now: Day) -> Bool {
  (some(began), some(amends)) =
    (was.amends, now.amends) else return was.amends is none and now.amends is none
  now.heading == was.heading
    and amends.earlier_id == began.earlier_id
    and amends.earlier == began.earlier
    and amends.amendment.day_id == began.amendment.day_id
    and amends.amendment.number == began.amendment.number
}
