import calls { Edit, Seen }
import server/access_test { Customer }
import server/scenarios { TestClient, anonymous }
import server/two_worlds
import ../share/money { Cost }
import ./amendments
import ./brands
import ./charges
import ./closing
import ./helpers { cleaning, enter_steps, heading, id_of, invited, joined, send_day, signed_in }
import ./main { play }
import ./people
import ./review
import ./statements
import ./day_reports
import ./sheets

// This fails if a user can see or change what's another's, or use what's only for staff. It finds
// each export by itself.
test "each route keeps users apart" with scenarios {
  set_time_limit(5m)
  access_test.run(play, set_up_users, [:shared("/_calls/reset/*")])
}

// The test above lets a `:shared` route send anything. This one plays a scene twice, changing only
// a secret, and fails if any route then sends an outsider something different.
test "only staff can tell what a member's email address is" with scenarios {
  set_time_limit(5m)
  two_worlds.run(play, worlds => {
    (admin, (bo, _)) = (signed_in("admin"), invited("bo"))
    _ = worlds.secretly_either(
      owner: admin,
      outsiders: [bo, anonymous()],
      () => admin.post_call(Server.people.invite("Ann", "ann@example.com", :buyer)),
      () => admin.post_call(Server.people.invite("Ann", "amy@example.com", :buyer)),
    )

    expect bo.send(Server.amendments.start("any")) fails e and e.kind is :forbidden
  })
}

// List what a lower role may use after `except`, so that a route that's added later is refused too.
const only_for_admins = """
  /_calls/people/* except /_calls/people/list /_calls/people/invite /_calls/people/withdraw
  /_calls/people/set_disabled /_calls/people/set_brand
  """

// This is called for each of two brands, on one server. If the test can't make an export work, it
// prints a line to add here, and a release waits for that.
fn set_up_users(name: Str) -> Customer {
  ((buyer, buyer_id), signed_out, admin) = (invited(name), joined("old-{name}"), signed_in("admin"))
  brand_id = admin.send(Server.brands.add("{name} foods"))
  expect signed_out.post("/_calls/sign_out", "").status() == 204
  ((planner, _), (leaver, leaver_id)) =
    (invited("planner-{name}", :planner), invited("left-{name}", :planner))
  admin.send(Server.people.invite("new-{name}", "new-{name}@example.com", :buyer, none))
  admin.send(Server.people.withdraw(id_of(admin, "new-{name}")))
  day_id = add_days(admin, name, brand_id)
  _ = admin.send(Server.people.set_brand(buyer_id, Edit.of(none, some(brand_id))))
  buyer.send(Server.statements.ask(brand_id, day_id, "Why so much for {name}?"))
  _ = buyer.send(Server.statements.one(brand_id, day_id))
  add_adjustment(admin, buyer, name, brand_id)
  Customer {
    people: [buyer],
    staff: [copy admin, copy planner],  // They may see every user's data.
    staff_only: [
      "/_calls/people/*", "/_calls/brands/*", "/_calls/days/*", "/_calls/suggestions/*",
      "/_calls/closing/*", "/_calls/review/*", "/_calls/sheets/*", "/_calls/statements/answer",
      "/_calls/day_reports/*", "/_calls/amendments/*",
    ],
    refused: [(signed_out, "/_calls/account/me"), (planner, only_for_admins)],
    leavers: [(leaver, admin.new_call(Server.people.set_disabled(leaver_id, true)))],
  }
}

// Sends two days and returns the first one's id, so that one can be questioned and one left alone.
fn add_days(admin: TestClient, name: Str, brand_id: Str) -> Text {
  runs: List<(Text, Text, Cost)> = [(brand_id, "{name} pie", 90)]
  first = send_day(admin, heading("2027-02-25", "{name} line"), runs, 60)
  second = send_day(admin, heading("2027-02-26", "{name} line"), runs, 60)

  for step in admin.send(Server.day_reports.one(second)).entry.sheet.steps {
    _ = admin.send(Server.sheets.change_step(second, step.id, Edit.of(step.work, step.work)))
  }

  first
}

fn add_adjustment(admin: TestClient, buyer: TestClient, name: Str, brand_id: Str) {
  day_id = send_day(admin, heading("2027-02-24", "{name} line"), [(brand_id, "{name} pie", 90)], 60)
  shown = buyer.send(Server.statements.one(brand_id, day_id))
  buyer.send(Server.statements.accept(Seen.of(shown.version)))
  admin.send(Server.closing.close(Seen.of(admin.send(Server.day_reports.one(day_id)).entry)))

  id = admin.send(Server.amendments.start(day_id))
  enter_steps(admin, id, [cleaning(:rinse, 5)])
  _ = admin.send(Server.amendments.set_reason(id, Edit.of(none, some("A rinse for {name}"))))
  admin.send(Server.review.send(Seen.of(admin.send(Server.day_reports.one(id)).entry)))
  _ = buyer.send(Server.charges.adjustments(brand_id, day_id))
  _ = buyer.send(Server.statements.one(brand_id, id))
}
