import calls { Edit }
import server/access_test { Customer }
import server/scenarios { TestClient, anonymous }
import server/two_worlds
import ./amendments
import ./brands
import ./charges
import ./helpers {
  cleaning, heading, id_of, invited, joined, PricedRun, send_day, signed_in, TestBuyer, TestDay,
}
import ./main { play }
import ./people

// This fails if a user can see or change what's another's, or use what's only for staff. It finds
// each export by itself.
test "each route keeps users apart" with scenarios {
  set_time_limit(5m)
  access_test.run(play, set_up_users, [:shared("/_calls/reset/*")])
}

// The test above lets a `:shared` route send anything. This one plays a scene twice, changing only
// a secret, and fails if any route then sends an outsider something different.
test "only staff can tell what a member's email address is" with scenarios {
  set_time_limit(5m)
  two_worlds.run(play, worlds => {
    (admin, (bo, _)) = (signed_in("admin"), invited("bo"))
    _ = worlds.secretly_either(
      owner: admin,
      outsiders: [bo, anonymous()],
      () => admin.post_call(Server.people.invite("Ann", "ann@example.com", :buyer)),
      () => admin.post_call(Server.people.invite("Ann", "amy@example.com", :buyer)),
    )

    expect bo.send(Server.amendments.start("any")) fails e and e.kind is :forbidden
  })
}

// List what a lower role may use after `except`, so that a route that's added later is refused too.
const only_for_admins = """
  /_calls/people/* except /_calls/people/list /_calls/people/invite /_calls/people/withdraw
  /_calls/people/set_disabled /_calls/people/set_brand
  """

// This is called for each of two brands, on one server. If the test can't make an export work, it
// prints a line to add here, and a release waits for that.
fn set_up_users(name: Str) -> Customer {
  ((buyer, buyer_id), signed_out, admin) = (invited(name), joined("old-{name}"), signed_in("admin"))
  brand_id = admin.send(Server.brands.add("{name} foods"))
  expect signed_out.post("/_calls/sign_out", "").status() == 204
  ((planner, _), (leaver, leaver_id)) =
    (invited("planner-{name}", :planner), invited("left-{name}", :planner))
  admin.send(Server.people.invite("new-{name}", "new-{name}@example.com", :buyer, none))
  admin.send(Server.people.withdraw(id_of(admin, "new-{name}")))
  sent = add_days(admin, name, brand_id)
  _ = admin.send(Server.people.set_brand(buyer_id, Edit.of(none, some(brand_id))))
  reader = TestBuyer { client: buyer, brand_id }
  reader.ask(sent, "Why so much for {name}?")
  _ = reader.statement(sent)
  add_adjustment(admin, reader, name)
  Customer {
    people: [buyer],
    staff: [copy admin, copy planner],  // They may see every user's data.
    staff_only: [
      "/_calls/people/*", "/_calls/brands/*", "/_calls/days/*", "/_calls/suggestions/*",
      "/_calls/closing/*", "/_calls/review/*", "/_calls/sheets/*", "/_calls/statements/answer",
      "/_calls/day_reports/*", "/_calls/amendments/*",
    ],
    refused: [(signed_out, "/_calls/account/me"), (planner, only_for_admins)],
    leavers: [(leaver, admin.new_call(Server.people.set_disabled(leaver_id, true)))],
  }
}

// Sends two days and returns the first, so that one can be questioned and one left alone.
fn add_days(admin: TestClient, name: Str, brand_id: Str) -> TestDay {
  runs: List<PricedRun> = [(brand_id, "{name} pie", 90)]
  first = send_day(admin, heading("2027-02-25", "{name} line"), runs, 60)
  second = send_day(admin, heading("2027-02-26", "{name} line"), runs, 60)
  for step in second.steps() { second.change(step, step.work) }
  first
}

fn add_adjustment(admin: TestClient, reader: TestBuyer, name: Str) {
  runs: List<PricedRun> = [(reader.brand_id, "{name} pie", 90)]
  original = send_day(admin, heading("2027-02-24", "{name} line"), runs, 60)
  reader.accept(original)
  original.close()

  amendment = original.amend()
  amendment.add([cleaning(:rinse, 5)])
  amendment.give_reason("A rinse for {name}")
  amendment.send()
  _ = reader.send(Server.charges.adjustments(reader.brand_id, original.id))
  _ = reader.statement(amendment)
}
