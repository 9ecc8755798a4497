import calls { Edit }
import server/scenarios { anonymous }
import server/two_worlds
import ./amendments
import ./brands
import ./days
import ./helpers {
  cleaning, Factory, heading, run, send_day, TestDay, with_closed_day, with_figures,
}
import ./main { play }
import ./closing
import ./charges
import ./sheets
import ./statements

// This plays the scene twice, with different secrets. The outsiders then try every route, including
// any that's added later, and the test fails if one of their replies differs.
test "nothing that a buyer reads or does tells them a rival's name, recipe or question"
    with scenarios {
  set_time_limit(20m)
  two_worlds.run(play, worlds => {
    (factory, friday) = with_figures()
    tess = factory.tess
    entry = calls.Seen.of(friday.entry())
    _ = worlds.secretly_either(
      owner: factory.pat,
      outsiders: [tess.client, anonymous()],
      () => enter_secrets(factory, friday, "Aspen", "Goulash"),
      () => enter_secrets(factory, friday, "Zelda", "Risotto"),
    )

    tess.ask(friday, "Did Aspen run Goulash?")
    expect tess.send(Server.closing.close(entry)) fails e and e.kind is :forbidden
    expect tess.send(Server.days.delete(entry)) fails e and e.kind is :forbidden
    giving = Server.amendments.set_reason(friday.id, Edit.of(none, some("Goulash")))
    expect tess.send(giving) fails e and e.kind is :forbidden
    _ = tess.send(Server.charges.adjustments(factory.tiffin, friday.id))
    tess.accept(friday)
  })
}

fn enter_secrets(factory: Factory, friday: TestDay, name: Str, recipe: Str) -> scenarios.Reply {
  friday.add([run(factory.alder, recipe)])
  friday.send()
  factory.al.ask(friday, "Is that for {recipe}?")
  factory.pat.post_call(Server.brands.rename(factory.alder, Edit.of("Alder", name)))
}

test "no route tells a buyer a rival's name, recipe or question from an amendment" with scenarios {
  set_time_limit(20m)
  two_worlds.run(play, worlds => {
    (factory, friday) = with_closed_day()
    amendment = friday.amend_wash(400)
    _ = worlds.secretly_either(
      owner: factory.pat,
      outsiders: [factory.tess.client, anonymous()],
      () => amend_with_secrets(factory, amendment, "Aspen", "Goulash"),
      () => amend_with_secrets(factory, amendment, "Zelda", "Risotto"),
    )

    expect factory.tess.send(Server.charges.adjustments(factory.tiffin, friday.id)).size == 1
    expect factory.tess.send(Server.charges.adjustments(factory.verde, friday.id)).is_empty()
    expect factory.tess.send(Server.statements.one(factory.verde, amendment.id)) fails e
      and e.kind is :not_found
    factory.tess.ask(amendment, "Did Aspen run Goulash?")
    factory.tess.accept(amendment)
  })
}

fn amend_with_secrets(
  factory: Factory,
  amendment: TestDay,
  name: Str,
  recipe: Str,
) -> scenarios.Reply {
  amendment.add_run(factory.verde, recipe, 200)
  amendment.send()
  factory.vera.ask(amendment, "Is that for {recipe}?")
  factory.pat.post_call(Server.brands.rename(factory.verde, Edit.of("Casa Verde", name)))
}

test "no route tells a buyer a note that hasn't been sent" with scenarios {
  set_time_limit(20m)
  two_worlds.run(play, worlds => {
    (factory, friday) = with_figures()
    tess = factory.tess
    friday.send()
    entry = calls.Seen.of(friday.entry())
    _ = worlds.secretly_either(
      owner: factory.pat,
      outsiders: [tess.client, anonymous()],
      () => give_note(friday, "Swab test failed"),
      () => give_note(friday, "Drain blocked"),
    )

    expect tess.send(Server.closing.close(entry)) fails e and e.kind is :forbidden
    giving = Server.amendments.set_reason(friday.id, Edit.of(none, some("Drain blocked")))
    expect tess.send(giving) fails e and e.kind is :forbidden
    expect tess.send(Server.charges.adjustments(factory.tiffin, friday.id)).is_empty()
    tess.accept(friday)
  })
}

fn give_note(friday: TestDay, note: Str) -> scenarios.Reply {
  rinse = friday.steps()[1]
  change = Edit.of(rinse.work, cleaning(:rinse, 70, note))
  friday.planner.post_call(Server.sheets.change_step(friday.id, rinse.id, change))
}

// Tiffin's only statement is in January, so a later one of Alder's mustn't change the month shown.
test "a buyer's lists don't tell them when a rival ran without them" with scenarios {
  play(() => {
    (factory, _) = with_figures()
    (tess, al) = (factory.tess, factory.al)
    _ = send_day(factory.pat, heading("2027-01-15"), [(factory.tiffin, "Dal", 90)], 60)
    (month, to_do) = (tess.send(Server.charges.of_month(none)), tess.send(Server.charges.to_do()))
    expect month.charges.map(it => it.charge) == [60] and to_do == month.charges

    for date in ["2026-12-31", "2027-01-01", "2027-01-15", "2027-01-31", "2027-02-01"] {
      rivals = send_day(factory.pat, heading(date, "Line 2"), [(factory.alder, "Stew", 90)], 70)
      expect tess.send(Server.charges.to_do()) == to_do
      al.ask(rivals)
      expect tess.send(Server.charges.of_month(none)) == month
    }
  })
}
