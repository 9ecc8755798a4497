import calls { Edit }
import server/scenarios { anonymous }
import server/two_worlds
import ./brands
import ./helpers { buyer, enter_steps, with_figures }
import ./main { play }
import ./sheet { run }
import ./closing
import ./days

// This plays the scene twice, with different secrets. The outsiders then try every route, including
// any that's added later, and the test fails if one of their replies differs.
test "nothing that a buyer reads or does tells them a rival's name, recipe or question"
    with scenarios {
  set_time_limit(5m)
  two_worlds.run(play, worlds => {
    factory = with_figures()
    (tess, al) = (buyer("tess", factory.tiffin), buyer("al", factory.alder))
    entry = calls.Seen.of(factory.entry())
    _ = worlds.secretly_either(
      owner: factory.pat,
      outsiders: [tess, anonymous()],
      () => enter_secrets(factory, al, "Aspen", "Goulash"),
      () => enter_secrets(factory, al, "Zelda", "Risotto"),
    )

    tess.send(Server.statements.ask(factory.tiffin, factory.friday, "Did Aspen run Goulash?"))
    expect tess.send(Server.closing.close(entry)) fails e and e.kind is :forbidden
    expect tess.send(Server.days.delete(entry)) fails e and e.kind is :forbidden
    seen = tess.send(Server.statements.one(factory.tiffin, factory.friday)).version
    tess.send(Server.statements.accept(calls.Seen.of(seen)))
  })
}

fn enter_secrets(
  factory: helpers.Factory,
  al: scenarios.TestClient,
  name: Str,
  recipe: Str,
) -> scenarios.Reply {
  enter_steps(factory.pat, factory.friday, [run(factory.alder, recipe)])
  factory.send()
  al.send(Server.statements.ask(factory.alder, factory.friday, "Is that for {recipe}?"))
  factory.pat.post_call(Server.brands.rename(factory.alder, Edit.of("Alder", name)))
}
