import calls { Edit }
import server/scenarios { Checkpoint, checkpoint, last_as_reply, wait }
import ./account { signed_in }
import ./helpers { buyer, with_figures, with_statements }
import ./main { play }
import ./people { id_of, invited }
import ./statements

fn mail_count(since: Checkpoint, name: Str) -> Int {
  wait(30s)
  since.outgoing_calls("MAIL {name}@example.com").size
}

test "each person is mailed once when a statement needs them" with scenarios {
  play(() => {
    factory = with_figures()
    (tess, _) = (buyer("tess", factory.tiffin), buyer("al", factory.alder))
    factory.pat.send(Server.people.set_disabled(invited("gone", :buyer, factory.tiffin).1, true))
    since = checkpoint()
    factory.send()
    factory.send()
    expect mail_count(since, "tess") == 1
    expect last_as_reply(since.outgoing_calls("MAIL tess@example.com")).body.lines()[0]
      == "https://app.example/charges/{factory.tiffin}/{factory.friday}"

    for _ in 0..2 {
      tess.send(Server.statements.ask(factory.tiffin, factory.friday, "Why?"))
    }

    factory.answer(factory.tiffin, "Nuts.")
    factory.set_figure(factory.tiffin, 450)
    factory.send()
    expect ["pat", "tess", "al", "gone"].map(name => mail_count(since, name)) == [1, 3, 2, 0]
  })
}

test "a question goes to the factory, and not to a planner who now buys for a rival"
    with scenarios {
  play(() => {
    (factory, admin) = (with_statements(), signed_in("admin"))
    (tess, pat_id) = (buyer("tess", factory.tiffin), id_of(admin, "pat"))
    admin.send(Server.people.set_role(pat_id, :buyer))
    _ = admin.send(Server.people.set_brand(pat_id, Edit.of(none, some(factory.alder))))
    since = checkpoint()
    tess.send(Server.statements.ask(factory.tiffin, factory.friday, "Why?"))
    expect ["pat", "admin"].map(name => mail_count(since, name)) == [0, 1]
  })
}
