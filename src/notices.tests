import server/scenarios { Checkpoint, checkpoint, last_as_reply, wait }
import ./helpers { buyer, with_figures }
import ./main { play }
import ./people { invited }
import ./statements

fn mail_count(since: Checkpoint, name: Str) -> Int {
  wait(30s)
  since.outgoing_calls("MAIL {name}@example.com").size
}

test "each person is mailed once when a statement needs them" with scenarios {
  play(() => {
    factory = with_figures()
    (tess, _) = (buyer("tess", factory.tiffin), buyer("al", factory.alder))
    factory.pat.send(Server.people.set_disabled(invited("gone", :buyer, factory.tiffin).1, true))
    since = checkpoint()
    factory.send()
    factory.send()
    expect mail_count(since, "tess") == 1
    expect last_as_reply(since.outgoing_calls("MAIL tess@example.com")).body.lines()[0]
      == "https://app.example/charges/{factory.tiffin}/{factory.friday}"

    for _ in 0..2 {
      tess.send(Server.statements.ask(factory.tiffin, factory.friday, "Why?"))
    }

    factory.answer(factory.tiffin, "Nuts.")
    factory.set_figure(factory.tiffin, 450)
    factory.send()
    expect ["pat", "tess", "al", "gone"].map(name => mail_count(since, name)) == [1, 3, 2, 0]
  })
}
