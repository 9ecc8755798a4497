import calls { Edit }
import tasks
import test_tabs { css }
import server/scenarios { becomes_true, kill, start, wait }
import ./days
import ./helpers { buyer, cleaning, enter_steps, heading, with_figures, with_statements }
import ./main { play }
import ./review
import ./sheets
import ./statements

with scenarios

test "a day can be closed as soon as every brand has accepted" with test_tabs {
  play(() => {
    factory = with_statements()
    tab = factory.pat.open_tab("/days/{factory.friday}")
    for i, brand_id in [factory.tiffin, factory.alder, factory.verde] {
      expect not tab.is_visible("Close the day")
      expect factory.close() fails e and e.message.starts_with("Each brand has to accept")
      buyer("buyer{i}", brand_id).send(Server.statements.accept(factory.seen(brand_id)))
    }

    expect becomes_true(15s, () => tab.is_visible("Close the day"))
    tab.click("Close the day")
    tab.click("Close it for good")
    expect tab.texts(css(".sent .badge")) == ["Closed", "Closed", "Closed"]
    expect tab.texts(css(".charge")) == ["$180.00", "$120.00", "$300.00"]
    expect tab.count(css("main form")) == 0

    theirs = buyer("tess", factory.tiffin).open_tab("/charges/{factory.tiffin}/{factory.friday}")
    expect theirs.is_visible("The day has been closed, so this charge is final.")
    expect theirs.count(css("main button")) == 0
  })
}

test "silent brands get 72 hours, and another 72 for a correction" {
  play(() => {
    factory = with_figures()
    expect factory.close() fails e
      and e.message == "The buyers haven't been sent these figures yet."
    factory.send()
    wait(73h)
    factory.set_figure(factory.verde, 400)
    expect factory.close() fails e
      and e.message == "The buyers haven't been sent these figures yet."

    factory.send()
    wait(71h + 59m)
    expect factory.close() fails e and e.message.starts_with("Each brand has to accept")
    wait(1m)
    expect factory.statement(factory.alder).status is :lapsed
    factory.close()
  })
}

test "a question holds the day open even after the deadline, and through a restart" {
  play(() => {
    factory = with_statements()
    wait(80h)
    buyer("tess", factory.tiffin)
      .send(Server.statements.ask(factory.tiffin, factory.friday, "Why?"))
    kill()
    start([])
    expect factory.close() fails e and e.message.starts_with("A buyer has asked a question.")
    factory.answer(factory.tiffin, "Nuts.")
    expect factory.close() fails e and e.message.starts_with("Each brand has to accept")
    wait(24h)
    factory.close()
  })
}

test "when a question races the closing, just one of them succeeds" {
  play(() => {
    factory = with_statements()
    tess = buyer("tess", factory.tiffin)
    wait(73h)
    racers = [
      (tess, Server.statements.ask(factory.tiffin, factory.friday, "Why?")),
      (copy factory.pat, Server.closing.close(Seen.of(factory.entry()))),
    ]

    simulate(only: [], () => {
      replies = tasks.map_index(2, i => racers[i].0.post_call(racers[i].1))
      expect replies.count(reply => reply.status() == 200) == 1
      expect factory.statement(factory.tiffin).status
        == if replies[0].status() == 200 { :questioned } else { :closed }
    })
  })
}

test "a closed day refuses every change, and says why" {
  play(() => {
    factory = with_statements()
    (pat, id, tess) = (copy factory.pat, factory.friday, buyer("tess", factory.tiffin))
    wait(73h)
    factory.close()

    entry = factory.entry()
    for call in [
      Server.days.delete(Seen.of(entry)),
      Server.review.send(Seen.of(entry)),
      Server.closing.close(Seen.of(entry)),
      Server.sheets.remove_step(id, Seen.of(entry.sheet.steps[0])),
      Server.sheets.move_step(id, entry.sheet.steps[0].id, none),
    ] {
      expect pat.send(call) fails e and e.message.contains("has been closed")
    }

    moving = Server.days.set_heading(id, Edit.of(entry.heading, heading("2027-02-27")))
    expect pat.send(moving) fails e and e.message.contains("has been closed")
    expect factory.set_figure(factory.tiffin, 1) fails e and e.message.contains("has been closed")
    expect enter_steps(pat, id, [cleaning(:rinse, 1)]) fails e
      and e.message.contains("has been closed")
    for call in [
      Server.statements.ask(factory.tiffin, id, "Why?"),
      Server.statements.accept(factory.seen(factory.tiffin)),
    ] {
      expect tess.send(call) fails e and e.message.contains("has been closed")
    }
  })
}

test "a day is closed whole or not at all, even if the server crashes or its disk fails" {
  play(() => {
    factory = with_statements()
    wait(73h)
    closing = Server.closing.close(Seen.of(factory.entry()))
    _ = simulate(() => factory.pat.post_call(closing))
    report = factory.report()
    expect report.statements.size == 3
    expect report.statements.all(
      sent => (sent.status is :closed) == (report.entry.stage is :closed)
    )
  })
}

test "a day that's closed with no brands left shows its cleaning as the factory's own"
    with test_tabs {
  play(() => {
    factory = with_statements()
    for step in factory.entry().sheet.steps.filter(it => it.run() is not none) {
      factory.pat.send(Server.sheets.remove_step(factory.friday, Seen.of(step)))
    }

    factory.send()
    wait(73h)
    factory.close()
    expect factory.pat.open_tab("/days/{factory.friday}").texts(css(".stats dd"))
      == ["$600.00", "$0.00", "$600.00", "Beyond the stand-alone costs", "$0.00"]
  })
}
