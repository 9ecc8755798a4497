import tasks
import test_tabs { css }
import server/scenarios { becomes_true, kill, start, wait }
import ./days
import ./helpers { cleaning, heading, move_buyer, with_figures, with_statements }
import ./main { play }
import ./review
import ./sheets
import ./statements

with scenarios

test "a day can be closed as soon as every brand has accepted" with test_tabs {
  play(() => {
    (factory, friday) = with_statements()
    tab = friday.open_tab()
    for reader in [factory.tess, factory.al, factory.vera] {
      expect not tab.is_visible("Close the day")
      expect friday.close() fails e and e.message.starts_with("Each brand has to accept")
      reader.accept(friday)
    }

    expect becomes_true(15s, () => tab.is_visible("Close the day"))
    tab.click("Close the day")
    tab.click("Close it for good")
    expect tab.texts(css(".sent .badge")) == ["Closed", "Closed", "Closed"]
    expect tab.texts(css(".charge")) == ["$180.00", "$120.00", "$300.00"]
    expect tab.count(css("main form")) == 0

    theirs = factory.tess.open_statement(friday)
    expect theirs.is_visible("The day has been closed, so this charge is final.")
    expect theirs.count(css("main button")) == 0
  })
}

test "silent brands get 72 hours, and another 72 for a correction" {
  play(() => {
    (factory, friday) = with_figures()
    expect friday.close() fails e and e.message == "The buyers haven't been sent these figures yet."
    friday.send()
    wait(73h)
    friday.set_figure(factory.verde, 400)
    expect friday.close() fails e and e.message == "The buyers haven't been sent these figures yet."

    friday.send()
    wait(71h + 59m)
    expect friday.close() fails e and e.message.starts_with("Each brand has to accept")
    wait(1m)
    expect friday.statement(factory.alder).status is :lapsed
    friday.close()
  })
}

test "a day can be closed on a brand that has no buyer" {
  play(() => {
    (factory, friday) = with_figures()
    move_buyer(factory.pat, "tess", none)
    friday.send()
    wait(73h)
    friday.close()
    expect friday.statement(factory.tiffin).status is :closed
  })
}

test "a question holds the day open even after the deadline, and through a restart" {
  play(() => {
    (factory, friday) = with_statements()
    wait(80h)
    factory.tess.ask(friday)
    kill()
    start([])
    expect friday.close() fails e and e.message.starts_with("A buyer has asked a question.")
    friday.answer(factory.tiffin, "Nuts.")
    expect friday.close() fails e and e.message.starts_with("Each brand has to accept")
    wait(24h)
    friday.close()
  })
}

test "when a question races the closing, just one of them succeeds" {
  play(() => {
    (factory, friday) = with_statements()
    wait(73h)
    racers = [
      (copy factory.tess.client, Server.statements.ask(factory.tiffin, friday.id, "Why?")),
      (copy factory.pat, Server.closing.close(Seen.of(friday.entry()))),
    ]

    simulate(only: [], () => {
      replies = tasks.map_index(2, i => racers[i].0.post_call(racers[i].1))
      expect replies.count(reply => reply.status() == 200) == 1
      expect friday.statement(factory.tiffin).status
        == if replies[0].status() == 200 { :questioned } else { :closed }
    })
  })
}

test "a closed day refuses every change, and says why" {
  play(() => {
    (factory, friday) = with_statements()
    (pat, id, tess) = (copy factory.pat, friday.id, factory.tess)
    wait(73h)
    friday.close()

    entry = friday.entry()
    for call in [
      Server.days.delete(Seen.of(entry)),
      Server.review.send(Seen.of(entry)),
      Server.closing.close(Seen.of(entry)),
      Server.sheets.remove_step(id, Seen.of(entry.sheet.steps[0])),
      Server.sheets.move_step(id, entry.sheet.steps[0].id, none),
    ] {
      expect pat.send(call) fails e and e.message.contains("has been closed")
    }

    expect friday.set_heading(heading("2027-02-27")) fails e
      and e.message.contains("has been closed")
    expect friday.set_figure(factory.tiffin, 1) fails e and e.message.contains("has been closed")
    expect friday.add([cleaning(:rinse, 1)]) fails e and e.message.contains("has been closed")
    for call in [
      Server.statements.ask(factory.tiffin, id, "Why?"),
      Server.statements.accept(friday.seen(factory.tiffin)),
    ] {
      expect tess.send(call) fails e and e.message.contains("has been closed")
    }
  })
}

test "a day is closed whole or not at all, even if the server crashes or its disk fails" {
  play(() => {
    (factory, friday) = with_statements()
    wait(73h)
    closing = Server.closing.close(Seen.of(friday.entry()))
    _ = simulate(() => factory.pat.post_call(closing))
    report = friday.report()
    expect report.statements.size == 3
    expect report.statements.all(
      sent => (sent.status is :closed) == (report.entry.stage is :closed)
    )
  })
}

test "a day that's closed with no brands left shows its cleaning as the factory's own"
    with test_tabs {
  play(() => {
    (_, friday) = with_statements()
    for step in friday.steps().filter(it => it.run() is not none) { friday.remove(step) }

    friday.send()
    wait(73h)
    friday.close()
    expect friday.open_tab().texts(css(".stats dd"))
      == ["$600.00", "$0.00", "$600.00", "Beyond the stand-alone costs", "$0.00"]
  })
}
