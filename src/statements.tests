import test_tabs { css }
import server/scenarios { becomes_true, wait }
import ./helpers { cleaning, with_figures, with_statements }
import ./main { play }

with scenarios

test "a buyer sees their charge, their saving and the arithmetic" with test_tabs {
  play(() => {
    (factory, friday) = with_statements()
    tab = factory.tess.open_statement(friday)
    expect tab.texts(css(".stats dd")) == ["$300.00", "$200.00", "$500.00"]
    expect tab.texts(css(".bar .saved")) == ["40% saved"]
    expect tab.attribute(css(".bar .paid"), "style")?.contains("width: 60") == true
    expect tab.has_text(css(".next-step"), "until at least Mar 4, 2027")
    expect tab.texts(css(".workings .number")) == ["$600.00", "$1,000.00", "$500.00", "$300.00"]
    expect tab.is_visible("2 rinses and 1 full wash")
    expect tab.is_visible("To clean up after Dal and Korma")
    expect tab.is_visible("$600.00 × $500.00 ÷ $1,000.00, rounded down")

    tab.visit("/charges/{factory.alder}/{friday.id}")
    expect tab.is_visible("You have no such statement.")
  })
}

test "on a day that saved nothing, a buyer sees the excess as the factory's own" with test_tabs {
  play(() => {
    (factory, friday) = with_figures()
    friday.add([cleaning(:full_wash, 650)])
    friday.send()
    tab = factory.al.open_statement(friday)
    expect tab.texts(css(".stats dd")) == ["$300.00", "$0.00", "$300.00"]
    expect tab.texts(css(".workings .number"))
      == ["$1,250.00", "$1,000.00", "$300.00", "$250.00", "$300.00"]
    expect tab.is_visible("No brand pays more than its stand-alone cost")
  })
}

test "a buyer questions a charge, a planner answers, and the buyer accepts" with test_tabs {
  play(() => {
    (factory, friday) = with_statements()
    address: Text = "/charges/{factory.tiffin}/{friday.id}"
    (tess, pat) = (factory.tess.open_tab(address), factory.pat.open_tab(address))
    expect not pat.is_visible("Accept $300.00") and not pat.is_visible("Send answer")

    tess.type("Your question", "Why $500 alone?")
    tess.set_network(:lost_reply(1))
    tess.click("Question this charge")
    wait(20s)
    expect not tess.is_visible("Send answer")
    pat.type("Your answer", "Korma has nuts.")
    pat.click("Send answer")
    expect becomes_true(15s, () => tess.is_visible("Korma has nuts."))

    tess.reload()
    tess.click("Accept $300.00")
    expect tess.texts(css(".act"))
      == ["pat sent a charge of $300.00", "tess asked", "pat answered", "tess accepted $300.00"]
  })
}

test "a buyer can't accept a correction that they haven't seen" {
  play(() => {
    (factory, friday) = with_statements()
    (tess, seen) = (factory.tess, friday.seen(factory.tiffin))
    friday.set_figure(factory.tiffin, 700)
    friday.send()
    expect tess.send(Server.statements.accept(seen)) fails e and e.code == "changed_elsewhere"
  })
}

test "an answer doesn't cover a question that the planner hasn't seen" {
  play(() => {
    (factory, friday) = with_statements()
    tess = factory.tess
    expect friday.answer(factory.tiffin, "Hello.") fails e
      and e.message == "No question is waiting for an answer now."

    tess.ask(friday)
    seen = friday.seen(factory.tiffin)
    tess.ask(friday, "And the rinses?")
    expect factory.pat.send(Server.statements.answer(seen, "Nuts.")) fails e
      and e.code == "changed_elsewhere"
  })
}

test "nobody else can speak for a brand, and its buyer can't answer themselves" {
  play(() => {
    (factory, friday) = with_statements()
    (tess, al) = (factory.tess, factory.al)
    asking = Server.statements.ask(factory.tiffin, friday.id, "Why?")
    for call in [copy asking, Server.statements.accept(friday.seen(factory.tiffin))] {
      expect al.send(call) fails e and e.kind is :not_found
      expect factory.pat.send(call) fails e and e.kind is :forbidden
    }

    tess.send(asking)
    expect tess.send(Server.statements.answer(friday.seen(factory.tiffin), "No idea.")) fails e
      and e.kind is :forbidden
  })
}

test "a statement takes 50 questions" {
  play(() => {
    (factory, friday) = with_statements()
    for _ in 0..50 { factory.tess.ask(friday) }
    expect factory.tess.ask(friday) fails e and e.message.contains("more than 50 questions")
  })
}

test "a corrected charge can be questioned, even if the old one had its 50 questions" {
  play(() => {
    (factory, friday) = with_statements()
    for _ in 0..50 { factory.tess.ask(friday) }
    friday.answer(factory.tiffin, "Nuts.")
    friday.set_figure(factory.tiffin, 5_500)
    friday.send()
    expect friday.statement(factory.tiffin).version.bill.charge == 550

    for _ in 0..50 { factory.tess.ask(friday) }
    expect factory.tess.ask(friday) fails e and e.message.contains("more than 50 questions")
  })
}
