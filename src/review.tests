import calls { Edit }
import test_tabs { css }
import server/scenarios { anonymous }
import ./days
import ./helpers {
  buyer, heading, id_of, invited, mailed_code, send_day, signed_in, with_figures, with_runs,
  with_statements,
}
import ./main { play }
import ./people
import ./sheets
import ./statements
import ./account
import ./reset

with scenarios

test "a buyer sees their statement once it's sent, and nobody else's" {
  play(() => {
    factory = with_figures()
    tess = buyer("tess", factory.tiffin)
    reading = Server.statements.one(factory.tiffin, factory.friday)
    expect tess.send(reading) fails e and e.kind is :not_found

    factory.send()
    expect tess.send(reading).version.bill.charge == 300
    expect buyer("al", factory.alder).send(reading) fails e and e.kind is :not_found
    expect invited("bo").0.send(reading) fails e and e.kind is :not_found
    expect anonymous().send(reading) fails e and e.kind is :signed_out
  })
}

test "a day isn't sent while a figure is missing, or from a screen that's out of date" {
  play(() => {
    factory = with_runs()
    factory.set_figure(factory.tiffin, 500)
    factory.set_figure(factory.alder, 300)
    expect factory.send() fails e and e.message == "Enter every brand's stand-alone cost first."

    factory.set_figure(factory.verde, 200)
    seen = Seen.of(factory.entry())
    factory.set_figure(factory.verde, 2_000)
    expect factory.pat.send(Server.review.send(seen)) fails e and e.code == "changed_elsewhere"
  })
}

test "an edit reaches buyers only as a correction, and a day that was sent can't be deleted" {
  play(() => {
    factory = with_statements()
    factory.set_figure(factory.verde, 400)
    expect factory.statement(factory.tiffin).version.bill.charge == 300

    factory.send()
    factory.send()
    expect factory.statement(factory.tiffin).history.map(event => event.act)
      == [:sent(300), :corrected(250)]
    expect factory.pat.send(Server.days.delete(Seen.of(factory.entry()))) fails e
      and e.message == "This day has been sent to its buyers, so it can't be deleted."
  })
}

test "a day that was sent by mistake can be corrected to nothing" {
  play(() => {
    factory = with_statements()
    for step in factory.entry().sheet.steps {
      factory.pat.send(Server.sheets.remove_step(factory.friday, Seen.of(step)))
    }

    factory.send()
    expect factory.statement(factory.alder).version.bill
      == Bill { heading: factory.entry().heading }
  })
}

test "a planner sends a day, and is reminded to send a later change" with test_tabs {
  play(() => {
    factory = with_figures()
    _ = buyer("tess", factory.tiffin)
    tab = factory.pat.open_tab("/days/{factory.friday}")
    expect tab.has_text(css(".alert"), "no buyer to review the charge for Alder and Casa Verde.")
    tab.click("Send statements")
    expect tab.has_text(css(".next-step"), "Buyers have until Mar 4, 2027")

    tab.type("Stand-alone cost for Casa Verde", "400")
    tab.click("Save cost for Casa Verde")
    expect tab.texts(css(".sent .number")) == ["$180.00", "$120.00", "$300.00"]
    tab.click("Send corrections")
    expect tab.texts(css(".sent .number")) == ["$150.00", "$200.00", "$250.00"]

    tab.click("Remove Fish pie")
    tab.click("Send corrections")
    tab.click("Statement for Alder")
    expect tab.is_visible("This brand's runs were taken off the day, so there's nothing to pay.")
  })
}

test "a day isn't sent if it's empty, or hasn't happened yet" {
  play(() => {
    factory = with_figures()
    change = Edit.of(factory.entry().heading, heading(each("2027-03-02", "9999-12-31")))
    _ = factory.pat.send(Server.days.set_heading(factory.friday, change))
    expect factory.send() fails e and e.message == "This day hasn't happened yet. Check its date."
    expect send_day(factory.pat, heading("2027-02-01"), [], 60) fails e
      and e.message == "Enter the day's runs first."
    _ = send_day(factory.pat, heading("2027-03-01"), [(factory.alder, "Stew", 90)], 60)
  })
}

test "a planner is warned of a brand whose only buyer never took up their invitation"
    with test_tabs {
  play(() => {
    factory = with_figures()
    _ = (buyer("al", factory.alder), buyer("vi", factory.verde))
    factory.pat.send(Server.people.invite("tess", "tess@example.com", :buyer, factory.tiffin))
    expect factory.pat.open_tab("/days/{factory.friday}").texts(css(".alert"))
      == ["There's no buyer to review the charge for Tiffin. Invite one"]
  })
}

type BuyerStep = joins | is_disabled | is_enabled | leaves | returns
type BuyerSteps = List<BuyerStep> where it.size <= 4

test "both screens warn of a brand just when nobody can open its statement" (steps: BuyerSteps)
    with test_tabs {
  set_time_limit(5m)
  play(() => {
    (factory, since) = (with_statements(), scenarios.checkpoint())
    pat = copy factory.pat
    pat.send(Server.people.invite("tess", "tess@example.com", :buyer, factory.tiffin))
    (id, code) = (id_of(pat, "tess"), mailed_code("tess", since))
    for step in steps {
      brand_id = pat.send(Server.people.list()).first_where(it => it.id == id)?.brand_id
      _ = match step {
        :joins => anonymous().post_call(Server.reset.set_password(code, "a-password"))
        :is_disabled => pat.post_call(Server.people.set_disabled(id, true))
        :is_enabled => pat.post_call(Server.people.set_disabled(id, false))
        :leaves => pat.post_call(Server.people.set_brand(id, Edit.of(brand_id, none)))
        :returns =>
          pat.post_call(Server.people.set_brand(id, Edit.of(brand_id, some(factory.tiffin))))
      }
    }

    signing_in = anonymous().post_call(Server.account.sign_in("tess@example.com", "a-password"))
    can_open = signing_in.status() == 200
      and signed_in("tess").send(Server.statements.one(factory.tiffin, factory.friday)) succeeds

    tab = pat.open_tab("/days/{factory.friday}")
    expect tab.has_text(css(".alert"), "Tiffin") != can_open
    tab.click("Brands")
    expect tab.count(css("li .warning")) == if can_open { 2 } else { 3 }
  })
}

test "a day can't be sent while its screen shows a figure that hasn't been saved" with test_tabs {
  play(() => {
    factory = with_figures()
    tab = factory.pat.open_tab("/days/{factory.friday}")
    tab.type("Stand-alone cost for Alder", "100")
    expect tab.texts(css(".next-step")) == ["Save the stand-alone cost for Alder."]
    tab.click("Save cost for Alder")
    tab.click("Send statements")
    expect factory.statement(factory.alder).version.bill.charge == 75
  })
}

table Typed | text: Str {
  same      | "300"
  other     | "100"
  blank     | ""
  mistyped  | "3OO"
}

type Readiness = to_send | to_correct | to_close

test "a day's next step is offered just when the figures on its screen are the saved ones" (
  readiness: Readiness,
  earlier: Typed,
  last: Typed,
) with test_tabs {
  set_time_limit(5m)
  play(() => {
    factory = with_figures()
    if readiness is not :to_send { factory.send() }
    if readiness is :to_correct { factory.set_figure(factory.verde, 400) }
    if readiness is :to_close { scenarios.wait(73h) }

    tab = factory.pat.open_tab("/days/{factory.friday}")
    for typed in [earlier, last] { tab.type("Stand-alone cost for Alder", typed.text) }
    expect tab.count(css(".next-step button")) == if last is :same { 1 } else { 0 }

    // A figure that was never saved goes with its brand's last run.
    tab.click("Remove Fish pie")
    expect tab.count(css(".next-step button")) == 1
  })
}

test "a colleague's figure isn't taken for unsaved typing, but typing that's put back is"
    with test_tabs {
  play(() => {
    factory = with_figures()
    tab = factory.pat.open_tab("/days/{factory.friday}")
    factory.set_figure(factory.alder, 100)
    expect scenarios.becomes_true(15s, () => tab.value("Stand-alone cost for Alder") == "100.00")
    expect tab.is_visible("Send statements")

    tab.type("Stand-alone cost for Alder", "90")
    scenarios.wait(5s)
    tab.reload()
    expect tab.value("Stand-alone cost for Alder") == "90" and not tab.is_visible("Send statements")
  })
}
