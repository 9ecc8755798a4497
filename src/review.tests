import calls { Edit }
import test_tabs { css }
import server/scenarios { anonymous }
import ./helpers {
  cleaning, Factory, heading, id_of, invited, mailed_code, move_buyer, next_step, person, run,
  send_day, signed_in, start_day, wait_until, with_figures, with_runs, with_statements,
}
import ./main { play }
import ./people
import ./statements
import ./account
import ./reset

with scenarios

test "a buyer sees their statement once it's sent, and nobody else's" {
  play(() => {
    (factory, friday) = with_figures()
    tess = factory.tess
    reading = Server.statements.one(factory.tiffin, friday.id)
    expect tess.send(reading) fails e and e.kind is :not_found

    friday.send()
    expect tess.send(reading).version.bill.charge == 300
    expect factory.al.send(reading) fails e and e.kind is :not_found
    expect invited("bo").0.send(reading) fails e and e.kind is :not_found
    expect anonymous().send(reading) fails e and e.kind is :signed_out
  })
}

test "a day isn't sent while a figure is missing, or from a screen that's out of date" {
  play(() => {
    (factory, friday) = with_runs()
    friday.set_figure(factory.tiffin, 500)
    friday.set_figure(factory.alder, 300)
    expect friday.send() fails e and e.message == "Enter every brand's stand-alone cost first."

    friday.set_figure(factory.verde, 200)
    seen = Seen.of(friday.entry())
    friday.set_figure(factory.verde, 2_000)
    expect factory.pat.send(Server.review.send(seen)) fails e and e.code == "changed_elsewhere"
  })
}

test "an edit reaches buyers only as a correction, and a day that was sent can't be deleted" {
  play(() => {
    (factory, friday) = with_statements()
    friday.set_figure(factory.verde, 400)
    expect friday.statement(factory.tiffin).version.bill.charge == 300

    friday.send()
    friday.send()
    expect friday.statement(factory.tiffin).history.map(event => event.act)
      == [:sent(300), :corrected(250)]
    expect friday.delete() fails e
      and e.message == "This day has been sent to its buyers, so it can't be deleted."
  })
}

test "a day that was sent by mistake can be corrected to nothing" {
  play(() => {
    (factory, friday) = with_statements()
    for step in friday.steps() { friday.remove(step) }

    friday.send()
    expect friday.statement(factory.alder).version.bill == Bill { heading: friday.entry().heading }
  })
}

test "a planner sends a day, and is reminded to send a later change" with test_tabs {
  play(() => {
    (factory, friday) = with_figures()
    for name in ["al", "vera"] { move_buyer(factory.pat, name, none) }
    tab = friday.open_tab()
    expect tab.has_text(css(".alert"), "no buyer to review the charge for Alder and Casa Verde.")
    tab.click("Send statements")
    expect tab.has_text(css(".next-step"), "Buyers have until Mar 4, 2027")

    tab.type("Stand-alone cost for Casa Verde", "400")
    tab.click("Save cost for Casa Verde")
    expect tab.texts(css(".sent .number")) == ["$180.00", "$120.00", "$300.00"]
    tab.click("Send corrections")
    expect tab.texts(css(".sent .number")) == ["$150.00", "$200.00", "$250.00"]

    tab.click("Remove Fish pie")
    tab.click("Send corrections")
    tab.click("Statement for Alder")
    expect tab.is_visible("This brand's runs were taken off the day, so there's nothing to pay.")
  })
}

test "a day isn't sent if it's empty, or hasn't happened yet" {
  play(() => {
    (factory, friday) = with_figures()
    friday.set_heading(heading(each("2027-03-02", "9999-12-31")))
    expect friday.send() fails e and e.message == "This day hasn't happened yet. Check its date."
    expect send_day(factory.pat, heading("2027-02-01"), [], 60) fails e
      and e.message == "Enter the day's runs first."
    _ = send_day(factory.pat, heading("2027-03-01"), [(factory.alder, "Stew", 90)], 60)
  })
}

test "tomorrow's day is ready on its screen, but isn't sent until its date has come somewhere"
    with test_tabs {
  play(() => {
    factory = Factory()
    tuesday = start_day(factory.pat, heading("2027-03-02"))
    expect tuesday.send() fails e and e.message == "Enter the day's runs first."
    tuesday.add([
      run(factory.alder, "Fish pie"),
      run(factory.tiffin, "Chicken korma"),
      cleaning(:full_wash, 600),
    ])
    expect tuesday.send() fails e and e.message == "Enter every brand's stand-alone cost first."
    tuesday.set_figure(factory.alder, 300)
    tuesday.set_figure(factory.tiffin, 500)
    tab = tuesday.open_tab()
    expect next_step(tab) == "Ready to send to the buyers."
    tab.close()

    wait_until("2027-03-01T09:58:00Z")
    expect tuesday.send() fails e and e.message == "This day hasn't happened yet. Check its date."
    wait_until("2027-03-01T10:00:01Z")
    tuesday.send()
    expect tuesday.amounts() == ["Alder 225.00", "Tiffin 375.00"]
  })
}

test "a planner is warned of a brand whose only buyer never took up their invitation"
    with test_tabs {
  play(() => {
    (factory, friday) = with_figures()
    move_buyer(factory.pat, "tess", none)
    factory.pat.send(Server.people.invite("tia", "tia@example.com", :buyer, factory.tiffin))
    expect friday.open_tab().texts(css(".alert"))
      == ["There's no buyer to review the charge for Tiffin. Invite one"]
  })
}

type BuyerStep = joins | is_disabled | is_enabled | leaves | returns
type BuyerSteps = List<BuyerStep> where it.size <= 4

test "both screens warn of a brand just when nobody can open its statement" (steps: BuyerSteps)
    with test_tabs {
  set_time_limit(5m)
  play(() => {
    (factory, friday) = with_statements()
    pat = copy factory.pat
    for name in ["al", "tess", "vera"] { move_buyer(pat, name, none) }
    since = scenarios.checkpoint()
    pat.send(Server.people.invite("tia", "tia@example.com", :buyer, factory.tiffin))
    (id, code) = (id_of(pat, "tia"), mailed_code("tia", since))
    for step in steps {
      brand_id = person(pat, "tia").brand_id
      _ = match step {
        :joins => anonymous().post_call(Server.reset.set_password(code, "a-password"))
        :is_disabled => pat.post_call(Server.people.set_disabled(id, true))
        :is_enabled => pat.post_call(Server.people.set_disabled(id, false))
        :leaves => pat.post_call(Server.people.set_brand(id, Edit.of(brand_id, none)))
        :returns =>
          pat.post_call(Server.people.set_brand(id, Edit.of(brand_id, some(factory.tiffin))))
      }
    }

    signing_in = anonymous().post_call(Server.account.sign_in("tia@example.com", "a-password"))
    can_open = signing_in.status() == 200
      and signed_in("tia").send(Server.statements.one(factory.tiffin, friday.id)) succeeds

    tab = friday.open_tab()
    expect tab.has_text(css(".alert"), "Tiffin") != can_open
    tab.click("Brands")
    expect tab.count(css("li .warning")) == if can_open { 2 } else { 3 }
  })
}

test "a day can't be sent while its screen shows a figure that hasn't been saved" with test_tabs {
  play(() => {
    (factory, friday) = with_figures()
    tab = friday.open_tab()
    tab.type("Stand-alone cost for Alder", "100")
    expect tab.texts(css(".next-step")) == ["Save the stand-alone cost for Alder."]
    tab.click("Save cost for Alder")
    tab.click("Send statements")
    expect friday.statement(factory.alder).version.bill.charge == 75
  })
}

table Typed | text: Str {
  same      | "300"
  other     | "100"
  blank     | ""
  mistyped  | "3OO"
}

type Readiness = to_send | to_correct | to_close

test "a day's next step is offered just when the figures on its screen are the saved ones" (
  readiness: Readiness,
  earlier: Typed,
  last: Typed,
) with test_tabs {
  set_time_limit(5m)
  play(() => {
    (factory, friday) = with_figures()
    if readiness is not :to_send { friday.send() }
    if readiness is :to_correct { friday.set_figure(factory.verde, 400) }
    if readiness is :to_close { scenarios.wait(73h) }

    tab = friday.open_tab()
    for typed in [earlier, last] { tab.type("Stand-alone cost for Alder", typed.text) }
    expect tab.count(css(".next-step button")) == if last is :same { 1 } else { 0 }

    // A figure that was never saved goes with its brand's last run.
    tab.click("Remove Fish pie")
    expect tab.count(css(".next-step button")) == 1
  })
}

test "a colleague's figure isn't taken for unsaved typing, but typing that's put back is"
    with test_tabs {
  play(() => {
    (factory, friday) = with_figures()
    tab = friday.open_tab()
    friday.set_figure(factory.alder, 100)
    expect scenarios.becomes_true(15s, () => tab.value("Stand-alone cost for Alder") == "100.00")
    expect tab.is_visible("Send statements")

    tab.type("Stand-alone cost for Alder", "90")
    scenarios.wait(5s)
    tab.reload()
    expect tab.value("Stand-alone cost for Alder") == "90" and not tab.is_visible("Send statements")
  })
}
