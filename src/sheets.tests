import test_tabs { css }
import server/scenarios { wait }
import ./helpers { cleaning, enter_steps, run, with_runs }
import ./main { play }

with scenarios

test "a planner adds, corrects and removes runs and cleanings" with test_tabs {
  play(() => {
    factory = with_runs()
    tab = factory.pat.open_tab("/days/{factory.friday}")
    expect tab.count(css(".step .warning")) == 1
    expect tab.has_text(css(".step:has(.warning)"), "Fish pie")

    tab.type("Brand of the new run", "Alder")
    tab.type("Recipe of the new run", "Stew")
    tab.click("Add run")
    tab.type("Cost of the new cleaning", "-5")
    tab.click("Add cleaning")
    expect tab.is_visible("Enter a cost from 0 to 1,000,000.")
    tab.type("Cost of the new cleaning", "62.5")
    tab.click("Add cleaning")

    tab.click("Edit Full wash")
    tab.type("Cost in dollars", "1200")
    tab.click("Save")
    tab.click("Edit Dal")
    tab.type("Brand", "Casa Verde")
    tab.click("Save")
    tab.click("Remove Bean chili")

    expect tab.texts(css(".step-name"))
      == ["Korma", "Rinse", "Dal", "Rinse", "Fish pie", "Full wash", "Stew", "Rinse"]
    expect tab.texts(css(".step .brand-name")) == ["Tiffin", "Casa Verde", "Alder", "Alder"]
    expect tab.texts(css(".step .number")) == ["$70.00", "$80.00", "$1,200.00", "$62.50"]
    expect tab.count(css(".step .warning")) == 0
  })
}

test "a run that's moved down or up stays there" with test_tabs {
  play(() => {
    factory = with_runs()
    tab = factory.pat.open_tab("/days/{factory.friday}")
    for (handle, arrow) in [("Move Korma", "arrowdown"), ("Move Fish pie", "arrowup")] {
      tab.click(handle)
      tab.press(arrow)
      tab.press("enter")
    }

    tab.reload()
    expect tab.texts(css(".step-name"))
      == ["Rinse", "Korma", "Dal", "Rinse", "Fish pie", "Bean chili", "Full wash"]
  })
}

test "a cleaning is added once, whatever the network does" with test_tabs {
  play(() => {
    factory = with_runs()
    tab = factory.pat.open_tab("/days/{factory.friday}")
    tab.type("Cost of the new cleaning", "50")
    tab.set_network(each(:lost_request(1), :lost_reply(1), :repeat(5s)))
    tab.click("Add cleaning")
    wait(45s)
    expect factory.entry().sheet.cleaning_cost() == 650
  })
}

test "a screen that's out of date can't undo a colleague's change" {
  play(() => {
    factory = with_runs()
    (pat, friday, seen) = (copy factory.pat, factory.friday, copy factory.entry().sheet.steps[1])
    correction =
      Server.sheets.change_step(friday, seen.id, Edit.of(seen.work, cleaning(:rinse, 75)))
    _ = pat.send(
      Server.sheets.change_step(friday, seen.id, Edit.of(seen.work, cleaning(:full_wash, 400)))
    )
    expect pat.send(correction) fails e and e.code == "changed_elsewhere"
    expect pat.send(Server.sheets.remove_step(friday, Seen.of(seen))) fails e
      and e.code == "changed_elsewhere"

    pat.send(Server.sheets.remove_step(friday, Seen.of(factory.entry().sheet.steps[1])))
    expect pat.send(Server.sheets.move_step(friday, seen.id, none)) fails e
      and e.message == "Someone else has just removed that run or cleaning."
  })
}

test "a run needs a real brand, and a day has a limit" {
  play(() => {
    factory = with_runs()
    expect enter_steps(factory.pat, factory.friday, [run("factory", "Soup")]) fails e
      and e.message == "There's no such brand."

    rinse = Server.sheets.add_cleaning(factory.friday, Cleaning { kind: :rinse, cost: 1 })
    for _ in 7..200 { factory.pat.send(rinse) }
    expect factory.pat.send(rinse) fails e and e.message.contains("more than 200")
  })
}
