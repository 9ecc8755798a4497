import test_tabs { css }
import server/scenarios { wait }
import ./helpers { cleaning, run, with_runs }
import ./main { play }

with scenarios

test "a planner adds, corrects and removes runs and cleanings" with test_tabs {
  play(() => {
    (_, friday) = with_runs()
    tab = friday.open_tab()
    expect tab.count(css(".step .warning")) == 1
    expect tab.has_text(css(".step:has(.warning)"), "Fish pie")

    tab.type("Brand of the new run", "Alder")
    tab.type("Recipe of the new run", "Stew")
    tab.click("Add run")
    tab.type("Cost of the new cleaning", "-5")
    tab.click("Add cleaning")
    expect tab.is_visible("Enter a cost from 0 to 1,000,000.")
    tab.type("Cost of the new cleaning", "62.5")
    tab.click("Add cleaning")

    tab.click("Edit Full wash")
    tab.type("Cost in dollars", "1200")
    tab.click("Save")
    tab.click("Edit Dal")
    tab.type("Brand", "Casa Verde")
    tab.click("Save")
    tab.click("Remove Bean chili")

    expect tab.texts(css(".step-name"))
      == ["Korma", "Rinse", "Dal", "Rinse", "Fish pie", "Full wash", "Stew", "Rinse"]
    expect tab.texts(css(".step .brand-name")) == ["Tiffin", "Casa Verde", "Alder", "Alder"]
    expect tab.texts(css(".step .number")) == ["$70.00", "$80.00", "$1,200.00", "$62.50"]
    expect tab.count(css(".step .warning")) == 0
  })
}

test "a run that's moved down or up stays there" with test_tabs {
  play(() => {
    (_, friday) = with_runs()
    tab = friday.open_tab()
    for (handle, arrow) in [("Move Korma", "arrowdown"), ("Move Fish pie", "arrowup")] {
      tab.click(handle)
      tab.press(arrow)
      tab.press("enter")
    }

    tab.reload()
    expect tab.texts(css(".step-name"))
      == ["Rinse", "Korma", "Dal", "Rinse", "Fish pie", "Bean chili", "Full wash"]
  })
}

test "a cleaning is added once, whatever the network does" with test_tabs {
  play(() => {
    (_, friday) = with_runs()
    tab = friday.open_tab()
    tab.type("Cost of the new cleaning", "50")
    tab.set_network(each(:lost_request(1), :lost_reply(1), :repeat(5s)))
    tab.click("Add cleaning")
    wait(45s)
    expect friday.entry().sheet.cleaning_cost() == 650
  })
}

test "a screen that's out of date can't undo a colleague's change" {
  play(() => {
    (_, friday) = with_runs()
    seen = copy friday.steps()[1]
    friday.change(seen, cleaning(:full_wash, 400))
    expect friday.change(seen, cleaning(:rinse, 75)) fails e and e.code == "changed_elsewhere"
    expect friday.remove(seen) fails e and e.code == "changed_elsewhere"

    friday.remove(friday.steps()[1])
    expect friday.move(seen) fails e
      and e.message == "Someone else has just removed that run or cleaning."
  })
}

test "a run needs a real brand, and a day has a limit" {
  play(() => {
    (_, friday) = with_runs()
    expect friday.add([run("factory", "Soup")]) fails e and e.message == "There's no such brand."

    friday.add(List.filled(193, cleaning(:rinse, 1)))
    expect friday.add([cleaning(:rinse, 1)]) fails e and e.message.contains("more than 200")
  })
}
