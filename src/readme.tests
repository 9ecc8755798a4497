// Follows "A first day" in README.md, step by step.
import test_tabs { BrowserTab, css, open_tab }
import server/scenarios { becomes_true, checkpoint }
import ./helpers { mailed_code, next_step, sign_in_by_form }
import ./main { play }

fn private_window(address: Str) -> BrowserTab { open_tab(address, browser: "private") }

fn add_run(tab: BrowserTab, brand: Str, recipe: Str) {
  tab.type("Brand of the new run", brand)
  tab.type("Recipe of the new run", recipe)
  tab.click("Add run")
}

test "README's first day can be followed from an empty server to a closed day"
    with scenarios, test_tabs {
  set_time_limit(3m)
  play(() => {
    (tab, since) = (open_tab("/"), checkpoint())
    sign_in_by_form(tab, "admin", "a-password")
    tab.click("Brands")
    for (brand, name) in [("Alder", "Al"), ("Tiffin", "Tess")] {
      tab.type("New brand", brand)
      tab.click("Add brand")
      tab.click("Invite a buyer for {brand}")
      tab.type("Their name", name)
      tab.type("Their email", "{name.lower_ascii()}@example.com")
      tab.click("Send invitation")

      theirs = private_window("/reset#{mailed_code(name, since)}")
      theirs.type("Password", "a-password")
      theirs.click("Set password")
    }

    for button in ["Days", "New day", "Start the day"] { tab.click(button) }
    add_run(tab, "Alder", "Fish pie")
    tab.type("Kind of the new cleaning", "Full wash")
    tab.type("Cost of the new cleaning", "600")
    tab.click("Add cleaning")
    add_run(tab, "Tiffin", "Chicken korma")
    for (brand, cost) in [("Alder", "300"), ("Tiffin", "500")] {
      tab.type("Stand-alone cost for {brand}", cost)
      tab.click("Save cost for {brand}")
    }

    expect tab.texts(css(".charge")) == ["$225.00", "$375.00"]
    expect tab.texts(css(".saving")) == ["$75.00", "$125.00"]
    tab.click("Send statements")

    for (name, charge) in [("al", "$225.00"), ("tess", "$375.00")] {
      theirs = private_window("/")
      sign_in_by_form(theirs, name, "a-password")
      expect theirs.is_visible("For you to review")
      theirs.click(css(".to-do a"))
      theirs.click("Accept {charge}")
      theirs.click("Sign out")
    }

    expect becomes_true(15s, () => tab.is_visible("Close the day"))
    tab.click("Close the day")
    tab.click("Close it for good")
    expect next_step(tab) == "This day has been closed, and its charges are final."
    tab.click("Charges")
    tab.click("Download CSV")
    expect tab.downloads()[0].text().lines()[1..].sorted() == [
      "2027-03-01,Alder,Line 1,Fish pie,Closed,300.00,75.00,225.00,Statement",
      "2027-03-01,Tiffin,Line 1,Chicken korma,Closed,500.00,125.00,375.00,Statement",
    ]
  })
}
