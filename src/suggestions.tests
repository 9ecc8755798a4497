import test_tabs { css }
import server/scenarios
import ./helpers { with_runs }
import ./main { play }

test "the forms offer a brand's own recipes, and each cleaning's last cost"
    with scenarios, test_tabs {
  play(() => {
    factory = with_runs()
    tab = factory.pat.open_tab("/days/{factory.friday}")
    tab.type("Brand of the new run", "Tiffin")
    tab.type("Recipe of the new run", "a")
    expect tab.texts(css("[role=option]")) == ["Dal", "Korma"]
    tab.click(css("[role=option]", text: "Korma"))
    tab.click("Add run")
    expect tab.texts(css(".step-name")).last() == "Korma"
      and tab.value("Recipe of the new run") == ""

    expect tab.value("Cost of the new cleaning") == "80.00"
    tab.type("Kind of the new cleaning", "Full wash")
    tab.click("Add cleaning")
    expect tab.texts(css(".step .number")).last() == "$450.00"
    expect tab.value("Cost of the new cleaning") == "80.00"
  })
}
