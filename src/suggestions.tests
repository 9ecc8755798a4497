import calls { Edit }
import test_tabs { css }
import server/scenarios { TestClient, wait }
import ./brands
import ./day_reports { Report }
import ./days { heading }
import ./helpers { enter_steps, with_runs }
import ./main { play }
import ./people { invited }
import ./sheet { cleaning, run }
import ./sheets

test "the forms offer a brand's own recipes, and each cleaning's last cost"
    with scenarios, test_tabs {
  play(() => {
    factory = with_runs()
    tab = factory.pat.open_tab("/days/{factory.friday}")
    tab.type("Brand of the new run", "Tiffin")
    tab.type("Recipe of the new run", "a")
    expect tab.texts(css("[role=option]")) == ["Dal", "Korma"]
    tab.click(css("[role=option]", text: "Korma"))
    tab.click("Add run")
    expect tab.texts(css(".step-name")).last() == "Korma"
      and tab.value("Recipe of the new run") == ""

    expect tab.value("Cost of the new cleaning") == "80.00"
    tab.type("Kind of the new cleaning", "Full wash")
    tab.click("Add cleaning")
    expect tab.texts(css(".step .number")).last() == "$450.00"
    expect tab.value("Cost of the new cleaning") == "80.00"
  })
}

const cost_field = "Cost of the new cleaning"

// Pat's Line 1 has a $450 wash, and the day before had a $70 rinse. Sam has since started Line 2.
data Scene { pat: TestClient, sam: TestClient, line_1: Text, line_2: Text }

fn Scene.new() -> Scene {
  (pat, sam) = (invited("pat", :planner).0, invited("sam", :planner).0)
  (alder, tiffin) = (pat.send(Server.brands.add("Alder")), pat.send(Server.brands.add("Tiffin")))
  enter_steps(pat, pat.send(Server.days.start(heading("2027-02-25"))), [cleaning(:rinse, 70)])
  line_1 = pat.send(Server.days.start(heading("2027-02-26")))
  enter_steps(pat, line_1, [
    run(alder, "Fish cakes"),
    run(tiffin, "Chicken korma"),
    cleaning(:full_wash, 450),
  ])

  _ = pat.send(Server.sheets.set_stand_alone(line_1, alder, Edit.of(none, some(300))))
  _ = pat.send(Server.sheets.set_stand_alone(line_1, tiffin, Edit.of(none, some(500))))
  Scene { pat, sam, line_1, line_2: sam.send(Server.days.start(heading("2027-02-26", "Line 2"))) }
}

fn Scene.report(self) -> Report { @pat.send(Server.day_reports.one(@line_1)) }

test "a colleague's cleaning doesn't change the cost that a planner was offered"
    with scenarios, test_tabs {
  play(() => {
    scene = Scene()
    tab = scene.pat.open_tab("/days/{scene.line_1}")
    expect tab.value(cost_field) == "70.00"
    enter_steps(scene.sam, scene.line_2, [cleaning(:rinse, 190)])
    wait(10s)
    expect tab.value(cost_field) == "70.00"

    tab.type("Note on the new cleaning", "Swab test failed")
    tab.click("Add cleaning")
    tab.click("Send statements")
    expect scene.report().cleaning == 520
    expect scene.report().statements.map(it => it.charge) == [195, 325]

    tab.click("Days")
    tab.visit("/days/{scene.line_1}")
    expect tab.value(cost_field) == "190.00"
  })
}
