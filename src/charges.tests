import test_tabs { css }
import server/scenarios
import ./helpers { buyer, move_buyer, with_history, with_statements }
import ./main { play }

with scenarios

test "a buyer's first screen has their own charges, a month at a time" with test_tabs {
  play(() => {
    factory = with_history()
    tab = buyer("tom", factory.tiffin).open_tab("/")
    expect tab.texts(css("header nav a")) == ["Charges"]
    expect tab.texts(css(".to-do a")) == ["Jan 31, 2027, Line 1", "Feb 1, 2027, Line 1"]
    expect tab.texts(css(".to-do .number")) == ["$20.00", "$45.00"]
    expect tab.texts(css("tbody tr:last-child td"))
      == ["Feb 1, 2027", "Line 1", "Dal", "Closing soon", "$60.00", "$15.00", "$45.00"]
    expect tab.texts(css(".charge")) == ["$100.00", "$300.00", "$45.00"]
    expect tab.texts(css(".saving")) == ["$0.00", "$200.00", "$15.00"]
    expect tab.texts(css(".stats dd"))
      == ["$445.00", "$45.00 isn't final yet", "$215.00", "$660.00"]

    tab.click("Previous month")
    expect tab.is_visible("January 2027") and tab.texts(css(".charge")) == ["$20.00"]
    tab.click("Download CSV")
    expect tab.downloads()[0].name == "charges-2027-01.csv"
    expect tab.downloads()[0].text().lines()[1..]
      == ["2027-01-31,Tiffin,Line 1,Dal,Closing soon,50.00,30.00,20.00,Statement"]

    tab.click("Previous month")
    expect tab.is_visible("There are no charges in this month.")
  })
}

test "a planner sees the open questions, and totals that follow a search" with test_tabs {
  play(() => {
    (factory, friday) = with_statements()
    factory.al.ask(friday)
    tab = factory.pat.open_tab("/")
    expect tab.is_visible("1 brand is waiting for an answer.")
    expect tab.is_visible("$600.00 of cleaning, 3 brands")

    tab.click("Charges")
    expect tab.texts(css(".to-do small")) == ["Alder"]
    expect tab.texts(css(".stats dd"))[0] == "$600.00"
    tab.type("Search", "verde")
    scenarios.wait(1s)
    expect tab.texts(css(".stats dd"))[0] == "$120.00"
  })
}

test "a buyer who is taken off a brand loses its charges" with test_tabs {
  play(() => {
    (factory, _) = with_statements()
    tess = factory.tess
    move_buyer(factory.pat, "tess", none)
    expect tess.send(Server.charges.of_month(none)).charges.is_empty()
    expect tess.send(Server.charges.to_do()).is_empty()
    expect tess.open_tab("/")
      .is_visible("You haven't been given a brand yet. Ask the factory's planner.")
  })
}
