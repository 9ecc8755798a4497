import test_tabs { BrowserTab, css }
import server/scenarios
import ./brands
import ./helpers { cleaning, with_figures, with_history, with_runs }
import ./main { play }

with scenarios

fn enter_figure(tab: BrowserTab, brand: Str, cost: Str) {
  tab.type("Stand-alone cost for {brand}", cost)
  tab.click("Save cost for {brand}")
}

fn has_part(tab: BrowserTab, title: Str, width: Str) -> Bool {
  tab.attribute(css(".bar [title=\"{title}\"]"), "style") is some(style)
    and style.contains("width: {width}")
}

test "charges appear once every brand has a stand-alone cost" with test_tabs {
  play(() => {
    (_, friday) = with_runs()
    tab = friday.open_tab()
    enter_figure(tab, "Tiffin", "500")
    enter_figure(tab, "Alder", "300")
    expect tab.texts(css(".charge")) == ["—", "—", "—"]
    expect tab.texts(css(".stats dd")) == ["$600.00", "—", "—", "—"]

    enter_figure(tab, "Casa Verde", "200")
    expect tab.texts(css(".shares .brand-name")) == ["Alder", "Casa Verde", "Tiffin"]
    expect tab.texts(css(".charge")) == ["$180.00", "$120.00", "$300.00"]
    expect tab.texts(css(".saving")) == ["$120.00", "$80.00", "$200.00"]
    expect tab.texts(css(".stats dd")) == ["$600.00", "$600.00", "$0.00", "$400.00"]
    expect tab.texts(css(".chart .number")) == ["$1,000.00", "$600.00"]
    expect has_part(tab, "Alder: $300.00", "30") and has_part(tab, "Alder: $180.00", "18")

    enter_figure(tab, "Casa Verde", "300")
    expect tab.texts(css(".charge")) == ["$163.63", "$163.63", "$272.72"]
    expect tab.texts(css(".stats dd"))
      == ["$600.00", "$599.98", "$0.02", "From rounding charges down", "$500.02"]
  })
}

test "cleaning beyond the stand-alone costs is shown as the factory's own" with test_tabs {
  play(() => {
    (_, friday) = with_figures()
    friday.add([cleaning(:full_wash, 650)])
    tab = friday.open_tab()
    expect tab.texts(css(".charge")) == ["$300.00", "$200.00", "$500.00"]
    expect tab.texts(css(".stats dd"))
      == ["$1,250.00", "$1,000.00", "$250.00", "Beyond the stand-alone costs", "$0.00"]
    expect has_part(tab, "Factory: $250.00", "20")
  })
}

test "no move of a run or a cleaning changes a charge" {
  play(() => {
    (_, friday) = with_figures()
    steps = friday.steps()
    for moved in steps {
      for next in steps.map(step => some(copy step)) + [none] {
        friday.move(moved, before: next)
        expect friday.report().shares.filter_map(share => share.charge) == [180, 120, 300]
      }
    }
  })
}

test "a brand that didn't run can't be given a stand-alone cost" {
  play(() => {
    (factory, friday) = with_figures()
    idle = factory.pat.send(Server.brands.add("Idle"))
    expect friday.set_figure(idle, 90) fails e and e.message == "That brand has no run on this day."
  })
}

test "closed days leave the cards, and are added up by month" with test_tabs {
  play(() => {
    tab = with_history().pat.open_tab("/days")
    expect tab.texts(css(".day-cards h2")) == ["Feb 1, 2027", "Jan 31, 2027"]
    expect has_part(tab, "Alder: $105.00", "70") and has_part(tab, "Tiffin: $45.00", "30")
    expect tab.is_visible("Closed days, February 2027")
    expect tab.texts(css(".stats dd")) == ["$890.00", "$850.00", "$40.00"]
    expect tab.texts(css("tbody td")) == [
      "Feb 28, 2027", "Line 1", "$290.00", "$250.00", "$40.00",
      "Feb 26, 2027", "Line 1", "$600.00", "$600.00", "$0.00",
    ]

    tab.click("Next month")
    expect tab.is_visible("No day in this month has been closed.")
  })
}

test "a closed day's odd cents are counted as the factory's own" {
  play(() => {
    (factory, friday) = with_figures()
    friday.set_figure(factory.verde, 300)
    friday.send()
    scenarios.wait(73h)
    friday.close()
    expect factory.pat.send(Server.day_reports.closed(none)).days[0].factorys_own == 0.02
  })
}
