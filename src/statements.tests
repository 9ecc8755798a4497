import test_tabs { css }
import server/scenarios
import ./helpers { buyer, enter_steps, with_figures, with_statements }
import ./main { play }
import ./sheet { cleaning }

with scenarios

test "a buyer sees their charge, their saving and the arithmetic" with test_tabs {
  play(() => {
    factory = with_statements()
    tab = buyer("tess", factory.tiffin).open_tab("/charges/{factory.tiffin}/{factory.friday}")
    expect tab.texts(css(".stats dd")) == ["$300.00", "$200.00", "$500.00"]
    expect tab.texts(css(".bar .saved")) == ["40% saved"]
    expect tab.texts(css(".workings .number")) == ["$600.00", "$1,000.00", "$500.00", "$300.00"]
    expect tab.is_visible("2 rinses and 1 full wash")
    expect tab.is_visible("To clean up after Dal and Korma")
    expect tab.is_visible("$600.00 × $500.00 ÷ $1,000.00, rounded down")

    tab.visit("/charges/{factory.alder}/{factory.friday}")
    expect tab.is_visible("You have no such statement.")
  })
}

test "on a day that saved nothing, a buyer sees the excess as the factory's own" with test_tabs {
  play(() => {
    factory = with_figures()
    enter_steps(factory.pat, factory.friday, [cleaning(:full_wash, 650)])
    factory.send()
    tab = buyer("al", factory.alder).open_tab("/charges/{factory.alder}/{factory.friday}")
    expect tab.texts(css(".stats dd")) == ["$300.00", "$0.00", "$300.00"]
    expect tab.texts(css(".workings .number"))
      == ["$1,250.00", "$1,000.00", "$300.00", "$250.00", "$300.00"]
    expect tab.is_visible("No brand pays more than its stand-alone cost")
  })
}
