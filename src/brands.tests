import test_tabs { css }
import server/scenarios { anonymous }
import ./helpers { joined, signed_in }
import ./main { play }

test "a planner adds brands and renames one, but no two share a name" with scenarios, test_tabs {
  play(() => {
    tab = signed_in("admin").open_tab("/brands")
    for name in ["Tiffin", "Alder", " ALDER "] {
      tab.type("New brand", name)
      tab.click("Add brand")
    }

    expect tab.is_visible("There's already a brand called Alder.")
    expect tab.texts(css("li .brand-name")) == ["Alder", "Tiffin"]

    tab.click("Rename Alder")
    tab.type("Name", "tiffin")
    tab.click("Save")
    expect tab.is_visible("There's already a brand called Tiffin.")
    tab.type("Name", "Willow")
    tab.click("Save")
    expect tab.texts(css("li .brand-name")) == ["Tiffin", "Willow"]
  })
}

test "only planners can list the brands or add one" with scenarios {
  play(() => {
    buyer = joined("bo")
    expect buyer.send(Server.brands.list()) fails e and e.kind is :forbidden
    expect buyer.send(Server.brands.add("Mine")) fails e and e.kind is :forbidden
    expect anonymous().send(Server.brands.list()) fails e and e.kind is :signed_out
  })
}
