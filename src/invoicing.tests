// How adjustments are listed, added up and downloaded.
import csv
import test_tabs { BrowserTab, css }
import time { YearMonth }
import server/scenarios { TestClient, wait }
import ./amendments { Scene }
import ./charges { Charge }
import ./helpers { enter_steps, run }
import ./main { play }

with scenarios

fn rows_in(reader: TestClient, month: Str) -> List<Charge> {
  reader.send(Server.charges.of_month(YearMonth.parse(month) else panic("that's a month"))).charges
}

fn amounts_in(reader: TestClient, month: Str) -> List<Text> {
  rows_in(reader, month).map(it => Text("{it.brand_name} {it.charge} {it.status.name}")).sorted()
}

test "a credit is listed in the month that it's sent, and its day's month is as it was"
    with test_tabs {
  play(() => {
    var scene = Scene()
    february = rows_in(scene.pat, "2027-02")
    scene.amend_wash(400)
    tab = scene.tess.open_tab("/")
    expect tab.is_visible("March 2027")
    expect tab.texts(css(".to-do a")) == ["Feb 26, 2027, Line 1, Adjustment 1"]
    expect tab.texts(css(".stats dd"))
      == ["-$125.00", "-$125.00 isn't final yet", "$125.00", "$0.00"]
    expect tab.texts(css("tbody .mark")) == ["Adjustment 1"]
    expect rows_in(scene.vera, "2027-03").is_empty()

    scene.settle()
    tab.reload()
    expect tab.texts(css(".stats dd")) == ["-$125.00", "$125.00", "$0.00"]
    tab.click("Download CSV")
    expect tab.downloads()[0].text().lines() == [
      "Date,Brand,Line,Recipes,Status,If run alone,Saved,Charge,Kind",
      "2027-02-26,Tiffin,Line 1,Chicken korma,Closed,0.00,125.00,-125.00,Adjustment 1",
    ]

    tab.click("Previous month")
    expect tab.texts(css(".charge")) == ["$375.00"] and rows_in(scene.pat, "2027-02") == february
  })
}

test "beside a credit, a recipe still can't run as a formula" with test_tabs {
  play(() => {
    var scene = Scene()
    scene.amend_wash(400)
    enter_steps(scene.pat, scene.id, [run(scene.tiffin, "=1+\"2\"")])
    scene.send()
    tab = scene.tess.open_tab("/")
    tab.click("Download CSV")
    text = tab.downloads()[0].text()
    expect csv.rows(text, ',')[1][3..5] == ["'=1+\"2\", Chicken korma", "To review"]
    expect text.ends_with(",0.00,125.00,-125.00,Adjustment 1\r\n")
  })
}

test "an adjustment's three amounts are differences, so a day's rows add up to its standing figures" {
  play(() => {
    var scene = Scene()
    scene.amend_wash(400)
    scene.settle()
    scene.start()
    scene.set_figure(scene.tiffin, 60)
    scene.give_reason("A figure was wrong")
    scene.send()
    scene.settle()

    march = rows_in(scene.tess, "2027-03")
    expect march.map(it => it.mark) == [some("Adjustment 1"), some("Adjustment 2")]
    expect (march[1].stand_alone, march[1].saving, march[1].charge) == (-440, -250, -190)
    expect (rows_in(scene.tess, "2027-02") + march).sum(it => it.charge) == 60

    listing = Server.charges.adjustments(scene.tiffin, scene.day_id)
    for reader in [scene.tess, scene.pat] { expect reader.send(listing) == march }
    expect scene.al.send(listing).is_empty()
  })
}

test "an adjustment stays in the month in which its brand was first sent it" with test_tabs {
  play(() => {
    var scene = Scene()
    wait(24h * 21 + 14h)
    scene.sign_in_again()
    scene.amend_wash(400)
    expect "{scene.adjustment(scene.alder).history[0].at}".starts_with("2027-03-31T23:0")
    for brand_id in [scene.alder, scene.tiffin] { scene.accept(brand_id) }

    wait(2h)
    scene.add_chili(200)
    scene.set_wash(600)
    scene.send()
    expect amounts_in(scene.pat, "2027-03") == ["Alder -45.00 waiting", "Tiffin -75.00 waiting"]
    expect amounts_in(scene.pat, "2027-04") == ["Casa Verde 120.00 waiting"]

    scene.take_off(scene.verde)
    scene.send()
    expect amounts_in(scene.pat, "2027-03") == ["Alder 0.00 waiting", "Tiffin 0.00 waiting"]
    expect amounts_in(scene.pat, "2027-04") == ["Casa Verde 0.00 waiting"]
    expect scene.tess.open_tab("/").texts(css(".stats dd"))[..2]
      == ["$0.00", "This isn't final yet"]
    expect scene.delete() fails e and e.message.contains("so it can't be deleted")
    expect scene.close() fails e and e.message.starts_with("Each brand has to accept")
    scene.settle()
  })
}
