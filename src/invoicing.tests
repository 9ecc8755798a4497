// How adjustments are listed, added up and downloaded.
import csv
import test_tabs { css }
import time { YearMonth }
import server/scenarios { TestClient, wait }
import ./charges { Charge }
import ./helpers { run, with_closed_day }
import ./main { play }

with scenarios

fn rows_in(reader: TestClient, month: Str) -> List<Charge> {
  reader.send(Server.charges.of_month(YearMonth.parse(month) else panic("that's a month"))).charges
}

fn amounts_in(reader: TestClient, month: Str) -> List<Text> {
  rows_in(reader, month).map(it => Text("{it.brand_name} {it.charge} {it.status.name}")).sorted()
}

test "a credit is listed in the month that it's sent, and its day's month is as it was"
    with test_tabs {
  play(() => {
    (factory, friday) = with_closed_day()
    february = rows_in(factory.pat, "2027-02")
    amendment = friday.amend_wash(400)
    tab = factory.tess.open_tab("/")
    expect tab.is_visible("March 2027")
    expect tab.texts(css(".to-do a")) == ["Feb 26, 2027, Line 1, Adjustment 1"]
    expect tab.texts(css(".stats dd"))
      == ["-$125.00", "-$125.00 isn't final yet", "$125.00", "$0.00"]
    expect tab.texts(css("tbody .mark")) == ["Adjustment 1"]
    expect rows_in(factory.vera.client, "2027-03").is_empty()

    factory.settle(amendment)
    tab.reload()
    expect tab.texts(css(".stats dd")) == ["-$125.00", "$125.00", "$0.00"]
    tab.click("Download CSV")
    expect tab.downloads()[0].text().lines() == [
      "Date,Brand,Line,Recipes,Status,If run alone,Saved,Charge,Kind",
      "2027-02-26,Tiffin,Line 1,Chicken korma,Closed,0.00,125.00,-125.00,Adjustment 1",
    ]

    tab.click("Previous month")
    expect tab.texts(css(".charge")) == ["$375.00"] and rows_in(factory.pat, "2027-02") == february
  })
}

test "beside a credit, a recipe still can't run as a formula" with test_tabs {
  play(() => {
    (factory, friday) = with_closed_day()
    amendment = friday.amend_wash(400)
    amendment.add([run(factory.tiffin, "=1+\"2\"")])
    amendment.send()
    tab = factory.tess.open_tab("/")
    tab.click("Download CSV")
    text = tab.downloads()[0].text()
    expect csv.rows(text, ',')[1][3..5] == ["'=1+\"2\", Chicken korma", "To review"]
    expect text.ends_with(",0.00,125.00,-125.00,Adjustment 1\r\n")
  })
}

test "an adjustment's three amounts are differences, so a day's rows add up to its standing figures" {
  play(() => {
    (factory, friday) = with_closed_day()
    first = friday.amend_wash(400)
    factory.settle(first)
    second = friday.amend()
    second.set_figure(factory.tiffin, 60)
    second.give_reason("A figure was wrong")
    second.send()
    factory.settle(second)

    march = rows_in(factory.tess.client, "2027-03")
    expect march.map(it => it.mark) == [some("Adjustment 1"), some("Adjustment 2")]
    expect (march[1].stand_alone, march[1].saving, march[1].charge) == (-440, -250, -190)
    expect (rows_in(factory.tess.client, "2027-02") + march).sum(it => it.charge) == 60

    listing = Server.charges.adjustments(factory.tiffin, friday.id)
    for reader in [factory.tess.client, factory.pat] { expect reader.send(listing) == march }
    expect factory.al.send(listing).is_empty()
  })
}

test "an adjustment stays in the month in which its brand was first sent it" with test_tabs {
  play(() => {
    var (factory, friday) = with_closed_day()
    wait(24h * 21 + 14h)
    factory.sign_in_again()
    amendment = friday.by(factory.pat).amend_wash(400)
    expect "{factory.al.statement(amendment).history[0].at}".starts_with("2027-03-31T23:0")
    factory.accept_all(amendment)

    wait(2h)
    amendment.add_run(factory.verde, "Bean chili", 200)
    amendment.set_wash(600)
    amendment.send()
    expect amounts_in(factory.pat, "2027-03") == ["Alder -45.00 waiting", "Tiffin -75.00 waiting"]
    expect amounts_in(factory.pat, "2027-04") == ["Casa Verde 120.00 waiting"]

    amendment.take_off(factory.verde)
    amendment.send()
    expect amounts_in(factory.pat, "2027-03") == ["Alder 0.00 waiting", "Tiffin 0.00 waiting"]
    expect amounts_in(factory.pat, "2027-04") == ["Casa Verde 0.00 waiting"]
    expect factory.tess.open_tab("/").texts(css(".stats dd"))[..2]
      == ["$0.00", "This isn't final yet"]
    expect amendment.delete() fails e and e.message.contains("so it can't be deleted")
    expect amendment.close() fails e and e.message.starts_with("Each brand has to accept")
    factory.settle(amendment)
  })
}
