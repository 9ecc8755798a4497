import tasks
import test_tabs { BrowserTab, css }
import server/scenarios
import ./charges
import ./day_reports
import ./helpers { heading, send_day, signed_in, start_day, with_statements }
import ./main { play }

fn start_by_form(tab: BrowserTab, date: Str, line: Str) {
  tab.click("Days")
  tab.click("New day")
  tab.type("Date", date)
  tab.type("Line", line)
  tab.click("Start the day")
}

test "a planner starts two days, moves one and deletes it" with scenarios, test_tabs {
  play(() => {
    tab = signed_in("admin").open_tab("/days")
    expect tab.is_visible("No days are open. Start one with New day.")
    start_by_form(tab, "2027-02-25", "Line 1")
    expect tab.is_visible("Thursday, February 25, 2027")
    start_by_form(tab, "2027-02-24", "line 1")

    tab.click("Change date or line")
    tab.type("Date", "2027-02-25")
    tab.click("Save")
    expect tab.is_visible("line 1 already has a day for that date.")
    tab.type("Date", "2027-02-26")
    tab.click("Save")
    tab.click("Days")
    expect tab.texts(css(".day-cards h2")) == ["Feb 26, 2027", "Feb 25, 2027"]

    tab.click("Feb 26, 2027")
    tab.click("Delete")
    tab.click("Delete it")
    expect tab.texts(css(".day-cards h2")) == ["Feb 25, 2027"]
  })
}

test "of three calls that start the same day at once, one succeeds" with scenarios {
  play(() => {
    simulate(only: [], () => {
      admin = signed_in("admin")
      replies = tasks.map_index(3, _ => admin.post_call(Server.days.start(heading("2027-02-26"))))
      expect replies.count(reply => reply.status() == 200) == 1
      _ = admin.send(Server.days.start(heading("2027-02-26", "Line 2")))
      expect admin.send(Server.day_reports.open()).size == 2
    })
  })
}

test "a sent day holds its old date and line until its corrections are sent" with scenarios {
  play(() => {
    (factory, friday) = with_statements()
    (pat, tess) = (copy factory.pat, factory.tess)
    moved = each(heading("2027-02-25"), heading("2027-02-26", "Line 2"))
    friday.set_heading(moved)

    (again, spare) = (heading("2027-02-26", "LINE 1"), heading("2027-02-01"))
    refusal = "Buyers still have statements for LINE 1 on that date, from the day that's now "
      + "{moved.line} on {moved.date}. Send its corrections first."
    expect send_day(pat, again, [(factory.tiffin, "Dal", 90)], 60) fails e and e.message == refusal
    expect start_day(pat, spare).set_heading(again) fails e and e.message == refusal

    friday.send()
    _ = send_day(pat, again, [(factory.tiffin, "Dal", 90)], 60)
    listed = tess.send(Server.charges.of_month(none)).charges
    expect listed.map(it => "{it.date} {it.line} {it.charge}")
      == ["{moved.date} {moved.line} 300.00", "2027-02-26 LINE 1 60.00"]
  })
}

test "a sent day that was moved by mistake can be moved back" with scenarios {
  play(() => {
    (_, friday) = with_statements()
    friday.set_heading(heading("2027-02-25"))
    friday.set_heading(heading("2027-02-26"))
    expect friday.report().next is :wait(_)
  })
}

test "a stray space in a line's name doesn't let its day be billed again" with scenarios {
  play(() => {
    (factory, _) = with_statements()
    again = heading("2027-02-26", "Line  1")
    expect send_day(factory.pat, again, [(factory.tiffin, "Dal", 90)], 60) fails e
      and e.message == "Line  1 already has a day for that date."
  })
}
