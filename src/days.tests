import tasks
import test_tabs { BrowserTab, css }
import time
import server/scenarios
import ./account { signed_in }
import ./day_reports
import ./main { play }

pub fn heading(date: Str, line: Str = "Line 1") -> Heading {
  Heading { date: time.Date.parse(date) else panic("that's a date"), line }
}

fn start_by_form(tab: BrowserTab, date: Str, line: Str) {
  tab.click("Days")
  tab.click("New day")
  tab.type("Date", date)
  tab.type("Line", line)
  tab.click("Start the day")
}

test "a planner starts two days, moves one and deletes it" with scenarios, test_tabs {
  play(() => {
    tab = signed_in("admin").open_tab("/days")
    expect tab.is_visible("No days are open. Start one with New day.")
    start_by_form(tab, "2027-02-25", "Line 1")
    expect tab.is_visible("Thursday, February 25, 2027")
    start_by_form(tab, "2027-02-24", "line 1")

    tab.click("Change date or line")
    tab.type("Date", "2027-02-25")
    tab.click("Save")
    expect tab.is_visible("line 1 already has a day for that date.")
    tab.type("Date", "2027-02-26")
    tab.click("Save")
    tab.click("Days")
    expect tab.texts(css(".day-cards h2")) == ["Feb 26, 2027", "Feb 25, 2027"]

    tab.click("Feb 26, 2027")
    tab.click("Delete")
    tab.click("Delete it")
    expect tab.texts(css(".day-cards h2")) == ["Feb 25, 2027"]
  })
}

test "of three calls that start the same day at once, one succeeds" with scenarios {
  play(() => {
    simulate(only: [], () => {
      admin = signed_in("admin")
      replies = tasks.map_index(3, _ => admin.post_call(Server.days.start(heading("2027-02-26"))))
      expect replies.count(reply => reply.status() == 200) == 1
      _ = admin.send(Server.days.start(heading("2027-02-26", "Line 2")))
      expect admin.send(Server.day_reports.open()).size == 2
    })
  })
}
