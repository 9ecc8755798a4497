// The planners' first screen, which lists the days.
import icons { Icon }
import locale
import time { YearMonth }
import ../../share/terms
import ../../src/day_reports { Report }
import ../../src/suggestions
import ./amounts { dollars }
import ./badges { StageBadge }
import ./closed_days { ClosedDays }
import ./day_forms { StartDialog }
import ./layout { Shell }
import ./month_picker { MonthPicker }
import ./review_panel { next_in_words }
import ./split_chart { PaidBar }

view DaysScreen(month: YearMonth? = none) at "/days" in Shell {
  live open_days = await Server.day_reports.open()
  live closed = await Server.day_reports.closed(month)
  live recent = await Server.suggestions.recent()
  var is_starting = false

  <title>"Days"</title>
  <header>
    <hgroup>
      <h1>"Days"</h1>
      <p>"Enter a day, send each brand its charge, and close the day once that's settled."</p>
    </hgroup>
    <button class="primary" on.click={@is_starting = true}>
      <Icon name={icons.plus}/>"New day"
    </button>
  </header>
  if @open_days.is_empty() {
    <p class="empty">"No days are open. Start one with New day."</p>
  }
  <ul class="day-cards">
    for report in @open_days key report.entry.id { <DayCard report={report}/> }
  </ul>
  <MonthPicker month={@closed.month} prefix="Closed days, "/>
  <ClosedDays rows={@closed.days}/>
  if @is_starting {
    <StartDialog lines={@recent.lines} on.close={@is_starting = false}/>
  }
}

view DayCard(report: Report) {
  live entry = report.entry

  <li class="card stack">
    <div class="row">
      <h2><a href="/days/{@entry.id}">{locale.date(@entry.heading.date)}</a></h2>
      <span class="muted">{@entry.heading.line}</span>
      <span class="end"><StageBadge stage={@entry.stage}/></span>
    </div>
    if @entry.amendment is some(it) {
      <p><span class="badge">{terms.amendment_name(it.number)}</span></p>
    }
    if report.split is some(split) {
      <PaidBar shares={report.shares} split={split} scale={report.cleaning}/>
    } else {
      <div class="bar"></div>
    }
    <p>
      "{dollars(report.cleaning)} of cleaning, {report.shares.size.with_noun("brand", "brands")}"
    </p>
    <p class="next" class.warning={report.next is :answer(_)} class.muted={report.next is :wait(_)}>
      {next_in_words(report)}
    </p>
  </li>
}
