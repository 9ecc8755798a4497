// Where a planner enters one day, and sees what it comes to.
import calls
import icons { Icon }
import locale
import router
import widgets/dialog
import ../../src/brands
import ../../src/day_reports
import ../../src/days { Entry }
import ../../src/people
import ./badges { StageBadge }
import ./day_forms { HeadingDialog }
import ./layout { Shell }
import ./review_panel { MissingBuyers, NextStep, SentStatements }
import ./shares { Shares }
import ./split_chart { SplitChart, Totals }
import ./timeline { Timeline }

view DayScreen(id: Text) at "/days/{id}" in Shell {
  live report = await Server.day_reports.one(id)
  live all_brands = await Server.brands.list()
  live everyone = await Server.people.list()
  live entry = @report.entry

  // By brand id, whether its stand-alone cost has been changed on this screen and not yet saved.
  var is_unsaved = Map<Text, Bool>()
  live unsaved = @report.shares
    .filter(share => @is_unsaved.get(share.brand.id) == true)
    .map(share => Text(share.brand.name))

  <title>"{locale.date(@entry.heading.date)}, {@entry.heading.line}"</title>
  <header>
    <hgroup>
      <h1>{locale.date(@entry.heading.date, :full)}</h1>
      <p>"{@entry.heading.line} " <StageBadge stage={@entry.stage}/></p>
    </hgroup>
    if @entry.stage is not :closed { <DayButtons entry={@entry}/> }
  </header>

  // Sending or closing would use the saved figures, and not the ones on the screen.
  if @unsaved.is_empty() or @entry.stage is :closed {
    <NextStep report={@report}/>
  } else {
    <div class="next-step"><p>"Save the stand-alone cost for {locale.list(@unsaved)}."</p></div>
  }
  <Totals report={@report}/>
  <div class="day-columns">
    <section class="stack">
      <h2>"On the line"</h2>
      <Timeline entry={@entry} choices={@all_brands}/>
    </section>
    <section class="stack">
      <h2>"Who pays what"</h2>
      <p class="muted">
        "A stand-alone cost is what a brand's cleanup would have cost if it had run alone. The real cleaning is shared in proportion to those, so the order of the runs plays no part."
      </p>
      <MissingBuyers report={@report} everyone={@everyone}/>
      <Shares report={@report} is_unsaved={edit @is_unsaved}/>
      if @report.split is some(split) { <SplitChart shares={@report.shares} split={split}/> }
      if not @report.statements.is_empty() {
        <h2 class="later">"Statements sent"</h2>
        <SentStatements report={@report}/>
      }
    </section>
  </div>
}

view DayButtons(entry: Entry) {
  live decision = calls.deciding_on(entry)
  var is_editing = false

  fn delete() {
    if await dialog.confirm(
      "Delete this day?",
      detail: "Everything entered for it goes too.",
      accept: "Delete it",
      is_destructive: true,
    ) {
      await Server.days.delete(@decision.seen)
      router.replace("/days")
    }
  }

  <button class="ghost" on.click={@is_editing = true}>
    <Icon name={icons.pencil}/>"Change date or line"
  </button>
  if entry.stage is :draft {
    <button class="ghost" on.click={await delete()}><Icon name={icons.trash_2}/>"Delete"</button>
  }
  if @is_editing {
    <HeadingDialog entry={entry} on.close={@is_editing = false}/>
  }
}
