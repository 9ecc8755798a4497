// Where a planner enters one day or amendment, and sees what it comes to.
import calls
import icons { Icon }
import locale
import router
import widgets/dialog
import ../../share/terms
import ../../src/brands
import ../../src/day_reports
import ../../src/days { Entry }
import ../../src/people
import ./amendment_panel { AmendButton, Amendments, Changes, Reason }
import ./badges { StageBadge }
import ./day_forms { HeadingDialog }
import ./layout { Shell }
import ./review_panel { MissingBuyers, NextStep, SentStatements }
import ./shares { Shares }
import ./split_chart { SplitChart, Totals }
import ./timeline { Timeline }

view DayScreen(id: Text) at "/days/{id}" in Shell {
  live report = await Server.day_reports.one(id)
  live all_brands = await Server.brands.list()
  live everyone = await Server.people.list()
  live entry = @report.entry

  // By brand id, whether its stand-alone cost has been changed on this screen and not yet saved.
  var is_unsaved = Map<Text, Bool>()
  live unsaved = @report.shares
    .filter(share => @is_unsaved.get(share.brand.id) == true)
    .map(share => Text(share.brand.name))

  var is_reason_unsaved = false
  live name: Text = match @entry.amendment {
    some(it) => "{@entry.heading.line}, {terms.amendment_name(it.number)}"
    none => @entry.heading.line
  }

  <title>"{locale.date(@entry.heading.date)}, {@name}"</title>
  <header>
    <hgroup>
      <h1>{locale.date(@entry.heading.date, :full)}</h1>
      <p>"{@name} " <StageBadge stage={@entry.stage}/></p>
    </hgroup>
    if @entry.amendment is some(it) {
      <a class="button ghost" href="/days/{it.day_id}">"Open the original day"</a>
    }
    if @entry.stage is not :closed {
      <DayButtons entry={@entry}/>
    } else if @entry.amendment is none and @report.amendments.all(it => it.stage is :closed) {
      <AmendButton day_id={id}/>
    }
  </header>

  // Sending or closing would use the saved figures, and not the ones on the screen.
  if (@unsaved.is_empty() and not @is_reason_unsaved) or @entry.stage is :closed {
    <NextStep report={@report}/>
  } else if @unsaved.is_empty() {
    <div class="next-step"><p>"Save the reason."</p></div>
  } else {
    <div class="next-step"><p>"Save the stand-alone cost for {locale.list(@unsaved)}."</p></div>
  }
  if not @report.amendments.is_empty() { <Amendments links={@report.amendments}/> }
  <Totals report={@report}/>
  if @entry.amendment is some(it) {
    <div class="day-columns">
      <Reason
        id={id}
        reason={it.reason}
        is_closed={@entry.stage is :closed}
        is_unsaved={edit @is_reason_unsaved}
      />
      <Changes rows={@report.changes}/>
    </div>
  }
  <div class="day-columns">
    <section class="stack">
      <h2>"On the line"</h2>
      <Timeline entry={@entry} choices={@all_brands}/>
    </section>
    <section class="stack">
      <h2>"Who pays what"</h2>
      <p class="muted">
        "A stand-alone cost is what a brand's cleanup would have cost if it had run alone. The real cleaning is shared in proportion to those, so the order of the runs plays no part."
      </p>
      <MissingBuyers report={@report} everyone={@everyone}/>
      <Shares report={@report} is_unsaved={edit @is_unsaved}/>
      if @report.split is some(split) { <SplitChart shares={@report.shares} split={split}/> }
      if not @report.statements.is_empty() { <SentStatements report={@report}/> }
    </section>
  </div>
}

view DayButtons(entry: Entry) {
  live decision = calls.deciding_on(entry)
  var is_editing = false

  fn delete() {
    if await dialog.confirm(
      "Delete this {terms.of(entry.amendment).noun}?",
      detail: "Everything entered for it goes too.",
      accept: "Delete it",
      is_destructive: true,
    ) {
      await Server.days.delete(@decision.seen)
      router.replace("/days")
    }
  }

  if entry.amendment is none {
    <button class="ghost" on.click={@is_editing = true}>
      <Icon name={icons.pencil}/>"Change date or line"
    </button>
  }
  if entry.stage is :draft {
    <button class="ghost" on.click={await delete()}><Icon name={icons.trash_2}/>"Delete"</button>
  }
  if @is_editing {
    <HeadingDialog entry={entry} on.close={@is_editing = false}/>
  }
}
