// The dialogs that start a day, and that change its date or line.
import editing { Draft }
import locale
import router
import widgets/dialog { Dialog }
import ../../src/days { Entry }
import ./layout { DialogButtons, Field }
import ./suggesting { SuggestingInput }

pub view StartDialog(lines: List<Text>, on.close) {
  var line: Text = lines.first() else "Line 1"
  var today = locale.local_date(Clock.now())

  <Dialog aria-label="Start a day" on.close={on.close()}>
    <h2>"Which day, on which line?"</h2>
    <form
      on.submit={
        // allow(unchecked-edit): the date and the line are only suggestions for a new day.
        id = await Server.days.start(form)
        router.push("/days/{id}")
      }
    >
      <Field label="Date" name="date" type="date" value={@today} required/>
      <div>
        <label>
          "Line" <SuggestingInput name="line" text={edit @line} known={lines} required/>
        </label>
        <small class="muted">"Buyers will see the line's name."</small>
      </div>
      <DialogButtons accept="Start the day" on.cancel={on.close()}/>
    </form>
  </Dialog>
}

pub view HeadingDialog(entry: Entry, on.close) {
  var draft = Draft.of(entry.heading)

  <Dialog aria-label="Date and line" on.close={on.close()}>
    <h2>"Which day, on which line?"</h2>
    <form
      edits={edit @draft}
      key={entry.id}
      on.submit={
        await Server.days.set_heading(entry.id, form)
        await on.close()
      }
    >
      <Field label="Date" type="date" value={edit @draft.date} required/>
      <Field label="Line" value={edit @draft.line} required/>
      <DialogButtons accept="Save" on.cancel={on.close()}/>
    </form>
  </Dialog>
}
