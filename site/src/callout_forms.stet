// The captain's dialogs for recording a callout and for correcting one.
import editing { Draft }
import icons { Icon }
import locale
import messages { translate }
import router
import widgets/dialog { Dialog }
import ../../share/callout { Day, Details, Kind }
import ../../src/account
import ../../src/callouts { Entry }
import ./layout { Field }
import ./words

// Only a captain is shown this.
pub view RecordButton() {
  live me = Server.account.me()
  var is_open = false

  if @me?.role == :captain {
    <button class="primary" on.click={@is_open = true}>
      <Icon name={icons.plus}/>
      {translate("Record a callout")}
    </button>
  }
  if @is_open { <RecordDialog on.close={@is_open = false}/> }
}

// This and CorrectDialog each need a form of their own, since a form's draft has to be declared in
// its view, and the two drafts begin differently. They share what's inside it.
view RecordDialog(on.close) {
  live title = translate("Record a callout")
  var today = locale.local_date(Clock.now())
  var draft = Draft<Details>.blank().preset((edit new) => {
    new.kind.set(:building_fire)
    if @today is some(date) and Day.of(date) is some(day) { new.date.set(day) }
  })

  <Dialog aria-label={@title} on.close={on.close()}>
    <form
      edits={edit @draft}
      key={1}
      on.submit={
        id = await Server.callouts.record(form)
        form.reset()
        router.push("/callouts/{id}")
      }
    >
      <FormContents
        title={@title}
        submit={translate("Record")}
        details={edit @draft}
        on.cancel={on.close()}
      />
    </form>
  </Dialog>
}

pub view CorrectDialog(entry: Entry, on.close) {
  live title = translate("Correct this callout")
  var draft = Draft.of(entry.details)

  <Dialog aria-label={@title} on.close={on.close()}>
    <form
      edits={edit @draft}
      key={entry.id}
      on.submit={
        await Server.callouts.correct(entry.id, form)
        on.close()
      }
    >
      <FormContents
        title={@title}
        submit={translate("Save")}
        details={edit @draft}
        on.cancel={on.close()}
      />
    </form>
  </Dialog>
}

view FormContents(title: Str, submit: Str, edit details: Draft<Details>, on.cancel) {
  <h2>{title}</h2>
  <div class="columns" style.--column-width="9rem" style.--gap="1rem">
    <Field label={translate("Date")} type="date" value={edit @details.date} required/>
    <Field label={translate("Time of the alarm")} type="time" value={edit @details.time} required/>
  </div>
  <label>
    {translate("Kind")}
    <select value={edit @details.kind}>
      for kind in Kind.all key kind { <option value={kind}>{words.kind_name(kind)}</option> }
    </select>
  </label>
  <Field
    label={translate("Place")}
    value={edit @details.place}
    placeholder={translate("Optional")}
  />
  <footer>
    <button type="button" on.click={on.cancel()}>{translate("Cancel")}</button>
    <button class="primary">{submit}</button>
  </footer>
}
