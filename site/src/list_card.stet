// The captain's attendance list for one callout, and the dialog in which they tick who came.
import calls { Seen }
import locale
import messages { translate }
import widgets/dialog { Dialog }
import ../../src/lists { Checklist, Person }
import ./words

pub view ListCard(callout_id: Text, is_mistake: Bool) {
  live checklist = Server.lists.of_callout(callout_id)

  // The dialog doesn't follow later changes, so the server refuses a save that would undo one.
  var opened: Checklist? = none

  if @checklist is some(current) {
    <div class="card stack attendance-list">
      <h2>{translate("Attendance list")}</h2>
      <p class="listed">{describe(current)}</p>
      if is_mistake {
        <p class="muted">
          {translate("This callout was recorded by mistake, so its list can't be changed.")}
        </p>
      } else {
        <div class="row">
          <button on.click={@opened = await Server.lists.of_callout(callout_id)}>
            if current.sheet.listed is none {
              {translate("Take attendance")}
            } else {
              {translate("Change the list")}
            }
          </button>
        </div>
      }
    </div>
  }
  if @opened is some(opened) {
    <ListDialog checklist={opened} on.close={@opened = none}/>
  }
}

fn describe(checklist: Checklist) -> Text {
  listed = checklist.sheet.listed else return translate("There's no list yet.")
  if listed.is_empty() { return translate("The list says that nobody came.") }
  words.names(checklist.people.filter(it => listed.has(it.id)).map(it => it.name))
}

view ListDialog(checklist: Checklist, on.close) {
  live sheet = checklist.sheet
  live people = roster_first(checklist.people)

  // allow(unchecked-edit): this is the copy that was opened, which no refresh changes.
  live seen = Seen.of(@sheet)

  <Dialog aria-label={translate("Who came?")} on.close={on.close()}>
    // Ticks that came back after a reload could be those of an older list.
    <form
      key={@sheet.entry.id}
      data-never-store=""
      on.submit={
        await Server.lists.save(@seen, form)
        on.close()
      }
    >
      <hgroup>
        <h2>{translate("Who came?")}</h2>
        <p>{words.when(@sheet.entry.details)}</p>
      </hgroup>
      <div class="ticks">
        for person in @people {
          <label>
            <input
              type="checkbox"
              name="listed"
              value={person.id}
              checked={@sheet.listed?.has(person.id) == true}
            />
            <span>{person.name} <LeftBadge person={person}/></span>
          </label>
        }
      </div>
      <p class="muted">
        {translate(
          "Tick those in the attendance book. A list with no ticks says that nobody came."
        )}
      </p>
      <footer>
        if @sheet.listed is not none {
          <button
            type="button"
            class="ghost danger"
            on.click={
              await Server.lists.remove(@seen)
              on.close()
            }
          >
            {translate("Remove the list")}
          </button>
        }
        <button type="button" on.click={on.close()}>{translate("Cancel")}</button>
        <button class="primary">{translate("Save")}</button>
      </footer>
    </form>
  </Dialog>
}

pub view LeftBadge(person: Person) {
  if person.has_left { " " <span class="badge">{translate("Has left")}</span> }
}

fn roster_first(take people: List<Person>) -> List<Person> {
  locale.sort_by(edit people, person => person.name)
  people.sorted_by(person => person.has_left)
}
