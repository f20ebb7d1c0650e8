// The captain's dialog for the days on which one person could drive or lead.
import editing { Draft }
import icons { Icon }
import messages { translate }
import widgets/dialog { Dialog }
import ../../share/qualifications { Period, Skill }
import ../../src/roster { Volunteer }
import ./layout { Field }

pub view QualificationsDialog(volunteer: Volunteer, on.close) {
  var draft = Draft.of(volunteer.history)

  // The first day is left blank on purpose. If it were today, someone who has driven for years
  // wouldn't count as a driver in last week's callout.
  fn add_period(skill: Skill) {
    edit period = @draft.periods.add()
    period.id.set(Random.below(1 << 50))
    period.skill.set(skill)
  }

  <Dialog aria-label={volunteer.name} on.close={on.close()}>
    <form
      edits={edit @draft}
      key={volunteer.id}
      on.submit={
        await Server.roster.set_qualifications(volunteer.id, form)
        on.close()
      }
    >
      <hgroup>
        <h2>{volunteer.name}</h2>
        <p>
          {translate(
            "When a qualification ends, give it a last day and keep it here, since it still counts for earlier callouts. An arrival that's already reported changes only if its volunteer accepts the correction."
          )}
        </p>
      </hgroup>
      for i, _ in @draft.periods {
        <PeriodFields period={edit @draft.periods[i]} on.remove={_ = @draft.periods.remove(i)}/>
      }
      <div class="row">
        <button type="button" on.click={add_period(:driver)}>
          <Icon name={icons.plus}/>
          {translate("Add as driver")}
        </button>
        <button type="button" on.click={add_period(:leader)}>
          <Icon name={icons.plus}/>
          {translate("Add as leader")}
        </button>
      </div>
      <footer>
        <button type="button" on.click={on.close()}>{translate("Cancel")}</button>
        <button class="primary">{translate("Save")}</button>
      </footer>
    </form>
  </Dialog>
}

view PeriodFields(edit period: Draft<Period>, on.remove) {
  <fieldset>
    <legend>
      if @period.skill.value() is some(:driver) {
        {translate("Driver")}
      } else {
        {translate("Leader")}
      }
    </legend>
    <div class="days">
      <Field label={translate("First day")} type="date" value={edit @period.from} required/>
      <Field label={translate("Last day, if any")} type="date" value={edit @period.until}/>
      <button
        type="button"
        class="ghost icon"
        aria-label={translate("Remove")}
        on.click={on.remove()}
      >
        <Icon name={icons.trash}/>
      </button>
    </div>
  </fieldset>
}
