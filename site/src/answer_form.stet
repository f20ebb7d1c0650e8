// Where a volunteer gives, changes or withdraws their own answer for one callout.
import calls
import messages { translate }
import ../../share/qualifications { Qualifications, is_outdated }
import ../../src/answers { OwnAnswer, Question }
import ./layout { Field }

pub view AnswerPanel(answer: OwnAnswer) {
  live question = answer.question
  live decision = calls.deciding_on(@question)
  var is_changing = false

  if answer.is_mistake {
    <p class="muted">
      {translate("This callout was recorded by mistake, so it takes no new answers.")}
    </p>
  }
  if not answer.is_mistake and (@question.reply is :unanswered or @is_changing) {
    <AnswerForm question={@question} on.close={@is_changing = false}/>
  } else if @question.reply is not :unanswered {
    <p class="own-reply">{describe(@question)}</p>
    <div class="row">
      if not answer.is_mistake {
        <button on.click={@is_changing = true}>{translate("Change")}</button>
      }
      <button class="ghost" on.click={await Server.answers.withdraw(@decision.seen)}>
        {translate("Withdraw")}
      </button>
    </div>
    if answer.saved is some(saved) and is_outdated(saved, answer.recorded) {
      <ChangedRecord answer={answer} saved={saved}/>
    }
  }
}

fn describe(question: Question) -> Text {
  if question.reply is :arrived(minutes) {
    say(:took(minutes))
  } else {
    translate("You didn't go.")
  }
}

view AnswerForm(question: Question, on.close) {
  live decision = calls.deciding_on(question)
  live reported = if question.reply is :arrived(minutes) { "{minutes}" } else { "" }

  <form
    key={question.entry.id}
    on.submit={
      await Server.answers.report(@decision.seen, form)
      on.close()
    }
  >
    <Field
      label={translate("Minutes from the alarm to the station")}
      name="minutes"
      inputmode="numeric"
      autocomplete="off"
      placeholder={translate("0 if you were already there")}
      value={@reported}
      required
    />
    <div class="row">
      <button class="primary">{translate("Report")}</button>
      <button
        type="button"
        on.click={
          await Server.answers.say_absent(@decision.seen)
          on.close()
        }
      >
        {translate("I didn't go")}
      </button>
      if question.reply is not :unanswered {
        <button type="button" class="ghost" on.click={on.close()}>{translate("Cancel")}</button>
      }
    </div>
  </form>
}

view ChangedRecord(answer: OwnAnswer, saved: Qualifications) {
  live decision = calls.deciding_on(answer)

  <div class="alert warning">
    <div class="stack">
      <p>{say(:changed_record(standing(saved), standing(answer.recorded)))}</p>
      <div>
        <button on.click={await Server.answers.accept_record(@decision.seen)}>
          {translate("Update my arrival")}
        </button>
      </div>
    </div>
  </div>
}

table standing_of(can_drive: Bool, can_lead: Bool) -> Say {
  true  | true  => :both
  true  | false => :driver
  false | true  => :leader
  false | false => :neither
}

fn standing(held: Qualifications) -> Text { say(standing_of(held.can_drive, held.can_lead)) }

table Say                                     | text: Literal? {
  took(minutes: Int)                          | `{minutes, plural, =0 {You were already at the station.} one {You took # minute.} other {You took # minutes.}}`
  changed_record(saved: Text, recorded: Text) | `This arrival counts you as {saved}, but the captain's record now has you as {recorded} on that day.`
  both                                        | `a driver and a leader`
  driver                                      | `a driver`
  leader                                      | `a leader`
  neither                                     | `neither a driver nor a leader`
}

Say is translated
