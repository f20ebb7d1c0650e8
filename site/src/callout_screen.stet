// One callout: when its crew was complete, who came, and the reader's own answer.
import calls
import messages { translate }
import router
import widgets/dialog
import ../../src/answers
import ../../src/callouts { Entry }
import ./answer_form { AnswerPanel }
import ./callout_forms { CorrectDialog }
import ./crew_views { MistakeCard, Timeline, VerdictCard }
import ./layout { Shell }
import ./list_card { ListCard }
import ./roll_call_card { RollCallCard }
import ./words

view CalloutScreen(id: Text) at "/callouts/{id}" in Shell {
  live callout = await Server.callouts.one(id)
  live own_answer = await Server.answers.one(id)
  live details = @callout.entry.details
  var is_correcting = false

  <title>{words.what(@details)}</title>
  <main class="flow">
    <header>
      <hgroup><h1>{words.what(@details)}</h1><p>{words.when(@details)}</p></hgroup>
      if @callout.is_captain {
        <button on.click={@is_correcting = true}>{translate("Edit")}</button>
        <MistakeButton entry={@callout.entry} is_mistake={@callout.is_mistake}/>
      }
      if @callout.may_delete { <DeleteButton entry={@callout.entry}/> }
    </header>
    <div class="with-aside">
      if @callout.is_mistake {
        <MistakeCard/>
      } else {
        <VerdictCard
          turnout={@callout.turnout}
          outlook={@callout.outlook}
          ready_at={@callout.ready_at}
        />
      }
      <aside class="stack">
        <div class="card stack">
          <h2>{translate("Your answer")}</h2>
          <AnswerPanel answer={@own_answer}/>
        </div>
        if @callout.is_captain {
          <ListCard callout_id={id} is_mistake={@callout.is_mistake}/>
          <RollCallCard callout_id={id}/>
        }
      </aside>
      if @callout.turnout.verdict.turnout > 0 {
        <section class="card stack">
          <h2>{translate("Arrivals")}</h2>
          <Timeline turnout={@callout.turnout}/>
        </section>
      }
    </div>
  </main>
  if @is_correcting {
    <CorrectDialog entry={@callout.entry} on.close={@is_correcting = false}/>
  }
}

// This is offered even if someone has arrived, so that the captain is told why it's refused.
view MistakeButton(entry: Entry, is_mistake: Bool) {
  live decision = calls.deciding_on(entry)

  if is_mistake {
    <button on.click={await Server.callouts.set_mistake(@decision.seen, false)}>
      {translate("Take the mark off")}
    </button>
  } else {
    <button on.click={await Server.callouts.set_mistake(@decision.seen, true)}>
      {translate("Mark as recorded by mistake")}
    </button>
  }
}

view DeleteButton(entry: Entry) {
  live decision = calls.deciding_on(entry)

  <button
    on.click={
      question = translate("Delete this callout?")
      if await dialog.confirm(question, accept: translate("Delete"), is_destructive: true) {
        await Server.callouts.delete(@decision.seen)
        router.replace("/callouts")
      }
    }
  >
    {translate("Delete")}
  </button>
}
