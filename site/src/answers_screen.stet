// A volunteer's own page: the callouts that wait for their answer, and the answers that they gave.
import calls { Seen }
import icons { Icon }
import messages { translate }
import ../../src/answers { OwnAnswer }
import ./answer_form { AnswerPanel }
import ./layout { Shell }
import ./words

view AnswersScreen() at "/answers" in Shell {
  live mine = await Server.answers.mine()

  <title>{translate("Your answers")}</title>
  <main class="flow">
    <hgroup>
      <h1>{translate("Your answers")}</h1>
      <p>
        {translate(
          "Only you can give or change these. The company sees your arrivals, and only captains see the answer “I didn't go”."
        )}
      </p>
    </hgroup>
    if not @mine.unanswered.is_empty() {
      <section id="unanswered">
        <h2>{translate("Waiting for your answer")}</h2>
        <AnswerCards own={@mine.unanswered}/>
      </section>
    } else if @mine.outdated.is_empty() {
      <div class="empty">
        <Icon name={icons.circle_check}/>
        <p>
          {translate(
            "You're up to date. To answer another callout, open it from the list of callouts."
          )}
        </p>
      </div>
    }
    if not @mine.outdated.is_empty() {
      <section id="outdated">
        <header>
          <h2>{translate("Your qualifications were corrected")}</h2>
          <AcceptAllButton outdated={@mine.outdated}/>
        </header>
        <AnswerCards own={@mine.outdated}/>
      </section>
    }
    if not @mine.latest.is_empty() {
      <section id="latest">
        <h2>{translate("Your latest answers")}</h2>
        <AnswerCards own={@mine.latest}/>
      </section>
    }
  </main>
}

view AcceptAllButton(outdated: List<OwnAnswer>) {
  action accept_all() {
    skip if running

    // allow(unchecked-edit): the button asks for whatever the captain's record says now.
    for answer in copy outdated { await Server.answers.accept_record(Seen.of(answer)) }
  }

  <button on.click={accept_all()}>{translate("Update them all")}</button>
}

view AnswerCards(own: List<OwnAnswer>) {
  <ul class="answer-cards">
    for answer in own key answer.question.entry.id {
      entry = answer.question.entry
      <li class="card stack">
        <hgroup>
          <h3><a href="/callouts/{entry.id}">{words.what(entry.details)}</a></h3>
          <p>{words.when(entry.details)}</p>
        </hgroup>
        <AnswerPanel answer={answer}/>
      </li>
    }
  </ul>
}

// Points the way here from the first screen.
pub view AnswersReminder() {
  live count = Server.answers.count_to_do()

  if @count is some(count) and count > 0 {
    <div class="alert warning reminder">
      <p>{say(:reminder(count))}</p>
      <a class="button small" href="/answers">{translate("Answer now")}</a>
    </div>
  }
}

table Say              | text: Literal? {
  reminder(count: Int) | `{count, plural, one {# callout needs} other {# callouts need}} your answer.`
}

Say is translated
