// The first screen, which charts the callouts over the week.
import icons { Icon }
import messages { translate }
import router
import ../../src/account
import ../../src/callouts { Span }
import ./answers_screen { AnswersReminder }
import ./callout_forms { RecordButton }
import ./figure_views { BlockGrid, Totals }
import ./figures
import ./layout { Shell }
import ./training_card { TrainingCard }
import ./week_chart { WeekChart }

view OverviewScreen(span: Span = :all_time) at "/" in Shell {
  live in_period = await Server.callouts.list(span)
  live me = await Server.account.me()
  live is_captain = @me.role is :captain
  live charted = figures.charted(@in_period)
  live summaries = @charted.summaries

  <main class="flow">
    <header>
      <h1>{translate("When could the truck leave?")}</h1>
      <SpanChooser chosen={span}/>
      <RecordButton/>
    </header>
    <AnswersReminder/>
    if @charted.left_out > 0 {
      <p class="muted left-out">{say(:left_out(@charted.left_out))}</p>
    }
    if @summaries.is_empty() {
      <NothingYet span={span} is_captain={@is_captain}/>
    } else {
      <Totals summaries={@summaries}/>
      <section class="card stack">
        <hgroup>
          <h2>{translate("Minutes to a full crew, by weekday and time of day")}</h2>
          <p>
            {translate(
              "Each mark is a callout, and opens it. Those that would overlap are moved a little apart. The night is shaded."
            )}
          </p>
        </hgroup>
        <WeekChart summaries={@summaries}/>
      </section>
      <div class="columns">
        <section class="card stack wide">
          <hgroup>
            <h2>{translate("The strong and weak hours")}</h2>
            <p>
              {translate("The time within which half had a crew, and who was most often missing.")}
            </p>
          </hgroup>
          <BlockGrid summaries={@summaries}/>
        </section>
        if @is_captain { <TrainingCard span={span}/> }
      </div>
    }
  </main>
}

view SpanChooser(chosen: Span) {
  <div class="segmented" role="group" aria-label={translate("Period")}>
    for span in Span.all key span {
      <button aria-pressed={span == chosen} on.click={router.replace("/?span={span.name}")}>
        match span {
          :three_months => "{translate("3 months")}"
          :twelve_months => "{translate("12 months")}"
          :all_time => "{translate("All time")}"
        }
      </button>
    }
  </div>
}

view NothingYet(span: Span, is_captain: Bool) {
  if span is :all_time and is_captain {
    <FirstSteps/>
  } else {
    <div class="empty">
      <Icon name={icons.chart_scatter}/>
      if span is :all_time {
        <p>{translate("The chart will appear when your captain records a callout.")}</p>
      } else {
        <p>{translate("There were no callouts in this period.")}</p>
      }
    </div>
  }
}

view FirstSteps() {
  <h2>{translate("Three steps to your first chart")}</h2>
  <ol class="first-steps">
    <li><a class="card" href="/people">{translate("Invite your volunteers.")}</a></li>
    <li>
      <a class="card" href="/company">{translate("Say who can drive or lead, and since when.")}</a>
    </li>
    <li>
      <a class="card" href="/callouts">
        {translate("Record a past callout, and ask everyone how long they took.")}
      </a>
    </li>
  </ol>
}

table Say              | text: Literal? {
  left_out(count: Int) | `{count, plural, one {# entry is left out, since it was} other {# entries are left out, since they were}} recorded by mistake.`
}

Say is translated
