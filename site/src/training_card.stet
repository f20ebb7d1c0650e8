// Tells the captain whose training would have made the most difference.
import messages { translate }
import ../../src/callouts { Span }
import ../../src/training { Suggestion }
import ./causes { CauseMark }

pub view TrainingCard(span: Span) {
  live suggestions = Server.training.suggestions(span)

  <section class="card stack training">
    <hgroup>
      <h2>{translate("Whom to train next")}</h2>
      <p>
        {translate(
          "These callouts, played again as if one volunteer had been qualified. Only captains see this."
        )}
      </p>
    </hgroup>
    if @suggestions is some(found) {
      if found.is_empty() {
        <p class="muted">
          {translate(
            "No single qualification that a volunteer still lacks would have sped up these callouts."
          )}
        </p>
      }
      <ol class="list">
        for suggestion in found key "{suggestion.id} {suggestion.skill.name}" {
          <SuggestionRow suggestion={suggestion}/>
        }
      </ol>
    }
  </section>
}

view SuggestionRow(suggestion: Suggestion) {
  live gain = suggestion.gain
  live is_driver = suggestion.skill is :driver

  <li>
    <CauseMark cause={if @is_driver { :driver } else { :leader }}/>
    <div>
      <strong>
        {say(if @is_driver { :as_driver(suggestion.name) } else { :as_leader(suggestion.name) })}
      </strong>
      if @gain.completed > 0 { <small>{say(:completed(@gain.completed))}</small> }
      if @gain.sooner > 0 { <small>{say(:sooner(@gain.sooner, @gain.minutes))}</small> }
    </div>
  </li>
}

table Say                          | text: Literal? {
  as_driver(name: Text)            | `{name}, as a driver`
  as_leader(name: Text)            | `{name}, as a leader`
  completed(count: Int)            | `{count, plural, one {# more callout} other {# more callouts}} with a crew`
  sooner(count: Int, minutes: Int) | `{count, plural, one {# crew} other {# crews}} sooner, by {minutes, plural, one {# minute} other {# minutes}} in all`
}

Say is translated
