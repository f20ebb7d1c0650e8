// The captain's one place for everyone who is awaited, and the callouts that await them.
import icons { Icon }
import locale
import messages { translate }
import ../../src/account
import ../../src/lists { Awaited }
import ./layout { Shell }
import ./list_card { LeftBadge }
import ./words

// Only a captain is shown this.
pub view AskingLink() {
  live me = Server.account.me()

  if @me?.role == :captain {
    <a class="button" href="/ask">{translate("Whom to ask")}</a>
  }
}

view AskingScreen() at "/ask" in Shell {
  live everyone = await Server.lists.whom_to_ask()
  live ranked = most_first(@everyone)

  <title>{translate("Whom to ask")}</title>
  <main class="flow">
    <hgroup>
      <h1>{translate("Whom to ask")}</h1>
      <p>
        {translate("These people are on an attendance list, and haven't reported their arrival.")}
      </p>
    </hgroup>
    if @ranked.is_empty() {
      <div class="empty">
        <Icon name={icons.circle_check}/><p>{translate("Nobody is awaited.")}</p>
      </div>
    } else {
      <ol class="asking">
        for awaited in @ranked key awaited.person.id { <AwaitedCard awaited={awaited}/> }
      </ol>
    }
  </main>
}

fn most_first(take people: List<Awaited>) -> List<Awaited> {
  locale.sort_by(edit people, it => it.person.name)
  people.sort_by(it => -it.gaps.size)
  people
}

// The rest are a press away, so that one person's backlog doesn't bury everyone else.
const shown_at_first = 5

view AwaitedCard(awaited: Awaited) {
  var shows_all = false
  live total = awaited.gaps.size
  live shown = if @shows_all { @total } else { min(@total, shown_at_first) }

  <li class="card stack">
    <hgroup>
      <h2>{awaited.person.name} <LeftBadge person={awaited.person}/></h2>
      <p>{say(:callouts(@total))}</p>
    </hgroup>
    <ul class="gaps">
      for gap in awaited.gaps[..@shown] key gap.entry.id {
        <li>
          <a href="/callouts/{gap.entry.id}">{words.when(gap.entry.details)}</a>
          <small>{words.what(gap.entry.details)}</small>
          if gap.says_absent {
            <span class="badge warning">{translate("Says they didn't go")}</span>
          }
        </li>
      }
    </ul>
    if @shown < @total {
      <div>
        <button class="small" on.click={@shows_all = true}>{say(:show_all(@total))}</button>
      </div>
    }
  </li>
}

table Say              | text: Literal? {
  callouts(count: Int) | `{count, plural, one {# callout} other {# callouts}}`
  show_all(count: Int) | `Show all {count}`
}

Say is translated
