// The list of callouts.
import messages
import ../../src/callouts
import ./layout { Layout }
import ./words

view CalloutsScreen() at "/" in Layout {
  live summaries = await Server.callouts.list()

  <header>
    <h1>{say(:title)}</h1>
    <button on.click={Server.sign_out("/")}>{say(:sign_out)}</button>
  </header>
  <ul class="list">
    for summary in @summaries {
      <li>
        <div>{words.kind_name(summary.details.kind)} <small>{summary.details.place}</small></div>
      </li>
    }
  </ul>
}

table Say  | text: Literal? {
  title    | `Callouts`
  sign_out | `Sign out`
}

Say is translated
