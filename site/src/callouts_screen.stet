// The list of callouts.
import messages { translate }
import ../../src/callouts
import ./layout { Shell }
import ./words

view CalloutsScreen() at "/" in Shell {
  live summaries = await Server.callouts.list()

  <title>{translate("Callouts")}</title>
  <main class="flow">
    <h1>{translate("Callouts")}</h1>
    <ul class="list">
      for summary in @summaries {
        <li>
          <div>{words.kind_name(summary.details.kind)} <small>{summary.details.place}</small></div>
        </li>
      }
    </ul>
  </main>
}
