// Tells the captain whose answers a callout still lacks.
import messages { translate }
import ../../src/roll_call
import ./words

pub view RollCallCard(callout_id: Text) {
  live roll = Server.roll_call.of_callout(callout_id)

  if @roll is some(roll) {
    <div class="card stack">
      <hgroup>
        <h2>{translate("Roll call")}</h2>
        <p>{translate("Only captains see this.")}</p>
      </hgroup>
      if roll.has_everyone_answered {
        <p class="status success">{translate("Everyone has answered.")}</p>
      }
      <dl class="roll-call">
        <Names label={translate("Awaited")} names={roll.awaited}/>
        <Names label={translate("Listed, but say they didn't go")} names={roll.listed_absent}/>
        <Names label={translate("Arrived unlisted")} names={roll.unlisted}/>
        <Names label={translate("Haven't answered")} names={roll.silent}/>
        <Names label={translate("Didn't go")} names={roll.absent}/>
        <Names label={translate("Out of date until they accept the record")} names={roll.outdated}/>
      </dl>
      if not roll.awaited.is_empty() { <a href="/ask">{translate("Whom to ask")}</a> }
    </div>
  }
}

view Names(label: Str, names: List<Text>) {
  if not names.is_empty() {
    <div><dt>"{label} ({names.size})"</dt><dd>{words.names(names)}</dd></div>
  }
}
