// The company's callouts, which the captain records after they've happened.
import calls
import server/backend { Staff, Tx, User }
import server/private_rows { Private }
import ../share/callout { Details }
import ./access
import ./state { Callout, State }
import ./station_clock

pub data Summary { key id: Text, details: Details }

// Gives the latest alarm first.
export query list(user: User, db: State) -> List<Summary> {
  var summaries = access.callouts(db, access.viewer(user))
    .map(((id, callout)) => { Summary { id, details: callout.details } })

  summaries.sort_by(summary => (summary.details.date, summary.details.time))
  summaries.reversed()
}

// Returns the new callout's id.
export mutation record(_: Staff, edit db: State, edit tx: Tx, details: Details) -> Text {
  if station_clock.moment_of(details.date, details.time) > tx.now {
    fail calls.invalid("That time hasn't come yet. Record a callout after it has happened.")
  }

  id = tx.new_id()
  db.callouts.insert(id, Private(state.company, Callout { details, recorded: tx.now }))
  id
}
