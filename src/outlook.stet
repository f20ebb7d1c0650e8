// What a callout's attendance list adds to its verdict: who is awaited, and how soon there could
// have been a crew. The verdict itself never looks at the list.
import server/store
import ./access
import ./access { Viewer }
import ../share/crew { Arrival, Minutes }
import ../share/qualifications { History }
import ../share/summary { Outlook }
import ./state { Callout, ServiceRecord, State }

// Returns none if the callout has no list, or is marked.
pub fn of_callout(db: State, viewer: Viewer, id: Str, callout: Callout) -> Outlook? {
  if callout.listed is none or callout.is_mistake { return none }
  from_arrivals(callout, access.arrivals(db, viewer, id), db.records)
}

// This goes by the arrivals alone, so it can't tell "I didn't go" from no answer.
fn from_arrivals(
  callout: Callout,
  came: [(Text, Arrival)],
  records: store.Table<Text, ServiceRecord>,
) -> Outlook {
  at_once = awaited(callout, came).map(user_id => {
    history = records.get(user_id)?.history else History {}
    Arrival { minutes: 0, qualifications: history.held_on(callout.details.date) }
  })

  arrivals = came.map(((_, arrival)) => arrival) + at_once
  Outlook { awaited: at_once.size, best_case: crew.outcome(arrivals).departure?.minute }
}

// The ids of those who are listed and have no arrival. A marked callout awaits nobody.
pub fn awaited(callout: Callout, came: [(Text, Arrival)]) -> List<Text> {
  listed = callout.listed else return []
  if callout.is_mistake { return [] }
  listed.keys().filter(user_id => not came.any(((arrived, _)) => arrived == user_id))
}
