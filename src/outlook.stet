// What a callout's attendance list adds to its verdict: who is awaited, whose arrival is out of
// date, and how soon there could have been a crew. The verdict itself never looks at the list, or
// at the captain's record. outlook_spec.stet says what the claim here means.
import time
import ../share/crew { Arrival }
import ../share/qualifications { is_outdated }
import ../share/summary { Outlook }
import ./access
import ./access { Viewer }
import ./outlook_spec { awaited_ids, best_arrivals, is_outlook_of, outdated_ids, unnamed }
import ./state { Callout, State }

// Returns none if the callout has no list, or is marked.
pub fn of_callout(db: State, viewer: Viewer, id: Str, callout: Callout) -> Outlook? {
  claim if identical(db.saved_callout(id), some(callout)) { is_outlook_of(db, id, result) }

  if callout.listed is none or callout.is_mistake { return none }
  came = access.arrivals(db, viewer, id)
  missing = awaited(callout, came)
  prove if identical(db.saved_callout(id), some(callout)) {
    identical(missing, awaited_ids(db, id))
  }

  arrivals = at_best(db, viewer, came, missing, callout.details.date)
  prove if identical(db.saved_callout(id), some(callout)) {
    identical(arrivals, unnamed(best_arrivals(db, id)))
  } by {
    unfold best_arrivals(db, id)
  }

  stale = outdated(db, viewer, came, callout.details.date)
  prove if identical(db.saved_callout(id), some(callout)) { identical(stale, outdated_ids(db, id)) }

  best_case = crew.outcome(arrivals).departure?.minute
  Outlook { awaited: missing.size, outdated: stale.size, best_case }
}

// The arrivals that the best case supposes.
fn at_best(
  db: State,
  viewer: Viewer,
  came: [(Text, Arrival)],
  missing: [Text],
  day: time.Date,
) -> List<Arrival> {
  arrived = came.map(((user_id, saved)) => {
    recorded = access.on_record(db, viewer, user_id, day)
    Arrival { ..saved, qualifications: saved.qualifications.plus(recorded) }
  })

  arrived + missing.map(user_id => Arrival {
    minutes: 0,
    qualifications: access.on_record(db, viewer, user_id, day),
  })
}

// The ids of those whose arrival is out of date, whether or not they're listed or have left.
pub fn outdated(db: State, viewer: Viewer, came: [(Text, Arrival)], day: time.Date) -> List<Text> {
  came
    .filter(((user_id, saved)) => {
      is_outdated(saved.qualifications, access.on_record(db, viewer, user_id, day))
    })
    .map(((user_id, _)) => user_id)
}

// The ids of those who are listed and have no arrival. A marked callout awaits nobody. This goes
// by the arrivals alone, so it can't tell "I didn't go" from no answer.
pub fn awaited(callout: Callout, came: [(Text, Arrival)]) -> List<Text> {
  listed = callout.listed else return []
  if callout.is_mistake { return [] }
  listed.keys().filter(user_id => not came.any(((arrived, _)) => arrived == user_id))
}
