// What a callout's attendance list adds to its verdict: who is awaited, whose arrival is out of
// date, and how soon there could have been a crew. The verdict itself never looks at the list, or
// at the captain's record. outlook_spec.stet says what the claim here means.
import time
import server/store
import ../share/crew { Arrival }
import ../share/qualifications { History, Qualifications }
import ../share/summary { Outlook }
import ./access
import ./access { Viewer }
import ./outlook_spec { awaited_ids, best_arrivals, is_outlook_of, outdated_ids, unnamed }
import ./state { Callout, ServiceRecord, State }

// Returns none if the callout has no list, or is marked.
pub fn of_callout(db: State, viewer: Viewer, id: Str, callout: Callout) -> Outlook? {
  claim if identical(db.saved_callout(id), some(callout)) { is_outlook_of(db, id, result) }

  if callout.listed is none or callout.is_mistake { return none }
  came = access.arrivals(db, viewer, id)
  missing = awaited(callout, came)
  prove if identical(db.saved_callout(id), some(callout)) {
    identical(missing, awaited_ids(db, id))
  }

  arrivals = at_best(came, missing, db.records, callout.details.date)
  prove if identical(db.saved_callout(id), some(callout)) {
    identical(arrivals, unnamed(best_arrivals(db, id)))
  } by {
    unfold best_arrivals(db, id)
  }

  stale = outdated(came, db.records, callout.details.date)
  prove if identical(db.saved_callout(id), some(callout)) { identical(stale, outdated_ids(db, id)) }

  best_case = crew.outcome(arrivals).departure?.minute
  Outlook { awaited: missing.size, outdated: stale.size, best_case }
}

// These take just the records, so that privacy.stet's proof needn't look inside them.
type Records = store.Table<Text, ServiceRecord>

fn on_record(records: Records, user_id: Str, day: time.Date) -> Qualifications {
  (records.get(user_id)?.history else History {}).held_on(day)
}

fn at_best(
  came: [(Text, Arrival)],
  missing: [Text],
  records: Records,
  day: time.Date,
) -> List<Arrival> {
  arrived = came.map(((user_id, saved)) => {
    Arrival { ..saved, qualifications: saved.qualifications.plus(on_record(records, user_id, day)) }
  })

  arrived + missing.map(user_id => Arrival {
    minutes: 0,
    qualifications: on_record(records, user_id, day),
  })
}

// The ids of those whose arrival is out of date, whether or not they're listed or have left.
pub fn outdated(came: [(Text, Arrival)], records: Records, day: time.Date) -> List<Text> {
  came
    .filter(((user_id, saved)) => saved.qualifications != on_record(records, user_id, day))
    .map(((user_id, _)) => user_id)
}

// The ids of those who are listed and have no arrival. A marked callout awaits nobody. This goes
// by the arrivals alone, so it can't tell "I didn't go" from no answer.
pub fn awaited(callout: Callout, came: [(Text, Arrival)]) -> List<Text> {
  listed = callout.listed else return []
  if callout.is_mistake { return [] }
  listed.keys().filter(user_id => not came.any(((arrived, _)) => arrived == user_id))
}
