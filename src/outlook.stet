// What a callout's attendance list adds to its verdict: who is awaited, whose arrival is out of
// date, and how soon there could have been a crew. The verdict itself never looks at the list, or
// at the captain's record.
import time
import server/store
import ./access
import ./access { Viewer }
import ./attendance { is_verdict_of }
import ../share/crew { Arrival, Minutes }
import ../share/qualifications { History, Qualifications }
import ../share/summary { Outlook, Summary, is_certain, status_of }
import ./state { Callout, ServiceRecord, State }

// ## What the claims mean

// Just those who are awaited, each once.
spec fn awaited_ids(db: State, id: Str) -> [Text] {
  claim every user_id: Text { result.has(user_id) == db.is_awaited(id, user_id) }
  claim every i in 0..result.size {
    every j in 0..i { result[i] != result[j] }
  }

  listed = db.saved_list(id) else return []
  listed.keys().filter(user_id => db.is_awaited(id, user_id))
}

spec fn at_minute_0(db: State, id: Str, user_id: Str) -> Arrival {
  Arrival { minutes: 0, qualifications: db.on_record(id, user_id) else Qualifications {} }
}

// An arrival keeps its minutes, and has each qualification that either it or the record gives.
spec fn at_its_best(db: State, id: Str, user_id: Str, saved: Arrival) -> Arrival {
  recorded = db.on_record(id, user_id) else Qualifications {}
  Arrival {
    minutes: saved.minutes,
    qualifications: Qualifications {
      can_drive: saved.qualifications.can_drive or recorded.can_drive,
      can_lead: saved.qualifications.can_lead or recorded.can_lead,
    },
  }
}

// The saved arrivals, and then everyone who is awaited.
spec fn best_arrivals(db: State, id: Str) -> [Arrival] {
  db.saved_arrivals(id).map(((user_id, saved)) => at_its_best(db, id, user_id, saved))
    + awaited_ids(db, id).map(user_id => at_minute_0(db, id, user_id))
}

spec fn outdated_ids(db: State, id: Str) -> [Text] {
  db.saved_arrivals(id)
    .filter(((user_id, _)) => db.is_outdated(id, user_id))
    .map(((user_id, _)) => user_id)
}

pub spec fn is_outlook_of(db: State, id: Str, shown: Outlook?) -> Bool {
  opaque

  if db.saved_list(id) is none or db.is_marked(id) { return shown is none }
  shown is some(known)
    and known.awaited == awaited_ids(db, id).size
    and known.outdated == outdated_ids(db, id).size
    and crew.is_first_minute(best_arrivals(db, id), known.best_case)
}

// ## Working it out

// Returns none if the callout has no list, or is marked.
pub fn of_callout(db: State, viewer: Viewer, id: Str, callout: Callout) -> Outlook? {
  claim if identical(db.saved_callout(id), some(callout)) { is_outlook_of(db, id, result) }

  if callout.listed is none or callout.is_mistake { return none }
  came = access.arrivals(db, viewer, id)
  missing = awaited(callout, came)
  prove if identical(db.saved_callout(id), some(callout)) {
    identical(missing, awaited_ids(db, id))
  }

  arrivals = at_best(came, missing, db.records, callout.details.date)
  prove if identical(db.saved_callout(id), some(callout)) {
    identical(arrivals, best_arrivals(db, id))
  }

  stale = outdated(came, db.records, callout.details.date)
  prove if identical(db.saved_callout(id), some(callout)) { identical(stale, outdated_ids(db, id)) }

  best_case = crew.outcome(arrivals).departure?.minute
  Outlook { awaited: missing.size, outdated: stale.size, best_case }
}

// These take just the records, so that privacy.stet's proof needn't look inside them.
type Records = store.Table<Text, ServiceRecord>

fn on_record(records: Records, user_id: Str, day: time.Date) -> Qualifications {
  (records.get(user_id)?.history else History {}).held_on(day)
}

fn at_best(
  came: [(Text, Arrival)],
  missing: [Text],
  records: Records,
  day: time.Date,
) -> List<Arrival> {
  arrived = came.map(((user_id, saved)) => {
    Arrival { ..saved, qualifications: saved.qualifications.plus(on_record(records, user_id, day)) }
  })

  arrived + missing.map(user_id => Arrival {
    minutes: 0,
    qualifications: on_record(records, user_id, day),
  })
}

// The ids of those whose arrival is out of date, whether or not they're listed or have left.
pub fn outdated(came: [(Text, Arrival)], records: Records, day: time.Date) -> List<Text> {
  came
    .filter(((user_id, saved)) => saved.qualifications != on_record(records, user_id, day))
    .map(((user_id, _)) => user_id)
}

// The ids of those who are listed and have no arrival. A marked callout awaits nobody. This goes
// by the arrivals alone, so it can't tell "I didn't go" from no answer.
pub fn awaited(callout: Callout, came: [(Text, Arrival)]) -> List<Text> {
  listed = callout.listed else return []
  if callout.is_mistake { return [] }
  listed.keys().filter(user_id => not came.any(((arrived, _)) => arrived == user_id))
}

// ## What follows from the claim

// A callout is confirmed just while it has a list, everyone on that has an arrival, and nobody's
// arrival is out of date.
pub proof fn confirmed_means_settled(db: State, id: Str, shown: Outlook?) {
  require is_outlook_of(db, id, shown), not db.is_marked(id)
  claim (status_of(shown) is :confirmed)
    == (db.saved_list(id) is not none and every user_id: Text {
      not db.is_outdated(id, user_id)
        and if db.is_listed(id, user_id) { db.saved_arrival(id, user_id) is not none }
    })
}

// Whether all that has happened is that some of those awaited have reported, with any minutes, and
// some who arrived have accepted the record. answers.report and answers.accept_record claim that
// each gives an arrival the record's qualifications.
spec fn only_reported_or_accepted(before: State, after: State, id: Str) -> Bool {
  identical(before.callouts, after.callouts)
    and identical(before.records, after.records)
    and every user_id: Text {
      (earlier, latest) = (before.saved_arrival(id, user_id), after.saved_arrival(id, user_id))
      latest == earlier
        or (latest?.qualifications == before.on_record(id, user_id)
          and (before.is_awaited(id, user_id) or latest?.minutes == earlier?.minutes))
    }
}

spec fn nobody_accepted(before: State, after: State, id: Str) -> Bool {
  every (user_id, arrival) in before.saved_arrivals(id) {
    after.saved_arrival(id, user_id) == arrival
  }
}

// Whatever those awaited report and whoever accepts the record, no minute beats the best case, and
// a certain "no crew" stays so. Reports alone never make the minute later.
pub proof fn best_case_holds(before: State, after: State, id: Str, was: Summary, now: Summary) {
  require is_verdict_of(before, id, was.verdict), is_outlook_of(before, id, was.outlook)
  require is_verdict_of(after, id, now.verdict), is_outlook_of(after, id, now.outlook)
  require only_reported_or_accepted(before, after, id)

  // These only leave out callouts with more people than a list in memory can hold.
  require best_turnout(before, id).size <= Size.max_items()
  require best_turnout(after, id).size <= Size.max_items()
  claim if was.outlook is some(known) { crew.is_no_later(known.best_case, now.verdict.minute) }
  claim if is_certain(was.outlook) { is_certain(now.outlook) and now.verdict.minute is none }
  claim if nobody_accepted(before, after, id) {
    crew.is_no_later(now.verdict.minute, was.verdict.minute)
  }

  (came, came_since) = (before.saved_arrivals(id), after.saved_arrivals(id))
  if nobody_accepted(before, after, id) {
    crew.more_is_no_later(
      unnamed(came),
      unnamed(came_since),
      places_in(came_since, came),
      was.verdict.minute,
      now.verdict.minute,
    )
  }

  if was.outlook is some(earlier) and now.outlook is some(later) {
    (best, best_since) = (best_turnout(before, id), best_turnout(after, id))
    best_case_is_no_later(after, id, now.verdict.minute, later.best_case)
    stays_among_the_best(before, after, id)
    crew.more_is_no_later(
      unnamed(best_since),
      unnamed(best),
      places_in(best, best_since),
      later.best_case,
      earlier.best_case,
    )
  }
}

proof fn best_case_is_no_later(db: State, id: Str, minute: Minutes?, best_case: Minutes?) {
  require crew.is_first_minute(unnamed(db.saved_arrivals(id)), minute)
  require crew.is_first_minute(best_arrivals(db, id), best_case)
  require best_arrivals(db, id).size <= Size.max_items()
  claim crew.is_no_later(best_case, minute)

  came = unnamed(db.saved_arrivals(id))
  crew.more_is_no_later(came, best_arrivals(db, id), range_list(0, came.size), minute, best_case)
}

// Nobody who reports or accepts the record does better than the best case supposed.
proof fn stays_among_the_best(before: State, after: State, id: Str) {
  require only_reported_or_accepted(before, after, id)

  spec best = best_turnout(before, id)
  spec best_since = best_turnout(after, id)
  claim crew.are_among(unnamed(best_since), unnamed(best), places_in(best, best_since))

  prove every user_id: Text {
    before.on_record(id, user_id) == after.on_record(id, user_id)
  }

  prove every (user_id, _) in best_since {
    any (listed, _) in best { listed == user_id }
  }

  prove every i, place in places_in(best, best_since) {
    0 <= place < best.size and best[place].0 == best_since[i].0
  }
}

spec fn unnamed(people: [(Text, Arrival)]) -> [Arrival] { people.map(((_, arrival)) => arrival) }

// Where each of `people` is in `more`.
spec fn places_in(more: [(Text, Arrival)], people: [(Text, Arrival)]) -> [Int] {
  people.map(((user_id, _)) => more.find_where(((other, _)) => other == user_id) else 0)
}

// best_arrivals, with whose each one is.
spec fn best_turnout(db: State, id: Str) -> [(Text, Arrival)] {
  opaque

  claim identical(unnamed(result), best_arrivals(db, id))
  claim result.size >= db.saved_arrivals(id).size
  claim every (user_id, arrival) in result {
    if db.is_awaited(id, user_id) {
      arrival == at_minute_0(db, id, user_id)
    } else {
      db.saved_arrival(id, user_id) is some(saved)
        and arrival == at_its_best(db, id, user_id, saved)
    }
  }

  claim every user_id: Text {
    if db.is_awaited(id, user_id) or db.saved_arrival(id, user_id) is not none {
      any (listed, _) in result { listed == user_id }
    }
  }

  claim every i in 0..result.size {
    every j in 0..i { result[i].0 != result[j].0 }
  }

  db.saved_arrivals(id).map(((user_id, saved)) => (user_id, at_its_best(db, id, user_id, saved)))
    + awaited_ids(db, id).map(user_id => (user_id, at_minute_0(db, id, user_id)))
}

// Only the callouts, the records and the arrivals decide an outlook. privacy.stet rests on this.
pub proof fn goes_by_arrivals(
  db: State,
  other_db: State,
  id: Str,
  shown: Outlook?,
  other: Outlook?,
) {
  require identical(db.callouts, other_db.callouts), identical(db.records, other_db.records)
  require every user_id: Text {
    db.saved_arrival(id, user_id) == other_db.saved_arrival(id, user_id)
  }

  require identical(db.saved_arrivals(id), other_db.saved_arrivals(id))
  claim if is_outlook_of(db, id, shown) and is_outlook_of(other_db, id, other) {
    identical(shown, other)
  }

  prove every user_id: Text {
    db.is_awaited(id, user_id) == other_db.is_awaited(id, user_id)
  }

  prove identical(awaited_ids(db, id), awaited_ids(other_db, id)) by {
    unfold awaited_ids(db, id)
    unfold awaited_ids(other_db, id)
  }

  prove every user_id: Text {
    db.is_outdated(id, user_id) == other_db.is_outdated(id, user_id)
  }

  prove identical(outdated_ids(db, id), outdated_ids(other_db, id))
  prove identical(best_arrivals(db, id), best_arrivals(other_db, id))

  if shown is some(known) and other is some(other_known) {
    crew.has_one_first_minute(best_arrivals(db, id), known.best_case, other_known.best_case)
  }
}
