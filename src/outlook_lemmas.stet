// Proves what "Confirmed", a best case and "for certain" promise, for any outlook that meets
// outlook_spec.stet. Nothing calls this code.
import ../share/crew { Arrival, Minutes }
import ../share/summary { Outlook, Summary, is_certain, status_of }
import ./turnout { is_verdict_of }
import ./outlook_spec { best_arrivals, is_outlook_of, unnamed }
import ./state { State }

// A callout is confirmed just while it has a list, everyone on that has an arrival, and nobody's
// arrival is out of date.
pub proof fn confirmed_means_settled(db: State, id: Str, shown: Outlook?) {
  require is_outlook_of(db, id, shown), not db.is_marked(id)
  claim (status_of(shown) is :confirmed)
    == (db.saved_list(id) is not none and every user_id: Text {
      not db.is_outdated(id, user_id)
        and if db.is_listed(id, user_id) { db.saved_arrival(id, user_id) is not none }
    })
}

// Whether all that has happened is that some of those awaited have reported, with any minutes, and
// some who arrived have accepted the record. answers.report and answers.accept_record claim that
// each gives an arrival the record's qualifications.
spec fn only_reported_or_accepted(before: State, after: State, id: Str) -> Bool {
  identical(before.callouts, after.callouts)
    and identical(before.records, after.records)
    and every user_id: Text {
      (earlier, latest) = (before.saved_arrival(id, user_id), after.saved_arrival(id, user_id))
      latest == earlier
        or (latest?.qualifications == before.on_record(id, user_id)
          and (before.is_awaited(id, user_id) or latest?.minutes == earlier?.minutes))
    }
}

spec fn nobody_accepted(before: State, after: State, id: Str) -> Bool {
  every (user_id, arrival) in before.saved_arrivals(id) {
    after.saved_arrival(id, user_id) == arrival
  }
}

// Whatever those awaited report and whoever accepts the record, no minute beats the best case, and
// a certain "no crew" stays so. Reports alone never make the minute later.
pub proof fn best_case_holds(before: State, after: State, id: Str, was: Summary, now: Summary) {
  require is_verdict_of(before, id, was.verdict), is_outlook_of(before, id, was.outlook)
  require is_verdict_of(after, id, now.verdict), is_outlook_of(after, id, now.outlook)
  require only_reported_or_accepted(before, after, id)

  // These only leave out callouts with more people than a list in memory can hold.
  require best_arrivals(before, id).size <= Size.max_items()
  require best_arrivals(after, id).size <= Size.max_items()
  claim if was.outlook is some(known) { crew.is_no_later(known.best_case, now.verdict.minute) }
  claim if is_certain(was.outlook) { is_certain(now.outlook) and now.verdict.minute is none }
  claim if nobody_accepted(before, after, id) {
    crew.is_no_later(now.verdict.minute, was.verdict.minute)
  }

  (came, came_since) = (before.saved_arrivals(id), after.saved_arrivals(id))
  if nobody_accepted(before, after, id) {
    crew.more_is_no_later(
      unnamed(came),
      unnamed(came_since),
      places_in(came_since, came),
      was.verdict.minute,
      now.verdict.minute,
    )
  }

  if was.outlook is some(earlier) and now.outlook is some(later) {
    (best, best_since) = (best_arrivals(before, id), best_arrivals(after, id))
    best_case_is_no_later(after, id, now.verdict.minute, later.best_case)
    stays_among_the_best(before, after, id)
    crew.more_is_no_later(
      unnamed(best_since),
      unnamed(best),
      places_in(best, best_since),
      later.best_case,
      earlier.best_case,
    )
  }
}

proof fn best_case_is_no_later(db: State, id: Str, minute: Minutes?, best_case: Minutes?) {
  require crew.is_first_minute(unnamed(db.saved_arrivals(id)), minute)
  require crew.is_first_minute(unnamed(best_arrivals(db, id)), best_case)
  require best_arrivals(db, id).size <= Size.max_items()
  claim crew.is_no_later(best_case, minute)

  (came, best) = (unnamed(db.saved_arrivals(id)), unnamed(best_arrivals(db, id)))
  unfold best_arrivals(db, id)
  crew.more_is_no_later(came, best, range_list(0, came.size), minute, best_case)
}

// Nobody who reports or accepts the record does better than the best case supposed.
proof fn stays_among_the_best(before: State, after: State, id: Str) {
  require only_reported_or_accepted(before, after, id)

  spec best = best_arrivals(before, id)
  spec best_since = best_arrivals(after, id)
  claim crew.are_among(unnamed(best_since), unnamed(best), places_in(best, best_since))

  prove every user_id: Text {
    before.on_record(id, user_id) == after.on_record(id, user_id)
  }

  prove every (user_id, _) in best_since {
    any (other, _) in best { other == user_id }
  }

  prove every i, place in places_in(best, best_since) {
    0 <= place < best.size and best[place].0 == best_since[i].0
  }
}

// Where each of `people` is in `more`.
spec fn places_in(more: [(Text, Arrival)], people: [(Text, Arrival)]) -> [Int] {
  people.map(((user_id, _)) => more.find_where(((other, _)) => other == user_id) else 0)
}
