// What a callout's outlook should be, for the data that's saved. No code uses these, so a slip in
// outlook.stet can't change them.
import ../share/crew { Arrival }
import ../share/qualifications { Qualifications }
import ../share/summary { Outlook }
import ./state { State }

// Just those who are awaited, each once.
pub spec fn awaited_ids(db: State, id: Str) -> [Text] {
  claim every user_id: Text { result.has(user_id) == db.is_awaited(id, user_id) }
  claim every i in 0..result.size {
    every j in 0..i { result[i] != result[j] }
  }

  listed = db.saved_list(id) else return []
  listed.keys().filter(user_id => db.is_awaited(id, user_id))
}

spec fn at_minute_0(db: State, id: Str, user_id: Str) -> Arrival {
  Arrival { minutes: 0, qualifications: db.on_record(id, user_id) else Qualifications {} }
}

// An arrival keeps its minutes, and has each qualification that either it or the record gives.
spec fn at_its_best(db: State, id: Str, user_id: Str, saved: Arrival) -> Arrival {
  recorded = db.on_record(id, user_id) else Qualifications {}
  Arrival {
    minutes: saved.minutes,
    qualifications: Qualifications {
      can_drive: saved.qualifications.can_drive or recorded.can_drive,
      can_lead: saved.qualifications.can_lead or recorded.can_lead,
    },
  }
}

// What the best case supposes: the saved arrivals, and then everyone who is awaited.
pub spec fn best_arrivals(db: State, id: Str) -> [(Text, Arrival)] {
  opaque

  claim result.size >= db.saved_arrivals(id).size
  claim every (user_id, arrival) in result {
    if db.is_awaited(id, user_id) {
      arrival == at_minute_0(db, id, user_id)
    } else {
      db.saved_arrival(id, user_id) is some(saved)
        and arrival == at_its_best(db, id, user_id, saved)
    }
  }

  claim every user_id: Text {
    if db.is_awaited(id, user_id) or db.saved_arrival(id, user_id) is not none {
      any (other, _) in result { other == user_id }
    }
  }

  claim every i in 0..result.size {
    every j in 0..i { result[i].0 != result[j].0 }
  }

  db.saved_arrivals(id).map(((user_id, saved)) => (user_id, at_its_best(db, id, user_id, saved)))
    + awaited_ids(db, id).map(user_id => (user_id, at_minute_0(db, id, user_id)))
}

pub spec fn unnamed(people: [(Text, Arrival)]) -> [Arrival] {
  people.map(((_, arrival)) => arrival)
}

pub spec fn outdated_ids(db: State, id: Str) -> [Text] {
  db.saved_arrivals(id)
    .filter(((user_id, _)) => db.is_outdated(id, user_id))
    .map(((user_id, _)) => user_id)
}

pub spec fn is_outlook_of(db: State, id: Str, shown: Outlook?) -> Bool {
  opaque

  if db.saved_list(id) is none or db.is_marked(id) { return shown is none }
  shown is some(known)
    and known.awaited == awaited_ids(db, id).size
    and known.outdated == outdated_ids(db, id).size
    and crew.is_first_minute(unnamed(best_arrivals(db, id)), known.best_case)
}
