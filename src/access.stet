// Who may see what. Queries and mutations get their rows from these functions, and don't test the
// user themselves.
import calls
import time
import server/backend { Staff, User }
import server/members { Member, Members }
import server/private_rows { Private }
import ../share/qualifications { History, Qualifications }
import ../share/crew { Arrival }
import ./roles { Role }
import ./state { Answer, Callout, State }

// A caller who is in the company. Only this file can make one, so a query can't skip the test.
pub check Viewer { pub readonly id: Text, pub readonly is_captain: Bool }

pub fn viewer(user: User) -> Viewer {
  claim succeeds == (user.role >= Role.volunteer.rank())
  claim if succeeds {
    result.id == user.id and result.is_captain == (user.role >= Role.captain.rank())
  }

  if user.role < Role.volunteer.rank() {
    fail calls.forbidden("You've joined. Now ask your captain to let you in.")
  }

  Viewer { id: user.id, is_captain: user.role >= Role.captain.rank() }
}

pub fn as_captain(captain: Staff) -> Viewer { Viewer { id: captain.id, is_captain: true } }

// ## People

// Disabling an account keeps its role, so this is still true of someone who has left that way.
pub fn is_let_in(account: Member?) -> Bool {
  account is some(member) and member.role >= Role.volunteer.rank()
}

// Someone who is disabled, or waiting to be let in, or who has no account, isn't in the company.
pub fn is_on_roster(account: Member?) -> Bool { is_let_in(account) and account?.disabled == false }

// The ids of those who are in the company now, captains included.
pub fn roster_ids(accounts: Members, _viewer: Viewer) -> List<Text> {
  accounts.list().items.filter(it => is_on_roster(it)).map(it => it.id)
}

// The same, and those who were disabled while they were in it.
pub fn let_in_ids(accounts: Members, _viewer: Viewer) -> List<Text> {
  accounts.list().items.filter(it => is_let_in(it)).map(it => it.id)
}

pub fn history(db: State, _viewer: Viewer, id: Str) -> History {
  db.records.get(id)?.history else History {}
}

// What the captain's record now gives for someone on that day.
pub fn on_record(db: State, asker: Viewer, id: Str, day: time.Date) -> Qualifications {
  history(db, asker, id).held_on(day)
}

// ## Callouts
// These have the addresses of people's emergencies, so only the company may read them.

pub fn open_callout(_viewer: Viewer, stored: Private<Callout>) -> Callout {
  stored.read(private_rows.read_as(state.company)) else panic("every callout is the company's")
}

pub fn callout(db: State, asker: Viewer, id: Str) -> Callout {
  claim if succeeds {
    identical(db.saved_callout(id), some(result))
  } else {
    db.saved_callout(id) is none
  }

  stored = db.callouts.get(id)
    else fail calls.not_found("There's no such callout. It may have been deleted.")
  open_callout(asker, stored)
}

// Every callout with its id, latest first.
pub fn callouts(db: State, asker: Viewer) -> List<(Text, Callout)> {
  claim every (id, found) in result { identical(db.saved_callout(id), some(found)) }
  claim every id: Text {
    if db.saved_callout(id) is not none {
      any (other, _) in result { other == id }
    }
  }

  claim every i in 0..result.size {
    every j in 0..i { result[i].0 != result[j].0 }
  }

  // The index has this order too, but a proof can't tell that it gives each row just once.
  var found = db.callouts.all().to_list().map(((id, stored)) => (id, open_callout(asker, stored)))
  found.sort_by(((_, it)) => -state.alarm_key(it.details).ms())
  found
}

// ## Answers
// The whole company sees who arrived and when. That someone didn't go is between them and the
// captain, so to anyone else it looks as if they haven't answered.

pub fn open_answer(asker: Viewer, stored: Private<Answer>) -> Answer? {
  claim if result is some(shown) and shown.arrival is none {
    asker.is_captain or stored.owner == asker.id
  }

  saved = try stored.read(private_rows.read_as(stored.owner))
  if saved.arrival is none and not asker.is_captain and stored.owner != asker.id { return none }
  saved
}

pub fn answer(db: State, asker: Viewer, callout_id: Str, user_id: Str) -> Answer? {
  stored = try db.answers.get((callout_id, user_id))
  if stored.owner != user_id { panic("an answer is saved under its owner's id") }
  open_answer(asker, stored)
}

// Whether someone has answered "I didn't go", as far as the asker may know.
pub fn says_absent(db: State, asker: Viewer, callout_id: Str, user_id: Str) -> Bool {
  answer(db, asker, callout_id, user_id) is some(given) and given.arrival is none
}

// Everyone who arrived at a callout, with their user id.
pub fn arrivals(db: State, asker: Viewer, callout_id: Str) -> List<(Text, Arrival)> {
  claim identical(result, db.saved_arrivals(callout_id))

  var found = List<(Text, Arrival)>()
  for row in db.answers.all().under(callout_id) {
    invariant every (user_id, arrival) in found {
      db.saved_arrival(callout_id, user_id) == arrival
        and _rest.rows_left().get((callout_id, user_id)) is none
    }

    invariant every user_id: Text {
      is_passed = _rest.rows_left().get((callout_id, user_id)) is none
      if is_passed and db.saved_arrival(callout_id, user_id) is not none {
        any (other, _) in found { other == user_id }
      }
    }

    invariant every i in 0..found.size {
      every j in 0..i { found[j].0 < found[i].0 }
    }

    invariant every (user_id, _) in found {
      every other: Text {
        if _rest.rows_left().get((callout_id, other)) is not none { user_id < other }
      }
    }

    if open_answer(asker, row.value())?.arrival is some(arrival) {
      found.push((row.key().1, arrival))
    }
  }

  proof same_members_sorted(found, db.saved_arrivals(callout_id), (a, b) => a.0 < b.0)
  found
}
