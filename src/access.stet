// Who may see what. Queries and mutations get their rows from these functions, and don't test the
// user themselves.
import calls
import server/backend { Staff, User }
import server/members { Members }
import server/private_rows { Private }
import ../share/qualifications { History }
import ./roles { Role }
import ./state { Callout, State }

// A caller who is in the company. Only this file can make one, so a query can't skip the test.
pub check Viewer { pub readonly id: Text, pub readonly is_captain: Bool }

pub fn viewer(user: User) -> Viewer {
  claim succeeds == (user.role >= Role.volunteer.rank())
  claim if succeeds {
    result.id == user.id and result.is_captain == (user.role >= Role.captain.rank())
  }

  if user.role < Role.volunteer.rank() {
    fail calls.forbidden("You've joined. Now ask your captain to let you in.")
  }

  Viewer { id: user.id, is_captain: user.role >= Role.captain.rank() }
}

pub fn as_captain(captain: Staff) -> Viewer { Viewer { id: captain.id, is_captain: true } }

// ## People

// The ids of those who are in the company now.
pub fn volunteer_ids(accounts: Members, _viewer: Viewer) -> List<Text> {
  accounts.list().items
    .filter(it => it.role >= Role.volunteer.rank() and not it.disabled)
    .map(it => it.id)
}

pub fn history(db: State, _viewer: Viewer, id: Str) -> History {
  db.records.get(id)?.history else History {}
}

// ## Callouts
// These have the addresses of people's emergencies, so only the company may read them.

pub fn open_callout(_viewer: Viewer, stored: Private<Callout>) -> Callout {
  stored.read(private_rows.read_as(stored.owner)) else panic("it's read as its owner")
}

pub fn callout(db: State, asker: Viewer, id: Str) -> Callout {
  stored = db.callouts.get(id)
    else fail calls.not_found("There's no such callout. It may have been deleted.")
  open_callout(asker, stored)
}

// Every callout with its id, latest first.
pub fn callouts(db: State, asker: Viewer) -> List<(Text, Callout)> {
  db.callouts
    .all_by(it => it.alarm)
    .reversed()
    .map(row => (row.key(), open_callout(asker, row.value())))
}
