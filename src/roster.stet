// Who is in the company, and what each of them is qualified to do.
import calls { Edit }
import fields
import time
import server/backend { Now, Staff, Tx, User }
import ../share/qualifications { History, Qualifications }
import ./access
import ./account
import ./roles { Role }
import ./state { database, State }
import ./station_clock

// `can_drive` and `can_lead` are for today.
pub data Volunteer { key id: Text, name: Text, history: History, can_drive: Bool, can_lead: Bool }

pub Volunteer is fields.Fields

pub data Roster { volunteers: List<Volunteer>, today: time.Date, may_edit: Bool }

export query everyone(user: User, now: Now) -> Roster {
  claim if user.role < Role.volunteer.rank() { fails }

  (viewer, db, today) = (access.viewer(user), database.state(), station_clock.today(now))
  volunteers = access.roster_ids(database.members(), viewer).map(id => {
    history = access.history(db, viewer, id)
    Qualifications { can_drive, can_lead } = history.held_on(today)
    Volunteer { id, name: account.name_of(db, id), history, can_drive, can_lead }
  })

  Roster { volunteers, today, may_edit: viewer.is_captain }
}

export mutation set_qualifications(
  captain: Staff,
  edit db: State,
  edit tx: Tx,
  id: Text,
  change: Edit<History>,
) -> History {
  claim if succeeds {
    db.records.row(id)?.history == result and db.records.differs_only_at(old db.records, id)
  }

  claim if change.over((old db).records.row(id)?.history else History {}) returns wanted {
    if old tx.members.get(id) is not none { succeeds and result == wanted }
  } else {
    fails
  }

  if tx.members.get(id) is none {
    fail calls.not_found("That person no longer has an account.")
  }

  history = change.over(access.history(db, access.as_captain(captain), id))
  db.records.put(id, state.ServiceRecord { history })
  history
}
