// What the captain needs to judge whether a callout's picture is complete, and whom to ask.
import server/backend { Staff }
import ../share/crew { Arrival }
import ./access
import ./account
import ./outlook
import ./state { database, Callout, State }

// Each list has names. Only `silent` and `absent` leave out those who have left.
pub data RollCall {
  silent: List<Text>,         // on the roster, and haven't answered
  absent: List<Text>,         // on the roster, and say that they didn't go
  outdated: List<Text>,       // have an arrival that's out of date
  awaited: List<Text>,        // on the attendance list, with no arrival
  listed_absent: List<Text>,  // awaited, and say that they didn't go
  unlisted: List<Text>,       // arrived, though there's a list and they aren't on it

  // Whether everyone who is on the roster or awaited has answered, even with "I didn't go".
  has_everyone_answered: Bool,
}

export query of_callout(captain: Staff, id: Text) -> RollCall {
  (viewer, db) = (access.as_captain(captain), database.state())
  callout = access.callout(db, viewer, id)
  roster = access.roster_ids(database.members(), viewer)
  came = access.arrivals(db, viewer, id)
  awaited = outlook.awaited(callout, came)
  silent = roster.filter(it => access.answer(db, viewer, id, it) is none)
  RollCall {
    silent: names_of(db, silent),
    absent: names_of(db, roster.filter(it => access.says_absent(db, viewer, id, it))),
    outdated: names_of(db, outlook.outdated(db, viewer, came, callout.details.date)),
    awaited: names_of(db, awaited),
    listed_absent: names_of(db, awaited.filter(it => access.says_absent(db, viewer, id, it))),
    unlisted: names_of(db, unlisted(callout, came)),
    has_everyone_answered: silent.is_empty()
      and awaited.all(it => access.answer(db, viewer, id, it) is not none),
  }
}

fn unlisted(callout: Callout, came: [(Text, Arrival)]) -> List<Text> {
  listed = callout.listed else return []
  came.filter_map(((user_id, _)) => if listed.has(user_id) { none } else { user_id })
}

fn names_of(db: State, ids: [Text]) -> List<Text> { ids.map(id => account.name_of(db, id)) }
