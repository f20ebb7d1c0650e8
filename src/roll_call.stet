// What the captain needs to judge whether a callout's picture is complete, and whom to ask.
import server/backend { Staff }
import ./access
import ./account
import ./outlook
import ./state { database }

// Each is a list of names. The first two are people on the roster, and the rest include those who
// have left. The last three set the answers beside the attendance list, if there is one.
pub data RollCall {
  silent: List<Text> = [],
  absent: List<Text> = [],
  outdated: List<Text> = [],
  awaited: List<Text> = [],
  listed_absent: List<Text> = [],
  unlisted: List<Text> = [],
}

export query of_callout(captain: Staff, id: Text) -> RollCall {
  (viewer, db) = (access.as_captain(captain), database.state())
  callout = access.callout(db, viewer, id)
  var roll = RollCall {}
  for user_id in access.roster_ids(database.members(), viewer) {
    name = account.name_of(db, user_id)
    match access.answer(db, viewer, id, user_id) {
      none => roll.silent.push(name)
      some(answer) => if answer.arrival is none { roll.absent.push(name) }
    }
  }

  came = access.arrivals(db, viewer, id)
  for user_id in outlook.outdated(db, viewer, came, callout.details.date) {
    roll.outdated.push(account.name_of(db, user_id))
  }

  if callout.listed is none { return roll }
  for user_id in outlook.awaited(callout, came) {
    name = account.name_of(db, user_id)
    roll.awaited.push(name)
    if access.answer(db, viewer, id, user_id) is not none { roll.listed_absent.push(name) }
  }

  for (user_id, _) in came {
    if not callout.lists(user_id) { roll.unlisted.push(account.name_of(db, user_id)) }
  }

  roll
}
