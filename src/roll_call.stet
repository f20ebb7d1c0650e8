// What the captain needs to judge whether a callout's picture is complete, and whom to ask.
import server/backend { Staff }
import ./access
import ./account
import ./state { database }

// Each is a list of names. Those in `outdated` arrived, and their record has changed since.
pub data RollCall { silent: List<Text> = [], absent: List<Text> = [], outdated: List<Text> = [] }

export query of_callout(captain: Staff, id: Text) -> RollCall {
  (viewer, db) = (access.as_captain(captain), database.state())
  day = access.callout(db, viewer, id).details.date
  var roll = RollCall {}
  for user_id in access.volunteer_ids(database.members(), viewer) {
    name = account.name_of(db, user_id)
    recorded = access.history(db, viewer, user_id).held_on(day)
    match access.answer(db, viewer, id, user_id) {
      none => roll.silent.push(name)
      some(answer) if answer.arrival is none => roll.absent.push(name)
      some(answer) => if answer.arrival?.qualifications != recorded { roll.outdated.push(name) }
    }
  }

  roll
}
