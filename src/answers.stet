// A volunteer's own answers: how long they took to reach the station, or that they didn't go. No
// call here takes a person's id, so none can be aimed at someone else.
import calls { Seen }
import server/backend { Tx, User }
import server/private_rows { Private }
import ../share/qualifications { Qualifications }
import ./access
import ./access { Viewer }
import ./callouts { Entry }
import ../share/crew { Arrival, Minutes }
import ./state { Answer, State }
import ./station_clock

pub type Reply = unanswered | arrived(Minutes) | absent

// A callout and the volunteer's reply to it, as they saw them. The page passes this back, so that
// an old screen can't answer for an alarm whose time has been corrected, or undo a newer reply.
pub data Question { entry: Entry, reply: Reply }

// `saved` is what an arrival was saved with, and `recorded` is what the captain's record now gives
// for that day.
pub data OwnAnswer { question: Question, saved: Qualifications?, recorded: Qualifications }

export query one(user: User, db: State, callout_id: Text) -> OwnAnswer {
  own_answer(db, access.viewer(user), callout_id)
}

fn own_answer(db: State, viewer: Viewer, callout_id: Str) -> OwnAnswer {
  details = access.callout(db, viewer, callout_id).details
  answer = access.own_answer(db, viewer, callout_id)
  OwnAnswer {
    question: Question { entry: Entry { id: callout_id, details }, reply: reply_in(answer) },
    saved: answer?.arrival?.qualifications,
    recorded: access.history(db, viewer, viewer.id).held_on(details.date),
  }
}

fn reply_in(answer: Answer?) -> Reply {
  given = answer else return :unanswered
  if given.arrival is some(arrival) { :arrived(arrival.minutes) } else { :absent }
}

// Refuses if the callout or the reply has changed since the volunteer saw them.
fn still_as_seen(db: State, viewer: Viewer, seen: Seen<Question>) -> OwnAnswer {
  current = own_answer(db, viewer, seen.value.entry.id)
  seen.check_unchanged(current.question)
  current
}

// Correcting the minutes keeps the qualifications that the arrival was saved with.
export mutation report(
  user: User,
  edit db: State,
  edit tx: Tx,
  seen: Seen<Question>,
  minutes: Minutes,
) {
  current = still_as_seen(db, access.viewer(user), seen)
  Entry { id, details } = current.question.entry
  if not station_clock.has_passed(details, minutes, tx.now) {
    fail calls.invalid("It hasn't been that long since the alarm.", field: "minutes")
  }

  arrival = Arrival { minutes, qualifications: current.saved else current.recorded }
  db.answers.put((id, user.id), Private(user.id, Answer { arrival }))
}

export mutation say_absent(user: User, edit db: State, seen: Seen<Question>) {
  id = still_as_seen(db, access.viewer(user), seen).question.entry.id
  db.answers.put((id, user.id), Private(user.id, Answer { arrival: none }))
}

export mutation withdraw(user: User, edit db: State, seen: Seen<Question>) {
  id = still_as_seen(db, access.viewer(user), seen).question.entry.id
  db.answers.remove((id, user.id))
}

// Gives an arrival the qualifications that the captain's record now has for its day.
export mutation accept_record(user: User, edit db: State, seen: Seen<OwnAnswer>) {
  id = seen.value.question.entry.id
  current = own_answer(db, access.viewer(user), id)
  seen.check_unchanged(current)
  :arrived(minutes) = current.question.reply else return
  arrival = Arrival { minutes, qualifications: current.recorded }
  db.answers.put((id, user.id), Private(user.id, Answer { arrival }))
}
