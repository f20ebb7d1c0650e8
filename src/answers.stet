// A volunteer's own answers: how long they took to reach the station, or that they didn't go. No
// call here takes a person's id, so none can be aimed at someone else.
import calls { Seen }
import server/backend { Now, Tx, User }
import server/private_rows { Private }
import ../share/qualifications { Qualifications }
import ./access
import ./access { Viewer }
import ./callouts { Entry }
import ../share/crew { Arrival, Minutes }
import ./state { Answer, State }
import ./station_clock

pub type Reply = unanswered | arrived(Minutes) | absent

// A callout and the volunteer's reply to it, as they saw them. The page passes this back, so that
// an old screen can't answer for an alarm whose time has been corrected, or undo a newer reply.
pub data Question { entry: Entry, reply: Reply }

// `saved` is what an arrival was saved with, and `recorded` is what the captain's record now gives
// for that day.
pub data OwnAnswer { question: Question, saved: Qualifications?, recorded: Qualifications }

export query one(user: User, db: State, callout_id: Text) -> OwnAnswer {
  own_answer(db, access.viewer(user), callout_id)
}

// Each list has the latest callout first, and none is in two of them.
pub data OwnAnswers {
  unanswered: List<OwnAnswer> = [],
  outdated: List<OwnAnswer> = [],  // The captain's record has changed since these were saved.
  latest: List<OwnAnswer> = [],
}

// This runs from when a callout is recorded, so an old one that's entered today is asked about too.
// Without a limit, a recruit would be asked about the company's whole history.
const asking_time = 720h

const latest_count = 12

export query mine(user: User, db: State, now: Now) -> OwnAnswers {
  sort_out(db, access.viewer(user), now)
}

export query count_to_do(user: User, db: State, now: Now) -> Int {
  own = sort_out(db, access.viewer(user), now)
  own.unanswered.size + own.outdated.size
}

fn sort_out(db: State, viewer: Viewer, now: Moment) -> OwnAnswers {
  var own = OwnAnswers {}
  for (id, callout) in access.callouts(db, viewer) {
    answer = own_answer(db, viewer, id)
    if answer.question.reply is :unanswered {
      if now - callout.recorded <= asking_time { own.unanswered.push(answer) }
    } else if answer.saved is some(saved) and saved != answer.recorded {
      own.outdated.push(answer)
    } else if own.latest.size < latest_count {
      own.latest.push(answer)
    }
  }

  own
}

fn own_answer(db: State, viewer: Viewer, callout_id: Str) -> OwnAnswer {
  details = access.callout(db, viewer, callout_id).details
  answer = access.answer(db, viewer, callout_id, viewer.id)
  OwnAnswer {
    question: Question { entry: Entry { id: callout_id, details }, reply: reply_in(answer) },
    saved: answer?.arrival?.qualifications,
    recorded: access.history(db, viewer, viewer.id).held_on(details.date),
  }
}

fn reply_in(answer: Answer?) -> Reply {
  given = answer else return :unanswered
  if given.arrival is some(arrival) { :arrived(arrival.minutes) } else { :absent }
}

// Refuses if the callout or the reply has changed since the volunteer saw them.
fn still_as_seen(db: State, viewer: Viewer, seen: Seen<Question>) -> OwnAnswer {
  current = own_answer(db, viewer, seen.value.entry.id)
  seen.check_unchanged(current.question)
  current
}

// Correcting the minutes keeps the qualifications that the arrival was saved with.
export mutation report(
  user: User,
  edit db: State,
  edit tx: Tx,
  seen: Seen<Question>,
  minutes: Minutes,
) {
  current = still_as_seen(db, access.viewer(user), seen)
  Entry { id, details } = current.question.entry
  if not station_clock.has_passed(details, minutes, tx.now) {
    fail calls.invalid("It hasn't been that long since the alarm.", field: "minutes")
  }

  arrival = Arrival { minutes, qualifications: current.saved else current.recorded }
  db.answers.put((id, user.id), Private(user.id, Answer { arrival }))
}

export mutation say_absent(user: User, edit db: State, seen: Seen<Question>) {
  id = still_as_seen(db, access.viewer(user), seen).question.entry.id
  db.answers.put((id, user.id), Private(user.id, Answer { arrival: none }))
}

export mutation withdraw(user: User, edit db: State, seen: Seen<Question>) {
  id = still_as_seen(db, access.viewer(user), seen).question.entry.id
  db.answers.remove((id, user.id))
}

// Gives an arrival the qualifications that the captain's record now has for its day.
export mutation accept_record(user: User, edit db: State, seen: Seen<OwnAnswer>) {
  id = seen.value.question.entry.id
  current = own_answer(db, access.viewer(user), id)
  seen.check_unchanged(current)
  :arrived(minutes) = current.question.reply else return
  arrival = Arrival { minutes, qualifications: current.recorded }
  db.answers.put((id, user.id), Private(user.id, Answer { arrival }))
}
