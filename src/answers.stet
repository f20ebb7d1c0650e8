// A volunteer's own answers: how long they took to reach the station, or that they didn't go. No
// call here takes a person's id, so none can be aimed at someone else.
import calls { Seen }
import server/backend { Now, Tx, User }
import ../share/qualifications { Qualifications, is_outdated }
import ./access
import ./access { Viewer }
import ./callouts { Entry }
import ../share/crew { Arrival, Minutes }
import ./roles { Role }
import ./state { Answer, Callout, State }
import ./station_clock

pub type Reply = unanswered | arrived(Minutes) | absent

// A callout and the volunteer's reply to it, as they saw them. The page passes this back, so that
// an old screen can't answer for an alarm whose time has been corrected, or undo a newer reply.
pub data Question { entry: Entry, reply: Reply }

// `saved` is what an arrival was saved with, and `recorded` is what the captain's record now gives
// for that day. The mark isn't part of the question, so that it doesn't hold up a withdrawal.
pub data OwnAnswer {
  question: Question,
  saved: Qualifications?,
  recorded: Qualifications,
  is_mistake: Bool = false,
}

export query one(user: User, db: State, callout_id: Text) -> OwnAnswer {
  own_answer(db, access.viewer(user), callout_id)
}

// Each list has the latest callout first, and none is in two of them.
pub data OwnAnswers {
  unanswered: List<OwnAnswer> = [],
  outdated: List<OwnAnswer> = [],  // The captain's record has changed since these were saved.
  latest: List<OwnAnswer> = [],
}

// This runs from when a callout is recorded, so an old one that's entered today is asked about too.
// Without a limit, a recruit would be asked about the company's whole history. A callout that has
// an attendance list needs none, since it asks only those who are on it.
const asking_time = 720h

const latest_count = 12

// With a list, a callout asks those listed. With none, it asks everyone for 30 days.
spec fn is_reminded(db: State, id: Str, user_id: Str, now: Moment) -> Bool {
  saved = db.saved_callout(id) else return false
  is_asked = if saved.listed is none {
    now - saved.recorded <= 24h * 30
  } else {
    db.is_listed(id, user_id)
  }

  is_asked and not saved.is_mistake and db.saved_answer(id, user_id) is none
}

export query mine(user: User, db: State, now: Now) -> OwnAnswers {
  claim if succeeds {
    every id: Text {
      result.unanswered.any(it => it.question.entry.id == id) == is_reminded(db, id, user.id, now)
    }
  }

  sort_out(db, access.viewer(user), now)
}

export query count_to_do(user: User, db: State, now: Now) -> Int {
  own = sort_out(db, access.viewer(user), now)
  own.unanswered.size + own.outdated.size
}

fn sort_out(db: State, viewer: Viewer, now: Moment) -> OwnAnswers {
  answers = access.callouts(db, viewer)
    .map(((id, it)) => (answer_to(db, viewer, id, it), asks(it, viewer.id, now)))
  sort_answers(answers)
}

// Whether a callout reminds this volunteer, if they haven't answered it.
fn asks(callout: Callout, user_id: Str, now: Moment) -> Bool {
  if callout.is_mistake { return false }
  if callout.listed is none {
    now - callout.recorded <= asking_time
  } else {
    callout.lists(user_id)
  }
}

spec fn to_ask(answers: [(OwnAnswer, Bool)]) -> [OwnAnswer] {
  answers
    .filter(((answer, is_asked)) => is_asked and answer.question.reply is :unanswered)
    .map(((answer, _)) => answer)
}

fn sort_answers(answers: [(OwnAnswer, Bool)]) -> OwnAnswers {
  claim identical(result.unanswered, to_ask(answers))

  var own = OwnAnswers {}
  for done, (answer, is_asked) in answers {
    invariant identical(own.unanswered, to_ask(answers[..done]))

    if answer.question.reply is :unanswered {
      if is_asked { own.unanswered.push(answer) }
    } else if answer.saved is some(saved) and is_outdated(saved, answer.recorded) {
      own.outdated.push(answer)
    } else if own.latest.size < latest_count {
      own.latest.push(answer)
    }
  }

  own
}

fn own_answer(db: State, viewer: Viewer, callout_id: Str) -> OwnAnswer {
  answer_to(db, viewer, callout_id, access.callout(db, viewer, callout_id))
}

fn answer_to(db: State, viewer: Viewer, callout_id: Str, callout: Callout) -> OwnAnswer {
  Callout { details, is_mistake, .. } = callout
  answer = access.answer(db, viewer, callout_id, viewer.id)
  OwnAnswer {
    question: Question { entry: Entry { id: callout_id, details }, reply: reply_in(answer) },
    saved: answer?.arrival?.qualifications,
    recorded: access.on_record(db, viewer, viewer.id, details.date),
    is_mistake,
  }
}

fn reply_in(answer: Answer?) -> Reply {
  given = answer else return :unanswered
  if given.arrival is some(arrival) { :arrived(arrival.minutes) } else { :absent }
}

// ## Answering

// Whether this is someone in the company, who is looking at the callout and their reply as they
// are.
spec fn may_answer(db: State, user: User, seen: Question) -> Bool {
  saved = db.saved_answer(seen.entry.id, user.id)
  is_same_reply = match seen.reply {
    :unanswered => saved is none
    :absent => saved is some(answer) and answer.arrival is none
    :arrived(minutes) => saved?.arrival?.minutes == minutes
  }

  user.role >= Role.volunteer.rank()
    and db.saved_callout(seen.entry.id)?.details == seen.entry.details
    and is_same_reply
}

// Whether the user's answer for this callout is now `answer`, and no other answer has changed.
spec fn saves_just(before: State, after: State, id: Str, user: User, answer: Answer?) -> Bool {
  after.saved_answer(id, user.id) == answer
    and after.answers.differs_only_at(before.answers, (id, user.id))
}

// Refuses if the callout or the reply has changed since the volunteer saw them.
fn still_as_seen(db: State, viewer: Viewer, seen: Seen<Question>) -> OwnAnswer {
  current = own_answer(db, viewer, seen.value.entry.id)
  seen.check_unchanged(current.question)
  current
}

// This comes before any test of what the volunteer saw, since looking again wouldn't help.
fn check_unmarked(db: State, viewer: Viewer, id: Str) {
  if access.callout(db, viewer, id).is_mistake {
    fail calls.invalid("This callout was recorded by mistake, so it takes no new answers.")
  }
}

// Correcting the minutes keeps the qualifications that the arrival was saved with.
export mutation report(
  user: User,
  edit db: State,
  edit tx: Tx,
  seen: Seen<Question>,
  minutes: Minutes,
) {
  spec asked = seen.value.entry
  spec kept = (old db).saved_arrival(asked.id, user.id)?.qualifications
  claim succeeds
    == (may_answer(old db, user, seen.value)
      and not (old db).is_marked(asked.id)
      and station_clock.has_passed(asked.details, minutes, old tx.now))
  claim if succeeds {
    (if kept is none { (old db).on_record(asked.id, user.id) } else { kept })
        is some(qualifications)
      and saves_just(old db, db, asked.id, user, Answer {
        arrival: Arrival { minutes, qualifications },
      })
  }

  viewer = access.viewer(user)
  check_unmarked(db, viewer, seen.value.entry.id)
  current = still_as_seen(db, viewer, seen)
  Entry { id, details } = current.question.entry
  if not station_clock.has_passed(details, minutes, tx.now) {
    fail calls.invalid("It hasn't been that long since the alarm.", field: "minutes")
  }

  arrival = Arrival { minutes, qualifications: current.saved else current.recorded }
  db.set_answer(id, user.id, Answer { arrival })
}

export mutation say_absent(user: User, edit db: State, seen: Seen<Question>) {
  claim succeeds
    == (may_answer(old db, user, seen.value) and not (old db).is_marked(seen.value.entry.id))
  claim if succeeds {
    saves_just(old db, db, seen.value.entry.id, user, Answer { arrival: none })
  }

  viewer = access.viewer(user)
  check_unmarked(db, viewer, seen.value.entry.id)
  id = still_as_seen(db, viewer, seen).question.entry.id
  db.set_answer(id, user.id, Answer { arrival: none })
}

export mutation withdraw(user: User, edit db: State, seen: Seen<Question>) {
  claim succeeds == may_answer(old db, user, seen.value)
  claim if succeeds { saves_just(old db, db, seen.value.entry.id, user, none) }

  id = still_as_seen(db, access.viewer(user), seen).question.entry.id
  db.set_answer(id, user.id, none)
}

// Gives an arrival the qualifications that the captain's record now has for its day.
export mutation accept_record(user: User, edit db: State, seen: Seen<OwnAnswer>) {
  spec shown = seen.value
  spec asked = shown.question.entry
  claim succeeds
    == (may_answer(old db, user, shown.question)
      and not (shown.is_mistake or (old db).is_marked(asked.id))
      and shown.saved == (old db).saved_arrival(asked.id, user.id)?.qualifications
      and (old db).on_record(asked.id, user.id) == shown.recorded)
  claim if succeeds and shown.question.reply is :arrived(minutes) {
    accepted = Arrival { minutes, qualifications: shown.recorded }
    saves_just(old db, db, asked.id, user, Answer { arrival: accepted })
  } else {
    identical(db, old db)
  }

  (viewer, id) = (access.viewer(user), seen.value.question.entry.id)
  check_unmarked(db, viewer, id)
  current = own_answer(db, viewer, id)
  seen.check_unchanged(current)
  :arrived(minutes) = current.question.reply else return
  arrival = Arrival { minutes, qualifications: current.recorded }
  db.set_answer(id, user.id, Answer { arrival })
}
