// Proves that the queries about callouts and answers don't depend on what their caller may not see,
// even in a count, an order or a refusal. Nothing calls this code. access.tests tries every route.
import calls { CallError }
import error
import server/backend { Now, User }
import ../share/crew
import ../share/summary { Outlook, Summary }
import ./answers { OwnAnswer, OwnAnswers }
import ./callouts { FullCallout, Span }
import ./outlook_spec { awaited_ids, best_arrivals, is_outlook_of, outdated_ids, unnamed }
import ./roles { Role }
import ./state { Answer, State }

// Each query that reads callouts or answers, and isn't just for captains. Add a case for a new one,
// and a proof below that it hides an absence.
pub type Query = list(Span) | callout(id: Text) | own_answer(id: Text) | own_answers | to_do

type Reply =
  | list(List<Summary>)
  | callout(FullCallout)
  | own_answer(OwnAnswer)
  | own_answers(OwnAnswers)
  | to_do(Int)
  | refused(CallError)
  | failed(error.Error)

inline fn reply_to(query: Query, user: User, db: State, now: Now) -> Reply fails nothing {
  match query {
    :list(span) => Reply.list(callouts.list(user, db, now, span))
    :callout(id) => :callout(callouts.one(user, db, id))
    :own_answer(id) => :own_answer(answers.one(user, db, id))
    :own_answers => :own_answers(answers.mine(user, db, now))
    :to_do => :to_do(answers.count_to_do(user, db, now))
  } catch failure {
    match failure {
      CallError(refusal) => :refused(refusal)
      error.Error(problem) => :failed(problem)
    }
  }
}

// Someone who is waiting to be let in gets the same reply, whatever the company has saved.
pub fn outsider_learns_nothing(
  query: Query,
  user: User,
  db: State,
  other_db: State,
  now: Now,
) -> ProofOnly<Bool> fails nothing {
  claim result

  if user.role >= Role.volunteer.rank() { return proof_only(true) }
  (reply, other_reply) = (reply_to(query, user, db, now), reply_to(query, user, other_db, now))
  proof_only(identical(reply, other_reply))
}

// ## That someone didn't go
// Another volunteer gets the same reply whether they haven't answered, or say that they didn't go.
// One proof for all of the queries would take too long.

pub data Absence { callout_id: Text, user_id: Text }

inline fn hides(
  absence: Absence,
  query: Query,
  user: User,
  edit db: State,
  now: Now,
) -> ProofOnly<Bool> {
  may_know = user.role >= Role.captain.rank() or user.id == absence.user_id
  if may_know or db.answers.has((absence.callout_id, absence.user_id)) { return proof_only(true) }

  spec was = db
  before = reply_to(query, user, db, now)
  db.set_answer(absence.callout_id, absence.user_id, Answer { arrival: none })
  prove every id: Text {
    every user_id: Text {
      was.saved_arrival(id, user_id) == db.saved_arrival(id, user_id)
    }
  }

  prove every id: Text {
    identical(was.answers.row((id, user.id)), db.answers.row((id, user.id)))
  }

  prove every id: Text { identical(was.saved_arrivals(id), db.saved_arrivals(id)) } by {
    has_same_arrivals(was, db, id)
  }

  prove every id: Text {
    every shown: Outlook? {
      every other: Outlook? {
        if is_outlook_of(was, id, shown) and is_outlook_of(db, id, other) {
          identical(shown, other)
        }
      }
    }
  } by {
    goes_by_arrivals(was, db, id, shown, other)
  }

  after = reply_to(query, user, db, now)
  proof_only(identical(before, after))
}

pub fn list_hides(
  absence: Absence,
  span: Span,
  user: User,
  edit db: State,
  now: Now,
) -> ProofOnly<Bool> fails nothing {
  claim result

  hides(absence, :list(span), user, edit db, now)
}

pub fn callout_hides(
  absence: Absence,
  id: Text,
  user: User,
  edit db: State,
  now: Now,
) -> ProofOnly<Bool> fails nothing {
  claim result

  hides(absence, :callout(id), user, edit db, now)
}

pub fn own_answer_hides(
  absence: Absence,
  id: Text,
  user: User,
  edit db: State,
  now: Now,
) -> ProofOnly<Bool> fails nothing {
  claim result

  hides(absence, :own_answer(id), user, edit db, now)
}

pub fn own_answers_hides(absence: Absence, user: User, edit db: State, now: Now) -> ProofOnly<Bool>
    fails nothing {
  claim result

  hides(absence, :own_answers, user, edit db, now)
}

pub fn to_do_hides(absence: Absence, user: User, edit db: State, now: Now) -> ProofOnly<Bool>
    fails nothing {
  claim result

  hides(absence, :to_do, user, edit db, now)
}

proof fn has_same_arrivals(db: State, other_db: State, id: Str) {
  require every user_id: Text {
    db.saved_arrival(id, user_id) == other_db.saved_arrival(id, user_id)
  }

  claim identical(db.saved_arrivals(id), other_db.saved_arrivals(id))

  (these, those) = (db.saved_arrivals(id), other_db.saved_arrivals(id))
  prove every came in these { those.has(came) }
  prove every came in those { these.has(came) }
  same_members_sorted(these, those, (a, b) => a.0 < b.0)
}

// Only the callouts, the records and the arrivals decide an outlook.
proof fn goes_by_arrivals(db: State, other_db: State, id: Str, shown: Outlook?, other: Outlook?) {
  require identical(db.callouts, other_db.callouts), identical(db.records, other_db.records)
  require every user_id: Text {
    db.saved_arrival(id, user_id) == other_db.saved_arrival(id, user_id)
  }

  require identical(db.saved_arrivals(id), other_db.saved_arrivals(id))
  claim if is_outlook_of(db, id, shown) and is_outlook_of(other_db, id, other) {
    identical(shown, other)
  }

  prove every user_id: Text {
    db.is_awaited(id, user_id) == other_db.is_awaited(id, user_id)
  }

  prove identical(awaited_ids(db, id), awaited_ids(other_db, id)) by {
    unfold awaited_ids(db, id)
    unfold awaited_ids(other_db, id)
  }

  prove every user_id: Text {
    db.is_outdated(id, user_id) == other_db.is_outdated(id, user_id)
  }

  prove identical(outdated_ids(db, id), outdated_ids(other_db, id))
  prove identical(best_arrivals(db, id), best_arrivals(other_db, id)) by {
    unfold best_arrivals(db, id)
    unfold best_arrivals(other_db, id)
  }

  if shown is some(known) and other is some(other_known) {
    crew.has_one_first_minute(
      unnamed(best_arrivals(db, id)),
      known.best_case,
      other_known.best_case,
    )
  }
}
