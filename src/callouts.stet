// The company's callouts, which the captain records after they've happened.
import calls { Edit, Seen }
import json { Json }
import time
import server/backend { Now, Staff, Tx, User }
import ../share/callout { Details }
import ../share/summary { Outlook, Summary }
import ./access
import ./access { Viewer }
import ./turnout { Turnout }
import ./outlook
import ./outlook_spec { is_outlook_of }
import ./roles { Role }
import ./state { Callout, State }
import ./station_clock

// What the captain has recorded, which is also what a decision to mark or delete it rests on.
pub data Entry { key id: Text, details: Details }

pub data FullCallout {
  entry: Entry,
  turnout: Turnout,
  outlook: Outlook?,
  ready_at: time.TimeOfDay?,  // What the station's clock showed when the crew was complete.
  is_mistake: Bool,
  is_captain: Bool,
  may_delete: Bool,
}

// A page that's already open would be refused if the field's name changed in the reply.
pub FullCallout is Json { turnout as "attendance" }

// How far back to look.
pub type Span = three_months | twelve_months | all_time

// A span begins on today's day of the month, or on the last day of a month that's too short for it.
spec fn is_in(span: Span, day: time.Date, today: time.Date) -> Bool {
  months = match span {
    :three_months => 3
    :twelve_months => 12
    :all_time => return true
  }

  months_ago = (today.year - day.year) * 12 + today.month - day.month
  first_day = min(today.day, time.days_in_month(day.year, day.month))
  months_ago < months or (months_ago == months and day.day >= first_day)
}

// Whether these are the ids of all of a span's callouts, each once, and of no others.
spec fn are_all_in(db: State, span: Span, today: time.Date, ids: [Text]) -> Bool {
  has_just_those = every id: Text {
    ids.has(id) == (db.saved_callout(id) is some(saved) and is_in(span, saved.details.date, today))
  }

  has_just_those and every i in 0..ids.size {
    every j in 0..i { ids[i] != ids[j] }
  }
}

// The callouts of a span with their ids, latest first.
pub fn within(db: State, viewer: Viewer, span: Span, now: Moment) -> List<(Text, Callout)> {
  claim are_all_in(db, span, station_clock.today(now), result.map(((id, _)) => id))
  claim every (id, found) in result { identical(db.saved_callout(id), some(found)) }

  today = station_clock.today(now)
  first_day = match span {
    :three_months => today.plus_months(-3)
    :twelve_months => today.plus_months(-12)
    :all_time => none
  }

  access.callouts(db, viewer)
    .filter(((_, it)) => first_day is not some(day) or it.details.date >= day)
}

// Gives each callout, whether or not it had a crew, and whether or not it's marked.
export query list(user: User, db: State, now: Now, span: Span = :all_time) -> List<Summary> {
  claim succeeds == (user.role >= Role.volunteer.rank())
  claim if succeeds {
    are_all_in(db, span, station_clock.today(now), result.map(it => it.id))
  }

  claim if succeeds {
    every summary in result {
      db.saved_callout(summary.id)?.details == summary.details
        and summary.is_mistake == db.is_marked(summary.id)
        and turnout.is_verdict_of(db, summary.id, summary.verdict)
        and is_outlook_of(db, summary.id, summary.outlook)
    }
  }

  viewer = access.viewer(user)
  within(db, viewer, span, now).map(((id, callout)) => Summary {
    id,
    details: callout.details,
    verdict: turnout.verdict(db, viewer, id),
    is_mistake: callout.is_mistake,
    outlook: outlook.of_callout(db, viewer, id, callout),
  })
}

export query one(user: User, db: State, id: Text) -> FullCallout {
  claim succeeds == (user.role >= Role.volunteer.rank() and db.saved_callout(id) is not none)
  claim if succeeds {
    result.entry.id == id
      and db.saved_callout(id)?.details == result.entry.details
      and result.is_mistake == db.is_marked(id)
      and turnout.is_turnout_of(db, id, result.turnout)
      and is_outlook_of(db, id, result.outlook)
  }

  viewer = access.viewer(user)
  saved = access.callout(db, viewer, id)
  Callout { details, is_mistake, .. } = saved
  came = turnout.in_full(db, viewer, id)
  FullCallout {
    entry: Entry { id, details },
    turnout: came,
    outlook: outlook.of_callout(db, viewer, id, saved),
    ready_at: came.verdict.minute.map(minute => station_clock.reading_after(details, minute)),
    is_mistake,
    is_captain: viewer.is_captain,
    may_delete: viewer.is_captain and db.answers.count_under(id) == 0,
  }
}

// Whether this alarm has happened, and no callout but `own_id` has its date and time.
spec fn may_save(db: State, own_id: Str?, details: Details, now: Moment) -> Bool {
  station_clock.has_passed(details, 0, now) and every id: Text {
    if id != own_id and db.saved_callout(id) is some(other) {
      other.details.date != details.date or other.details.time != details.time
    }
  }
}

// Returns the new callout's id.
export mutation record(_: Staff, edit db: State, edit tx: Tx, details: Details) -> Text {
  claim if succeeds {
    db.saved_callout(result)?.details == details
      and not db.is_marked(result)
      and db.saved_list(result) is none
      and db.callouts.differs_only_at(old db.callouts, result)
  }

  // It never takes another callout's place, and with that its answers.
  claim if succeeds { (old db).saved_callout(result) is none }
  claim if may_save(old db, none, details, old tx.now) { succeeds }

  check_alarm(db, none, details, tx.now)
  id = tx.new_id()
  db.add_callout(id, Callout { details, recorded: tx.now })
  id
}

export mutation correct(
  captain: Staff,
  edit db: State,
  edit tx: Tx,
  id: Text,
  change: Edit<Details>,
) -> Details {
  claim if succeeds {
    db.saved_callout(id)?.details == result and db.callouts.differs_only_at(old db.callouts, id)
  }

  claim if (old db).saved_callout(id) is some(before)
      and change.over(before.details) returns wanted {
    (if may_save(old db, id, wanted, old tx.now) { succeeds })
      and if succeeds {
        db.saved_callout(id) == Callout { ..before, details: wanted }
      }
  } else {
    fails
  }

  saved = access.callout(db, access.as_captain(captain), id)
  details = change.over(saved.details)
  check_alarm(db, id, details, tx.now)
  db.set_callout(id, Callout { ..saved, details })
  details
}

// Marks a callout as recorded by mistake, or takes the mark off.
export mutation set_mistake(captain: Staff, edit db: State, seen: Seen<Entry>, is_mistake: Bool) {
  spec shown = seen.value
  spec has_arrival = any user_id: Text { (old db).saved_arrival(shown.id, user_id) is not none }
  claim succeeds
    == ((old db).saved_callout(shown.id)?.details == shown.details
      and not (is_mistake and has_arrival))
  claim if succeeds {
    (old db).saved_callout(shown.id) is some(before)
      and db.saved_callout(shown.id) == Callout { ..before, is_mistake }
      and db.callouts.differs_only_at(old db.callouts, shown.id)
  }

  claim identical(db.answers, old db.answers)

  (viewer, id) = (access.as_captain(captain), seen.value.id)
  saved = access.callout(db, viewer, id)
  seen.check_unchanged(Entry { id, details: saved.details })
  if is_mistake and not access.arrivals(db, viewer, id).is_empty() {
    fail calls.invalid(
      "Someone has reported arriving at this callout, so it can't be marked as a mistake."
    )
  }

  db.set_callout(id, Callout { ..saved, is_mistake })
}

export mutation delete(captain: Staff, edit db: State, seen: Seen<Entry>) {
  spec shown = seen.value
  claim succeeds
    == ((old db).saved_callout(shown.id) is not some(saved)
      or (saved.details == shown.details and old db.answers.count_under(shown.id) == 0))
  claim if succeeds {
    db.saved_callout(shown.id) is none and db.callouts.differs_only_at(old db.callouts, shown.id)
  }

  id = seen.value.id
  if not db.callouts.has(id) { return }
  saved = access.callout(db, access.as_captain(captain), id)
  seen.check_unchanged(Entry { id, details: saved.details })
  if db.answers.count_under(id) > 0 {
    fail calls.invalid("Someone has answered this callout, so it stays. You can still correct it.")
  }

  db.callouts.remove(id)
}

fn check_alarm(db: State, own_id: Str?, details: Details, now: Moment) {
  claim if may_save(db, own_id, details, now) { succeeds }

  if not station_clock.has_passed(details, 0, now) {
    fail calls.invalid("That time hasn't come yet. Record a callout after it has happened.")
  }

  same_minute = db.callouts.find(it => it.alarm, state.alarm_key(details))
  if same_minute is some((other_id, _)) and other_id != own_id {
    prove db.saved_callout(other_id) is some(other)
      and state.alarm_key(other.details) == state.alarm_key(details)
    fail calls.invalid("There's already a callout at that date and time.")
  }
}
