// What the server saves, and the rules that it follows. Rows are held in memory, and each change is
// synced to a log on disk before the reply is sent.
import server/members
import server/private_rows { Private }
import server/saved_state
import server/store
import ../share/callout { Details }
import ../share/qualifications { History, Qualifications }
import ../share/crew { Arrival }
import ./roles { Role }
import ./station_clock

// A form shows the message that follows each `where`.
pub type UserName = Text
  where not it.is_blank() and it.char_count() <= 100, "Enter a name of up to 100 characters."

pub data ServiceRecord { history: History }

// The owner of the private rows that belong to no one person.
pub const company = "company"

// `is_mistake` is the captain's mark "Recorded by mistake". `listed` is the attendance list, by
// user id, which is empty if nobody came and none if there's no list. Only captains may see who is
// on it.
pub data Callout {
  details: Details,
  recorded: Moment,
  is_mistake: Bool = false,
  listed: Set<Text>? = none,
}

pub fn Callout.lists(self, user_id: Str) -> Bool { @listed is some(ids) and ids.has(user_id) }

pub data CalloutIndexes { alarm: store.Index<Moment> }

pub CalloutIndexes is store.Indexes<Text, Private<Callout>> {
  fn add_keys(edit self, _id: Text, stored: Private<Callout>) {
    @alarm.add_unique(alarm_key(stored.read_for_index(@alarm).details))
  }
}

// The station's date and time as one value that sorts. It isn't the real instant.
pub fn alarm_key(details: Details) -> Moment { details.date.at(details.time) }

// There's no arrival if the volunteer said that they didn't go.
pub data Answer { arrival: Arrival? }

pub type State {
  // By user id. Show these to others, and not email addresses.
  pub names: store.Table<Text, UserName> = store.Table(),
  pub records: store.Table<Text, ServiceRecord> = store.Table(),  // by user id
  pub callouts: store.Table<Text, Private<Callout>, store.InMemory, CalloutIndexes> = store.Table(),

  // By callout id and user id, so nobody has two answers for a callout. Each is its volunteer's.
  pub readonly answers: store.Table<(Text, Text), Private<Answer>> = store.Table(),
}

pub State is store.Tables

// Panics if the id is in use, so a new callout never takes another's place.
pub fn State.add_callout(edit self, id: Str, take callout: Callout) {
  @callouts.insert(id, Private(company, callout))
}

// Unless this is inline, the prover can't show that a marked callout has no arrival.
pub inline fn State.set_callout(edit self, id: Str, take callout: Callout) {
  @callouts.put(id, Private(company, callout))
}

// Other files change an answer only through this, and main.stet lists who may call it.
pub fn State.set_answer(edit self, callout_id: Str, user_id: Str, answer: Answer?) {
  if answer is some(given) {
    @answers.put((callout_id, user_id), Private(user_id, given))
  } else {
    @answers.remove((callout_id, user_id))
  }
}

// ## What's saved, as the claims read it
// No code uses these, so a slip in how rows are fetched can't change them.

pub spec fn State.saved_callout(self, id: Str) -> Callout? {
  stored = try @callouts.row(id)
  stored.read(private_rows.read_as(stored.owner))
}

pub spec fn State.is_marked(self, id: Str) -> Bool { @saved_callout(id)?.is_mistake == true }

pub spec fn State.saved_answer(self, callout_id: Str, user_id: Str) -> Answer? {
  stored = try @answers.row((callout_id, user_id))
  stored.read(private_rows.read_as(stored.owner))
}

pub spec fn State.saved_arrival(self, callout_id: Str, user_id: Str) -> Arrival? {
  @saved_answer(callout_id, user_id)?.arrival
}

pub spec fn State.saved_list(self, id: Str) -> Set<Text>? { @saved_callout(id)?.listed }

pub spec fn State.is_listed(self, callout_id: Str, user_id: Str) -> Bool {
  @saved_list(callout_id) is some(listed) and listed.has(user_id)
}

pub spec fn State.is_awaited(self, callout_id: Str, user_id: Str) -> Bool {
  @is_listed(callout_id, user_id)
    and @saved_arrival(callout_id, user_id) is none
    and not @is_marked(callout_id)
}

// What the captain's record now gives for someone on a callout's day.
pub spec fn State.on_record(self, callout_id: Str, user_id: Str) -> Qualifications? {
  day = try @saved_callout(callout_id)?.details.date
  (@records.row(user_id)?.history else History {}).held_on(day)
}

// Whether someone's arrival was saved with other qualifications than those.
pub spec fn State.is_outdated(self, callout_id: Str, user_id: Str) -> Bool {
  @saved_arrival(callout_id, user_id) is some(arrival)
    and @on_record(callout_id, user_id) != arrival.qualifications
}

// Whether a list has each of this callout's saved arrivals, each person once, and nothing else.
pub spec fn State.has_just_these_arrivals(self, callout_id: Str, came: [(Text, Arrival)]) -> Bool {
  are_saved = every (user_id, arrival) in came { @saved_arrival(callout_id, user_id) == arrival }
  has_everyone = every user_id: Text {
    if @saved_arrival(callout_id, user_id) is not none {
      any (other, _) in came { other == user_id }
    }
  }

  has_nobody_twice = every i in 0..came.size {
    every j in 0..i { came[i].0 != came[j].0 }
  }

  are_saved and has_everyone and has_nobody_twice
}

// A callout's arrivals, in the order of their user ids.
pub spec fn State.saved_arrivals(self, callout_id: Str) -> [(Text, Arrival)] {
  opaque

  claim @has_just_these_arrivals(callout_id, result)
  claim every i in 0..result.size {
    every j in 0..i { result[j].0 < result[i].0 }
  }

  @answers.entries()
    .filter((((id, user_id), _)) => id == callout_id and @saved_arrival(id, user_id) is not none)
    .map((((id, user_id), _)) => (user_id, @saved_arrival(id, user_id) else never))
}

pub const database = saved_state.Database<State>.new()

// Users sign in with an email address that they've shown is theirs. Their session is in a cookie.
pub const store_options: saved_state.Options = saved_state.Options {
  members: members.Options {
    token_transport: :cookie,
    names: :confirmed_emails,
    top_role: Role.captain.rank(),  // so that a captain who leaves can be removed by another
  },
}

pub State is saved_state.Stored {
  keeps_members = true
  keeps_jobs = true
  staff_role = Role.captain.rank()  // The lowest rank for an export that takes `Staff`.

  // This runs after every change, whichever mutation, job or sign-up made it. If a rule is broken,
  // nothing is saved. state.tests breaks each one on purpose.
  //
  // The longer tests are at the end of this file. Each `proved require` has to stay here, since in
  // a helper it would have to hold for any two states, and not just for the server's changes.
  fn rules(before: State, after: State, edit tx: saved_state.Tx) {
    State { names, records, callouts, answers } = after
    (is_captain, is_let_in) = (tx.role >= Role.captain.rank(), tx.role >= Role.volunteer.rank())

    only_own_name = names.all_changes(before.names, (member_id, _, _) => member_id == tx.user_id)
    kept_own_name =
      tx.keeps_rule("only a captain can set someone else's name", only_own_name or is_captain)
    proved require kept_own_name

    records_unchanged = records.all_changes(before.records, (_, _, _) => false)
    kept_records =
      tx.keeps_rule("only a captain says who is qualified", is_captain or records_unchanged)
    proved require kept_records

    callouts_unchanged = callouts.all_changes(before.callouts, (_, _, _) => false)
    kept_callouts = tx.keeps_rule(
      "only a captain records, corrects, marks or deletes a callout, or changes its list",
      is_captain or callouts_unchanged,
    )
    proved require kept_callouts

    kept_have_happened =
      tx.keeps_rule("a callout has already happened", callouts_have_happened(before, after, tx.now))
    proved require kept_have_happened

    kept_own_answers =
      tx.keeps_rule("nobody answers for anyone else", only_own_answers(before, after, tx.user_id))
    proved require kept_own_answers

    answers_unchanged = answers.all_changes(before.answers, (_, _, _) => false)
    kept_only_volunteers =
      tx.keeps_rule("only someone in the company answers", is_let_in or answers_unchanged)
    proved require kept_only_volunteers

    kept_qualifications = tx.keeps_rule(
      "an arrival gets the qualifications of the callout's day, or keeps those that it has",
      have_right_qualifications(before, after),
    )
    proved require kept_qualifications

    kept_corrections = tx.keeps_rule(
      "correcting an arrival's minutes keeps its qualifications",
      corrections_keep_qualifications(before, after),
    )
    proved require kept_corrections

    kept_have_arrived = tx.keeps_rule(
      "an arrival has already happened",
      arrivals_have_happened(before, after, tx.now),
    )
    proved require kept_have_arrived

    kept_no_arrivals = tx.keeps_rule(
      "a callout that has an arrival isn't marked",
      marked_have_no_arrivals(before, after),
    )
    proved require kept_no_arrivals

    kept_no_answers =
      tx.keeps_rule("a marked callout takes no new answer", marked_take_no_answers(before, after))
    proved require kept_no_answers

    kept_lists = tx.keeps_rule("a marked callout keeps its list", marked_keep_lists(before, after))
    proved require kept_lists
  }

  // These run after every change too, and a new release tests them on the rows that it starts with.
  fn invariants(before: State, after: State, edit checks: saved_state.Checks) {
    State { callouts, answers, .. } = after

    have_callouts = answers.all_changes(
      before.answers,
      ((id, _), _, stored) => stored is none or callouts.has(id),
    )
    kept_have_callouts = checks.keeps_rule("an answer's callout exists", have_callouts)
    proved require kept_have_callouts

    answered_stay = callouts.all_changes(before.callouts, (id, _, stored) => {
      stored is not none or answers.count_under(id) == 0
    })

    kept_answered_stay = checks.keeps_rule("a callout that has answers stays", answered_stay)
    proved require kept_answered_stay
  }
}

// ## What the rules test
// Each looks only at the rows that changed. A row is none before it's added, and once it's removed.

fn callouts_have_happened(before: State, after: State, now: Moment) -> Bool {
  after.callouts.all_new_values(
    before.callouts,
    stored => callout_in(stored)?.details,
    details => details is some(alarm) and station_clock.has_passed(alarm, 0, now),
  )
}

fn only_own_answers(before: State, after: State, caller_id: Str) -> Bool {
  after.answers.all_changes(before.answers, ((_, user_id), _, stored) => {
    user_id == caller_id and (stored?.owner else user_id) == user_id
  })
}

fn have_right_qualifications(before: State, after: State) -> Bool {
  after.answers.all_changes(before.answers, ((id, user_id), was, is_now) => {
    given = arrival_in(is_now, user_id)?.qualifications else return true
    day = callout_in(after.callouts.get(id))?.details.date else return false
    history = after.records.get(user_id)?.history else History {}
    given == history.held_on(day) or arrival_in(was, user_id)?.qualifications == given
  })
}

fn corrections_keep_qualifications(before: State, after: State) -> Bool {
  after.answers.all_changes(before.answers, ((_, user_id), was, is_now) => {
    earlier = arrival_in(was, user_id) else return true
    later = arrival_in(is_now, user_id) else return true
    later.minutes == earlier.minutes or later.qualifications == earlier.qualifications
  })
}

fn arrivals_have_happened(before: State, after: State, now: Moment) -> Bool {
  after.answers.all_changes(before.answers, ((id, user_id), was, is_now) => {
    minutes = arrival_in(is_now, user_id)?.minutes else return true
    details = callout_in(after.callouts.get(id))?.details else return false
    arrival_in(was, user_id)?.minutes == minutes or station_clock.has_passed(details, minutes, now)
  })
}

// With the next, this keeps a mark and an arrival apart, whichever comes first.
fn marked_have_no_arrivals(before: State, after: State) -> Bool {
  after.callouts.all_changes(before.callouts, (id, was, is_now) => {
    callout_in(is_now)?.is_mistake != true
      or callout_in(was)?.is_mistake == true
      or after.answers.all().under(id).values().all(it => arrival_in(it, it.owner) is none)
  })
}

fn marked_take_no_answers(before: State, after: State) -> Bool {
  after.answers.all_changes(before.answers, ((id, _), _, is_now) => {
    is_now is none or callout_in(after.callouts.get(id))?.is_mistake != true
  })
}

fn marked_keep_lists(before: State, after: State) -> Bool {
  after.callouts.all_changes(before.callouts, (_, was, is_now) => {
    earlier = callout_in(was) else return true
    later = callout_in(is_now) else return true
    later.listed == earlier.listed or not (earlier.is_mistake or later.is_mistake)
  })
}

// The rules look inside private rows only by these two, and main.stet keeps other code from them.
fn callout_in(stored: read Private<Callout>?) -> read Callout? {
  stored?.read(private_rows.read_as(company))
}

fn arrival_in(stored: read Private<Answer>?, owner: Str) -> Arrival? {
  stored?.read(private_rows.read_as(owner))?.arrival
}
