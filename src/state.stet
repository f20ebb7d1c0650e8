// What the server saves, and the rules that it follows. Rows are held in memory, and each change is
// synced to a log on disk before the reply is sent.
import server/members
import server/private_rows { Private }
import server/saved_state
import server/store
import ../share/callout { Details }
import ../share/qualifications { History }
import ./roles { Role }
import ./station_clock

// A form shows the message that follows each `where`.
pub type UserName = Text
  where not it.is_blank() and it.char_count() <= 100, "Enter a name of up to 100 characters."

pub data ServiceRecord { history: History }

// The owner of the private rows that belong to no one person.
pub const company = "company"

pub data Callout { details: Details, recorded: Moment }

pub data CalloutIndexes { alarm: store.Index<Moment> }

pub CalloutIndexes is store.Indexes<Text, Private<Callout>> {
  fn add_keys(edit self, _id: Text, stored: Private<Callout>) {
    @alarm.add_unique(alarm_key(stored.read_for_index(@alarm).details))
  }
}

// The station's date and time as one value that sorts. It isn't the real instant.
pub fn alarm_key(details: Details) -> Moment { details.date.at(details.time) }

pub type State {
  // By user id. Show these to others, and not email addresses.
  pub names: store.Table<Text, UserName> = store.Table(),
  pub records: store.Table<Text, ServiceRecord> = store.Table(),  // by user id
  pub callouts: store.Table<Text, Private<Callout>, store.InMemory, CalloutIndexes> = store.Table(),
}

pub State is store.Tables

pub const database = saved_state.Database<State>.new()

// Users sign in with an email address that they've shown is theirs. Their session is in a cookie.
pub const store_options: saved_state.Options = saved_state.Options {
  members: members.Options {
    token_transport: :cookie,
    names: :confirmed_emails,
    top_role: Role.captain.rank(),  // so that a captain who leaves can be removed by another
  },
}

pub State is saved_state.Stored {
  keeps_members = true
  keeps_jobs = true
  staff_role = Role.captain.rank()  // The lowest rank for an export that takes `Staff`.

  // This runs after every change, whichever mutation, job or sign-up made it. If a rule is broken,
  // nothing is saved. state.tests breaks each one on purpose.
  fn rules(before: State, after: State, edit tx: saved_state.Tx) {
    State { names, records, callouts } = after
    is_captain = tx.role >= Role.captain.rank()

    only_own_name = names.all_changes(before.names, (member_id, _, _) => member_id == tx.user_id)
    tx.guard_rule("only a captain can set someone else's name", only_own_name or is_captain)

    records_unchanged = records.all_changes(before.records, (_, _, _) => false)
    kept_records =
      tx.keeps_rule("only a captain says who is qualified", is_captain or records_unchanged)
    proved require kept_records

    callouts_unchanged = callouts.all_changes(before.callouts, (_, _, _) => false)
    kept_callouts = tx.keeps_rule(
      "only a captain records, corrects or deletes a callout",
      is_captain or callouts_unchanged,
    )
    proved require kept_callouts

    now = tx.now
    have_happened = callouts.all_new_values(
      before.callouts,
      stored => stored.read(private_rows.read_as(stored.owner))?.details,
      details => details is some(alarm) and station_clock.moment_of(alarm.date, alarm.time) <= now,
    )
    kept_have_happened = tx.keeps_rule("a callout has already happened", have_happened)
    proved require kept_have_happened
  }
}
