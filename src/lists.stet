// The captain's attendance lists, which say who came to a callout, though not when.
import calls { Seen }
import server/backend { Staff, Tx }
import server/http { Request }
import ./access
import ./access { Viewer }
import ./account
import ./callouts { Entry }
import ./outlook
import ./roles { Role }
import ./state { database, Callout, State }

// A callout and its list, as a captain opened them. It has no answers, so that a report doesn't
// hold up a save.
pub data Sheet { entry: Entry, listed: Set<Text>? }

pub data Person { key id: Text, name: Text, has_left: Bool }

// `people` are those who can be ticked: everyone who has been let in, even if they're now disabled,
// and anyone else who is still listed.
pub data Checklist { sheet: Sheet, people: List<Person> }

export query of_callout(captain: Staff, id: Text) -> Checklist {
  (viewer, db) = (access.as_captain(captain), database.state())
  Callout { details, listed, .. } = access.callout(db, viewer, id)
  roster = Set.of(access.roster_ids(database.members(), viewer))
  let_in = Set.of(access.let_in_ids(database.members(), viewer))
  people = let_in.union(listed else Set()).map(user_id => person(db, roster, user_id))
  Checklist { sheet: Sheet { entry: Entry { id, details }, listed }, people }
}

fn person(db: State, roster: Set<Text>, id: Str) -> Person {
  Person { id, name: account.name_of(db, id), has_left: not roster.has(id) }
}

// ## Saving and removing

// Whether the callout isn't marked, and has the details and the list that the captain opened.
spec fn may_change(db: State, seen: Sheet) -> Bool {
  db.saved_callout(seen.entry.id) is some(saved)
    and not saved.is_mistake
    and saved.details == seen.entry.details
    and saved.listed == seen.listed
}

// Whether this callout's list is now `listed`, and no answer, record or other detail has changed.
spec fn saves_just(before: State, after: State, id: Str, listed: Set<Text>?) -> Bool {
  before.saved_callout(id) is some(saved)
    and after.saved_callout(id) == Callout { ..saved, listed }
    and after.callouts.differs_only_at(before.callouts, id)
    and identical(after.answers, before.answers)
    and identical(after.records, before.records)
}

export mutation save(
  captain: Staff,
  edit db: State,
  edit tx: Tx,
  seen: Seen<Sheet>,
  listed: Set<Text>,
) {
  spec callout_id = seen.value.entry.id
  claim succeeds
    == (may_change(old db, seen.value) and every id in listed {
      (old db).is_listed(callout_id, id)
        or (old tx.members.get(id) is some(member) and member.role >= Role.volunteer.rank())
    })

  claim if succeeds { saves_just(old db, db, callout_id, listed) }

  saved = still_as_seen(db, access.as_captain(captain), seen)
  if not listed.all(id => saved.lists(id) or access.is_let_in(tx.members.get(id))) {
    fail calls.invalid(
      "Only people on the roster, or who were on it when their account was disabled, can be added to a list."
    )
  }

  db.set_callout(seen.value.entry.id, Callout { ..saved, listed })
}

export mutation remove(captain: Staff, edit db: State, seen: Seen<Sheet>) {
  claim succeeds == may_change(old db, seen.value)
  claim if succeeds { saves_just(old db, db, seen.value.entry.id, none) }

  saved = still_as_seen(db, access.as_captain(captain), seen)
  db.set_callout(seen.value.entry.id, Callout { ..saved, listed: none })
}

// The mark is tested first, since opening the list again wouldn't help.
fn still_as_seen(db: State, viewer: Viewer, seen: Seen<Sheet>) -> Callout {
  id = seen.value.entry.id
  saved = access.callout(db, viewer, id)
  if saved.is_mistake {
    fail calls.invalid("This callout was recorded by mistake, so its list can't be changed.")
  }

  seen.check_unchanged(
    Sheet { entry: Entry { id, details: saved.details }, listed: saved.listed },
    message: "The list or the callout has changed since you opened it. Close the list and open it again.",
  )
  saved
}

// ## Whom to ask

// A callout that lists someone, and has no arrival of theirs.
pub data Gap { entry: Entry, says_absent: Bool }

// `gaps` has the latest callout first.
pub data Awaited { person: Person, gaps: List<Gap> }

// The page ranks these, since the order of names depends on its language.
export query whom_to_ask(captain: Staff, request: Request) -> List<Awaited> {
  viewer = access.as_captain(captain)
  roster = Set.of(access.roster_ids(database.members(), viewer))
  database.read(request, db => {
    gaps_by_person(db, viewer).map((id, gaps) => Awaited { person: person(db, roster, id), gaps })
  })
}

fn gaps_by_person(db: State, viewer: Viewer) -> Map<Text, List<Gap>> {
  var found = Map<Text, List<Gap>>()
  for (id, callout) in access.callouts(db, viewer) {
    for user_id in outlook.awaited(callout, access.arrivals(db, viewer, id)) {
      says_absent = access.says_absent(db, viewer, id, user_id)
      gap = Gap { entry: Entry { id, details: callout.details }, says_absent }
      found.get_or_insert(user_id, []).push(gap)
    }
  }

  found
}
