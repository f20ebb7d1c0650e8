// The captain's attendance lists, which say who came to a callout, though not when.
import calls { Seen }
import server/backend { Staff, Tx }
import server/http { Request }
import server/private_rows { Private }
import ./access
import ./access { Viewer }
import ./account
import ./callouts { Entry }
import ./outlook
import ./state { database, Callout, State }

// A callout and its list, as a captain opened them. It has no answers, so that a report doesn't
// hold up a save.
pub data Sheet { entry: Entry, listed: Set<Text>? }

pub data Person { key id: Text, name: Text, has_left: Bool }

// `people` are those who can be ticked: the roster, and anyone who has left and is still listed.
pub data Checklist { sheet: Sheet, people: List<Person> }

export query of_callout(captain: Staff, id: Text) -> Checklist {
  (viewer, db) = (access.as_captain(captain), database.state())
  Callout { details, listed, .. } = access.callout(db, viewer, id)
  roster = Set.of(access.volunteer_ids(database.members(), viewer))
  people = roster.union(listed else Set()).map(user_id => person(db, roster, user_id))
  Checklist { sheet: Sheet { entry: Entry { id, details }, listed }, people }
}

fn person(db: State, roster: Set<Text>, id: Str) -> Person {
  Person { id, name: account.name_of(db, id), has_left: not roster.has(id) }
}

export mutation save(
  captain: Staff,
  edit db: State,
  edit tx: Tx,
  seen: Seen<Sheet>,
  listed: Set<Text>,
) {
  saved = still_as_seen(db, access.as_captain(captain), seen)
  if not listed.all(id => saved.lists(id) or access.is_on_roster(tx.members.get(id))) {
    fail calls.invalid("Only people on the roster can be added to a list.")
  }

  db.callouts.put(seen.value.entry.id, Private(state.company, Callout { ..saved, listed }))
}

export mutation remove(captain: Staff, edit db: State, seen: Seen<Sheet>) {
  saved = still_as_seen(db, access.as_captain(captain), seen)
  db.callouts.put(seen.value.entry.id, Private(state.company, Callout { ..saved, listed: none }))
}

// The mark is tested first, since opening the list again wouldn't help.
fn still_as_seen(db: State, viewer: Viewer, seen: Seen<Sheet>) -> Callout {
  id = seen.value.entry.id
  saved = access.callout(db, viewer, id)
  if saved.is_mistake {
    fail calls.invalid("This callout was recorded by mistake, so its list can't be changed.")
  }

  seen.check_unchanged(
    Sheet { entry: Entry { id, details: saved.details }, listed: saved.listed },
    message: "The list or the callout has changed since you opened it. Close the list and open it again.",
  )
  saved
}

// ## Whom to ask

// A callout that lists someone, and has no arrival of theirs.
pub data Gap { entry: Entry, says_absent: Bool }

// `gaps` has the latest callout first.
pub data Awaited { person: Person, gaps: List<Gap> }

// The page ranks these, since the order of names depends on its language.
export query whom_to_ask(captain: Staff, request: Request) -> List<Awaited> {
  viewer = access.as_captain(captain)
  roster = Set.of(access.volunteer_ids(database.members(), viewer))
  database.read(request, db => {
    gaps_by_person(db, viewer).map((id, gaps) => Awaited { person: person(db, roster, id), gaps })
  })
}

fn gaps_by_person(db: State, viewer: Viewer) -> Map<Text, List<Gap>> {
  var found = Map<Text, List<Gap>>()
  for (id, callout) in access.callouts(db, viewer) {
    for user_id in outlook.awaited(callout, access.arrivals(db, viewer, id)) {
      says_absent = access.answer(db, viewer, id, user_id) is not none
      gap = Gap { entry: Entry { id, details: callout.details }, says_absent }
      found.get_or_insert(user_id, []).push(gap)
    }
  }

  found
}
