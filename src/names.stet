// Keeps two people on the roster from coming to share a name, since the screens show people by name
// alone. Some do share one, from before this rule or by the server's settings, so it can't be a
// unique index.
import calls
import error
import unicode
import server/backend { Tx }
import server/members { Members }
import ./access
import ./account
import ./roles { Role }
import ./state { State }

// Two names count as the same if this gives the same for both.
pub fn plain(name: Str) -> Text {
  var letters = ""
  for letter in unicode.name_key(name).chars { letters.push_char(unaccented(letter)) }
  unicode.words(letters).join(" ")
}

// ñ is a letter of its own.
table unaccented(letter: Char) -> Char {
  'á'        => 'a'
  'é'        => 'e'
  'í'        => 'i'
  'ó'        => 'o'
  'ú' or 'ü' => 'u'
  else       => letter
}

// Whether someone may have this name on the roster: it isn't taken, or they hold it already.
fn may_hold(db: State, accounts: Members, id: Str, name: Str) -> Bool {
  claim result == is_own_or_free(db, accounts, id, name)

  wanted = plain(name)
  holds(db, accounts, id, wanted)
    or not db.names.all().keys().any(other => holds(db, accounts, other, wanted))
}

fn holds(db: State, accounts: Members, id: Str, plain_name: Str) -> Bool {
  access.is_on_roster(accounts.get(id))
    and db.names.get(id) is some(name)
    and plain(name) == plain_name
}

// For a name that's entered for someone who is on the roster, or is being invited onto it.
pub fn check_entered(db: State, accounts: Members, id: Str, name: Str, field: Str) {
  claim succeeds == is_own_or_free(db, accounts, id, name)

  if not may_hold(db, accounts, id, name) {
    fail calls.invalid(
      "Someone in the company already has that name. Add a second surname or an initial.",
      field: field,
    )
  }
}

// Makes a change to someone's account, unless it puts them on the roster while their name is taken.
pub fn change_account(db: State, edit tx: Tx, id: Str, change: fn(edit Tx) fails error.Error) {
  // A proof can't see that the server library changes just the account that it's asked to.
  claim if succeeds and differs_only_at(old tx.members, tx.members, id) {
    every one: Text {
      every other: Text {
        if are_namesakes(db, tx.members, one, other) {
          are_namesakes(db, old tx.members, one, other)
        }
      }
    }
  }

  name = account.name_of(db, id)
  may_enter = may_hold(db, tx.members, id, name)
  change(edit tx)
  if access.is_on_roster(tx.members.get(id)) and not may_enter {
    fail calls.invalid(
      `Someone in the company already has the name “{name}”. One of the two must change it first.`
    ).with_value("name", name)
  }
}

// ## What the calls claim

// The name that someone holds, which is none unless they're on the roster. No code uses this. It
// isn't a spec function, since a proof then couldn't suppose that `plain` returns.
pub fn held(db: State, accounts: Members, id: Str) -> Text? {
  member = try accounts.get(id)
  if member.disabled or member.role < Role.volunteer.rank() { return none }
  plain(try db.names.get(id))
}

pub spec fn is_own_or_free(db: State, accounts: Members, id: Str, name: Str) -> Bool {
  held(db, accounts, id) == plain(name)
    or every other: Text { held(db, accounts, other) != plain(name) }
}

pub spec fn are_namesakes(db: State, accounts: Members, one: Str, other: Str) -> Bool {
  one != other and held(db, accounts, one) is some(name) and held(db, accounts, other) == name
}

spec fn differs_only_at(was_in: Members, accounts: Members, id: Str) -> Bool {
  every other: Text { other == id or accounts.get(other) == was_in.get(other) }
}
