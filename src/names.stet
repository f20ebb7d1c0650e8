// Keeps two people on the roster from coming to share a name, since the screens show people by name
// alone. Some do share one, from before this rule or by the server's settings, so it can't be a
// unique index.
import calls
import error
import unicode
import server/backend { Tx }
import server/members { Members }
import ./access
import ./account
import ./state { State }

// Two names count as the same if this gives the same for both.
pub fn plain(name: Str) -> Text {
  var letters = ""
  for letter in unicode.name_key(name).chars { letters.push_char(unaccented(letter)) }
  unicode.words(letters).join(" ")
}

// ñ is a letter of its own.
table unaccented(letter: Char) -> Char {
  'á'        => 'a'
  'é'        => 'e'
  'í'        => 'i'
  'ó'        => 'o'
  'ú' or 'ü' => 'u'
  else       => letter
}

// Whether someone may have this name on the roster: it isn't taken, or they hold it already.
fn may_hold(db: State, accounts: Members, id: Str, name: Str) -> Bool {
  wanted = plain(name)
  holds(db, accounts, id, wanted)
    or not db.names.all().keys().any(other => holds(db, accounts, other, wanted))
}

fn holds(db: State, accounts: Members, id: Str, plain_name: Str) -> Bool {
  access.is_on_roster(accounts.get(id))
    and db.names.get(id) is some(name)
    and plain(name) == plain_name
}

// For a name that's entered for someone who is on the roster, or is being invited onto it.
pub fn check_entered(db: State, accounts: Members, id: Str, name: Str, field: Str) {
  if not may_hold(db, accounts, id, name) {
    fail calls.invalid(
      "Someone in the company already has that name. Add a second surname or an initial.",
      field: field,
    )
  }
}

// Makes a change to someone's account, unless it puts them on the roster while their name is taken.
pub fn change_account(db: State, edit tx: Tx, id: Str, change: fn(edit Tx) fails error.Error) {
  name = account.name_of(db, id)
  may_enter = may_hold(db, tx.members, id, name)
  change(edit tx)
  if access.is_on_roster(tx.members.get(id)) and not may_enter {
    fail calls.invalid(
      `Someone in the company already has the name “{name}”. One of the two must change it first.`
    ).with_value("name", name)
  }
}
