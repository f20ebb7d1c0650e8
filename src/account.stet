// Joining, signing in, and a user's own account.
import calls { Edit }
import server/backend { Password, Session, Tx, User }
import ./access
import ./account_mail
import ./names
import ./roles
import ./roles { Role }
import ./state { database, State }

pub type UserName = state.UserName

pub fn name_of(db: State, user_id: Str) -> Text { db.names.get(user_id) else "" }

pub data Me { name: UserName, role: Role }

// This is all that someone may see while they wait to be let in.
export query me(user: User, db: State) -> Me {
  Me { name: own_name(db, user), role: roles.with_rank(user.role) }
}

// Someone who is waiting may take any name, since a refusal would tell them who is in the company.
// That goes by `tx.members` and not `user.role`, since they may have just been let in.
export mutation rename(user: User, edit db: State, edit tx: Tx, name: Edit<UserName>) -> UserName {
  claim if name.over(own_name(old db, user)) returns wanted {
    is_outside = names.held(old db, tx.members, user.id) is none
    succeeds == (is_outside or names.is_own_or_free(old db, tx.members, user.id, wanted))
      and (fails or db.names.row(user.id) == wanted)
  } else {
    fails
  }

  claim every one: Text {
    every other: Text {
      if names.are_namesakes(db, tx.members, one, other) {
        names.are_namesakes(old db, tx.members, one, other)
      }
    }
  }

  claim db.names.differs_only_at(old db.names, user.id) and identical(tx.members, old tx.members)

  new_name = name.over(own_name(db, user))
  if access.is_on_roster(tx.members.get(user.id)) {
    names.check_entered(db, tx.members, user.id, new_name, "new_name")
  }

  db.names.put(user.id, new_name)
  new_name
}

fn own_name(db: State, user: User) -> UserName {
  db.names.get(user.id) else panic("every account is added with a name")
}

// The page calls this twice: the first call mails a code, and the second brings it. Without that, a
// stranger could take someone's address, and be let in by a captain who goes by it. The
// function that's passed last runs in the transaction that adds the user. It can refuse them or
// save rows. A taken name isn't refused, for the same reason as in `rename`.
export mutation join(
  edit session: Session,
  name: UserName,
  email: Text,
  password: Password,
  code: Text?,
) by anyone {
  safe to repeat

  account_mail.check_can_send()
  backend.sign_up_with_code(edit session, email, password, code, database, (draft, user) => {
    draft.state.names.insert(user.id, name)
  })
}

export mutation sign_in(edit session: Session, email: Text, password: Password) by anyone {
  safe to repeat

  backend.sign_in(edit session, email, password, database)
}

export mutation change_password(
  edit session: Session,
  user: User,
  old_password: Password,
  new_password: Password,
) {
  backend.change_password(edit session, user, old_password, new_password, database, (_, _) => {})
}
