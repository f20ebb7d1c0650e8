// What a captain does to other people's accounts. Captains can demote or disable each other, but
// nobody can change their own account here, so a captain is always left.
//
// Nothing here sets a password or an address, since whoever can do that can sign in as anyone, and
// answer in their name. People choose their own passwords, by a link that's mailed to them.
import server/backend { After, Staff, Tx }
import server/members
import server/password_reset
import ./access
import ./account
import ./account { UserName }
import ./account_mail
import ./names
import ./roles
import ./roles { Role }
import ./state { database, State }

// If the role went to whoever joined first, a stranger could take over a new server. If no captain
// can sign in, a new ADMIN_EMAIL adds another, who can then disable the old ones.
pub fn add_first_captain() {
  members.add_admin_from_env_with(
    "ADMIN_EMAIL",
    "ADMIN_PASSWORD",
    database,
    Role.captain.rank(),
    (draft, captain) => { draft.state.names.insert(captain.id, "Captain") },
  )
}

pub data Account {
  key id: Text,
  name: Text,
  email: Text,
  role: Role,
  is_invited: Bool,
  is_disabled: Bool,
  may_change: Bool,
}

export query list(captain: Staff) -> List<Account> {
  database.members().list().items.map(member => Account {
    id: member.id,
    name: account.name_of(database.state(), member.id),
    email: member.name,
    role: roles.with_rank(member.role),
    is_invited: member.invited,
    is_disabled: member.disabled,
    may_change: member.id != captain.id,
  })
}

// Adds a volunteer, and mails them a link. Until they've used it, inviting them again sends a new
// one. Checking the mail settings needs a port, which a transaction can't use. So this returns
// `After`, and Invitation's `save` is the transaction.
export mutation invite(_: Staff, name: UserName, email: Text) -> After<Invitation, ()> {
  account_mail.check_can_send()
  After(Invitation { name, email })
}

data Invitation { name: UserName, email: Text }

Invitation is backend.Change {
  fn save(self, captain: Staff, edit db: State, edit tx: Tx) {
    claim never uses members.set_role except [admit]
    claim before admit(_, _, id) { names.check_entered(_, _, id, @name, _) returned _ }

    member = password_reset.invite(edit tx, @email, members.as_staff(captain), database)
    names.check_entered(db, tx.members, member.id, @name, "name")
    admit(captain, edit tx, member.id)
    db.names.put(member.id, @name)
  }
}

// Removes someone who hasn't accepted, which ends their link and frees their address.
export mutation withdraw(captain: Staff, edit db: State, edit tx: Tx, id: Text) {
  members.withdraw_invitation(edit tx, id, members.as_staff(captain), database)

  // They stay on their attendance lists, which go on needing their name and qualifications.
  if access.callouts(db, access.as_captain(captain)).any(((_, it)) => it.lists(id)) { return }
  db.names.remove(id)
  db.records.remove(id)
}

export mutation let_in(captain: Staff, edit db: State, edit tx: Tx, id: Text) {
  claim never uses members.set_role except [admit]

  names.change_account(db, edit tx, id, it => admit(captain, edit it, id))
}

// Makes someone a volunteer, unless they're in the company already.
pub fn admit(captain: Staff, edit tx: Tx, id: Str) {
  // Nobody is demoted by being invited or let in, and nobody becomes a captain that way.
  claim before members.set_role(_, changed_id, rank, _, _) {
    ((old tx).members.get(changed_id)?.role else 0) < rank == Role.volunteer.rank()
  }

  if access.is_let_in(tx.members.get(id)) { return }
  members.set_role(edit tx, id, Role.volunteer.rank(), members.as_staff(captain), database)
}

export mutation set_role(captain: Staff, edit db: State, edit tx: Tx, id: Text, role: Role) {
  names.change_account(db, edit tx, id, it => {
    members.set_role(edit it, id, role.rank(), members.as_staff(captain), database)
  })
}

// For someone who has left. They're signed out and can't sign in, and their arrivals stay.
export mutation set_disabled(
  captain: Staff,
  edit db: State,
  edit tx: Tx,
  id: Text,
  is_disabled: Bool,
) {
  if is_disabled {
    members.disable(edit tx, id, members.as_staff(captain), database)
  } else {
    names.change_account(db, edit tx, id, it => {
      members.enable(edit it, id, members.as_staff(captain), database)
    })
  }
}
