// The captain's list of accounts. For anyone else the query is refused, and they get the error
// page.
import avatar { Avatar }
import icons { Icon }
import locale
import messages { translate }
import widgets/dialog
import widgets/menus { Menu, MenuItem }
import widgets/toasts
import ../../src/people { Person }
import ./layout { Field, Shell }

view PeopleScreen() at "/people" in Shell {
  live everyone = await Server.people.list()

  <title>{translate("Accounts")}</title>
  <main class="flow">
    <hgroup>
      <h1>{translate("Accounts")}</h1>
      <p>
        {translate(
          "Volunteers can join by themselves and wait for you to let them in, or you can invite them."
        )}
      </p>
    </hgroup>
    <div class="with-aside">
      <ul class="list">
        for person in newcomers_first(@everyone) { <PersonRow person={person}/> }
      </ul>
      <aside><InvitationForm/></aside>
    </div>
  </main>
}

fn newcomers_first(take everyone: List<Person>) -> List<Person> {
  locale.sort_by(edit everyone, person => person.name)
  everyone.sorted_by(person => (person.is_disabled, person.role is not :waiting))
}

view InvitationForm() {
  <form
    class="card"
    on.submit={
      await Server.people.invite(form)
      form.reset()
      toasts.show(translate("The invitation is on its way."), kind: :success)
    }
  >
    <h2>{translate("Invite a volunteer")}</h2>
    <Field label={translate("Their name")} name="name" required autocomplete="off"/>
    <Field label={translate("Their email")} name="email" type="email" required autocomplete="off"/>
    <footer><button class="primary">{translate("Invite")}</button></footer>
  </form>
}

view PersonRow(person: Person) {
  <li tabindex="-1">
    <Avatar name={person.name}/>
    <div>{person.name} <small>{person.email}</small></div>
    if person.is_disabled {
      <span class="badge">{translate("Disabled")}</span>
    } else if person.role is :waiting {
      <button
        aria-label={say(:let_in(person.name))}
        on.click={await Server.people.let_in(person.id)}
      >
        {translate("Let in")}
      </button>
    } else if person.is_invited {
      <span class="badge warning">{translate("Invited")}</span>
    } else if person.role is :captain {
      <span class="badge primary">{translate("Captain")}</span>
    }
    if person.may_change { <AccountMenu person={person}/> }
  </li>
}

view AccountMenu(person: Person) {
  action promote() {
    skip if running

    detail = translate("A captain can demote or disable any other captain, including you.")
    title = say(:promote(person.name))
    if await dialog.confirm(title, detail: detail, accept: translate("Make captain")) {
      await Server.people.set_role(person.id, :captain)
    }
  }

  <Menu class="ghost icon" aria-label={say(:change(person.name))}>
    view label() { <Icon name={icons.ellipsis}/> }
    match person.role {
      :waiting => {}
      :volunteer => <MenuItem on.click={promote()}>{translate("Make captain")}</MenuItem>
      :captain => {
        <MenuItem on.click={Server.people.set_role(person.id, :volunteer)}>
          {translate("Make volunteer")}
        </MenuItem>
      }
    }
    <MenuItem on.click={Server.people.set_disabled(person.id, not person.is_disabled)}>
      if person.is_disabled { {translate("Enable")} } else { {translate("Disable")} }
    </MenuItem>
    if person.is_invited {
      <MenuItem on.click={Server.people.withdraw(person.id)}>
        {translate("Withdraw the invitation")}
      </MenuItem>
    }
  </Menu>
}

table Say             | text: Literal? {
  let_in(name: Text)  | `Let {name} in`
  change(name: Text)  | `Change {name}'s account`
  promote(name: Text) | `Make {name} a captain?`
}

Say is translated
