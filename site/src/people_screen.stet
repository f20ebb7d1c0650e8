// The captain's list of accounts. For anyone else the query is refused, and they get the error
// page.
import avatar { Avatar }
import icons { Icon }
import locale
import messages { translate }
import widgets/dialog
import widgets/menus { Menu, MenuItem }
import widgets/toasts
import ../../src/people { Account }
import ./layout { Field, Shell }

view PeopleScreen() at "/people" in Shell {
  live everyone = await Server.people.list()

  <title>{translate("Accounts")}</title>
  <main class="flow">
    <hgroup>
      <h1>{translate("Accounts")}</h1>
      <p>
        {translate(
          "Volunteers can join by themselves and wait for you to let them in, or you can invite them."
        )}
      </p>
    </hgroup>
    <div class="with-aside">
      <ul class="list">
        for account in newcomers_first(@everyone) { <AccountRow account={account}/> }
      </ul>
      <aside><InvitationForm/></aside>
    </div>
  </main>
}

fn newcomers_first(take everyone: List<Account>) -> List<Account> {
  locale.sort_by(edit everyone, account => account.name)
  everyone.sorted_by(account => (account.is_disabled, account.role is not :waiting))
}

view InvitationForm() {
  <form
    class="card"
    on.submit={
      await Server.people.invite(form)
      form.reset()
      toasts.show(translate("The invitation is on its way."), kind: :success)
    }
  >
    <h2>{translate("Invite a volunteer")}</h2>
    <Field label={translate("Their name")} name="name" required autocomplete="off"/>
    <Field label={translate("Their email")} name="email" type="email" required autocomplete="off"/>
    <footer><button class="primary">{translate("Invite")}</button></footer>
  </form>
}

view AccountRow(account: Account) {
  <li tabindex="-1">
    <Avatar name={account.name}/>
    <div>{account.name} <small>{account.email}</small></div>
    if account.is_disabled {
      <span class="badge">{translate("Disabled")}</span>
    } else if account.role is :waiting {
      <button
        aria-label={say(:let_in(account.name))}
        on.click={await Server.people.let_in(account.id)}
      >
        {translate("Let in")}
      </button>
    } else if account.is_invited {
      <span class="badge warning">{translate("Invited")}</span>
    } else if account.role is :captain {
      <span class="badge primary">{translate("Captain")}</span>
    }
    if account.may_change { <AccountMenu account={account}/> }
  </li>
}

view AccountMenu(account: Account) {
  action promote() {
    skip if running

    detail = translate("A captain can demote or disable any other captain, including you.")
    title = say(:promote(account.name))
    if await dialog.confirm(title, detail: detail, accept: translate("Make captain")) {
      await Server.people.set_role(account.id, :captain)
    }
  }

  <Menu class="ghost icon" aria-label={say(:change(account.name))}>
    view label() { <Icon name={icons.ellipsis}/> }
    match account.role {
      :waiting => {}
      :volunteer => <MenuItem on.click={promote()}>{translate("Make captain")}</MenuItem>
      :captain => {
        <MenuItem on.click={Server.people.set_role(account.id, :volunteer)}>
          {translate("Make volunteer")}
        </MenuItem>
      }
    }
    <MenuItem on.click={Server.people.set_disabled(account.id, not account.is_disabled)}>
      if account.is_disabled { {translate("Enable")} } else { {translate("Disable")} }
    </MenuItem>
    if account.is_invited {
      <MenuItem on.click={Server.people.withdraw(account.id)}>
        {translate("Withdraw the invitation")}
      </MenuItem>
    }
  </Menu>
}

table Say             | text: Literal? {
  let_in(name: Text)  | `Let {name} in`
  change(name: Text)  | `Change {name}'s account`
  promote(name: Text) | `Make {name} a captain?`
}

Say is translated
