// A user's own account.
import editing { Draft }
import messages { translate }
import widgets/toasts
import ../../src/account
import ./layout { Field, LanguageLink, Shell }

view AccountScreen() at "/account" in Shell {
  live me = await Server.account.me()

  <title>{translate("Your account")}</title>
  <main class="flow narrow">
    <div class="stack own-settings">
      <header class="row">
        <h1>{translate("Your account")}</h1>
        // This waits for unfinished saves itself, and holds even if the tab is closed meanwhile.
        <button class="end" on.click={Server.sign_out("/")}>{translate("Sign out")}</button>
      </header>
      <NameForm name={@me.name}/>
      <PasswordForm/>
      <LanguageLink/>
    </div>
  </main>
}

view NameForm(name: account.UserName) {
  var draft = Draft.of(name)

  <form
    class="card"
    edits={edit @draft}
    key={1}
    on.submit={
      await Server.account.rename(form)
      toasts.show(translate("Your name has been saved."), kind: :success)
    }
  >
    // A refusal can't name a field that holds a whole draft, so it names this.
    <fieldset name="new_name">
      <Field label={translate("Name")} value={edit @draft} autocomplete="name"/>
    </fieldset>
    <footer><button>{translate("Save name")}</button></footer>
  </form>
}

view PasswordForm() {
  <form
    class="card"
    on.submit={
      await Server.account.change_password(form)
      form.reset()
      toasts.show(translate("Your password has been changed."), kind: :success)
    }
  >
    <Field
      label={translate("Current password")}
      name="old_password"
      type="password"
      required
      autocomplete="current-password"
    />
    <Field
      label={translate("New password")}
      name="new_password"
      type="password"
      required
      autocomplete="new-password"
    />
    <footer><button>{translate("Change password")}</button></footer>
  </form>
}
