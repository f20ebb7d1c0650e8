// The page. Each screen is a view with an address. Each has a file of its own, which is imported
// here.
import calls { CallError }
import messages { translate }
import site
import ../../src/account
import ./layout { Doorway, Layout }
import ./account_screen
import ./callout_screen
import ./callouts_screen
import ./company_screen
import ./people_screen
import ./reset_screens
import ./sign_in { SignInForm }

// The page's settings, which an ordinary app leaves as they are.
const config = site.Config {}

// This takes a screen's place if there's no such address, or if a query that the screen awaits is
// refused.
view ErrorPage(error: CallError) at else in Layout {
  // If a session has just ended, the layout is already offering a sign-in.
  if error.kind is :signed_out and not Server.session_ended {
    <Doorway><SignInForm/></Doorway>
  } else {
    <Doorway><Refusal error={error}/></Doorway>
  }
}

view Refusal(error: CallError) {
  live me = Server.account.me()

  // Someone who is waiting to be let in goes straight on when that happens.
  task live { await Server.follow_changes() }

  <div class="card stack">
    <h1>{error.message}</h1>
    <div class="row">
      if @me?.role == :waiting {
        <a class="button" href="/account">{translate("Your account")}</a>
        <button on.click={Server.sign_out("/")}>{translate("Sign out")}</button>
      } else {
        <a class="button" href="/">{translate("Go to the start")}</a>
      }
    </div>
  </div>
}
