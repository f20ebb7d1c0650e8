// The page. Each screen is a view with an address. Each has a file of its own, which is imported
// here.
import calls { CallError }
import icons { Icon }
import messages { translate }
import router
import site
import ../../src/answers
import ../../src/people
import ./layout { Doorway, Layout }
import ./account_screen
import ./answer_form
import ./answers_screen
import ./asking_screen
import ./callout_screen
import ./callouts_screen
import ./company_screen
import ./overview_screen
import ./people_screen
import ./reset_screens
import ./sign_in { SignInForm }

// An arrival takes the captain's new record only by "Update my arrival" or "Update them all".
claim never uses answers.accept_record except [
  answer_form.ChangedRecord,
  answers_screen.AcceptAllButton,
]

// Only "Make captain" and "Make volunteer" choose someone's role.
claim never uses people.set_role except [people_screen.AccountMenu]

// The page's settings, which an ordinary app leaves as they are.
const config = site.Config {}

// This takes a screen's place if there's no such address, or if a query that the screen awaits is
// refused.
view ErrorPage(error: CallError) at else in Layout {
  // If a session has just ended, the layout is already offering a sign-in.
  if error.kind is :signed_out and not Server.session_ended {
    <Doorway><SignInForm/></Doorway>
  } else {
    <main class="flow narrow">
      <div class="empty">
        <Icon name={if error.kind is :forbidden { icons.lock } else { icons.circle_alert }}/>
        <h1>{error.message}</h1>
        if router.segments().size > 0 {
          <a class="button" href="/">{translate("Go to the chart")}</a>
        }
      </div>
    </main>
  }
}
