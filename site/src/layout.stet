// What the screens share.
import avatar { Avatar }
import icons { Icon }
import locale
import messages { translate }
import router
import widgets/dialog
import widgets/toasts
import widgets/tooltips
import ../../src/account
import ../../src/answers
import ../../src/people
import ./sign_in { SignInAgain }

// Goes around every screen.
pub view Layout(children: view()) {
  <title>{translate("Full Crew")}</title>
  if Server.session_ended { <SignInAgain/> }

  // An invisible screen keeps its typing and its scroll position.
  <div class.signed-out={Server.session_ended}>children()</div>
  <dialog.ConfirmDialog/>
  <toasts.ToastList/>
  <tooltips.Tooltips delay={80ms} popup_class="lines"/>

  // The last title wins, and the screen's may be private.
  if Server.session_ended { <title>{translate("Sign in again")}</title> }
}

// The frame of the screens that a visitor may see.
pub view Doorway(children: view()) {
  <main class="doorway">
    <header>
      <Icon name={icons.siren}/>
      <p class="name">{translate("Full Crew")}</p>
      <p>
        {translate(
          "A driver, a leader and two more. See when the truck could have left, and who it was waiting for."
        )}
      </p>
    </header>
    <div class="stack">children() <LanguageLink/></div>
  </main>
}

// Goes around the screens that need an account.
pub view Shell(children: view()) in Layout {
  live me = await Server.account.me()

  // Shows what the rest of the company has done meanwhile.
  task live { await Server.follow_changes() }

  <div class="shell">
    <header>
      <a class="brand" href="/" aria-label={translate("Full Crew")}>
        <Icon name={icons.siren}/>
        <span class="unless-tight">{translate("Full Crew")}</span>
      </a>
      if @me.role is :waiting {
        <button class="ghost" on.click={Server.sign_out("/")}>{translate("Sign out")}</button>
      } else {
        <Navigation is_captain={@me.role is :captain}/>
      }
      <a class="row end own-account" href="/account" aria-label={translate("Your account")}>
        <span class="own-name wide-only unless-tight">{@me.name}</span>
        <Avatar name={@me.name}/>
      </a>
    </header>
    children()
  </div>
}

view Navigation(is_captain: Bool) {
  live to_do = Server.answers.count_to_do()

  <nav>
    <a href="/" aria-current={current_if("")}>
      <Icon name={icons.chart_scatter}/>{translate("Chart")}
    </a>
    <a href="/answers" aria-current={current_if("answers")}>
      <Icon name={icons.timer}/>
      {translate("Answers")}
      <Count count={@to_do else 0}/>
    </a>
    <a href="/callouts" aria-current={current_if("callouts")}>
      <Icon name={icons.flame}/>{translate("Callouts")}
    </a>
    <a href="/company" aria-current={current_if("company")}>
      <Icon name={icons.users}/>{translate("Company")}
    </a>
    if is_captain { <AccountsLink/> }
  </nav>
}

view AccountsLink() {
  live everyone = Server.people.list()

  <a href="/people" aria-current={current_if("people")}>
    <Icon name={icons.key_round}/>
    {translate("Accounts")}
    <Count count={@everyone?.count(it => it.role is :waiting and not it.is_disabled) else 0}/>
  </a>
}

view Count(count: Int) {
  if count > 0 { <span class="count">{count}</span> }
}

// The `aria-current` of the link to the screens whose paths begin with `section`.
fn current_if(section: Str) -> Literal? {
  if (router.segments().first() else "") == section { "page" } else { none }
}

// A browser that prefers Spanish gets it without asking, and the device remembers a switch.
// The link keeps the fragment, which holds an invitation's code.
pub view LanguageLink() {
  <p class="language">
    <Icon name={icons.languages}/>
    if locale.language().starts_with("es") {
      <a href="?lang=en#{router.fragment()}" lang="en">"English"</a>
    } else {
      <a href="?lang=es#{router.fragment()}" lang="es">"Español"</a>
    }
  </p>
}

// An input and its label. If what's typed is refused, Stet puts the reason after the label, inside
// the div.
pub view Field(label: Str, ...input) {<div><label>{label} <input .../></label></div>}
