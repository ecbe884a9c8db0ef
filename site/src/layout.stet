// What the screens share.
import avatar { Avatar }
import icons { Icon }
import router
import widgets/dialog
import widgets/toasts
import ../../src/account
import ./sign_in { SignInAgain }

// Goes around every screen, including the sign-in form.
pub view Layout(children: view()) {
  <title>"Morning Call"</title>
  if Server.session_ended { <SignInAgain/> }

  // An invisible screen keeps its typing and its scroll position.
  <div class.signed-out={Server.session_ended}>children()</div>
  <dialog.ConfirmDialog/>
  <toasts.ToastList/>

  // The last title wins, and the screen's may be private.
  if Server.session_ended { <title>"Sign in again"</title> }
}

// Goes around the screens that need an account.
pub view Shell(children: view()) in Layout {
  live me = await Server.account.me()

  task live { await Server.follow_changes() }

  <div class="shell">
    <header>
      <a class="brand" href="/"><Icon name={icons.anchor}/>"Morning Call"</a>
      <nav>
        <a href="/" aria-current={current("")}><Icon name={icons.megaphone}/>"Call"</a>
        <a href="/calls" aria-current={current("calls")}>
          <Icon name={icons.calendar_days}/>"History"
        </a>
        if @me.has_card {
          <a href="/hours" aria-current={current("hours")}><Icon name={icons.clock}/>"Hours"</a>
        }
        if @me.is_dispatcher {
          <a href="/roster" aria-current={current("roster")}>
            <Icon name={icons.id_card}/>"Roster"
          </a>
          <a href="/certificates" aria-current={current("certificates")}>
            <Icon name={icons.badge_check}/>"Certificates"
          </a>
          <a href="/people" aria-current={current("people")}>
            <Icon name={icons.users}/>"People"
          </a>
        }
      </nav>
      <div class="row">
        <a class="own-name" href="/account" aria-label="Your account: {@me.name}">
          <Avatar name={@me.name}/>
          <span class="wide-only">{@me.name}</span>
        </a>
        <button class="ghost small" on.click={Server.sign_out("/")}>"Sign out"</button>
      </div>
    </header>
    <main class="flow">children()</main>
  </div>
}

fn current(section: Str) -> Literal? {
  if (router.segments().first() else "") == section { "page" } else { none }
}

// An input and its label. If what's typed is refused, Stet puts the reason after the label, inside
// the div.
pub view Field(label: Str, hint: Str = "", ...input) {
  <div>
    <label>
      {label}
      <input .../>
    </label>
    if not hint.is_empty() { <small class="muted">{hint}</small> }
  </div>
}
