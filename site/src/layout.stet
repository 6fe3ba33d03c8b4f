// What the screens share.
import avatar { Avatar }
import icons { Icon }
import router
import widgets/dialog
import widgets/menus
import widgets/toasts
import ../../share/resort_time
import ../../src/account
import ../../src/history
import ../../src/parties
import ./clock
import ./sign_in { SignInAgain }

// Goes around every screen, including the sign-in form.
pub view Layout(children: view()) {
  <title>"Departure Countdown"</title>
  if Server.session_ended { <SignInAgain/> }

  // An invisible screen keeps its typing and its scroll position.
  <div class.signed-out={Server.session_ended}>children()</div>

  // The last title wins, and the screen's may be private.
  if Server.session_ended { <title>"Sign in again"</title> }
}

// Goes around the screens that need no account.
pub view Lobby(children: view()) {
  <main class="lobby">
    <p class="brand"><Icon name={icons.tree_palm}/>"Departure Countdown"</p>
    children()
  </main>
}

// Goes around the screens that need an account.
pub view Shell(children: view()) in Layout {
  live me = await Server.account.me()
  live warnings = await Server.history.warnings()

  // This is awaited, so that no screen is drawn by the device's clock.
  live server_time = await Server.parties.time_now()

  // Shows what colleagues have done meanwhile.
  task live { await Server.follow_changes() }

  task keep_time {
    restart on @server_time

    clock.set(@server_time)
  }

  <div class="shell">
    <header>
      <a class="brand" href="/"><Icon name={icons.tree_palm}/>"Departure Countdown"</a>
      <nav>
        <a href="/" aria-current={current_if("")}>
          <Icon name={icons.timer}/>"Departures"
          if not @warnings.is_empty() {
            <span class="badge" title="Warnings to acknowledge">{@warnings.size}</span>
          }
        </a>
        <a href="/dives" aria-current={current_if("dives")}><Icon name={icons.waves}/>"Diving"</a>
        <a href="/timetable" aria-current={current_if("timetable")}>
          <Icon name={icons.plane}/>"Timetable"
        </a>
        if @me.role is :manager {
          <a href="/people" aria-current={current_if("people")}>
            <Icon name={icons.users}/>"People"
          </a>
        }
      </nav>
      <div class="row">
        <time class="resort-clock">
          {resort_time.short(clock.now)}" "<small>"resort time"</small>
        </time>
        <AccountMenu me={@me}/>
      </div>
    </header>
    <main class="flow">children()</main>
  </div>
  <dialog.ConfirmDialog/>
  <toasts.ToastList/>
}

fn current_if(section: Str) -> Literal? {
  if (router.segments().first() else "") == section { "page" } else { none }
}

view AccountMenu(me: account.Me) {
  <menus.Menu class="ghost account" aria-label="Account of {me.name}">
    view label() {
      <Avatar name={me.name}/>
      <span class="wide-only">{me.name}<small>{me.role.title}</small></span>
    }
    <menus.MenuLink href="/account">"Change password"</menus.MenuLink>
    <menus.MenuItem on.click={Server.sign_out("/")}>"Sign out"</menus.MenuItem>
  </menus.Menu>
}

// An input and its label. If what's typed is refused, Stet puts the reason after the label, inside
// the div.
pub view Field(label: Str, ...input) {<div><label>{label} <input .../></label></div>}

pub view FormButtons(label: Str, back: Str = "Cancel", on.cancel) {
  <footer>
    <button type="button" on.click={on.cancel()}>{back}</button>
    <button class="primary">{label}</button>
  </footer>
}
