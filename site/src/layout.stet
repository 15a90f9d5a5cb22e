// The frames that go around the screens.
import avatar { Avatar }
import icons { Icon }
import router
import widgets/dialog
import widgets/toasts
import ../../src/account
import ./sign_in { SignInAgain }

// Goes around every screen.
pub view Layout(children: view()) {
  <title>"Donated Days Off"</title>
  if Server.session_ended { <SignInAgain/> }

  // An invisible screen keeps its typing and its scroll position.
  <div class.signed-out={Server.session_ended}>children()</div>

  // The last title wins, and the screen's may be private.
  if Server.session_ended { <title>"Sign in again"</title> }
}

// Goes around the screens for choosing a password.
pub view EntranceLayout(children: view()) in Layout { <Entrance>children()</Entrance> }

// Says what the app is for, beside a form that a visitor can reach.
pub view Entrance(children: view()) {
  <div class="entrance">
    <aside>
      <p class="wordmark"><Icon name={icons.calendar_heart}/>"Donated Days Off"</p>
      <p class="motto">"When a colleague needs time, give a little of yours."</p>
      <p>"Only the days that they use are taken, evenly from everyone who offered."</p>
    </aside>
    <main class="stack">children()</main>
  </div>
}

// Goes around the screens that need an account.
pub view Shell(children: view()) in Layout {
  live name = await Server.account.my_name()
  live is_officer = await Server.account.is_officer()

  task live { await Server.follow_changes() }

  <div class="shell">
    <header>
      <a class="brand" href="/"><Icon name={icons.calendar_heart}/>"Donated Days Off"</a>
      <nav>
        <NavLink href="/"><Icon name={icons.hand_heart}/>"Your days"</NavLink>
        if @is_officer {
          <NavLink href="/appeals"><Icon name={icons.clipboard_list}/>"Appeals"</NavLink>
          <NavLink href="/deductions"><Icon name={icons.calendar_minus}/>"Deductions"</NavLink>
          <NavLink href="/people"><Icon name={icons.users}/>"People"</NavLink>
        }
      </nav>
      <div class="row">
        <a class="person" href="/account" aria-label="Your account">
          <Avatar name={@name}/><span class="wide-only">{@name}</span>
        </a>
        <button class="ghost" on.click={Server.sign_out("/")}>"Sign out"</button>
      </div>
    </header>
    <main class="flow">children()</main>
  </div>
  <dialog.ConfirmDialog/>
  <toasts.ToastList/>
}

view NavLink(href: Href, children: view()) {
  live is_current = "{href}" == "/{router.segments().first() else ""}"

  <a href={href} aria-current={if @is_current { "page" }}>
    children()
  </a>
}

// An input and its label. If what's typed is refused, Stet puts the reason after the label, inside
// the div.
pub view Field(label: Str, ...input) {<div><label>{label} <input .../></label></div>}
