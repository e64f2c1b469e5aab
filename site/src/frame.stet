// What goes around the screens.
import avatar { Avatar }
import icons { Icon }
import router
import widgets/dialog
import widgets/toasts
import widgets/tooltips
import ../../src/account
import ./sign_in { SignInAgain }

// Goes around every screen, including the sign-in form.
pub view Frame(children: view()) {
  <title>"Treat Together"</title>
  if Server.session_ended { <SignInAgain/> }

  // An invisible screen keeps its typing and its scroll position.
  <div class.signed-out={Server.session_ended}>
    children()
    <dialog.ConfirmDialog/>
    <toasts.ToastList/>
    <tooltips.Tooltips/>
  </div>

  // The last title wins, and the screen's may be private.
  if Server.session_ended { <title>"Sign in again"</title> }
}

// Goes around the screens that need an account.
pub view Shell(children: view()) in Frame {
  live me = await Server.account.me()

  task live { await Server.follow_changes() }

  <div class="shell">
    <header>
      <Brand/>
      if @me.role is not :tenant {
        <nav aria-label="Main">
          <NavLink to="/building" section="building">
            <Icon name={icons.building}/>"Building"
          </NavLink>
          <NavLink to="/apartments" section="apartments">
            <Icon name={icons.door_closed}/>"Apartments"
          </NavLink>
          <NavLink to="/spread" section="spread"><Icon name={icons.move}/>"Spread"</NavLink>
          if @me.role is :manager {
            <NavLink to="/layout" section="layout"><Icon name={icons.ruler}/>"Layout"</NavLink>
            <NavLink to="/people" section="people"><Icon name={icons.users}/>"People"</NavLink>
          }
        </nav>
      }
      <div class="row end">
        <a class="account-link" href="/account" aria-label="Your account">
          <Avatar name={@me.name}/>
          <span class="wide-only">{@me.name}</span>
        </a>
        <button class="ghost" on.click={Server.sign_out("/")}>"Sign out"</button>
      </div>
    </header>
    <main class="flow">children()</main>
  </div>
}

// Goes around the screens that a visitor may use.
pub view SignedOut(children: view()) in Frame { <Narrow>children()</Narrow> }

pub view Narrow(children: view()) {
  <main class="flow narrow lobby">
    <Brand/>
    children()
  </main>
}

view Brand() {
  <a class="brand" href="/"><Icon name={icons.bug_off}/>"Treat Together"</a>
}

view NavLink(to: Href, section: Str, children: view()) {
  <a href={to} aria-current={if router.segments().first() == section { "page" }}>
    children()
  </a>
}

// An input and its label. If what's typed is refused, Stet puts the reason after the label, inside
// the div.
pub view Field(label: Str, ...input) {<div><label>{label} <input .../></label></div>}
