// What the screens share.
import avatar { Avatar }
import icons { Icon }
import router
import widgets/dialog
import widgets/menus
import widgets/toasts
import widgets/tooltips
import ../../src/account
import ./sign_in { SignInAgain }

// Goes around every screen.
pub view Layout(children: view()) {
  <title>"Which Cores Can Go"</title>
  if Server.session_ended { <SignInAgain/> }

  // An invisible screen keeps its typing and its scroll position.
  <div class.signed-out={Server.session_ended}>children()</div>

  // The last title wins, and the screen's may be private.
  if Server.session_ended { <title>"Sign in again"</title> }
}

// Goes around the screens that a visitor can reach.
pub view Lobby(children: view()) in Layout { <main class="flow narrow lobby">children()</main> }

// Goes around the screens that need an account.
pub view Shell(children: view()) in Layout {
  live name = await Server.account.my_name()
  live allowed = await Server.account.allowed()

  task live { await Server.follow_changes() }

  <div class="shell">
    <header>
      <a class="brand" href="/"><Icon name={icons.cylinder}/>"Which Cores Can Go"</a>
      <nav>
        <a href="/" aria-current={if section() is "" | "cores" { "page" }}>
          <Icon name={icons.rows_3}/>"Cores"
        </a>
        <NavLink to="formations"><Icon name={icons.layers}/>"Formations"</NavLink>
        <NavLink to="rounds"><Icon name={icons.calendar_clock}/>"Rounds"</NavLink>
        <NavLink to="proposal"><Icon name={icons.list_ordered}/>"Proposal"</NavLink>
        <NavLink to="disposals"><Icon name={icons.archive}/>"Disposals"</NavLink>
        if @allowed.has(:manage_people) {
          <NavLink to="people"><Icon name={icons.users}/>"People"</NavLink>
        }
      </nav>
      <div class="row screen-only">
        <menus.Menu class="ghost" aria-label="Account menu">
          view label() {
            <Avatar name={@name}/><span class="wide-only">{@name}</span>
          }
          <menus.MenuLink href="/account">"Your account"</menus.MenuLink>
          <menus.MenuItem on.click={Server.sign_out("/")}>"Sign out"</menus.MenuItem>
        </menus.Menu>
      </div>
    </header>
    <main class="flow">children()</main>
  </div>
  <dialog.ConfirmDialog/>
  <toasts.ToastList/>
  <tooltips.Tooltips/>
}

view NavLink(to: Str, children: view()) {
  <a href="/{to}" aria-current={if section() == to { "page" }}>
    children()
  </a>
}

fn section() -> Text { router.segments().first() else "" }

// An input and its label. If what's typed is refused, Stet puts the reason after the label, inside
// the div.
pub view Field(label: Str, ...input) {<div><label>{label} <input .../></label></div>}
