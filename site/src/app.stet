// The page. Each screen is a view with an address. To add one, write it in a file of its own and
// import that file here.
import calls { CallError }
import site
import widgets/dialog
import ../../src/catalog
import ../../src/disposals
import ../../src/imports
import ../../src/rounds
import ./layout { Layout }
import ./account_screen
import ./cores_screen
import ./core_screen
import ./core_forms
import ./proposal_screen
import ./rounds_screen
import ./new_round_screen
import ./history_screens
import ./import_screen
import ./formations_screen
import ./people_screen
import ./reset_screens
import ./sign_in { SignInForm }
import ./welcome { Welcome }

// None of these can be undone, so no screen may do one until the curator has said yes.
claim before Server.disposals.approve(_) { dialog.confirm returned true }
claim before Server.catalog.remove(_) { dialog.confirm returned true }
claim before Server.imports.undo(_) { dialog.confirm returned true }
claim before Server.rounds.close(_) { dialog.confirm returned true }
claim before Server.rounds.abandon(_) { dialog.confirm returned true }

// The server only lets a correction take these formations out of the catalog.
claim before Server.catalog.update(_, warned_of, _) {
  warned_of.is_empty() or dialog.confirm returned true
}

// The page's settings, which an ordinary app leaves as they are.
const config = site.Config {}

// This takes a screen's place if there's no such address, or if a query that the screen awaits is
// refused.
view ErrorPage(error: CallError) at else in Layout {
  <main class="flow narrow lobby">
    // If a session has just ended, the layout is already offering a sign-in.
    if error.kind is :signed_out and not Server.session_ended {
      <Welcome/>
      <SignInForm/>
    } else {
      <h1>{error.message}</h1>
      <a href="/">"Go to the cores"</a>
    }
  </main>
}
