// The page. Each screen is a view with an address.
import calls { CallError }
import site
import widgets/dialog
import ./layout { Layout }
import ./account_screen
import ./case_screen
import ./claim_editor_screens
import ./class_screen
import ./docket_screen
import ./home_screen
import ./inventions_screen
import ./my_claims_screen
import ./overview_screen
import ./people_screen
import ./reset_screens
import ./rivals_screen
import ./terms_screen
import ./welcome { Welcome }

// Escape and a click beside a dialog only close it by way of a view that asks about unsaved typing.
claim never uses dialog.Dialog except [layout.FormDialog]

const config = site.Config {}

// This takes a screen's place if there's no such address, or if a query that the screen awaits is
// refused.
view ErrorPage(error: CallError) at else in Layout {
  // If a session has just ended, the layout is already offering a sign-in.
  if error.kind is :signed_out and not Server.session_ended {
    <Welcome/>
  } else {
    <div class="stack refusal">
      <h1>{error.message}</h1>
      <a href="/">"Go to your exercises"</a>
    </div>
  }
}
