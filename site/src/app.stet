// The page. Each screen is a view with an address, in one of the files that are imported here.
import calls { CallError }
import site
import ./frame { Frame, Narrow }
import ./account_screen
import ./apartment_screen
import ./apartments_screen
import ./building_screen
import ./home_screen
import ./layout_screen
import ./notices_screen
import ./people_screen
import ./reset_screens
import ./sign_in { SignInForm }
import ./spread_screen
import ./treatment_screen

const config = site.Config {}

// This takes a screen's place if there's no such address, or if a query that the screen awaits is
// refused.
view ErrorPage(error: CallError) at else in Frame {
  // If a session has just ended, the layout is already offering a sign-in.
  <Narrow>
    if error.kind is :signed_out and not Server.session_ended {
      <p class="muted">
        "Seen cockroaches, or checked and found none? Tell the building's staff, so that they can treat adjoining apartments on the same day."
      </p>
      <SignInForm/>
    } else {
      <h1>{error.message}</h1>
      <a href="/">"Go to the first page"</a>
    }
  </Narrow>
}
