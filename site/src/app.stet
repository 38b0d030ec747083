// The page. Each screen is a view with an address, in one of the files that's imported here.
import calls { CallError }
import site
import ./layout { Layout }
import ./account_screen
import ./approvals_screen
import ./home_screen
import ./people_screen
import ./reset_screens
import ./room_forms
import ./room_screen
import ./rooms_screen
import ./welcome { Waiting, Welcome }

const config = site.Config {}

// This takes a screen's place if there's no such address, or if a query that the screen awaits is
// refused.
view ErrorPage(error: CallError) at else in Layout {
  // If a session has just ended, the layout is already offering a sign-in.
  if error.kind is :signed_out and not Server.session_ended {
    <Welcome/>
  } else if error.code == "not_let_in" {
    <Waiting/>
  } else {
    <div class="stack dead-end">
      <h1>{error.message}</h1>
      <p><a href="/">"Go to the home screen"</a></p>
    </div>
  }
}
