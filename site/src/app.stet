// The page. Each screen is a view with an address, in one of the files that's imported here.
import calls { CallError }
import site
import widgets/dialog
import ../../src/account
import ./layout { Layout }
import ./account_screen
import ./home_screen
import ./invitation_screen
import ./reset_screens
import ./rug_screen
import ./session
import ./welcome { Welcome }
import ./workshop_screen

// A guest's session is their only way in, and signing in or out ends it. So the page does neither
// until it has found that this browser isn't a guest's, or the guest has agreed.
claim before Server.account.sign_in(_, _) { session.is_guest_now returned false }

claim before Server.sign_out(_) {
  session.is_guest_now returned false or dialog.confirm returned true
}

// The page's settings, which an ordinary app leaves as they are.
const config = site.Config {}

// This takes a screen's place if there's no such address, or if a query that the screen awaits is
// refused.
view ErrorPage(error: CallError) at else in Layout {
  // If a session has just ended, the layout is already offering a sign-in.
  if error.kind is :signed_out and not Server.session_ended {
    <Welcome/>
  } else {
    <main class="flow narrow">
      <h1>{error.message}</h1>
      <a href="/">"Go to your workshops"</a>
    </main>
  }
}
