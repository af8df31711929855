// The page. Each screen is a view with an address, in one of the files that's imported here.
import calls { CallError }
import site
import ./layout { Front, Layout }
import ./account_screen
import ./follow_up_screen
import ./languages_screen
import ./learn_screen
import ./pairing_screen
import ./pairings_screen
import ./people_screen
import ./reset_screens
import ./sign_in { SignInForm }
import ./subject_screen
import ./subjects_screen
import ./suggestions_screen
import ./teach_screen

const config = site.Config {}

// This takes a screen's place if there's no such address, or if a query that the screen awaits is
// refused.
view ErrorPage(error: CallError) at else in Layout {
  <Front>
    // If a session has just ended, the layout is already offering a sign-in.
    if error.kind is :signed_out and not Server.session_ended {
      <SignInForm/>
    } else {
      <div class="card stack">
        <h2>{error.message}</h2>
        <a href="/">"Go to the subjects"</a>
      </div>
    }
  </Front>
}
