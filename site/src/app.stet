// The page. Each screen is a view with an address. To add one, write it in a file of its own and
// import that file here.
import calls { CallError }
import site
import ./layout { Doorway }
import ./account_screen
import ./beam_forms
import ./beam_screen
import ./beams_screen
import ./board_screen
import ./crew_screen
import ./cutting_screen
import ./people_screen
import ./projects_screen
import ./request_forms
import ./request_screen
import ./reset_screens
import ./sign_in { SignInForm }

// The page's settings, which an ordinary app leaves as they are.
const config = site.Config {}

// This takes a screen's place if there's no such address, or if a query that the screen awaits is
// refused.
view ErrorPage(error: CallError) at else in Doorway {
  // If it's the Shell's query that was refused, nothing else spaces this.
  <div class="stack error-page">
    // If a session has just ended, the layout is already offering a sign-in.
    if error.kind is :signed_out and not Server.session_ended {
      <SignInForm/>
    } else {
      <h1>{error.message}</h1>
      <a href="/">"Go to your projects"</a>
    }
  </div>
}
