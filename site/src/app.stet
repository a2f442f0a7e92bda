// The page, which has the screens of the files that are imported here.
import calls { CallError }
import site
import ./layout { Layout }
import ./account_screen
import ./home_screen
import ./people_screen
import ./reset_screens
import ./welcome { Welcome }
import ./policies_screen
import ./teaching/class_screen
import ./teaching/editor_screens
import ./studying/exercise_screen
import ./studying/coursework_screen
import ./studying/practice_screen
import ./teaching/results_screens
import ./teaching/versions_screen

const config = site.Config {}

// This takes a screen's place if there's no such address, or if a query that the screen awaits is
// refused.
view ErrorPage(error: CallError) at else in Layout {
  // If a session has just ended, the layout is already offering a sign-in.
  if error.kind is :signed_out and not Server.session_ended {
    <Welcome/>
  } else {
    <main class="flow narrow">
      <h1>{error.message}</h1>
      <a href="/">"Go to your classes"</a>
    </main>
  }
}
