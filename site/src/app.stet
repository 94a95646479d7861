// The page. Each screen is a view with an address. To add one, write it in a file of its own and
// import that file here.
import calls { CallError }
import site
import ./account_screen
import ./checking_screen
import ./choir_settings_screen
import ./correction_screen
import ./corrections_screen
import ./home_screen
import ./layout { Layout }
import ./new_choir_screen
import ./new_report_screen
import ./people_screen
import ./programme_screen
import ./progress_screen
import ./record_screen
import ./repertoire_screen
import ./report_screen
import ./reports_screen
import ./reset_screens
import ./sheet_screen
import ./welcome { Welcome }

const config = site.Config {}

// This takes a screen's place if there's no such address, or if a query that the screen awaits is
// refused.
view ErrorPage(error: CallError) at else in Layout {
  // If a session has just ended, the layout is already offering a sign-in.
  if error.kind is :signed_out and not Server.session_ended {
    <Welcome/>
  } else {
    <main class="flow narrow">
      <h1>{error.message}</h1>
      <a href="/">"Go to the front page"</a>
    </main>
  }
}
