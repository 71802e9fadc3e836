// The page. Each screen is a view with an address. To add one, write it in a file of its own and
// import that file here.
import calls { CallError }
import icons { Icon }
import site
import ./account_admin_screen
import ./account_screen
import ./announcements_screen
import ./chart_screen
import ./conversations_screen
import ./layout { Layout }
import ./outcome_screen
import ./plan_screen
import ./reset_screens
import ./sign_in { SignInForm }

// The page's settings, which an ordinary app leaves as they are.
const config = site.Config {}

// This takes a screen's place if there's no such address, or if a query that the screen awaits is
// refused.
view ErrorPage(error: CallError) at else in Layout {
  // If a session has just ended, the layout is already offering a sign-in.
  if error.kind is :signed_out and not Server.session_ended {
    <SignInForm/>
  } else {
    <main class="flow">
      <div class="empty">
        <Icon name={icons.circle_alert}/>
        <h1>{error.message}</h1>
        <div class="row"><a class="button" href="/">"Go to the chart"</a></div>
      </div>
    </main>
  }
}
