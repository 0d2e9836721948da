// The page. Each screen is a view with an address, in one of the files that's imported here.
import calls { CallError }
import icons { Icon }
import router
import site
import ./layout { Layout }
import ./account_screen
import ./blockages_screen
import ./closing_screen
import ./credit_screen
import ./hand_in_screen
import ./pass_screen
import ./people_screen
import ./register_screen
import ./reset_screens
import ./review_screen
import ./setup_screen
import ./sheet_screen
import ./statement_screens
import ./strays
import ./welcome { Welcome }

const config = site.Config {}

// This takes a screen's place if there's no such address, or if a query that the screen awaits is
// refused.
view ErrorPage(error: CallError) at else in Layout {
  // Someone else's change may bring the screen that was refused, with its Accepts.
  live _ = strays.watch(:error_page)

  // If a session has just ended, the layout is already offering a sign-in.
  if error.kind is :signed_out and not Server.session_ended {
    <Welcome/>
  } else {
    <div class="empty">
      <Icon name={icons.traffic_cone}/>
      <h1>{error.message}</h1>
      if not router.segments().is_empty() { <a href="/">"Go to the pass"</a> }
    </div>
  }
}
