// The page. Each screen is a view with an address. To add one, write it in a file of its own and
// import that file here.
import calls { CallError }
import site
import ../../src/account
import ./layout { Layout }
import ./account_screen { Waiting }
import ./board_screen
import ./booking_screens
import ./card_screens
import ./find_screen
import ./forecast_screen
import ./gear_screen
import ./logbook_screen
import ./people_screen
import ./reset_screens
import ./review_screen
import ./roster_screen
import ./sign_in { Welcome }
import ./trip_form_screens
import ./trip_screen

// The page's settings, which an ordinary app leaves as they are.
const config = site.Config {}

// This takes a screen's place if there's no such address, or if a query that the screen awaits is
// refused.
view ErrorPage(error: CallError) at else in Layout {
  live me = Server.account.me()

  // If a session has just ended, the layout is already offering a sign-in.
  if error.kind is :signed_out and not Server.session_ended {
    <Welcome/>
  } else if @me?.is_admitted == false {
    <Waiting/>
  } else {
    <div class="empty">
      <h1>{error.message}</h1>
      <a href="/">"Go to your card"</a>
    </div>
  }
}
