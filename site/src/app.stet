// The page. Each screen is a view with an address. To add one, write it in a file of its own and
// import that file here.
import calls { CallError }
import site
import ./layout { Doorway, DoorwayFrame }
import ./account_screen
import ./drives_screen
import ./guide_screen
import ./guides_screen
import ./line_screen
import ./pay_screen
import ./people_screen
import ./register_screen
import ./reset_screens
import ./sign_in { SignInForm }
import ./statement_screen

// The page's settings, which an ordinary app leaves as they are.
const config = site.Config {}

// This takes a screen's place if there's no such address, or if a query that the screen awaits is
// refused.
view ErrorPage(error: CallError) at else in Doorway {
  // If a session has just ended, the layout is already offering a sign-in.
  if error.kind is :signed_out and not Server.session_ended {
    // This is drawn in the refused screen's layouts, so Doorway isn't around it.
    <DoorwayFrame><SignInForm/></DoorwayFrame>
  } else {
    <h1>{error.message}</h1>
    <a href="/">"Go to the line"</a>
  }
}
