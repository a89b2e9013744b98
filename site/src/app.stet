// The page: its screens, which are the files that are imported here, and what's shown in place of
// one.
import calls { CallError }
import site
import ./layout { VisitorLayout }
import ./account_screen
import ./desk_screen
import ./module_forms
import ./module_screen
import ./people_screen
import ./reset_screens
import ./show_screen
import ./shows_screen
import ./sign_in { SignInForm }

const config = site.Config {}

// This takes a screen's place if there's no such address, or if a query that the screen awaits is
// refused.
view ErrorPage(error: CallError) at else in VisitorLayout {
  // If a session has just ended, the layout is already offering a sign-in.
  if error.kind is :signed_out and not Server.session_ended {
    <SignInForm/>
  } else {
    <h1>{error.message}</h1>
    <a href="/">"Back to your desk"</a>
  }
}
