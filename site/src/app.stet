// The page. Each screen is a view with an address. To add one, write it in a file of its own and
// import that file here.
import calls { CallError }
import site
import ./frames { Doorway, Layout }
import ./account_screen
import ./layout_screen
import ./people_screen
import ./ranking_screen
import ./reset_screens
import ./review_screen
import ./rows_screen
import ./sheet_screen
import ./sign_in { SignInForm }
import ./trial_frame
import ./trials_screen
import ./varieties_screen

const config = site.Config {}

// This takes a screen's place if there's no such address, or if a query that the screen awaits is
// refused.
view ErrorPage(error: CallError) at else in Layout {
  // If a session has just ended, the layout is already offering a sign-in.
  if error.kind is :signed_out and not Server.session_ended {
    <Doorway><SignInForm/></Doorway>
  } else {
    <div class="empty refusal">
      <h1>{error.message}</h1>
      <a class="button" href="/">"Go to the trials"</a>
    </div>
  }
}
