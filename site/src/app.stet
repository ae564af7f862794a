// The page. Each screen is a view with an address. To add one, write it in a file of its own and
// import that file here.
import calls { CallError }
import site
import ./dial { Face }
import ./layout { Doorway, app_name }
import ./account_screen
import ./board_screen
import ./check_in_screen
import ./clock_screen
import ./people_screen
import ./reset_screens
import ./setup_screens
import ./sign_in { SignInForm }

const config = site.Config {}

// This takes a screen's place if there's no such address, or if a query that the screen awaits is
// refused.
view ErrorPage(error: CallError) at else in Doorway {
  // If a session has just ended, the layout is already offering a sign-in.
  if error.kind is :signed_out and not Server.session_ended {
    <div class="welcome">
      <Face shown={0} hidden_drift={420} label="A tower clock's dial"/>
      <h1>{app_name}</h1>
      <p class="muted">"Each tower clock's true drift, however often its hands are reset."</p>
    </div>
    <SignInForm/>
  } else {
    <h1>{error.message}</h1>
    <a href="/">"Go to the clocks"</a>
  }
}
