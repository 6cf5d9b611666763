// The page. Each screen is a view with an address, in one of the files that's imported here.
import calls { CallError }
import site
import ./layout { Porch }
import ./account_screen
import ./deliveries_screen
import ./delivery_screen
import ./home_screen
import ./import_list_screen
import ./import_screen
import ./models_screen
import ./people_screen
import ./removals_screen
import ./report_screen
import ./reset_screens
import ./results_screen
import ./sign_in { SignInForm }

const config = site.Config {}

// This takes a screen's place if there's no such address, or if a query that the screen awaits is
// refused.
view ErrorPage(error: CallError) at else in Porch {
  // If a session has just ended, the layout is already offering a sign-in.
  if error.kind is :signed_out and not Server.session_ended {
    // It was the Shell that was refused, so there's no <main> around this yet.
    <main class="flow narrow porch"><SignInForm/></main>
  } else {
    <h1>{error.message}</h1>
    <a href="/">"Go to the first page"</a>
  }
}
