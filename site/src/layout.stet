// What the screens share.
import avatar { Avatar }
import icons { Icon }
import router
import widgets/dialog
import widgets/toasts
import widgets/tooltips
import ../../src/account
import ./sign_in { SignInAgain }

// Goes around every screen.
pub view Layout(children: view()) {
  <title>"A Hundred Nights Later"</title>
  if Server.session_ended { <SignInAgain/> }

  // An invisible screen keeps its typing and its scroll position.
  <div class.signed-out={Server.session_ended}>children()</div>
  <dialog.ConfirmDialog/>
  <toasts.ToastList/>
  <tooltips.Tooltips/>

  // The last title wins, and the screen's may be private.
  if Server.session_ended { <title>"Sign in again"</title> }
}

// Goes around the screens that a visitor can open.
pub view Porch(children: view()) in Layout { <main class="flow narrow porch">children()</main> }

// Goes around the screens that need an account.
pub view Shell(children: view()) in Layout {
  live profile = await Server.account.profile()

  task live { await Server.follow_changes() }

  <div class="shell">
    <header>
      <a class="brand" href={if @profile.is_staff { "/results" } else { "/" }}>
        <Icon name={icons.moon_star}/>"A Hundred Nights Later"
      </a>
      if @profile.is_staff {
        <nav>
          <NavLink href="/results" section="results">
            <Icon name={icons.chart_bar_stacked}/>"Results"
          </NavLink>
          <NavLink href="/deliveries" section="deliveries">
            <Icon name={icons.truck}/>"Deliveries"
          </NavLink>
          <NavLink href="/models" section="models"><Icon name={icons.bed_double}/>"Models"</NavLink>
          <NavLink href="/people" section="people"><Icon name={icons.users}/>"People"</NavLink>
          if @profile.has_trial {
            <NavLink href="/" section=""><Icon name={icons.moon}/>"My trial"</NavLink>
          }
        </nav>
      }
      <div class="row end">
        <a href="/account" class="account-link" aria-label="Your account">
          <Avatar name={@profile.name}/>
        </a>
        <button class="ghost" on.click={Server.sign_out("/")}>"Sign out"</button>
      </div>
    </header>
    <main class="flow">children()</main>
  </div>
}

// `section` is how the path begins on the screens that the link leads to.
view NavLink(section: Str, children: view(), ...a) {
  <a aria-current={if (router.segments().first() else "") == section { "page" }} ...>
    children()
  </a>
}

// An input and its label. If what's typed is refused, Stet puts the reason after the label, inside
// the div.
pub view Field(label: Str, ...input) {<div><label>{label} <input .../></label></div>}
