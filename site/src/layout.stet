// What the screens share.
import avatar { Avatar }
import icons { Icon }
import router
import widgets/dialog
import widgets/toasts
import ../../src/account
import ./sign_in { SignInAgain }

// Goes around every screen.
pub view Layout(children: view()) {
  <title>"Washdown"</title>
  if Server.session_ended { <SignInAgain/> }

  // An invisible screen keeps its typing and its scroll position.
  <div class.signed-out={Server.session_ended}>
    children()
    <dialog.ConfirmDialog/>
    <toasts.ToastList/>
  </div>

  // The last title wins, and the screen's may be private.
  if Server.session_ended { <title>"Sign in again"</title> }
}

// Goes around the screens that need no account.
pub view Lobby(children: view()) in Layout { <main class="flow narrow">children()</main> }

// Goes around the screens that need one.
pub view Shell(children: view()) in Layout {
  live me = await Server.account.me()

  task live { await Server.follow_changes() }

  <div class="shell">
    <header>
      <a class="brand" href="/"><Icon name={icons.droplets}/>"Washdown"</a>
      <Sections is_planner={@me.is_planner}/>
      <div class="row">
        <a class="row account" href="/account" aria-label="Your account">
          <Avatar name={@me.name}/>
          <span class="wide-only">
            {@me.name}
            if @me.brand_name is some(brand_name) { <span class="muted">", {brand_name}"</span> }
          </span>
        </a>
        <button class="ghost" on.click={Server.sign_out("/")}>"Sign out"</button>
      </div>
    </header>
    <main class="flow">children()</main>
  </div>
}

view Sections(is_planner: Bool) {
  <nav>
    if is_planner {
      <a href="/days" aria-current={current("days")}><Icon name={icons.calendar_days}/>"Days"</a>
    }
    <a href="/charges" aria-current={current("charges")}><Icon name={icons.receipt}/>"Charges"</a>
    if is_planner {
      <a href="/brands" aria-current={current("brands")}><Icon name={icons.tags}/>"Brands"</a>
      <a href="/people" aria-current={current("people")}><Icon name={icons.users}/>"People"</a>
    }
  </nav>
}

fn current(section: Str) -> Literal? {
  if router.segments().first() == section { "page" } else { none }
}

// An input and its label. If what's typed is refused, Stet puts the reason after the label, inside
// the div.
pub view Field(label: Str, ...input) {<div><label>{label} <input .../></label></div>}

// The end of a form that's in a dialog. `accept` is the label of the button that sends it.
pub view DialogButtons(accept: Str, on.cancel) {
  <footer>
    <button type="button" on.click={on.cancel()}>"Cancel"</button>
    <button class="primary">{accept}</button>
  </footer>
}
