// What the screens share.
import avatar { Avatar }
import icons { Icon }
import router
import widgets/dialog
import widgets/toasts
import ../../src/account
import ../../src/review
import ./sign_in { SignInAgain }

// Goes around every screen.
pub view Layout(children: view()) {
  <title>"Duty Roster"</title>
  if Server.session_ended { <SignInAgain/> }

  // An invisible screen keeps its typing and its scroll position.
  <div class.signed-out={Server.session_ended}>children()</div>

  // The last title wins, and the screen's may be private.
  if Server.session_ended { <title>"Sign in again"</title> }
}

// Goes around the screens that need no account.
pub view Plain(children: view()) in Layout { <main class="flow narrow">children()</main> }

// Goes around the screens that need an account.
pub view Shell(children: view()) in Layout {
  live me = await Server.account.me()

  task live { await Server.follow_changes() }

  <div class="shell">
    <header>
      <a class="brand" href="/"><Icon name={icons.shield_half}/>"Duty Roster"</a>
      <nav>
        if @me.may.has(:plan) {
          <NavLink section="roster"><Icon name={icons.calendar_range}/>"Roster"</NavLink>
          <NavLink section="draft"><Icon name={icons.file_pen_line}/>"Draft"<DraftSize/></NavLink>
        } else {
          <NavLink section="duties"><Icon name={icons.calendar_days}/>"My duties"</NavLink>
        }
        if @me.may.has(:manage_people) {
          <NavLink section="people"><Icon name={icons.users}/>"People"</NavLink>
        }
        <NavLink section="rules"><Icon name={icons.scale}/>"Rules"</NavLink>
      </nav>
      <div class="row">
        <a class="me" href="/account" aria-label="Your account">
          <Avatar name={@me.name}/>
          <span class="wide-only">{@me.name}</span>
        </a>
        <button class="ghost small" on.click={Server.sign_out("/")}>"Sign out"</button>
      </div>
    </header>
    <main class="flow">children()</main>
  </div>
  <dialog.ConfirmDialog/>
  <toasts.ToastList/>
}

view DraftSize() {
  live size = Server.review.size()

  if @size is some(count) and count > 0 { <span class="badge warning">"{count}"</span> }
}

view NavLink(section: Str, children: view()) {
  <a href="/{section}" aria-current={if router.segments().first() == section { "page" }}>
    children()
  </a>
}

// An input and its label. If what's typed is refused, Stet puts the reason after the label, inside
// the div.
pub view Field(label: Str, ...input) {<div><label>{label} <input .../></label></div>}
