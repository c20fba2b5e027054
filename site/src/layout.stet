// The frames that go around the screens.
import icons { Icon }
import router
import widgets/dialog
import widgets/toasts
import ../../src/account
import ./sign_in { SignInAgain }

// Goes around every screen.
view Layout(children: view()) {
  <title>"Turn Register"</title>
  if Server.session_ended { <SignInAgain/> }

  // An invisible screen keeps its typing and its scroll position.
  <div class.signed-out={Server.session_ended}>children()</div>
  <dialog.ConfirmDialog/>
  <toasts.ToastList/>

  // The last title wins, and the screen's may be private.
  if Server.session_ended { <title>"Sign in again"</title> }
}

// Goes around the screens that need no account.
pub view Doorway(children: view()) in Layout { <DoorwayFrame>children()</DoorwayFrame> }

pub view DoorwayFrame(children: view()) {
  <main class="flow narrow doorway"><Masthead/> children()</main>
}

pub view Masthead() {
  <hgroup class="masthead">
    <p class="brand"><Icon name={icons.paw_print}/>"Turn Register"</p>
    <p>"Every guide's turn, in the open."</p>
  </hgroup>
}

// Goes around the screens for people who are signed in.
pub view Shell(children: view()) in Layout {
  live me = await Server.account.me()

  task live { await Server.follow_changes() }

  <div class="shell">
    <header>
      <a class="brand" href="/"><Icon name={icons.paw_print}/>"Turn Register"</a>
      <nav>
        <NavLink to="/"><Icon name={icons.list_ordered}/>"Line"</NavLink>
        <NavLink to="/drives"><Icon name={icons.binoculars}/>"Drives"</NavLink>
        <NavLink to="/register"><Icon name={icons.book_open}/>"Register"</NavLink>
        <NavLink to="/guides"><Icon name={icons.users}/>"Guides"</NavLink>
        <NavLink to="/pay"><Icon name={icons.indian_rupee}/>"Pay"</NavLink>
        if @me.guide is some(number) {
          <NavLink to="/guides/{number}"><Icon name={icons.calendar_days}/>"My page"</NavLink>
        }
        if @me.is_staff {
          <NavLink to="/people"><Icon name={icons.key_round}/>"People"</NavLink>
        }
      </nav>
      <div class="row">
        <a class="button ghost" href="/account" aria-label="Your account">
          <Icon name={icons.circle_user}/>
          <span class="wide-only">{@me.name}</span>
        </a>
        // This waits for unfinished saves itself, and holds even if the tab is closed meanwhile.
        <button class="ghost" on.click={Server.sign_out("/")}>"Sign out"</button>
      </div>
    </header>
    <main class="flow">children()</main>
  </div>
}

view NavLink(to: Href, children: view()) {
  live is_current = "/{router.segments().join("/")}" == "{to}"

  <a href={to} aria-current={if @is_current { "page" }}>
    children()
  </a>
}

// An input and its label. If what's typed is refused, Stet puts the reason after the label, inside
// the div.
pub view Field(label: Str, ...input) {<div><label>{label} <input .../></label></div>}
