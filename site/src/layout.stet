// What the screens share.
import avatar { Avatar }
import icons { Icon }
import router
import widgets/dialog
import widgets/toasts
import widgets/tooltips
import ../../src/account
import ./sign_in { SignInAgain }
import ./trilobite { Trilobite }

// Goes around every screen.
pub view Layout(children: view()) {
  <title>"Bench Book"</title>
  if Server.session_ended { <SignInAgain/> }

  // An invisible screen keeps its typing and its scroll position.
  <div class.signed-out={Server.session_ended}>children()</div>

  // The last title wins, and the screen's may be private.
  if Server.session_ended { <title>"Sign in again"</title> }
}

// Goes around the screens that a visitor can reach.
pub view Doorway(children: view()) in Layout { <Lobby>children()</Lobby> }

pub view Lobby(children: view()) {
  <main class="flow narrow lobby">
    <Trilobite/>
    children()
  </main>
}

// Goes around the screens that need an account.
pub view Shell(children: view()) in Layout {
  live viewer = await Server.account.viewer()

  task live { await Server.follow_changes() }

  <div class="shell">
    <header>
      <a class="brand" href="/"><Trilobite/>"Bench Book"</a>
      <nav>
        <NavLink section="" icon={icons.book_open} label="The book"/>
        <NavLink section="mine" icon={icons.calendar_clock} label="My bookings"/>
        <NavLink section="workshop" icon={icons.wrench} label="Workshop"/>
        if @viewer.is_staff {
          <NavLink section="people" icon={icons.users} label="People"/>
        }
      </nav>
      <div class="row">
        <a class="row account-link" href="/account" aria-label="Your account">
          <Avatar name={@viewer.name}/>
          <span class="wide-only">{@viewer.name}</span>
        </a>
        <button class="ghost small" on.click={Server.sign_out("/")}>"Sign out"</button>
      </div>
    </header>
    children()
  </div>
  <dialog.ConfirmDialog/>
  <toasts.ToastList/>
  <tooltips.Tooltips/>
}

view NavLink(section: Str, icon: icons.Drawing, label: Str) {
  live is_current = (router.segments().first() else "") == section

  <a href="/{section}" aria-current={if @is_current { "page" }}>
    <Icon name={icon}/>{label}
  </a>
}
