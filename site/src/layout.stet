// The frames that go around the screens.
import avatar { Avatar }
import drafts
import icons { Icon }
import router
import widgets/dialog
import widgets/menus
import widgets/toasts
import widgets/tooltips
import ../../src/account
import ./sign_in { SignInAgain }

pub const app_name = "Who Holds Both Keys"

// Goes around every screen, including the sign-in form.
pub view Layout(children: view()) {
  <title>{app_name}</title>
  if Server.session_ended { <SignInAgain/> }

  // An invisible screen keeps its typing and its scroll position.
  <div class.signed-out={Server.session_ended}>
    children()
    <dialog.ConfirmDialog/>
    <toasts.ToastList/>
    <tooltips.Tooltips/>
  </div>

  // The last title wins, and the screen's may be private.
  if Server.session_ended { <title>"Sign in again"</title> }
}

// What a screen that needs no account draws around itself.
pub view Lobby(children: view()) {
  <main class="lobby">
    <div class="pitch">
      <Logo/>
      <p class="name">{app_name}</p>
      <p>"Nobody should both do and approve the same work, even while a colleague is away."</p>
    </div>
    <div class="door"><div class="stack">children()</div></div>
  </main>
}

// Goes around the screens that need an account.
pub view Shell(children: view()) in Layout {
  live me = await Server.account.me()

  task live { await Server.follow_changes() }

  <div class="shell" class.side={@me.is_auditor}>
    <header>
      <a class="brand" href="/"><Logo/>{app_name}</a>
      if @me.is_auditor { <AuditorLinks/> }
      <div class="row"><AccountMenu me={@me}/></div>
    </header>
    children()
    <drafts.UnsavedDrafts/>
  </div>
}

view AuditorLinks() {
  <nav aria-label="Main">
    <NavLink section="cases"><Icon name={icons.shield_alert}/>"Cases"</NavLink>
    <NavLink section="absences"><Icon name={icons.calendar_off}/>"Absences"</NavLink>
    <NavLink section="exceptions"><Icon name={icons.stamp}/>"Exceptions"</NavLink>
    <NavLink section="forms"><Icon name={icons.clipboard_list}/>"Forms"</NavLink>
    <NavLink section="duties"><Icon name={icons.list_checks}/>"Duties"</NavLink>
    <NavLink section="pairs"><Icon name={icons.unlink}/>"Pairs"</NavLink>
    <NavLink section="people"><Icon name={icons.users}/>"People"</NavLink>
    <NavLink section="changes"><Icon name={icons.history}/>"Changes"</NavLink>
    <NavLink section="my-form" class="wide-only"><Icon name={icons.pen_line}/>"Your form"</NavLink>
  </nav>
}

view NavLink(section: Str, children: view(), ...a) {
  live is_current = router.segments().first() == section

  <a href="/{section}" aria-current={if @is_current { "page" }} ...>
    children()
  </a>
}

view AccountMenu(me: account.Me) {
  <menus.Menu class="ghost account" aria-label="Your account">
    view label() {
      <Avatar name={me.name}/> <span class="wide-only">{me.name}</span>
    }
    <menus.MenuLink href="/my-form">"Your form"</menus.MenuLink>
    <menus.MenuLink href="/account">"Change password"</menus.MenuLink>
    <menus.MenuItem on.click={Server.sign_out("/")}>"Sign out"</menus.MenuItem>
  </menus.Menu>
}

view Logo() {
  <span class="logo"><Icon name={icons.key_round}/><Icon name={icons.key_round}/></span>
}
