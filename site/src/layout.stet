// The frames that go around the screens.
import avatar { Avatar }
import icons { Icon }
import router
import widgets/dialog
import widgets/toasts
import ../../src/account
import ./looking_first { LookDialog }
import ./sign_in { SignInAgain }
import ./wording

// Goes around every screen.
pub view Layout(children: view()) {
  <title>"Unsafe Walk Appeals"</title>
  if Server.session_ended { <SignInAgain/> }

  // An invisible screen keeps its typing and its scroll position.
  <div class.signed-out={Server.session_ended}>children()</div>

  // The last title wins, and the screen's may be private.
  if Server.session_ended { <title>"Sign in again"</title> }
}

// Goes around the screens that a visitor can open.
pub view Doorway(children: view()) in Layout { <main class="flow narrow">children()</main> }

// Goes around the screens that need an account.
pub view Shell(children: view()) in Layout {
  live me = await Server.account.me()

  // A ruling then shows on every open screen that it affects.
  task live { await Server.follow_changes() }

  <div class="shell">
    <header>
      <a class="brand" href="/">
        <span class="logo"><Icon name={icons.bus}/></span>
        "Unsafe Walk Appeals"
      </a>
      <nav>
        <NavLink section="" href="/"><Icon name={icons.house}/>"Home"</NavLink>
        if @me.powers.has(:review) {
          <NavLink section="appeals" href="/appeals"><Icon name={icons.scale}/>"Appeals"</NavLink>
          <NavLink section="pupils" href="/pupils"><Icon name={icons.backpack}/>"Pupils"</NavLink>
        }
        <NavLink section="roads" href="/roads"><Icon name={icons.map}/>"Roads"</NavLink>
        if @me.powers.has(:keep_records) {
          <NavLink section="notices" href="/notices"><Icon name={icons.mail}/>"Notices"</NavLink>
          <NavLink section="district" href="/district">
            <Icon name={icons.school}/>"District"
          </NavLink>
        }
        if @me.powers.has(:manage_people) {
          <NavLink section="people" href="/people"><Icon name={icons.users}/>"People"</NavLink>
        }
      </nav>
      <div class="row">
        <a class="account" href="/account" aria-label="Your account">
          <Avatar name={@me.name}/>
          <span class="wide-only">{@me.name}<small>{wording.role(@me.role)}</small></span>
        </a>
        <button
          class="ghost icon"
          aria-label="Sign out"
          title="Sign out"
          on.click={Server.sign_out("/")}
        >
          <Icon name={icons.log_out}/>
        </button>
      </div>
    </header>
    <main class="flow">children()</main>
  </div>
  <dialog.ConfirmDialog/>
  <LookDialog/>
  <toasts.ToastList/>
}

view NavLink(section: Str, children: view(), ...a) {
  <a aria-current={if (router.segments().first() else "") == section { "page" }} ...>
    children()
  </a>
}
