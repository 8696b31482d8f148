// What the screens share.
import avatar { Avatar }
import icons { Icon }
import widgets/dialog
import widgets/toasts
import ../../src/account
import ./sign_in { SignInAgain }

// Goes around every screen but /sign-in and those for resetting a password.
pub view Layout(children: view()) {
  <title>"Cooks Judge the Cookoff"</title>
  if Server.session_ended { <SignInAgain/> }

  // An invisible screen keeps its typing and its scroll position.
  <div class.signed-out={Server.session_ended}>children()</div>

  // The last title wins, and the screen's may be private.
  if Server.session_ended { <title>"Sign in again"</title> }
}

// Goes around the screens that need an account.
pub view Shell(children: view()) in Layout {
  live name = await Server.account.my_name()

  task live { await Server.follow_changes() }

  <div class="shell">
    <header>
      <a class="brand" href="/"><Icon name={icons.cooking_pot}/>"Cookoff"</a>
      <div class="row end">
        <a class="account-link" href="/account" aria-label="Your account">
          <Avatar name={@name}/>
          <span class="wide-only">{@name}</span>
        </a>
        <SignOutButton/>
      </div>
    </header>
    children()
  </div>
  <dialog.ConfirmDialog/>
  <toasts.ToastList/>
}

pub view SignOutButton() {
  <button class="ghost small" on.click={Server.sign_out("/")}>"Sign out"</button>
}

// Goes around a signed-in screen that's mostly one form.
pub view FormShell(children: view()) in Shell { <main class="flow narrow">children()</main> }

// The same, for a screen that a visitor can use. It has nothing to hide when a session ends, as a
// password reset makes one do, so it's outside Layout.
pub view FormLayout(children: view()) { <main class="flow narrow">children()</main> }

// An input and its label. If what's typed is refused, Stet puts the reason after the label, inside
// the div.
pub view Field(label: Str, ...input) {<div><label>{label} <input .../></label></div>}
