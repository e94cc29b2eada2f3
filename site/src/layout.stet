// What the screens share.
import avatar { Avatar }
import icons { Icon }
import widgets/dialog
import widgets/toasts
import widgets/tooltips
import ../../share/typed_text
import ../../src/account
import ./sign_in { SignInAgain }

// Goes around every screen.
pub view Layout(children: view()) {
  <title>"Shout Your Oysters"</title>
  if Server.session_ended { <SignInAgain/> }

  // An invisible screen keeps its typing and its scroll position.
  <div class.signed-out={Server.session_ended}>children()</div>

  // The last title wins, and the screen's may be private.
  if Server.session_ended { <title>"Sign in again"</title> }
}

// Goes around the screens that need an account.
pub view Shell(children: view()) in Layout {
  live name = await Server.account.my_name()

  // Shows the other players' moves as they make them.
  task live { await Server.follow_changes() }

  <div class="shell">
    <header>
      <a class="brand" href="/"><Icon name={icons.megaphone}/>"Shout Your Oysters"</a>
      <div class="row end">
        <a class="row own-account" href="/account" aria-label="Your account">
          <Avatar name={typed_text.cleaned(@name)}/>
          <span class="wide-only">{typed_text.cleaned_and_isolated(@name)}</span>
        </a>
        <button class="ghost small" on.click={Server.sign_out("/")}>"Sign out"</button>
      </div>
    </header>
    children()
  </div>
  <dialog.ConfirmDialog/>
  <toasts.ToastList/>
  <tooltips.Tooltips/>
}

// Goes around a short form that a visitor may open.
pub view FormLayout(children: view()) in Layout { <main class="flow narrow">children()</main> }

// Goes around the screens for looking after accounts.
pub view AccountLayout(children: view()) in Shell { <main class="flow narrow">children()</main> }

// An input and its label. If what's typed is refused, Stet puts the reason after the label, inside
// the div.
pub view Field(label: Str, ...input) {<div><label>{label} <input .../></label></div>}
