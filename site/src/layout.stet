// What the screens share.
import avatar { Avatar }
import drafts
import icons { Icon }
import router
import widgets/dialog
import widgets/toasts
import ../../src/account
import ./sign_in { SignInAgain }

// Goes around every screen, including the sign-in form.
pub view Layout(children: view()) {
  <title>"Duct Sign-Off"</title>

  // The page stays light on any device, since a dark screen is a mirror in the sun.
  <div class="page light">
    if Server.session_ended { <SignInAgain/> }

    // An invisible screen keeps its typing and its scroll position.
    <div class.signed-out={Server.session_ended}>children()</div>
  </div>

  // The last title wins, and the screen's may be private.
  if Server.session_ended { <title>"Sign in again"</title> }
}

// Goes around the screens that a visitor can open.
pub view Lobby(children: view()) in Layout {
  <main class="flow narrow lobby">children()</main>
}

// Goes around the screens that need an account.
pub view Shell(children: view()) in Layout {
  live me = await Server.account.me()

  task live { await Server.follow_changes() }

  <div class="shell">
    <header>
      <a class="brand" href="/"><Icon name={icons.fan}/>"Duct Sign-Off"</a>
      <nav>
        <a href="/" aria-current={current("")}><Icon name={icons.inbox}/>"Requests"</a>
        <a href="/runs" aria-current={current("runs")}><Icon name={icons.wind}/>"Runs"</a>
        <a href="/register" aria-current={current("register")}>
          <Icon name={icons.clipboard_list}/>"Register"
        </a>
        if @me.role is :admin {
          <a href="/people" aria-current={current("people")}><Icon name={icons.users}/>"People"</a>
        }
      </nav>
      <a class="account" href="/account" aria-label="Your account">
        <span class="wide-only">{@me.name}<small>{@me.role.title}</small></span>
        <Avatar name={@me.name}/>
      </a>
    </header>
    <main class="flow">
      children()
      <drafts.UnsavedDrafts/>
    </main>
  </div>
  <dialog.ConfirmDialog/>
  <toasts.ToastList/>
}

// Marks the link to the part of the app that's open.
fn current(first_segment: Str) -> Literal? {
  if (router.segments().first() else "") == first_segment { "page" } else { none }
}

// An input and its label. If what's typed is refused, Stet puts the reason after the label, inside
// the div.
pub view Field(label: Str, ...input) {<div><label>{label} <input .../></label></div>}
