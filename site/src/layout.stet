// What the screens share.
import icons { Icon }
import router
import widgets/dialog
import widgets/toasts
import ../../src/account
import ./sign_in { SignInAgain }
import ./unsaved { LeavingGuard }

// Goes around every screen.
pub view Layout(children: view()) {
  <title>"In Her Own Words"</title>
  if Server.session_ended { <SignInAgain/> }

  // An invisible screen keeps its typing and its scroll position.
  <div class.signed-out={Server.session_ended}>
    children()
    <dialog.ConfirmDialog/>
    <toasts.ToastList/>
  </div>

  // The last title wins, and the screen's may be private.
  if Server.session_ended { <title>"Sign in again"</title> }
}

// Goes around the screens that come before signing in.
pub view Porch(children: view()) in Layout { <main class="flow narrow">children()</main> }

// Goes around the screens that need an account.
pub view Shell(children: view()) in Layout {
  live me = await Server.account.me()
  live section = Text(router.segments().first() else "")

  // Shows what other people have done meanwhile.
  task live { await Server.follow_changes() }

  <div class="shell">
    <header class.for-staff={@me.role is not :relative}>
      <a class="brand" href="/"><Icon name={icons.quote}/>"In Her Own Words"</a>
      <nav>
        if @me.role is :relative {
          <NavLink href="/" is_current={@section != "account"}>
            <Icon name={icons.heart}/>"Your family"
          </NavLink>
        } else {
          <NavLink href="/" is_current={@section is "" | "residents"}>
            <Icon name={icons.armchair}/>"Residents"
          </NavLink>
          <NavLink href="/to-ask" is_current={@section == "to-ask"}>
            <Icon name={icons.message_circle}/>"To ask"
          </NavLink>
          <NavLink href="/rounds" is_current={@section == "rounds"}>
            <Icon name={icons.coffee}/>"Rounds"
          </NavLink>
          <NavLink href="/questions" is_current={@section == "questions"}>
            <Icon name={icons.list_checks}/>"Questions"
          </NavLink>
          <NavLink href="/people" is_current={@section == "people"}>
            <Icon name={icons.users}/>"People"
          </NavLink>
        }
        <NavLink href="/account" is_current={@section == "account"}>
          <Icon name={icons.circle_user}/>"Account"
        </NavLink>
      </nav>
      <div class="row">
        <span class="muted wide-only">{@me.name}</span>
        <button class="ghost" on.click={Server.sign_out("/")}>"Sign out"</button>
      </div>
    </header>
    <main class="flow">children()</main>
    <LeavingGuard/>
  </div>
}

view NavLink(is_current: Bool, children: view(), ...a) {
  <a aria-current={if is_current { "page" }} ...>
    children()
  </a>
}

// An input and its label. If what's typed is refused, Stet puts the reason after the label, inside
// the div.
pub view Field(label: Str, ...input) {<div><label>{label} <input .../></label></div>}
