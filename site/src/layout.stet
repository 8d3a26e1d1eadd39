// What the screens share.
import avatar { Avatar }
import icons { Icon }
import router
import widgets/dialog
import widgets/toasts
import ../../src/account
import ./sign_in { SignInAgain }

// Goes around every screen.
pub view Layout(children: view()) {
  <title>"Novelty"</title>
  if Server.session_ended { <SignInAgain/> }

  // An invisible screen keeps its typing and its scroll position.
  <div class.signed-out={Server.session_ended}>
    children()
    <dialog.ConfirmDialog/>
    <toasts.ToastList/>
  </div>

  // The last title wins, and the screen's may be private.
  if Server.session_ended { <title>"Sign in again"</title> }
}

// Goes around the screens that need no account.
pub view VisitorLayout(children: view()) in Layout { <main class="flow narrow">children()</main> }

// Goes around the screens that need an account, and aren't part of an exercise.
pub view AccountLayout(children: view()) in Layout {
  live name = await Server.account.my_name()
  live is_instructor = await Server.account.is_staff()

  task live { await Server.follow_changes() }

  <div class="shell">
    <header>
      <Brand/>
      <nav>
        <NavLink to="/" icon={icons.library} is_current={router.segments().is_empty()}>
          "Exercises"
        </NavLink>
        if @is_instructor {
          <NavLink to="/people" icon={icons.users} is_current={router.segments().has("people")}>
            "People"
          </NavLink>
        }
      </nav>
      <UserLinks name={@name}/>
    </header>
    <main class="flow">children()</main>
  </div>
}

pub view Brand() {
  <a class="brand" href="/"><Icon name={icons.stamp}/>"Novelty"</a>
}

pub view NavLink(to: Href, icon: icons.Drawing, is_current: Bool, children: view()) {
  <a href={to} aria-current={if is_current { "page" }}>
    <Icon name={icon}/>children()
  </a>
}

pub view UserLinks(name: Str) {
  <div class="row user-links">
    <a href="/account" aria-label="Your account">
      <Avatar name={name}/>
      <span class="wide-only">{name}</span>
    </a>
    <button
      class="ghost icon"
      aria-label="Sign out"
      title="Sign out"
      on.click={Server.sign_out("/")}
    >
      <Icon name={icons.log_out}/>
    </button>
  </div>
}

// An input and its label. If what's typed is refused, Stet puts the reason after the label, inside
// the div.
pub view Field(label: Str, ...input) {<div><label>{label} <input .../></label></div>}

// The same for several lines of text.
pub view TextArea(label: Str, hint: Str = "", ...textarea) {
  <div>
    <label>
      {label}
      <textarea aria-label={label} ...></textarea>
      if not hint.is_empty() { <small>{hint}</small> }
    </label>
  </div>
}

// A dialog that has a form. While closing it would lose something, Escape and a click beside it ask
// first.
pub view FormDialog(
  label: Str,
  would_lose_typing: Bool,
  question: Str = "Discard what you typed?",
  on.close,
  children: view(),
) {
  action dismiss() {
    skip if running

    if not would_lose_typing
        or await dialog.confirm(
          question,
          accept: "Discard it",
          decline: "Keep editing",
          is_destructive: true,
        ) {
      await on.close()
    }
  }

  <dialog.Dialog aria-label={label} on.close={dismiss()}>children()</dialog.Dialog>
}

// The end of a form that can be left unsaved. Cancel also erases any draft that it has kept.
pub view FormButtons(accept: Str, on.cancel) {
  <footer>
    <button
      type="button"
      on.click={
        form.reset()
        on.cancel()
      }
    >
      "Cancel"
    </button>
    <button class="primary">{accept}</button>
  </footer>
}
