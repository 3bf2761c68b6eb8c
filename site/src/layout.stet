// What the screens share.
import avatar { Avatar }
import drafts
import icons { Icon }
import router
import widgets/dialog
import widgets/toasts
import widgets/tooltips
import ../../src/account
import ./sign_in { SignInAgain }

// Nothing that the page shows was read from the server much before this.
pub var loaded_at = Clock.now()

// Goes around every screen.
pub view Layout(children: view()) {
  <title>"Holes in Timber Beams"</title>
  if Server.session_ended { <SignInAgain/> }

  // An invisible screen keeps its typing and its scroll position.
  <div class.signed-out={Server.session_ended}>children()</div>

  // The last title wins, and the screen's may be private.
  if Server.session_ended { <title>"Sign in again"</title> }
}

// Goes around the screens that need no account.
pub view Doorway(children: view()) in Layout {
  <main class="flow narrow">children()</main>
}

// Goes around the screens that need an account.
pub view Shell(children: view()) in Layout {
  live me = await Server.account.me()
  live section = router.segments().first() else "projects"

  task live { await Server.follow_changes() }

  <div class="shell">
    <header>
      <a class="brand" href="/"><Icon name={icons.drill}/>"Holes in Timber Beams"</a>
      <nav aria-label="Main">
        <a href="/" aria-current={if @section == "projects" { "page" }}>
          <Icon name={icons.house}/>"Projects"
        </a>
        if @me.is_lead {
          <a href="/people" aria-current={if @section == "people" { "page" }}>
            <Icon name={icons.users}/>"People"
          </a>
        }
      </nav>
      <div class="row">
        <a href="/account" class="account-link" aria-label="Your account" data-tip={@me.name}>
          <Avatar name={@me.name}/>
        </a>
        <button
          class="ghost icon"
          aria-label="Sign out"
          data-tip="Sign out"
          on.click={Server.sign_out("/")}
        >
          <Icon name={icons.log_out}/>
        </button>
      </div>
    </header>
    <main class="flow">children()<drafts.UnsavedDrafts/></main>
  </div>
  <dialog.ConfirmDialog/>
  <toasts.ToastList/>
  <tooltips.Tooltips/>
}

// An input and its label. If what's typed is refused, Stet puts the reason after the label, inside
// the div.
pub view Field(label: Str, ...input) {<div><label>{label} <input .../></label></div>}

pub view MeasureField(
  label: Str,
  hint: Str = "",
  unit: Str = "mm",
  is_optional: Bool = false,
  ...input,
) {
  <div>
    <label>
      {label}
      <span class="input">
        <input type="number" inputmode="numeric" aria-label={label} required={not is_optional} .../>
        <span class="unit">{unit}</span>
      </span>
      if not hint.is_empty() { <small>{hint}</small> }
    </label>
  </div>
}

pub view Empty(heading: Str, children: view()) {
  <div class="empty"><h2>{heading}</h2><p>children()</p></div>
}
