// The frames that go around the screens.
import icons { Icon }
import router
import widgets/dialog
import widgets/toasts
import widgets/tooltips
import ../../src/account
import ./sign_in { SignInAgain }
import ./words

// Goes around every screen.
pub view Layout(children: view()) {
  <title>"Beat the Standard"</title>
  if Server.session_ended { <SignInAgain/> }

  // An invisible screen keeps its typing and its scroll position.
  <div class.signed-out={Server.session_ended}>children()</div>
  <dialog.ConfirmDialog/>
  <toasts.ToastList/>
  <tooltips.Tooltips/>

  // The last title wins, and the screen's may be private.
  if Server.session_ended { <title>"Sign in again"</title> }
}

// Goes around the screens that need an account.
pub view Shell(children: view()) in Layout {
  live me = await Server.account.me()
  live section = router.segments().first() else "trials"

  task live { await Server.follow_changes() }

  <div class="shell">
    <header>
      <a class="brand" href="/"><Icon name={icons.sprout}/>"Beat the Standard"</a>
      <nav aria-label="Main">
        <a href="/" aria-current={if @section == "trials" { "page" }}>
          <Icon name={icons.rows_3}/>"Trials"
        </a>
        if @me.may_manage {
          <a href="/people" aria-current={if @section == "people" { "page" }}>
            <Icon name={icons.users}/>"People"
          </a>
        }
        <a href="/account" aria-current={if @section == "account" { "page" }}>
          <Icon name={icons.circle_user}/>"Account"
        </a>
      </nav>
      <div class="row">
        <span class="muted wide-only">"{@me.name} · {words.role(@me.role)}"</span>
        <button class="ghost small" on.click={Server.sign_out("/")}>"Sign out"</button>
      </div>
    </header>
    <main class="flow">children()</main>
  </div>
}

// Goes around the screens that need no account.
pub view VisitorLayout(children: view()) in Layout { <Doorway>children()</Doorway> }

// Says what the app is, beside a visitor's form.
pub view Doorway(children: view()) {
  <main class="doorway">
    <div class="stack">
      <Icon name={icons.sprout}/>
      <h1>"Beat the Standard"</h1>
      <p>
        "A yield contest for new bean varieties. Soil changes along a row, so each plot is judged against the familiar variety growing on either side of it."
      </p>
    </div>
    <div class="stack">children()</div>
  </main>
}

// An input and its label. If what's typed is refused, Stet puts the reason after the label, inside
// the div.
pub view Field(label: Str, ...input) {<div><label>{label} <input .../></label></div>}
