// What the screens share.
import avatar { Avatar }
import icons { Icon }
import locale
import messages
import page
import router
import widgets/dialog
import widgets/toasts
import ../../src/account
import ./sign_in { SignInAgain }

table Say       | text: Literal? {
  app_name      | `Where Solvers Broke Through`
  sign_in_again | `Sign in again`
  sign_out      | `Sign out`
  your_account  | `Your account`
}

Say is translated

// Goes around every screen, including the sign-in form.
pub view Layout(children: view()) {
  <title>{say(:app_name)}</title>
  if Server.session_ended { <SignInAgain/> }

  // An invisible screen keeps its typing and its scroll position.
  <div class.signed-out={Server.session_ended}>children()</div>
  <dialog.ConfirmDialog/>
  <toasts.ToastList/>

  // The last title wins, and the screen's may be private.
  if Server.session_ended { <title>{say(:sign_in_again)}</title> }
}

// Goes around the screens that need no account.
pub view VisitorShell(children: view()) in Layout { <VisitorFrame>children()</VisitorFrame> }

pub view VisitorFrame(children: view()) {
  <div class="shell">
    <header><Brand/><div class="row end"><LanguageSwitch/></div></header>
    <main class="flow">children()</main>
  </div>
}

// Goes around the screens that need an account.
pub view Shell(children: view()) in Layout {
  live name = await Server.account.my_name()

  task live { await Server.follow_changes() }

  <div class="shell">
    <header>
      <Brand/>
      <div class="row end">
        <LanguageSwitch/>
        <a class="account-link" href="/account" aria-label={say(:your_account)}>
          <Avatar name={@name}/>
          <bdi class="wide-only">{@name}</bdi>
        </a>
        <button class="ghost small" on.click={Server.sign_out("/")}>{say(:sign_out)}</button>
      </div>
    </header>
    <main class="flow">children()</main>
  </div>
}

// Scrolls to an element that's about to be drawn, unless it's in view and clear of the shell's bar.
pub fn bring_into_view(id: Str) {
  await next_draw()
  target = page.rect("#{id}") else return
  bar = page.rect(".shell > header") else return
  if target.y < bar.y + bar.height or target.y + target.height > F64(Window.size().1) {
    Window.scroll_into_view(id)
  }
}

view Brand() {
  <a class="brand" href="/" aria-label={say(:app_name)}>
    <Icon name={icons.corner_down_left}/>
    <span class="wide-only">{say(:app_name)}</span>
  </a>
}

view LanguageSwitch() {
  (language, name) = if locale.language().starts_with("ar") {
    ("en", "English")
  } else {
    ("ar", "العربية")
  }

  // A mailed link's code follows the #, which the server isn't sent. So a link that the server drew
  // would lose the code, whereas a button does nothing until the page's script has come.
  if router.segments() == ["reset"] {
    <button
      class="ghost small"
      lang={language}
      on.click={router.push("?lang={language}#{router.fragment()}")}
    >
      {name}
    </button>
  } else {
    <a class="button ghost small" href="?lang={language}" lang={language}>{name}</a>
  }
}

// An input and its label. If what's typed is refused, Stet puts the reason after the label, inside
// the div.
pub view Field(label: Str, ...input) {<div><label>{label} <input .../></label></div>}
