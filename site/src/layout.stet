// What the screens share.
import avatar { Avatar }
import icons { Icon }
import router
import widgets/dialog
import widgets/menus
import widgets/toasts
import widgets/tooltips
import ../../src/account
import ./names { PersonName }
import ./sign_in { SignInAgain }

// Goes around every screen.
pub view Layout(children: view()) {
  <title>"Be the Scheduler"</title>
  if Server.session_ended { <SignInAgain/> }

  // An invisible screen keeps its typing and its scroll position.
  <div class.signed-out={Server.session_ended}>children()</div>
  <dialog.ConfirmDialog/>
  <toasts.ToastList/>
  <tooltips.Tooltips/>

  // The last title wins, and the screen's may be private.
  if Server.session_ended { <title>"Sign in again"</title> }
}

// Goes around the screens that a visitor can use.
pub view Plain(children: view()) in Layout { <main class="flow narrow">children()</main> }

// Goes around the screens that need an account.
pub view Shell(children: view()) in Layout {
  live name = await Server.account.my_name()
  live is_admin = await Server.account.is_admin()

  task live { await Server.follow_changes() }

  <div class="shell">
    <header>
      <a class="brand" href="/"><Icon name={icons.cpu}/>"Be the Scheduler"</a>
      <nav>
        <a href="/" aria-current={current("classes")}>
          <Icon name={icons.graduation_cap}/>"Classes"
        </a>
        <a href="/practice" aria-current={current("practice")}>
          <Icon name={icons.dices}/>"Practice"
        </a>
        <a href="/policies" aria-current={current("policies")}>
          <Icon name={icons.book_open}/>"Policies"
        </a>
        if @is_admin {
          <a href="/people" aria-current={current("people")}><Icon name={icons.users}/>"People"</a>
        }
      </nav>
      <div class="row"><AccountMenu name={@name}/></div>
    </header>
    <main class="flow">children()</main>
  </div>
}

fn current(section: Str) -> Literal? {
  if section_of(router.segments().first() else "") == section { "page" } else { none }
}

fn section_of(segment: Str) -> Str {
  if segment is "" | "teach" | "exercises" { "classes" } else { segment }
}

view AccountMenu(name: Str) {
  <menus.Menu aria-label="Account menu" class="ghost">
    view label() {
      <Avatar name={name}/> <span class="wide-only"><PersonName name={name}/></span>
    }
    <menus.MenuLink href="/account">"Your account"</menus.MenuLink>
    <menus.MenuItem on.click={Server.sign_out("/")}>"Sign out"</menus.MenuItem>
  </menus.Menu>
}

// An input and its label. If what's typed is refused, Stet puts the reason after the label, inside
// the div.
pub view Field(label: Str, ...input) {<div><label>{label} <input .../></label></div>}

pub view BackLink(label: Str, ...a) {
  <a class="back-link" ...><Icon name={icons.arrow_left}/>{label}</a>
}
