// The frames that go around the screens.
import avatar { Avatar }
import icons { Icon }
import router
import widgets/dialog
import widgets/menus
import widgets/toasts
import ../../src/account
import ../../src/answers
import ./sign_in { SignInAgain }

// Goes around every screen.
pub view Layout(children: view()) {
  <title>"Pencil Marks"</title>
  if Server.session_ended { <SignInAgain/> }

  // An invisible screen keeps its typing and its scroll position.
  <div class.signed-out={Server.session_ended}>
    children()
    <dialog.ConfirmDialog/>
    <toasts.ToastList/>
  </div>

  // The last title wins, and the screen's may be private.
  if Server.session_ended { <title>"Sign in again"</title> }
}

pub view VisitorLayout(children: view()) in Layout { <main class="flow narrow">children()</main> }

// Goes around the screens that need an account.
pub view Shell(children: view()) in Layout {
  live name = await Server.account.my_name()
  live is_on_committee = await Server.account.is_on_committee()
  live area = router.segments().first() else ""

  task live { await Server.follow_changes() }

  <div class="shell">
    <header>
      <a class="brand" href="/"><Icon name={icons.pencil_line}/>"Pencil Marks"</a>
      <nav>
        <a href="/" aria-current={if @area is "" | "choirs" { "page" }}>
          <Icon name={icons.book_open_check}/>
          "My choirs"
        </a>
        <a href="/corrections" aria-current={if @area == "corrections" { "page" }}>
          <Icon name={icons.list_music}/>
          "Corrections"
        </a>
        <a href="/reports" aria-current={if @area == "reports" { "page" }}>
          <Icon name={icons.flag}/>
          "Reports"
          if @is_on_committee { <WaitingReports/> }
        </a>
        if @is_on_committee {
          <a href="/progress" aria-current={if @area == "progress" { "page" }}>
            <Icon name={icons.chart_no_axes_column}/>
            "Progress"
          </a>
        }
        <a href="/repertoire" aria-current={if @area == "repertoire" { "page" }}>
          <Icon name={icons.library}/>
          "Repertoire"
        </a>
      </nav>
      <AccountMenu name={@name} is_on_committee={@is_on_committee}/>
    </header>
    <main class="flow">children()</main>
  </div>
}

view WaitingReports() {
  live count = Server.answers.waiting_count()

  if @count is some(count) and count > 0 {
    <span class="badge warning" title="Waiting for an answer">{count}</span>
  }
}

view AccountMenu(name: Str, is_on_committee: Bool) {
  <menus.Menu aria-label="Account menu" class="ghost">
    view label() {
      <Avatar name={name}/>
      <span class="wide-only account-name">{name}</span>
    }
    <menus.MenuLink href="/account">"Your account"</menus.MenuLink>
    if is_on_committee { <menus.MenuLink href="/people">"People"</menus.MenuLink> }
    <menus.MenuItem on.click={Server.sign_out("/")}>"Sign out"</menus.MenuItem>
  </menus.Menu>
}

// An input and its label. If what's typed is refused, Stet puts the reason after the label, inside
// the div.
pub view Field(label: Str, ...input) {<div><label>{label} <input .../></label></div>}

// Capitals count in a reading, so a phone mustn't turn "fis1" into "Fis1" or "fish".
pub view ReadingInput(...input) {
  <input autocapitalize="none" autocorrect="off" spellcheck="false" .../>
}

pub view ReadingField(label: Str, ...input) {<div><label>{label} <ReadingInput .../></label></div>}

// The buttons at the end of a form in a dialog.
pub view SaveOrCancel(label: Str = "Save", on.cancel) {
  <footer>
    <button class="primary">{label}</button>
    <button type="button" on.click={on.cancel()}>"Cancel"</button>
  </footer>
}
