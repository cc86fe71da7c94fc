// What the screens share.
import avatar { Avatar }
import icons { Icon }
import router
import widgets/dialog
import widgets/menus
import widgets/toasts
import widgets/tooltips
import ../../src/account
import ./sign_in { SignInAgain, SignInDialog }

// Goes around every screen.
pub view Layout(children: view()) {
  <title>"Front Page"</title>
  if Server.session_ended { <SignInAgain/> }

  // An invisible screen keeps its typing and its scroll position.
  <div class.signed-out={Server.session_ended}>children()</div>

  // The last title wins, and the screen's may be private.
  if Server.session_ended { <title>"Sign in again"</title> }
}

// The bar along the top. Each screen draws its own <main>.
pub view Shell(children: view()) in Layout {
  live me = await Server.account.me()

  task live { await Server.follow_changes() }

  <div class="shell">
    <header>
      <a class="brand" href="/"><Icon name={icons.landmark}/>"Front Page"</a>
      <nav aria-label="Main">
        <a href="/" aria-current={current("")}><Icon name={icons.newspaper}/>"Top ten"</a>
        <a href="/suggestions" aria-current={current("suggestions")}>
          <Icon name={icons.lightbulb}/>"Suggestions"
        </a>
        <a href="/how" aria-current={current("how")}><Icon name={icons.info}/>"How it works"</a>
        if @me.standing is :planner {
          <a href="/desk" aria-current={current("desk")}><Icon name={icons.inbox}/>"Desk"</a>
        }
      </nav>
      <div class="row">
        if @me.standing is :visitor {
          <button on.click={sign_in.ask()}>"Sign in or join"</button>
        } else {
          <AccountMenu me={@me}/>
        }
      </div>
    </header>
    children()
  </div>
  <SignInDialog/>
  <dialog.ConfirmDialog/>
  <toasts.ToastList/>
  <tooltips.Tooltips/>
}

fn current(section: Str) -> Literal? {
  if (router.segments().first() else "") == section { "page" } else { none }
}

view AccountMenu(me: account.Me) {
  <menus.Menu class="ghost" aria-label="Your account">
    view label() {
      <Avatar name={me.name}/>
      <span class="wide-only account-name">{me.name}</span>
    }
    <menus.MenuLink href="/account">"Password"</menus.MenuLink>
    if me.standing is :planner { <menus.MenuLink href="/people">"People"</menus.MenuLink> }
    <menus.MenuItem on.click={Server.sign_out("/")}>"Sign out"</menus.MenuItem>
  </menus.Menu>
}

// An input and its label. If what's typed is refused, Stet puts the reason after the label, inside
// the div.
pub view Field(label: Str, ...input) {<div><label>{label} <input .../></label></div>}
