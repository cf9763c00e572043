// What the screens share.
import avatar { Avatar }
import icons { Icon }
import router
import widgets/dialog
import widgets/menus
import widgets/toasts
import ../../src/account
import ./drawings { Tile }
import ./sign_in { SignInAgain }

// Goes around every screen.
pub view Layout(children: view()) {
  <title>"Enough Tiles"</title>
  if Server.session_ended { <SignInAgain/> }

  // An invisible screen keeps its typing and its scroll position.
  <div class.signed-out={Server.session_ended}>
    children()
    <dialog.ConfirmDialog/>
    <toasts.ToastList class="notices"/>
  </div>

  // The last title wins, and the screen's may be private.
  if Server.session_ended { <title>"Sign in again"</title> }
}

// Goes around the screens that need no account.
pub view Doorway(children: view()) in Layout { <main class="flow narrow">children()</main> }

// Goes around the screens that need an account.
pub view Shell(children: view()) in Layout {
  live me = await Server.account.me()
  live section = router.segments().first() else ""

  // Shows what the rest of the workshop has done meanwhile.
  task live { await Server.follow_changes() }

  <div class="shell">
    <header>
      <a class="brand" href="/"><Tile pattern={:rosette}/>"Enough Tiles"</a>
      <nav>
        <a href="/" aria-current={if @section is "" | "sets" | "apprentices" { "page" }}>
          <Icon name={icons.layout_grid}/>
          if @me.is_master { "Workshop" } else { "My sets" }
        </a>
        if @me.is_master {
          <a href="/kiln" aria-current={if @section == "kiln" { "page" }}>
            <Icon name={icons.flame}/>
            "Kiln"
          </a>
          <a href="/people" aria-current={if @section == "people" { "page" }}>
            <Icon name={icons.users}/>
            "People"
          </a>
        }
        <a href="/account" aria-current={if @section == "account" { "page" }}>
          <Icon name={icons.circle_user}/>
          "Account"
        </a>
      </nav>
      <div class="row">
        <Avatar name={@me.name}/>
        <span class="wide-only own-name">{@me.name}</span>
        <button class="ghost small" on.click={Server.sign_out("/")}>"Sign out"</button>
      </div>
    </header>
    <main class="flow">children()</main>
  </div>
}

// An input and its label. If what's typed is refused, Stet puts the reason after the label, inside
// the div.
pub view Field(label: Str, ...input) {<div><label>{label} <input .../></label></div>}

// The "…" button for a row, and its menu.
pub view MoreMenu(name: Str, children: view()) {
  <menus.Menu aria-label="Change {name}" class="ghost icon">
    view label() { <Icon name={icons.ellipsis}/> }
    children()
  </menus.Menu>
}
