// What the screens share.
import avatar { Avatar }
import icons { Icon }
import router
import widgets/dialog
import widgets/menus
import widgets/toasts
import ../../src/account { Me }
import ./drawing { Hatching }
import ./sign_in { SignInAgain }

const app_name = "Measure Only What Matters"

// Goes around every screen.
pub view Layout(children: view()) {
  <title>{app_name}</title>
  if Server.session_ended { <SignInAgain/> }

  // An invisible screen keeps its typing and its scroll position.
  <div class.signed-out={Server.session_ended}>children()</div>

  // The last title wins, and the screen's may be private.
  if Server.session_ended { <title>"Sign in again"</title> }
}

// Goes around the screens that need an account.
pub view Shell(children: view()) in Layout {
  live me = await Server.account.me()
  live section = copy router.segments().first() else "surveys"

  task live { await Server.follow_changes() }

  <Hatching/>
  <div class="shell">
    <header>
      <a class="brand" href="/"><Icon name={icons.ruler}/>{app_name}</a>
      <nav>
        <a href="/" aria-current={if @section is "surveys" | "new" { "page" }}>
          <Icon name={icons.house}/>"Surveys"
        </a>
        <a href="/standard" aria-current={if @section == "standard" { "page" }}>
          <Icon name={icons.layout_grid}/>"Standard"
        </a>
        if @me.is_designer {
          <a href="/people" aria-current={if @section == "people" { "page" }}>
            <Icon name={icons.users}/>"People"
          </a>
        }
      </nav>
      <div class="row"><AccountMenu me={@me}/></div>
    </header>
    <main class="flow">children()</main>
  </div>
  <dialog.ConfirmDialog/>
  <toasts.ToastList/>
}

view AccountMenu(me: Me) {
  <menus.Menu class="ghost" aria-label="Account menu">
    view label() {
      <Avatar name={me.name}/>
      <span class="wide-only">{me.name}<span class="muted">" · {me.role.name}"</span></span>
    }
    <menus.MenuLink href="/account">"Your account"</menus.MenuLink>
    // This waits for unfinished saves itself, and holds even if the tab is closed meanwhile.
    <menus.MenuItem on.click={Server.sign_out("/")}>"Sign out"</menus.MenuItem>
  </menus.Menu>
}

// Goes around the screens for someone who can't sign in yet.
pub view EntranceLayout(children: view()) in Layout { <Entrance>children()</Entrance> }

pub view Entrance(children: view()) {
  <main class="entrance">
    <div class="pitch stack">
      <div class="emblem" aria-hidden="true">
        for i in 0..10 { <span class.doubtful={i % 5 == 4}></span> }
      </div>
      <strong>{app_name}</strong>
      <p>
        "Start a roof survey from rough dimensions, and get the tape out only when it could change the panel count."
      </p>
    </div>
    <div class="stack">children()</div>
  </main>
}
