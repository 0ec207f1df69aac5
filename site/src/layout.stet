// What the screens share.
import avatar { Avatar }
import icons { Icon }
import router
import widgets/dialog
import widgets/toasts
import ../../src/account
import ../../src/dispatch_notices
import ./notice_list { NoticeList }
import ./sign_in { SignInAgain }

// Goes around every screen.
pub view Layout(children: view()) {
  <title>"Top-Up Roster"</title>
  if Server.session_ended { <SignInAgain/> }

  // An invisible screen keeps its typing and its scroll position.
  <div class.signed-out={Server.session_ended}>children()</div>

  // The last title wins, and the screen's may be private.
  if Server.session_ended { <title>"Sign in again"</title> }
}

// Goes around the small forms that need no account.
pub view Narrow(children: view()) in Layout { <main class="flow narrow">children()</main> }

// Goes around the screens that need an account.
pub view Shell(children: view()) in Layout {
  live me = await Server.account.me()
  live my_notices = await Server.dispatch_notices.mine()
  live section = router.segments().first() else ""

  task live { await Server.follow_changes() }

  // The roster also changes at 3 pm and at midnight, when nobody has saved anything.
  task follow_the_clock {
    loop {
      await sleep(1m)
      Server.refresh()
    }
  }

  <div class="shell">
    <header>
      <a class="brand" href="/"><Icon name={icons.sandwich}/>"Top-Up Roster"</a>
      <nav>
        <a href="/" aria-current={if @section is "" | "days" { "page" }}>
          <Icon name={icons.layout_grid}/>"Roster"
        </a>
        <a href="/van" aria-current={if @section == "van" { "page" }}>
          <Icon name={icons.truck}/>"My van"
        </a>
        if @me.is_dispatcher {
          <a href="/sites" aria-current={if @section == "sites" { "page" }}>
            <Icon name={icons.map_pin}/>"Sites"
          </a>
          <a href="/people" aria-current={if @section == "people" { "page" }}>
            <Icon name={icons.users}/>"People"
          </a>
        }
      </nav>
      <div class="row">
        <a class="account" href="/account" aria-label="Your account">
          <Avatar name={@me.name}/>
          <span class="wide-only ellipsis">{@me.name}</span>
        </a>
        <button class="ghost small" on.click={Server.sign_out("/")}>"Sign out"</button>
      </div>
    </header>
    <div class="screen">
      <NoticeList notices={@my_notices}/>
      children()
    </div>
  </div>
  <dialog.ConfirmDialog/>
  <toasts.ToastList/>
}

// An input and its label. If what's typed is refused, Stet puts the reason after the label, inside
// the div.
pub view Field(label: Str, ...input) {<div><label>{label} <input .../></label></div>}

// A site's name, with its address under it.
pub view SiteLabel(name: Str, address: Str) {
  <div class="two-lines">
    <strong class="site-name">{name}</strong>
    <small>{address}</small>
  </div>
}
