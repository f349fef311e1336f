// The frames that go around the screens.
import avatar { Avatar }
import icons { Icon }
import router
import widgets/dialog
import widgets/toasts
import ../../src/account
import ../../src/harbor
import ./harbor_at_night { HarborAtNight }
import ./sign_in { SignInAgain }
import ../../src/notices

// Goes around every screen.
pub view Layout(children: view()) {
  <title>"Nights Away"</title>
  if Server.session_ended { <SignInAgain/> }

  // An invisible screen keeps its typing and its scroll position.
  <div class.signed-out={Server.session_ended}>children()</div>
  <dialog.ConfirmDialog/>
  <toasts.ToastList/>

  // The last title wins, and the screen's may be private.
  if Server.session_ended { <title>"Sign in again"</title> }
}

// Goes around the screens that need an account.
pub view Shell(children: view()) in Layout {
  live name = await Server.account.my_name()
  live is_staff = await Server.account.is_staff()
  live berth = await Server.notices.my_berth()
  live about = await Server.harbor.about()

  task live { await Server.follow_changes() }

  // No change is saved at midnight, so a screen that's left open wouldn't learn of the new day.
  task follow_the_date {
    loop {
      await sleep(15m)
      Server.refresh()
    }
  }

  <div class="shell">
    <header class="dark">
      <a class="brand" href="/"><Icon name={icons.anchor}/><span>{@about.name}</span></a>
      <nav>
        if @is_staff {
          <NavLink section="desk"><Icon name={icons.ship_wheel}/>"Desk"</NavLink>
          <NavLink section="logbook"><Icon name={icons.book_open}/>"Logbook"</NavLink>
          <NavLink section="credits"><Icon name={icons.coins}/>"Credits"</NavLink>
          <NavLink section="payouts"><Icon name={icons.hand_coins}/>"Payouts"</NavLink>
          <NavLink section="berths"><Icon name={icons.sailboat}/>"Berths"</NavLink>
          <NavLink section="settings"><Icon name={icons.settings}/>"Settings"</NavLink>
        }
        if not @is_staff or @berth is not none {
          <NavLink section="nights"><Icon name={icons.moon}/>"My nights"</NavLink>
        }
        if not @is_staff {
          <NavLink section="credit"><Icon name={icons.coins}/>"My credit"</NavLink>
        }
      </nav>
      <div class="row">
        <a class="account" href="/account" aria-label="Your account">
          <Avatar name={@name} class="light"/>
          <span class="wide-only">{@name}</span>
        </a>
        // This waits for unfinished saves itself, and holds even if the tab is closed meanwhile.
        <button class="ghost small" on.click={Server.sign_out("/")}>"Sign out"</button>
      </div>
    </header>
    <main class="flow">children()</main>
  </div>
}

view NavLink(section: Str, children: view()) {
  <a href="/{section}" aria-current={if router.segments().first() == section { "page" }}>
    children()
  </a>
}

// Goes around the screens for someone who isn't signed in.
pub view Doorway(children: view()) in Layout { <Welcome>children()</Welcome> }

pub view Welcome(children: view()) {
  <main class="welcome">
    <div class="pitch">
      <HarborAtNight/>
      <h1>"Nights Away"</h1>
      <p>
        "Tell the harbor when your berth will stand empty. When the guest dock overflows, you get a share of the visitors' fees."
      </p>
    </div>
    <div class="entrance stack">children()</div>
  </main>
}

// An input and its label. If what's typed is refused, Stet puts the reason after the label, inside
// the div.
pub view Field(label: Str, ...input) {<div><label>{label} <input .../></label></div>}
