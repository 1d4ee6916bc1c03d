// What the screens share.
import avatar { Avatar }
import icons { Icon }
import router
import tab
import widgets/dialog
import widgets/menus
import widgets/toasts
import ../../src/account
import ../../src/workshops
import ./host_requests { HostRequests }
import ./how_to_play { HowToPlay }
import ./session
import ./sign_in { SignInAgain }
import ./title { Title }

// Goes around every screen, so a host is shown a request wherever they are.
pub view Layout(children: view()) {
  // A visitor has no changes to follow. This layout is drawn for them too, so it can't ask a query
  // that would refuse them. This one doesn't, and every screen needs it anyway for its requests.
  live asked = Server.workshops.with_host_requests()
  live is_visitor = @asked?.is_visitor else false
  live open_id: Text? = if router.segments() is ["workshops", id, ..] { id } else { none }

  task live {
    run while not @is_visitor

    await Server.follow_changes()
  }

  // A hidden tab doesn't follow changes, but its title should still say when you're wanted.
  task refresh_while_hidden {
    run while not tab.visible and not @is_visitor

    loop {
      await sleep(5s)
      Server.refresh()
    }
  }

  <Title text="One Song, Three Looms"/>
  if Server.session_ended { <SignInAgain/> }

  // An invisible screen keeps its typing and its scroll position.
  <div class.signed-out={Server.session_ended}>
    <HostRequests open_id={@open_id}/>
    children()
  </div>
  <dialog.ConfirmDialog/>
  <toasts.ToastList/>

  // The last title wins, and the screen's may be private.
  if Server.session_ended { <title>"Sign in again"</title> }
}

// Goes around the screens that need an account.
pub view Shell(children: view()) in Layout {
  live name = await Server.account.my_name()
  var shows_rules = false

  <div class="shell">
    <header>
      <a class="brand" href="/"><Icon name={icons.music}/>"One Song, Three Looms"</a>
      <div class="row end">
        <button class="ghost" aria-label="How to play" on.click={@shows_rules = true}>
          <Icon name={icons.book_open}/><span class="wide-only">"How to play"</span>
        </button>
        <menus.Menu class="plain" aria-label="Your menu">
          view label() { <Avatar name={@name}/> }
          <menus.MenuLink href="/account">"Your account"</menus.MenuLink>
          <menus.MenuItem on.click={await session.sign_out()}>"Sign out"</menus.MenuItem>
        </menus.Menu>
      </div>
    </header>
    <main class="flow">children()</main>
  </div>
  if @shows_rules { <RulesDialog on.close={@shows_rules = false}/> }
}

view RulesDialog(on.close) {
  <dialog.Dialog class="rules" aria-label="The rules" on.close={on.close()}>
    <HostRequests/>
    <h2>"How to play"</h2>
    <HowToPlay/>
    <footer><button class="primary" on.click={on.close()}>"Got it"</button></footer>
  </dialog.Dialog>
}

// Goes around a small form that needs no account.
pub view FormLayout(children: view()) in Layout {
  <main class="flow narrow">children()</main>
}

// An input and its label. If what's typed is refused, Stet puts the reason after the label, inside
// the div.
pub view Field(label: Str, ...input) {<div><label>{label} <input .../></label></div>}
