// What the screens share.
import avatar { Avatar }
import drafts
import icons { Icon }
import router
import tab
import widgets/dialog
import widgets/toasts
import ../../src/account
import ../../src/home
import ./sign_in { SignInAgain }

// Goes around every screen.
pub view Layout(children: view()) {
  live turns = Server.home.turns()
  live is_signed_in = @turns?.is_signed_in == true
  live waiting = @turns?.race_ids else []

  // Shows what the other riders do, as they do it.
  task live {
    run while @is_signed_in

    await Server.follow_changes()
  }

  // That rests in a hidden tab, which is just when the title has to say that it's your turn.
  task watch_while_hidden {
    run while @is_signed_in and not tab.visible

    loop {
      await sleep(10s)
      Server.refresh()
    }
  }

  <title>"Fresh Horse, Honest"</title>
  if Server.session_ended { <SignInAgain/> }

  // An invisible screen keeps its typing and its scroll position.
  <div class.signed-out={Server.session_ended}>children()</div>
  <dialog.ConfirmDialog/>
  <toasts.ToastList/>

  // The last title wins, and the screen's may be private. A race's screen tells of its own turn.
  if Server.session_ended {
    <title>"Sign in again"</title>
  } else if not @waiting.is_empty() and not @waiting.any(id => router.segments() == ["races", id]) {
    <title>"({@waiting.size}) Your turn · Fresh Horse, Honest"</title>
  }
}

// Goes around the screens that a visitor may use.
pub view Porch(children: view()) in Layout { <main class="flow narrow">children()</main> }

// Goes around the screens that need an account.
pub view Shell(children: view()) in Layout {
  live name = await Server.account.my_name()

  <div class="shell">
    <header>
      <a class="brand" href="/"><Icon name={icons.mail}/>"Fresh Horse, Honest"</a>
      <nav>
        <a href="/" aria-current={current_if("")}><Icon name={icons.flag}/>"Races"</a>
        <a href="/standings" aria-current={current_if("standings")}>
          <Icon name={icons.trophy}/>"Standings"
        </a>
        <a href="/rules" aria-current={current_if("rules")}>
          <Icon name={icons.book_open}/>"How to play"
        </a>
      </nav>
      <div class="row">
        <a href="/account" aria-label="Your account"><Avatar name={@name}/></a>
        <button class="ghost small" on.click={Server.sign_out("/")}>"Sign out"</button>
      </div>
    </header>
    <main class="flow">children()<drafts.UnsavedDrafts/></main>
  </div>
}

fn current_if(section: Str) -> Literal? {
  if (router.segments().first() else "") == section { "page" } else { none }
}

// An input and its label. If what's typed is refused, Stet puts the reason after the label, inside
// the div.
pub view LabeledInput(label: Str, ...input) {<div><label>{label} <input .../></label></div>}
