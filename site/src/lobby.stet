// A race that's still gathering its riders.
import avatar { Avatar }
import browser
import icons { Icon }
import router
import widgets/dialog
import widgets/menus
import widgets/toasts
import ../../share/riders { Hand, fewest_riders, most_riders }
import ../../share/typed { isolated }
import ../../src/entering
import ../../src/hosting
import ../../src/watching { NamedRider, RaceView }
import ./plan_facts { PlanFacts }
import ./trail_map { TrailMap }
import ./trail_talk { TrailTalk }

pub view Lobby(race: RaceView) {
  <title>{isolated(race.plan.title)}</title>
  <header>
    <hgroup><h1>{isolated(race.plan.title)}</h1><PlanFacts plan={race.plan}/></hgroup>
    if race.is_host {
      <a class="button" href="/races/{race.id}/trail">
        <Icon name={icons.pencil}/>"Change the trail"
      </a>
      <button on.click={await call_off(race.id)}>"Call it off"</button>
    } else {
      <button
        on.click={
          await Server.entering.leave(race.id)
          router.replace("/")
        }
      >
        "Leave the race"
      </button>
    }
  </header>
  <div class="board">
    <div class="stack">
      <TrailMap trail={race.plan.trail}/>
      <TrailTalk race_id={race.id}/>
    </div>
    <div class="stack lead">
      <InvitationCard code={race.code}/>
      <Entrants race={race}/>
    </div>
  </div>
}

fn call_off(id: Text) {
  if await dialog.confirm(
    "Call this race off?",
    detail: "It will be gone for all of its riders.",
    accept: "Call off",
    decline: "Keep it",
    is_destructive: true,
  ) {
    await Server.hosting.call_off(id)
    router.replace("/")
  }
}

fn in_groups(code: Str) -> Text {
  code.bytes.chunks(4).map(group => group.utf8_lossy()).join("-")
}

view InvitationCard(code: Text) {
  fn copy_link() {
    if await Clipboard.write("{window.origin}/join/{code}") {
      toasts.show("Copied. Send it to your friends.", kind: :success)
    } else {
      toasts.show("The link couldn't be copied, so send them the code.", kind: :warning)
    }
  }

  <div class="card stack">
    <h2>"Invite your friends"</h2>
    <div class="row">
      <code class="invitation-code">{in_groups(code)}</code>
      <button class="end" on.click={await copy_link()}><Icon name={icons.link}/>"Copy link"</button>
    </div>
  </div>
}

view Entrants(race: RaceView) {
  live hands = Hand.all.filter(hand => not race.riders.any(rider => rider.entrant == :hired(hand)))

  // Nobody then has to take a horse that another has left.
  live has_horses_for_all = race.plan.trail.posts.all(post => post.horses >= race.riders.size)

  <div class="card stack">
    <h2>"Riders " <small class="muted">"{race.riders.size} of {most_riders}"</small></h2>
    <ul class="list entrants" tabindex="-1">
      for rider in race.riders key rider.entrant {
        <EntrantRow
          rider={rider}
          may_remove={race.is_host and not rider.is_host}
          on.remove={await Server.hosting.remove(race.id, rider.entrant)}
        />
      }
    </ul>
    if race.is_host {
      <div class="row">
        <menus.Menu disabled={race.riders.size == most_riders}>
          view label() { <Icon name={icons.user_plus}/> "Hire a rider" }
          for hand in @hands {
            <menus.MenuItem on.click={await Server.hosting.hire(race.id, hand)}>
              {hand.title}
            </menus.MenuItem>
          }
        </menus.Menu>
        <button
          class="primary end"
          disabled={race.riders.size < fewest_riders}
          on.click={await Server.hosting.start(race.id)}
        >
          "Start the race"
        </button>
      </div>
      if race.riders.size < fewest_riders {
        <small class="muted">
          "It takes two to race. Hired riders are played by the computer."
        </small>
      } else if race.plan.boasts is :staked and @has_horses_for_all {
        <p class="alert warning">"Few boasts will be tested. Try fewer horses at the posts."</p>
      }
    } else {
      <p class="status warning">"Waiting for the host to start"</p>
    }
  </div>
}

view EntrantRow(rider: NamedRider, may_remove: Bool, on.remove) {
  <li>
    <Avatar name={rider.name}/>
    <div class="name">{isolated(rider.name)}</div>
    if rider.is_host { <span class="badge">"Host"</span> }
    if rider.entrant is :hired(_) { <span class="badge">"Hired"</span> }
    if may_remove {
      <button
        class="ghost icon small"
        aria-label="Remove {rider.name}"
        on.click={await on.remove()}
      >
        <Icon name={icons.x}/>
      </button>
    }
  </li>
}
