// The first screen, which lists someone's races.
import icons { Icon }
import router
import widgets/relative_time { RelativeTime }
import ../../share/typed { isolated }
import ../../src/entering
import ../../src/home { RaceSummary, Status }
import ./layout { Shell }
import ./poster { Poster }

view HomeScreen() at "/" in Shell {
  live races = await Server.home.races()

  <header>
    <h1>"Your races"</h1>
    <form
      class="row code-form"
      on.submit={
        id = await Server.entering.join(form)
        form.reset()
        router.push("/races/{id}")
      }
    >
      <div>
        <input
          name="code"
          aria-label="Invitation code"
          placeholder="Invitation code"
          required
          autocomplete="off"
        />
      </div>
      <button>"Join"</button>
    </form>
    <a class="button primary" href="/new"><Icon name={icons.plus}/>"Host a race"</a>
  </header>
  if @races.current.is_empty() {
    <div class="empty">
      <Poster/>
      <h2>"The mail won't carry itself"</h2>
      <p>
        "Host a race and invite your friends, or join one with its code. If nobody's about, you can hire riders to race against."
      </p>
    </div>
  } else {
    <ul class="race-cards current">
      for race in @races.current { <RaceCard race={race}/> }
    </ul>
  }
  if not @races.finished.is_empty() {
    <h2>"Lately delivered"</h2>
    <ul class="race-cards finished">
      for race in @races.finished { <RaceCard race={race}/> }
    </ul>
  }
}

view RaceCard(race: RaceSummary) {
  <li class="card" class.urgent={race.status is :my_turn}>
    <h3><a href="/races/{race.id}">{isolated(race.title)}</a></h3>
    <StatusBadge status={race.status}/>
    if not race.spaces.is_empty() {
      <div class="progress" aria-hidden="true">
        for seat, space in race.spaces key seat {
          <i
            class="dot seat-{seat}"
            style.left="{100 * space / race.length}%"
            style.top="{seat * 2}px"
          ></i>
        }
      </div>
    }
    <p class="entered">
      for seat, name in race.riders key seat {
        <span>
          if not race.spaces.is_empty() { <i class="dot seat-{seat}"></i> }
          {isolated(name)}
        </span>
      }
    </p>
    <small class="muted">
      "{race.length} spaces · opened " <RelativeTime at={race.opened} is_past={true}/>
    </small>
  </li>
}

view StatusBadge(status: Status) {
  match status {
    :my_turn => <span class="badge primary">"Your turn"</span>
    :waiting_for(name) => <span class="badge">"Waiting for {name}"</span>
    :gathering => <span class="badge warning">"Gathering riders"</span>
    :i_won => <span class="badge success"><Icon name={icons.trophy}/>"You won"</span>
    :won_by(name) => <span class="badge">"{name} won"</span>
  }
}
