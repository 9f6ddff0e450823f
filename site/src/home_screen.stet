// The first screen, which lists someone's races.
import ../../src/home
import ./layout { Shell }

view HomeScreen() at "/" in Shell {
  live races = await Server.home.races()

  <header><h1>"Your races"</h1><a class="button primary" href="/new">"Host a race"</a></header>
  if @races.is_empty() { <p class="empty">"You haven't entered a race yet."</p> }
  <ul class="list">
    for race in @races { <li>"{race.title}, {race.length} spaces"</li> }
  </ul>
}
