// One race, from its gathering to its finish.
import ../../src/watching
import ./layout { Shell }
import ./lobby { Lobby }

view RaceScreen(id: Text) at "/races/{id}" in Shell {
  live race = await Server.watching.race(id)

  if @race.field is none { <Lobby race={@race}/> } else { <h1>"They're off!"</h1> }
}
