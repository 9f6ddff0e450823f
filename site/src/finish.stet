// Takes the saddle's place once a race is won.
import icons { Icon }
import router
import ../../share/field { Field }
import ../../share/names
import ../../share/typed { isolated }
import ../../src/rematch
import ../../src/watching { RaceView }
import ./horse_art { HorsePicture }
import ./naming { name_of, rider_in }

pub view Finish(race: RaceView, field: Field, winner: Int) {
  live rider = rider_in(race, winner)
  live horse = field.riders[winner].horse
  live margin =
    field.finish - (field.riders.filter(it => it.horse != @horse).map(it => it.space).max() else 0)

  <div class="card stack result seat-{winner}" role="status">
    <HorsePicture horse={@horse} is_ridden={true}/>
    <h2>
      if winner == race.my_seat and @rider.entrant is :person(_) {
        "You win!"
      } else {
        "{name_of(race, @rider)} wins!"
      }
    </h2>
    <p>
      "{names.horse(@horse)} brought the mail home in round {field.round}, and won by {@margin.with_noun("space", "spaces")}."
    </p>
    <button
      class="primary"
      on.click={
        next_id = await Server.rematch.ride_again(race.id)
        router.push("/races/{next_id}")
      }
    >
      <Icon name={icons.rotate_ccw}/>
      if race.rematch_host is some(host) {
        "Go to {isolated(host)}'s rematch"
      } else {
        "Ride again"
      }
    </button>
  </div>
}
