// The rider's own horse, and what they can do with it.
import icons { Icon }
import ../../share/field { Field }
import ../../share/horses { Horse, Pace, Strength, can_manage, cost, full_strength }
import ../../share/names
import ../../src/riding
import ../../src/watching { RaceView }
import ./countdown { Countdown }
import ./horse_art { HorsePicture }
import ./naming { name_of, rider_in }
import ./stake_views { LatestOutcomes }
import ./swapping { AtThePost }

pub view Saddle(race: RaceView, field: Field) {
  live is_my_turn = field.seat() == race.my_seat and race.my_strength is not none
  live mover = rider_in(race, field.seat())

  <div class="card stack saddle seat-{race.my_seat}" class.my-turn={@is_my_turn} tabindex="-1">
    <div class="row turn">
      <h2 aria-live="polite">
        if @is_my_turn { "Your turn" } else { "Waiting for {name_of(race, @mover)}" }
      </h2>
      if @mover.entrant is :person(_) and race.due is some(due) { <Countdown due={due} key={due}/> }
    </div>
    if race.my_strength is some(strength) {
      <Mount horse={field.riders[race.my_seat].horse} strength={strength}/>
      <LatestOutcomes race={race} field={field}/>
      if @is_my_turn {
        <AtThePost race={race} field={field} strength={strength} key={field.round}/>
      }
      <div class="paces">
        for pace in Pace.all {
          <PaceButton
            race={race}
            field={field}
            pace={pace}
            strength={strength}
            is_my_turn={@is_my_turn}
          />
        }
      </div>
    } else {
      <p class="muted">"You've handed over the reins, so a stand-in is riding for you."</p>
    }
  </div>
}

view Mount(horse: Horse, strength: Strength) {
  <div class="mount">
    <HorsePicture horse={horse} is_ridden={true}/>
    <div>
      <h3>{names.horse(horse)}</h3>
      <p class="strength">
        <strong>"{strength}"</strong>
        if strength == 0 { " strength: exhausted" } else { " of {full_strength} strength" }
      </p>
      <div class="pips" aria-hidden="true">
        for pip in 0..full_strength { <i class.full={pip < strength}></i> }
      </div>
      <small class="muted"><Icon name={icons.eye_off}/>" Only you can see this"</small>
    </div>
  </div>
}

view PaceButton(race: RaceView, field: Field, pace: Pace, strength: Strength, is_my_turn: Bool) {
  live to = field.riders[race.my_seat].space + pace.spaces
  live is_possible = can_manage(pace, strength) and @to <= field.finish
  live is_walk = cost(pace, strength) == 0
  live label = if @is_walk { "Walk 1" } else { pace.label }

  <button
    class="pace"
    class.to-post={@is_possible and (race.plan.trail.has_post_at(@to) or @to == field.finish)}
    aria-label={@label}
    aria-describedby="pace-{pace.name}"
    disabled={not is_my_turn or not @is_possible}
    on.click={await Server.riding.ride(race.id, field.turn(), pace)}
  >
    <strong>{@label}</strong>
    <span id="pace-{pace.name}">
      <small>
        if @is_walk { "free" } else { "costs {cost(pace, strength)}" }
      </small>
      <small class="where">
        if @to > field.finish {
          "too far"
        } else if not @is_possible {
          "too tired"
        } else {
          "to {names.place(race.plan.trail, @to)}"
        }
      </small>
    </span>
  </button>
}
