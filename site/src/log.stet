// What has happened in a race, newest first.
import ../../share/field { Field }
import ../../share/names
import ../../share/typed { isolated }
import ../../src/watching { RaceView }
import ./naming { author_of, boaster_of, name_of }
import ./stake_views { PrivateLine }

pub view RaceLog(race: RaceView, field: Field) {
  <div class="stack">
    <h2>"The story so far"</h2>
    if field.log.is_empty() {
      <p class="muted">"The mail is loaded, and the riders are at the line."</p>
    }
    <div class="log story" role="log" aria-label="The story so far" tabindex="0">
      <Handovers race={race} at={field.log.size}/>
      for i, entry in reverse field.log key i {
        if field.log.get(i + 1)?.round != entry.round { <h3>"Round {entry.round}"</h3> }
        if race.my_outcomes.first_where(outcome => outcome.at == i) is some(outcome) {
          <PrivateLine race={race} field={field} outcome={outcome}/>
        }
        <p class="seat-{entry.seat}" class.notable={entry.deed is not :rode(_, _)}>
          <strong>{name_of(race, author_of(race, field, i))}</strong>
          " {deed_in_words(race, field, i)}"
        </p>
        <Handovers race={race} at={i}/>
      }
    </div>
  </div>
}

// Those who left when the log had `at` entries.
view Handovers(race: RaceView, at: Int) {
  for seat, rider in race.riders key seat {
    if rider.entrant is :stand_in(_, since) and since == at {
      <p class="seat-{seat} notable">
        <strong>{isolated(rider.name)}</strong>" handed the reins to a stand-in."
      </p>
    }
  }
}

fn deed_in_words(race: RaceView, field: Field, at: Int) -> Text {
  trail = race.plan.trail
  match field.log[at].deed {
    // Only the rider knows whether one space was a walk.
    :rode(:one, to) => "went on to {names.place(trail, to)}."
    :rode(pace, to) => "galloped {pace.spaces} to {names.place(trail, to)}."
    :swapped(space, left, boast, took) => {
      words = if boast.words.is_blank() { "." } else { ": “{isolated(boast.words)}”" }
      "took {names.horse(took)} at {names.place(trail, space)}, and said that {names.horse(left)} has {boast.strength}{words}"
    }
    :judged(_, horse, verdict) => {
      boaster = name_of(race, boaster_of(race, field, horse, before: at))
      match verdict {
        :honest => "says that {boaster} was honest about {names.horse(horse)}."
        :foul => "cried foul on {boaster}'s boast about {names.horse(horse)}!"
      }
    }
    :ran_out_of_time => "ran out of time."
    :chose(_, horse, choice) => {
      boaster = name_of(race, boaster_of(race, field, horse, before: at))
      match choice {
        :trust => "took {boaster}'s word about {names.horse(horse)}."
        :call => "called {boaster}'s bluff about {names.horse(horse)}."
      }
    }
  }
}
