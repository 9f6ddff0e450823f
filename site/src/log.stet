// What has happened in a race, newest first.
import ../../share/field { Entry, Field }
import ../../share/names
import ../../src/watching { RaceView }

pub view RaceLog(race: RaceView, field: Field) {
  <div class="stack">
    <h2>"The story so far"</h2>
    if field.log.is_empty() {
      <p class="muted">"The mail is loaded, and the riders are at the line."</p>
    }
    <div class="log story" role="log" aria-label="The story so far" tabindex="0">
      for i, entry in reverse field.log key i {
        if field.log.get(i + 1)?.round != entry.round { <h3>"Round {entry.round}"</h3> }
        <p class="seat-{entry.seat}" class.notable={entry.deed is not :rode(_, _)}>
          <strong>{race.riders[entry.seat].name}</strong>
          " {told(race, entry)}"
        </p>
      }
    </div>
  </div>
}

fn told(race: RaceView, entry: Entry) -> Text {
  trail = race.plan.trail
  match entry.deed {
    // Only the rider knows whether one space was a walk.
    :rode(:one, to) => "went on to {names.place(trail, to)}."
    :rode(pace, to) => "galloped {pace.spaces} to {names.place(trail, to)}."
    :swapped(space, left, boast, took) => {
      words = if boast.words.is_blank() { "." } else { ": “{boast.words}”" }
      "took {names.horse(took)} at {names.place(trail, space)}, and said that {names.horse(left)} has {boast.strength}{words}"
    }
    :judged(boaster, horse, :honest) =>
      "says that {race.riders[boaster].name} was honest about {names.horse(horse)}."
    :judged(boaster, horse, :foul) =>
      "cried foul on {race.riders[boaster].name}'s boast about {names.horse(horse)}!"
    :ran_out_of_time => "ran out of time."
  }
}
