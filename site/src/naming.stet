// Which rider a line on the page is about, and what to call them.
import ../../share/authors { Author }
import ../../share/field { Field }
import ../../share/horses { Horse }
import ../../share/riders { Entrant, Seat }
import ../../src/watching { RaceView }

// It's ready to be shown, so it needn't go through `isolated`.
pub fn name_of(race: RaceView, author: Author) -> Text {
  author.entrant.in_saddle(race.riders[author.seat].name)
}

pub fn entrants_of(race: RaceView) -> List<Entrant> { race.riders.map(rider => rider.entrant) }

// Whoever holds this seat's reins now.
pub fn rider_in(race: RaceView, seat: Seat) -> Author {
  Author { seat, entrant: race.riders[seat].entrant }
}

// Whoever did the deed in the log's entry `at`.
pub fn author_of(race: RaceView, field: Field, at: Int) -> Author {
  Author.of_entry(field.log, entrants_of(race), at)
}

// Whoever made the latest boast about this horse, or the latest before the log's entry `before`.
pub fn boaster_of(race: RaceView, field: Field, horse: Horse, before: Int? = none) -> Author {
  Author.of_boast(field.log, entrants_of(race), horse, before else field.log.size)
}
