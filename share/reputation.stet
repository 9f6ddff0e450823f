// What's been said of a rider's boasts in one race. A person and their stand-in share a seat, but
// each answers for their own.
import ./field { Field }
import ./riders { Entrant }

pub data Reputation { boasts: Int = 0, honest: Int = 0, foul: Int = 0 }

// `entrant` is who has this seat now, and `boaster` is them or whoever they took over from.
pub fn of(field: Field, seat: Int, entrant: Entrant, boaster: Entrant) -> Reputation {
  var found = Reputation {}
  for at, entry in field.log {
    if entry.deed is :swapped(_, _, _, _) and entry.seat == seat {
      if entrant.as_of(at) == boaster { found.boasts += 1 }
    } else if entry.deed is :judged(judged_seat, horse, verdict) and judged_seat == seat {
      if entrant.as_of(field.last_left(horse, at)) != boaster { continue }
      if verdict is :honest { found.honest += 1 } else { found.foul += 1 }
    }
  }

  found
}
