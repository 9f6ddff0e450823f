// What's been said of a rider's boasts in one race. A person and their stand-in share a seat, but
// each answers for their own.
import ./authors { Author }
import ./field { Entry }
import ./riders { Entrant }

pub data Reputation { boasts: Int = 0, honest: Int = 0, foul: Int = 0 }

pub fn of(log: [Entry], entrants: [Entrant], boaster: Author) -> Reputation {
  var found = Reputation {}
  for at, entry in log {
    // Testing the seat first saves working out the author of everyone else's boasts.
    if entry.deed is :swapped(_, _, _, _) and entry.seat == boaster.seat {
      if Author.of_entry(log, entrants, at) == boaster { found.boasts += 1 }
    } else if entry.deed is :judged(seat, horse, verdict) and seat == boaster.seat {
      if Author.of_boast(log, entrants, horse, at) != boaster { continue }
      if verdict is :honest { found.honest += 1 } else { found.foul += 1 }
    }
  }

  found
}
