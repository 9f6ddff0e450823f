// Who did what in a race. A person and their stand-in share a seat, and are two authors.
import ./field { Entry }
import ./horses { Horse }
import ./riders { Entrant, Seat }

pub data Author { seat: Seat, entrant: Entrant }

// Whoever did the deed in entry `at`. `entrants` are by seat, as they are now.
pub fn Author.of_entry(log: [Entry], entrants: [Entrant], at: Int) -> Author {
  seat = log[at].seat
  Author { seat, entrant: entrants[seat].as_of(at) }
}

// Whoever last left this horse with a boast, before entry `before`.
pub fn Author.of_boast(log: [Entry], entrants: [Entrant], horse: Horse, before: Int) -> Author {
  left_at = log[..before].find_last_where(
    it => it.deed is :swapped(_, left, _, _) and left == horse
  ) else panic("every boast is in the log")
  Author.of_entry(log, entrants, left_at)
}
