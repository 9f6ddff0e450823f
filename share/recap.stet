// The boasts of a race, as one rider goes over them at its finish. It's worked out from the story
// and from their own outcomes, so it can't show them anyone else's.
import ./field { Choice, Entry, Verdict }
import ./horses { Horse, Strength }
import ./riders { Entrant, Seat }
import ./stakes { Outcome }

// Who did a deed. A person and their stand-in share a seat, and are two authors.
pub data Author { seat: Seat, entrant: Entrant }

pub data Row {
  at: Int,  // the boast's entry in the race's log
  round: Int,
  boaster: Author,
  horse: Horse,
  boasted: Strength,
  taking: Taking?,
}

// What came of a boast when its horse was next taken.
pub data Taking {
  taker: Author,
  choice: Choice?,
  was_honest: Bool?,  // none if there was no stake, or it was between two others
  judgment: Judgment?,
}

// The judge is the taker, unless they had handed over the reins by then.
pub data Judgment { judge: Author, verdict: Verdict }

// Oldest first. `entrants` are by seat, and `outcomes` are those of the rider who is looking.
pub fn rows(log: [Entry], entrants: [Entrant], outcomes: [Outcome]) -> List<Row> {
  var found = List<Row>()
  for at, entry in log {
    :swapped(_, horse, boast, _) = entry.deed else continue
    found.push(Row {
      at,
      round: entry.round,
      boaster: author(log, entrants, at),
      horse,
      boasted: boast.strength,
      taking: next_taken(log, horse, at).map(swap_at => taking(log, entrants, outcomes, swap_at)),
    })
  }

  found
}

fn next_taken(log: [Entry], horse: Horse, left_at: Int) -> Int? {
  later = log[left_at + 1..]
  left_at
    + 1
    + try later.find_where(entry => entry.deed is :swapped(_, _, _, took) and took == horse)
}

// A swap is followed at once by its choice, if it had one, and then by any verdict.
fn taking(log: [Entry], entrants: [Entrant], outcomes: [Outcome], swap_at: Int) -> Taking {
  choice: Choice? = if log.get(swap_at + 1)?.deed is some(:chose(_, _, chosen)) {
    chosen
  } else {
    none
  }

  verdict_at = swap_at + (if choice is none { 1 } else { 2 })
  Taking {
    taker: author(log, entrants, swap_at),
    choice,
    was_honest: outcomes.first_where(outcome => outcome.at == swap_at + 1)?.was_honest,
    judgment: if log.get(verdict_at)?.deed is some(:judged(_, _, verdict)) {
      Judgment { judge: author(log, entrants, verdict_at), verdict }
    } else {
      none
    },
  }
}

fn author(log: [Entry], entrants: [Entrant], at: Int) -> Author {
  seat = log[at].seat
  Author { seat, entrant: entrants[seat].as_of(at) }
}

// ## The best bluffer

// Those who got away with the most lies, in the order of their first boasts.
pub data Bluffers { authors: List<Author>, bluffs: Int }

pub fn best_bluffers(listed: [Row]) -> Bluffers? {
  most = try listed.map(row => bluffs_by(listed, row.boaster)).max()
  if most == 0 { return none }

  var authors = List<Author>()
  for row in listed {
    if bluffs_by(listed, row.boaster) == most and not authors.has(row.boaster) {
      authors.push(row.boaster)
    }
  }

  Bluffers { authors, bluffs: most }
}

fn bluffs_by(listed: [Row], boaster: Author) -> Int {
  listed.count(
    row => row.boaster == boaster
      and row.taking is some(it)
      and it.choice is some(:trust)
      and it.was_honest is some(false)
  )
}
