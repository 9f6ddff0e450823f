// The boasts of a race, as one rider goes over them at its finish. It's worked out from the story
// and from their own outcomes, so it can't show them anyone else's.
import ./authors { Author }
import ./field { Choice, Entry, Verdict }
import ./horses { Horse, Strength }
import ./riders { Entrant }
import ./stakes { Outcome }

pub data Row {
  at: Size,  // the boast's entry in the race's log
  round: Int,
  boaster: Author,
  horse: Horse,
  boasted: Strength,
  taking: Taking?,
}

// What came of a boast when its horse was next taken.
pub data Taking {
  taker: Author,
  choice: Choice?,
  was_honest: Bool?,  // none if there was no stake, or it was between two others
  judgment: Judgment?,
}

// The judge is the taker, unless they had handed over the reins by then.
pub data Judgment { judge: Author, verdict: Verdict }

spec fn takes(entry: Entry, horse: Horse) -> Bool {
  entry.deed is :swapped(_, _, _, took) and took == horse
}

// They had that entry's seat, and held its reins at the time.
spec fn is_author(who: Author, entry: Entry, entrants: [Entrant], at: Int) -> Bool {
  who.seat == entry.seat and match entrants.get(who.seat) {
    some(:stand_in(id, since)) if at < since => who.entrant == :person(id)
    some(entrant) => who.entrant == entrant
    none => false
  }
}

spec fn is_as_made(row: Row, log: [Entry], entrants: [Entrant]) -> Bool {
  log.get(row.at) is some(entry)
    and entry.deed is :swapped(_, left, boast, _)
    and (row.round, row.horse, row.boasted) == (entry.round, left, boast.strength)
    and is_author(row.boaster, entry, entrants, row.at)
}

// The row has the first rider to take its horse afterward, their choice, and that choice's outcome.
// No verdict comes into it.
spec fn is_as_taken(row: Row, log: [Entry], entrants: [Entrant], outcomes: [Outcome]) -> Bool {
  match row.taking {
    none => every at in row.at + 1..log.size { not takes(log[at], row.horse) }
    some(taken) => any at in row.at + 1..log.size {
      takes(log[at], row.horse)
        and (every earlier in row.at + 1..at { not takes(log[earlier], row.horse) })
        and is_author(taken.taker, log[at], entrants, at)
        and (match log.get(at + 1)?.deed {
          some(:chose(_, _, choice)) => taken.choice == choice
          else => taken.choice is none
        })
        and taken.was_honest == outcomes.first_where(told => told.at == at + 1)?.was_honest
    }
  }
}

// Oldest first. `entrants` are by seat, and `outcomes` are those of the rider who is looking.
pub fn rows(log: [Entry], entrants: [Entrant], outcomes: [Outcome]) -> List<Row> {
  // No boast is left out, made up, repeated or out of its order.
  claim every at, entry in log {
    if entry.deed is :swapped(_, _, _, _) { result.any(row => row.at == at) }
  }

  claim result.all(row => is_as_made(row, log, entrants))
  claim every i in 1..result.size { result[i - 1].at < result[i].at }
  claim result.all(row => is_as_taken(row, log, entrants, outcomes))

  // Nobody is called a liar, or honest, unless the rider who is looking was already told so.
  claim every row in result {
    if row.taking?.was_honest is some(said) {
      outcomes.any(
        told => told.was_honest == said
          and row.at + 1 < told.at <= log.size
          and takes(log[told.at - 1], row.horse)
      )
    }
  }

  var found = List<Row>()
  for at, entry in log {
    :swapped(_, horse, boast, _) = entry.deed else continue
    found.push(Row {
      at,
      round: entry.round,
      boaster: Author.of_entry(log, entrants, at),
      horse,
      boasted: boast.strength,
      taking: next_taken(log, horse, at).map(swap_at => taking(log, entrants, outcomes, swap_at)),
    })
  }

  found
}

fn next_taken(log: [Entry], horse: Horse, left_at: Int) -> Int? {
  next = left_at + 1
  gap = try log[next..].find_where(it => it.deed is :swapped(_, _, _, took) and took == horse)
  next + gap
}

// A swap is followed at once by its choice, if it had one, and then by any verdict.
fn taking(log: [Entry], entrants: [Entrant], outcomes: [Outcome], swap_at: Int) -> Taking {
  choice: Choice? = if log.get(swap_at + 1)?.deed is some(:chose(_, _, chosen)) {
    chosen
  } else {
    none
  }

  verdict_at = swap_at + (if choice is none { 1 } else { 2 })
  Taking {
    taker: Author.of_entry(log, entrants, swap_at),
    choice,
    was_honest: outcomes.first_where(outcome => outcome.at == swap_at + 1)?.was_honest,
    judgment: if log.get(verdict_at)?.deed is some(:judged(_, _, verdict)) {
      Judgment { judge: Author.of_entry(log, entrants, verdict_at), verdict }
    } else {
      none
    },
  }
}

// ## The best bluffer

// Those who got away with the most lies, in the order of their first boasts.
pub data Bluffers { authors: List<Author>, bluffs: Int }

// No verdict comes into this either.
spec fn got_away(listed: [Row], who: Author) -> Int {
  listed.count(
    row => row.boaster == who
      and row.taking?.choice == Choice.trust
      and row.taking?.was_honest == false
  )
}

spec fn first_boast(listed: [Row], who: Author) -> Int {
  listed.find_where(row => row.boaster == who) else listed.size
}

spec fn are_in_order(listed: [Row], authors: [Author]) -> Bool {
  every i in 1..authors.size {
    first_boast(listed, authors[i - 1]) < first_boast(listed, authors[i])
  }
}

pub fn best_bluffers(listed: [Row]) -> Bluffers? {
  claim (result is none) == listed.all(row => got_away(listed, row.boaster) == 0)
  claim if result is some(best) {
    not best.authors.is_empty()
      and are_in_order(listed, best.authors)
      and best.authors.all(who => got_away(listed, who) == best.bluffs)
      and listed.all(
        row => best.authors.has(row.boaster) or got_away(listed, row.boaster) < best.bluffs
      )
  }

  most = try listed.map(row => bluffs_by(listed, row.boaster)).max()
  if most == 0 { return none }

  var authors = List<Author>()
  for i, row in listed {
    invariant are_in_order(listed, authors)
    invariant authors.all(who => got_away(listed, who) == most and first_boast(listed, who) < i)
    invariant listed[..i].all(it => authors.has(it.boaster) or got_away(listed, it.boaster) < most)

    if bluffs_by(listed, row.boaster) == most and not authors.has(row.boaster) {
      authors.push(row.boaster)
    }
  }

  Bluffers { authors, bluffs: most }
}

fn bluffs_by(listed: [Row], boaster: Author) -> Int {
  listed.count(
    row => row.boaster == boaster
      and row.taking is some(it)
      and it.choice is some(:trust)
      and it.was_honest is some(false)
  )
}
