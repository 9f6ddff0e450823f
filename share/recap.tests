import ./field { Boast, Deed }
import ./riders { Seat }

const people: List<Entrant> = [:person("ann"), :person("bo"), :person("cy")]

fn did(seat: Seat, deed: Deed) -> Entry { Entry { round: 2, seat, deed } }

fn swap(seat: Seat, left: Horse, took: Horse) -> Entry {
  did(seat, :swapped(2, left, Boast { strength: 9 }, took))
}

test "a horse that's left again and again has a row each time, with its own taker and verdict" {
  log = [
    swap(0, 7, 8), did(0, :rode(:one, 3)),
    swap(1, 9, 7), did(1, :rode(:one, 3)),
    swap(1, 7, 10), did(1, :rode(:one, 4)),
    swap(2, 11, 7), did(2, :judged(1, 7, :foul)), did(2, :rode(:one, 4)),
    swap(2, 7, 12),
  ]

  sevens = rows(log, people, []).filter(row => row.horse == 7)
  expect sevens.map(row => row.boaster.seat) == [0, 1, 2]
  expect sevens.map(row => row.taking?.taker.seat) == [some(1), some(2), none]
  expect sevens.map(row => row.taking?.judgment?.verdict) == [none, some(:foul), none]
}

test "a boast, a swap and a verdict each stay with whoever held the reins" {
  log = [swap(0, 7, 8), swap(1, 9, 7), did(1, :chose(0, 7, :trust)), did(1, :judged(0, 7, :foul))]
  (since, has_stand_in_taken, has_stand_in_judged) =
    each((1, true, true), (3, false, true), (4, false, false))
  (person, stand_in) = (Entrant.person("bo"), Entrant.stand_in("bo", since))
  [anns, bos] = rows(log, [:person("ann"), stand_in], []) else panic("there were two boasts")
  expect anns.taking?.taker.entrant == (if has_stand_in_taken { stand_in } else { person })
  expect anns.taking?.judgment?.judge.entrant
    == (if has_stand_in_judged { stand_in } else { person })
  expect anns.taking?.taker == bos.boaster
}

const ann = Author { seat: 0, entrant: :person("ann") }
const anns_stand_in = Author { seat: 0, entrant: :stand_in("ann", 9) }
const bo = Author { seat: 1, entrant: :person("bo") }
const sal = Author { seat: 2, entrant: :hired(:sal) }

// Each boast's maker, the choice that was made of it, and whether it was honest.
fn best_of(boasts: [(Author, Choice, Bool?)]) -> Bluffers? {
  best_bluffers(boasts.map(((boaster, choice, was_honest)) => Row {
    at: 0,
    round: 2,
    boaster,
    horse: 7,
    boasted: 9,
    taking: Taking { taker: sal, choice, was_honest, judgment: none },
  }))
}

test "only a lie that was believed makes a bluffer" {
  expect best_of([]) is none
  expect best_of([(ann, :call, false), (ann, :trust, true), (ann, :trust, none)]) is none
  expect best_of([(ann, :trust, false), (bo, :trust, false), (bo, :trust, false)])
    == Bluffers { authors: [bo], bluffs: 2 }
}

test "a tie goes by first boasts, and not by seats or by first bluffs" {
  expect best_of([(bo, :call, true), (ann, :trust, false), (bo, :trust, false)])
    == Bluffers { authors: [bo, ann], bluffs: 1 }
}

test "a person and their stand-in count separately" {
  expect best_of([(ann, :trust, false), (bo, :trust, false), (anns_stand_in, :trust, false)])
    == Bluffers { authors: [ann, bo, anns_stand_in], bluffs: 1 }
}
