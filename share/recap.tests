import ./field { Boast, Deed }

const people: List<Entrant> = [:person("ann"), :person("bo"), :person("cy")]

fn did(seat: Seat, deed: Deed) -> Entry { Entry { round: 2, seat, deed } }

fn swap(seat: Seat, left: Horse, took: Horse) -> Entry {
  did(seat, :swapped(2, left, Boast { strength: 9 }, took))
}

test "a horse that's left again and again has a row each time, with its own taker and verdict" {
  log = [
    swap(0, 7, 8), did(0, :rode(:one, 3)),
    swap(1, 9, 7), did(1, :rode(:one, 3)),
    swap(1, 7, 10), did(1, :rode(:one, 4)),
    swap(2, 11, 7), did(2, :judged(1, 7, :foul)), did(2, :rode(:one, 4)),
    swap(2, 7, 12),
  ]

  sevens = rows(log, people, []).filter(row => row.horse == 7)
  expect sevens.map(row => row.boaster.seat) == [0, 1, 2]
  expect sevens.map(row => row.taking?.taker.seat) == [some(1), some(2), none]
  expect sevens.map(row => row.taking?.judgment?.verdict) == [none, some(:foul), none]
}

test "a boast, a swap and a verdict each stay with whoever held the reins" {
  log = [swap(0, 7, 8), swap(1, 9, 7), did(1, :chose(0, 7, :trust)), did(1, :judged(0, 7, :foul))]
  (since, has_stand_in_taken, has_stand_in_judged) =
    each((1, true, true), (3, false, true), (4, false, false))
  (bo, stand_in) = (Entrant.person("bo"), Entrant.stand_in("bo", since))
  [anns, bos] = rows(log, [:person("ann"), stand_in], []) else panic("there were two boasts")
  expect anns.taking?.taker.entrant == (if has_stand_in_taken { stand_in } else { bo })
  expect anns.taking?.judgment?.judge.entrant == (if has_stand_in_judged { stand_in } else { bo })
  expect anns.taking?.taker == bos.boaster
}
