fn is_allowed(ridden: [Horse], waiting: [Horse]) -> Bool {
  riders = ridden.map(horse => Rider { space: 0, horse })
  has_no_shared_horse(riders, waiting.map(horse => Stall { space: 5, horse }))
}

type Few = Int where 0 <= it <= 5  // With so few, horses often come up twice.

test "a field is refused just when a horse is in it twice" (ridden: List<Few>, waiting: List<Few>) {
  all = ridden + waiting
  expect is_allowed(ridden.map(n => Horse(n)), waiting.map(n => Horse(n)))
    == (Set.of(all).size == all.size)
}

test "a horse can't have two riders, two stalls, or one of each" {
  expect is_allowed([0, 1, 2], [3, 4])
  expect not is_allowed([0, 1, 0], [3, 4])
  expect not is_allowed([0, 1, 2], [3, 3])
  expect not is_allowed([0, 1, 2], [3, 2])
}
