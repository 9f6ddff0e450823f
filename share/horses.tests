test "one, two and three spaces cost one, three and six" {
  expect Pace.all.map(pace => (pace.spaces, cost(pace, 10))) == [(1, 1), (2, 3), (3, 6)]
}

test "a horse can spend all that it has, and no more" {
  expect can_manage(:three, 6) and not can_manage(:three, 5)
  expect can_manage(:two, 3) and not can_manage(:two, 2)
}

test "only an exhausted horse walks for nothing" {
  expect cost(:one, 0) == 0 and cost(:one, 1) == 1
  expect not can_manage(each(Pace.two, Pace.three), 0)
}

test "a resting horse gains one a round, up to full strength" {
  expect rested(4, 0) == 4 and rested(4, 3) == 7 and rested(17, 2) == 18
}
