import ../share/trail { Post }

test "the largest race has a horse for every saddle and stall" (seed: Int) {
  var lots = Lots("{seed}")
  posts = List.filled_by(8, i => Post { space: 4 * i + 4, horses: 3 })
  Game { field, strengths } = deal(Trail { length: 40, posts }, 6, edit lots)

  dealt = field.riders.map(rider => rider.horse) + field.stalls.map(stall => stall.horse)
  expect Set.of(dealt).size == 30
  expect field.riders.all(rider => rider.space == 0 and 10 <= strengths[rider.horse] <= 16)
  expect field.stalls.all(stall => stall.tag is none and 0 <= strengths[stall.horse] <= 8)
  expect posts.all(post => field.stalls.count(stall => stall.space == post.space) == 3)
}

test "a horse's name says nothing of its strength" {
  trail = Trail { length: 10, posts: [Post { space: 5, horses: 3 }] }
  var seen = Set<Strength>()
  for seed in 0..600 {
    var lots = Lots("{seed}")
    dealt = deal(trail, 2, edit lots)
    if dealt.field.is_waiting(7) { seen.add(dealt.strengths[7]) }
  }

  expect seen.size == 9
}
