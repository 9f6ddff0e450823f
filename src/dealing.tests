import ../share/trail { Post }

test "the largest race has a horse for every saddle and stall" (seed: Int) {
  var lots = Lots("{seed}")
  posts = List.filled_by(8, i => Post { space: 4 * i + 4, horses: 3 })
  Game { field, strengths, outcomes: _ } =
    deal(Trail { length: 40, posts }, :just_talk, 6, edit lots)

  dealt = field.riders.map(rider => rider.horse) + field.stalls.map(stall => stall.horse)
  expect Set.of(dealt).size == 30
  expect field.riders.all(rider => rider.space == 0 and 10 <= strengths[rider.horse] <= 16)
  expect field.stalls.all(stall => stall.tag is none and 0 <= strengths[stall.horse] <= 8)
  expect posts.all(post => field.stalls.count(stall => stall.space == post.space) == 3)
}

test "nothing that's seen at the start says how strong a horse is" {
  set_time_limit(2m)
  trail = Trail { length: 10, posts: [Post { space: 3, horses: 2 }, Post { space: 5, horses: 1 }] }

  // For each place in the field, the strengths dealt there, by the horse at each place.
  var dealt_there = Map<(Int, Int, Int), List<Int>>()
  for seed in 0..3000 {
    var lots = Lots("{seed}")
    Game { field, strengths, outcomes: _ } = deal(trail, :just_talk, 2, edit lots)
    horses = field.riders.map(rider => rider.horse) + field.stalls.map(stall => stall.horse)
    for place, horse in horses {
      for other, seen in horses {
        dealt_there.get_or_insert((place, other, seen), []).push(strengths[horse])
      }
    }
  }

  // Each has about 100 deals, so by chance its average is off by about a quarter.
  expect dealt_there.size == 5 * 5 * 30
  for key, found in dealt_there {
    middle = if key.0 < 2 { 13 } else { 4 }
    expect (found.sum() - middle * found.size).abs() < found.size * 5 / 4
  }
}

test "a horse's name says nothing of its strength" {
  trail = Trail { length: 10, posts: [Post { space: 5, horses: 3 }] }
  var seen = Set<Strength>()
  for seed in 0..600 {
    var lots = Lots("{seed}")
    dealt = deal(trail, :just_talk, 2, edit lots)
    if dealt.field.is_waiting(7) { seen.add(dealt.strengths[7]) }
  }

  expect seen.size == 9
}
