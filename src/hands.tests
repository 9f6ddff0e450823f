import ../share/field { Tag }
import ../share/trail { Post, Route, Trail }
import ./dealing
import ./game { sample_game }
import ./moves

type RiderCount = Int where 2 <= it <= 6

test "hands make only legal moves, and always finish" (seed: Int, riders: RiderCount, candor: u8) {
  var lots = Lots("{seed}")
  length = lots.between(10, 40)
  spaces = List.filled_by(8, i => 4 * i + lots.between(1, 4)).filter(space => space < length)
  trail = Trail { length, posts: spaces.map(space => Post { space, horses: lots.between(1, 3) }) }
  var current = dealing.deal(trail, riders, edit lots)
  while not current.field.is_over() {
    moves.apply(edit current, choose(current.field, current.strength(), candor % 11, edit lots))
    expect current.field.round <= length
  }
}

test "a hand stops at a post when tired, and swaps there" {
  var field = sample_game().field, lots = Lots("")
  expect choose(field, 16, 10, edit lots) == :ride(:three)
  expect choose(field, 6, 10, edit lots) == :ride(:two)
  field.riders[0].space = 2
  expect choose(field, 12, 10, edit lots) is :ride(_)
  expect choose(field, 2, 10, edit lots) is :swap(_, truth, none) and truth.strength == 2
  expect choose(field, 2, 0, edit lots) is :swap(_, lie, none) and lie.strength >= 9
}

test "a hand allows for a horse's rest when judging its boast" {
  var field = sample_game().field, lots = Lots("")
  field.round = 5
  field.to_judge = Tag { seat: 1, round: 2, boast: Boast { strength: 6 } }
  expect choose(field, each(8, 9, 10), 5, edit lots) == :judge(:honest)
  expect choose(field, each(7, 11), 5, edit lots) == :judge(:foul)
}

test "a hand sees through a tall tale, though the horse has nearly caught up with it" {
  // It has 17 after three rounds' rest, so it was left with 14.
  var field = sample_game().field, lots = Lots("")
  field.round = 5
  field.to_judge = Tag { seat: 1, round: 2, boast: Boast { strength: 18 } }
  expect choose(field, 17, 5, edit lots) == :judge(:foul)
}

// With a fixed riding order, the last two of four seats each won about one race in a hundred. With
// one horse at every other post, the long trail was won by twelve spaces.
test "on a ready-made trail, every seat has a fair chance and the finish is close" {
  set_time_limit(2m)
  (trail, riders) = (each(Route.all).trail(), 4)
  var wins = List.filled(riders, 0), margins = 0
  for seed in 0..200 {
    var lots = Lots("{seed}")
    var current = dealing.deal(trail, riders, edit lots)
    while not current.field.is_over() {
      moves.apply(edit current, choose(current.field, current.strength(), 5, edit lots))
    }

    wins[current.field.winner() else never] += 1
    margins += trail.length - current.field.riders.map(rider => rider.space).sorted()[riders - 2]
  }

  expect wins.all(count => 20 <= count <= 90) and margins / 200 < 4
}
