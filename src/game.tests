import ../share/field { Rider }

// Two riders are at the start of a trail of ten, on horses 0 and 1. Horses 2 and 3 wait at space 2,
// and horse 4 at space 6. `strengths` are those five horses'.
pub fn sample_game(strengths: [Strength] = [12, 14, 5, 18, 9]) -> Game {
  Game {
    field: Field {
      finish: 10,
      order: [0, 1],
      riders: [Rider { space: 0, horse: 0 }, Rider { space: 0, horse: 1 }],
      stalls: [
        Stall { space: 2, horse: 2 },
        Stall { space: 2, horse: 3 },
        Stall { space: 6, horse: 4 },
      ],
    },
    strengths: List.filled_by(herd_size, horse => strengths.get(horse) else 0),
  }
}

fn after_rides(take game: Game, paces: [Pace]) -> Game {
  for pace in paces { game.ride(pace) }
  game
}

test "riders take turns, and the waiting horses rest when a round ends" {
  var game = after_rides(sample_game(), [:three])
  expect (game.field.round, game.field.seat()) == (1, 1)
    and game.strengths[..5] == [6, 14, 5, 18, 9]
  game.ride(:two)
  expect (game.field.round, game.field.seat()) == (2, 1)
    and game.strengths[..5] == [6, 11, 6, 18, 10]
  expect game.field.riders.map(rider => rider.space) == [3, 2]
}

test "whoever is furthest behind goes first, and riders who are level change places" {
  var game = sample_game()
  game.field = Field {
    ..game.field,
    riders: game.field.riders + [Rider { space: 0, horse: 5 }],
    order: [0, 1, 2],
  }

  expect after_rides(game, [:two, :three, :one]).field.order == [2, 0, 1]
  expect after_rides(game, [:one, :two, :one]).field.order == [2, 0, 1]
  expect after_rides(game, [:one, :one, :one]).field.order == [2, 1, 0]
}

test "an exhausted horse walks, and looks to the others like one that gallops a space" {
  var tired = sample_game([0, 14, 5, 18, 9])
  expect tired.ride(:two) fails Refusal.too_tired
  tired.ride(:one)
  expect tired.strengths[0] == 0 and tired.field == after_rides(sample_game(), [:one]).field
}

test "the first to the end wins at once, and can't gallop past it" {
  var game = after_rides(sample_game([18, 18]), [:three, :three, :three, :three, :two, :three])
  expect game.field.winner() is none
  game.strengths[0] = 6
  expect game.ride(:three) fails Refusal.past_the_finish
  game.ride(:two)
  expect game.field.winner() == 0
  expect game.ride(:one) fails Refusal.race_is_over
}

const tall_tale = Boast { strength: 17, words: "Fresh as a daisy" }

// Both riders have reached the first post, and it's the first one's turn in round 2.
fn at_first_post() -> Game {
  var game = sample_game()
  game.field.order = [1, 0]
  after_rides(game, [:two, :two])
}

test "a rider takes the horse that another has left, and judges the boast" {
  var game = at_first_post()
  swap(edit game.field, 3, tall_tale)
  expect game.strength() == 18
  expect judge(edit game.field, :foul) fails Refusal.nothing_to_judge
  game.ride(:three)

  swap(edit game.field, 0, Boast { strength: 11 })
  expect game.strength() == 9 and game.field.to_judge == Tag { seat: 0, round: 2, boast: tall_tale }
  judge(edit game.field, :foul)
  expect game.field.log.last()?.deed == some(:judged(0, 0, :foul))
  expect judge(edit game.field, :honest) fails Refusal.nothing_to_judge
}

test "a swap can't be taken back, or followed by another" {
  var game = at_first_post()
  swap(edit game.field, 2, tall_tale)
  expect swap(edit game.field, each(0, 3), tall_tale) fails Refusal.already_swapped
}

test "nobody takes a horse that's ridden, at another post or not in the race" {
  var game = at_first_post()
  expect swap(edit game.field, each(0, 1, 4, 29), tall_tale) fails Refusal.horse_not_here
}

test "the chance to judge passes when the rider goes on" {
  var game = at_first_post()
  swap(edit game.field, 3, tall_tale)
  game.ride(:one)
  swap(edit game.field, 0, tall_tale)
  game.ride(:one)
  expect judge(edit game.field, :foul) fails Refusal.nothing_to_judge
}
