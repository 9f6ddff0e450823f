import ./field { Rider, Stall }

// Two riders are at the start of a trail of ten, on horses 0 and 1. Horses 2 and 3 wait at space 2,
// and horse 4 at space 6. `strengths` are those five horses'.
pub fn sample_game(strengths: [Strength] = [12, 14, 5, 18, 9]) -> Game {
  Game {
    field: Field {
      finish: 10,
      riders: [Rider { space: 0, horse: 0 }, Rider { space: 0, horse: 1 }],
      stalls: [
        Stall { space: 2, horse: 2 },
        Stall { space: 2, horse: 3 },
        Stall { space: 6, horse: 4 },
      ],
    },
    strengths: List.filled_by(herd_size, horse => strengths.get(horse) else 0),
  }
}

fn after_rides(take game: Game, paces: [Pace]) -> Game {
  for pace in paces { game.ride(pace) }
  game
}

test "riders take turns, and the waiting horses rest when a round ends" {
  var game = after_rides(sample_game(), [:three])
  expect (game.field.round, game.field.seat) == (1, 1) and game.strengths[..5] == [6, 14, 5, 18, 9]
  game.ride(:two)
  expect (game.field.round, game.field.seat) == (2, 0) and game.strengths[..5] == [6, 11, 6, 18, 10]
  expect game.field.riders.map(rider => rider.space) == [3, 2]
}

test "an exhausted horse walks, and looks to the others like one that gallops a space" {
  var tired = sample_game([0, 14, 5, 18, 9])
  expect tired.ride(:two) fails Refusal.too_tired
  tired.ride(:one)
  expect tired.strengths[0] == 0 and tired.field == after_rides(sample_game(), [:one]).field
}

test "the first to the end wins at once, and can't gallop past it" {
  var game = after_rides(sample_game([18, 18]), [:three, :three, :three, :three, :two, :three])
  expect game.field.winner() is none
  game.strengths[0] = 6
  expect game.ride(:three) fails Refusal.past_the_finish
  game.ride(:two)
  expect game.field.winner() == 0
  expect game.ride(:one) fails Refusal.race_is_over
}
