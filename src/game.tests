import ../share/field { Rider }

// Two riders are at the start of a trail of ten, on horses 0 and 1. Horses 2 and 3 wait at space 2,
// and horse 4 at space 6. `strengths` are those five horses'.
pub fn sample_game(strengths: [Strength] = [12, 14, 5, 18, 9]) -> Game {
  Game {
    field: Field {
      finish: 10,
      order: [0, 1],
      riders: [Rider { space: 0, horse: 0 }, Rider { space: 0, horse: 1 }],
      stalls: [
        Stall { space: 2, horse: 2 },
        Stall { space: 2, horse: 3 },
        Stall { space: 6, horse: 4 },
      ],
    },
    strengths: List.filled_by(herd_size, horse => strengths.get(horse) else 0),
  }
}

fn after_rides(take game: Game, paces: [Pace]) -> Game {
  for pace in paces { game.ride(pace) }
  game
}

test "riders take turns, and the waiting horses rest when a round ends" {
  var game = after_rides(sample_game(), [:three])
  expect (game.field.round, game.field.seat()) == (1, 1)
    and game.strengths[..5] == [6, 14, 5, 18, 9]
  game.ride(:two)
  expect (game.field.round, game.field.seat()) == (2, 1)
    and game.strengths[..5] == [6, 11, 6, 18, 10]
  expect game.field.riders.map(rider => rider.space) == [3, 2]
}

test "whoever is furthest behind goes first, and riders who are level change places" {
  var game = sample_game()
  game.field = Field {
    ..game.field,
    riders: game.field.riders + [Rider { space: 0, horse: 5 }],
    order: [0, 1, 2],
  }

  expect after_rides(game, [:two, :three, :one]).field.order == [2, 0, 1]
  expect after_rides(game, [:one, :two, :one]).field.order == [2, 0, 1]
  expect after_rides(game, [:one, :one, :one]).field.order == [2, 1, 0]
}

test "an exhausted horse walks, and looks to the others like one that gallops a space" {
  var tired = sample_game([0, 14, 5, 18, 9])
  expect tired.ride(:two) fails Refusal.too_tired
  tired.ride(:one)
  expect tired.strengths[0] == 0 and tired.field == after_rides(sample_game(), [:one]).field
}

test "the first to the end wins at once, and can't gallop past it" {
  var game = after_rides(sample_game([18, 18]), [:three, :three, :three, :three, :two, :three])
  expect game.field.winner() is none
  game.strengths[0] = 6
  expect game.ride(:three) fails Refusal.past_the_finish
  game.ride(:two)
  expect game.field.winner() == 0
  expect game.ride(:one) fails Refusal.race_is_over
}

const tall_tale = Boast { strength: 17, words: "Fresh as a daisy" }

// Both riders have reached the first post, and it's the first one's turn in round 2.
fn at_first_post() -> Game {
  var game = sample_game()
  game.field.order = [1, 0]
  after_rides(game, [:two, :two])
}

test "a rider takes the horse that another has left, and judges the boast" {
  var game = at_first_post()
  game.swap(3, tall_tale)
  expect game.strength() == 18
  expect judge(edit game.field, :foul) fails Refusal.nothing_to_judge
  game.ride(:three)

  game.swap(0, Boast { strength: 11 })
  expect game.strength() == 9 and game.field.to_judge == Tag { seat: 0, round: 2, boast: tall_tale }
  judge(edit game.field, :foul)
  expect game.field.log.last()?.deed == some(:judged(0, 0, :foul))
  expect judge(edit game.field, :honest) fails Refusal.nothing_to_judge
}

test "a swap can't be taken back, or followed by another" {
  var game = at_first_post()
  game.swap(2, tall_tale)
  expect game.swap(each(0, 3), tall_tale) fails Refusal.already_swapped
}

test "nobody takes a horse that's ridden, at another post or not in the race" {
  var game = at_first_post()
  expect game.swap(each(0, 1, 4, 29), tall_tale) fails Refusal.horse_not_here
}

test "the chance to judge passes when the rider goes on" {
  var game = at_first_post()
  game.swap(3, tall_tale)
  game.ride(:one)
  game.swap(0, tall_tale)
  game.ride(:one)
  expect judge(edit game.field, :foul) fails Refusal.nothing_to_judge
}

// ## Stakes

// It's the first rider's turn in round 5. Horse 2 waits where they stand, with a boast that the
// second made `rest` rounds ago.
pub fn at_a_staked_boast(
  boasted: Strength,
  found: Strength = 5,
  boasters: Strength = 9,
  rest: Int = 2,
) -> Game {
  var game = sample_game([12, boasters, found, 7, 9])
  for edit rider in game.field.riders { rider.space = 2 }
  boast = Boast { strength: boasted }
  game.field.log.push(Entry { round: 5 - rest, seat: 1, deed: :swapped(2, 2, boast, 1) })
  game.field.stalls[0].tag = Tag { seat: 1, round: 5 - rest, boast }
  (game.field.round, game.field.is_staked) = (5, true)
  game
}

// What the taker's and the boaster's horses have afterward.
fn after_choosing(choice: Choice, take game: Game) -> (Int, Int) {
  game.swap(2, tall_tale, choice)
  expect (game.strengths[0], game.strengths[3], game.strengths[4]) == (12, 7, 9)
  (game.strengths[2], game.strengths[1])
}

test "a boast that's within one of the truth pays as an honest one" {
  game = at_a_staked_boast(each(2, 3, 4))
  expect after_choosing(:trust, game) == (7, 11) and after_choosing(:call, game) == (3, 13)
}

test "any other is a lie, too high or too low" {
  game = at_a_staked_boast(each(0, 1, 5, 18))
  expect after_choosing(:trust, game) == (5, 13) and after_choosing(:call, game) == (9, 5)
}

test "each horse stops at 0 and 18, whatever the other does" {
  expect after_choosing(:call, at_a_staked_boast(5, boasters: 1)) == (9, 0)
  expect after_choosing(:trust, at_a_staked_boast(4, boasters: 17)) == (7, 18)
  expect after_choosing(:call, at_a_staked_boast(1, found: 1, rest: 0)) == (0, 13)
}

test "a boast about a horse that has rested to 18 is honest if it could have been" {
  expect after_choosing(:call, at_a_staked_boast(each(13, 18), found: 18, rest: 4)) == (16, 13)
  expect after_choosing(:call, at_a_staked_boast(12, found: 18, rest: 4)) == (18, 5)
}

test "each rider's outcome has what their own horse really gained or lost" {
  var game = at_a_staked_boast(5, boasters: 1)
  game.swap(2, tall_tale, :call)
  expect game.field.log[2].deed == :chose(1, 2, :call)
  expect game.outcomes == [
    Outcome { at: 2, seat: 0, horse: 2, was_honest: false, change: 4 },
    Outcome { at: 2, seat: 1, horse: 1, was_honest: false, change: -1 },
  ]
}

test "a swap needs a choice just when there's a stake" {
  var game = at_a_staked_boast(5)
  before = copy game
  expect game.swap(2, tall_tale) fails Refusal.choice_needed
  expect game.swap(3, tall_tale, each(Choice.all)) fails Refusal.no_stake
  expect game == before

  horse: Horse = each(2, 3)
  game.field.is_staked = horse == 3
  expect game.swap(horse, tall_tale, :call) fails Refusal.no_stake
  game.swap(horse, tall_tale)
  expect game.strengths == before.strengths and game.outcomes.is_empty()
}
