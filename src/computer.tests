import ../share/field { Entry, Tag, Verdict }
import ../share/plan { Boasts }
import ../share/trail { Post, Route, Trail }
import ./dealing
import ./game { Game, at_a_staked_boast, sample_game }
import ./moves

type RiderCount = Int where 2 <= it <= 6

const hired: List<Entrant> = List.filled(6, :hired(:abe))

// For a horse that no stake has changed.
fn choose_on(field: Field, strength: Strength, candor: Int, edit lots: Lots) -> Move {
  choose(field, hired, OwnHorse { strength, found: strength }, candor, edit lots)
}

fn play_a_move(edit current: Game, candor: Int, edit lots: Lots) {
  own = current.outcomes.filter(outcome => outcome.seat == current.field.seat())
  found = stakes.found(current.field, current.strength(), own)
  moves.apply(
    edit current,
    choose(
      current.field,
      hired,
      OwnHorse { strength: current.strength(), found },
      candor,
      edit lots,
    ),
  )
}

test "computer riders make only legal moves, and always finish" (
  seed: Int,
  riders: RiderCount,
  candor: u8,
) {
  var lots = Lots("{seed}")
  length = lots.between(10, 40)
  spaces = List.filled_by(8, i => 4 * i + lots.between(1, 4)).filter(space => space < length)
  trail = Trail { length, posts: spaces.map(space => Post { space, horses: lots.between(1, 3) }) }
  var current = dealing.deal(trail, each(Boasts.all), riders, edit lots)
  while not current.field.is_over() {
    play_a_move(edit current, candor % 11, edit lots)
    expect current.field.round <= length
  }
}

test "a computer rider stops at a post when tired, and swaps there" {
  var field = sample_game().field, lots = Lots("")
  expect choose_on(field, 16, 10, edit lots) == :ride(:three)
  expect choose_on(field, 6, 10, edit lots) == :ride(:two)
  field.riders[0].space = 2
  expect choose_on(field, 12, 10, edit lots) is :ride(_)
  expect choose_on(field, 2, 10, edit lots) is :swap(_, truth, none) and truth.strength == 2
  expect choose_on(field, 2, 0, edit lots) is :swap(_, lie, none) and lie.strength >= 9
}

test "a computer rider allows for a horse's rest when judging its boast" {
  var field = sample_game().field, lots = Lots("")
  field.round = 5
  field.to_judge = Tag { seat: 1, round: 2, boast: Boast { strength: 6 } }
  expect choose_on(field, each(8, 9, 10), 5, edit lots) == :judge(:honest)
  expect choose_on(field, each(7, 11), 5, edit lots) == :judge(:foul)
}

test "a computer rider sees through a tall tale, though the horse has nearly caught up with it" {
  // It has 17 after three rounds' rest, so it was left with 14.
  var field = sample_game().field, lots = Lots("")
  field.round = 5
  field.to_judge = Tag { seat: 1, round: 2, boast: Boast { strength: 18 } }
  expect choose_on(field, 17, 5, edit lots) == :judge(:foul)
}

// With a fixed riding order, the last two of four seats each won about one race in a hundred. With
// one horse at every other post, the long trail was won by twelve spaces.
test "on a ready-made trail, every seat has a fair chance and the finish is close" {
  set_time_limit(2m)
  (trail, riders, boasts) = (each(Route.all).trail(), 4, each(Boasts.all))
  var wins = List.filled(riders, 0), margins = 0
  for seed in 0..200 {
    var lots = Lots("{seed}")
    var current = dealing.deal(trail, boasts, riders, edit lots)
    while not current.field.is_over() { play_a_move(edit current, 5, edit lots) }

    wins[current.field.winner() else never] += 1
    margins += trail.length - current.field.riders.map(rider => rider.space).sorted()[riders - 2]
  }

  expect wins.all(count => 20 <= count <= 90) and margins / 200 < 4
}

// ## Stakes

test "in a staked race a computer rider's lies are two to five off the truth" {
  var lots = Lots("")
  strength: Strength = each(0..=18)
  misses =
    List.filled_by(60, _ => (make_boast(strength, 0, true, edit lots).strength - strength).abs())
  expect Set.of(misses).size == 4 and misses.all(miss => 2 <= miss <= 5)
}

// Of 400 tries at the boast on horse 2, after the boaster's earlier ones got these verdicts.
fn times_called(
  boasted: Strength,
  verdicts: [Verdict] = [],
  boaster: Entrant = :person("ann"),
) -> Int {
  var field = at_a_staked_boast(boasted).field, lots = Lots("")
  for verdict in verdicts {
    field.log.insert(0, Entry { round: 2, seat: 0, deed: :judged(1, 9, verdict) })
    field.log.insert(0, Entry { round: 1, seat: 1, deed: :swapped(1, 9, Boast { strength: 0 }, 8) })
  }

  field.stalls.retain(stall => stall.horse == 2)
  entrants: List<Entrant> = [:hired(:abe), boaster]
  choices = List.filled_by(400, _ => {
    :swap(_, _, some(choice)) = choose(
      field,
      entrants,
      OwnHorse { strength: 0, found: 0 },
      5,
      edit lots,
    ) else panic("their horse is spent")
    choice
  })

  choices.count(choice => choice is :call)
}

test "a computer rider sometimes trusts and sometimes calls, and calls a high boast more readily" {
  expect 0
    < times_called(0)
    < times_called(5)
    < times_called(12)
    < times_called(18)
    < times_called(18, [:foul])
    < 400
}

test "a computer rider calls more readily on a rider with more foul verdicts than honest ones" {
  expect times_called(5, [:foul, :honest, :foul]) > times_called(5)
  expect times_called(5, [:foul, :honest]) == times_called(5)

  // The boast is the stand-in's in the first, and was made before the handover in the second.
  expect times_called(5, [:foul], :stand_in("ann", 2)) == times_called(5)
  expect times_called(5, [:foul], :stand_in("ann", 3)) == times_called(5, [:foul])
}

test "a computer rider's verdict is fair, whatever the stake did" {
  (boasted, found, is_honest) =
    each((2, 5, true), (4, 5, true), (5, 5, false), (9, 17, false), (15, 17, true))
  var current = at_a_staked_boast(Strength(boasted), found: Strength(found)), lots = Lots("")
  current.swap(2, Boast { strength: 0 }, each(Choice.all))
  play_a_move(edit current, 5, edit lots)
  expect current.field.log.last()?.deed
    == some(:judged(1, 2, if is_honest { :honest } else { :foul }))
}
