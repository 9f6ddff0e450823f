// Setting a race up: which horse goes where, and how strong each one is.
import ../share/horses { Horse, Strength, herd_size, post_horses_strength, starters_strength }
import ../share/riders { Seat, fewest_riders, most_riders }
import ../share/trail { Space, Trail }
import ../share/field { Field, Rider, Stall }
import ./game { Game }
import ./lots { Lots }

// Strengths are drawn by lot, or anyone could work them out by counting gallops.
pub fn deal(trail: Trail, rider_count: Int, edit lots: Lots) -> Game {
  require fewest_riders <= rider_count <= most_riders

  var herd: List<Horse> = List.filled_by(herd_size, number => number)
  lots.shuffle(edit herd)

  var strengths: List<Strength> = List.filled(herd_size, 0)
  var riders = List<Rider>(), stalls = List<Stall>()
  for horse in herd[..rider_count] {
    riders.push(Rider { space: 0, horse })
    strengths[horse] = lots.between(starters_strength.0, starters_strength.1)
  }

  for i, space in stall_spaces(trail) {
    horse = herd[rider_count + i]
    stalls.push(Stall { space, horse })
    strengths[horse] = lots.between(post_horses_strength.0, post_horses_strength.1)
  }

  order: List<Seat> = List.filled_by(rider_count, seat => seat)
  Game { field: Field { finish: trail.length, riders, stalls, order }, strengths }
}

fn stall_spaces(trail: Trail) -> List<Space> {
  trail.posts.flat_map(post => List.filled(post.horses, post.space))
}
