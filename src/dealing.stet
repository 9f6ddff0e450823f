// Setting a race up: which horse goes where, and how strong each one is.
import ../share/horses { Horse, Strength, herd_size, post_horses_strength, starters_strength }
import ../share/plan { Boasts }
import ../share/riders { Seat, fewest_riders, most_riders }
import ../share/trail { Space, Trail }
import ../share/field { Field, Rider, Stall }
import ./game { Game }
import ./lots { Lots }
import ./race_rules

// Strengths are drawn by lot, or anyone could work them out by counting gallops.
pub fn deal(trail: Trail, boasts: Boasts, rider_count: Int, edit lots: Lots) -> Game {
  require fewest_riders <= rider_count <= most_riders

  claim race_rules.is_on_trail(result.field, trail) and race_rules.is_at_the_start(result.field)
  claim result.field.riders.size == rider_count
  claim result.field.is_staked == (boasts is not :just_talk)
  claim race_rules.is_fairly_dealt(result.field, result.strengths)

  var herd: List<Horse> = List.filled_by(herd_size, number => number)
  lots.shuffle(edit herd)

  var strengths: List<Strength> = List.filled(herd_size, 0)
  var riders = List<Rider>(), stalls = List<Stall>()
  for seat, horse in herd[..rider_count] {
    invariant riders.size == seat and every j in 0..seat {
      riders[j] == Rider { space: 0, horse: herd[j] } and 10 <= strengths[herd[j]] <= 16
    }

    riders.push(Rider { space: 0, horse })
    strengths[horse] = lots.between(starters_strength.0, starters_strength.1)
  }

  spaces = stall_spaces(trail)
  for i, space in spaces {
    invariant stalls.map(stall => stall.space) == spaces[..i]
    invariant every j in 0..rider_count { 10 <= strengths[herd[j]] <= 16 }
    invariant stalls.all(stall => stall.tag is none and strengths[stall.horse] <= 8)

    horse = herd[rider_count + i]
    stalls.push(Stall { space, horse })
    strengths[horse] = lots.between(post_horses_strength.0, post_horses_strength.1)
  }

  order: List<Seat> = List.filled_by(rider_count, seat => seat)
  field = Field { finish: trail.length, riders, stalls, order, is_staked: boasts is :staked }
  Game { field, strengths }
}

fn stall_spaces(trail: Trail) -> List<Space> {
  claim result.all(space => trail.posts.any(post => post.space == space))
  claim trail.posts.all(post => result.count(space => space == post.space) == post.horses)

  trail.posts.flat_map(post => List.filled(post.horses, post.space))
}
