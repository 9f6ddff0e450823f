// How a hired rider or a stand-in plays. They're given the open field and their own horse's
// strength, which is just what a person in their saddle would know.
import ../share/boasts
import ../share/field { Boast, Field, Stall }
import ../share/horses { Pace, Strength, can_manage, cost, full_strength, rested }
import ./lots { Lots }
import ./moves { Move }

// `candor` is how many of ten boasts they make honestly.
pub fn choose(field: Field, strength: Strength, candor: Int, edit lots: Lots) -> Move {
  // A move that was refused would be tried again for ever, and the race would be stuck.
  claim match result {
    :ride(pace) => can_manage(pace, strength) and field.rider().space + pace.spaces <= field.finish
    :swap(horse, _, _) => not field.has_swapped
      and field.stalls.any(stall => stall.horse == horse and stall.space == field.rider().space)
    :judge(_) => field.to_judge is not none
  }

  // They judge every boast that they can, and never cry foul on one that was within one of the
  // truth. They see through any other, unless the horse has rested to 18 and it could have been.
  claim if field.to_judge is some(tag) {
    (boasted, rest) = (tag.boast.strength, field.round - tag.round)
    result is :judge(verdict) and every truth: Strength {
      if strength == min(truth + rest, 18) {
        (verdict is :honest)
          == (truth - 1 <= boasted <= truth + 1 or (strength == 18 and boasted + 1 + rest >= 18))
      }
    }
  }

  if field.to_judge is some(tag) {
    // Rest stops at full strength, so a horse that has reached it may have been left with more.
    least = strength - (field.round - tag.round)
    most = if strength == full_strength { full_strength } else { least }
    return :judge(if least - 1 <= tag.boast.strength <= most + 1 { :honest } else { :foul })
  }

  // Three strength buys a space, so there's no use for more than that near the finish.
  could_use_more = strength < 3 * (field.finish - field.rider().space - 1)
  if not field.has_swapped
      and could_use_more
      and best_stall(field, field.rider().space) is some(stall)
      and guess(field, stall) > strength + 1 {
    return :swap(stall.horse, make_boast(strength, candor, edit lots), none)
  }

  :ride(best_pace(field, strength))
}

fn best_stall(field: Field, space: Int) -> Stall? {
  field.stalls.filter(stall => stall.space == space).max_by(stall => guess(field, stall))
}

// A waiting horse's likely strength. A boast is half believed, unless its maker has a bad name.
fn guess(field: Field, stall: Stall) -> Int {
  (least, most) = field.unridden_range()
  tag = stall.tag else return (least + most) / 2
  if_spent = rested(2, field.round - tag.round)
  is_known_liar = field.verdicts_on(tag.seat, :foul) > field.verdicts_on(tag.seat, :honest)
  if is_known_liar { if_spent } else { (if_spent + field.promised(tag)) / 2 }
}

fn make_boast(strength: Strength, candor: Int, edit lots: Lots) -> Boast {
  // A liar talks a spent horse up, so that someone takes it, and a good one down.
  claimed = if lots.below(10) < candor {
    strength
  } else if strength < 7 {
    lots.between(9, 15)
  } else {
    lots.between(0, 3)
  }

  lines = boasts.lines_for(claimed)
  Boast { strength: claimed, words: lines[lots.below(lines.size)] }
}

// Weighs the ground that each pace covers against the strength that the rider will have next turn,
// on this horse or one from the post where it stops. The faster pace wins a tie.
fn best_pace(field: Field, strength: Strength) -> Pace {
  here = field.rider().space
  paces = Pace.all.filter(pace => can_manage(pace, strength) and here + pace.spaces <= field.finish)
  best = paces.max_by(pace => {
    (there, left) = (here + pace.spaces, strength - cost(pace, strength))
    fresh = best_stall(field, there).map(stall => guess(field, stall)) else 0
    (there == field.finish, 3 * pace.spaces + max(left, fresh), pace.spaces)
  })

  best else panic("any horse can go one space")
}
