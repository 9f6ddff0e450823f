// How a computer rider plays, which is a hired rider or a stand-in. They're given the open race and
// what they know of their own horse, which is just what a person in their saddle would know.
import ../share/authors { Author }
import ../share/boast_lines
import ../share/field { Boast, Choice, Field, Stall }
import ../share/horses { Horse, Pace, Strength, can_manage, cost, rested }
import ../share/reputation
import ../share/riders { Entrant }
import ../share/stakes
import ./lots { Lots }
import ./moves { Move }

// What a rider knows of their own horse.
pub data OwnHorse {
  strength: Strength,
  found: Int,  // what it had before any stake, if they've just taken it
}

// `candor` is how many of ten boasts they make honestly.
pub fn choose(
  field: Field,
  entrants: [Entrant],
  own: OwnHorse,
  candor: Int,
  edit lots: Lots,
) -> Move {
  // A move that was refused would be tried again for ever, and the race would be stuck.
  claim match result {
    :ride(pace) =>
      can_manage(pace, own.strength) and field.rider().space + pace.spaces <= field.finish
    :swap(horse, _, choice) => not field.has_swapped
      and field.stalls.any(
        stall => stall.horse == horse
          and stall.space == field.rider().space
          and (choice is not none) == (field.is_staked and stall.tag is not none)
      )
    :judge(_) => field.to_judge is not none
  }

  // They judge every boast that they can, and never cry foul on one that was within one of the
  // truth. They see through any other, unless the horse has rested to 18 and it could have been.
  claim if field.to_judge is some(tag) {
    (boasted, rest) = (tag.boast.strength, field.round - tag.round)
    result is :judge(verdict) and every truth: Strength {
      if own.found == min(truth + rest, 18) {
        (verdict is :honest)
          == (truth - 1 <= boasted <= truth + 1 or (own.found == 18 and boasted + 1 + rest >= 18))
      }
    }
  }

  // In a staked race they tell the truth, or are two to five off it.
  claim if field.is_staked and result is :swap(_, boast, _) {
    boast.strength == own.strength or 2 <= (boast.strength - own.strength).abs() <= 5
  }

  if field.to_judge is some(tag) {
    return :judge(if stakes.is_honest(field, tag, own.found) { :honest } else { :foul })
  }

  // Three strength buys a space, so there's no use for more than that near the finish.
  could_use_more = own.strength < 3 * (field.finish - field.rider().space - 1)
  if not field.has_swapped
      and could_use_more
      and best_stall(field, entrants, field.rider().space) is some(stall)
      and guess(field, entrants, stall) > own.strength + 1 {
    boast = make_boast(own.strength, candor, field.is_staked, edit lots)
    return :swap(stall.horse, boast, trust_or_call(field, entrants, stall, edit lots))
  }

  :ride(best_pace(field, entrants, own.strength))
}

fn best_stall(field: Field, entrants: [Entrant], space: Int) -> Stall? {
  field.stalls.filter(stall => stall.space == space).max_by(stall => guess(field, entrants, stall))
}

// A waiting horse's likely strength. A boast is half believed, unless its maker has a bad name.
fn guess(field: Field, entrants: [Entrant], stall: Stall) -> Int {
  (least, most) = field.unridden_range()
  tag = stall.tag else return (least + most) / 2
  if_spent = rested(2, field.round - tag.round)
  if was_left_by_a_liar(field, entrants, stall.horse) { return if_spent }
  (if_spent + field.promised(tag)) / 2
}

// This goes by whoever held the reins then, since a person and their stand-in each have a record.
fn was_left_by_a_liar(field: Field, entrants: [Entrant], horse: Horse) -> Bool {
  boaster = Author.of_boast(field.log, entrants, horse, field.log.size)
  record = reputation.of(field.log, entrants, boaster)
  record.foul > record.honest
}

fn trust_or_call(field: Field, entrants: [Entrant], stall: Stall, edit lots: Lots) -> Choice? {
  if not field.is_staked { return none }
  tag = try stall.tag
  chance = chance_of_calling(tag.boast.strength, was_left_by_a_liar(field, entrants, stall.horse))
  if lots.below(100) < chance { :call } else { :trust }
}

// In a hundred. A lie pays better than the truth if it's called less than one time in five, so a
// small one is worth trying.
fn chance_of_calling(boasted: Strength, is_known_liar: Bool) -> Int {
  claim 0 < result < 100

  10 + 3 * boasted + (if is_known_liar { 25 } else { 0 })
}

fn make_boast(strength: Strength, candor: Int, is_staked: Bool, edit lots: Lots) -> Boast {
  claimed = if lots.below(10) < candor {
    strength
  } else if is_staked {
    small_lie(strength, edit lots)
  } else {
    big_lie(strength, edit lots)
  }

  lines = boast_lines.suited_to(claimed)
  Boast { strength: claimed, words: lines[lots.below(lines.size)] }
}

// A liar talks a spent horse up, so that someone takes it, and a good one down.
fn is_spent(strength: Strength) -> Bool { strength < 7 }

// For a staked race, where a lie costs its teller if it's called.
fn small_lie(strength: Strength, edit lots: Lots) -> Strength {
  off_by = lots.between(2, 5)
  if is_spent(strength) { strength + off_by } else { strength - off_by }
}

// For a race of just talk, where nothing rides on it.
fn big_lie(strength: Strength, edit lots: Lots) -> Strength {
  if is_spent(strength) { lots.between(9, 15) } else { lots.between(0, 3) }
}

// Weighs the ground that each pace covers against the strength that the rider will have next turn,
// on this horse or one from the post where it stops. The faster pace wins a tie.
fn best_pace(field: Field, entrants: [Entrant], strength: Strength) -> Pace {
  here = field.rider().space
  paces = Pace.all.filter(pace => can_manage(pace, strength) and here + pace.spaces <= field.finish)
  best = paces.max_by(pace => {
    (there, left) = (here + pace.spaces, strength - cost(pace, strength))
    fresh = best_stall(field, entrants, there).map(stall => guess(field, entrants, stall)) else 0
    (there == field.finish, 3 * pace.spaces + max(left, fresh), pace.spaces)
  })

  best else panic("any horse can go one space")
}
