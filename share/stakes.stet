// What rides on a boast, in a race where boasts are staked.
import json { Json }
import ./field { Choice, Field, Tag }
import ./horses { Horse, Strength, full_strength }
import ./riders { Seat }

// The strength that each of a stake's two riders gains or loses, before it's stopped at 0 and 18.
pub data Payout { taker: Int, boaster: Int }

pub table payout(choice: Choice, is_honest: Bool) -> Payout {
  :trust | true  => Payout { taker: 2, boaster: 2 }
  :trust | false => Payout { taker: 0, boaster: 4 }
  :call  | true  => Payout { taker: -2, boaster: 4 }
  :call  | false => Payout { taker: 4, boaster: -4 }
}

// How far off the truth a boast may be, and still be honest.
pub const leeway = 1

// Whether the boast was honest, given what its horse has when it's taken.
pub fn is_honest(field: Field, tag: Tag, found: Int) -> Bool {
  // Rest stops at full strength, so a horse that has reached it may have been left with more.
  least = found - (field.round - tag.round)
  most = if found == full_strength { full_strength } else { least }
  least - leeway <= tag.boast.strength <= most + leeway
}

// How a stake ended for one of its two riders. It's for their eyes only, and has nothing in it
// about the other's horse.
pub data Outcome {
  at: Int,  // the choice's entry in the race's log
  seat: Seat,
  horse: Horse,
  was_honest: Bool,
  change: Int,  // what the horse really gained or lost
}

pub Outcome is Json  // Its rider is sent all of it.

// What the rider who has a boast to judge found in their horse, before any stake. `strength` is
// what it has now, and `outcomes` are theirs.
pub fn found(field: Field, strength: Strength, outcomes: [Outcome]) -> Int {
  latest = outcomes.last() else return strength

  // They have done nothing since they swapped, or the chance to judge would have gone. So if that
  // swap had a stake, its choice is still the log's last entry. An outcome from any earlier entry
  // was paid before they took this horse, so there's nothing of it to undo.
  if latest.at == field.log.size - 1 { strength - latest.change } else { strength }
}
