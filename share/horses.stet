// Horses, their strength, and what each pace costs.

pub const full_strength = 18
pub const herd_size = 30  // Enough for six riders, and eight posts with three horses each.

pub type Strength = Int where 0 <= it <= full_strength, "Choose a strength from 0 to 18."

// The least and the most that a horse is dealt. Everyone knows these.
pub const starters_strength = (10, 16)
pub const post_horses_strength = (0, 8)

// A horse's number gives its name and its coat, and says nothing of its strength.
pub type Horse = Int where 0 <= it < herd_size

pub table Pace | spaces: Int | label: Str {
  one          | 1           | "Gallop 1"
  two          | 2           | "Gallop 2"
  three        | 3           | "Gallop 3"
}

// The strength that a pace takes from a horse that has `strength`. An exhausted horse walks its one
// space for nothing.
pub table cost(pace: Pace, strength: Strength) -> Int {
  :one   | 0 => 0
  :one   | _ => 1
  :two   | _ => 3
  :three | _ => 6
}

pub fn can_manage(pace: Pace, strength: Strength) -> Bool { cost(pace, strength) <= strength }

claim every strength: Strength { can_manage(:one, strength) }

// What a horse has after waiting at a post while `rounds` rounds end.
pub fn rested(strength: Strength, rounds: Size) -> Strength {
  min(strength + rounds, full_strength)
}
