// The riders in a race.
import ./typed { isolated }

pub const fewest_riders = 2
pub const most_riders = 6

// A rider's number in a race, which gives their color and their place in the first round.
pub type Seat = Int where 0 <= it < most_riders

// The riders that a host can hire. A stand-in isn't one, though the computer plays both. `candor`
// is how many of ten boasts they make honestly.
pub table Hand | title: Str     | candor: Int {
  abe          | "Honest Abe"   | 9
  sal          | "Slick Sal"    | 2
  dusty        | "Dusty Rhodes" | 6
  kit          | "Calamity Kit" | 4
  deacon       | "The Deacon"   | 7
}

// Who is in a saddle. A stand-in rides for someone who has handed over the reins, which was
// when the race's log had `since` entries.
pub type Entrant = person(id: Text) | stand_in(id: Text, since: Int) | hired(Hand)

// The account that entered the race, whether or not they still hold the reins.
pub fn Entrant.account(self) -> Text? {
  match self {
    :person(id) | :stand_in(id, _) => id
    :hired(_) => none
  }
}

// Who held these reins when entry `at` was added to the race's log.
pub fn Entrant.as_of(self, at: Int) -> Entrant {
  if self is :stand_in(id, since) and at < since { :person(id) } else { self }
}

// What to call whoever holds the reins, given the name that they entered under. It's ready to be
// shown, so it needn't go through `isolated` again.
pub fn Entrant.in_saddle(self, name: Str) -> Text {
  if self is :stand_in(_, _) { "{isolated(name)}'s stand-in" } else { isolated(name) }
}
