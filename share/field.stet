// A race in progress, as every rider sees it. No horse's strength is in here.
import ./horses { Horse, Pace, Strength, post_horses_strength, rested }
import ./riders { Seat, most_riders }
import ./trail { Length, Space }

pub data Rider { space: Space, horse: Horse }

pub type BoastWords = Text where it.char_count() <= 80, "Keep the boast to 80 characters."

// What a rider says of the horse that they leave. It needn't be true.
pub data Boast { strength: Strength, words: BoastWords = "" }

// The note that's tied to a horse's bridle.
pub data Tag { seat: Seat, round: Int, boast: Boast }

// A horse that's waiting at a post. It has no tag until someone has ridden it.
pub data Stall { space: Space, horse: Horse, tag: Tag? = none }

pub type Verdict = honest | foul

// What a rider makes of a staked boast, as they take its horse.
pub table Choice | label: Str {
  trust          | "Take their word"
  call           | "Call the bluff"
}

pub type Deed =
  | rode(pace: Pace, to: Space)
  | swapped(space: Space, left: Horse, boast: Boast, took: Horse)
  | judged(boaster: Seat, horse: Horse, verdict: Verdict)
  | ran_out_of_time
  | chose(boaster: Seat, horse: Horse, choice: Choice)  // follows the swap that it's part of

pub data Entry { round: Int, seat: Seat, deed: Deed }

pub data Field {
  finish: Length,
  riders: List<Rider>,  // by seat
  stalls: List<Stall>,
  order: List<Seat>,  // in which they ride, in this round
  round: Int = 1,
  turns_done: Size = 0,       // in this round
  has_swapped: Bool = false,  // in this turn
  to_judge: Tag? = none,      // from the horse that was taken in this turn
  log: List<Entry> = [],
  is_staked: Bool = false,
}
  where turns_done < order.size
    and order.size == riders.size <= most_riders
    and order.all(seat => seat < riders.size)
    and has_no_shared_horse(riders, stalls)

// No horse is under two riders, in two stalls, or both ridden and waiting.
pub fn has_no_shared_horse(riders: [Rider], stalls: [Stall]) -> Bool {
  riders_differ = every a in 0..riders.size {
    every b in 0..a { riders[a].horse != riders[b].horse }
  }

  stalls_differ = every a in 0..stalls.size {
    every b in 0..a { stalls[a].horse != stalls[b].horse }
  }

  riders_differ
    and stalls_differ
    and riders.all(rider => stalls.all(stall => rider.horse != stall.horse))
}

// The seat whose turn it is, and its rider.
pub fn Field.seat(self) -> Seat { @order[@turns_done] }
pub fn Field.rider(self) -> Rider { @riders[@seat()] }

// What a rider saw when they chose a move. Each move brings one, so that a press on a screen that's
// behind isn't taken for a later turn, or for another horse.
pub data Turn { round: Int, horse: Horse }

pub fn Field.turn(self) -> Turn { Turn { round: @round, horse: @rider().horse } }

pub fn Field.is_over(self) -> Bool {
  // The rules and the code both call this, so only this claim would notice a mistake in it.
  claim result == not @riders.all(rider => rider.space < @finish)

  @winner() is not none
}

pub fn Field.winner(self) -> Int? { @riders.find_where(rider => rider.space >= @finish) }

pub fn Field.is_waiting(self, horse: Horse) -> Bool { @stalls.any(stall => stall.horse == horse) }

// Whether whoever takes this horse has to trust its boast or call it.
pub fn Field.has_stake_on(self, stall: Stall) -> Bool { @is_staked and stall.tag is not none }

// What a horse would have by now, if its boast was true.
pub fn Field.promised(self, tag: Tag) -> Strength { rested(tag.boast.strength, @round - tag.round) }

// The least and the most that a horse could have by now, if nobody has ridden it.
pub fn Field.unridden_range(self) -> (Strength, Strength) {
  (least, most) = post_horses_strength
  (rested(least, @round - 1), rested(most, @round - 1))
}

pub fn Field.record(edit self, take deed: Deed) {
  @log.push(Entry { round: @round, seat: @seat(), deed })
}

// Puts the rider whose turn it is on the horse in stall `at`, and their own horse in its place.
pub fn Field.exchange(edit self, at: Int, take boast: Boast) {
  require 0 <= at < @stalls.size

  (seat, taken) = (@seat(), copy @stalls[at])
  tag = Tag { seat, round: @round, boast }
  @stalls[at] = Stall { space: taken.space, horse: @riders[seat].horse, tag }
  @riders[seat].horse = taken.horse
  @to_judge = taken.tag
  @has_swapped = true
}
