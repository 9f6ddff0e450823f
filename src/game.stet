// The rules of play. They're plain functions, which know nothing of accounts, clocks or the store.
import ../share/horses { Horse, Pace, Strength, can_manage, cost, full_strength, herd_size, rested }
import ../share/field { Boast, Choice, Deed, Entry, Field, Stall, Tag, Verdict }
import ../share/riders { Seat }
import ../share/stakes { Outcome }

// Every horse's strength, by its number.
pub type Strengths = List<Strength> where it.size == herd_size

pub data Game { field: Field, strengths: Strengths, outcomes: List<Outcome> = [] }

pub table Refusal  | message: Str {
  race_is_over     | "The race is over."
  too_tired        | "Your horse hasn't the strength for that."
  past_the_finish  | "The finish is closer than that."
  already_swapped  | "You've swapped once this turn, and a swap is final."
  horse_not_here   | "That horse isn't waiting where you are."
  choice_needed    | "Take their word, or call the bluff."
  no_stake         | "There's no stake on that horse."
  nothing_to_judge | "You can judge a boast only once, just after you've taken its horse."
}

// The strength of the horse whose turn it is.
pub fn Game.strength(self) -> Strength { @strengths[@field.rider().horse] }

// The story is what it was, with one more deed by the rider whose turn it was.
spec fn tells(before: Field, after: Field, is_deed: fn(Deed) -> Bool) -> Bool {
  after.log.size == before.log.size + 1
    and after.log[..before.log.size] == before.log
    and after.log.last() is some(entry)
    and (entry.round, entry.seat) == (before.round, before.seat())
    and is_deed(entry.deed)
}

// Moves the rider whose turn it is, and ends that turn.
pub fn Game.ride(edit self, pace: Pace) {
  spec before = old self
  spec rider = before.field.rider()
  spec had = before.strengths[rider.horse]
  spec price = match pace {
    :one => min(1, had)
    :two => 3
    :three => 6
  }

  spec spaces = match pace {
    :one => 1
    :two => 2
    :three => 3
  }

  // A ride is refused only for these reasons, and then nothing changes.
  claim succeeds
    == (not before.field.is_over() and price <= had and rider.space + spaces <= before.field.finish)
  claim if fails { identical(self, before) }
  claim if fails refusal {
    refusal
      == (if before.field.is_over() {
        Refusal.race_is_over
      } else if price > had {
        Refusal.too_tired
      } else {
        Refusal.past_the_finish
      })
  }

  // The rider wins just when this ride takes them to the finish.
  claim if succeeds {
    @field.winner()
      == (if rider.space + spaces == before.field.finish {
        some(before.field.seat())
      } else {
        none
      })
  }

  // Nobody is ever stuck, however tired their horse is.
  claim if pace is :one and not before.field.is_over() { succeeds }

  // The rider goes just that far and pays just that price. Nobody else moves or changes horses.
  claim if succeeds { @strengths[rider.horse] == had - price }
  claim @field.riders.size == before.field.riders.size
  claim @field.stalls == before.field.stalls and @field.finish == before.field.finish
  claim every seat, was in before.field.riders {
    gain = if succeeds and seat == before.field.seat() { spaces } else { 0 }
    @field.riders[seat].space == was.space + gain and @field.riders[seat].horse == was.horse
  }

  // Of the other horses, only those that are waiting change, by one at the end of a round.
  claim every horse: Horse {
    rests =
      before.field.stalls.any(stall => stall.horse == horse) and @field.round > before.field.round
    if horse != rider.horse {
      @strengths[horse] == min(before.strengths[horse] + (if rests { 1 } else { 0 }), full_strength)
    }
  }

  // The winning ride doesn't begin another turn, or rest any horse.
  claim if @field.is_over() {
    (@field.round, @field.turns_done) == (before.field.round, before.field.turns_done)
      and @field.order == before.field.order
  }

  // Everyone rides once in a round, and then whoever is furthest behind goes first.
  claim if succeeds and not @field.is_over() {
    if before.field.turns_done + 1 < before.field.order.size {
      @field.round == before.field.round
        and @field.order == before.field.order
        and @field.turns_done == before.field.turns_done + 1
    } else {
      @field.round == before.field.round + 1
        and @field.turns_done == 0
        and is_permutation(@field.order, before.field.order)
        and every i in 1..@field.order.size {
          @field.riders[@field.order[i - 1]].space <= @field.riders[@field.order[i]].space
        }
    }
  }

  // Of two riders who are level when a round ends, the one who rode later goes first.
  claim if @field.round > before.field.round {
    every b in 0..@field.order.size {
      every a in 0..b {
        (first, second) = (@field.order[a], @field.order[b])
        if @field.riders[first].space == @field.riders[second].space {
          any late in 0..before.field.order.size {
            before.field.order[late] == first and before.field.order[..late].has(second)
          }
        }
      }
    }
  }

  // The turn is over: the next rider may swap, and the chance to judge has gone.
  claim if succeeds { not @field.has_swapped and @field.to_judge is none }

  // The story gains this ride and nothing else, so it tells a walk just as it does a gallop of one.
  claim if succeeds {
    tells(
      before.field,
      @field,
      deed => deed is :rode(told, to) and told == pace and to == rider.space + spaces,
    )
  }

  if @field.is_over() { fail Refusal.race_is_over }
  (horse, strength) = (@field.rider().horse, @strength())
  if not can_manage(pace, strength) { fail Refusal.too_tired }
  if @field.rider().space + pace.spaces > @field.finish { fail Refusal.past_the_finish }

  round = @field.round
  @strengths[horse] = strength - cost(pace, strength)
  advance(edit @field, pace)
  if @field.round > round { @strengths = after_rest(@field, @strengths) }
}

// All of a ride that the riders can see. It's given no strengths, so it can't show one.
fn advance(edit field: Field, pace: Pace) {
  to = field.rider().space + pace.spaces

  // allow(slow-guard): Field's `where` looks at 30 horses at most.
  field.riders[field.seat()].space = to
  field.record(:rode(pace, to))
  end_turn(edit field)
}

fn end_turn(edit field: Field) {
  field.has_swapped = false
  field.to_judge = none
  if field.is_over() { return }
  if field.turns_done + 1 < field.order.size {
    field.turns_done += 1
    return
  }

  // With a fixed order, the same riders would reach every post first, and the rest would never
  // win. Of riders who are level, the one who rode last now rides first.
  field.order = field.order.reversed().sorted_by(seat => field.riders[seat].space)
  field.turns_done = 0
  field.round += 1
}

fn after_rest(field: Field, strengths: Strengths) -> Strengths {
  List.filled_by(herd_size, horse => {
    rested(strengths[horse], if field.is_waiting(horse) { 1 } else { 0 })
  })
}

// Leaves the rider's horse with a boast, takes `horse`, and settles any stake on it.
pub fn Game.swap(edit self, horse: Horse, take boast: Boast, choice: Choice? = none) {
  spec before = old self

  // With no choice there's no stake, and a swap that's refused settles nothing.
  claim if fails { identical(self, before) }
  claim if choice is none {
    @strengths == before.strengths and @outcomes == before.outcomes
  }

  // Whatever the horse was really left with, the stake is paid by the table. No other horse
  // changes.
  claim if succeeds and choice is some(chosen) {
    @field.to_judge is some(tag) and every truth: Strength {
      (boasted, rest, found) =
        (tag.boast.strength, before.field.round - tag.round, before.strengths[horse])
      is_honest = truth - 1 <= boasted <= truth + 1 or (found == 18 and boasted + 1 + rest >= 18)
      takers = if chosen is :trust {
        if is_honest { 2 } else { 0 }
      } else {
        if is_honest { -2 } else { 4 }
      }

      boasters = if chosen is :trust {
        if is_honest { 2 } else { 4 }
      } else {
        if is_honest { 4 } else { -4 }
      }

      ridden = before.field.riders[tag.seat].horse
      if found == min(truth + rest, 18) {
        every other: Horse {
          change = if other == horse { takers } else if other == ridden { boasters } else { 0 }
          @strengths[other] == min(max(before.strengths[other] + change, 0), 18)
        }
      }
    }
  }

  // Nobody loses by trusting, and nobody loses by having told the truth.
  claim if choice is some(:trust) {
    every other: Horse { @strengths[other] >= before.strengths[other] }
  }

  claim if succeeds
      and @field.to_judge is some(tag)
      and before.strengths[horse] == min(tag.boast.strength + before.field.round - tag.round, 18) {
    every other: Horse {
      other == horse or @strengths[other] >= before.strengths[other]
    }
  }

  change_horses(edit @field, horse, boast, choice)
  if choice is some(chosen) { @settle(chosen) }
}

// For the rider who has just taken a horse with a staked boast.
fn Game.settle(edit self, choice: Choice) {
  tag = copy (@field.to_judge else panic("only a boast has a stake"))
  if tag.seat == @field.seat() { panic("nobody comes back to a post") }

  was_honest = stakes.is_honest(@field, tag, @strength())
  payout = stakes.payout(choice, was_honest)
  @pay(@field.seat(), payout.taker, was_honest)
  @pay(tag.seat, payout.boaster, was_honest)
}

fn Game.pay(edit self, seat: Seat, amount: Int, was_honest: Bool) {
  horse = @field.riders[seat].horse
  had = @strengths[horse]
  has = (had + amount).clamp(0, full_strength)
  @strengths[horse] = has
  @outcomes.push(Outcome { at: @field.log.size - 1, seat, horse, was_honest, change: has - had })
}

// All of a swap that the riders can see. This is given no strengths, so neither a refusal nor
// anything that it records can give one away.
fn change_horses(edit field: Field, horse: Horse, take boast: Boast, choice: Choice?) {
  spec before = old field
  spec rider = before.rider()

  // A swap needs a horse that's waiting at the rider's own space, and there's one to a turn. It
  // needs a choice just when that horse has a staked boast.
  claim succeeds
    == (not before.is_over()
      and not before.has_swapped
      and before.stalls.any(
        stall => stall.horse == horse
          and stall.space == rider.space
          and (choice is not none) == (before.is_staked and stall.tag is not none)
      ))
  claim if fails { identical(field, before) } else { field.has_swapped }

  // The rider gets that horse, and nobody else loses theirs. Nobody moves, and the turn goes on.
  claim (field.round, field.turns_done, field.finish, field.riders.size)
    == (before.round, before.turns_done, before.finish, before.riders.size)
  claim field.order == before.order and field.is_staked == before.is_staked
  claim every seat, was in before.riders {
    field.riders[seat].space == was.space
      and field.riders[seat].horse
        == (if succeeds and seat == before.seat() { horse } else { was.horse })
  }

  // The horse that's left takes its stall, with the boast just as it was made.
  spec tag = Tag { seat: before.seat(), round: before.round, boast: old boast }
  claim field.stalls.size == before.stalls.size
  claim every i, was in before.stalls {
    field.stalls[i]
      == (if succeeds and was.horse == horse {
        Stall { space: rider.space, horse: rider.horse, tag }
      } else {
        was
      })
  }

  // The story has the same boast and choice, and the boast to judge came with the new horse.
  spec swapped = Entry {
    round: before.round,
    seat: before.seat(),
    deed: :swapped(rider.space, rider.horse, old boast, horse),
  }

  claim if succeeds {
    match choice {
      none => field.log == before.log + [swapped]
      some(chosen) => field.to_judge is some(taken)
        and field.log
          == before.log + [swapped, Entry { ..swapped, deed: :chose(taken.seat, horse, chosen) }]
    }
  }

  claim every was in before.stalls {
    if succeeds and was.horse == horse { field.to_judge == was.tag }
  }

  // Field's `where` never has to stop a swap, so none ever gives a horse two riders.
  claim never panics

  if field.is_over() { fail Refusal.race_is_over }
  if field.has_swapped { fail Refusal.already_swapped }
  (space, left) = (field.rider().space, field.rider().horse)
  at = field.stalls.find_where(stall => stall.horse == horse and stall.space == space)
    else fail Refusal.horse_not_here
  has_stake = field.has_stake_on(field.stalls[at])
  if has_stake and choice is none { fail Refusal.choice_needed }
  if not has_stake and choice is not none { fail Refusal.no_stake }

  field.exchange(at, copy boast)
  field.record(:swapped(space, left, boast, horse))
  if choice is some(chosen) and field.to_judge is some(taken) {
    field.record(:chose(taken.seat, horse, chosen))
  }
}

// The rider says whether the boast on the horse that they've just taken was true. That's only their
// word, so this is given no strengths either.
pub fn judge(edit field: Field, verdict: Verdict) {
  claim succeeds == (old field.to_judge is not none)
  claim identical(field, Field { ..old field, to_judge: none, log: field.log })

  // The verdict goes in the story as it was given, against whoever made the boast.
  claim match old field.to_judge {
    some(judged) =>
      tells(old field, field, deed => deed == :judged(judged.seat, field.rider().horse, verdict))
    none => field.log == old field.log
  }

  tag = field.to_judge.take() else fail Refusal.nothing_to_judge
  field.record(:judged(tag.seat, field.rider().horse, verdict))
}
