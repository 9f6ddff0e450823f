// What may happen to a race in one change, whichever code makes it. `State.rules` holds every
// change to these. They're written apart from game.stet, so that one slip can't be in both.
// The sections here are those of state.stet.
import ../share/field { Choice, Deed, Field, Tag }
import ../share/horses { Strength, full_strength, herd_size }
import ../share/stakes { Outcome }
import ../share/trail { Trail }
import ./game { Strengths }
import ./race { Race }

pub fn keeps_result(was: Race, now: Race?) -> Bool { not was.is_over() or now?.field == was.field }

// ## What only the host may do

// The other rules trust the host, so nobody else becomes it. Before the start, all that anyone else
// can do is to come and go.
pub fn keeps_host(was: Race, now: Race, user_id: Str) -> Bool {
  if now.host_id != was.host_id { return false }
  if user_id == was.host_id { return true }
  now.code == was.code
    and (was.has_started()
      or now.entrants.filter(entrant => entrant != :person(user_id))
        == was.entrants.filter(entrant => entrant != :person(user_id)))
}

// ## Who is in a race

// Riders see the whole race, so nobody is made one by someone else. Nor does anyone get a second
// saddle, which would be a second horse to know about.
pub fn enter_themselves(was: Race?, now: Race, user_id: Str) -> Bool {
  if was?.has_started() == true { return true }  // `keeps_saddles` takes over from here.
  earlier = was?.entrants else []
  now.entrants.all(entrant => match entrant {
    :person(id) => now.entrants.count(other => other == entrant)
      <= max(earlier.count(other => other == entrant), if id == user_id { 1 } else { 0 })
    :stand_in(_, _) => earlier.has(entrant)
    :hired(_) => true
  })
}

// Seats are fixed at the start, or someone could look at a horse by taking another rider's place.
pub fn keeps_saddles(was: Race, now: Race?, user_id: Str) -> Bool {
  if not was.has_started() { return true }
  next = now else return false
  next.entrants.size == was.entrants.size and every seat, entrant in was.entrants {
    next.entrants[seat] == entrant
      or (entrant == :person(user_id) and next.entrants[seat] is :stand_in(id, _) and id == user_id)
  }
}

// ## The start, and what it fixes

// The finish is the trail's, each post has as many horses as the host gave it, and none waits
// anywhere else.
pub fn is_on_trail(field: Field, trail: Trail) -> Bool {
  field.finish == trail.length
    and field.stalls.all(stall => trail.posts.any(post => post.space == stall.space))
    and trail.posts.all(
      post => field.stalls.count(stall => stall.space == post.space) == post.horses
    )
}

// Nobody has a head start, every seat has a turn, and nothing has been said of any horse.
pub fn is_at_the_start(field: Field) -> Bool {
  field.riders.all(rider => rider.space == 0)
    and (every seat in 0..field.riders.size { field.order[seat] == seat })
    and (field.round, field.turns_done, field.has_swapped) == (1, 0, false)
    and field.stalls.all(stall => stall.tag is none)
    and field.to_judge is none
    and field.log.is_empty()
}

pub fn keeps_course(was: Field, now: Field) -> Bool {
  now.finish == was.finish
    and now.stalls.size == was.stalls.size
    and every at, stall in was.stalls { now.stalls[at].space == stall.space }
}

// ## Swaps, strengths and stakes

// A rider changes horses only in their own turn, at a post, and then not again until they've moved.
pub fn swaps_are_final(was: Field, now: Field) -> Bool {
  now.riders.size == was.riders.size and every seat, rider in was.riders {
    next = now.riders[seat]
    may_swap = seat == was.seat() and not was.has_swapped
    is_on_offer = was.stalls.any(stall => stall.horse == next.horse and stall.space == rider.space)
    (next.horse == rider.horse or (may_swap and is_on_offer and now.has_swapped))
      and (seat != was.seat() or not was.has_swapped or now.has_swapped or next.space > rider.space)
  }
}

// These are the ranges that the players are told, and all that they know of a horse at first.
pub fn is_fairly_dealt(field: Field, dealt: Strengths) -> Bool {
  field.riders.all(rider => 10 <= dealt[rider.horse] <= 16)
    and field.stalls.all(stall => dealt[stall.horse] <= 8)
}

// Each horse pays for the ground that it has covered, and gains by waiting out a round. Nothing
// else changes one, apart from a stake.
pub fn strengths_add_up(was: Field, now: Field, had: Strengths, has: Strengths) -> Bool {
  match outcomes_owed(was, now, had) {
    some([]) => every horse in 0..herd_size {
      has[horse] == strength_owed(was, now, horse, had[horse])
    }
    some([takers, boasters]) => every horse in 0..herd_size {
      change = if horse == takers.horse {
        takers.change
      } else if horse == boasters.horse {
        boasters.change
      } else {
        0
      }

      has[horse] == strength_owed(was, now, horse, had[horse] + change)
    }
    else => false
  }
}

fn strength_owed(was: Field, now: Field, horse: Int, had: Int) -> i128? {
  if was.stalls.any(stall => stall.horse == horse) {
    return min(had + i128(now.round) - i128(was.round), full_strength)
  }

  seat = was.riders.find_where(rider => rider.horse == horse) else return had
  match (try now.riders.get(seat)).space - was.riders[seat].space {
    0 => had
    1 => max(had - 1, 0)
    2 => had - 3
    3 => had - 6
    else => none
  }
}

// Outcomes are only ever added, and just when a stake is settled.
pub fn outcomes_add_up(
  was: Field,
  now: Field,
  had: Strengths,
  told: [Outcome],
  tells: [Outcome],
) -> Bool {
  outcomes_owed(was, now, had) is some(owed) and tells == told + owed
}

// The boast that's taken in this change, if there's a stake on it.
fn staked_boast(was: Field, now: Field) -> Tag? {
  if not was.is_staked { return none }
  next = try now.riders.get(was.seat())
  (try was.stalls.first_where(stall => stall.horse == next.horse)).tag
}

// The taker's and the boaster's, if this change takes a staked boast. It's none if that comes with
// no choice.
fn outcomes_owed(was: Field, now: Field, had: Strengths) -> List<Outcome>? {
  tag = staked_boast(was, now) else return some([])
  :chose(_, _, choice) = (try now.log.last()).deed else return none
  (taken, ridden) = ((try now.riders.get(was.seat())).horse, (try was.riders.get(tag.seat)).horse)

  promised = i128(tag.boast.strength) + i128(was.round) - i128(tag.round)
  was_honest = had[taken] <= promised + 1 and (promised - 1 <= had[taken] or had[taken] == 18)
  (takers, boasters) = stake(choice, was_honest)
  at = now.log.size - 1
  some([
    Outcome {
      at,
      seat: was.seat(),
      horse: taken,
      was_honest,
      change: within_limits(takers, had[taken]),
    },
    Outcome {
      at,
      seat: tag.seat,
      horse: ridden,
      was_honest,
      change: within_limits(boasters, had[ridden]),
    },
  ])
}

// The taker's and the boaster's.
fn stake(choice: Choice, was_honest: Bool) -> (Int, Int) {
  match choice {
    :trust => if was_honest { (2, 2) } else { (0, 4) }
    :call => if was_honest { (-2, 4) } else { (4, -4) }
  }
}

fn within_limits(change: Int, had: Strength) -> Int { min(max(change, -had), 18 - had) }

// ## Turns

// The field changes only at the hands of the rider whose turn it is, or once their time is up.
pub fn is_played_in_turn(was: Race, now: Race?, user_id: Str, time: Moment) -> Bool {
  field = was.field else return true
  now?.field == field
    or was.entrants[field.seat()] == :person(user_id)
    or (was.due is some(due) and due <= time)
}

// A person gets the race's whole time limit as their turn begins, and nothing cuts that short or
// adds to it. A hired rider or a stand-in never holds the race up for more than a moment.
pub fn keeps_time(was: Race?, now: Race, time: Moment) -> Bool {
  field = now.field else return now.due == was?.due
  if field.is_over() {
    return now.due is none or (was?.field == field and now.due == was?.due)
  }

  rider = now.entrants[field.seat()]
  is_same_turn = was is some(race)
    and race.field is some(earlier)
    and (earlier.round, earlier.turns_done) == (field.round, field.turns_done)
    and race.entrants[earlier.seat()] == rider

  if rider is :person(_) {
    now.due == (if is_same_turn { was?.due } else { some(time + now.plan.clock.limit) })
  } else {
    (is_same_turn and now.due == was?.due) or (now.due is some(due) and time <= due <= time + 2s)
  }
}

// Only the rider whose turn it is goes anywhere, and the turn passes just when they do. Without
// this, they could use their own turn to play or skip someone else's.
pub fn takes_turns(was: Field, now: Field) -> Bool {
  if now.riders.size != was.riders.size { return false }
  others_stay = every seat, rider in was.riders { seat == was.seat() or now.riders[seat] == rider }
  gain = now.riders[was.seat()].space - was.rider().space
  others_stay
    and 0 <= gain <= 3
    and if gain == 0 or now.is_over() {
      (now.round, now.turns_done) == (was.round, was.turns_done) and now.order == was.order
    } else if was.turns_done < was.order.size - 1 {
      (now.round, now.turns_done) == (was.round, was.turns_done + 1) and now.order == was.order
    } else {
      (now.round, now.turns_done) == (was.round + 1, 0)
        and was.order.all(seat => now.order.has(seat))
    }
}

// All that anyone else can do in a person's turn is to take them one space, on the same horse.
// They can't give a verdict for them.
pub fn only_walks_the_absent(was: Race, now: Field, user_id: Str) -> Bool {
  field = was.field else return true
  if now == field or was.entrants[field.seat()] is not :person(id) or id == user_id { return true }
  now.riders.get(field.seat()) is some(next)
    and next.horse == field.rider().horse
    and next.space == field.rider().space + 1
    and every at in field.log.size..now.log.size { now.log[at].deed is not :judged(_, _, _) }
}

// Otherwise the next rider could judge a boast whose horse they never took, or be denied their
// swap. Since a swap has to set `has_swapped`, this also keeps it out of a ride's change.
pub fn begins_afresh(was: Field, now: Field) -> Bool {
  now.riders.get(was.seat())?.space == was.rider().space
    or (not now.has_swapped and now.to_judge is none)
}

// ## Boasts and the story

// A boast stays on a horse until the horse is taken, and then goes with it to be judged. The only
// new one is on the horse that the rider leaves, in their own name.
pub fn keeps_boasts(was: Field, now: Field) -> Bool {
  next = now.riders.get(was.seat()) else return false
  if next.horse == was.rider().horse {
    return now.stalls == was.stalls and (now.to_judge == was.to_judge or now.to_judge is none)
  }

  now.stalls.size == was.stalls.size and every at, stall in was.stalls {
    left = now.stalls[at]
    if stall.horse == next.horse {
      now.to_judge == stall.tag
        and left.horse == was.rider().horse
        and left.tag is some(tag)
        and (tag.seat, tag.round) == (was.seat(), was.round)
    } else {
      left == stall
    }
  }
}

// The story is only added to, by the rider whose turn it is, and has each of their moves once.
pub fn keeps_story(was: Field, now: Field) -> Bool {
  next = now.riders.get(was.seat()) else return false
  if now.log.size < was.log.size or now.log[..was.log.size] != was.log { return false }
  added = now.log[was.log.size..]
  (rides, swaps) = (
    if next.space == was.rider().space { 0 } else { 1 },
    if next.horse == was.rider().horse { 0 } else { 1 },
  )
  choices = if staked_boast(was, now) is none { 0 } else { 1 }
  added.all(
    entry => (entry.round, entry.seat) == (was.round, was.seat()) and is_true(entry.deed, was, now)
  )
    and added.count(entry => entry.deed is :rode(_, _)) == rides
    and added.count(entry => entry.deed is :swapped(_, _, _, _)) == swaps
    and added.count(entry => entry.deed is :judged(_, _, _)) <= 1
    and added.count(entry => entry.deed is :chose(_, _, _)) == choices
}

fn is_true(deed: Deed, was: Field, now: Field) -> Bool {
  (rider, next) = (was.rider(), now.riders[was.seat()])
  match deed {
    :rode(pace, to) => to == next.space and to == rider.space + pace.spaces
    :swapped(space, left, boast, took) => (space, left, took)
        == (rider.space, rider.horse, next.horse)
      and now.stalls.any(stall => stall.horse == left and stall.tag?.boast == boast)
    :judged(boaster, horse, _) =>
      was.to_judge?.seat == boaster and horse == rider.horse and now.to_judge is none
    :ran_out_of_time => next.space == rider.space + 1
    :chose(boaster, horse, _) => staked_boast(was, now)?.seat == boaster and horse == next.horse
  }
}

// The story never passes the server's move off as a person's own, or says that they were late when
// they weren't.
pub fn tells_of_timeouts(was: Race, now: Field, user_id: Str, time: Moment) -> Bool {
  field = was.field else return true
  is_told = any at in field.log.size..now.log.size { now.log[at].deed is :ran_out_of_time }
  if was.entrants[field.seat()] is not :person(id) { return not is_told }
  if is_told { was.due is some(due) and due <= time } else { now == field or id == user_id }
}
