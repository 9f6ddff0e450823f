// Proofs that a horse's strength is shown to its rider, and a stake's outcome to its two riders,
// and neither to anyone else. Nothing calls these functions.
// Each sets the secrets and makes a real call, and `stet prove` checks its claim for every race
// that could be stored.
import server/backend { Tx, User }
import server/private_rows { Private }
import server/store
import ../share/field { Boast, Choice, Field, Turn, Verdict }
import ../share/horses { Horse, Pace, Strength }
import ../share/riders { Seat }
import ../share/stakes { Outcome }
import ./access
import ./game { Game, Strengths }
import ./moves { Move }
import ./race { Race }
import ./riding
import ./state { State }
import ./turn_clock
import ./watching { RaceView }

spec fn is_riding(db: State, user: User, id: Str, horse: Horse) -> Bool {
  db.races.row(id) is some(race) and race.field is some(field) and any seat, rider in field.riders {
    rider.horse == horse and race.entrants[seat] == :person(user.id)
  }
}

// The strength of a horse that you aren't riding makes no difference to what you're shown of any
// race.
pub fn others_are_hidden(
  edit db: State,
  user: User,
  asked_id: Text,
  id: Text,
  take strengths: Strengths,
  horse: Horse,
  other: Strength,
) -> ProofOnly<Bool> fails nothing {
  claim if not is_riding(old db, user, id, horse) { result }

  db.strengths.put(id, Private(id, strengths))
  before = answer_to(() => watching.race(user, db, asked_id))
  strengths[horse] = other
  db.strengths.put(id, Private(id, strengths))
  after = answer_to(() => watching.race(user, db, asked_id))
  proof_only(identical(before, after))
}

// Hiding everything would pass the proof above. This one shows that a rider gets their own horse's.
pub fn own_is_shown(edit db: State, user: User, id: Text, strengths: Strengths) -> Bool
    fails nothing {
  claim result

  race = db.races.get(id) else return true
  field = race.field else return true
  seat = race.entrants.find(:person(user.id)) else return true
  db.strengths.put(id, Private(id, strengths))
  shown = watching.race(user, db, id) catch _ { return false }
  shown.my_strength == strengths[field.riders[seat].horse]
}

// You're shown just the outcomes from while you held the reins, whether or not the race is over.
pub fn own_outcomes_are_shown(
  edit db: State,
  user: User,
  id: Text,
  outcomes: List<Outcome>,
) -> List<Outcome>? fails nothing {
  claim if result is some(shown)
      and (old db).races.row(id) is some(race)
      and race.field is not none {
    shown == outcomes.filter(told => access.held_the_reins(race, user, told))
  }

  db.outcomes.put(id, Private(id, outcomes))
  (watching.race(user, db, id) catch _ { return none }).my_outcomes
}

// Outcomes make no difference to anything else that you're shown, of any race.
pub fn other_outcomes_are_hidden(
  edit db: State,
  user: User,
  asked_id: Text,
  id: Text,
  outcomes: List<Outcome>,
) -> ProofOnly<Bool> fails nothing {
  claim result

  before = answer_to(() => shown_but_for_outcomes(db, user, asked_id, id))
  db.outcomes.put(id, Private(id, outcomes))
  after = answer_to(() => shown_but_for_outcomes(db, user, asked_id, id))
  proof_only(identical(before, after))
}

fn shown_but_for_outcomes(db: State, user: User, asked_id: Text, id: Text) -> RaceView {
  var shown = watching.race(user, db, asked_id)
  if asked_id == id { shown.my_outcomes = [] }
  shown
}

// ## What a stake gives away

// The strength and any new outcome that the rider in this seat has after a swap, if it's accepted.
fn known_after_swap(
  field: Field,
  strengths: Strengths,
  horse: Horse,
  boast: Boast,
  choice: Choice?,
  seat: Seat,
) -> (Strength, Outcome?)? {
  var current = Game { field, strengths }
  current.swap(horse, boast, choice) catch _ { return none }
  (
    current.strengths[current.field.riders[seat].horse],
    copy current.outcomes.first_where(it => it.seat == seat),
  )
}

// What a swap leaves a rider knowing depends on just one horse, which is the one that they then
// ride. For the boaster it also depends on whether their boast was honest, which they knew.
pub fn a_stake_tells_only_of_your_own(
  field: Field,
  strengths: Strengths,
  others: Strengths,
  horse: Horse,
  boast: Boast,
  choice: Choice?,
  seat: Seat,
) -> ProofOnly<Bool> fails nothing {
  spec own = if seat == field.seat() { some(horse) } else { field.riders.get(seat)?.horse }
  claim if own is some(ridden)
      and strengths[ridden] == others[ridden]
      and field.stalls.all(
        stall => if stall.horse == horse and stall.tag is some(tag) and tag.seat == seat {
          stakes.is_honest(field, tag, strengths[horse])
            == stakes.is_honest(field, tag, others[horse])
        }
      ) {
    result
  }

  first = known_after_swap(field, strengths, horse, boast, choice, seat)
  second = known_after_swap(field, others, horse, boast, choice, seat)
  proof_only(first == second)
}

// The page and the computer work out what the taker found from their own outcome, and get it right.
pub fn the_taker_knows_what_they_found(
  take current: Game,
  horse: Horse,
  boast: Boast,
  choice: Choice,
) -> Bool fails nothing {
  claim result

  had = current.strengths[horse]
  current.swap(horse, boast, choice) catch _ { return true }
  own = current.outcomes.filter(it => it.seat == current.field.seat())
  stakes.found(current.field, current.strength(), own) == had
}

// ## What a move gives away

// Two copies of the store that differ only in one race's strengths and outcomes.
pub data Worlds { db: State, tx: Tx, id: Text, first: Secrets, second: Secrets }

pub data Secrets { strengths: Strengths, outcomes: List<Outcome> }

// All that a call leaves behind, apart from those secrets: its answer, the other tables, and the
// transaction, which holds any jobs and log lines.
data Aftermath<E> { answer: Answer<(), E>, db: State, tx: Tx }

fn Worlds.aftermath<E>(
  self,
  secrets: Secrets,
  call: fn(edit State, edit Tx) fails E,
) -> Aftermath<E> {
  var db = copy @db, tx = copy @tx
  db.strengths.put(@id, Private(@id, secrets.strengths))
  db.outcomes.put(@id, Private(@id, secrets.outcomes))
  answer = answer_to(() => call(edit db, edit tx))
  db.strengths = store.Table()
  db.outcomes = store.Table()
  Aftermath { answer, db, tx }
}

// The call is answered in the same way in both, and leaves the same behind.
fn Worlds.look_alike_after<E>(self, call: fn(edit State, edit Tx) fails E) -> ProofOnly<Bool> {
  (first, second) = (@aftermath(@first, call), @aftermath(@second, call))
  proof_only(identical(first, second))
}

// The same, for a call that a tired horse may not manage.
fn Worlds.look_alike_if_accepted<E>(
  self,
  call: fn(edit State, edit Tx) fails E,
) -> ProofOnly<Bool> {
  (first, second) = (@aftermath(@first, call), @aftermath(@second, call))
  proof_only(
    first.answer is :refused(_) or second.answer is :refused(_) or identical(first, second)
  )
}

// Whether a swap is accepted, why not, and what it saves in the open don't depend on any secret.
pub fn a_swap_tells_nothing(
  worlds: Worlds,
  user: User,
  id: Text,
  turn: Turn,
  horse: Horse,
  boast: Boast,
  choice: Choice?,
) -> ProofOnly<Bool> fails nothing {
  claim result

  worlds.look_alike_after(
    (db, tx) => riding.swap(user, edit db, edit tx, id, turn, horse, boast, choice)
  )
}

// So a verdict is only the rider's word, and is never checked against the truth.
pub fn a_verdict_tells_nothing(
  worlds: Worlds,
  user: User,
  id: Text,
  turn: Turn,
  verdict: Verdict,
) -> ProofOnly<Bool> fails nothing {
  claim result

  worlds.look_alike_after((db, tx) => riding.judge(user, edit db, edit tx, id, turn, verdict))
}

// Nobody can tell a walk from a gallop of one space.
pub fn one_space_tells_nothing(worlds: Worlds, user: User, id: Text, turn: Turn) -> ProofOnly<Bool>
    fails nothing {
  claim result

  worlds.look_alike_after((db, tx) => riding.ride(user, edit db, edit tx, id, turn, :one))
}

// A gallop shows that the horse could pay for it, and no more than that.
pub fn a_gallop_tells_no_more(
  worlds: Worlds,
  user: User,
  id: Text,
  turn: Turn,
  pace: Pace,
) -> ProofOnly<Bool> fails nothing {
  claim result

  worlds.look_alike_if_accepted((db, tx) => riding.ride(user, edit db, edit tx, id, turn, pace))
}

// Nobody learns of another's horse by asking for a gallop, and seeing how that's refused.
pub fn a_refused_gallop_tells_only_of_your_own(
  worlds: Worlds,
  user: User,
  id: Text,
  turn: Turn,
  pace: Pace,
) -> ProofOnly<Bool> fails nothing {
  claim if id != worlds.id { result }
  claim if id == worlds.id and not is_riding(worlds.db, user, id, turn.horse) { result }
  claim if id == worlds.id
      and worlds.first.strengths[turn.horse] == worlds.second.strengths[turn.horse] {
    result
  }

  first =
    worlds.aftermath(worlds.first, (db, tx) => riding.ride(user, edit db, edit tx, id, turn, pace))
  second =
    worlds.aftermath(worlds.second, (db, tx) => riding.ride(user, edit db, edit tx, id, turn, pace))
  proof_only(identical(first.answer, second.answer))
}

// The space that a person goes when their time is up gives nothing away either.
pub fn running_out_of_time_tells_nothing(worlds: Worlds) -> ProofOnly<Bool> fails nothing {
  claim if worlds.db.races.row(worlds.id) is some(race)
      and race.field is some(field)
      and race.entrants[field.seat()] is :person(_) {
    result
  }

  worlds.look_alike_after((db, tx) => turn_clock.play_due_move(edit db, edit tx, worlds.id))
}

// ## Hired riders and stand-ins

// turn_clock.stet claims that these are all the secrets that they choose their move by.
pub fn a_computer_rider_is_given_their_own(edit db: State, id: Text, secrets: Secrets) -> Bool
    fails nothing {
  claim result

  race = db.races.get(id) else return true
  field = race.field else return true
  seat = field.order[field.turns_done]
  db.strengths.put(id, Private(id, secrets.strengths))
  db.outcomes.put(id, Private(id, secrets.outcomes))
  own = (
    secrets.strengths[field.riders[seat].horse],
    secrets.outcomes.filter(it => it.seat == seat),
  )
  access.computers_secrets(db, id) == match race.entrants[seat] {
    :hired(_) | :stand_in(_, _) => some(own)
    :person(_) => none
  }
}

// Whichever move they choose, saving it adds nothing about any strength.
pub fn saving_a_move_tells_nothing(
  worlds: Worlds,
  id: Text,
  race: Race,
  move: Move,
  now: Moment,
) -> ProofOnly<Bool> fails nothing {
  claim result

  worlds.look_alike_if_accepted((db, _) => moves.make(edit db, id, race, move, now))
}

type Answer<T, E> = replied(T) | refused(E)

fn answer_to<T, E>(call: fn() -> T fails E) -> Answer<T, E> {
  :replied(call() catch failure { return :refused(failure) })
}
