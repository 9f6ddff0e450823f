// Proofs that a horse's strength is shown to its rider, and to nobody else. Nothing calls these
// functions. Each sets the strengths and makes a real call, and `stet prove` checks its claim for
// every race that could be stored.
import server/backend { Tx, User }
import server/private_rows { Private }
import ../share/field { Boast, Turn }
import ../share/horses { Horse, Strength }
import ./game { Strengths }
import ./riding
import ./state { State }
import ./watching

spec fn is_riding(db: State, user: User, id: Str, horse: Horse) -> Bool {
  db.races.row(id) is some(race) and race.field is some(field) and any seat, rider in field.riders {
    rider.horse == horse and race.entrants[seat] == :person(user.id)
  }
}

// The strength of a horse that you aren't riding makes no difference to what you're shown of any
// race.
pub fn others_are_hidden(
  edit db: State,
  user: User,
  asked_id: Text,
  id: Text,
  take strengths: Strengths,
  horse: Horse,
  other: Strength,
) -> ProofOnly<Bool> fails nothing {
  claim if not is_riding(old db, user, id, horse) { result }

  db.strengths.put(id, Private(id, strengths))
  before = outcome(() => watching.race(user, db, asked_id))
  strengths[horse] = other
  db.strengths.put(id, Private(id, strengths))
  after = outcome(() => watching.race(user, db, asked_id))
  proof_only(identical(before, after))
}

// Hiding everything would pass the proof above. This one shows that a rider gets their own horse's.
pub fn own_is_shown(edit db: State, user: User, id: Text, strengths: Strengths) -> Bool
    fails nothing {
  claim result

  race = db.races.get(id) else return true
  field = race.field else return true
  seat = race.entrants.find(:person(user.id)) else return true
  db.strengths.put(id, Private(id, strengths))
  shown = watching.race(user, db, id) catch _ { return false }
  shown.my_strength == strengths[field.riders[seat].horse]
}

// Whether a swap is accepted, and why not, doesn't depend on any horse's strength.
pub fn asking_for_a_swap_tells_nothing(
  edit db: State,
  user: User,
  edit tx: Tx,
  id: Text,
  turn: Turn,
  horse: Horse,
  boast: Boast,
  strengths: Strengths,
  others: Strengths,
) -> ProofOnly<Bool> fails nothing {
  claim result

  (db_before, tx_before) = (copy db, copy tx)
  db.strengths.put(id, Private(id, strengths))
  first = outcome(() => riding.swap(user, edit db, edit tx, id, turn, horse, boast))
  (db, tx) = (db_before, tx_before)
  db.strengths.put(id, Private(id, others))
  second = outcome(() => riding.swap(user, edit db, edit tx, id, turn, horse, boast))
  proof_only(identical(first, second))
}

type Outcome<T, E> = replied(T) | refused(E)

fn outcome<T, E>(call: fn() -> T fails E) -> Outcome<T, E> {
  :replied(call() catch failure { return :refused(failure) })
}
