// What a rider does in their turn. None of these returns a strength. The page asks for that
// afterward, so it can't learn one from a swap that wasn't saved.
import server/backend { Tx, User }
import ../share/field { Boast, Turn, Verdict }
import ../share/horses { Horse, Pace }
import ./access
import ./moves
import ./state { State }

export mutation ride(user: User, edit db: State, edit tx: Tx, id: Text, turn: Turn, pace: Pace) {
  moves.make(edit db, id, access.race_to_play(db, user, id, turn), :ride(pace), tx.now)
}

export mutation swap(
  user: User,
  edit db: State,
  edit tx: Tx,
  id: Text,
  turn: Turn,
  horse: Horse,
  boast: Boast,
) {
  moves.make(edit db, id, access.race_to_play(db, user, id, turn), :swap(horse, boast), tx.now)
}

export mutation judge(
  user: User,
  edit db: State,
  edit tx: Tx,
  id: Text,
  turn: Turn,
  verdict: Verdict,
) {
  moves.make(edit db, id, access.race_to_play(db, user, id, turn), :judge(verdict), tx.now)
}

// A stand-in rides the rest of the race, so that nobody has to wait for someone who has gone.
export mutation hand_over(user: User, edit db: State, edit tx: Tx, id: Text) {
  var (race, seat) = access.saddle_to_give_up(db, user, id)
  race.entrants[seat] = :stand_in(user.id, race.field?.log.size else 0)
  if race.field?.seat() == seat { race.start_clock(tx.now) }
  db.races.put(id, race)
}
