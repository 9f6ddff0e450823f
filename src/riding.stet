// What a rider does in their turn. None of these returns a strength. The page asks for that
// afterward, so it can't learn one from a swap that wasn't saved.
import server/backend { User }
import ../share/field { Boast, Turn, Verdict }
import ../share/horses { Horse, Pace }
import ./access
import ./moves
import ./state { State }

export mutation ride(user: User, edit db: State, id: Text, turn: Turn, pace: Pace) {
  moves.make(edit db, id, access.race_to_play(db, user, id, turn), :ride(pace))
}

export mutation swap(user: User, edit db: State, id: Text, turn: Turn, horse: Horse, boast: Boast) {
  moves.make(edit db, id, access.race_to_play(db, user, id, turn), :swap(horse, boast))
}

export mutation judge(user: User, edit db: State, id: Text, turn: Turn, verdict: Verdict) {
  moves.make(edit db, id, access.race_to_play(db, user, id, turn), :judge(verdict))
}
