// Saves a move for whoever's turn it is. Callers have to check first that the move is theirs to
// make.
import calls
import server/private_rows { Private }
import ../share/field { Boast, Choice, Field, Verdict }
import ../share/horses { Horse, Pace }
import ../share/stakes { Outcome }
import ./game { Game }
import ./race { Race }
import ./race_rules
import ./state { State }

pub type Move = ride(Pace) | swap(horse: Horse, boast: Boast, choice: Choice?) | judge(Verdict)

// This reads every horse's strength and every stake's outcome, so it returns nothing.
pub fn make(edit db: State, id: Str, take race: Race, take move: Move, now: Moment) {
  // The proof of `State.rules` rests on this. The story may have been told of a timeout first.
  claim if succeeds
      and (old db).races.row(id)?.field is some(was)
      and (old race).field is some(given)
      and given == Field { ..was, log: given.log } {
    state.strength_rows_fit(old db, db, id) and state.outcome_rows_fit(old db, db, id)
  }

  field = race.field else panic("only a race that has started has turns")
  stored = db.strengths.get(id) else panic("a race gets its strengths when it starts")
  strengths = stored.read(private_rows.read_as(id)) else panic("a race owns its strengths")
  outcomes: List<Outcome> = match db.outcomes.get(id) {
    some(row) => copy (row.read(private_rows.read_as(id)) else panic("a race owns its outcomes"))
    none => []
  }

  // A swap or a verdict doesn't buy a person any more time.
  keeps_clock = move is not :ride(_) and race.entrants[field.seat()] is :person(_)

  var current = Game { field, strengths, outcomes }
  apply(edit current, move) catch refusal { fail calls.invalid(refusal.message) }
  race.field = current.field
  if not keeps_clock { race.start_clock(now) }
  if race.is_over() { race.ended = now }
  db.races.put(id, race)
  db.strengths.put(id, Private(id, current.strengths))
  if current.outcomes.size > outcomes.size { db.outcomes.put(id, Private(id, current.outcomes)) }
}

pub fn apply(edit current: Game, take move: Move) {
  // The proof of `State.rules` rests on these.
  claim race_rules.takes_turns(old current.field, current.field)
  claim race_rules.keeps_story(old current.field, current.field)
  claim race_rules.strengths_add_up(
    old current.field,
    current.field,
    old current.strengths,
    current.strengths,
  )
  claim race_rules.outcomes_add_up(
    old current.field,
    current.field,
    old current.strengths,
    old current.outcomes,
    current.outcomes,
  )

  match take move {
    :ride(pace) => current.ride(pace)
    :swap(horse, boast, choice) => current.swap(horse, boast, choice)
    :judge(verdict) => game.judge(edit current.field, verdict)
  }
}
