// The moves that nobody sends: a hired rider's, a stand-in's, and that of a person whose time is
// up.
import server/backend { Tx }
import server/jobs
import ../share/field { Field }
import ../share/riders { Entrant }
import ../share/stakes
import ./access
import ./computer { OwnHorse }
import ./lots { Lots }
import ./moves { Move }
import ./state { database, State }

const stand_in_candor = 7

pub fn add_job(edit router: backend.Router) {
  router.background(
    () => jobs.when_due(database, db => db.races.times(it => it.due), play_due_move)
  )
}

// Runs when a race's `due` has come.
pub fn play_due_move(edit db: State, edit tx: Tx, id: Str) {
  // A computer rider chooses by the open race, and by what they know of their own horse.
  claim before computer.choose(seen, entrants, known, _, _) {
    (old db).races.row(id) is some(saved)
      and saved.field == seen
      and saved.entrants == entrants
      and access.computers_secrets(old db, id) is some((own, outcomes))
      and known.strength == own
      and known.found == stakes.found(seen, own, outcomes)
  }

  // The move that's made is the one that they chose, or else one space.
  claim before moves.make(_, race_id, _, made, _) {
    race_id == id
      and (last computer.choose returned made
        or (computer.choose never called and made is :ride(:one)))
  }

  var race = db.races.get(id) else panic("a race that's due is there")
  var field = race.field else panic("a race that's due has started")
  is_due = race.due is some(due) and due <= tx.now and not field.is_over()
  if not is_due { panic("this only runs when a move is due") }

  move: Move = match race.entrants[field.seat()] {
    :hired(hand) => computers_move(db, id, field, race.entrants, hand.candor, Lots.fresh(edit tx))
    :stand_in(_, _) =>
      computers_move(db, id, field, race.entrants, stand_in_candor, Lots.fresh(edit tx))
    :person(_) => {
      field.record(:ran_out_of_time)
      :ride(:one)  // Any horse can do that, so it gives nothing away about theirs.
    }
  }

  race.field = field
  moves.make(edit db, id, race, move, tx.now) catch _ { panic("the server chose an illegal move") }
}

fn computers_move(
  db: State,
  id: Str,
  field: Field,
  entrants: [Entrant],
  candor: Int,
  take lots: Lots,
) -> Move {
  (strength, outcomes) = access.computers_secrets(db, id) else panic("it's a computer rider's turn")
  own = OwnHorse { strength, found: stakes.found(field, strength, outcomes) }
  computer.choose(field, entrants, own, candor, edit lots)
}
