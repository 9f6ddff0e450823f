// What a rider does in their turn. None of these returns a strength. The page asks for that
// afterward, so it can't learn one from a swap that wasn't saved.
import server/backend { Tx, User }
import server/private_rows
import ../share/field { Boast, Choice, Deed, Field, Turn, Verdict }
import ../share/horses { Horse, Pace }
import ./access
import ./moves
import ./state { State }

// The race's field, if it's the user's turn there and the one that their screen showed.
spec fn field_to_play(db: State, user: User, id: Str, turn: Turn) -> Field? {
  race = try db.races.row(id)
  field = try race.field
  is_theirs = race.entrants.find(:person(user.id)) == field.seat()
  if is_theirs
      and not field.is_over()
      and (turn.round, turn.horse) == (field.round, field.rider().horse) {
    field
  } else {
    none
  }
}

spec fn last_deed(db: State, id: Str) -> Deed? { db.races.row(id)?.field?.log.last()?.deed }

spec fn last_deed_but_one(db: State, id: Str) -> Deed? {
  field = try db.races.row(id)?.field
  field.log.get(field.log.size - 2)?.deed
}

// A server that refused every move would keep all of `State.rules`. So these three claim when a
// move is accepted, and that the one that's saved is the one that was asked for.
export mutation ride(user: User, edit db: State, edit tx: Tx, id: Text, turn: Turn, pace: Pace) {
  spec playing = field_to_play(old db, user, id, turn)
  claim succeeds
    == (playing is some(field)
      and field.rider().space + pace.spaces <= field.finish
      and (pace is :one
        or (access.own_secrets(old db, user, id).0 is some(strength)
          and strength >= (if pace is :two { 3 } else { 6 }))))
  claim if succeeds { last_deed(db, id) is some(:rode(saved, _)) and saved == pace }

  moves.make(edit db, id, access.race_to_play(db, user, id, turn), :ride(pace), tx.now)
}

export mutation swap(
  user: User,
  edit db: State,
  edit tx: Tx,
  id: Text,
  turn: Turn,
  horse: Horse,
  boast: Boast,
  choice: Choice? = none,
) {
  claim succeeds
    == (field_to_play(old db, user, id, turn) is some(field)
      and not field.has_swapped
      and field.stalls.any(
        stall => stall.horse == horse
          and stall.space == field.rider().space
          and (choice is not none) == (field.is_staked and stall.tag is not none)
      ))
  claim if succeeds {
    swapped = if choice is none { last_deed(db, id) } else { last_deed_but_one(db, id) }
    swapped is some(:swapped(_, _, said, took)) and said == boast and took == horse
  }

  claim if succeeds and choice is some(sent) {
    last_deed(db, id) is some(:chose(_, _, saved)) and saved == sent
  }

  moves.make(
    edit db,
    id,
    access.race_to_play(db, user, id, turn),
    :swap(horse, boast, choice),
    tx.now,
  )
}

export mutation judge(
  user: User,
  edit db: State,
  edit tx: Tx,
  id: Text,
  turn: Turn,
  verdict: Verdict,
) {
  claim succeeds == (field_to_play(old db, user, id, turn)?.to_judge is not none)
  claim if succeeds {
    last_deed(db, id) is some(:judged(_, _, given)) and given == verdict
  }

  moves.make(edit db, id, access.race_to_play(db, user, id, turn), :judge(verdict), tx.now)
}

// A stand-in rides the rest of the race, so that nobody has to wait for someone who has gone.
export mutation hand_over(user: User, edit db: State, edit tx: Tx, id: Text) {
  claim never uses private_rows.read_as

  var (race, seat) = access.saddle_to_give_up(db, user, id)
  race.entrants[seat] = :stand_in(user.id, race.field?.log.size else 0)
  if race.field?.seat() == seat { race.start_clock(tx.now) }
  db.races.put(id, race)
}
