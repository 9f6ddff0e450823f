// Who may see and do what. Queries and mutations get their races from these functions, and don't
// test the user themselves.
import calls
import server/backend { User }
import server/private_rows
import ../share/field { Field, Turn }
import ../share/horses { Strength }
import ../share/stakes { Outcome }
import ./codes
import ./race { Race }
import ./state { Remark, State }

// The races that the user has entered, with their ids, oldest first.
pub fn races_of(db: State, user: User) -> List<(Text, Race)> {
  db.races.all_with_key(it => it.entrant, user.id).to_list()
}

// The ids of the races in which it's the user's turn.
pub fn races_waiting_for(db: State, user: User) -> List<Text> {
  db.races.all_with_key(it => it.waits_for, user.id).keys()
}

pub spec fn has_entered(db: State, user: User, id: Str) -> Bool {
  db.races.row(id) is some(saved)
    and saved.entrants.any(
      entrant => entrant is :person(who) | :stand_in(who, _) and who == user.id
    )
}

// A race that the user has entered. A stranger can't tell that it exists.
pub fn race(db: State, user: User, id: Str) -> Race {
  claim if succeeds { result.entrants.any(entrant => entrant.account() == user.id) }

  if db.races.get(id) is some(saved) and saved.seat_of(user.id) is not none { return saved }
  fail calls.not_found("You aren't in that race, or it has been called off.")
}

// What has been said in a race that the user has entered, oldest first.
pub fn remarks(db: State, user: User, id: Str) -> List<((Text, Text), Remark)> {
  _ = race(db, user, id)
  db.remarks.all().under(id).to_list()
}

// ## Before the start

// Whoever has the code may see who has entered, and the trail.
pub fn invitation(db: State, code: Str) -> (Text, Race) {
  db.races.find(it => it.code, codes.tidy(code))
    else fail calls.not_found("No race has that invitation. Ask its host for a new one.")
}

pub fn is_host(user: User, saved: Race) -> Bool { saved.host_id == user.id }

// A race that the user hosts, and that can still be changed.
pub fn race_to_arrange(db: State, user: User, id: Str) -> Race {
  saved = race(db, user, id)
  if not is_host(user, saved) { fail calls.forbidden("Only the host can do that.") }
  check_not_started(saved)
  saved
}

pub fn race_to_leave(db: State, user: User, id: Str) -> Race {
  saved = race(db, user, id)
  check_not_started(saved)
  if is_host(user, saved) {
    fail calls.forbidden("The host can't leave, but can call the race off.")
  }

  saved
}

pub fn check_has_room(saved: Race) {
  check_not_started(saved)
  if saved.is_full() { fail calls.invalid("That race already has six riders.") }
}

fn check_not_started(saved: Race) {
  if saved.has_started() { fail calls.invalid("That race has already set off.") }
}

// ## Playing

// A race in which it's the user's turn, and the one that they think it is.
pub fn race_to_play(db: State, user: User, id: Str, turn: Turn) -> Race {
  saved = race(db, user, id)
  field = field_in_play(saved)
  if saddle(saved, user) != field.seat() { fail calls.forbidden("It isn't your turn.") }
  if turn != field.turn() {
    fail calls.invalid("The race has moved on. Take another look.")
  }

  saved
}

// A race that the user is still riding in, and their seat.
pub fn saddle_to_give_up(db: State, user: User, id: Str) -> (Race, Int) {
  saved = race(db, user, id)
  _ = field_in_play(saved)
  seat = saddle(saved, user)
  (saved, seat)
}

pub fn finished_race(db: State, user: User, id: Str) -> Race {
  saved = race(db, user, id)
  if not saved.is_over() { fail calls.invalid("Finish this race first.") }
  saved
}

// A race's riders all hold the invitation to its rematch, until that's changed like any other. This
// is none if the user isn't in the rematch and it's too late to join.
pub fn rematch_of(db: State, user: User, ended: Race) -> (Text, Race)? {
  (id, next) = try db.races.find(it => it.code, try ended.rematch_code)
  is_too_late = next.seat_of(user.id) is none and (next.has_started() or next.is_full())
  if is_too_late { none } else { (id, next) }
}

fn field_in_play(saved: Race) -> Field {
  field = saved.field else fail calls.invalid("The race hasn't started yet.")
  if field.is_over() { fail calls.invalid("The race is over.") }
  field
}

fn saddle(saved: Race, user: User) -> Int {
  saved.entrants.find(:person(user.id)) else fail calls.forbidden("You've handed over the reins.")
}

// ## Strengths and outcomes

// The strength of the horse that the user is riding, if they are, and the outcomes of their stakes
// from while they held the reins.
pub fn own_secrets(db: State, user: User, id: Str) -> (Strength?, List<Outcome>) {
  claim if result.0 is not none { db.races.row(id)?.entrants.has(:person(user.id)) == true }

  saved = db.races.get(id) else return (none, [])
  field = saved.field else return (none, [])
  outcomes = outcomes_where(db, id, outcome => held_the_reins(saved, user, outcome))
  seat = saved.entrants.find(:person(user.id)) else return (none, outcomes)
  (strength_under(db, id, field, seat), outcomes)
}

pub fn held_the_reins(saved: Race, user: User, outcome: Outcome) -> Bool {
  // The proof in secrecy.stet calls this too, so only this claim would notice a mistake in it.
  claim result == match saved.entrants.get(outcome.seat) {
    some(:person(who)) => who == user.id
    some(:stand_in(who, since)) => who == user.id and outcome.at < since
    else => false
  }

  saved.entrants.get(outcome.seat)?.as_of(outcome.at) == :person(user.id)
}

// The strength of the horse whose turn it is, and that seat's outcomes, unless a person is riding.
pub fn computers_secrets(db: State, id: Str) -> (Strength, List<Outcome>)? {
  saved = try db.races.get(id)
  field = try saved.field
  if saved.entrants[field.seat()] is :person(_) { return none }
  strength = try strength_under(db, id, field, field.seat())
  (strength, outcomes_where(db, id, outcome => outcome.seat == field.seat()))
}

fn strength_under(db: State, id: Str, field: Field, seat: Int) -> Strength? {
  stored = try db.strengths.get(id)
  strengths = try stored.read(private_rows.read_as(id))
  strengths[field.riders[seat].horse]
}

fn outcomes_where(db: State, id: Str, is_theirs: fn(Outcome) -> Bool) -> List<Outcome> {
  stored = db.outcomes.get(id) else return []
  all = stored.read(private_rows.read_as(id)) else return []
  all.filter(is_theirs)
}
