// What a host does before a race starts.
import calls { Edit }
import server/backend { Tx, User }
import server/private_rows { Private }
import ../share/plan { Plan }
import ../share/riders { Entrant, Hand, fewest_riders }
import ./access
import ./codes
import ./dealing
import ./lots { Lots }
import ./race { Race }
import ./state { Start, State }

const most_open_races = 20
const most_starts_in_a_day = 100

// Returns the new race's id.
export mutation open(user: User, edit db: State, edit tx: Tx, plan: Plan) -> Text {
  if db.races.count_by(it => it.host_while_open, user.id) >= most_open_races {
    fail calls.invalid("You're hosting 20 races already. Finish one, or call one off.")
  }

  id = tx.new_id()
  code = codes.unused(db, Lots.fresh(edit tx))
  db.races.insert(id, Race {
    host_id: user.id,
    code,
    plan,
    opened: tx.now,
    entrants: [:person(user.id)],
  })

  id
}

export query plan(user: User, db: State, id: Text) -> Plan {
  access.race_to_arrange(db, user, id).plan
}

export mutation change_plan(user: User, edit db: State, id: Text, change: Edit<Plan>) -> Plan {
  var saved = access.race_to_arrange(db, user, id)
  saved.plan = change.over(saved.plan)
  db.races.put(id, saved)
  saved.plan
}

export mutation hire(user: User, edit db: State, id: Text, hand: Hand) {
  var saved = access.race_to_arrange(db, user, id)
  if saved.entrants.has(:hired(hand)) { return }
  access.check_has_room(saved)
  saved.entrants.push(:hired(hand))
  db.races.put(id, saved)
}

export mutation remove(user: User, edit db: State, edit tx: Tx, id: Text, entrant: Entrant) {
  // Whatever they were doing at the time, they're out, and the invitation that they had is dead.
  claim if succeeds {
    (old db).races.row(id) is some(was)
      and db.races.row(id) is some(now)
      and not now.entrants.has(entrant)
      and (entrant is not :person(_) or now.code != was.code)
  }

  var saved = access.race_to_arrange(db, user, id)
  if entrant.account() == saved.host_id { fail calls.invalid("The host has to ride.") }
  saved.entrants.retain(other => other != entrant)

  // Otherwise they could come straight back, even if they've only just left.
  if entrant is :person(_) { saved.code = codes.unused(db, Lots.fresh(edit tx)) }
  db.races.put(id, saved)
}

export mutation call_off(user: User, edit db: State, id: Text) {
  _ = access.race_to_arrange(db, user, id)
  db.races.remove(id)
  for key in db.remarks.all().under(id).keys() { db.remarks.remove(key) }
}

// Draws the seats, and deals the horses.
export mutation start(user: User, edit db: State, edit tx: Tx, id: Text) {
  // Refusing every start would keep to the limit too, so this says when one is accepted.
  claim succeeds
    == (access.has_entered(old db, user, id)
      and (old db).races.row(id) is some(race)
      and race.host_id == user.id
      and race.field is none
      and race.entrants.size >= 2
      and ((old db).starts.row(user.id) else []).count(it => it.at + 24h > (old tx).now) < 100)

  var saved = access.race_to_arrange(db, user, id)
  if saved.entrants.size < fewest_riders {
    fail calls.invalid("A race needs two riders. Invite a friend, or hire someone.")
  }

  count_start(edit db, saved.host_id, id, tx.now)

  var lots = Lots.fresh(edit tx)
  lots.shuffle(edit saved.entrants)
  dealt = dealing.deal(saved.plan.trail, saved.plan.boasts, saved.entrants.size, edit lots)
  saved.field = dealt.field
  saved.start_clock(tx.now)
  db.races.put(id, saved)
  db.strengths.put(id, Private(id, dealt.strengths))
}

// Finished races are kept for good, so without a limit one host could fill the store.
fn count_start(edit db: State, host_id: Str, race_id: Str, now: Moment) {
  var recent = (db.starts.get(host_id) else []).filter(it => it.at + 24h > now)
  if recent.size >= most_starts_in_a_day {
    fail calls.invalid("You've started 100 races in the last 24 hours. Try again later.")
  }

  recent.push(Start { race_id, at: now })
  db.starts.put(host_id, recent)
}
