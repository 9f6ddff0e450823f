// Joining a race by its invitation, and leaving before it starts.
import json { Json }
import server/backend { User }
import ../share/plan { Plan }
import ./access
import ./account
import ./race { Race }
import ./race_rules
import ./state { State }

// Whether the person who holds an invitation can still get in.
pub type Admission = welcome | entered(race_id: Text) | full | started

pub data Invitation { plan: Plan, host: Text, riders: List<Text>, admission: Admission }

// A page that was loaded before this field was renamed still reads it.
pub Invitation is Json { admission as "standing" }

export query invitation(user: User, db: State, code: Text) -> Invitation {
  (id, race) = access.invitation(db, code)
  Invitation {
    plan: race.plan,
    host: account.name_of(db, race.host_id),
    riders: race.entrants.map(entrant => account.rider_name(db, entrant)),
    admission: if race.seat_of(user.id) is not none {
      :entered(id)
    } else if race.has_started() {
      :started
    } else if race.is_full() {
      :full
    } else {
      :welcome
    },
  }
}

// Returns the race's id. Joining twice is the same as joining once.
export mutation join(user: User, edit db: State, code: Text) -> Text {
  (id, race) = access.invitation(db, code)
  enter(user, edit db, id, race)
  id
}

// For a race that access.stet has found the user to be invited to.
pub fn enter(user: User, edit db: State, id: Str, take race: Race) {
  if race.seat_of(user.id) is not none { return }
  access.check_has_room(race)
  spec before = race
  race.entrants.push(:person(user.id))

  // Only the user was added, which the proof of `State.rules` has to be shown.
  prove race_rules.enter_themselves(before, race, user.id)
  db.races.put(id, race)
}

export mutation leave(user: User, edit db: State, id: Text) {
  var race = access.race_to_leave(db, user, id)
  race.entrants.retain(entrant => entrant != :person(user.id))
  db.races.put(id, race)
}
