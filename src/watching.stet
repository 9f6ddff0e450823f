// A race, as one of its riders sees it.
import server/backend { Now, User }
import server/private_rows
import ../share/field { Field }
import ../share/horses { Strength }
import ../share/plan { Plan }
import ../share/riders { Entrant }
import ../share/stakes { Outcome }
import ./access
import ./account
import ./state { State }

pub data NamedRider { entrant: Entrant, name: Text, is_host: Bool }

pub data RaceView {
  id: Text,
  code: Text,
  plan: Plan,
  riders: List<NamedRider>,  // by seat
  my_seat: Int,
  is_host: Bool,
  field: Field?,
  my_strength: Strength?,
  my_outcomes: List<Outcome>,  // oldest first
  due: Moment?,
  rematch_host: Text?,
}

export query race(user: User, db: State, id: Text) -> RaceView {
  claim succeeds == access.has_entered(db, user, id)

  saved = access.race(db, user, id)
  (my_strength, my_outcomes) = access.own_secrets(db, user, id)
  RaceView {
    id,
    code: saved.code,
    plan: saved.plan,
    riders: saved.entrants.map(entrant => NamedRider {
      entrant,
      name: account.rider_name(db, entrant),
      is_host: entrant.account() == saved.host_id,
    }),
    my_seat: saved.seat_of(user.id) else panic("access.race only gives a race to its riders"),
    is_host: access.is_host(user, saved),
    field: saved.field,
    due: saved.due,
    rematch_host: access.rematch_of(db, user, saved)
      .map(((_, next)) => account.name_of(db, next.host_id)),
    my_strength,
    my_outcomes,
  }
}

// For a countdown, on a device whose own clock may be wrong.
export query time(_: User, now: Now) -> Moment {
  claim never uses private_rows.read_as

  now
}
