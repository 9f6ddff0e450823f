// The list of someone's races, and which of them are waiting for that person.
import server/backend { User }
import ./access
import ./account
import ./race { Race }
import ./state { State }

pub type Status = my_turn | waiting_for(name: Text) | gathering | i_won | won_by(name: Text)

pub data RaceSummary {
  key id: Text,
  title: Text,
  length: Int,
  riders: List<Text>,
  spaces: List<Int>,  // how far each rider has come, once they've started
  opened: Moment,
  status: Status,
}

// The current races are newest first, except that those that are waiting for the user lead. Of the
// finished ones, the last to end is first.
pub data MyRaces { current: List<RaceSummary>, finished: List<RaceSummary> }

const finished_shown = 12

export query races(user: User, db: State) -> MyRaces {
  var all = access.races_of(db, user)
  all.sort_by(((_, race)) => race.ended else race.opened)
  var mine = MyRaces { current: [], finished: [] }
  for (id, race) in reverse all {
    if not race.is_over() {
      mine.current.push(summary(db, user, id, race))
    } else if mine.finished.size < finished_shown {
      mine.finished.push(summary(db, user, id, race))
    }
  }

  mine.current.sort_by(it => it.status is not :my_turn)
  mine
}

pub data Turns { is_signed_in: Bool, race_ids: List<Text> }

// For the tab's title, on every screen. Visitors use some of those, and mustn't be refused there.
export query turns(user: User?, db: State) -> Turns by anyone {
  rider = user else return Turns { is_signed_in: false, race_ids: [] }
  Turns { is_signed_in: true, race_ids: access.races_waiting_for(db, rider) }
}

fn summary(db: State, user: User, id: Str, race: Race) -> RaceSummary {
  RaceSummary {
    id,
    title: race.plan.title,
    length: race.plan.trail.length,
    riders: race.entrants.map(entrant => account.rider_name(db, entrant)),
    spaces: race.field.map(field => field.riders.map(rider => Int(rider.space))) else [],
    opened: race.opened,
    status: status(db, user, race),
  }
}

fn status(db: State, user: User, race: Race) -> Status {
  field = race.field else return :gathering
  entrant = race.entrants[field.winner() else field.seat()]
  name = entrant.in_saddle(account.rider_name(db, entrant))
  match (field.is_over(), entrant == :person(user.id)) {
    (false, true) => :my_turn
    (false, false) => :waiting_for(name)
    (true, true) => :i_won
    (true, false) => :won_by(name)
  }
}
