// The list of someone's races.
import server/backend { User }
import ./access
import ./state { State }

pub data RaceSummary { key id: Text, title: Text, length: Int, opened: Moment }

// Gives the newest first.
export query races(user: User, db: State) -> List<RaceSummary> {
  access.races_of(db, user).reversed().map(((id, race)) => RaceSummary {
    id,
    title: race.plan.title,
    length: race.plan.trail.length,
    opened: race.opened,
  })
}
