// How someone and their rivals have done, in the races that they've finished together.
import fields
import server/backend { User }
import ../share/authors { Author }
import ../share/reputation
import ../share/riders { Entrant }
import ./access
import ./account
import ./state { State }

pub data Standing {
  key id: Text,
  name: Text,
  races: Int = 0,
  wins: Int = 0,
  boasts: Int = 0,
  honest: Int = 0,  // boasts that the horse's next rider called honest
  foul: Int = 0,
}

pub Standing is fields.Fields

// Most wins first.
export query list(user: User, db: State) -> List<Standing> {
  var by_rider = Map<Text, Standing>()
  for (_, race) in access.races_of(db, user) {
    field = race.field else continue
    winner = field.winner() else continue
    for seat, entrant in race.entrants {
      id = id_of(entrant)
      edit standing =
        by_rider.get_or_insert(id, Standing { id, name: account.rider_name(db, entrant) })
      standing.races += 1

      // A stand-in's deeds aren't theirs, but what they did before handing over still is.
      themselves: Entrant = if entrant.account() is some(who) { :person(who) } else { entrant }
      if seat == winner and entrant == themselves { standing.wins += 1 }
      own = reputation.of(field.log, race.entrants, Author { seat, entrant: themselves })
      standing.boasts += own.boasts
      standing.honest += own.honest
      standing.foul += own.foul
    }
  }

  by_rider.values().sorted_by(standing => (-standing.wins, standing.races))
}

fn id_of(entrant: Entrant) -> Text {
  match entrant {
    :person(id) | :stand_in(id, _) => id
    :hired(hand) => "hired-{hand.name}"
  }
}
