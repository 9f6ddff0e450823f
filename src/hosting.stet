// What a host does before a race starts.
import server/backend { Tx, User }
import ./race { Plan, Race }
import ./state { State }

// Returns the new race's id.
export mutation open(user: User, edit db: State, edit tx: Tx, plan: Plan) -> Text {
  id = tx.new_id()
  db.races.insert(id, Race { host_id: user.id, plan, entrants: [:person(user.id)], opened: tx.now })
  id
}
