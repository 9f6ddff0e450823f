// Who may see and do what. Queries and mutations get their races from these functions, and don't
// test the user themselves.
import server/backend { User }
import ./race { Race }
import ./state { State }

// The races that the user has entered, with their ids.
pub fn races_of(db: State, user: User) -> List<(Text, Race)> {
  db.races.all_with_key(it => it.entrant, user.id).to_list()
}
