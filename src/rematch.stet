// Racing again with the same riders.
import server/backend { Tx, User }
import ./access
import ./entering
import ./hosting
import ./race_rules
import ./state { State }

// The first to ask is the host of a race with the same trail and hired riders, and the rest join
// it. Someone who can't join that one opens another. Returns its id.
export mutation ride_again(user: User, edit db: State, edit tx: Tx, id: Text) -> Text {
  // Only hosting too many races stops a finished race's rider from getting a rematch.
  claim if access.has_entered(old db, user, id)
      and (old db).races.row(id)?.is_over() == true
      and (old db).races.count_by(it => it.host_while_open, user.id) < 20 {
    succeeds
  }

  claim if succeeds { access.has_entered(db, user, result) }

  // The proof of `State.rules` rests on this.
  claim if succeeds {
    every changed: Text {
      if db.races.row(changed) is some(now) and (old db).races.row(changed) != now {
        race_rules.enter_themselves((old db).races.row(changed), now, user.id)
      }
    }
  }

  var ended = access.finished_race(db, user, id)
  if access.rematch_of(db, user, ended) is some((open_id, open)) {
    entering.enter(user, edit db, open_id, open)
    return open_id
  }

  next_id = hosting.open(user, edit db, edit tx, ended.plan)
  var next = access.race(db, user, next_id)
  next.entrants.extend(ended.entrants.filter(entrant => entrant is :hired(_)))

  // Only hired riders were added, which the proof of `State.rules` has to be shown.
  prove race_rules.enter_themselves(none, next, user.id)
  ended.rematch_code = next.code
  db.races.put(next_id, next)
  db.races.put(id, ended)
  next_id
}
