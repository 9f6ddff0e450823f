// What a race's riders say to each other.
import server/backend { Tx, User }
import ./access
import ./account
import ./state { Remark, State }

pub type Words = state.Words

pub data Line { key id: Text, name: Text, words: Text, is_mine: Bool }

const remarks_kept = 100

// Oldest first.
export query lines(user: User, db: State, id: Text) -> List<Line> {
  claim succeeds == access.has_entered(db, user, id)

  access.remarks(db, user, id).map((((_, remark_id), remark)) => Line {
    id: remark_id,
    name: account.name_of(db, remark.author_id),
    words: remark.words,
    is_mine: remark.author_id == user.id,
  })
}

export mutation say(user: User, edit db: State, edit tx: Tx, id: Text, words: Words) {
  earlier = access.remarks(db, user, id)
  if earlier.size >= remarks_kept { db.remarks.remove(earlier[0].0) }
  db.remarks.insert((id, tx.new_id()), Remark { author_id: user.id, words })
}
