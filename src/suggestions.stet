// Posting a suggestion, and reading one.
import server/backend { Tx, User }
import ./access
import ./cards { Card }
import ./state { State, Suggestion }
import ./wording { Wording }

// Returns the new suggestion's id.
export mutation post(user: User, edit db: State, edit tx: Tx, wording: Wording) -> Text {
  access.check_may_post(db, user, tx.now)
  id = tx.new_id()
  db.suggestions.insert(id, Suggestion { wording, author_id: user.id, posted_at: tx.now })
  id
}

pub data Detail { card: Card }

export query detail(_user: User?, db: State, id: Text) -> Detail by anyone {
  Detail { card: Card(db, id, access.visible_suggestion(db, id)) }
}
