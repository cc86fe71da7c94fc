// Posting a suggestion, and reading one.
import calls
import server/backend { Tx, User }
import ./access
import ./state { State, Suggestion }
import ./wording { Wording }

// Returns the new suggestion's id.
export mutation post(user: User, edit db: State, edit tx: Tx, wording: Wording) -> Text {
  access.check_may_post(db, user, tx.now)
  id = tx.new_id()
  db.suggestions.insert(id, Suggestion { wording, author_id: user.id, posted_at: tx.now })
  id
}

pub data Detail { id: Text, wording: Wording, posted_at: Moment }

export query detail(_user: User?, db: State, id: Text) -> Detail by anyone {
  saved = db.suggestions.get(id) else fail calls.not_found("That suggestion isn't on the board.")
  Detail { id, wording: saved.wording, posted_at: saved.posted_at }
}
