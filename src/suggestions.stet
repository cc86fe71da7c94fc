// Posting a suggestion, revising it, and reading it.
import calls { Edit, Seen }
import server/backend { After, Now, Tx, User }
import ../share/clean
import ../share/status { Status }
import ./access
import ./account
import ./cards { Card }
import ./districts
import ./state { State, Suggestion }
import ./wording { District, Title, Wording }

// Lets the form say so before anything has been typed.
export query why_not_post(user: User, now: Now, db: State) -> Text? {
  access.posting_refusal(db, user, now)
}

// Returns the new suggestion's id.
export mutation post(user: User, edit db: State, edit tx: Tx, typed: Wording) -> Text {
  if access.posting_refusal(db, user, tx.now) is some(reason) { fail calls.forbidden(reason) }
  (id, wording) = (tx.new_id(), wording_to_save(db, typed))
  db.suggestions.insert(id, Suggestion { wording, author_id: user.id, posted_at: tx.now })
  id
}

// Cleans the title and the district, and gives the district the board's spelling. `replacing` is
// the suggestion that's being reworded, whose own spelling doesn't count, so its author can correct
// it.
pub fn wording_to_save(db: State, typed: Wording, replacing: Str? = none) -> Wording {
  title = clean.for_saving(typed.title)
  district = districts.respelled(db, clean.for_saving(typed.district), ignoring: replacing)
  Wording {
    ..typed,
    title: Title.of(title) else panic("it's no longer, and a control shows nothing"),
    district: District.of(district) else panic("it's no longer than some District"),
  }
}

// The limit on revisions needs a port, which a transaction can't use. So `reword` and `delete`
// return `After`, and `save` is the transaction.
export mutation reword(user: User, id: Text, change: Edit<Wording>) -> After<Rewording, Wording> {
  access.spend_revision(user)
  After(Rewording { id, change })
}

data Rewording { id: Text, change: Edit<Wording> }

Rewording is backend.Change {
  fn save(self, user: User, edit db: State, edit _tx: Tx) -> Wording {
    saved = access.suggestion(db, user, @id, :revise)
    wording = wording_to_save(db, @change.over(saved.wording), replacing: @id)
    db.suggestions.put(@id, Suggestion { ..saved, wording })
    wording
  }
}

export mutation delete(user: User, id: Text, seen: Seen<Wording>) -> After<Deletion, ()> {
  access.spend_revision(user)
  After(Deletion { id, seen })
}

data Deletion { id: Text, seen: Seen<Wording> }

Deletion is backend.Change {
  fn save(self, user: User, edit db: State, edit _tx: Tx) {
    saved = access.suggestion(db, user, @id, :revise)
    @seen.check_unchanged(saved.wording)
    db.suggestions.remove(@id)
  }
}

pub data Detail {
  card: Card,
  cover: Card?,
  author: Text?,
  replies: List<SignedReply>,
  allowed: List<access.Action>,
}

pub data SignedReply { planner: Text, message: Text, sent_at: Moment, new_status: Status? }

export query detail(user: User?, db: State, id: Text) -> Detail by anyone {
  saved = access.visible_suggestion(db, user, id)
  Detail {
    card: Card(db, id, saved),
    cover: access.visible_cover(db, user, saved)
      .map(((cover_id, cover)) => Card(db, cover_id, cover)),
    author: access.byline(db, user, saved),
    replies: replies_to(db, id),
    allowed: access.allowed_actions(db, user, id, saved),
  }
}

fn replies_to(db: State, id: Str) -> List<SignedReply> {
  db.replies.all().under(id).values().map(reply => SignedReply {
    planner: account.name_of(db, reply.planner_id),
    message: reply.message,
    sent_at: reply.sent_at,
    new_status: reply.new_status,
  })
}
