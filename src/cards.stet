// A suggestion as the board shows it. Nothing in a card depends on who is looking.
import ../share/status { Status }
import ./state { State, Suggestion }
import ./wording { Wording }

pub data Card {
  key id: Text,
  wording: Wording,
  posted_at: Moment,
  status: Status,
  supporters: Int,
  reply_count: Int,
}

pub fn Card.new(db: State, id: Str, saved: Suggestion) -> Card {
  Card {
    id,
    wording: saved.wording,
    posted_at: saved.posted_at,
    status: saved.status,
    supporters: db.endorsements.total(id),
    reply_count: db.replies.count_under(id),
  }
}
