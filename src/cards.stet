// A suggestion as the board shows it. Nothing in a card depends on who is looking.
import ../share/status { Status }
import ./state { State, Suggestion }
import ./wording { Wording }

pub data Card {
  key id: Text,
  wording: Wording,
  posted_at: Moment,
  status: Status,
  supporters: Int,
  reply_count: Int,
  is_recent_win: Bool,
}

pub fn Card.new(db: State, id: Str, saved: Suggestion) -> Card {
  claim result.id == id and result.wording == saved.wording
  claim result.posted_at == saved.posted_at and result.status == saved.status
  claim result.reply_count == db.replies.count_in(:under(id))
  claim result.supporters == min(db.endorsements.pairs().count(pair => pair.1 == id), 1 << 50)
  claim result.is_recent_win == db.wins.recent().has(id)
  claim if db.suggestions.row(id) is some(row) and identical(row, saved) { result.is_true_of(db) }

  Card {
    id,
    wording: saved.wording,
    posted_at: saved.posted_at,
    status: saved.status,
    supporters: db.endorsements.total(id),
    reply_count: db.replies.count_under(id),
    is_recent_win: db.wins.is_recent(id),
  }
}

// The card shows what's saved under its own id.
pub spec fn Card.is_true_of(self, db: State) -> Bool {
  opaque

  saved = db.suggestions.row(@id) else return false
  @wording == saved.wording
    and @posted_at == saved.posted_at
    and @status == saved.status
    and @reply_count == db.replies.count_in(:under(@id))
    and @supporters == min(db.endorsements.pairs().count(pair => pair.1 == @id), 1 << 50)
}
