// A suggestion as the board shows it. Nothing in a card depends on who is looking.
import ./state { State, Suggestion }
import ./wording { Wording }

pub data Card { key id: Text, wording: Wording, posted_at: Moment, supporters: Int }

pub fn Card.new(db: State, id: Str, saved: Suggestion) -> Card {
  Card {
    id,
    wording: saved.wording,
    posted_at: saved.posted_at,
    supporters: db.endorsements.total(id),
  }
}
