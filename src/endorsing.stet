// Giving an endorsement, and taking it back. Repeating either changes nothing.
import calls { Seen }
import server/backend { User }
import ./access
import ./state { State }
import ./wording { Wording }

// Returns the ids of the suggestions that the user endorses. A visitor has none.
export query mine(user: User?, db: State) -> List<Text> by anyone {
  db.endorsements.choices_of(user else return [])
}

// `seen` is the wording that was on their screen, so nobody endorses words that they haven't seen.
export mutation endorse(user: User, edit db: State, id: Text, seen: Seen<Wording>) {
  saved = access.suggestion(db, user, id, :endorse)
  seen.check_unchanged(saved.wording)
  db.endorsements.give(user, id)
}

export mutation take_back(user: User, edit db: State, id: Text) {
  db.endorsements.take_back(user, id)
}
