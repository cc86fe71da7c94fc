// Giving an endorsement, and taking it back. Repeating either changes nothing.
//
// `choice` is the suggestion's id. It mustn't be called `id`, since routes.stet has those logged.
import calls { Seen }
import server/backend { User }
import ./access
import ./state { State }
import ./wording { Wording }

// Returns the ids of the suggestions that the user endorses. A visitor has none.
export query mine(user: User?, db: State) -> List<Text> by anyone {
  db.endorsements.choices_of(user else return [])
}

// `seen` is the wording that was on their screen, so nobody endorses words that they haven't seen.
export mutation endorse(user: User, edit db: State, choice: Text, seen: Seen<Wording>) {
  saved = access.suggestion(db, user, choice, :endorse)
  seen.check_unchanged(saved.wording)
  db.endorsements.give(user, choice)
}

export mutation take_back(user: User, edit db: State, choice: Text) {
  db.endorsements.take_back(user, choice)
}
