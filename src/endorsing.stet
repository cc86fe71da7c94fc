// Giving an endorsement, taking it back and moving it. Repeating any of those changes nothing.
// `choice` is the suggestion's id.
import calls { Seen }
import server/backend { User }
import ./access
import ./state { State }
import ./wording { Wording }

// Returns the ids of the suggestions that the user endorses. A visitor has none.
export query mine(user: User?, db: State) -> List<Text> by anyone {
  claim succeeds and every id: Text {
    result.has(id) == (user is some(caller) and db.endorsements.has(caller.id, id))
  }

  db.endorsements.choices_of(user else return [])
}

// `seen` is the wording that was on their screen, so nobody endorses words that they haven't seen.
export mutation endorse(user: User, edit db: State, choice: Text, seen: Seen<Wording>) {
  claim if succeeds { sets_only(old db, db, user, choice, is_endorsed: true) }
  claim never uses Log

  saved = access.suggestion(db, user, choice, :endorse)
  seen.check_unchanged(saved.wording)
  db.endorsements.give(user, choice)
}

export mutation take_back(user: User, edit db: State, choice: Text) {
  claim fails == (old db.wins.recent().has(choice) and old db.endorsements.has(user.id, choice))
  claim if succeeds { sets_only(old db, db, user, choice, is_endorsed: false) }
  claim never uses Log

  access.check_may_take_back(db, user, choice)
  db.endorsements.take_back(user, choice)
}

// It has the id too, since a planner may swap one cover for another that has the same words.
pub data Cover { id: Text, wording: Wording }

// Moves the user's endorsement from a duplicate to its cover, and returns whether there was one to
// move. `seen` is the cover that was on their screen.
export mutation move(user: User, edit db: State, choice: Text, seen: Seen<Cover?>) -> Bool {
  claim never uses Log

  (id, cover) = access.destination(db, user, choice) else return false
  seen.check_unchanged(Cover { id, wording: cover.wording })

  // Giving it again would break `State.rules` if the cover has been retired since.
  if not db.endorsements.is_choice_of(user, id) { db.endorsements.give(user, id) }
  db.endorsements.take_back(user, choice)
  true
}

// The user's endorsement of `choice` ends up as they asked, and every other is left as it was.
spec fn sets_only(
  before: State,
  after: State,
  user: User,
  choice: Text,
  is_endorsed: Bool,
) -> Bool {
  every pair: (Text, Text) {
    after.endorsements.has(pair.0, pair.1)
      == if pair == (user.id, choice) {
        is_endorsed
      } else {
        before.endorsements.has(pair.0, pair.1)
      }
  }
}
