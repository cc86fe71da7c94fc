// Giving an endorsement, taking it back and moving it. Repeating any of those changes nothing.
// `choice` is the suggestion's id.
import calls { Seen }
import server/backend { User }
import ./access
import ./roles { Role }
import ./state { State }
import ./wording { Wording }

// Returns the ids of the suggestions that the user endorses. A visitor has none.
export query mine(user: User?, db: State) -> List<Text> by anyone {
  claim succeeds and every id: Text {
    result.has(id) == (user is some(caller) and db.endorsements.has(caller.id, id))
  }

  db.endorsements.choices_of(user else return [])
}

// `seen` is the wording that was on their screen, so nobody endorses words that they haven't seen.
export mutation endorse(user: User, edit db: State, choice: Text, seen: Seen<Wording>) {
  claim if succeeds { sets_only(old db, db, user, choice, is_endorsed: true) }
  claim never uses Log

  saved = access.suggestion(db, user, choice, :endorse)
  seen.check_unchanged(saved.wording)
  db.endorsements.give(user, choice)
}

export mutation take_back(user: User, edit db: State, choice: Text) {
  claim fails == (old db.wins.recent().has(choice) and old db.endorsements.has(user.id, choice))
  claim if succeeds { sets_only(old db, db, user, choice, is_endorsed: false) }
  claim never uses Log

  access.check_may_take_back(db, user, choice)
  db.endorsements.take_back(user, choice)
}

// A cover as a supporter saw it. Moving endorses all of its words, so unlike a planner's `Pick`,
// this has the details. It has the id too, since a planner may swap one cover for another that has
// the same words.
pub data Cover { id: Text, wording: Wording }

// Moves the user's endorsement from a duplicate to its cover, and returns whether there was one to
// move. `seen` is the cover that was on their screen.
export mutation move(user: User, edit db: State, choice: Text, seen: Seen<Cover?>) -> Bool {
  spec due = due_move(old db, user, choice)
  claim fails == (due is some(to) and (seen.value != to or is_barred(old db, user, choice, to.id)))
  claim if succeeds { result == (due is not none) }
  claim if succeeds and due is some(to) {
    moves_only(old db, db, user, from: choice, to: to.id)
  } else {
    identical(db, old db)
  }

  claim never uses Log

  (id, cover) = access.destination(db, user, choice) else return false
  seen.check_unchanged(Cover { id, wording: cover.wording })

  // Giving it again would break `State.rules` if the cover has been retired since.
  if not db.endorsements.is_choice_of(user, id) { db.endorsements.give(user, id) }
  db.endorsements.take_back(user, choice)
  true
}

// The user's endorsement of `choice` ends up as they asked, and every other is left as it was.
spec fn sets_only(
  before: State,
  after: State,
  user: User,
  choice: Text,
  is_endorsed: Bool,
) -> Bool {
  every pair: (Text, Text) {
    after.endorsements.has(pair.0, pair.1)
      == if pair == (user.id, choice) {
        is_endorsed
      } else {
        before.endorsements.has(pair.0, pair.1)
      }
  }
}

// The user endorses `choice`, and its cover is still there for them to read.
spec fn due_move(db: State, user: User, choice: Text) -> Cover? {
  if not db.endorsements.has(user.id, choice) { return none }
  id = try db.suggestions.row(choice)?.covered_by
  cover = try db.suggestions.row(id)
  is_hidden = cover.status is :retired(:removed)
    and user.role < Role.planner.rank()
    and user.id != cover.author_id
  if is_hidden { none } else { Cover { id, wording: cover.wording } }
}

// The move would take back a recent win, or give an endorsement that nobody could give by hand.
spec fn is_barred(db: State, user: User, from: Text, to: Text) -> Bool {
  may_give = user.role < Role.planner.rank() and db.suggestions.row(to)?.status == :open
  db.wins.recent().has(from) or not (may_give or db.endorsements.has(user.id, to))
}

// The user ends up endorsing `to` and not `from`, and every other endorsement is left as it was.
spec fn moves_only(before: State, after: State, user: User, from: Text, to: Text) -> Bool {
  every pair: (Text, Text) {
    after.endorsements.has(pair.0, pair.1)
      == (pair != (user.id, from)
        and (pair == (user.id, to) or before.endorsements.has(pair.0, pair.1)))
  }
}
