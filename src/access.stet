// Who may see and do what. Queries and mutations ask these functions, and don't test the user
// themselves.
import calls
import server/backend { User }
import ./roles { Role }
import ./state { State, Suggestion }

const max_posts_a_day = 5

// On the board, an admin is a planner like any other.
pub type Standing = visitor | resident | planner

pub fn standing(user: User?) -> Standing {
  if is_planner(user else return :visitor) { :planner } else { :resident }
}

fn is_planner(user: User) -> Bool { user.role >= Role.planner.rank() }

pub fn check_may_post(db: State, user: User, now: Moment) {
  if is_planner(user) { fail calls.forbidden("Only residents can post suggestions.") }

  recent = db.suggestions.all_by(it => it.author).under(user.id).after((user.id, now - 24h))
  if recent.count() >= max_posts_a_day {
    fail calls.forbidden("You've posted five suggestions in the last 24 hours. Try again tomorrow.")
  }
}

pub fn visible_suggestion(db: State, id: Str) -> Suggestion {
  db.suggestions.get(id) else fail calls.not_found("That suggestion isn't on the board.")
}

pub fn suggestion_to_endorse(db: State, user: User, id: Str) -> Suggestion {
  if is_planner(user) {
    fail calls.forbidden("Only residents can endorse suggestions.")
  }

  visible_suggestion(db, id)
}
