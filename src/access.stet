// Who may see and do what. Queries and mutations ask these functions, and don't test the user
// themselves.
import calls
import server/backend { User }
import ./roles { Role }
import ./state { State, Suggestion }

const max_posts_a_day = 5

// On the board, an admin is a planner like any other.
pub type Standing = visitor | resident | planner

pub fn standing(user: User?) -> Standing {
  if is_planner(user else return :visitor) { :planner } else { :resident }
}

fn is_planner(user: User) -> Bool { user.role >= Role.planner.rank() }

pub fn check_may_post(db: State, user: User, now: Moment) {
  if is_planner(user) { fail calls.forbidden("Only residents can post suggestions.") }

  recent = db.suggestions.all_by(it => it.author).under(user.id).after((user.id, now - 24h))
  if recent.count() >= max_posts_a_day {
    fail calls.forbidden("You've posted five suggestions in the last 24 hours. Try again tomorrow.")
  }
}

pub fn may_read(user: User?, saved: Suggestion) -> Bool {
  saved.status != :retired(:removed) or standing(user) is :planner or user?.id == saved.author_id
}

// An author usually endorses their own suggestion, so naming them in public would name a supporter.
pub fn byline(db: State, user: User?, saved: Suggestion) -> Text? {
  if user?.id == saved.author_id { return "you" }
  if standing(user) is :planner { db.names.get(saved.author_id) } else { none }
}

// A removed suggestion gets the same answer as one that never existed.
pub fn visible_suggestion(db: State, user: User?, id: Str) -> Suggestion {
  if db.suggestions.get(id) is some(saved) and may_read(user, saved) { return saved }
  fail calls.not_found("That suggestion isn't on the board.")
}

pub type Action = endorse | reply | retire | reopen

// Returns the suggestion if `user` may do `action` to it. Otherwise the page shows why they may
// not.
pub fn suggestion(db: State, user: User, id: Str, action: Action) -> Suggestion {
  saved = visible_suggestion(db, user, id)
  if refusal(action, is_planner(user), saved.status is :open) is some(reason) {
    fail calls.forbidden(reason)
  }

  saved
}

// The page offers just these, so it never has a button that the server would refuse.
pub fn allowed_actions(user: User?, saved: Suggestion) -> List<Action> {
  by_planner = is_planner(user else return [])
  Action.all.filter(action => refusal(action, by_planner, saved.status is :open) is none)
}

// The first row that matches wins.
table refusal(action: Action, by_planner: Bool, is_open: Bool) -> Str? {
  :endorse | true  | _     => "Only residents can endorse suggestions."
  :endorse | false | false => "This suggestion has been retired, so it can't be endorsed."
  :endorse | false | true  => none
  _        | false | _     => "Only planners can do that."
  :retire  | true  | false => "This suggestion has already been retired."
  :reopen  | true  | true  => "This suggestion is already open."
  _        | true  | _     => none
}
