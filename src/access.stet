// Who may see and do what. Queries and mutations ask these functions, and don't test the user
// themselves. The server's library tests two things for them: that a `Staff` caller is at least a
// planner, and whose account that caller may change. `State.rules` then checks each change again.
import calls
import server/backend { Staff, User }
import server/rate
import ../share/status { Status }
import ./roles { Role }
import ./state { State, Suggestion }

const max_posts_a_day = 5

// Each revision makes a planner look again, so without a limit an author could never be moderated.
const revisions = rate.Rate { name: "revisions", n: 1, per: 2m, burst: 20 }

// On the board, an admin is a planner like any other.
pub type Standing = visitor | resident | planner

pub fn standing(user: User?) -> Standing {
  if is_planner(user else return :visitor) { :planner } else { :resident }
}

fn is_planner(user: User) -> Bool { user.role >= Role.planner.rank() }

// ## Suggestions

// Returns why `user` may not post a suggestion now, or none if they may.
pub fn posting_refusal(db: State, user: User, now: Moment) -> Text? {
  if is_planner(user) { return "Only residents can post suggestions." }

  // A post has a later time than now if the clock has been set back since.
  own = db.suggestions.all_by(it => it.author).under(user.id)
  recent = own.after((user.id, now - 24h)).before((user.id, now + 24h))
  if recent.count() < max_posts_a_day { return none }
  "You've posted five suggestions in the last 24 hours. Try again tomorrow."
}

pub fn spend_revision(user: User) {
  if not rate.spend(revisions, user.id, 1) {
    fail calls.forbidden("You've made a lot of changes. Try again in two minutes.")
  }
}

pub fn may_read(user: User?, saved: Suggestion) -> Bool {
  saved.status != :retired(:removed) or standing(user) is :planner or user?.id == saved.author_id
}

// An author usually endorses their own suggestion, so naming them in public would name a supporter.
pub fn byline(db: State, user: User?, saved: Suggestion) -> Text? {
  if user?.id == saved.author_id { return "you" }
  if standing(user) is :planner { db.names.get(saved.author_id) } else { none }
}

// A removed suggestion gets the same answer as one that never existed.
pub fn visible_suggestion(db: State, user: User?, id: Str) -> Suggestion {
  if db.suggestions.get(id) is some(saved) and may_read(user, saved) { return saved }
  fail calls.not_found("That suggestion isn't on the board.")
}

// Returns the suggestion that covers a duplicate, with its id. As above, one that was removed gets
// the same answer as one that was deleted.
pub fn visible_cover(db: State, user: User?, duplicate: Suggestion) -> (Text, Suggestion)? {
  id = try duplicate.covered_by
  cover = try db.suggestions.get(id)
  if may_read(user, cover) { (id, cover) } else { none }
}

// Otherwise everyone would take back a win, and it would cost them nothing.
pub fn check_may_take_back(db: State, user: User, id: Str) {
  if db.wins.is_recent(id) and db.endorsements.is_choice_of(user, id) {
    fail calls.forbidden("This is a recent win, so its endorsements can't be taken back.")
  }
}

// Returns the cover that `user` may move their endorsement of this suggestion to, or none if they
// have nothing to move or nowhere to move it. A move is refused wherever either half of it would
// be.
pub fn destination(db: State, user: User, id: Str) -> (Text, Suggestion)? {
  if not db.endorsements.is_choice_of(user, id) { return none }
  (cover_id, cover) = try visible_cover(db, user, try db.suggestions.get(id))
  check_may_take_back(db, user, id)
  if not db.endorsements.is_choice_of(user, cover_id) {
    _ = suggestion(db, user, cover_id, :endorse)
  }

  (cover_id, cover)
}

// To revise a suggestion is to reword it or delete it.
pub type Action = endorse | revise | reply | retire | follow_up | reopen

// Returns the suggestion if `user` may do `action` to it. Otherwise the page shows why they can't.
pub fn suggestion(db: State, user: User, id: Str, action: Action) -> Suggestion {
  saved = visible_suggestion(db, user, id)
  if refusal(db, user, id, saved, action) is some(reason) { fail calls.forbidden(reason) }
  saved
}

// The page offers just these, so it has no button that the server would refuse.
pub fn allowed_actions(db: State, user: User?, id: Str, saved: Suggestion) -> List<Action> {
  signed_in = user else return []
  Action.all.filter(action => refusal(db, signed_in, id, saved, action) is none)
}

fn refusal(db: State, user: User, id: Str, saved: Suggestion, action: Action) -> Text? {
  // State.rules would hold even if everything were refused, so these say exactly who is let
  // through.
  claim if action is :endorse {
    (result is none) == (user.role < Role.planner.rank() and saved.status is :open)
  }

  claim if action is :retire {
    (result is none) == (user.role >= Role.planner.rank() and saved.status is :open)
  }

  claim if action is :follow_up {
    (result is none) == (user.role >= Role.planner.rank() and saved.status is :retired(:adopted))
  }

  claim if action is :reopen {
    (result is none) == (user.role >= Role.planner.rank() and saved.status is not :open)
  }

  claim if action is :reply { (result is none) == (user.role >= Role.planner.rank()) }
  claim if action is :revise {
    (result is none)
      == (user.id == saved.author_id
        and saved.status is :open
        and db.replies.count_in(:under(id)) == 0
        and db.endorsements.pairs().count(pair => pair.1 == id) == 0)
  }

  is_open = saved.status is :open
  match action {
    :endorse => endorsing_refusal(is_planner(user), is_open)
    :revise => revising_refusal(
      is_author: saved.author_id == user.id,
      is_answered: not is_open or db.replies.count_under(id) > 0,
      is_endorsed: db.endorsements.total(id) > 0,
    )
    :reply | :retire | :follow_up | :reopen =>
      planning_refusal(action, is_planner(user), saved.status)
  }
}

// In each table, the first row that matches wins.
table endorsing_refusal(by_planner: Bool, is_open: Bool) -> Text? {
  true | _     => "Only residents can endorse suggestions."
  _    | false => "This suggestion has been retired, so it can't be endorsed."
  _    | _     => none
}

table revising_refusal(is_author: Bool, is_answered: Bool, is_endorsed: Bool) -> Text? {
  false | _    | _    => "Only its author can change a suggestion."
  _     | true | _    => "A planner has replied to this suggestion, so it can't be changed."
  _     | _    | true => "This suggestion has been endorsed, so it can't be changed."
  _     | _    | _    => none
}

table planning_refusal(action: Action, by_planner: Bool, status: Status) -> Text? {
  _          | false | _                  => "Only planners can do that."
  :retire    | _     | :retired(_)        => "This suggestion has already been retired."
  :follow_up | _     | :retired(:adopted) => none
  :follow_up | _     | _                  => "Only a suggestion that's going ahead can be followed up."
  :reopen    | _     | :open              => "This suggestion is already open."
  _          | _     | _                  => none
}

// ## Accounts

pub fn is_admin(rank: Int) -> Bool { rank >= Role.admin.rank() }

pub fn check_may_give_role(staff: Staff) {
  if not is_admin(staff.role) { fail calls.forbidden("You aren't allowed to do that.") }
}

pub fn check_may_invite(staff: Staff, role: Role) {
  if role is not :resident { check_may_give_role(staff) }
}

// The library refuses any other change, so this only decides which accounts get a menu on the page.
pub fn may_change_account(staff: Staff, id: Str, rank: Int) -> Bool {
  rank < staff.role or (rank == staff.role and is_admin(rank) and id != staff.id)
}
