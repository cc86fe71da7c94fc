// Proves that these calls can't tell anyone what anyone else endorses. Each is made twice, with
// the endorsements replaced by any `others` in between. Nothing runs this code. The lists in
// browsing.stet are left to privacy.tests.
import calls { Seen }
import server/backend { Staff, User }
import ./access
import ./desk
import ./endorsements { Endorsements }
import ./endorsing { Cover }
import ./ranking
import ./state { State }
import ./suggestions
import ./wording { Wording }

type Outcome<T, E> = answered(T) | refused(E)

// A refusal could give the secret away too.
fn outcome<T, E>(call: fn() -> T fails E) -> Outcome<T, E> {
  :answered(call() catch refusal { return :refused(refusal) })
}

// What `Endorsements.total` is proved to return. So the two conditions below say the same thing,
// but the prover needs both forms.
spec fn total_in(all: Endorsements, id: Text) -> Int {
  min(all.pairs().count(pair => pair.1 == id), 1 << 50)
}

pub fn front_page_shows_only_totals_and_order(
  edit db: State,
  take others: Endorsements,
) -> ProofOnly<Bool> fails nothing {
  proved require every id: Text { others.total(id) == db.endorsements.total(id) }
  proved require every id: Text { total_in(others, id) == total_in(db.endorsements, id) }
  claim result

  (order, first) = (ranking.placed_ids(db), outcome(() => ranking.front_page(db)))
  db.endorsements = others
  if ranking.placed_ids(db) != order { return proof_only(true) }
  second = outcome(() => ranking.front_page(db))
  if first is :answered(one) and second is :answered(other) {
    prove one.recent_wins.size == other.recent_wins.size
    prove one.recent_wins.map(card => card.id) == other.recent_wins.map(card => card.id)
    prove every i, card in one.recent_wins { card.id == other.recent_wins[i].id }
    prove every i, card in one.recent_wins { card.supporters == other.recent_wins[i].supporters }
    prove every i, card in one.recent_wins { identical(card.wording, other.recent_wins[i].wording) }
    prove every i, card in one.recent_wins { identical(card, other.recent_wins[i]) }
    prove identical(one.recent_wins, other.recent_wins)
    prove identical(one.districts_by_totals, other.districts_by_totals)
    prove one.places.size == other.places.size
    prove every i, place in one.places { identical(place.card, other.places[i].card) }
    prove every i, place in one.places { identical(place, other.places[i]) }
  }

  proof_only(identical(first, second))
}

pub fn desk_shows_only_totals_and_order(
  edit db: State,
  take others: Endorsements,
  staff: Staff,
) -> ProofOnly<Bool> fails nothing {
  proved require every id: Text { others.total(id) == db.endorsements.total(id) }
  claim result

  (order, first) = (ranking.placed_ids(db), outcome(() => desk.open_suggestions(staff, db)))
  db.endorsements = others
  if ranking.placed_ids(db) != order { return proof_only(true) }
  second = outcome(() => desk.open_suggestions(staff, db))
  proof_only(identical(first, second))
}

pub fn reading_shows_only_the_total(
  edit db: State,
  take others: Endorsements,
  user: User?,
  id: Text,
) -> ProofOnly<Bool> fails nothing {
  claim result

  if others.total(id) != db.endorsements.total(id) { return proof_only(true) }

  // A duplicate's page gives its cover's total too.
  if db.suggestions.get(id)?.covered_by is some(cover_id)
      and others.total(cover_id) != db.endorsements.total(cover_id) {
    return proof_only(true)
  }

  first = outcome(() => suggestions.detail(user, db, id))
  db.endorsements = others
  second = outcome(() => suggestions.detail(user, db, id))
  proof_only(identical(first, second))
}

// This is the check that comes before endorsing, revising, replying and each decision.
pub fn permission_shows_only_the_total(
  edit db: State,
  take others: Endorsements,
  user: User,
  id: Text,
  action: access.Action,
) -> ProofOnly<Bool> fails nothing {
  claim result

  if others.total(id) != db.endorsements.total(id) { return proof_only(true) }
  first = outcome(() => access.suggestion(db, user, id, action))
  db.endorsements = others
  second = outcome(() => access.suggestion(db, user, id, action))
  proof_only(identical(first, second))
}

// The answer depends only on the user's own endorsements.
pub fn taking_back_shows_nothing(
  edit db: State,
  take others: Endorsements,
  user: User,
  id: Text,
) -> ProofOnly<Bool> fails nothing {
  proved require others.has(user.id, id) == db.endorsements.has(user.id, id)
  claim result

  first = outcome(() => access.check_may_take_back(db, user, id))
  db.endorsements = others
  second = outcome(() => access.check_may_take_back(db, user, id))
  proof_only(identical(first, second))
}

pub fn endorsing_shows_nothing(
  edit db: State,
  take others: Endorsements,
  user: User,
  id: Text,
  seen: Seen<Wording>,
) -> ProofOnly<Bool> fails nothing {
  claim result

  first = outcome(() => endorsing.endorse(user, edit db, id, seen))
  db.endorsements = others
  second = outcome(() => endorsing.endorse(user, edit db, id, seen))
  proof_only(identical(first, second))
}

// The answer depends only on the user's own endorsements.
pub fn moving_shows_nothing(
  edit db: State,
  take others: Endorsements,
  user: User,
  id: Text,
  seen: Seen<Cover?>,
) -> ProofOnly<Bool> fails nothing {
  proved require every own: Text {
    others.has(user.id, own) == db.endorsements.has(user.id, own)
  }

  claim result

  first_check = outcome(() => access.destination(db, user, id))
  first = outcome(() => endorsing.move(user, edit db, id, seen))
  db.endorsements = others
  second_check = outcome(() => access.destination(db, user, id))
  prove identical(first_check, second_check)
  second = outcome(() => endorsing.move(user, edit db, id, seen))
  proof_only(identical(first, second))
}
