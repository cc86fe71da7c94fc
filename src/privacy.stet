// Proves that these calls can't tell anyone who else endorses a suggestion. Each is made twice,
// with the endorsements replaced by any `others` in between. Nothing runs this code. The lists and
// the count are left to privacy.tests.
import calls { Seen }
import server/backend { User }
import ./access
import ./endorsements { Endorsements }
import ./endorsing
import ./state { State }
import ./suggestions
import ./wording { Wording }

type Outcome<T, E> = answered(T) | refused(E)

// A refusal could give the secret away too.
fn outcome<T, E>(call: fn() -> T fails E) -> Outcome<T, E> {
  :answered(call() catch refusal { return :refused(refusal) })
}

pub fn reading_shows_only_the_total(
  edit db: State,
  take others: Endorsements,
  user: User?,
  id: Text,
) -> ProofOnly<Bool> fails nothing {
  claim result

  if others.total(id) != db.endorsements.total(id) { return proof_only(true) }
  first = outcome(() => suggestions.detail(user, db, id))
  db.endorsements = others
  second = outcome(() => suggestions.detail(user, db, id))
  proof_only(identical(first, second))
}

// This is the check that comes before endorsing, revising, replying, retiring and reopening.
pub fn permission_shows_only_the_total(
  edit db: State,
  take others: Endorsements,
  user: User,
  id: Text,
  action: access.Action,
) -> ProofOnly<Bool> fails nothing {
  claim result

  if others.total(id) != db.endorsements.total(id) { return proof_only(true) }
  first = outcome(() => access.suggestion(db, user, id, action))
  db.endorsements = others
  second = outcome(() => access.suggestion(db, user, id, action))
  proof_only(identical(first, second))
}

pub fn endorsing_shows_nothing(
  edit db: State,
  take others: Endorsements,
  user: User,
  id: Text,
  seen: Seen<Wording>,
) -> ProofOnly<Bool> fails nothing {
  claim result

  first = outcome(() => endorsing.endorse(user, edit db, id, seen))
  db.endorsements = others
  second = outcome(() => endorsing.endorse(user, edit db, id, seen))
  proof_only(identical(first, second))
}
