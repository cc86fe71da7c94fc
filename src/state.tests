// These tests break each rule in `State.rules` on purpose. The mutations never do, so nothing else
// would notice if a rule were weakened or removed.
import ./endorsements { erase, forge }

fn benches() -> Suggestion {
  Suggestion { wording: Wording { title: "Benches" }, author_id: "ann", posted_at: Moment.epoch() }
}

fn pats_reply(message: Message = "Thank you.") -> Reply {
  Reply { planner_id: "pat", message, sent_at: Moment.epoch(), new_status: none }
}

// Returns whether the rules let `user_id` make this edit, starting from a State in which Ann has
// posted four suggestions: "1", "endorsed" (by Bo), "answered" (by Pat) and "retired".
fn is_allowed(user_id: Str, role: Int = 0, make_edit: fn(edit State)) -> Bool {
  var before = State {}
  before.suggestions.insert("1", benches())
  before.suggestions.insert("endorsed", benches())
  forge(edit before.endorsements, "bo", "endorsed")
  before.suggestions.insert("answered", benches())
  before.replies.insert(("answered", "1"), pats_reply())
  before.suggestions.insert("retired", Suggestion { ..benches(), status: :retired(:done) })
  var after = copy before, tx = saved_state.fake_tx(user_id, Moment.epoch(), role)
  make_edit(edit after)
  saved_state.run_rules(before, after, edit tx)
  tx.broken_rule is none  // It's an Error, whose text() is the rule's message, or else its name.
}

test "only a planner can set someone else's name" {
  expect is_allowed("ann", current => current.names.put("ann", "Ann"))
  expect not is_allowed("bo", current => current.names.put("ann", "Ann"))
  expect is_allowed("bo", Role.planner.rank(), current => current.names.put("ann", "Ann"))
}

test "only a resident can post, and only in their own name" {
  expect is_allowed("ann", db => db.suggestions.put("2", benches()))
  expect not is_allowed("bo", db => db.suggestions.put("2", benches()))
  expect not is_allowed("ann", Role.planner.rank(), db => db.suggestions.put("2", benches()))
}

fn revise(edit db: State, id: Str, is_deleting: Bool) {
  if is_deleting {
    db.suggestions.remove(id)
  } else {
    _ = db.suggestions.update(id, row => row.wording.title = "A casino")
  }
}

test "only its author can revise a suggestion, until it's endorsed or answered" {
  is_deleting = each(false, true)
  expect is_allowed("ann", db => revise(edit db, "1", is_deleting))
  expect not is_allowed("bo", db => revise(edit db, "1", is_deleting))
  expect not is_allowed("pat", Role.admin.rank(), db => revise(edit db, "1", is_deleting))
  expect not is_allowed("ann", db => revise(edit db, "endorsed", is_deleting))
  expect not is_allowed("ann", db => revise(edit db, "answered", is_deleting))
}

test "only its owner can give or take back an endorsement" {
  expect is_allowed("bo", db => forge(edit db.endorsements, "bo", "1"))
  expect not is_allowed("ann", db => forge(edit db.endorsements, "bo", "1"))

  expect is_allowed("bo", db => erase(edit db.endorsements, "bo", "endorsed"))
  role = each(Role.resident, Role.admin)
  expect not is_allowed("ann", role.rank(), db => erase(edit db.endorsements, "bo", "endorsed"))
}

test "only a resident can endorse, and only what's open" {
  expect not is_allowed("bo", Role.planner.rank(), db => forge(edit db.endorsements, "bo", "1"))
  id = each("made-up", "retired")
  expect not is_allowed("bo", db => forge(edit db.endorsements, "bo", id))
}

test "only a planner can reply, and a reply never changes" {
  planner = Role.planner.rank()
  expect is_allowed("pat", planner, db => db.replies.put(("1", "1"), pats_reply()))
  expect not is_allowed("pat", db => db.replies.put(("1", "1"), pats_reply()))
  expect not is_allowed("quinn", planner, db => db.replies.put(("1", "1"), pats_reply()))
  expect not is_allowed("pat", planner, db => db.replies.put(("answered", "1"), pats_reply("No.")))
  expect not is_allowed("pat", planner, db => db.replies.remove(("answered", "1")))
}

fn flip_status(edit db: State, id: Str, with_reply: Bool) {
  _ = db.suggestions.update(
    id,
    row => row.status = if row.status is :open { :retired(:done) } else { :open },
  )
  if with_reply { db.replies.put((id, "2"), pats_reply()) }
}

test "only a planner can retire or reopen, with a reply" {
  (id, planner) = (each("1", "retired"), Role.planner.rank())
  expect is_allowed("pat", planner, db => flip_status(edit db, id, with_reply: true))
  expect not is_allowed("pat", planner, db => flip_status(edit db, id, with_reply: false))
  expect not is_allowed("ann", db => flip_status(edit db, id, with_reply: false))
}
