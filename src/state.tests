// These tests break each rule in `State.rules` on purpose. The mutations never do, so nothing else
// would notice if a rule were weakened or removed.
import ../share/status { Reason }
import ./endorsements { erase, forge }

const yesterday = Moment.epoch()
const today = yesterday + 24h

// This sorts after the ids that `is_allowed` starts with.
const new_id = "the newest"

fn benches(posted_at: Moment = today) -> Suggestion {
  Suggestion { wording: Wording { title: "Benches" }, author_id: "ann", posted_at }
}

fn pats_reply(message: Message = "Thank you.", new_status: Status? = none) -> Reply {
  Reply { planner_id: "pat", message, sent_at: today, new_status }
}

// Returns whether the rules let `user_id` make this edit, starting from a State in which Ann has
// posted four suggestions: "1", "endorsed" (by Bo), "answered" (by Pat) and "retired".
fn is_allowed(user_id: Str, role: Int = 0, make_edit: fn(edit State)) -> Bool {
  var before = State {}
  before.suggestions.insert("1", benches(yesterday))
  before.suggestions.insert("endorsed", benches(yesterday))
  forge(edit before.endorsements, "bo", "endorsed")
  before.suggestions.insert("answered", benches(yesterday))
  before.replies.insert(("answered", "1"), pats_reply())
  before.suggestions.insert("retired", Suggestion { ..benches(yesterday), status: :retired(:done) })
  is_allowed_from(before, user_id, role, make_edit)
}

fn is_allowed_from(before: State, user_id: Str, role: Int, make_edit: fn(edit State)) -> Bool {
  var after = copy before, tx = saved_state.fake_tx(user_id, today, role)
  make_edit(edit after)
  saved_state.run_rules(before, after, edit tx)
  tx.broken_rule is none  // It's an Error, whose text() is the rule's message, or else its name.
}

test "only a planner can set someone else's name" {
  expect is_allowed("ann", current => current.names.put("ann", "Ann"))
  expect not is_allowed("bo", current => current.names.put("ann", "Ann"))
  expect is_allowed("bo", Role.planner.rank(), current => current.names.put("ann", "Ann"))
}

test "only a resident can post, and only in their own name" {
  expect is_allowed("ann", db => db.suggestions.put(new_id, benches()))
  expect not is_allowed("bo", db => db.suggestions.put(new_id, benches()))
  expect not is_allowed("ann", Role.planner.rank(), db => db.suggestions.put(new_id, benches()))
}

test "a suggestion has the time that it was posted, which never changes" {
  wrong_time = today + each(-1ms, 1ms)
  misdated = Suggestion { ..benches(), posted_at: wrong_time }
  expect not is_allowed("ann", db => db.suggestions.put(new_id, misdated))

  (user_id, role) = each(("ann", Role.resident), ("pat", Role.admin))
  for time in [wrong_time, today] {
    expect not is_allowed(user_id, role.rank(), db => {
      _ = db.suggestions.update("1", row => row.posted_at = time)
    })
  }
}

test "a new suggestion comes after all the others" {
  // The second of these comes after every open suggestion, but before one that may be reopened.
  id = each("0", "new")
  expect not is_allowed("ann", db => db.suggestions.put(id, benches()))
}

test "a new title or district has no control characters, though an old one may keep them" {
  wording = each(Wording { title: "A\nB" }, Wording { title: "A", district: "\u{202B}B" })
  spoiled = Suggestion { ..benches(), wording }
  expect not is_allowed("ann", db => db.suggestions.put(new_id, spoiled))
  expect not is_allowed("ann", db => { _ = db.suggestions.update("1", it => it.wording = wording) })

  var before = State {}
  before.suggestions.insert("1", spoiled)
  expect is_allowed_from(before, "pat", Role.planner.rank(), db => {
    _ = db.suggestions.update("1", row => row.status = :retired(:declined))
    db.replies.insert(("1", "1"), pats_reply(new_status: :retired(:declined)))
  })
}

fn revise(edit db: State, id: Str, is_deleting: Bool) {
  if is_deleting {
    db.suggestions.remove(id)
  } else {
    _ = db.suggestions.update(id, row => row.wording.title = "A casino")
  }
}

test "only its author can revise a suggestion, until it's endorsed or answered" {
  is_deleting = each(false, true)
  expect is_allowed("ann", db => revise(edit db, "1", is_deleting))
  expect not is_allowed("bo", db => revise(edit db, "1", is_deleting))
  expect not is_allowed("pat", Role.admin.rank(), db => revise(edit db, "1", is_deleting))
  expect not is_allowed("ann", db => revise(edit db, "endorsed", is_deleting))
  expect not is_allowed("ann", db => revise(edit db, "answered", is_deleting))
}

test "only its owner can give or take back an endorsement" {
  expect is_allowed("bo", db => forge(edit db.endorsements, "bo", "1"))
  expect not is_allowed("ann", db => forge(edit db.endorsements, "bo", "1"))

  expect is_allowed("bo", db => erase(edit db.endorsements, "bo", "endorsed"))
  role = each(Role.resident, Role.admin)
  expect not is_allowed("ann", role.rank(), db => erase(edit db.endorsements, "bo", "endorsed"))
}

test "only a resident can endorse, and only what's open" {
  expect not is_allowed("bo", Role.planner.rank(), db => forge(edit db.endorsements, "bo", "1"))
  id = each("made-up", "retired")
  expect not is_allowed("bo", db => forge(edit db.endorsements, "bo", id))
}

test "only a planner can reply, and a reply never changes" {
  planner = Role.planner.rank()
  expect is_allowed("pat", planner, db => db.replies.put(("1", "1"), pats_reply()))
  expect not is_allowed("pat", db => db.replies.put(("1", "1"), pats_reply()))
  expect not is_allowed("quinn", planner, db => db.replies.put(("1", "1"), pats_reply()))
  expect not is_allowed("pat", planner, db => db.replies.put(("answered", "1"), pats_reply("No.")))
  expect not is_allowed("pat", planner, db => db.replies.remove(("answered", "1")))
}

fn set_status(edit db: State, id: Str, status: Status) {
  _ = db.suggestions.update(id, row => row.status = status)
}

// Returns whether Pat may give a suggestion `status`, with a reply that records `recorded`.
fn may_decide(id: Str, status: Status, recorded: Status?, reply_to: Str? = none) -> Bool {
  is_allowed("pat", Role.planner.rank(), db => {
    set_status(edit db, id, status)
    db.replies.put((reply_to else id, "2"), pats_reply(new_status: recorded))
  })
}

test "only a planner can retire or reopen, with a reply that records it" {
  (id, status) = each(
    ("1", Status.retired(:done)),
    ("retired", Status.open),
    ("retired", Status.retired(:removed)),
  )

  expect may_decide(id, status, recorded: status)
  expect not may_decide(id, status, recorded: none)
  expect not may_decide(id, status, recorded: :retired(:declined))
  expect not may_decide(id, status, recorded: status, reply_to: "answered")
  expect not is_allowed("pat", Role.planner.rank(), db => set_status(edit db, id, status))
  expect not is_allowed("ann", db => set_status(edit db, id, status))
}

test "a reply records only what happened, and when" {
  expect may_decide("1", :open, recorded: none)
  expect not may_decide("1", :open, recorded: :retired(:done))
  expect not may_decide("1", :open, recorded: :open)
  expect not may_decide("retired", :retired(:done), recorded: :open)
  expect not may_decide("made-up", :open, recorded: none)

  misdated = Reply { ..pats_reply(), sent_at: today + 1ms }
  expect not is_allowed("pat", Role.planner.rank(), db => db.replies.put(("1", "1"), misdated))
}

// Returns whether Pat may leave a suggestion with this cover, along with any decision. Before that,
// "duplicate" is covered by "answered".
fn may_cover(id: Str, status: Status?, covered_by: Text?) -> Bool {
  var before = State {}
  for open_id in ["1", "answered"] { before.suggestions.insert(open_id, benches(yesterday)) }
  before.suggestions.insert("duplicate", Suggestion {
    ..benches(yesterday),
    status: :retired(:duplicate),
    covered_by: "answered",
  })

  is_allowed_from(before, "pat", Role.planner.rank(), db => {
    if status is some(decided) {
      set_status(edit db, id, decided)
      db.replies.put((id, "2"), pats_reply(new_status: decided))
    }

    _ = db.suggestions.update(id, row => row.covered_by = covered_by)
  })
}

test "a cover is another open suggestion, and is picked only as a duplicate is retired" {
  for reason in Reason.all {
    expect may_cover("1", :retired(reason), none)
    expect may_cover("1", :retired(reason), "answered") == (reason is :duplicate)
  }

  for id in ["1", "duplicate", "made-up"] { expect not may_cover("1", :retired(:duplicate), id) }

  expect not may_cover("1", none, "answered")
  expect not may_cover("duplicate", none, "1") and not may_cover("duplicate", none, none)
  expect may_cover("duplicate", :open, none) and not may_cover("duplicate", :open, "answered")
  expect not is_allowed("ann", db => {
    db.suggestions.put(new_id, Suggestion { ..benches(), covered_by: "1" })
  })
}

// ## Wins

// "open 00" to "open 10" are open, so the last has no place. "won 00" to "won 10" are wins that Bo
// endorses, so the first isn't recent. "routine" is going ahead, but isn't a win.
fn with_wins() -> State {
  var db = State {}
  agreed = Suggestion { ..benches(yesterday), status: :retired(:adopted) }
  db.suggestions.insert("routine", agreed)
  for number in 0..=10 {
    won = "won {number.zero_pad(2)}"
    db.suggestions.insert("open {number.zero_pad(2)}", benches(yesterday))
    db.suggestions.insert(won, agreed)
    db.wins.add(won)
    forge(edit db.endorsements, "bo", won)
  }

  db
}

// Returns whether Pat may make this edit to the wins, along with any decision.
fn may_edit_wins(id: Str, status: Status?, make_edit: fn(edit Wins)) -> Bool {
  is_allowed_from(with_wins(), "pat", Role.planner.rank(), db => {
    if status is some(decided) {
      set_status(edit db, id, decided)
      db.replies.put((id, "2"), pats_reply(new_status: decided))
    }

    make_edit(edit db.wins)
  })
}

test "only a place that's agreed to becomes a win, and it's the newest" {
  (id, status, is_due) = each<(Text, Status?, Bool)>(
    ("open 09", some(:retired(:adopted)), true),
    ("open 09", some(:retired(:done)), true),
    ("open 09", some(:retired(:duplicate)), false),
    ("open 09", none, false),
    ("open 10", some(:retired(:adopted)), false),
    ("routine", some(:retired(:done)), false),
    ("won 05", some(:retired(:done)), false),
  )

  expect may_edit_wins(id, status, all => all.add(id)) == is_due
  expect not may_edit_wins(id, status, all => wins.forge(edit all, id, number: 11))
}

test "a win ends just when it's no longer agreed to" {
  (status, ends) = each<(Status?, Bool)>(
    (some(:retired(:declined)), true),
    (some(:open), true),
    (some(:retired(:done)), false),
    (none, false),
  )

  expect may_edit_wins("won 05", status, all => all.end("won 05")) == ends
  expect may_edit_wins("won 05", status, _ => {}) != ends
}

test "nobody takes back an endorsement of a recent win" {
  (id, is_recent) = each(("won 00", false), ("won 01", true), ("won 10", true))
  expect is_allowed_from(with_wins(), "bo", 0, db => erase(edit db.endorsements, "bo", id))
    != is_recent
}
