// What planners do. Each call passes what was on the planner's screen, and is refused if that has
// changed since.
import calls { Seen }
import server/backend { Tx, User }
import ../share/city { district_name }
import ../share/pick { Pick }
import ../share/status { Outcome, Reason, Status }
import ./access
import ./ranking
import ./state { Reply, State, Suggestion }
import ./wording { Message, Wording }

// Each decision adds a reply, so `reply_count` also shows one that has since been undone.
pub data Subject { key id: Text, wording: Wording, status: Status, reply_count: Int }

export mutation reply(
  user: User,
  edit db: State,
  edit tx: Tx,
  seen: Seen<Subject>,
  message: Message,
) {
  _ = as_seen(db, user, seen, :reply)
  record(edit db, edit tx, seen.value.id, message, new_status: none)
}

// `covered_by` is the suggestion that covers a duplicate, if the planner picks one.
export mutation retire(
  user: User,
  edit db: State,
  edit tx: Tx,
  seen: Seen<Subject>,
  reason: Reason,
  message: Message,
  covered_by: Pick? = none,
) {
  claim if succeeds and not old db.wins.has(seen.value.id) {
    db.wins.has(seen.value.id)
      == (reason is :adopted | :done and ranking.placed_ids(old db).has(seen.value.id))
  }

  claim if succeeds {
    db.suggestions.row(seen.value.id)?.covered_by == covered_by?.id
  }

  claim if succeeds and covered_by is some(pick) {
    db.suggestions.row(pick.id) is some(cover)
      and cover.wording.title == pick.title
      and district_name(cover.wording.district) == pick.district
  }

  claim identical(db.endorsements, old db.endorsements)

  saved = as_seen(db, user, seen, :retire)
  if covered_by is some(pick) { check_pick(db, seen.value.id, reason, pick) }
  decide(edit db, edit tx, seen.value.id, saved, :retired(reason), message, covered_by?.id)
}

fn check_pick(db: State, duplicate_id: Str, reason: Reason, pick: Pick) {
  cover = db.suggestions.get(pick.id)
  is_open = cover?.status == :open
  if picking_refusal(reason, is_itself: pick.id == duplicate_id, is_open) is some(why) {
    fail calls.invalid(why, field: "covered_by")
  }

  wording = cover?.wording else panic("it's open")
  Seen.of(pick).check_unchanged(
    Pick { id: pick.id, title: wording.title, district: district_name(wording.district) },
    message: "Your pick has been reworded. Read it, and press again if it still covers this one.",
  )
}

table picking_refusal(reason: Reason, is_itself: Bool, is_open: Bool) -> Text? {
  :duplicate | true | _     => "A suggestion can't cover itself."
  :duplicate | _    | false => "That suggestion is no longer open. Pick another, or none."
  :duplicate | _    | _     => none
  _          | _    | _     => "Only a duplicate can be covered by another suggestion."
}

// Says what became of a suggestion that was going ahead.
export mutation follow_up(
  user: User,
  edit db: State,
  edit tx: Tx,
  seen: Seen<Subject>,
  reason: Outcome,
  message: Message,
) {
  saved = as_seen(db, user, seen, :follow_up)
  decide(edit db, edit tx, seen.value.id, saved, :retired(reason), message)
}

export mutation reopen(
  user: User,
  edit db: State,
  edit tx: Tx,
  seen: Seen<Subject>,
  message: Message,
) {
  saved = as_seen(db, user, seen, :reopen)
  decide(edit db, edit tx, seen.value.id, saved, :open, message)
}

fn as_seen(db: State, user: User, seen: Seen<Subject>, action: access.Action) -> Suggestion {
  id = seen.value.id
  saved = access.suggestion(db, user, id, action)
  reply_count = db.replies.count_under(id)
  seen.check_unchanged(Subject { id, wording: saved.wording, status: saved.status, reply_count })
  saved
}

fn decide(
  edit db: State,
  edit tx: Tx,
  id: Str,
  saved: Suggestion,
  status: Status,
  message: Message,
  covered_by: Text? = none,
) {
  if not status.is_agreed() {
    db.wins.end(id)
  } else if saved.status is :open and ranking.placed_ids(db).has(id) {
    db.wins.add(id)
  }

  db.suggestions.put(id, Suggestion { ..saved, status, covered_by })
  record(edit db, edit tx, id, message, new_status: status)
}

fn record(edit db: State, edit tx: Tx, id: Str, message: Message, new_status: Status?) {
  entry = Reply { planner_id: tx.user_id, message, sent_at: tx.now, new_status }
  db.replies.insert((id, tx.new_id()), entry)
}
