// How the saved rows may change. `State.rules` applies these, and state.tests breaks each on
// purpose.
part of state

fn is_by_planner(tx: Tx) -> Bool { tx.role >= Role.planner.rank() }

fn sets_only_own_name(before: State, after: State, tx: Tx) -> Bool {
  is_by_planner(tx) or after.names.all_changes(before.names, (id, _, _) => id == tx.user_id)
}

// ## Suggestions

fn posts_as_self(before: State, after: State, tx: Tx) -> Bool {
  after.suggestions.all_new_values(
    before.suggestions,
    suggestion => suggestion.author_id,
    id => id == tx.user_id and not is_by_planner(tx),
  )
}

fn keeps_posting_time(before: State, after: State, tx: Tx) -> Bool {
  after.suggestions.all_changes(before.suggestions, (_, old_row, new_row) => {
    saved = new_row else return true
    if old_row is some(earlier) {
      saved.posted_at == earlier.posted_at
    } else {
      saved.posted_at == tx.now
    }
  })
}

// The count takes an earlier id to be older, so a new suggestion's id has to come after all the
// others. It doesn't go by `posted_at`, which would let one jump the queue if the clock were set
// back.
fn posts_in_order(before: State, after: State) -> Bool {
  after.suggestions.all_changes(before.suggestions, (id, old_row, _) => {
    old_row is not none or before.suggestions.all().after(id).count() == 0
  })
}

// Older ones may have some, and stay as they were saved.
fn saves_no_controls(before: State, after: State) -> Bool {
  after.suggestions.all_new_values(
    before.suggestions,
    suggestion => (suggestion.wording.title, suggestion.wording.district),
    ((title, district)) => not title.chars.any(is_control) and not district.chars.any(is_control),
  )
}

// Apart from its status, a suggestion changes only by its author's hand, and only while nobody has
// endorsed or answered it.
fn revises_only_untouched(before: State, after: State, tx: Tx) -> Bool {
  after.suggestions.all_changes(before.suggestions, (id, old_row, new_row) => {
    earlier = old_row else return true
    (new_row?.wording == earlier.wording and new_row?.author_id == earlier.author_id)
      or (earlier.author_id == tx.user_id
        and after.endorsements.total(id) == 0
        and after.replies.count_under(id) == 0)
  })
}

// The harm that the rule above is there to prevent. It goes by the rows, and not by a total.
spec fn keeps_endorsed_words(before: State, after: State) -> Bool {
  every resident_id: Text {
    every id: Text {
      if before.suggestions.row(id) is some(earlier)
          and (before.endorsements.has(resident_id, id)
            or after.endorsements.has(resident_id, id)) {
        after.suggestions.row(id)?.wording == earlier.wording
      }
    }
  }
}

// ## Endorsements

fn endorses_as_self(before: State, after: State, tx: Tx) -> Bool {
  after.endorsements.changed_only_for(before.endorsements, tx.user_id)
}

fn endorses_only_open(before: State, after: State, tx: Tx) -> Bool {
  after.endorsements.all_newly_endorsed(before.endorsements, id => {
    not is_by_planner(tx) and after.suggestions.get(id)?.status == :open
  })
}

// ## Planning

fn only_adds_replies(before: State, after: State, tx: Tx) -> Bool {
  after.replies.all_changes(before.replies, (_, old_reply, new_reply) => {
    old_reply is none and is_by_planner(tx) and new_reply?.planner_id == tx.user_id
  })
}

fn explains_new_status(before: State, after: State, tx: Tx) -> Bool {
  after.suggestions.all_changes(before.suggestions, (id, old_row, new_row) => {
    status = new_row?.status else :open
    status == (old_row?.status else :open)
      or (is_by_planner(tx) and adds_reply_recording(before, after, id, status))
  })
}

fn adds_reply_recording(before: State, after: State, id: Str, status: Status) -> Bool {
  not after.replies.all_changes(before.replies, (key, _, reply) => {
    key.0 != id or reply?.new_status != status
  })
}

fn replies_are_truthful(before: State, after: State, tx: Tx) -> Bool {
  after.replies.all_changes(before.replies, (key, _, new_reply) => {
    reply = new_reply else return true
    status = after.suggestions.get(key.0)?.status else return false
    is_new_status = before.suggestions.get(key.0)?.status != status
    reply.sent_at == tx.now
      and (reply.new_status is none or (is_new_status and reply.new_status == status))
  })
}

// A cover comes and goes only with a change of status, which only a planner can make.
fn covers_only_duplicates(before: State, after: State) -> Bool {
  after.suggestions.all_changes(before.suggestions, (id, old_row, new_row) => {
    saved = new_row else return true
    if saved.status == (old_row?.status else :open) {
      return saved.covered_by == old_row?.covered_by
    }

    cover_id = saved.covered_by else return true
    saved.status is :retired(:duplicate)
      and cover_id != id
      and after.suggestions.get(cover_id)?.status == :open
  })
}

// ## Wins

fn is_agreed(db: State, id: Str) -> Bool { db.suggestions.get(id)?.status.is_agreed() else false }

fn wins_only_from_a_place(before: State, after: State) -> Bool {
  after.wins.all_changed(before.wins, id => {
    not after.wins.has(id)
      or (is_agreed(after, id)
        and after.wins.is_newer_than_all(before.wins, id)
        and ranking.placed_ids(before).has(id))
  })
}

fn wins_stand_while_agreed(before: State, after: State) -> Bool {
  after.wins.all_changed(before.wins, id => after.wins.has(id) or not is_agreed(after, id))
    and after.suggestions.all_changes(before.suggestions, (id, _, _) => {
      not is_agreed(before, id) or is_agreed(after, id) or not after.wins.has(id)
    })
}

fn takes_back_no_recent_win(before: State, after: State) -> Bool {
  after.endorsements.all_taken_back(before.endorsements, id => not before.wins.is_recent(id))
}

// This is true of a board with no wins, and every change keeps it true.
spec fn has_only_agreed_wins(db: State) -> Bool {
  every id: Text { not db.wins.has(id) or is_agreed(db, id) }
}

// The harm that the rule above is there to prevent, together with the one on what can be endorsed.
spec fn keeps_supporters_of_recent_wins(before: State, after: State) -> Bool {
  every pair: (Text, Text) {
    after.endorsements.has(pair.0, pair.1) == before.endorsements.has(pair.0, pair.1)
      or not before.wins.is_recent(pair.1)
  }
}
