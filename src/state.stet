// What the server saves. Rows are held in memory, and each change is synced to a log on disk before
// the reply is sent. rules.stet says how they may change.
part rules

import server/members
import server/saved_state { Tx }
import server/store
import ../share/status { Status }
import ../share/visible { is_control }
import ./endorsements { Endorsements }
import ./ranking
import ./roles { Role }
import ./wins { Wins }
import ./wording { Message, Wording }

// A form shows the message that follows each `where`.
pub type UserName = Text
  where not it.is_blank() and it.char_count() <= 100, "Enter a name of up to 100 characters."

pub data Suggestion {
  wording: Wording,
  author_id: Text,
  posted_at: Moment,
  status: Status = :open,

  // The id of a duplicate's cover, if a planner picked one. Its author may have deleted it since.
  covered_by: Text? = none,
}

pub data SuggestionIndexes { author: store.Index<(Text, Moment)>, is_open: store.Index<Bool> }

pub SuggestionIndexes is store.Indexes<Text, Suggestion> {
  fn add_keys(edit self, _id: Text, suggestion: Suggestion) {
    @author.add((suggestion.author_id, suggestion.posted_at))
    @is_open.add(suggestion.status is :open)
  }
}

// A reply has a `new_status` if the planner changed the suggestion's status with it.
pub data Reply { planner_id: Text, message: Message, sent_at: Moment, new_status: Status? }

pub type State {
  // By user id.
  pub names: store.Table<Text, UserName> = store.Table(),

  // By id. Later ids sort after earlier ones, so the oldest suggestion comes first.
  pub suggestions: store.Table<Text, Suggestion, store.InMemory, SuggestionIndexes> = store.Table(),

  // By the suggestion's id, and then the reply's.
  pub replies: store.Table<(Text, Text), Reply> = store.Table(),

  pub endorsements: Endorsements = Endorsements(),
  pub wins: Wins = Wins(),
}

pub State is store.Tables

pub const database = saved_state.Database<State>.new()

// Users sign in with an email address that they've shown is theirs. Their session is in a cookie.
pub const store_options: saved_state.Options = saved_state.Options {
  members: members.Options {
    token_transport: :cookie,
    names: :confirmed_emails,
    // This lets any admin demote or disable the rest, so that one who leaves can be removed.
    top_role: Role.admin.rank(),
  },
}

pub State is saved_state.Stored {
  keeps_members = true
  keeps_jobs = true
  staff_role = Role.planner.rank()  // The lowest rank for an export that takes `Staff`.

  // This runs after every change, whichever mutation, job or sign-up made it. If a rule is broken,
  // nothing is saved. Each `proved require` also shows that no mutation ever breaks its rule.
  fn rules(before: State, after: State, edit tx: Tx) {
    // A new table won't compile until it's listed here, as a reminder to give it rules.
    State { names: _, suggestions: _, replies: _, endorsements: _, wins: _ } = after

    kept_names = tx.keeps_rule(
      "only a planner can set someone else's name",
      sets_only_own_name(before, after, tx),
    )
    proved require kept_names

    kept_authors = tx.keeps_rule(
      "only a resident can post, and only in their own name",
      posts_as_self(before, after, tx),
    )
    proved require kept_authors

    kept_times = tx.keeps_rule(
      "a suggestion has the time that it was posted, which never changes",
      keeps_posting_time(before, after, tx),
    )
    proved require kept_times

    // This one is only guarded, since a proof knows nothing of the order of `tx.new_id()`.
    tx.guard_rule("a new suggestion comes after all the others", posts_in_order(before, after))

    // This one is only guarded too. A district can take its spelling from an older row, and no
    // claim says which characters are left once that has been cleaned.
    tx.guard_rule(
      "a new title or district has no control characters",
      saves_no_controls(before, after),
    )

    kept_wording = tx.keeps_rule(
      "only its author can revise a suggestion, until it's endorsed or answered",
      revises_only_untouched(before, after, tx),
    )
    proved require kept_wording
    if not tx.skips_proof {
      proved require keeps_endorsed_words(before, after)
    }

    kept_own = tx.keeps_rule(
      "only its owner can give or take back an endorsement",
      endorses_as_self(before, after, tx),
    )
    proved require kept_own

    kept_endorsers = tx.keeps_rule(
      "only a resident can endorse, and only what's open",
      endorses_only_open(before, after, tx),
    )
    proved require kept_endorsers

    kept_record = tx.keeps_rule(
      "only a planner can reply, and a reply never changes",
      only_adds_replies(before, after, tx),
    )
    proved require kept_record

    kept_reasons = tx.keeps_rule(
      "only a planner can retire or reopen, with a reply that records it",
      explains_new_status(before, after, tx),
    )
    proved require kept_reasons

    kept_truth = tx.keeps_rule(
      "a reply records only what happened, and when",
      replies_are_truthful(before, after, tx),
    )
    proved require kept_truth

    kept_covers = tx.keeps_rule(
      "a cover is another open suggestion, and is picked only as a duplicate is retired",
      covers_only_duplicates(before, after),
    )
    proved require kept_covers

    kept_wins = tx.keeps_rule(
      "only a place that's agreed to becomes a win, and it's the newest",
      wins_only_from_a_place(before, after),
    )
    proved require kept_wins

    kept_standing = tx.keeps_rule(
      "a win ends just when it's no longer agreed to",
      wins_stand_while_agreed(before, after),
    )
    proved require kept_standing

    kept_supporters = tx.keeps_rule(
      "nobody takes back an endorsement of a recent win",
      takes_back_no_recent_win(before, after),
    )
    proved require kept_supporters
    if not tx.skips_proof {
      proved require if has_only_agreed_wins(before) {
        has_only_agreed_wins(after) and keeps_supporters_of_recent_wins(before, after)
      }
    }
  }
}
