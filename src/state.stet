// What the server saves, and the rules that it follows. Rows are held in memory, and each change is
// synced to a log on disk before the reply is sent.
import server/members
import server/saved_state
import server/store
import ./endorsements { Endorsements }
import ./roles { Role }
import ./wording { Wording }

// A form shows the message that follows each `where`.
pub type UserName = Text
  where not it.is_blank() and it.char_count() <= 100, "Enter a name of up to 100 characters."

pub data Suggestion { wording: Wording, author_id: Text, posted_at: Moment }

pub data SuggestionIndexes { author: store.Index<(Text, Moment)> }

pub SuggestionIndexes is store.Indexes<Text, Suggestion> {
  fn add_keys(edit self, _id: Text, suggestion: Suggestion) {
    @author.add((suggestion.author_id, suggestion.posted_at))
  }
}

pub type State {
  // By user id.
  pub names: store.Table<Text, UserName> = store.Table(),

  // By id. Later ids sort after earlier ones, so the oldest suggestion comes first.
  pub suggestions: store.Table<Text, Suggestion, store.InMemory, SuggestionIndexes> = store.Table(),

  pub endorsements: Endorsements = Endorsements(),
}

pub State is store.Tables

pub const database = saved_state.Database<State>.new()

// Users sign in with an email address that they've shown is theirs. Their session is in a cookie.
pub const store_options: saved_state.Options = saved_state.Options {
  members: members.Options {
    token_transport: :cookie,
    names: :confirmed_emails,
    // So that an admin who leaves can be removed by another. Any admin can then demote or disable
    // the rest, so say that in your README.
    top_role: Role.admin.rank(),
  },
}

pub State is saved_state.Stored {
  keeps_members = true
  keeps_jobs = true
  staff_role = Role.planner.rank()  // The lowest rank for an export that takes `Staff`.

  // This runs after every change, whichever mutation, job or sign-up made it. If a rule is broken,
  // nothing is saved. To add a rule, copy one of these, and test it in state.tests.
  fn rules(before: State, after: State, edit tx: saved_state.Tx) {
    // A new table won't compile until it's listed here. Give it a rule, or write `name: _`.
    State { names, suggestions, endorsements } = after

    only_own_name = names.all_changes(before.names, (member_id, _, _) => member_id == tx.user_id)
    tx.guard_rule(
      "only a planner can set someone else's name",
      only_own_name or tx.role >= Role.planner.rank(),
    )

    is_own_post = suggestions.all_new_values(
      before.suggestions,
      suggestion => suggestion.author_id,
      id => id == tx.user_id and tx.role < Role.planner.rank(),
    )
    kept_authors =
      tx.keeps_rule("only a resident can post, and only in their own name", is_own_post)
    proved require kept_authors

    only_own = endorsements.changed_only_for(before.endorsements, tx.user_id)
    kept_own = tx.keeps_rule("only its owner can give or take back an endorsement", only_own)
    proved require kept_own

    may_endorse = endorsements.all_newly_endorsed(before.endorsements, id => {
      tx.role < Role.planner.rank() and suggestions.has(id)
    })

    kept_endorsers = tx.keeps_rule("only a resident can endorse, and only what's open", may_endorse)
    proved require kept_endorsers
  }
}
