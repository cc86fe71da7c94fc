// Who endorses what, which is the board's one real secret. The table is private to this module,
// which gives out only totals, ballots with no names, and a user's own endorsements.
part proofs/endorsements

import server/backend { User }
import server/store
import ../share/count { Ballot }

// The key says it all. Not even the time is kept.
data Endorsement {}

data Indexes { suggestion: store.Index<Text> }

Indexes is store.Indexes<(Text, Text), Endorsement> {
  fn add_keys(edit self, key: (Text, Text), _row: Endorsement) { @suggestion.add(key.1) }
}

pub type Endorsements {
  // The key is the resident's id and the suggestion's, so nobody can endorse the same one twice.
  rows: store.Table<(Text, Text), Endorsement, store.InMemory, Indexes> = store.Table(),
}

pub Endorsements is store.Tables

pub fn Endorsements.new() -> Endorsements { Endorsements {} }

// ## What anyone may know

pub fn Endorsements.total(self, suggestion_id: Str) -> Int {
  // The store stops counting at 2^50.
  claim result == min(@pairs().count(pair => pair.1 == suggestion_id), 1 << 50)
  claim if result == 0 {
    every resident_id: Text { not @has(resident_id, suggestion_id) }
  }

  total = @rows.count_by(it => it.suggestion, suggestion_id)
  proof index_counts_pairs(self, suggestion_id)
  total
}

// Returns a ballot for each resident who endorses any of these suggestions, which are numbered by
// their positions in the list.
pub fn Endorsements.nameless_ballots(self, suggestion_ids: [Text]) -> List<Ballot> {
  proved require suggestion_ids.all_distinct(id => id)
  claim any owners: List<Text> { @are_ballots(result, owners, suggestion_ids) }

  var numbers = Map<Text, Int>(), ballots = Map<Text, Ballot>()
  for number, id in suggestion_ids {
    invariant every i in 0..number { numbers.get(suggestion_ids[i]) == i }
    invariant every key, i in numbers { 0 <= i < number and suggestion_ids[i] == key }

    numbers[id] = number
  }

  for row in @rows.all() {
    invariant every owner, ballot in ballots {
      not ballot.is_empty() and every n: Int {
        if ballot.has(n) {
          0 <= n < suggestion_ids.size and @has(owner, suggestion_ids[n])
        }
      }
    }

    invariant every owner: Text {
      every n, id in suggestion_ids {
        if @has(owner, id) and not _rest.rows_left().has((owner, id)) {
          ballots.get(owner) is some(ballot) and ballot.has(n)
        }
      }
    }

    (resident_id, suggestion_id) = row.key()
    number = numbers.get(suggestion_id) else continue
    ballots.get_or_insert(resident_id, Set()).add(number)
  }

  prove @are_ballots(ballots.values(), ballots.keys(), suggestion_ids)
  ballots.values()
}

// ## A user's own
// Only the server's sign-in can make a User, so an export can't ask on someone else's behalf.

// Returns the ids of the suggestions that they endorse, oldest first.
pub fn Endorsements.choices_of(self, user: User) -> List<Text> {
  claim every id: Text { result.has(id) == @has(user.id, id) }

  own = @rows.keys_in(:under(user.id))
  prove every id: Text { own.has((user.id, id)) == @has(user.id, id) }
  own.map(key => key.1)
}

pub fn Endorsements.is_choice_of(self, user: User, suggestion_id: Str) -> Bool {
  @rows.has((user.id, suggestion_id))
}

pub fn Endorsements.give(edit self, user: User, suggestion_id: Str) {
  @rows.put((user.id, suggestion_id), Endorsement {})
}

pub fn Endorsements.take_back(edit self, user: User, suggestion_id: Str) {
  @rows.remove((user.id, suggestion_id))
}

// ## For State.rules

pub fn Endorsements.changed_only_for(self, before: Endorsements, resident_id: Str) -> Bool {
  @rows.all_changes(before.rows, (key, _, _) => key.0 == resident_id)
}

// Returns whether `rule` is true of the id of each suggestion that has gained an endorsement.
pub fn Endorsements.all_newly_endorsed(self, before: Endorsements, rule: fn(Str) -> Bool) -> Bool {
  @rows.all_changes(before.rows, (key, _, new_row) => new_row is none or rule(key.1))
}

// The same, for each that has lost one.
pub fn Endorsements.all_taken_back(self, before: Endorsements, rule: fn(Str) -> Bool) -> Bool {
  @rows.all_changes(before.rows, (key, _, new_row) => new_row is not none or rule(key.1))
}

// ## For claims
// These never run, so they can't give the secret away.

pub spec fn Endorsements.has(self, resident_id: Text, suggestion_id: Text) -> Bool {
  @rows.row((resident_id, suggestion_id)) is not none
}

// Each endorsement, as the resident's id and the suggestion's.
pub spec fn Endorsements.pairs(self) -> [(Text, Text)] {
  claim every pair: (Text, Text) { result.has(pair) == @has(pair.0, pair.1) }
  claim result.all_distinct(pair => pair)

  @rows.contents().keys()
}

// Each resident who endorses any of `ids` owns just one ballot, which has just their choices.
pub spec fn Endorsements.are_ballots(self, ballots: [Ballot], owners: [Text], ids: [Text]) -> Bool {
  owners.size == ballots.size
    and owners.all_distinct(owner => owner)
    and (every resident_id: Text {
      every id in ids { not @has(resident_id, id) or owners.has(resident_id) }
    })
    and (every i, ballot in ballots {
      not ballot.is_empty() and every n: Int {
        ballot.has(n) == (0 <= n < ids.size and @has(owners[i], ids[n]))
      }
    })
}
