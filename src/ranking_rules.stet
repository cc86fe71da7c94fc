// The brief's rule in terms of the saved rows, with no ballots and no numbering. None of this runs.
part of ranking

// There are ten places, unless every open suggestion has one, and each went to the right one.
spec fn is_front_page(db: State, wins: [Text], placed: [Text]) -> Bool {
  opaque

  placed.size <= 10
    and (placed.size == 10 or every id: Text { not is_waiting(db, id, placed) })
    and every i, winner in placed { wins_next_place(db, wins, winner, placed[..i]) }
}

// An earlier id is an older suggestion's, which `State.rules` sees to. The recent wins count as
// already placed.
spec fn wins_next_place(db: State, wins: [Text], winner: Text, placed: [Text]) -> Bool {
  held = wins + placed
  winning_weight = remaining_weight(db, winner, held)
  is_waiting(db, winner, placed) and every rival: Text {
    not is_waiting(db, rival, placed)
      or remaining_weight(db, rival, held) < winning_weight
      or (remaining_weight(db, rival, held) == winning_weight and winner <= rival)
  }
}

spec fn is_waiting(db: State, id: Text, placed: [Text]) -> Bool {
  db.suggestions.row(id)?.status == :open and not placed.has(id)
}

spec fn is_bigger_one_waiting(db: State, winner: Card, placed: [Text]) -> Bool {
  opaque

  any rival: Text {
    is_waiting(db, rival, placed) and db.endorsements.total(rival) > winner.supporters
  }
}

spec fn remaining_weight(db: State, id: Text, held: [Text]) -> Int {
  opaque

  db.endorsements.pairs().sum(pair => if pair.1 == id { share_of(db, pair.0, held) } else { 0 })
}

// What each of a resident's endorsements counts for, given the recent wins and the places so far.
spec fn share_of(db: State, resident_id: Text, held: [Text]) -> Int {
  count.whole / (held.count(id => db.endorsements.has(resident_id, id)) + 1)
}

// A private note gives each share that the count gave. `choices` is as `endorsing.mine` claims.
pub proof fn note_agrees_with_count(
  db: State,
  resident_id: Text,
  wins: [Text],
  placed: [Text],
  choices: [Text],
) {
  require every id: Text { choices.has(id) == db.endorsements.has(resident_id, id) }
  claim every held in representation.places_held(placed, wins, choices) {
    share_of(db, resident_id, wins + placed[..held.position]) == count.whole / held.denominator
  }

  claim if representation.places_held(placed, wins, choices).is_empty() {
    every position in 0..placed.size {
      share_of(db, resident_id, wins + placed[..position])
        == count.whole / representation.first_denominator(wins, choices)
    }
  }
}
