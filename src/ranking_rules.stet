// The brief's rule in terms of the saved rows, with no ballots and no numbering. None of this runs.
part of ranking

// There are ten places, unless every open suggestion has one, and each went to the right one.
spec fn is_front_page(db: State, placed: [Text]) -> Bool {
  opaque

  placed.size <= 10
    and (placed.size == 10 or every id: Text { not is_waiting(db, id, placed) })
    and every i, winner in placed { wins_next_place(db, winner, placed[..i]) }
}

// An earlier id is an older suggestion's, which `State.rules` sees to.
spec fn wins_next_place(db: State, winner: Text, placed: [Text]) -> Bool {
  winning_weight = remaining_weight(db, winner, placed)
  is_waiting(db, winner, placed) and every rival: Text {
    not is_waiting(db, rival, placed)
      or remaining_weight(db, rival, placed) < winning_weight
      or (remaining_weight(db, rival, placed) == winning_weight and winner <= rival)
  }
}

spec fn is_waiting(db: State, id: Text, placed: [Text]) -> Bool {
  db.suggestions.row(id)?.status == :open and not placed.has(id)
}

spec fn is_bigger_one_waiting(db: State, winner: Card, placed: [Text]) -> Bool {
  opaque

  any rival: Text {
    is_waiting(db, rival, placed) and db.endorsements.total(rival) > winner.supporters
  }
}

spec fn remaining_weight(db: State, id: Text, placed: [Text]) -> Int {
  opaque

  db.endorsements.pairs().sum(pair => if pair.1 == id { share_of(db, pair.0, placed) } else { 0 })
}

// What each of a resident's endorsements counts for.
spec fn share_of(db: State, resident_id: Text, placed: [Text]) -> Int {
  count.whole / (placed.count(id => db.endorsements.has(resident_id, id)) + 1)
}

// A private note gives each share that the count gave. `choices` is as `endorsing.mine` claims.
pub proof fn note_agrees_with_count(db: State, resident_id: Text, placed: [Text], choices: [Text]) {
  require every id: Text { choices.has(id) == db.endorsements.has(resident_id, id) }
  claim every held in representation.places_held(placed, db.wins.recent(), choices) {
    share_of(db, resident_id, placed[..held.position]) == count.whole / held.denominator
  }
}
