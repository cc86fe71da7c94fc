// These carry what's proved of the count over from ballots and numbers to saved rows and ids.
part of ranking

spec fn Tally.winners(self) -> [Text] { @placed.map(suggestion => @ids[suggestion]) }

spec fn Tally.is_count_of(self, db: State) -> Bool {
  @has_weights_of(db) and is_front_page(db, @ids[..@wins], @winners()[@wins..])
}

spec fn Tally.has_weights_of(self, db: State) -> Bool {
  every place in 0..@placed.size {
    every suggestion, id in @ids {
      count.weight_of(suggestion, @ballots, @placed[..place])
        == remaining_weight(db, id, @winners()[..place])
    }
  }
}

spec fn lists_open_in_order(db: State, ids: [Text]) -> Bool {
  (every id: Text { ids.has(id) == (db.suggestions.row(id)?.status == :open) })
    and every j in 0..ids.size {
      every i in 0..j { ids[i] < ids[j] }
    }
}

// After the wins, the count was given what's open, and it began by placing the wins.
spec fn Tally.starts_from(self, db: State) -> Bool {
  lists_open_in_order(db, @ids[@wins..])
    and @ids.all_distinct(id => id)
    and every win in 0..@wins { @placed[win] == win }
}

// ## The places

proof fn count_gives_front_page(db: State, tally: Tally) {
  require tally.starts_from(db) and tally.has_weights_of(db)
  require tally.placed.size == min(tally.ids.size, tally.wins + 10)
  require every place in tally.wins..tally.placed.size {
    count.deserves_next_place(
      tally.ids.size,
      tally.ballots,
      tally.placed[..place],
      tally.placed[place],
    )
  }

  claim is_front_page(db, tally.ids[..tally.wins], tally.winners()[tally.wins..])

  winners = tally.winners()[tally.wins..]
  prove every place, winner in winners {
    wins_next_place(db, tally.ids[..tally.wins], winner, winners[..place])
  } by {
    place_is_won(db, tally, tally.wins + place)
  }

  pigeonhole(winners, id => id, tally.ids[tally.wins..])
}

proof fn place_is_won(db: State, tally: Tally, place: Int) {
  require tally.starts_from(db) and tally.has_weights_of(db)
  require tally.wins <= place < tally.placed.size
  require count.deserves_next_place(
    tally.ids.size,
    tally.ballots,
    tally.placed[..place],
    tally.placed[place],
  )
  claim wins_next_place(
    db,
    tally.ids[..tally.wins],
    tally.winners()[place],
    tally.winners()[tally.wins..place],
  )

  above = tally.winners()[tally.wins..place]
  prove tally.winners()[..tally.wins] == tally.ids[..tally.wins]
  prove tally.placed[place] >= tally.wins

  prove every suggestion in tally.wins..tally.ids.size {
    above.has(tally.ids[suggestion]) == tally.placed[..place].has(suggestion)
  }
}

proof fn marks_are_right(db: State, open: [Entry], places: [Place], placed: [Text]) {
  require lists_open_in_order(db, open.map(entry => entry.id))
  require every entry in open { entry.total == db.endorsements.total(entry.id) }
  require places.size == placed.size
  require every i, place in places {
    place.beats_a_bigger_one
      == open.any(rival => rival.total > place.card.supporters and not placed[..i].has(rival.id))
  }

  claim every i, place in places {
    place.beats_a_bigger_one == is_bigger_one_waiting(db, place.card, placed[..i])
  }
}

// ## The weights

proof fn weights_agree(db: State, tally: Tally) {
  require any owners: List<Text> {
    db.endorsements.are_ballots(tally.ballots, owners, tally.ids)
  }

  claim tally.has_weights_of(db)

  prove every owners: List<Text> {
    if db.endorsements.are_ballots(tally.ballots, owners, tally.ids) { tally.has_weights_of(db) }
  } by {
    prove every place in 0..tally.placed.size {
      every suggestion, id in tally.ids {
        count.weight_of(suggestion, tally.ballots, tally.placed[..place])
          == remaining_weight(db, id, tally.winners()[..place])
      }
    } by {
      ballots_add_up_as_owners(db, tally, owners, place, suggestion, owners.size)
      owners_add_up_as_pairs(db, owners, db.endorsements.pairs(), id, tally.winners()[..place])
    }
  }
}

proof fn ballots_add_up_as_owners(
  db: State,
  tally: Tally,
  owners: [Text],
  place: Int,
  suggestion: Int,
  counted: Int,
) {
  require db.endorsements.are_ballots(tally.ballots, owners, tally.ids)
  require 0 <= place < tally.placed.size and 0 <= suggestion < tally.ids.size
  require 0 <= counted <= owners.size
  claim count.weight_of(suggestion, tally.ballots[..counted], tally.placed[..place])
    == weight_by_owner(
      db,
      owners[..counted],
      db.endorsements.pairs(),
      tally.ids[suggestion],
      tally.winners()[..place],
    )

  if counted > 0 {
    ballots_add_up_as_owners(db, tally, owners, place, suggestion, counted - 1)
    holds_same_places(db, tally, tally.ballots[counted - 1], owners[counted - 1], place)
  }
}

proof fn holds_same_places(db: State, tally: Tally, ballot: Ballot, owner: Text, place: Int) {
  require every suggestion, id in tally.ids {
    ballot.has(suggestion) == db.endorsements.has(owner, id)
  }

  require 0 <= place <= tally.placed.size
  claim count.times_represented(ballot, tally.placed[..place])
    == tally.winners()[..place].count(id => db.endorsements.has(owner, id))

  if place > 0 { holds_same_places(db, tally, ballot, owner, place - 1) }
}

spec fn weight_by_owner(
  db: State,
  owners: [Text],
  pairs: [(Text, Text)],
  id: Text,
  placed: [Text],
) -> Int {
  owners.sum(owner => if pairs.has((owner, id)) { share_of(db, owner, placed) } else { 0 })
}

proof fn owners_add_up_as_pairs(
  db: State,
  owners: [Text],
  pairs: [(Text, Text)],
  id: Text,
  placed: [Text],
) {
  require owners.all_distinct(owner => owner) and pairs.all_distinct(pair => pair)
  require every pair in pairs { pair.1 != id or owners.has(pair.0) }
  claim weight_by_owner(db, owners, pairs, id, placed)
    == pairs.sum(pair => if pair.1 == id { share_of(db, pair.0, placed) } else { 0 })

  if pairs.size > 0 {
    (rest, last) = (pairs[..pairs.size - 1], pairs[pairs.size - 1])
    owners_add_up_as_pairs(db, owners, rest, id, placed)
    if last.1 == id and owners.find(last.0) is some(at) {
      sum_differs_at(
        owners,
        at,
        owner => if pairs.has((owner, id)) { share_of(db, owner, placed) } else { 0 },
        owner => if rest.has((owner, id)) { share_of(db, owner, placed) } else { 0 },
      )
    }
  }
}
