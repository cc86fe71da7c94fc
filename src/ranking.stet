// The front page. It's counted afresh from the saved rows, so there's no copy to go out of date.
// No query here is told who is asking, so everyone gets the same answer.
// ranking_rules.stet has the terms that its claims use.
part ranking_rules
part proofs/ranking

import ../share/comparison
import ../share/count { Ballot, WinCount }
import ../share/representation
import ./cards { Card }
import ./state { State }

// `beats_a_bigger_one` is whether an open suggestion that's lower down, or has no place, has more
// supporters.
pub data Place { card: Card, beats_a_bigger_one: Bool }

// `districts_by_totals` has the district of each place that an ordinary board would have.
// `recent_wins` has the newest first.
pub data FrontPage { places: List<Place>, districts_by_totals: List<Text>, recent_wins: List<Card> }

export query front_page(db: State) -> FrontPage by anyone {
  claim succeeds and is_front_page(db, db.wins.recent(), result.places.map(place => place.card.id))
  claim succeeds and every place in result.places {
    place.card.is_true_of(db) and place.card.is_recent_win == db.wins.recent().has(place.card.id)
  }

  claim succeeds and result.recent_wins.map(card => card.id) == db.wins.recent()
  claim succeeds and every card in result.recent_wins { card.is_true_of(db) and card.is_recent_win }
  claim succeeds and every i, place in result.places {
    place.beats_a_bigger_one
      == is_bigger_one_waiting(db, place.card, result.places.map(it => it.card.id)[..i])
  }

  open = open_ids(db).map(id => Entry { id, total: db.endorsements.total(id) })
  by_totals = comparison.fill_by_totals(open.map(it => it.total)).map(number => open[number].id)
  placed = placed_ids(db)
  places = List.filled_by(placed.size, i => Place(card_of(db, placed[i]), open, above: placed[..i]))
  proof marks_are_right(db, open, places, placed)
  FrontPage {
    places,
    districts_by_totals: by_totals.map(id => card_of(db, id).wording.district),
    recent_wins: db.wins.recent().map(id => card_of(db, id)),
  }
}

data Entry { id: Text, total: Int }

fn Place.new(card: Card, open: [Entry], above: [Text]) -> Place {
  beats_a_bigger_one = open.any(rival => rival.total > card.supporters and not above.has(rival.id))
  Place { card, beats_a_bigger_one }
}

// The order is all that leaves the count. A weight, or a number of residents, would show how
// people's ballots overlap.
pub fn placed_ids(db: State) -> List<Text> {
  claim is_front_page(db, db.wins.recent(), result)

  tally = Tally(db)
  tally.placed[tally.wins..].map(suggestion => tally.ids[suggestion])
}

// A finished count. A suggestion's number is its position in `ids`. Both that and `placed`
// begin with the recent wins.
type Tally { ids: List<Text>, wins: WinCount, ballots: List<Ballot>, placed: List<Int> }
  claim @wins <= @placed.size and @wins <= @ids.size
  claim every winner in @placed { 0 <= winner < @ids.size }

fn open_ids(db: State) -> List<Text> {
  claim lists_open_in_order(db, result)

  db.suggestions.all_with_key(it => it.is_open, true).keys()
}

fn Tally.new(db: State) -> Tally {
  claim result.is_count_of(db) and result.ids[..result.wins] == db.wins.recent()

  wins = db.wins.recent()
  ids = wins + open_ids(db)
  for i, win in wins {
    if ids[i + 1..].has(win) {
      panic("a win is listed once, and `State.rules` keeps it retired")
    }
  }

  ballots = db.endorsements.nameless_ballots(ids)
  placed = count.fill_places(ids.size, ballots, wins: wins.size)
  tally = Tally { ids, wins: wins.size, ballots, placed }
  proof weights_agree(db, tally)
  proof count_gives_front_page(db, tally)
  tally
}

fn card_of(db: State, id: Str) -> Card {
  claim result.id == id and result.is_true_of(db)
  claim result.is_recent_win == db.wins.recent().has(id)

  Card(db, id, db.suggestions.get(id) else panic("the ids came from this table"))
}
