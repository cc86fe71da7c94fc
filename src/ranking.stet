// The front page. It's counted afresh from the saved rows, so there's no copy to go out of date.
// No query here is told who is asking, so everyone gets the same answer.
// ranking_rules.stet has the terms that its claims use.
part ranking_rules
part proofs/ranking

import ../share/comparison
import ../share/count { Ballot }
import ../share/representation
import ./cards { Card }
import ./state { State }

// `weight` is what the suggestion had when it won its place, in the units of `count.whole`.
pub data Place { card: Card, weight: Int }

// `voters` is how many residents endorse an open suggestion, and `reached` is how many of those
// have a choice among the places.
pub data FrontPage { places: List<Place>, voters: Int, reached: Int, by_totals: ByTotals }

// The front page that an ordinary board would have, with each place's district.
pub data ByTotals { districts: List<Text>, reached: Int }

export query front_page(db: State) -> FrontPage by anyone {
  claim succeeds and is_front_page(db, result.places.map(place => place.card.id))
  claim succeeds and every i, place in result.places {
    place.weight == remaining_weight(db, place.card.id, result.places.map(it => it.card.id)[..i])
  }

  claim succeeds and every place in result.places { place.card.is_true_of(db) }

  tally = Tally(db)
  FrontPage {
    places: tally.places(db),
    voters: tally.ballots.size,
    reached: comparison.residents_reached(tally.ballots, tally.placed),
    by_totals: by_totals(db, tally),
  }
}

fn by_totals(db: State, tally: Tally) -> ByTotals {
  placed = comparison.fill_by_totals(tally.ids.size, tally.ballots)
  ByTotals {
    districts: placed.map(suggestion => tally.card(db, suggestion).wording.district),
    reached: comparison.residents_reached(tally.ballots, placed),
  }
}

// The contest for one place. The winner comes first.
pub data Round { leaders: List<Contender> }

// `supporters_by_places[n]` is how many of its supporters already held n places.
pub data Contender { card: Card, weight: Int, supporters_by_places: List<Int> }

const runners_up_shown = 4

export query rounds(db: State) -> List<Round> by anyone {
  claim succeeds and are_rounds(db, result)
  claim succeeds and every round in result { round.has_true_cards(db) }

  tally = Tally(db)
  all = List.filled_by(tally.placed.size, place => tally.round(db, place))
  prove winners_of(all) == tally.winners()
  all
}

pub fn placed_ids(db: State) -> List<Text> {
  claim is_front_page(db, result)

  tally = Tally(db)
  tally.placed.map(suggestion => tally.ids[suggestion])
}

// A finished count. A suggestion's number is its position in `ids`.
type Tally { ids: List<Text>, ballots: List<Ballot>, placed: List<Int> }
  claim every winner in @placed { 0 <= winner < @ids.size }

fn open_ids(db: State) -> List<Text> {
  claim lists_open_in_order(db, result)

  db.suggestions.all_with_key(it => it.is_open, true).keys()
}

fn Tally.new(db: State) -> Tally {
  claim result.is_count_of(db)

  ids = open_ids(db)
  ballots = db.endorsements.nameless_ballots(ids)
  placed = count.fill_places(ids.size, ballots)
  tally = Tally { ids, ballots, placed }
  proof weights_agree(db, tally)
  proof count_gives_front_page(db, tally)
  tally
}

fn Tally.places(self, db: State) -> List<Place> {
  proved require @is_count_of(db)
  claim result.map(place => place.card.id) == @winners()
  claim every i, place in result {
    place.weight == remaining_weight(db, place.card.id, @winners()[..i])
  }

  claim every place in result { place.card.is_true_of(db) }

  List.filled_by(@placed.size, place => {
    winner = @placed[place]
    Place { card: @card(db, winner), weight: @weights_for(place)[winner] }
  })
}

fn Tally.weights_for(self, place: Int) -> List<Int> {
  require 0 <= place < @placed.size
  claim every suggestion, weight in result {
    weight == count.weight_of(suggestion, @ballots, @placed[..place])
  }

  count.remaining_weights(@ids.size, @ballots, @placed[..place])
}

fn Tally.round(self, db: State, place: Int) -> Round {
  proved require @is_count_of(db) and 0 <= place < @placed.size
  claim result.leaders.first()?.card.id == @winners()[place]
  claim result.has_true_cards(db)
  claim every leader in result.leaders {
    leader.weight == remaining_weight(db, leader.card.id, @winners()[..place])
  }

  weights = @weights_for(place)
  var runners_up = comparison.heaviest_first(weights).filter(it => not @placed[..=place].has(it))
  runners_up.truncate(runners_up_shown)

  leaders = ([@placed[place]] + runners_up).map(suggestion => Contender {
    card: @card(db, suggestion),
    weight: weights[suggestion],
    supporters_by_places: @supporters_by_places(suggestion, place),
  })

  Round { leaders }
}

fn Tally.supporters_by_places(self, suggestion: Int, place: Int) -> List<Int> {
  var supporters = List.filled(place + 1, 0)
  for ballot in @ballots {
    if ballot.has(suggestion) {
      supporters[count.choices_placed(ballot, @placed[..place])] += 1
    }
  }

  supporters
}

fn Tally.card(self, db: State, suggestion: Int) -> Card {
  claim @ids.get(suggestion) == result.id
  claim result.is_true_of(db)

  id = @ids[suggestion]
  Card(db, id, db.suggestions.get(id) else panic("the ids came from this table"))
}
