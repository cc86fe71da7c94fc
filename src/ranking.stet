// The front page. It's counted afresh from the saved rows, so there's no copy to go out of date.
// No query here is told who is asking, so everyone gets the same answer.
import ../share/comparison
import ../share/count { Ballot }
import ./cards { Card }
import ./state { State }

// `weight` is what the suggestion had when it won its place, in the units of `count.whole`.
pub data Place { card: Card, weight: Int }

// `voters` is how many residents endorse an open suggestion, and `reached` is how many of those
// have a choice among the places.
pub data FrontPage { places: List<Place>, voters: Int, reached: Int, by_totals: ByTotals }

// The front page that an ordinary board would have, with each place's district.
pub data ByTotals { districts: List<Text>, reached: Int }

export query front_page(db: State) -> FrontPage by anyone {
  tally = Tally(db)
  places = List.filled_by(tally.placed.size, place => {
    winner = tally.placed[place]
    Place { card: tally.card(db, winner), weight: tally.weights_for(place)[winner] }
  })

  FrontPage {
    places,
    voters: tally.ballots.size,
    reached: comparison.residents_reached(tally.ballots, tally.placed),
    by_totals: by_totals(db, tally),
  }
}

fn by_totals(db: State, tally: Tally) -> ByTotals {
  placed = comparison.fill_by_totals(tally.ids.size, tally.ballots)
  ByTotals {
    districts: placed.map(suggestion => tally.card(db, suggestion).wording.district),
    reached: comparison.residents_reached(tally.ballots, placed),
  }
}

// The contest for one place. The winner comes first.
pub data Round { leaders: List<Contender> }

// `supporters_by_places[n]` is how many of its supporters already held n places.
pub data Contender { card: Card, weight: Int, supporters_by_places: List<Int> }

const runners_up_shown = 4

export query rounds(db: State) -> List<Round> by anyone {
  tally = Tally(db)
  List.filled_by(tally.placed.size, place => tally.round(db, place))
}

pub fn placed_ids(db: State) -> List<Text> {
  tally = Tally(db)
  tally.placed.map(suggestion => tally.ids[suggestion])
}

// A finished count. A suggestion's number is its position in `ids`.
type Tally { ids: List<Text>, ballots: List<Ballot>, placed: List<Int> }

fn open_ids(db: State) -> List<Text> {
  claim every id: Text { result.has(id) == (db.suggestions.row(id)?.status == :open) }
  claim every j in 0..result.size {
    every i in 0..j { result[i] < result[j] }
  }

  db.suggestions.all_with_key(it => it.is_open, true).keys()
}

fn Tally.new(db: State) -> Tally {
  ids = open_ids(db)
  ballots = db.endorsements.nameless_ballots(ids)
  placed = count.fill_places(ids.size, ballots)
  Tally { ids, ballots, placed }
}

fn Tally.weights_for(self, place: Int) -> List<Int> {
  count.remaining_weights(@ids.size, @ballots, @placed[..place])
}

fn Tally.round(self, db: State, place: Int) -> Round {
  weights = @weights_for(place)
  var runners_up = comparison.heaviest_first(weights).filter(it => not @placed[..=place].has(it))
  runners_up.truncate(runners_up_shown)

  leaders = ([@placed[place]] + runners_up).map(suggestion => Contender {
    card: @card(db, suggestion),
    weight: weights[suggestion],
    supporters_by_places: @supporters_by_places(suggestion, place),
  })

  Round { leaders }
}

fn Tally.supporters_by_places(self, suggestion: Int, place: Int) -> List<Int> {
  var supporters = List.filled(place + 1, 0)
  for ballot in @ballots {
    if ballot.has(suggestion) {
      supporters[count.choices_placed(ballot, @placed[..place])] += 1
    }
  }

  supporters
}

fn Tally.card(self, db: State, suggestion: Int) -> Card {
  id = @ids[suggestion]
  Card(db, id, db.suggestions.get(id) else panic("the ids came from this table"))
}
