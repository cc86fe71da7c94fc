// The front page. It's counted afresh from the saved rows, so there's no copy to go out of date.
// No query here is told who is asking, so everyone gets the same answer.
import ../share/count
import ../share/count { Ballot }
import ./cards { Card }
import ./state { State }

// `weight` is what the suggestion had when it won its place, in the units of `count.whole`.
pub data Place { card: Card, weight: Int }

pub data FrontPage { places: List<Place> }

export query front_page(db: State) -> FrontPage by anyone {
  tally = Tally(db)
  places = List.filled_by(tally.placed.size, place => {
    winner = tally.placed[place]
    Place { card: tally.card(db, winner), weight: tally.weights_for(place)[winner] }
  })

  FrontPage { places }
}

// A finished count. A suggestion's number is its position in `ids`.
type Tally { ids: List<Text>, ballots: List<Ballot>, placed: List<Int> }

fn Tally.new(db: State) -> Tally {
  ids = db.suggestions.all().keys()
  ballots = db.endorsements.nameless_ballots(ids)
  placed = count.fill_places(ids.size, ballots)
  Tally { ids, ballots, placed }
}

fn Tally.weights_for(self, place: Int) -> List<Int> {
  count.remaining_weights(@ids.size, @ballots, @placed[..place])
}

fn Tally.card(self, db: State, suggestion: Int) -> Card {
  id = @ids[suggestion]
  Card(db, id, db.suggestions.get(id) else panic("the ids came from this table"))
}
