// The count that fills the front page. It knows nothing of names, titles or districts. Suggestions
// are numbered from 0, oldest first, and a ballot has the numbers that one resident endorses.
// count_rules.stet says what's proved of it.
part count_rules

pub const front_page_size = 10

// Weights are whole numbers of 2,520ths of an endorsement. Every number from 1 to 10 divides 2,520,
// so a half, a third and so on down to a tenth are all exact.
pub const whole = 2_520

pub type Ballot = Set<Int>

// Returns the suggestions that have a place, from first to last.
pub fn fill_places(suggestion_count: Size, ballots: [Ballot]) -> List<Int> {
  claim result.size == min(suggestion_count, 10)
  claim every place, winner in result {
    deserves_next_place(suggestion_count, ballots, result[..place], winner)
  }

  var placed = List<Int>()
  for filled in 0..min(suggestion_count, front_page_size) {
    invariant placed.size == filled
    invariant every place, winner in placed {
      deserves_next_place(suggestion_count, ballots, placed[..place], winner)
    }

    weights = remaining_weights(suggestion_count, ballots, placed)
    placed.push(heaviest(weights, placed) else panic("there are no more places than suggestions"))
  }

  placed
}

// Returns each suggestion's weight, once those in `placed` have their places.
pub fn remaining_weights(suggestion_count: Size, ballots: [Ballot], placed: [Int]) -> List<Int> {
  claim result.size == suggestion_count
  claim every suggestion, weight in result { weight == weight_of(suggestion, ballots, placed) }

  var weights = List.filled(suggestion_count, 0)
  for counted, ballot in ballots {
    invariant every i, weight in weights { weight == weight_of(i, ballots[..counted], placed) }

    share = whole / (choices_placed(ballot, placed) + 1)
    spec earlier = weights
    for suggestion in ballot {
      invariant every i, weight in weights {
        weight == earlier[i] + (if ballot.has(i) and not _rest.has(i) { share } else { 0 })
      }

      weights[suggestion] += share
    }
  }

  weights
}

pub fn choices_placed(ballot: Ballot, placed: [Int]) -> Size {
  placed.count(suggestion => ballot.has(suggestion))
}

// Only a strictly heavier suggestion takes the lead, so a tie stays with the older one.
fn heaviest(weights: [Int], placed: [Int]) -> Int? {
  claim leads(result, weights, placed)

  var leader: Int? = none
  for suggestion, weight in weights {
    if placed.has(suggestion) { continue }
    if leader is some(so_far) and weight <= weights[so_far] { continue }
    leader = suggestion
  }

  leader
}
