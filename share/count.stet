// The count that fills the front page. It knows nothing of names, titles or districts. Suggestions
// are numbered from 0, oldest first, and a ballot has the numbers that one resident endorses.
// Recent wins take the first numbers, if there are any, and the count treats them as already
// placed. count_rules.stet says what's proved of it.
part count_rules

pub const front_page_size = 10
pub const max_recent_wins = 10

// The weight of a full endorsement. Ten wins and nine places make it a twentieth, and every number
// from 1 to 20 divides this, so all the shares are exact.
pub const whole = 232_792_560

pub type WinCount = Size where it <= max_recent_wins

pub type Ballot = Set<Int>

// Returns the wins, and then the suggestions that have a place, from first to last.
pub fn fill_places(suggestion_count: Size, ballots: [Ballot], wins: WinCount = 0) -> List<Int> {
  require wins <= suggestion_count
  claim result.size == min(suggestion_count, wins + 10)
  claim every win in 0..wins { result[win] == win }
  claim every place in wins..result.size {
    deserves_next_place(suggestion_count, ballots, result[..place], result[place])
  }

  var placed = List.filled_by(wins, win => Int(win))
  for filled in wins..min(suggestion_count, wins + front_page_size) {
    invariant placed.size == filled
    invariant every place in wins..placed.size {
      deserves_next_place(suggestion_count, ballots, placed[..place], placed[place])
    }

    weights = remaining_weights(suggestion_count, ballots, placed)
    placed.push(heaviest(weights, placed) else panic("there are no more places than suggestions"))
  }

  placed
}

// Returns each suggestion's weight, once those in `placed` have their places.
pub fn remaining_weights(suggestion_count: Size, ballots: [Ballot], placed: [Int]) -> List<Int> {
  claim result.size == suggestion_count
  claim every suggestion, weight in result { weight == weight_of(suggestion, ballots, placed) }

  var weights = List.filled(suggestion_count, 0)
  for counted, ballot in ballots {
    invariant every i, weight in weights { weight == weight_of(i, ballots[..counted], placed) }

    share = whole / (choices_placed(ballot, placed) + 1)
    spec earlier = weights
    for suggestion in ballot {
      invariant every i, weight in weights {
        weight == earlier[i] + (if ballot.has(i) and not _rest.has(i) { share } else { 0 })
      }

      weights[suggestion] += share
    }
  }

  weights
}

pub fn choices_placed(ballot: Ballot, placed: [Int]) -> Size {
  placed.count(suggestion => ballot.has(suggestion))
}

// Only a strictly heavier suggestion takes the lead, so a tie stays with the older one.
fn heaviest(weights: [Int], placed: [Int]) -> Int? {
  claim leads(result, weights, placed)

  var leader: Int? = none
  for suggestion, weight in weights {
    if placed.has(suggestion) { continue }
    if leader is some(so_far) and weight <= weights[so_far] { continue }
    leader = suggestion
  }

  leader
}
