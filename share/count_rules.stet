// The brief's rule, written for the prover. None of this runs, and it shares no helper with the
// code that it judges.
part of count

pub spec fn times_represented(ballot: Ballot, placed: [Int]) -> Int {
  placed.count(suggestion => ballot.has(suggestion))
}

// An endorsement counts as a half once one of its owner's choices is placed, a third after two, and
// so on. Here and below, `placed` begins with the recent wins.
pub spec fn weight_of(suggestion: Int, ballots: [Ballot], placed: [Int]) -> Int {
  ballots.sum(ballot => if ballot.has(suggestion) {
    whole / (times_represented(ballot, placed) + 1)
  } else {
    0
  })
}

// That division never rounds while there's a place to fill, so weights compare as exact fractions.
pub proof fn shares_are_exact(ballot: Ballot, placed: [Int]) {
  require placed.size < max_recent_wins + front_page_size
  claim whole > 0 and whole % (times_represented(ballot, placed) + 1) == 0
}

// The winner has no place yet, and each other suggestion without one is lighter, or else just as
// heavy and newer.
pub spec fn deserves_next_place(
  suggestion_count: Int,
  ballots: [Ballot],
  placed: [Int],
  winner: Int,
) -> Bool {
  winning_weight = weight_of(winner, ballots, placed)
  0 <= winner < suggestion_count and not placed.has(winner) and every rival in 0..suggestion_count {
    placed.has(rival)
      or weight_of(rival, ballots, placed) < winning_weight
      or (weight_of(rival, ballots, placed) == winning_weight and winner <= rival)
  }
}

// The same, for weights that have been added up. There's no leader once everything has a place.
spec fn leads(leader: Int?, weights: [Int], placed: [Int]) -> Bool {
  best = leader else return every rival in 0..weights.size { placed.has(rival) }
  0 <= best < weights.size
    and not placed.has(best)
    and (every rival, weight in weights {
      placed.has(rival) or weight < weights[best] or (weight == weights[best] and best <= rival)
    })
}

// ## The harm that the rule is there to prevent

// A large group can't crowd out a smaller one. If all of a winner's supporters hold `held` places
// or recent wins, they have to outnumber by `held + 1` to one the people who have none and agree on
// something else. So to take a second place they must be twice as many, and so on.
pub proof fn nobody_is_crowded_out(
  suggestion_count: Size,
  ballots: [Ballot],
  placed: [Int],
  winner: Int,
  rival: Int,
  held: Size,
) {
  require deserves_next_place(suggestion_count, ballots, placed, winner)
  require 0 <= rival < suggestion_count and not placed.has(rival)
  require held < max_recent_wins + front_page_size
  require every ballot in ballots {
    not ballot.has(winner) or times_represented(ballot, placed) >= held
  }

  claim supporters(winner, ballots) >= (held + 1) * unheard_supporters(rival, ballots, placed)

  weight_is_at_most(winner, ballots, placed, held)
  weight_is_at_least(rival, ballots, placed)
}

spec fn supporters(suggestion: Int, ballots: [Ballot]) -> Int {
  ballots.count(ballot => ballot.has(suggestion))
}

spec fn unheard_supporters(suggestion: Int, ballots: [Ballot], placed: [Int]) -> Int {
  ballots.count(ballot => ballot.has(suggestion) and times_represented(ballot, placed) == 0)
}

proof fn weight_is_at_most(suggestion: Int, ballots: [Ballot], placed: [Int], held: Size) {
  require every ballot in ballots {
    not ballot.has(suggestion) or times_represented(ballot, placed) >= held
  }

  claim weight_of(suggestion, ballots, placed) * (held + 1)
    <= whole * supporters(suggestion, ballots)

  if ballots.size > 0 {
    weight_is_at_most(suggestion, ballots[..ballots.size - 1], placed, held)
  }
}

proof fn weight_is_at_least(suggestion: Int, ballots: [Ballot], placed: [Int]) {
  claim weight_of(suggestion, ballots, placed)
    >= whole * unheard_supporters(suggestion, ballots, placed)

  if ballots.size > 0 {
    weight_is_at_least(suggestion, ballots[..ballots.size - 1], placed)
  }
}
