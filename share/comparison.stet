// What it takes to compare the count with an ordinary board, which ranks by totals.
import ./count { Ballot }

pub fn fill_by_totals(suggestion_count: Size, ballots: [Ballot]) -> List<Int> {
  var ranked = heaviest_first(count.remaining_weights(suggestion_count, ballots, []))
  ranked.truncate(count.front_page_size)
  ranked
}

// Returns the suggestions' numbers. Ties go to the older one here too.
pub fn heaviest_first(weights: [Int]) -> List<Int> {
  List.filled_by(weights.size, i => Int(i)).sorted_by(i => (-weights[i], i))
}

// How many residents have at least one of their choices placed.
pub fn residents_reached(ballots: [Ballot], placed: [Int]) -> Size {
  ballots.count(ballot => count.choices_placed(ballot, placed) > 0)
}

expect fill_by_totals(3, [Set.of([2, 1]), Set.of([2, 0])]) == [2, 0, 1]
expect residents_reached([Set.of([0, 1]), Set.of([1]), Set.of([2])], [0, 1]) == 2
