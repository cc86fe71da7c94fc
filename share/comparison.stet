// What it takes to compare the count with an ordinary board, which ranks by totals.
import ./count { Ballot }

// Ties go to the older suggestion here too.
pub fn fill_by_totals(suggestion_count: Size, ballots: [Ballot]) -> List<Int> {
  totals = count.remaining_weights(suggestion_count, ballots, [])
  var ranked = List.filled_by(suggestion_count, i => Int(i))
  ranked.sort_by(suggestion => (-totals[suggestion], suggestion))
  ranked.truncate(count.front_page_size)
  ranked
}

// How many residents have at least one of their choices placed.
pub fn residents_reached(ballots: [Ballot], placed: [Int]) -> Size {
  ballots.count(ballot => count.choices_placed(ballot, placed) > 0)
}

expect fill_by_totals(3, [Set.of([2, 1]), Set.of([2, 0])]) == [2, 0, 1]
expect residents_reached([Set.of([0, 1]), Set.of([1]), Set.of([2])], [0, 1]) == 2
