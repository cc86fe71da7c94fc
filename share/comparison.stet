// What it takes to compare the count with an ordinary board, which ranks by totals.
import ./count { Ballot }

// Returns the numbers of the suggestions that would have a place. Ties go to the older one here
// too.
pub fn fill_by_totals(totals: [Int]) -> List<Int> {
  var ranked = List.filled_by(totals.size, i => Int(i)).sorted_by(i => (-totals[i], i))
  ranked.truncate(count.front_page_size)
  ranked
}

// How many residents have at least one of their choices placed.
pub fn residents_reached(ballots: [Ballot], placed: [Int]) -> Size {
  ballots.count(ballot => count.choices_placed(ballot, placed) > 0)
}

expect fill_by_totals([1, 1, 2]) == [2, 0, 1]
expect residents_reached([Set.of([0, 1]), Set.of([1]), Set.of([2])], [0, 1]) == 2
