// `size` residents who all endorse the same suggestions.
fn group(size: Size, choices: [Int]) -> List<Ballot> { List.filled(size, Set.of(choices)) }

fn ten_from(first: Int) -> List<Int> { List.filled_by(10, i => first + i) }

test "an empty board has no places, and one without endorsements goes by age" {
  expect fill_places(0, []).is_empty()
  expect fill_places(3, []) == [0, 1, 2]
  expect fill_places(12, group(2, [])) == ten_from(0)
}

test "a smaller group gets a place before a larger one gets its second" {
  expect fill_places(4, group(5, [0, 1, 2]) + group(3, [3])) == [0, 3, 1, 2]
}

test "an endorsement counts as a half after one choice is placed, and a third after two" {
  ballots = group(1, [0, 1, 2])
  expect remaining_weights(4, ballots, [3])[2] == whole
  expect remaining_weights(4, ballots, [0])[2] * 2 == whole
  expect remaining_weights(4, ballots, [0, 3, 1])[2] * 3 == whole
}

// In floating point, ten tenths add up to just under 1, and nine ninths to just over.
test "ten tenths and nine ninths each tie with one, and the older suggestion wins" {
  expect fill_places(11, group(10, ten_from(0)) + group(1, [10]))[9] == 9
  expect fill_places(11, group(9, ten_from(1)) + group(1, [0]))[8] == 0
}

test "a win counts as a choice that's already placed, and uses none of the ten places" {
  expect fill_places(3, group(5, [0, 1]) + group(3, [2]), wins: 1) == [0, 2, 1]
  expect fill_places(14, [], wins: 3) == [0, 1, 2] + ten_from(3)
  expect fill_places(2, group(1, [0]), wins: 2) == [0, 1]
}

// The larger group has ten wins and `held` places, so one more resident just ties with it.
test "every share from an eleventh to a twentieth is exact" {
  held = each(0..10)
  size = Size(11 + held)
  rival_is_older = group(size, ten_from(0) + ten_from(11)) + group(1, [10])
  expect fill_places(21, rival_is_older, wins: 10).find(10) == 10 + held

  rival_is_newer = group(size, ten_from(0) + ten_from(10)) + group(1, [20])
  expect fill_places(21, rival_is_newer, wins: 10)[10 + held] == 10 + held
}

type GroupSize = Size where it <= 60

test "groups that endorse only their own ideas each get their share of the places, rounded down" (
  sizes: [GroupSize; 4],
) {
  var ballots = List<Ballot>()
  for i, size in sizes { ballots += group(size, ten_from(i * 10)) }

  placed = fill_places(40, ballots)
  for i, size in sizes {
    places_won = placed.count(suggestion => suggestion / 10 == i)
    if size > 0 { expect places_won >= size * 10 / ballots.size }
  }
}
