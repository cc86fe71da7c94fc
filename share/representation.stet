// What a resident's private note says.

// A place that went to one of their choices. Their endorsement counted as 1/`denominator` there.
pub data HeldPlace { key position: Int, denominator: Int }

// Their endorsements count as 1 over this until one of them has a place. `wins` has the ids of
// everyone's recent wins.
pub fn first_denominator(wins: [Text], choices: [Text]) -> Int {
  1 + wins.count(id => choices.has(id))
}

// `placed` has the ids on the front page, from first to last.
pub fn places_held(placed: [Text], wins: [Text], choices: [Text]) -> List<HeldPlace> {
  claim result.map(held => held.position)
    == range_list(0, placed.size).filter(position => choices.has(placed[position]))
  claim every held in result {
    0 <= held.position < placed.size
      and held.denominator == 1 + (wins + placed[..held.position]).count(id => choices.has(id))
  }

  var held = List<HeldPlace>()
  for position, id in placed {
    if choices.has(id) {
      held.push(HeldPlace { position, denominator: first_denominator(wins, choices) + held.size })
    }
  }

  held
}

expect places_held([], [], ["a"]).is_empty() and places_held(["a"], [], []).is_empty()

expect places_held(["c", "b", "a"], [], ["a", "c", "unplaced"])
  == [HeldPlace { position: 0, denominator: 1 }, HeldPlace { position: 2, denominator: 2 }]

expect places_held(["a"], ["won", "not mine"], ["a", "won"])
  == [HeldPlace { position: 0, denominator: 2 }]
