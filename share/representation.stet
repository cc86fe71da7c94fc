// What a resident's private note says.

// A place that went to one of their choices. Their endorsement counted as 1/`denominator` there.
pub data HeldPlace { key position: Int, denominator: Int }

// `placed` has the ids on the front page, from first to last.
pub fn places_held(placed: [Text], choices: [Text]) -> List<HeldPlace> {
  claim result.map(held => held.position)
    == range_list(0, placed.size).filter(position => choices.has(placed[position]))
  claim every held in result {
    0 <= held.position < placed.size
      and held.denominator == 1 + placed[..held.position].count(id => choices.has(id))
  }

  var held = List<HeldPlace>()
  for position, id in placed {
    if choices.has(id) {
      held.push(HeldPlace { position, denominator: held.size + 1 })
    }
  }

  held
}

expect places_held([], ["a"]).is_empty() and places_held(["a"], []).is_empty()

expect places_held(["c", "b", "a"], ["a", "c", "unplaced"])
  == [HeldPlace { position: 0, denominator: 1 }, HeldPlace { position: 2, denominator: 2 }]
