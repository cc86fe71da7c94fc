// A district is just a label that residents put on their suggestions.
import ./state { State }

// Returns the districts in the order that they were first named.
export query all(db: State) -> List<Text> by anyone {
  var districts = Set<Text>()
  for row in db.suggestions.all() {
    district = row.value().wording.district
    if not district.is_empty() { districts.add(district) }
  }

  districts.keys()
}
