// A district is just a label that residents put on their suggestions.
import ./access
import ./state { State }

// Returns the districts in the order that they were first named.
export query all(db: State) -> List<Text> by anyone {
  var districts = Set<Text>()
  for row in db.suggestions.all() {
    saved = row.value()
    district = saved.wording.district
    if access.may_read(none, saved) and not district.is_empty() { districts.add(district) }
  }

  districts.keys()
}
