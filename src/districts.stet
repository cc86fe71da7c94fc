// A district is just a label that residents put on their suggestions.
import unicode
import ../share/city { citywide, district_key }
import ../share/visible { shows_something }
import ./access
import ./state { State }
import ./wording { District, Wording }

// Returns the districts in the order that they were first named.
export query all(db: State) -> List<Text> by anyone { named(db, except: "") }

// Spells the district as the board already does, so that "old mill" doesn't become a second one.
// `except` is a suggestion to ignore, so that its author can correct their own spelling.
pub fn respelled(db: State, typed: Wording, except: Str = "") -> Wording {
  name = unicode.trim(typed.district)
  key = district_key(name)
  if not shows_something(name) or key == district_key(citywide) {
    return Wording { ..typed, district: "" }
  }

  known = named(db, except).first_where(it => district_key(it) == key)
  Wording {
    ..typed,
    district: District.of(known else name) else panic("both came from a District"),
  }
}

fn named(db: State, except: Str) -> List<Text> {
  var districts = Set<Text>()
  db.suggestions.with_prefix("", (id, saved) => {
    district = saved.wording.district
    if id != except and district != "" and access.may_read(none, saved) { districts.add(district) }
  })

  var first_spellings = Map<Text, Text>()
  for name in districts { _ = first_spellings.get_or_insert(district_key(name), name) }

  first_spellings.values()
}
