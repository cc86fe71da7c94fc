// A district is just a label that residents put on their suggestions. One can be saved in several
// spellings, as when a removed suggestion is reopened, and spelling.stet says which are the same.
import unicode
import ../share/city { citywide }
import ../share/clean
import ../share/visible { shows_something }
import ./access
import ./spelling
import ./state { State }

// Returns the districts in the order that they were first named.
export query all(db: State) -> List<Text> by anyone {
  on_board(db).map((_, district) => district.name())
}

// The same, with every spelling that's saved for each, so that the page can give them one color.
export query with_spellings(db: State) -> List<List<Text>> by anyone {
  on_board(db).map((_, district) => district.spellings)
}

// A district as the board lists it. It has at least one spelling, and the oldest comes first.
pub type Listed { pub readonly spellings: List<Text> }

// A district goes by its first spelling that has nothing hidden in it, if there is one.
pub fn Listed.name(self) -> Text {
  @spellings.first_where(it => clean.for_showing(it) == it) else @spellings[0]
}

// Returns the districts, keyed by `spelling.for_comparing`. It goes by the suggestions that anyone
// may read, apart from one whose id is `ignoring`. The whole city isn't among them.
pub fn on_board(db: State, ignoring: Str? = none) -> Map<Text, Listed> {
  var spellings = Set<Text>()
  db.suggestions.with_prefix("", (id, saved) => {
    district = saved.wording.district
    if ignoring != id and district != "" and access.may_read(none, saved) {
      spellings.add(district)
    }
  })

  var districts = Map<Text, Listed>()
  for it in spellings {
    districts.get_or_insert(spelling.for_comparing(it), Listed { spellings: [] }).spellings.push(it)
  }

  districts
}

// Spells a district as the board already does, so that "old mill" doesn't become a second one. The
// whole city is spelled as nothing.
pub fn respelled(db: State, typed: Str, ignoring: Str? = none) -> Text {
  name = unicode.trim(typed)
  key = spelling.for_comparing(name)
  if not shows_something(name) or key == spelling.for_comparing(citywide) { return "" }
  districts = on_board(db, ignoring)
  known = districts.get(key) else return name
  spelling.following(known.name(), name)
}
