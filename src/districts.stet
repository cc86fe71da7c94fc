// A district is just a label that residents put on their suggestions.
import unicode
import ../share/city { citywide, district_name }
import ../share/visible { shows_something }
import ./access
import ./state { State }
import ./wording { District, Wording }

// Returns the districts in the order that they were first named.
export query all(db: State) -> List<Text> by anyone { named(db, except: "") }

// The same, with every spelling that's saved for each, so that the page can give them one color.
export query with_spellings(db: State) -> List<List<Text>> by anyone { grouped(db, except: "") }

// Spells the district as the board already does, so that "old mill" doesn't become a second one.
// `except` is a suggestion to ignore, so that its author can correct their own spelling.
pub fn respelled(db: State, typed: Wording, except: Str = "") -> Wording {
  name = unicode.trim(typed.district)
  key = district_key(name)
  if not shows_something(name) or key == district_key(citywide) {
    return Wording { ..typed, district: "" }
  }

  known = named(db, except).first_where(it => district_key(it) == key)
  Wording {
    ..typed,
    district: District.of(known else name) else panic("both came from a District"),
  }
}

fn named(db: State, except: Str) -> List<Text> { grouped(db, except).map(names => names[0]) }

fn grouped(db: State, except: Str) -> List<List<Text>> {
  var districts = Set<Text>()
  db.suggestions.with_prefix("", (id, saved) => {
    district = saved.wording.district
    if id != except and district != "" and access.may_read(none, saved) { districts.add(district) }
  })

  var by_key = Map<Text, List<Text>>()
  for name in districts { by_key.get_or_insert(district_key(name), []).push(name) }

  by_key.values()
}

// Compare districts by this, which ignores capitals, spacing and invisible characters. Saved
// spellings can differ, as when a removed suggestion is reopened.
pub fn district_key(district: Str) -> Text {
  var shown = ""
  for char in district_name(district).chars {
    if not unicode.is_default_ignorable(char) or char == draws_backward { shown.push_char(char) }
  }

  unicode.name_key(unicode.words(shown).join(" "))
}

// If this were ignored too, whoever named a district first could have everyone's drawn backward.
const draws_backward: Char = '\u{202E}'
