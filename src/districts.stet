// A district is just a label that residents put on their suggestions.
import unicode
import ../share/city { citywide, district_name }
import ../share/visible { bare, shows_something, tidied, without_controls }
import ./access
import ./state { State }
import ./wording { District, Title, Wording }

// Returns the districts in the order that they were first named.
export query all(db: State) -> List<Text> by anyone { named(db, except: "") }

// The same, with every spelling that's saved for each, so that the page can give them one color.
export query with_spellings(db: State) -> List<List<Text>> by anyone { grouped(db, except: "") }

// Returns the wording to save, whose title and district have no controls. It spells the district as
// the board already does, so that "old mill" doesn't become a second one. `except` is a suggestion
// to ignore, so that its author can correct their own spelling.
pub fn respelled(db: State, typed: Wording, except: Str = "") -> Wording {
  title = without_controls(typed.title)
  district = spelling(db, without_controls(typed.district), except)
  Wording {
    ..typed,
    title: Title.of(title) else panic("it's no longer, and a control shows nothing"),
    district: District.of(district) else panic("it's no longer than some District"),
  }
}

fn spelling(db: State, typed: Str, except: Str) -> Text {
  name = unicode.trim(typed)
  key = district_key(name)
  if not shows_something(name) or key == district_key(citywide) { return "" }
  known = named(db, except).first_where(it => district_key(it) == key) else return name

  // Someone else typed `known`, so its invisible characters come along only if `name` has the same.
  if folded(known) == folded(name) { return known }
  has_joiners = tidied(name) != bare(name)
  if has_joiners { name } else { bare(known) }
}

fn named(db: State, except: Str) -> List<Text> { grouped(db, except).map(names => name_of(names)) }

// Returns the name that each saved spelling is listed under.
pub fn names_by_spelling(db: State) -> Map<Text, Text> {
  var names = Map<Text, Text>()
  for spellings in grouped(db, except: "") {
    name = name_of(spellings)
    for saved in spellings { names[saved] = name }
  }

  names
}

// A district goes by its first spelling that has nothing hidden in it, if there is one.
fn name_of(spellings: [Text]) -> Text {
  spellings.first_where(it => tidied(it) == it) else spellings[0]
}

fn grouped(db: State, except: Str) -> List<List<Text>> {
  var districts = Set<Text>()
  db.suggestions.with_prefix("", (id, saved) => {
    district = saved.wording.district
    if id != except and district != "" and access.may_read(none, saved) { districts.add(district) }
  })

  var by_key = Map<Text, List<Text>>()
  for name in districts { by_key.get_or_insert(district_key(name), []).push(name) }

  by_key.values()
}

// Compare districts by this, which ignores spacing, invisible characters and all that `folded`
// does. Saved spellings can differ, as when a removed suggestion is reopened.
pub fn district_key(district: Str) -> Text {
  name = district_name(district)
  folded(name.split_text(draws_backward).list().map(run => bare(run)).join(draws_backward))
}

// Ignores capitals and the kind of apostrophe. Turkish pairs I with ı and İ with i, so those are
// all one letter, and Greek leaves its accents off capitals.
fn folded(name: Str) -> Text {
  var key = ""
  for char in unicode.name_key(name.replace("ı", "i")).replace("i\u{307}", "i").chars {
    if char is '‘' | '’' | 'ʼ' {
      key.push('\'')
    } else if unicode.script(char) is :greek {
      key.add(unicode.nfd("{char}").first_chars(1))
    } else {
      key.push_char(char)
    }
  }

  key
}

// An older district may have this, and then reads as a different name.
const draws_backward = "\u{202E}"
