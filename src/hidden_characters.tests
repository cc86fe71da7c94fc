// Characters that can't be seen, in titles, districts and searches.
import calls
import test_tabs { css, open_tab }
import unicode
import server/scenarios { anonymous }
import ./account { joined, signed_in }
import ./districts
import ./main { play }
import ./model { Idea }
import ./shown { titles }
import ./suggestions { card, posted, rewording, wording_to_save }
import ./wording { District, Title, Wording }
import ./browsing

with scenarios

test "a district doesn't take on someone else's hidden characters" with test_tabs {
  play(() => {
    (ann, bo, ed) = (joined("ann"), joined("bo"), joined("ed"))
    ids = [
      posted(
        ed,
        "Mill race",
        "\u{202B}O\u{200F}l\u{200F}d\u{200F} \u{200F}M\u{200F}i\u{200F}l\u{200F}l",
      ),
      posted(bo, "Library", "Old Mill"),
      posted(ann, "Towpath", "River\u{200B}side"),
      posted(bo, "Ferry", "Riverside"),
    ]

    expect ids.map(id => Text(card(id).wording.district))
      == ["Old Mill", "Old Mill", "River\u{200B}side", "Riverside"]

    tab = open_tab("/suggestions")
    expect tab.texts(css("[aria-label=District] option"))
      == ["All districts", "Old Mill", "Riverside"]
    tab.type("District", "Old Mill")
    expect titles(tab) == ["Library", "Mill race"]
    tab.type("District", "Riverside")
    expect titles(tab) == ["Ferry", "Towpath"]
    expect titles(open_tab("/suggestions?search=riverside")) == ["Ferry", "Towpath"]
  })
}

const typed_and_saved: List<(Title, Title)> = [
  ("\u{202E}New library", "New library"),
  ("New\nlibrary", "New library"),
  ("New\r\nlibrary", "New library"),
  ("New\u{0} library", "New library"),
  ("کتاب\u{200C}خانه", "کتاب\u{200C}خانه"),
  ("👨\u{200D}👩\u{200D}👧 park", "👨\u{200D}👩\u{200D}👧 park"),
]

test "a title is saved on one line, with no controls, and details keep their line breaks" {
  (title, saved) = each(typed_and_saved)
  play(() => {
    ann = joined("ann")
    id = ann.send(Server.suggestions.post(Wording { title, details: "One.\nTwo." }))
    expect card(id).wording == Wording { title: saved, details: "One.\nTwo." }

    other = posted(ann, "Benches")
    _ = ann.send(rewording(other, title))
    expect card(other).wording.title == saved
  })
}

test "a search finds a word that has an invisible character in it" with test_tabs {
  play(() => {
    _ = posted(joined("ann"), "New lib\u{200B}rary")
    expect titles(open_tab("/suggestions?search=library")).size == 1
  })
}

// ## Any hidden character

fn chars_with(property: Str) -> List<Char> {
  ranges = unicode.property_ranges(property) else panic("Unicode has that property")
  var chars = List<Char>()
  for ends in ranges.chunks(2) {
    for code in ends[0]..=ends[1] { chars.push(Char.of(u32(code)) else panic("it's valid")) }
  }

  chars
}

test "a line break or a tab is saved as a space, any other control is dropped, and the rest stay" {
  play(() => {
    ann = joined("ann")
    id = posted(ann, "Benches")
    (breaks, joiners) = ("\t\n\u{B}\u{C}\r\u{85}\u{2028}\u{2029}", "\u{200C}\u{200D}\u{FE0F}")
    dropped =
      (chars_with("Cc") + chars_with("Bidi_Control")).filter(it => not breaks.contains("{it}"))
    for batch in (breaks.chars.list() + dropped + joiners.chars.list()).chunks(15) {
      typed = batch.map(char => "x{char}").join("") + "x"
      due = batch.map(char => {
        if dropped.has(char) { "x" } else if breaks.contains("{char}") { "x " } else { "x{char}" }
      })

      saved = ann.send(Server.suggestions.reword(id, calls.Edit.of(card(id).wording, both(typed))))
      expect saved == both(due.join("") + "x") and card(id).wording == saved
    }
  })
}

fn both(text: Str) -> Wording {
  Wording {
    title: Title.of(text) else panic("it's short"),
    district: District.of(text) else panic("it's short"),
  }
}

const invisibles =
  "\u{200B}\u{200C}\u{200D}\u{AD}\u{FEFF}\u{FE0F}\u{3164}\u{E0041}\u{200F}\u{202B}\u{0}"

type Invisible = Int where 0 <= it < 11
type Position = Int where 0 <= it < 7
type Name = latin | persian | emoji

// A district's name, with invisible characters after some of its own.
data Spelling { is_upper: Bool, has_wide_space: Bool, hidden: [(Position, Invisible)?; 2] }

fn Spelling.of(self, name: Name) -> District {
  plain = match name {
    :latin => "Old Mill"
    :persian => "کتاب خانه"
    :emoji => "👨👩👧 park"
  }

  var text = ""
  for at, char in (if @is_upper { unicode.upper(plain) } else { plain }).chars.list() {
    text.push_char(if char == ' ' and @has_wide_space { '\u{2003}' } else { char })
    for entry in @hidden {
      if entry is some((position, which)) and position == at {
        text.push_char(invisibles.chars.list()[which])
      }
    }
  }

  District.of(text) else panic("it's short")
}

// Whether `text` is all there in `whole`, in order, though perhaps with more in between.
fn is_within(text: Str, whole: Str) -> Bool {
  var rest = whole
  for char in text.chars { rest = rest.cut_text("{char}").1 else return false }
  true
}

// Older boards can have any spelling, so the others' are saved just as they are.
test "whatever others have saved, my district has nothing in it that I didn't type" (
  name: Name,
  others: List<Spelling>,
  mine: Spelling,
) {
  board = List.filled_by(others.size, i => Idea { id: i.zero_pad(6), district: others[i].of(name) })
  typed = mine.of(name)
  saved = wording_to_save(model.saved(board), Wording { title: "A", district: typed }).district
  expect is_within(comparable(saved), comparable(typed))
  expect is_within(comparable(Spelling { ..mine, hidden: [none; 2] }.of(name)), comparable(saved))
  expect not saved.contains("\u{2003}") or mine.has_wide_space

  // It's still spelled as the first one was, unless that would cost it a joiner.
  if mine.hidden == [none; 2] and others.all(it => it.is_upper == others[0].is_upper) {
    is_upper = others.first()?.is_upper else mine.is_upper
    expect unicode.words(saved).join(" ")
      == Spelling { is_upper, has_wide_space: false, hidden: [none; 2] }.of(name)
  }
}

fn comparable(district: Str) -> Text { unicode.lower(district).replace("\u{2003}", " ") }

test "the joiners that I type stay, and nobody else's are added" {
  name = each("کتاب\u{200C}خانه", "👨\u{200D}👩\u{200D}👧 park", "❤\u{FE0F} park")
  plain = name.chars.list().filter(it => not unicode.is_default_ignorable(it)).map(it => "{it}")
  spellings = [both(name), both(plain.join(""))]
  (theirs, mine) = (each(spellings), each(spellings))
  db = model.saved([Idea { id: "1", district: theirs.district }])
  expect wording_to_save(db, mine) == mine and districts.all(db) == [theirs.district]
}

test "every search ignores an invisible character, in what's saved or in what's typed"
    with test_tabs {
  set_time_limit(2m)
  (hidden, is_typed) = (each("\u{200B}", "\u{200D}", "\u{2060}"), each(false, true))
  (saved, search) = if is_typed { ("Lido", "li{hidden}do") } else { ("Li{hidden}do", "lido") }
  play(() => {
    (ann, planner) = (joined("ann"), signed_in("admin"))
    (lido, swim) = (ann.send(Server.suggestions.post(both(saved))), posted(ann, "Swim"))
    for _ in 0..3 { _ = posted(ann, "Lidos") }

    tab = ann.open_tab("/suggestions")
    tab.type("Search", search)
    expect titles(tab).size == 4
    expect anonymous().send(Server.browsing.similar(search)).first()?.id == lido

    tab.visit("/new")
    tab.type("Title", "Ferry")
    tab.type("District", search)
    tab.click(css("[role=option]"))
    expect tab.value("District") == "Lido"

    office = planner.open_tab("/desk")
    office.type(css("input[type=search]"), search)
    expect office.count(css(".row-link")) == 4

    office.visit("/suggestions/{swim}")
    office.click("Retire…")
    office.click("Duplicate")
    office.type("Covered by", search)
    expect office.count(css("[role=option]")) == 4
  })
}
