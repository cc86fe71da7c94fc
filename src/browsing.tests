import test_tabs { BrowserTab, css, open_tab }
import server/scenarios { anonymous }
import ../share/status { Status }
import ./account { joined, signed_in }
import ./endorsements { forge }
import ./endorsing { endorse_all }
import ./main { play }
import ./planning { reopen_as, retire_as }
import ./ranking { titles }
import ./suggestions { posted }
import ./town { settled_town }
import ./wording { Title }

with scenarios, test_tabs

test "a visitor searches, filters and sorts the open suggestions" {
  play(() => {
    _ = settled_town()
    tab = open_tab("/suggestions")
    expect tab.is_visible("15 suggestions") and not tab.is_visible("You endorsed")

    tab.type("Search", "SCHOOL")
    expect titles(tab) == ["A crossing by the primary school", "A footbridge at the weir"]
    expect tab.texts(css(".placed")) == ["Place 5", "Place 9"]
    tab.type("Order", "fewest_supporters")
    expect titles(tab) == ["A footbridge at the weir", "A crossing by the primary school"]
    tab.type("Search", "weir school")
    expect titles(tab) == ["A footbridge at the weir"]

    tab.type("District", "Old Mill")
    expect tab.has_text(css("main"), "Nothing here matches.")
    tab.type("Search", "")
    expect titles(tab) == ["A night bus to the hospital", "Reopen the branch library"]
  })
}

test "the newest suggestion comes last by supporters if it has none" {
  play(() => {
    _ = (settled_town(), posted(joined("kim"), "A skate park"))
    expect titles(open_tab("/suggestions"))[0] == "A skate park"
    expect titles(open_tab("/suggestions?order=most_supporters"))[15] == "A skate park"
  })
}

test "each tab has its own suggestions, and a removed one is listed only for its author" {
  play(() => {
    (riverside, planner) = (settled_town().riverside, signed_in("admin"))
    retire_as(planner, riverside.ids[0], :done)
    retire_as(planner, riverside.ids[1], :removed)

    flo = riverside.residents[0].open_tab("/suggestions")
    expect flo.is_visible("13 suggestions")
    flo.click("Retired")
    expect titles(flo) == ["Repair the flood wall"] and flo.is_visible("Done")
    flo.click("You endorsed")
    expect titles(flo) == ["A footbridge at the weir", "Repair the flood wall"]

    gus = riverside.residents[1].open_tab("/suggestions?shelf=posted")
    expect titles(gus) == ["Light the towpath"] and gus.is_visible("Removed")
    expect anonymous().send(Server.browsing.list(Filter { shelf: :endorsed })).total == 0
  })
}

test "the second page starts where the first one ends" {
  play(() => {
    authors = ["ann", "bo", "cy", "di", "ed"].map(name => joined(name))
    for number in 1..=22 { _ = posted(authors[number % 5], "Idea {number}") }

    tab = open_tab("/suggestions")
    expect titles(tab).size == 20 and titles(tab)[19] == "Idea 3"
    tab.click("Next page")
    expect titles(tab) == ["Idea 2", "Idea 1"]
    tab.type("Search", "idea")
    expect titles(tab)[0] == "Idea 22"
    expect titles(open_tab("/suggestions?page=99")) == ["Idea 2", "Idea 1"]
    expect titles(open_tab("/suggestions?page=-1"))[0] == "Idea 22"
  })
}

test "a district's list has suggestions with a stray space, or that came back from being removed" {
  play(() => {
    (ann, planner) = (joined("ann"), signed_in("admin"))
    benches = posted(ann, "Benches", "old mill")
    retire_as(planner, benches, :removed)
    _ = (posted(ann, "Trees", "Old Mill"), posted(ann, "Buses", "Old  Mill"))
    reopen_as(planner, benches)

    tab = open_tab("/suggestions?district=Old%20Mill")
    expect titles(tab) == ["Buses", "Trees", "Benches"] and tab.count(css(".tint-1")) == 3
    expect tab.value("District") == "Old Mill"
  })
}

test "searching for Citywide finds what's labeled that" {
  play(() => {
    ann = joined("ann")
    _ = (posted(ann, "Benches"), posted(ann, "Trees", "Old Mill"))
    expect titles(open_tab("/suggestions?search=citywide")) == ["Benches"]
  })
}

test "a search ignores accents and line breaks, but the district filter tells accents apart" {
  play(() => {
    ann = joined("ann")
    tables = Wording { title: "Café tables", details: "Outside the\nlibrary", district: "Bär" }
    _ = (ann.send(Server.suggestions.post(tables)), posted(ann, "Cafeteria", "Bar"))

    tab = open_tab("/suggestions")
    for search in ["cafe", "bar"] {
      tab.type("Search", search)
      expect titles(tab) == ["Cafeteria", "Café tables"]
    }

    tab.type("Search", "CAFÉ library")
    expect titles(tab) == ["Café tables"]
    tab.type("Search", "cafe zoo")
    expect titles(tab).is_empty()
    expect titles(open_tab("/suggestions?district=Bar")) == ["Cafeteria"]
  })
}

test "punctuation in a new title doesn't hide a similar one" {
  play(() => {
    benches = posted(joined("ann"), "Benches")
    for title in ["Benches!", "“Benches”, please", "Seats/benches", "(benches)"] {
      expect anonymous().send(Server.browsing.similar(title)).map(card => card.id) == [benches]
    }
  })
}

test "“Already suggested?” shows the very same title first, and then those with every word" {
  play(() => {
    (ann, bo, cy) = (joined("ann"), joined("bo"), joined("cy"))
    endorse_all(cy, [
      posted(ann, "Free parking on Sundays"),
      posted(ann, "Bike parking at the station"),
      posted(ann, "Park and ride for match days"),
    ])

    (dog_park, _) = (posted(ann, "A new dog park"), posted(ann, "Bus to the zoo"))
    tab = bo.open_tab("/new")
    for title in ["A new dog park", "dog park"] {
      expect offered_for(tab, title)
        == ["A new dog park", "Free parking on Sundays", "Bike parking at the station"]
    }

    for title in ["bus to the ZOO!", "zoo bus"] {
      expect offered_for(tab, title) == ["Bus to the zoo"]
    }

    endorse_all(cy, [posted(bo, "A new dog park by the river")])
    expect offered_for(tab, "a new dog park")
      == ["A new dog park", "A new dog park by the river", "Free parking on Sundays"]
    retire_as(signed_in("admin"), dog_park, :declined)
    expect offered_for(tab, "a new dog park")
      == ["A new dog park by the river", "Free parking on Sundays", "Bike parking at the station"]
  })
}

test "a guess goes by the longer words in common, then by supporters, and then by age" {
  play(() => {
    ann = joined("ann")
    ids = [
      posted(ann, "Mend the benches"),
      posted(ann, "Paint the benches"),
      posted(ann, "Benches for the park"),
      posted(ann, "Move the benches"),
      posted(ann, "Bus to the zoo"),
    ]

    endorse_all(joined("cy"), [ids[3]])
    tab = joined("bo").open_tab("/new")
    expect offered_for(tab, "More park benches")
      == ["Benches for the park", "Move the benches", "Mend the benches"]
    expect offered_for(tab, "New bus").is_empty()
  })
}

fn offered_for(tab: BrowserTab, title: Str) -> List<Text> {
  tab.type("Title", title)
  tab.texts(css(".similar h2"))
}

// ## Any titles

// Some are short, some are inside others, and three of the last take over 200 bytes.
const vocabulary: List<Text> = ["a", "zoo", "park", "parking", "king's", "ışık", "園".repeat(24)]

type Word = Int where 0 <= it < 7
type Style = plain | capitals | punctuated | unpunctuated

// A title is known by its words, however they're written.
data Phrase { words: List<Word>, style: Style } where 1 <= words.size <= 4

fn Phrase.title(self) -> Text {
  plain = @words.map(word => vocabulary[word]).join(" ")
  match @style {
    :plain => plain
    :capitals => unicode.upper(plain)
    :punctuated => "{plain.replace(" ", "/").replace("'", "’")}!"
    :unpunctuated => plain.replace("'", "")
  }
}

data Posted { phrase: Phrase, is_open: Bool, is_endorsed: Bool }

fn open_titled(title: Str) -> Suggestion {
  wording = Wording { title: Title.of(title) else panic("it fits") }
  Suggestion { wording, author_id: "ann", posted_at: Moment.epoch() }
}

test "the same title comes first, then those with every word, and nothing else displaces them" (
  board: List<Posted>,
  typed: Phrase,
  has_twin: Bool,
) {
  twin = Posted { phrase: Phrase { ..typed, style: :plain }, is_open: true, is_endorsed: false }
  posts = if has_twin { board + [twin] } else { board }
  var db = State {}
  for i, post in posts {
    status = if post.is_open { :open } else { Status.retired(:done) }
    db.suggestions.insert(i.zero_pad(6), Suggestion { ..open_titled(post.phrase.title()), status })
    if post.is_endorsed { forge(edit db.endorsements, "cy", i.zero_pad(6)) }
  }

  shown = similar(db, typed.title()).map(card => posts[card.id.to_int() else panic("a number")])
  expect shown.size <= 3 and shown.all(post => post.is_open)

  due = posts.filter(post => post.is_open).filter_map(post => tier(post.phrase, typed)).sorted()
  expect shown.size >= min(due.size, 3)
  for i in 0..min(due.size, 3) { expect tier(shown[i].phrase, typed) == due[i] }
}

fn tier(title: Phrase, typed: Phrase) -> Int? {
  if title.words == typed.words { return 1 }
  if typed.words.all(word => title.words.has(word)) { 2 } else { none }
}

// Each is easy to take for another, or has no words at all.
const lookalikes = "má|ma|mà|mả|mã|🌳 park|🐕 park|park|🎠 park|🌳|🐕|Bus 1 2|Bus 12"

test "a title that's open is always the first to be shown for itself" {
  open = lookalikes.split('|').list()
  var db = State {}
  for i, title in open { db.suggestions.insert(i.zero_pad(6), open_titled(title)) }
  for title in open {
    for typed in [Text(title), " {unicode.upper(title)}!"] {
      expect similar(db, typed).first()?.wording.title == title
    }
  }

  for typed in ["", " ", "?", "🚌"] { expect similar(db, typed).is_empty() }
}
