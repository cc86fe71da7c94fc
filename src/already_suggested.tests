import test_tabs { BrowserTab, css }
import server/scenarios { anonymous }
import ../share/status { Status }
import ./account { joined, signed_in }
import ./browsing
import ./endorsements { forge }
import ./endorsing { endorse_all }
import ./main { play }
import ./planning { retire_as }
import ./state { Suggestion }
import ./suggestions { posted }
import ./wording { Title, Wording }

with scenarios, test_tabs

test "punctuation in a new title doesn't hide a similar one" {
  play(() => {
    benches = posted(joined("ann"), "Benches")
    for title in ["Benches!", "“Benches”, please", "Seats/benches", "(benches)"] {
      expect anonymous().send(Server.browsing.similar(title)).map(card => card.id) == [benches]
    }
  })
}

test "“Already suggested?” shows the very same title first, and then those with every word" {
  play(() => {
    (ann, bo, cy) = (joined("ann"), joined("bo"), joined("cy"))
    endorse_all(cy, [
      posted(ann, "Free parking on Sundays"),
      posted(ann, "Bike parking at the station"),
      posted(ann, "Park and ride for match days"),
    ])

    (dog_park, _) = (posted(ann, "A new dog park"), posted(ann, "Bus to the zoo"))
    tab = bo.open_tab("/new")
    for title in ["A new dog park", "dog park"] {
      expect offered_for(tab, title)
        == ["A new dog park", "Free parking on Sundays", "Bike parking at the station"]
    }

    for title in ["bus to the ZOO!", "zoo bus"] {
      expect offered_for(tab, title) == ["Bus to the zoo"]
    }

    endorse_all(cy, [posted(bo, "A new dog park by the river")])
    expect offered_for(tab, "a new dog park")
      == ["A new dog park", "A new dog park by the river", "Free parking on Sundays"]
    retire_as(signed_in("admin"), dog_park, :declined)
    expect offered_for(tab, "a new dog park")
      == ["A new dog park by the river", "Free parking on Sundays", "Bike parking at the station"]
  })
}

test "a guess goes by the longer words in common, then by supporters, and then by age" {
  play(() => {
    ann = joined("ann")
    ids = [
      posted(ann, "Mend the benches"),
      posted(ann, "Paint the benches"),
      posted(ann, "Benches for the park"),
      posted(ann, "Move the benches"),
      posted(ann, "Bus to the zoo"),
    ]

    endorse_all(joined("cy"), [ids[3]])
    tab = joined("bo").open_tab("/new")
    expect offered_for(tab, "More park benches")
      == ["Benches for the park", "Move the benches", "Mend the benches"]
    expect offered_for(tab, "New bus").is_empty()
  })
}

fn offered_for(tab: BrowserTab, title: Str) -> List<Text> {
  tab.type("Title", title)
  tab.texts(css(".similar h2"))
}

// ## Any titles

// Some are short, some are inside others, and three of the last take over 200 bytes.
const vocabulary: List<Text> = ["a", "zoo", "park", "parking", "king's", "ışık", "園".repeat(24)]

type Word = Int where 0 <= it < 7
type Style = plain | capitals | punctuated | unpunctuated

// A title is known by its words, however they're written.
data Phrase { words: List<Word>, style: Style } where 1 <= words.size <= 4

fn Phrase.title(self) -> Text {
  plain = @words.map(word => vocabulary[word]).join(" ")
  match @style {
    :plain => plain
    :capitals => unicode.upper(plain)
    :punctuated => "{plain.replace(" ", "/").replace("'", "’")}!"
    :unpunctuated => plain.replace("'", "")
  }
}

data Posted { phrase: Phrase, is_open: Bool, is_endorsed: Bool }

fn open_titled(title: Str) -> Suggestion {
  wording = Wording { title: Title.of(title) else panic("it fits") }
  Suggestion { wording, author_id: "ann", posted_at: Moment.epoch() }
}

test "the same title comes first, then those with every word, and nothing else displaces them" (
  board: List<Posted>,
  typed: Phrase,
  has_twin: Bool,
) {
  twin = Posted { phrase: Phrase { ..typed, style: :plain }, is_open: true, is_endorsed: false }
  posts = if has_twin { board + [twin] } else { board }
  var db = State {}
  for i, post in posts {
    status = if post.is_open { :open } else { Status.retired(:done) }
    db.suggestions.insert(i.zero_pad(6), Suggestion { ..open_titled(post.phrase.title()), status })
    if post.is_endorsed { forge(edit db.endorsements, "cy", i.zero_pad(6)) }
  }

  shown =
    browsing.similar(db, typed.title()).map(card => posts[card.id.to_int() else panic("a number")])
  expect shown.size <= 3 and shown.all(post => post.is_open)

  due = posts.filter(post => post.is_open).filter_map(post => tier(post.phrase, typed)).sorted()
  expect shown.size >= min(due.size, 3)
  for i in 0..min(due.size, 3) { expect tier(shown[i].phrase, typed) == due[i] }
}

fn tier(title: Phrase, typed: Phrase) -> Int? {
  if title.words == typed.words { return 1 }
  if typed.words.all(word => title.words.has(word)) { 2 } else { none }
}

// Each is easy to take for another, or has no words at all.
const lookalikes = "má|ma|mà|mả|mã|🌳 park|🐕 park|park|🎠 park|🌳|🐕|Bus 1 2|Bus 12"

test "a title that's open is always the first to be shown for itself" {
  open = lookalikes.split('|').list()
  var db = State {}
  for i, title in open { db.suggestions.insert(i.zero_pad(6), open_titled(title)) }
  for title in open {
    for typed in [Text(title), " {unicode.upper(title)}!"] {
      expect browsing.similar(db, typed).first()?.wording.title == title
    }
  }

  for typed in ["", " ", "?", "🚌"] { expect browsing.similar(db, typed).is_empty() }
}
