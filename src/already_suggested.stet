// “Already suggested?” finds the open suggestions whose titles are most like one that's being
// typed. Close matches come first, and the rest are a guess. A *word* here is a run of letters and
// digits, so "dog-park" has two.
import unicode
import ../share/clean
import ../share/visible { shows_something, without_invisibles }
import ./cards { Card }
import ./state { State }

const max_shown = 3

// Only the start of what's typed is used, so that a long text can't keep the server busy. A close
// match needs as much as the longest title takes, and a guess makes do with less.
const max_bytes_to_match = 400
const max_bytes_to_guess = 200

// Shorter words, such as "the" and "new", are in too many titles to guess by.
const min_keyword_bytes = 4

// The closest comes first. Only `same` tells accents and emoji apart.
type Likeness = same | same_words | has_every_word | unlike

data Candidate { likeness: Likeness, keywords_found: Size, card: Card }

// A tie goes to the suggestion with more supporters, and then to the older one.
pub fn closest(db: State, title: Str) -> List<Card> {
  if not shows_something(title) { return [] }
  typed = Typed(title)
  var found = List<Candidate>()
  for (id, saved) in db.suggestions.all_with_key(it => it.is_open, true).to_list() {
    cleaned = clean.for_searching(saved.wording.title)
    likeness = typed.likeness(saved.wording.title, cleaned)
    keywords_found = typed.keywords.count(word => cleaned.contains(word))
    if likeness is not :unlike or keywords_found > 0 {
      found.push(Candidate { likeness, keywords_found, card: Card(db, id, saved) })
    }
  }

  found.sort_by(it => (Int(it.likeness), -it.keywords_found, -it.card.supporters))
  found.truncate(max_shown)
  found.map(it => it.card)
}

// The typed title, in each form that it's compared in.
type Typed {
  exact: Text,
  words: List<Text>,
  terms: List<Term>,
  keywords: List<Text>,  // The longer words, which a guess looks for even inside other words.
}

fn Typed.new(text: Str) -> Typed {
  title = text.first_bytes(max_bytes_to_match)
  cleaned = clean.for_searching(title)
  opening = clean.for_searching(text.first_bytes(max_bytes_to_guess))
  Typed {
    exact: exact_form(title),
    words: words_of(cleaned),
    terms: terms_of(cleaned),
    keywords: words_of(opening).filter(word => word.size >= min_keyword_bytes),
  }
}

// `cleaned` is `title` as it's cleaned for searching.
fn Typed.likeness(self, title: Str, cleaned: Str) -> Likeness {
  run_together = unicode.split_where(cleaned, is_between_words).join("")

  // This rules out most titles, and is much quicker than what follows.
  if not @words.all(word => run_together.contains(word)) { return :unlike }

  present = Set.of(terms_of(cleaned).flat_map(term => term.splits.flat_map(words => words)))
  if not @terms.all(term => term.is_among(present)) { return :unlike }

  has_same_words = run_together == @words.join("")
  if has_same_words and exact_form(title) == @exact { return :same }
  if @words.is_empty() { return :unlike }
  if has_same_words { :same_words } else { :has_every_word }
}

// What's between two spaces, with each way to split it into words. Punctuation may or may not
// divide it, so "dog-park" has "park" in it, and "king's" and "e-bikes" are also "kings" and
// "ebikes".
data Term { splits: List<List<Text>> }

fn Term.is_among(self, present: Set<Text>) -> Bool {
  @splits.any(words => words.all(word => present.has(word)))
}

fn terms_of(cleaned: Str) -> List<Term> {
  unicode.words(cleaned).filter_map(term => {
    words = words_of(term)
    match words.size {
      0 => none
      1 => Term { splits: [words] }
      else => Term { splits: [words, words_of(term.replace("'", "")), [words.join("")]] }
    }
  })
}

fn words_of(text: Str) -> List<Text> {
  unicode.split_where(text, is_between_words).filter(it => not it.is_empty()).map(it => Text(it))
}

fn is_between_words(char: Char) -> Bool { not unicode.is_word_char(char) }

// Keeps a title's accents and emoji, but not its capitals, spaces, punctuation or invisible
// characters.
fn exact_form(title: Str) -> Text {
  shown = without_invisibles(title)
  runs = unicode.split_where(shown, char => {
    char.is_space() or unicode.category(char).label.starts_with("P")
  })

  unicode.name_key(runs.join(""))
}
