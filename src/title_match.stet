// How closely a title matches one that's being typed. Capitals, punctuation and invisible
// characters never matter.
import unicode
import ../share/clean
import ../share/visible { without_invisibles }

// The closest comes first. Only `same` tells accents and emoji apart.
pub type Likeness = same | same_words | has_every_word | unlike

// A typed title, in the forms that it's compared in.
pub type Typed { characters: Text, parts: List<Text>, words: List<Word> }

// As much as the longest title takes, so that a longer text can't keep the server busy.
const max_bytes = 400

pub fn Typed.new(text: Str) -> Typed {
  title = text.first_bytes(max_bytes)
  key = clean.for_searching(title)
  Typed { characters: characters_of(title), parts: parts_of(key), words: words_of(key) }
}

pub fn Typed.likeness(self, title: Str) -> Likeness {
  key = clean.for_searching(title)
  letters = unicode.split_where(key, is_gap).join("")

  // This rules out most titles, and is much quicker than what follows.
  if not @parts.all(part => letters.contains(part)) { return :unlike }

  present = Set.of(words_of(key).flat_map(word => word.readings.flat_map(parts => parts)))
  if not @words.all(word => word.readings.any(parts => parts.all(part => present.has(part)))) {
    return :unlike
  }

  has_same_letters = letters == @parts.join("")
  if has_same_letters and characters_of(title) == @characters { return :same }
  if @words.is_empty() { return :unlike }
  if has_same_letters { :same_words } else { :has_every_word }
}

// What's between two spaces. Punctuation may or may not divide it, so "dog-park" has "park" in it,
// and "king's" and "e-bikes" are also "kings" and "ebikes".
data Word { readings: List<List<Text>> }

fn words_of(key: Str) -> List<Word> {
  unicode.words(key).filter_map(word => {
    parts = parts_of(word)
    match parts.size {
      0 => none
      1 => Word { readings: [parts] }
      else => Word { readings: [parts, parts_of(word.replace("'", "")), [parts.join("")]] }
    }
  })
}

fn parts_of(text: Str) -> List<Text> {
  unicode.split_where(text, is_gap).filter(part => not part.is_empty()).map(part => Text(part))
}

fn is_gap(char: Char) -> Bool { not unicode.is_word_char(char) }

// All but the spaces, the punctuation and what can't be seen.
fn characters_of(title: Str) -> Text {
  shown = without_invisibles(title)
  runs = unicode.split_where(shown, char => {
    char.is_space() or unicode.category(char).label.starts_with("P")
  })

  unicode.name_key(runs.join(""))
}
