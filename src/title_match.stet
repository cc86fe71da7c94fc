// How closely a title matches one that's being typed. Capitals, punctuation and invisible characters never matter.
import unicode
import ../share/visible { search_key, without_invisibles }

// The closest comes first. Only `same` tells accents and emoji apart.
pub type Likeness = same | same_words | has_every_word | unlike

// A typed title, in the forms that it's compared in.
pub type Typed { characters: Text, letters: Text, words: List<Word> }

// As much as the longest title takes, so that a longer text can't keep the server busy.
const max_bytes = 400

pub fn Typed.new(text: Str) -> Typed {
  title = text.first_bytes(max_bytes)
  words = words_of(title)
  Typed { characters: characters_of(title), letters: letters_of(words), words }
}

pub fn Typed.likeness(self, title: Str) -> Likeness {
  words = words_of(title)
  present = Set.of(words.flat_map(word => word.readings.flat_map(parts => parts)))
  if not @words.all(word => word.readings.any(parts => parts.all(part => present.has(part)))) {
    return :unlike
  }

  has_same_letters = letters_of(words) == @letters
  if has_same_letters and characters_of(title) == @characters { return :same }
  if @words.is_empty() { return :unlike }
  if has_same_letters { :same_words } else { :has_every_word }
}

// What's between two spaces. Punctuation may or may not divide it, so "dog-park" has "park" in it,
// and "king's" and "e-bikes" are also "kings" and "ebikes".
data Word { letters: Text, readings: List<List<Text>> }

fn words_of(title: Str) -> List<Word> {
  folded = search_key(title)
  unicode.words(folded).filter_map(word => {
    parts = parts_of(word)
    letters = parts.join("")
    match parts.size {
      0 => none
      1 => Word { letters, readings: [parts] }
      else => Word { letters, readings: [parts, parts_of(word.replace("'", "")), [letters]] }
    }
  })
}

fn parts_of(word: Str) -> List<Text> {
  parts = unicode.split_where(word, char => not unicode.is_word_char(char))
  parts.filter(part => not part.is_empty()).map(part => Text(part))
}

fn letters_of(words: [Word]) -> Text { words.map(word => word.letters).join("") }

fn characters_of(title: Str) -> Text {
  shown = without_invisibles(title)
  runs = unicode.split_where(shown, char => {
    char.is_space() or unicode.category(char).label.starts_with("P")
  })

  unicode.name_key(runs.join(""))
}
