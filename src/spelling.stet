// Which spellings are the same district, and how much of someone else's spelling a post takes.
import unicode
import ../share/city { district_name }
import ../share/clean
import ../share/visible { without_invisibles }

// Two spellings are one district just when this is the same for both. It ignores spacing, invisible
// characters and all that `fold_letters` does.
pub fn for_comparing(district: Str) -> Text {
  // An older district may have a right-to-left override, which draws the rest of it backward. It
  // then reads as a different name, so that one invisible character is kept.
  draws_backward = "\u{202E}"
  runs = district_name(district).split_text(draws_backward).list().map(run => plain_words(run))
  fold_letters(runs.join(draws_backward))
}

// Returns the spelling to save, when the board already has the `typed` district as `known`. Someone
// else typed that, so its invisible characters come along only if `typed` has the same.
pub fn following(known: Str, typed: Str) -> Text {
  if fold_letters(known) == fold_letters(typed) { return known }
  needs_joiners = clean.for_showing(typed) != plain_words(typed)
  if needs_joiners { typed } else { plain_words(known) }
}

// Leaves one plain space between words, and no invisible character, not even a joiner.
fn plain_words(name: Str) -> Text { unicode.words(without_invisibles(name)).join(" ") }

// Ignores capitals and the kind of apostrophe. Turkish pairs I with ı and İ with i, so those are
// all one letter, and Greek leaves its accents off capitals.
fn fold_letters(name: Str) -> Text {
  var key = ""
  for char in unicode.name_key(name.replace("ı", "i")).replace("i\u{307}", "i").chars {
    if char is '‘' | '’' | 'ʼ' {
      key.push('\'')
    } else if unicode.script(char) is :greek {
      key.add(unicode.nfd("{char}").first_chars(1))
    } else {
      key.push_char(char)
    }
  }

  key
}
