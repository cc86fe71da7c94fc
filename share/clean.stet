// Cleans the text that people type, with one function for each purpose. Only districts are cleaned
// for comparing, so that's `for_comparing` in src/spelling.stet.
import text_search
import unicode
import ./visible { is_control, is_invisible, is_joiner, shows_something, without_invisibles }

// Turns each line break or tab in a title or a district into a space, and drops the other controls.
pub fn for_saving(text: Str) -> Text {
  var line = ""
  for char in text.replace("\r\n", "\n").chars {
    if not is_control(char) { line.push_char(char) } else if char.is_space() { line.push(' ') }
  }

  line
}

test "a title still shows something once its controls are dropped" {
  for code in 0..0x3000 {
    text = "{Char.of(u32(code)) else panic("it's below the surrogates")}"
    expect shows_something(for_saving(text)) == shows_something(text)
  }
}

// Makes a district's name fit to offer to other people. It leaves one plain space between words,
// and nothing invisible but the joiners that Persian and emoji need. Those do nothing after ASCII,
// or in an alphabet that has capitals.
pub fn for_showing(name: Str) -> Text {
  var kept = "", may_join = false
  for char in name.chars {
    if not is_invisible(char) {
      kept.push_char(char)
      may_join = char > '\u{7F}'
        and not char.is_space()
        and unicode.category(char) is not :uppercase_letter | :lowercase_letter
    } else if may_join and is_joiner(char) {
      kept.push_char(char)
    }
  }

  unicode.words(kept).join(" ")
}

expect for_showing("\u{202B}River\u{200D}side \u{200B}\u{A0}❤\u{FE0F}") == "Riverside ❤\u{FE0F}"

// Drops capitals, accents and invisible characters. A search does this both to what's typed and to
// what it looks through.
pub fn for_searching(text: Str) -> Text {
  // A search cleans the whole board, where invisible characters are rare, so this saves a copy.
  if not text.chars.any(is_invisible) { return text_search.fold(text) }
  text_search.fold(without_invisibles(text))
}
