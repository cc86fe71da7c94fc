// Text that has characters which can't be seen.
import text_search
import unicode

// `is_blank` passes a zero-width space, which as a title would leave no link to click.
pub fn shows_something(text: Str) -> Bool {
  text.chars.any(
    char => not char.is_space()
      and unicode.char_width(char) > 0
      and not unicode.is_default_ignorable(char)
  )
}

expect shows_something(" é") and shows_something("🌳")
expect not shows_something("") and not shows_something(" \n\u{A0}\u{200B}\u{3164}")

// These include line breaks, tabs and the characters that set the direction of writing.
pub table is_control(char: Char) -> Bool {
  '\u{0}'..='\u{1F}' or '\u{7F}'..='\u{9F}' or '\u{2028}' or '\u{2029}' => true
  '\u{61C}' or '\u{200E}' or '\u{200F}' => true
  '\u{202A}'..='\u{202E}' or '\u{2066}'..='\u{2069}' => true
  else                                  => false
}

// Turns each line break or tab into a space, and drops the other controls.
pub fn without_controls(text: Str) -> Text {
  var line = ""
  for char in text.replace("\r\n", "\n").chars {
    if not is_control(char) { line.push_char(char) } else if char.is_space() { line.push(' ') }
  }

  line
}

test "a title still shows something once its controls are dropped" {
  for code in 0..0x3000 {
    text = "{Char.of(u32(code)) else panic("it's below the surrogates")}"
    expect shows_something(without_controls(text)) == shows_something(text)
  }
}

fn is_invisible(char: Char) -> Bool {
  if char is ' '..='~' { return false }  // A search asks this of every character on the board.
  unicode.is_default_ignorable(char) or (is_control(char) and not char.is_space())
}

pub fn without_invisibles(text: Str) -> Text { unicode.split_where(text, is_invisible).join("") }

// The same, with one plain space between words.
pub fn bare(text: Str) -> Text { unicode.words(without_invisibles(text)).join(" ") }

// Like `bare`, but keeps the joiners that Persian and emoji need. They do nothing after ASCII, or
// in an alphabet that has capitals.
pub fn tidied(text: Str) -> Text {
  var kept = "", may_join = false
  for char in text.chars {
    if not is_invisible(char) {
      kept.push_char(char)
      may_join = char > '\u{7F}'
        and not char.is_space()
        and unicode.category(char) is not :uppercase_letter | :lowercase_letter
    } else if may_join and is_joiner(char) {
      kept.push_char(char)
    }
  }

  unicode.words(kept).join(" ")
}

// Variation selectors, and the tags in a flag, also change how the character before them is drawn.
table is_joiner(char: Char) -> Bool {
  '\u{200C}' or '\u{200D}' => true
  '\u{180B}'..='\u{180F}' or '\u{FE00}'..='\u{FE0F}' or '\u{E0020}'..='\u{E01EF}' => true
  else                     => false
}

expect tidied("\u{202B}River\u{200D}side \u{200B}\u{A0}❤\u{FE0F}") == "Riverside ❤\u{FE0F}"

// A search compares these, so that it ignores capitals, accents and invisible characters.
pub fn search_key(text: Str) -> Text {
  if not text.chars.any(is_invisible) { return text_search.fold(text) }
  text_search.fold(without_invisibles(text))
}
