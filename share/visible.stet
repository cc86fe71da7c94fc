// Which characters can't be seen. clean.stet says what's done about them.
import unicode

// `is_blank` passes a zero-width space, which as a title would leave no link to click.
pub fn shows_something(text: Str) -> Bool {
  text.chars.any(
    char => not char.is_space()
      and unicode.char_width(char) > 0
      and not unicode.is_default_ignorable(char)
  )
}

expect shows_something(" é") and shows_something("🌳")
expect not shows_something("") and not shows_something(" \n\u{A0}\u{200B}\u{3164}")

// These include line breaks, tabs and the characters that set the direction of writing.
pub table is_control(char: Char) -> Bool {
  '\u{0}'..='\u{1F}' or '\u{7F}'..='\u{9F}' or '\u{2028}' or '\u{2029}' => true
  '\u{61C}' or '\u{200E}' or '\u{200F}' => true
  '\u{202A}'..='\u{202E}' or '\u{2066}'..='\u{2069}' => true
  else                                  => false
}

pub fn is_invisible(char: Char) -> Bool {
  if char is ' '..='~' { return false }  // A search asks this of every character on the board.
  unicode.is_default_ignorable(char) or (is_control(char) and not char.is_space())
}

// Variation selectors, and the tags in a flag, also change how the character before them is drawn.
pub table is_joiner(char: Char) -> Bool {
  '\u{200C}' or '\u{200D}' => true
  '\u{180B}'..='\u{180F}' or '\u{FE00}'..='\u{FE0F}' or '\u{E0020}'..='\u{E01EF}' => true
  else                     => false
}

pub fn without_invisibles(text: Str) -> Text { unicode.split_where(text, is_invisible).join("") }
