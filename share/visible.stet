import unicode

// `is_blank` passes a zero-width space, which as a title would leave no link to click.
pub fn shows_something(text: Str) -> Bool {
  text.chars.any(
    char => not char.is_space()
      and unicode.char_width(char) > 0
      and not unicode.is_default_ignorable(char)
  )
}

expect shows_something(" é") and shows_something("🌳")
expect not shows_something("") and not shows_something(" \n\u{A0}\u{200B}\u{3164}")
