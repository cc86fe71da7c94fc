// The text that people write. A form shows the message that follows each `where`.
import ../share/visible { shows_something }

pub type Title = Text
  where shows_something(it) and it.char_count() <= 100, "Enter a title of up to 100 characters."

pub type Details = Text where it.char_count() <= 2_000, "Keep the details to 2,000 characters."

// This is empty for a suggestion that's about the whole city.
pub type District = Text where it.char_count() <= 40, "Keep the district to 40 characters."

pub data Wording { title: Title, details: Details = "", district: District = "" }

// What a planner says.
pub type Message = Text
  where shows_something(it) and it.char_count() <= 2_000,
    "Write a message of up to 2,000 characters."
