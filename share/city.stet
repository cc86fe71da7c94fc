import unicode

// A suggestion that names no district is about the whole city.
pub const citywide = "Citywide"

pub fn district_name(district: Str) -> Text {
  if district.is_empty() { citywide } else { district }
}

// Compare districts by this, which ignores capitals, spacing and invisible characters. Saved
// spellings can differ, as when a removed suggestion is reopened.
pub fn district_key(district: Str) -> Text {
  var shown = ""
  for char in district_name(district).chars {
    if not unicode.is_default_ignorable(char) or char == draws_backward { shown.push_char(char) }
  }

  unicode.name_key(unicode.words(shown).join(" "))
}

// If this were ignored too, whoever named a district first could have everyone's drawn backward.
const draws_backward: Char = '\u{202E}'
