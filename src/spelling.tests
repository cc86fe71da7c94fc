// Each row is one letter. A name is drawn as some rows, and spelled with any choice from each.
const letters: List<Text> = [
  "i I ı İ I\u{307} i\u{307}",
  "í Í i\u{301} ı\u{301}",
  "' ’ ‘ ʼ",
  "a A",
  "ä Ä a\u{308}",
  "ε Ε έ Έ ε\u{301} ἔ",
  "ι Ι ί ϊ ΐ Ϊ Ϊ\u{301} ῖ",
  "σ ς Σ",
  "ε\u{336}",  // This is struck through, which is no accent.
  "и И",
  "й Й и\u{306}",
]

type Letter = Int where 0 <= it < 11

fn spelled(name: [(Letter, u8)]) -> Text {
  name
    .map(((letter, choice)) => {
      forms = letters[letter].words().list()
      Text(forms[Int(choice) % forms.size])
    })
    .join("")
}

test "two names are one district just when they have the same letters" (
  name: [(Letter, u8); 3],
  choices: [u8; 3],
  last: Letter,
) {
  other = [(name[0].0, choices[0]), (name[1].0, choices[1]), (name[2].0, choices[2])]
  expect for_comparing(spelled(name)) == for_comparing(spelled(other))

  changed = [other[0], other[1], (last, choices[2])]
  expect (for_comparing(spelled(name)) == for_comparing(spelled(changed))) == (last == name[2].0)
}
