import smtp

// A domain's labels are drawn from these. Some have capitals that don't simply pair off.
const letters = "a S ss 7 a-b ü Ü u\u{308} ß ẞ İ ı ό ς Σ ᾳ я 例 𠀋"

type Letter = Int where 0 <= it < 19
type Label = [Letter; 4]

fn domain_of(labels: [Label]) -> Text {
  choices = letters.words().list()
  labels.map(label => label.map(at => choices[at]).join("")).join(".")
}

// The mailer has its own way to convert a domain, which shares no code with `key`.
fn as_mailed(domain: Str) -> Text {
  address = smtp.Address.parse_international("a@{domain}") else panic("it's an address")
  Text(address.with_ascii_domain().as_str().cut('@').1 else panic("it has a domain"))
}

test "an address has the key of the one that its mail goes to" (labels: [Label; 2]) {
  typed = domain_of(labels)
  for name in ["ann", "zoë"] {
    expect key("{name}@{typed}") == key("{name}+city@{as_mailed(typed).upper_ascii()}")
  }
}

// The mailer leaves most of these for the relay to convert. The ASCII is from Python's codec.
const domains: List<List<Text>> = [
  ["☃.net", "xn--n3h.net"],
  ["i❤.ws", "Ｉ❤.ws", "xn--i-7iq.ws", "ｘn--i-7iq.ws"],
  ["ab--ü.de", "xn--ab---3ra.de"],
  ["россия.рф", "РОССИЯ.xn--p1ai", "xn--h1alffa9f.рф"],
  ["bücher-straße.de", "BÜCHER-STRAẞE.de", "xn--bcher-strae-46a18a.de"],
  ["bücher-strasse.de"],
  ["bucher-straße.de"],
  ["n3h.net"],
]

test "two domains give one key just when they're spellings of the same one" {
  (one, other) = (each(domains), each(domains))
  expect (key("ann@{each(one)}") == key("ann@{each(other)}")) == (one == other)
}
