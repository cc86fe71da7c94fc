// One inbox has many addresses, and they mustn't each get a voice.
import unicode
import ./punycode

// Addresses that are known to reach the same inbox have the same key. It isn't for sending mail to.
pub fn key(address: Str) -> Text {
  folded = unicode.fold_simple(unicode.nfkc(address))
  (local_part, after_at) = folded.cut_last('@')
  domain = domain_key(after_at else panic("an account's name is an email address"))
  (untagged, _) = local_part.cut('+')
  match domain {
    "gmail.com" | "googlemail.com" => "{untagged.replace(".", "")}@gmail.com"
    else => "{untagged}@{domain}"
  }
}

// It decodes the ASCII spelling, since smtp can't encode every domain that a relay can, as ☃.net.
fn domain_key(domain: Str) -> Text {
  decoded = domain.split('.').list().map(label => punycode.decode(label) else Text(label)).join(".")

  // A full fold would turn ß into ss, but straße.de and strasse.de can have different owners.
  decoded.split_text("ß").list().map(part => unicode.name_key(part)).join("ß")
}

// A mail server reads a full-width letter in a domain as the ordinary one.
expect key("ann@\u{FF45}xample.com") == key("ann@example.com")
