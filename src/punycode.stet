// Punycode (RFC 3492) is how a domain's label is written in ASCII, as xn--mnchen-3ya for münchen.

const max_code = 0x10FFFF

// Returns none unless `label` is such a spelling.
pub fn decode(label: Str) -> Text? {
  (head, tail) = (try label.strip_prefix("xn--")).cut_last('-')
  (plain, digits) = if tail is some(rest) { (head, rest) } else { ("", head) }

  // Each number says how far to step, through every position for each character in turn, to the
  // next one that's inserted.
  var chars = plain.chars.list(), code = 0x80, position = 0, bias = 72
  var unread = digits.bytes
  while not unread.is_empty() {
    slots = chars.size + 1
    (step, size) = try read_number(unread, bias, limit: max_code * slots)
    unread = unread[size..]
    bias = next_bias(step, slots, is_first: chars.size == plain.char_count())
    code += (position + step) / slots
    position = (position + step) % slots
    chars.insert(position, try Char.of(try u32.of(code)))
    position += 1
  }

  chars.map(char => "{char}").join("")
}

// Returns the first number, and how many digits it has. The lowest digit comes first, and one
// that's under its threshold is the last.
fn read_number(digits: [u8], bias: Int, limit: Int) -> (Int, Size)? {
  var number = 0, weight = 1
  for i, byte in digits {
    digit = try "abcdefghijklmnopqrstuvwxyz0123456789".bytes.find(byte)
    number += digit * weight
    if number > limit { return none }
    threshold = (36 * (i + 1) - bias).clamp(1, 26)
    if digit < threshold { return (number, i + 1) }
    weight *= 36 - threshold
  }

  none
}

// The constants are the RFC's, from its section 6.1.
fn next_bias(step: Int, slots: Int, is_first: Bool) -> Int {
  var scaled = step / if is_first { 700 } else { 2 }, bias = 0
  scaled += scaled / slots
  while scaled > 455 {
    scaled /= 35
    bias += 36
  }

  bias + 36 * scaled / (scaled + 38)
}

// These two are samples B and L in the RFC.
expect decode("xn--ihqwcrb4cv8a8dqg056pqjye") == "他们为什么不说中文"
expect decode("xn--3B-ww4c5e180e575a65lsy2b") == "3年B組金八先生"
expect decode("munchen") == none and decode("xn--mnchen-3y") == none
expect decode("xn--" + "9".repeat(250)) == none

test "no label makes it panic" (text: Text) { _ = decode("xn--{text}") }
