// Reads a message's characters as a speech engine does, however they were typed.
import unicode

const reference_bytes = ascii_set_where(c => c is 'a'..='z' | 'A'..='Z' | '0'..='9' | '#')

fn is_allowed_in_xml(c: Char) -> Bool {
  c is '\t' | '\n' | '\r' | ' '..='\u{fffd}' | '\u{10000}'..='\u{10ffff}'
}

fn numbered(digits: [u8], radix: Int) -> Char? {
  c = try Char.of(try u32.of(try digits.parse_digits(radix)))
  if is_allowed_in_xml(c) { c } else { none }
}

// These are all the names that SSML has. HTML's others, such as nbsp, are errors there.
fn named(name: [u8]) -> Char? {
  if name.strip_prefix("#x") is some(digits) { return numbered(digits, 16) }
  if name.strip_prefix("#") is some(digits) { return numbered(digits, 10) }
  match name {
    "amp" => '&'
    "lt" => '<'
    "gt" => '>'
    "quot" => '"'
    "apos" => '\''
    else => none
  }
}

// Reads the reference, such as &amp; or &#160;, that starts here, and returns its size too.
pub fn reference_at(text: [u8], at: Size) -> (Char, Size)? {
  if text.get(at) != '&' { return none }
  end = text.skip(at + 1, reference_bytes)
  if text.get(end) != ';' { return none }
  (try named(text[at + 1..end]), end + 1 - at)
}

// The & here starts a reference, or what was probably meant for one, such as &nbsp; or &#0;.
pub fn looks_like_reference(text: [u8], at: Size) -> Bool {
  end = text.skip(at + 1, reference_bytes)
  end - (at + 1) >= 2 and text.get(end) == ';'
}

// A word processor swaps in its own apostrophe, hyphens, en dash, minus sign and line breaks.
table as_on_keyboard(c: Char) -> Char {
  '’'                                    => '\''
  '\u{2010}'..='\u{2013}' or '\u{2212}'  => '-'
  '\u{b}' or '\u{c}' or '\r' or '\u{85}' => '\n'
  '\u{2028}' or '\u{2029}'               => '\n'
  else                                   => c
}

fn unescaped_at(text: [u8], at: Size) -> (Char, Size)? {
  reference_at(text, at) else text.decode_char(at)
}

// Returns the character that starts here, and how many bytes it takes.
pub fn char_at(text: [u8], at: Size) -> (Char, Size)? {
  (c, size) = try unescaped_at(text, at)

  // CR LF is only one line break.
  if c == '\r' and unescaped_at(text, at + size) is some(('\n', _)) { return (' ', size) }
  (as_on_keyboard(c), size)
}

pub fn has_line_break(text: [u8]) -> Bool {
  any at in 0..text.size { char_at(text, at) is some(('\n', _)) }
}

// Pasted text has soft hyphens, zero-width spaces and the like, which nobody can see or hear.
fn is_invisible(c: Char) -> Bool {
  c > '~' and (unicode.is_default_ignorable(c) or unicode.category(c) == :format)
}

pub fn is_blank(c: Char) -> Bool { c.is_space() or is_invisible(c) }

// Returns the next character that can be seen, and how many bytes away its end is.
pub fn next_visible(text: [u8], from: Size) -> (Char, Size)? {
  var end = from
  loop {
    (c, size) = try char_at(text, end)
    end += size
    if not is_invisible(c) { return (c, end - from) }
  }
}

// Texts that look the same give the same result, however they were typed or escaped.
pub fn normalized(text: Str) -> Text {
  if text.is_ascii() and not text.has('&') and not text.has_controls() { return text }

  var plain = "", at = 0
  while next_visible(text, at) is some((c, size)) {
    plain.push_char(c)
    at += size
  }

  unicode.nfc(plain)
}
