// Reads a message's characters as a speech engine does, however they were typed.
import unicode

const reference_bytes = ascii_set_where(c => c is 'a'..='z' | 'A'..='Z' | '0'..='9' | '#')

fn is_allowed_in_xml(c: Char) -> Bool {
  c is '\t' | '\n' | '\r' | ' '..='\u{fffd}' | '\u{10000}'..='\u{10ffff}'
}

fn numbered(digits: [u8], radix: Int) -> Char? {
  c = try Char.of(try u32.of(try digits.parse_digits(radix)))
  if is_allowed_in_xml(c) { c } else { none }
}

// These are all the names that SSML has. HTML's others, such as nbsp, are errors there.
fn named(name: [u8]) -> Char? {
  if name.strip_prefix("#x") is some(digits) { return numbered(digits, 16) }
  if name.strip_prefix("#") is some(digits) { return numbered(digits, 10) }
  match name {
    "amp" => '&'
    "lt" => '<'
    "gt" => '>'
    "quot" => '"'
    "apos" => '\''
    else => none
  }
}

// Reads the reference, such as &amp; or &#160;, that starts here, and returns its size too.
pub fn reference_at(text: [u8], at: Size) -> (Char, Size)? {
  if text.get(at) != '&' { return none }
  end = text.skip(at + 1, reference_bytes)
  if text.get(end) != ';' { return none }
  (try named(text[at + 1..end]), end + 1 - at)
}

pub spec fn is_bare_ampersand(text: [u8], at: Int) -> Bool {
  0 <= at < text.size and text[at] == '&' and reference_at(text, at) is none
}

pub spec fn has_no_bare_ampersand(text: [u8], start: Int, end: Int) -> Bool {
  every at in start..end { not is_bare_ampersand(text, at) }
}

// A reference in a part of a text is also one in the whole text.
pub proof fn references_are_kept(text: [u8], start: Size, end: Size) {
  require start <= end <= text.size, text.size <= 1 << 48
  claim every at in start..end {
    if is_bare_ampersand(text, at) { is_bare_ampersand(text[start..end], at - start) }
  }
}

// The & here starts a reference, or what was probably meant for one, such as &nbsp; or &#0;.
pub fn looks_like_reference(text: [u8], at: Size) -> Bool {
  end = text.skip(at + 1, reference_bytes)
  end - (at + 1) >= 2 and text.get(end) == ';'
}

// A word processor swaps in its own apostrophe, hyphens, en dash, minus sign and line breaks.
table as_on_keyboard(c: Char) -> Char {
  '’'                                    => '\''
  '\u{2010}'..='\u{2013}' or '\u{2212}'  => '-'
  '\u{b}' or '\u{c}' or '\r' or '\u{85}' => '\n'
  '\u{2028}' or '\u{2029}'               => '\n'
  else                                   => c
}

fn unescaped_at(text: [u8], at: Size) -> (Char, Size)? {
  reference_at(text, at) else text.decode_char(at)
}

// Returns the character that starts here, and how many bytes it takes.
pub fn char_at(text: [u8], at: Size) -> (Char, Size)? {
  claim if result is some((_, size)) { has_no_bare_ampersand(text, at + 1, at + size) }
  claim if is_bare_ampersand(text, at) { result is some(('&', 1)) }

  (c, size) = try unescaped_at(text, at)

  // CR LF is only one line break.
  if c == '\r' and unescaped_at(text, at + size) is some(('\n', _)) { return (' ', size) }
  (as_on_keyboard(c), size)
}

pub fn has_line_break(text: [u8]) -> Bool {
  any at in 0..text.size { char_at(text, at) is some(('\n', _)) }
}

// Pasted text has soft hyphens, zero-width spaces and the like, which nobody can see or hear.
fn is_invisible(c: Char) -> Bool {
  c > '~' and (unicode.is_default_ignorable(c) or unicode.category(c) == :format)
}

pub fn is_blank(c: Char) -> Bool { c.is_space() or is_invisible(c) }

// Returns the next character that can be seen, and how many bytes away its end is.
pub fn next_visible(text: [u8], from: Size) -> (Char, Size)? {
  claim if result is some((c, size)) and c != '&' { has_no_bare_ampersand(text, from, from + size) }

  var end = from
  loop {
    (c, size) = try char_at(text, end)
    end += size
    if not is_invisible(c) { return (c, end - from) }
  }
}

// Texts that look the same give the same result, however they were typed or escaped.
pub fn normalized(text: Str) -> Text {
  claim if text == "&" { result == "&" }

  if text.is_ascii() and not text.has('&') and not text.has_controls() { return text }

  var plain = "", at = 0
  while next_visible(text, at) is some((c, size)) {
    invariant if text == "&" { (at == 0 and plain == "") or (at == 1 and plain == "&") }

    plain.push_char(c)
    at += size
  }

  unicode.nfc(plain)
}
