// Puts speech tags around words, and takes them out again. An inserted tag looks like this:
//
//     <!--auto:bce61c91--><sub alias="Street">St</sub>
//
// The comment is its stamp, which a speech engine ignores. The checksum is of the opening tag, so
// a tag that a person has corrected no longer matches its stamp, and is theirs from then on.
import crc

pub table Element | opening: Str                   | closing: Str {
  phoneme         | `<phoneme alphabet="ipa" ph="` | "</phoneme>"
  sub             | `<sub alias="`                 | "</sub>"
  say_as          | `<say-as interpret-as="`       | "</say-as>"
}

// What goes between a tag's quotes. It never needs escaping.
pub type Value = Text where is_value(it)

pub data Tag { element: Element, value: Value }

// A tag to put around the bytes start..end of a script.
pub data Hint { start: Size, end: Size, tag: Tag }

// An inserted tag that was found: the words that it holds, and its whole size.
data Inserted { words: [u8], size: Size }

const stamp_opening = "<!--auto:"
const stamp_size = 20
const hex_digits = "0123456789abcdef"

fn is_value(text: [u8]) -> Bool {
  text.all(byte => byte != '<' and byte != '>' and byte != '&' and byte != '"')
}

fn stamp(opening_tag: [u8]) -> List<u8> {
  checksum = crc.crc32(0, opening_tag)
  var out = copy stamp_opening.bytes
  for place in reverse 0..8 { out.push(hex_digits[(checksum >> (4 * place)) & 15]) }
  out.extend("-->")
  out
}

fn wrap(element: Element, value: [u8], words: [u8]) -> List<u8> {
  opening_tag = concat([element.opening, value, `">`])
  concat([stamp(opening_tag), opening_tag, words, element.closing])
}

// Returns the inserted tag that the text starts with, if it's exactly as `wrap` would write it.
fn leading_tag(text: [u8]) -> Inserted? {
  if text.size < stamp_size or not text.starts_with(stamp_opening) { return none }
  tagged = text[stamp_size..]
  element = try Element.all.first_where(each => tagged.starts_with(each.opening))
  (inside, _) = tagged[element.opening.size..].cut('<')
  (value, after_value) = inside.cut('"')
  words = try (try after_value).strip_prefix(">")
  whole = wrap(element, value, words)
  if text.starts_with(whole) { Inserted { words, size: whole.size } } else { none }
}

// The hints have to be in order and apart, and none may hold a `<`.
pub fn insert(text: [u8], hints: [Hint]) -> List<u8> {
  var out = List<u8>(), done = 0
  for hint in hints {
    out.extend(text[done..hint.start])
    out.append(wrap(hint.tag.element, hint.tag.value, text[hint.start..hint.end]))
    done = hint.end
  }

  out.extend(text[done..])
  out
}

pub fn remove_inserted(text: [u8]) -> List<u8> {
  var out = List<u8>(), at = 0
  while at < text.size {
    if leading_tag(text[at..]) is some(inserted) {
      out.extend(inserted.words)
      at += inserted.size
    } else {
      out.push(text[at])
      at += 1
    }
  }

  out
}
