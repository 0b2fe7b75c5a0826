// Puts speech tags around words, and takes them out again. An inserted tag looks like this:
//
//     <!--auto:bce61c91--><sub alias="Street">St</sub>
//
// The comment is its stamp, which a speech engine ignores. The checksum is of the opening tag, so
// a tag that a person has corrected no longer matches its stamp, and is theirs from then on.
import crc

part proofs/tags

pub table Element | label: Str | opening: Str                   | closing: Str {
  phoneme         | "phoneme"  | `<phoneme alphabet="ipa" ph="` | "</phoneme>"
  sub             | "sub"      | `<sub alias="`                 | "</sub>"
  say_as          | "say-as"   | `<say-as interpret-as="`       | "</say-as>"
}

// What goes between a tag's quotes. It never needs escaping.
pub type Value = Text where is_value(it)

// How a say-as tag's words are laid out, such as dmy for a date.
pub type Format = Text where it.bytes.all(byte => byte.is_letter() or byte.is_digit())

pub data Tag { element: Element, value: Value, format: Format? = none }

// A tag to put around the bytes start..end of a script, and the line of the list that gave it.
pub data Hint { start: Size, end: Size, tag: Tag, list_line: Int }

// An inserted tag that was found: the words that it holds, and its whole size.
data Inserted { words: [u8], size: Size }

const stamp_opening = "<!--auto:"
const stamp_size = 20
const format_opening = `" format="`
const hex_digits = "0123456789abcdef"

fn is_value(text: [u8]) -> Bool {
  text.all(byte => byte != '<' and byte != '>' and byte != '&' and byte != '"')
}

fn hex(number: u32) -> [u8; 8] {
  claim not result.has('<')

  var digits = [u8('0'); 8]
  for place in 0..8 { digits[7 - place] = hex_digits[(number >> (4 * place)) & 15] }
  digits
}

fn stamp(opening_tag: [u8]) -> List<u8> {
  claim result == stamp_of(opening_tag)

  concat([stamp_opening, hex(crc.crc32(0, opening_tag)), "-->"])
}

// What goes between the element's opening and the `">` that ends it.
fn Tag.attributes(self) -> List<u8> {
  claim result == attributes_of(self)

  if @format is some(format) { concat([@value, format_opening, format]) } else { @value.bytes }
}

fn wrap(element: Element, attributes: [u8], words: [u8]) -> List<u8> {
  claim result == wrapped(element, attributes, words)

  opening_tag = concat([element.opening, attributes, `">`])
  concat([stamp(opening_tag), opening_tag, words, element.closing])
}

// Returns the inserted tag that the text starts with, if it's exactly as `wrap` would write it.
fn leading_tag(text: [u8]) -> Inserted? {
  claim (result is none) == (tag_at_start(text) is none)
  claim if result is some(found) and tag_at_start(text) is some(tag) {
    found.words == tag.words and found.size == size_of(tag)
  }

  if text.size < stamp_size or not text.starts_with(stamp_opening) { return none }
  tagged = text[stamp_size..]
  element = try Element.all.first_where(each => tagged.starts_with(each.opening))
  rest = tagged[element.opening.size..]
  inside = rest[..try rest.find('<')]
  bracket = try inside.find('>')
  if bracket == 0 { return none }
  (attributes, words) = (inside[..bracket - 1], inside[bracket + 1..])
  whole = wrap(element, attributes, words)
  if text.starts_with(whole) { Inserted { words, size: whole.size } } else { none }
}

// The hints are in order and apart, and none holds the start of another tag.
pub spec fn are_apart(text: [u8], hints: [Hint]) -> Bool {
  (every hint in hints {
    hint.start <= hint.end <= text.size and not text[hint.start..hint.end].has('<')
  }) and every i in 1..hints.size { hints[i - 1].end <= hints[i].start }
}

pub spec fn has_no_inserted(text: [u8]) -> Bool {
  every at in 0..text.size { tag_at_start(text[at..]) is none }
}

// What `remove_inserted` returns.
pub spec fn stripped(text: [u8]) -> [u8] {
  decreases text.size

  if text.size == 0 { return [] }
  if tag_at_start(text) is some(tag) { return tag.words + stripped(text[size_of(tag)..]) }
  [text[0]] + stripped(text[1..])
}

fn start_or_end(text: [u8], hints: [Hint], index: Size) -> Size {
  if index < hints.size { hints[index].start } else { text.size }
}

// The text with each hint's words put inside that hint's tag, as far as the hint at `count`.
spec fn tagged_before(text: [u8], hints: [Hint], count: Int) -> [u8] {
  require are_apart(text, hints), 0 <= count <= hints.size

  end = if count < hints.size { hints[count].start } else { text.size }
  if count == 0 { return text[..end] }

  hint = hints[count - 1]
  tagged_before(text, hints, count - 1)
    + wrapped(hint.tag.element, attributes_of(hint.tag), text[hint.start..hint.end])
    + text[hint.end..end]
}

// Every hint is written around its own words, with its own tag, and nothing else is.
pub spec fn is_tagged(marked: [u8], text: [u8], hints: [Hint]) -> Bool {
  are_apart(text, hints) and marked == tagged_before(text, hints, hints.size)
}

pub fn insert(text: [u8], hints: [Hint]) -> List<u8> {
  proved require are_apart(text, hints) and has_no_inserted(text)
  claim is_tagged(result, text, hints)
  claim stripped(result) == text

  var out = copy text[..start_or_end(text, hints, 0)]
  proof part_is_kept(text, 0, start_or_end(text, hints, 0))
  for index, hint in hints {
    invariant stripped(out) == text[..start_or_end(text, hints, index)]

    next_start = start_or_end(text, hints, index + 1)
    words = text[hint.start..hint.end]
    untagged = text[hint.end..next_start]
    proof part_is_kept(text, hint.end, next_start)
    proof added_tag_is_removed(out, hint.tag.element, attributes_of(hint.tag), words, untagged)
    out.append(wrap(hint.tag.element, hint.tag.attributes(), words))
    out.extend(untagged)
  }

  out
}

pub fn find_inserted(text: [u8]) -> Size? {
  claim if result is none { has_no_inserted(text) }

  for at in 0..text.size {
    if leading_tag(text[at..]) is not none { return at }
  }

  none
}

pub fn remove_inserted(text: [u8]) -> List<u8> {
  claim result == stripped(text)
  claim if not text.contains(stamp_opening) { result == text }

  var out = List<u8>(), at = 0
  while at < text.size {
    if leading_tag(text[at..]) is some(inserted) {
      out.extend(inserted.words)
      at += inserted.size
    } else {
      out.push(text[at])
      at += 1
    }
  }

  out
}
