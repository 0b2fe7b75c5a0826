// Puts speech tags around words, and takes them out again. An inserted tag looks like this:
//
//     <!--auto:bce61c91--><sub alias="Street">St</sub>
//
// The comment is its stamp, which a speech engine ignores. The checksum is of the opening tag, so
// a tag that a person has corrected no longer matches its stamp, and is theirs from then on.
//
// A bare & that's escaped has a comment too, so that it can be told from a typed &amp;:
//
//     Moe <!--auto:amp-->&amp; Sale
//     <!--auto:a9bbc82a+--><sub alias="x">A&amp;E</sub>
//
// A tag can only hold words, so there the stamp ends with a sign for each &, which is + if it was
// escaped and = if it's as typed. It has no signs if none was escaped.
import crc

part proofs/tags

pub table Element | label: Str | opening: Str                   | closing: Str {
  phoneme         | "phoneme"  | `<phoneme alphabet="ipa" ph="` | "</phoneme>"
  sub             | "sub"      | `<sub alias="`                 | "</sub>"
  say_as          | "say-as"   | `<say-as interpret-as="`       | "</say-as>"
}

// What goes between a tag's quotes. It never needs escaping.
pub type Value = Text where is_value(it)

// How a say-as tag's words are laid out, such as dmy for a date.
pub type Format = Text where it.bytes.all(byte => byte.is_letter() or byte.is_digit())

pub data Tag { element: Element, value: Value, format: Format? = none }

// A tag that the program puts around the bytes start..end of a script, and the line of the list
// that gave it. Only a person's tag is called a hint.
pub data Insertion { start: Size, end: Size, tag: Tag, list_line: Int }

// A script without what was inserted, and the position of each & in it that had been escaped.
pub data Original { text: List<u8>, escapes: Set<Size> }

// An inserted tag or escape that was found: its words as saved, their signs, and its whole size.
data Stamped { words: [u8], signs: [u8], size: Size }

const stamp_opening = "<!--auto:"
const signs_start = 17
const stamp_size = 20  // This doesn't count its signs.
const sign_bytes = ascii_set("+=")
const escape = "&amp;"
const stamped_escape = "<!--auto:amp-->&amp;"
const format_opening = `" format="`
const hex_digits = "0123456789abcdef"

fn is_value(text: [u8]) -> Bool {
  text.all(byte => byte != '<' and byte != '>' and byte != '&' and byte != '"')
}

fn hex(number: u32) -> [u8; 8] {
  claim not result.has('<')

  var digits = [u8('0'); 8]
  for place in 0..8 { digits[7 - place] = hex_digits[(number >> (4 * place)) & 15] }
  digits
}

fn stamp(opening_tag: [u8], signs: [u8]) -> List<u8> {
  claim result == stamp_of(opening_tag, signs)

  concat([stamp_opening, hex(crc.crc32(0, opening_tag)), signs, "-->"])
}

// What goes between the element's opening and the `">` that ends it.
fn Tag.attributes(self) -> List<u8> {
  claim result == attributes_of(self)

  if @format is some(format) { concat([@value, format_opening, format]) } else { @value.bytes }
}

fn wrap(element: Element, attributes: [u8], words: [u8], signs: [u8]) -> List<u8> {
  claim result == wrapped(Parsed { element, attributes, words, signs })

  opening_tag = concat([element.opening, attributes, `">`])
  concat([stamp(opening_tag, signs), opening_tag, words, element.closing])
}

// Returns the inserted tag that the text starts with, if it's exactly as `wrap` would write it.
fn leading_tag(text: [u8]) -> Stamped? {
  claim (result is none) == (tag_at_start(text) is none)
  claim if result is some(found) and tag_at_start(text) is some(tag) {
    found.words == tag.words and found.signs == tag.signs and found.size == wrapped(tag).size
  }

  if text.size < stamp_size or not text.starts_with(stamp_opening) { return none }
  signs = text[signs_start..text.skip(signs_start, sign_bytes)]
  tagged = try text.slice(stamp_size + signs.size, text.size)
  element = try Element.all.first_where(each => tagged.starts_with(each.opening))
  rest = tagged[element.opening.size..]
  inside = rest[..try rest.find('<')]
  bracket = try inside.find('>')
  if bracket == 0 { return none }
  (attributes, words) = (inside[..bracket - 1], inside[bracket + 1..])
  whole = wrap(element, attributes, words, signs)
  if text.starts_with(whole) { Stamped { words, signs, size: whole.size } } else { none }
}

fn leading_inserted(text: [u8]) -> Stamped? {
  claim (result is none) == (tag_at_start(text) is none and not appears_at(text, stamped_escape, 0))
  claim if result is some(found) {
    text.starts_with(stamp_opening)
      and found.size <= text.size
      and stripped(text) == as_typed(found.words, found.signs) + stripped(text[found.size..])
  }

  if text.first() != '<' { return none }
  if not text.starts_with(stamped_escape) { return leading_tag(text) }
  Stamped { words: escape.bytes, signs: "+".bytes, size: stamped_escape.size }
}

// The insertions are in order and apart, and none holds the start of another tag.
pub spec fn are_apart(text: [u8], insertions: [Insertion]) -> Bool {
  (every insertion in insertions {
    insertion.start <= insertion.end <= text.size
      and not text[insertion.start..insertion.end].has('<')
  }) and every i in 1..insertions.size { insertions[i - 1].end <= insertions[i].start }
}

pub spec fn has_no_inserted(text: [u8]) -> Bool {
  every at in 0..text.size {
    tag_at_start(text[at..]) is none and not appears_at(text[at..], stamped_escape, 0)
  }
}

// The words of an inserted tag, less the escapes that its signs record.
spec fn as_typed(words: [u8], signs: [u8]) -> [u8] {
  decreases words.size

  if words.size == 0 or signs.size == 0 { return words }
  if words[0] != '&' { return [words[0]] + as_typed(words[1..], signs) }
  size = if signs[0] == '+' and appears_at(words, escape, 0) { escape.size } else { 1 }
  [words[0]] + as_typed(words[size..], signs[1..])
}

// What `remove_inserted` returns.
pub spec fn stripped(text: [u8]) -> [u8] {
  decreases text.size

  if text.size == 0 { return [] }
  if appears_at(text, stamped_escape, 0) {
    return "&".bytes + stripped(text[stamped_escape.size..])
  }

  if tag_at_start(text) is some(tag) {
    return as_typed(tag.words, tag.signs) + stripped(text[wrapped(tag).size..])
  }

  [text[0]] + stripped(text[1..])
}

fn start_or_end(text: [u8], insertions: [Insertion], index: Size) -> Size {
  if index < insertions.size { insertions[index].start } else { text.size }
}

// The bytes start..end of the text, with each & whose position is in `escapes` spelled this way.
spec fn escaped(text: [u8], escapes: Set<Size>, start: Int, end: Int, spelling: [u8]) -> [u8] {
  decreases end - start

  if not (0 <= start < end <= text.size) { return [] }
  first = if text[start] == '&' and escapes.has(start) { spelling } else { [text[start]] }
  first + escaped(text, escapes, start + 1, end, spelling)
}

spec fn all_signs(text: [u8], escapes: Set<Size>, start: Int, end: Int) -> [u8] {
  decreases end - start

  if not (0 <= start < end <= text.size) { return [] }
  rest = all_signs(text, escapes, start + 1, end)
  if text[start] != '&' {
    rest
  } else if escapes.has(start) {
    "+".bytes + rest
  } else {
    "=".bytes + rest
  }
}

spec fn tag_for(text: [u8], escapes: Set<Size>, insertion: Insertion) -> Parsed {
  signs = all_signs(text, escapes, insertion.start, insertion.end)
  Parsed {
    element: insertion.tag.element,
    attributes: attributes_of(insertion.tag),
    words: escaped(text, escapes, insertion.start, insertion.end, "&amp;"),
    signs: if signs.has('+') { signs } else { [] },
  }
}

// The text with each insertion's words put inside that insertion's tag, as far as the insertion at
// `count`.
spec fn tagged_before(text: [u8], insertions: [Insertion], escapes: Set<Size>, count: Int) -> [u8] {
  require are_apart(text, insertions), 0 <= count <= insertions.size

  start = if count == 0 { 0 } else { insertions[count - 1].end }
  end = if count < insertions.size { insertions[count].start } else { text.size }
  untagged = escaped(text, escapes, start, end, "<!--auto:amp-->&amp;")
  if count == 0 { return untagged }

  tagged_before(text, insertions, escapes, count - 1)
    + wrapped(tag_for(text, escapes, insertions[count - 1]))
    + untagged
}

// Every insertion is written around its own words, with its own tag, every & in `escapes` is
// escaped, and nothing else is changed.
pub spec fn is_tagged(
  marked: [u8],
  text: [u8],
  insertions: [Insertion],
  escapes: Set<Size>,
) -> Bool {
  are_apart(text, insertions)
    and marked == tagged_before(text, insertions, escapes, insertions.size)
}

fn with_escapes(
  text: [u8],
  escapes: Set<Size>,
  start: Size,
  end: Size,
  spelling: [u8],
) -> List<u8> {
  proved require start <= end <= text.size
  claim result == escaped(text, escapes, start, end, spelling)

  var out = List<u8>()
  out.reserve(end - start)
  for at in start..end {
    if text[at] == '&' and escapes.has(at) { out.extend(spelling) } else { out.push(text[at]) }
  }

  out
}

fn Insertion.written(self, text: [u8], escapes: Set<Size>) -> List<u8> {
  proved require @start <= @end <= text.size
  claim result == wrapped(tag_for(text, escapes, self))

  var signs = List<u8>()
  for at in @start..@end {
    if text[at] == '&' {
      signs.push(if escapes.has(at) { '+' } else { '=' })
    }
  }

  if not signs.has('+') { signs.clear() }
  wrap(@tag.element, @tag.attributes(), with_escapes(text, escapes, @start, @end, escape), signs)
}

// `escapes` has the position of each & to escape.
pub fn insert(text: [u8], insertions: [Insertion], escapes: Set<Size> = Set()) -> List<u8> {
  proved require are_apart(text, insertions) and has_no_inserted(text)
  claim is_tagged(result, text, insertions, escapes)
  claim stripped(result) == text

  var out = with_escapes(text, escapes, 0, start_or_end(text, insertions, 0), stamped_escape)
  proof escapes_are_removed(text, escapes, 0, 0, start_or_end(text, insertions, 0))
  for index, insertion in insertions {
    invariant stripped(out) == text[..start_or_end(text, insertions, index)]

    next_start = start_or_end(text, insertions, index + 1)
    untagged = with_escapes(text, escapes, insertion.end, next_start, stamped_escape)
    proof signs_undo_escapes(text, escapes, insertion.start, insertion.end)
    proof escapes_are_removed(text, escapes, insertion.end, insertion.end, next_start)
    proof added_tag_is_removed(out, tag_for(text, escapes, insertion), untagged)
    out.append(insertion.written(text, escapes))
    out.extend(untagged)
  }

  out
}

pub fn find_inserted(text: [u8]) -> Size? {
  claim if result is none { has_no_inserted(text) }

  for at in 0..text.size {
    if leading_inserted(text[at..]) is not none { return at }
  }

  none
}

fn Original.add_as_typed(edit self, words: [u8], signs: [u8]) {
  claim @text == old @text + as_typed(words, signs)

  var at = 0, signs_read = 0
  while at < words.size and signs_read < signs.size {
    invariant @text + as_typed(words[at..], signs[signs_read..])
      == old @text + as_typed(words, signs)

    is_escaped = signs[signs_read] == '+' and words[at..].starts_with(escape)
    if is_escaped { @escapes.add(@text.size) }
    if words[at] == '&' { signs_read += 1 }
    @text.push(words[at])
    at += if is_escaped { escape.size } else { 1 }
  }

  @text.extend(words[at..])
}

pub fn original_of(text: [u8]) -> Original {
  claim result.text == stripped(text)
  claim if not text.contains(stamp_opening) { result.text == text and result.escapes.is_empty() }

  var original = Original { text: [], escapes: Set() }, at = 0
  while at < text.size {
    invariant 0 <= at <= text.size and original.text + stripped(text[at..]) == stripped(text)
    invariant if not text.contains(stamp_opening) {
      original.text == text[..at] and original.escapes.is_empty()
    }

    if leading_inserted(text[at..]) is some(inserted) {
      original.add_as_typed(inserted.words, inserted.signs)
      at += inserted.size
    } else {
      original.text.push(text[at])
      at += 1
    }
  }

  original
}

pub fn remove_inserted(text: [u8]) -> List<u8> {
  claim result == stripped(text)
  claim if not text.contains(stamp_opening) { result == text }

  original_of(text).text
}
