// Why removal undoes insertion. An inserted tag starts with `<!` and has that nowhere else, so
// nothing that comes before one can join up with it to look like another.
part of tags

spec data Parsed { element: Element, attributes: List<u8>, words: List<u8>, signs: List<u8> }

spec fn stamp_of(opening_tag: [u8], signs: [u8]) -> [u8] {
  opaque

  claim result.size == stamp_size + signs.size and result[..9] == stamp_opening.bytes
  claim result[0] == '<' and result[1] == '!'
  claim every at in 1..signs_start { result[at] != '<' }
  claim result[signs_start..] == signs + "-->"

  stamp_opening.bytes + hex(crc.crc32_of(0, opening_tag)) + signs + "-->"
}

spec fn attributes_of(tag: Tag) -> [u8] {
  opaque

  claim every byte in result { byte != '<' and byte != '>' }

  if tag.format is some(format) { tag.value.bytes + `" format="` + format } else { tag.value.bytes }
}

spec fn wrapped(tag: Parsed) -> [u8] {
  claim result.size
    == stamp_size
      + tag.signs.size
      + tag.element.opening.size
      + tag.attributes.size
      + 2
      + tag.words.size
      + tag.element.closing.size
  claim result[..9] == stamp_opening.bytes and result[0] == '<' and result[1] == '!'

  opening_tag = tag.element.opening.bytes + tag.attributes + `">`
  stamp_of(opening_tag, tag.signs) + opening_tag + tag.words + tag.element.closing
}

spec fn can_wrap(tag: Parsed) -> Bool {
  (every byte in tag.attributes { byte != '<' and byte != '>' })
    and (every byte in tag.words { byte != '<' })
    and every byte in tag.signs { byte == '+' or byte == '=' }
}

spec fn element_at_start(text: [u8]) -> Element? {
  if appears_at(text, Element.phoneme.opening, 0) { return :phoneme }
  if appears_at(text, Element.sub.opening, 0) { return :sub }
  if appears_at(text, Element.say_as.opening, 0) { return :say_as }
  none
}

spec fn tag_at_start(text: [u8]) -> Parsed? {
  opaque

  claim if result is some(tag) { can_wrap(tag) and appears_at(text, wrapped(tag), 0) }

  if text.size < stamp_size { return none }
  after_checksum = text[signs_start..]
  signs = after_checksum[..try after_checksum.find_where(byte => byte != '+' and byte != '=')]
  if text.size < stamp_size + signs.size { return none }
  tagged = text[stamp_size + signs.size..]
  element = try element_at_start(tagged)
  rest = tagged[element.opening.size..]
  inside = rest[..try rest.find('<')]
  bracket = try inside.find('>')
  if bracket == 0 { return none }
  tag = Parsed { element, attributes: inside[..bracket - 1], words: inside[bracket + 1..], signs }
  if appears_at(text, wrapped(tag), 0) { tag } else { none }
}

proof fn tag_is_found(text: [u8], tag: Parsed) {
  require can_wrap(tag), appears_at(text, wrapped(tag), 0)
  claim tag_at_start(text) == tag

  whole = wrapped(tag)
  Parsed { element, attributes, words, signs } = tag
  inside = attributes + `">` + words
  rest = inside + element.closing + text[whole.size..]
  prove text[stamp_size + signs.size..] == element.opening.bytes + rest
  prove element_at_start(element.opening.bytes + rest) == element
  prove rest[inside.size] == '<'
  prove rest.find('<') == inside.size
  prove inside.find('>') == attributes.size + 1
}

proof fn has_one_stamp(tag: Parsed, at: Int) {
  require can_wrap(tag), 0 < at < wrapped(tag).size
  require wrapped(tag)[at] == '<'
  claim at + 1 < wrapped(tag).size and wrapped(tag)[at + 1] != '!'
}

proof fn no_tag_spans_a_stamp(first: [u8], second: [u8]) {
  require first.size > 0, second.size >= 2 and second[0] == '<' and second[1] == '!'
  claim tag_at_start(first + second) == tag_at_start(first)

  if tag_at_start(first) is some(tag) {
    tag_is_found(first + second, tag)
  } else if tag_at_start(first + second) is some(tag) {
    if first.size < wrapped(tag).size {
      // The tag would have the `<!` of `second` in its middle, which no tag has.
      has_one_stamp(tag, first.size)
    } else {
      // The tag lies within `first`, so it's found there too.
      tag_is_found(first, tag)
    }
  }
}

proof fn no_escape_spans_a_stamp(first: [u8], second: [u8]) {
  require first.size > 0, second.size > 0 and second[0] == '<'
  claim appears_at(first + second, stamped_escape, 0) == appears_at(first, stamped_escape, 0)
}

proof fn splits_at_a_stamp(first: [u8], second: [u8]) {
  require second.size >= 2 and second[0] == '<' and second[1] == '!'
  claim stripped(first + second) == stripped(first) + stripped(second)
  decreases first.size

  if first.size > 0 {
    no_tag_spans_a_stamp(first, second)
    no_escape_spans_a_stamp(first, second)
    step = if appears_at(first, stamped_escape, 0) {
      stamped_escape.size
    } else if tag_at_start(first) is some(tag) {
      wrapped(tag).size
    } else {
      1
    }

    splits_at_a_stamp(first[step..], second)
  }
}

proof fn added_tag_is_removed(done: [u8], tag: Parsed, rest: [u8]) {
  require can_wrap(tag)
  claim stripped(done + wrapped(tag) + rest)
    == stripped(done) + as_typed(tag.words, tag.signs) + stripped(rest)

  whole = wrapped(tag)
  tag_is_found(whole + rest, tag)
  prove not appears_at(whole + rest, stamped_escape, 0)
  splits_at_a_stamp(done, whole + rest)
}

proof fn part_is_kept(text: [u8], start: Int, end: Int) {
  require has_no_inserted(text), 0 <= start <= end <= text.size
  claim stripped(text[start..end]) == text[start..end]
  decreases end - start

  if start < end {
    if tag_at_start(text[start..end]) is some(tag) { tag_is_found(text[start..], tag) }

    part_is_kept(text, start + 1, end)
  }
}

// The bytes start..at are those that have been passed since the last escape.
proof fn escapes_are_removed(text: [u8], escapes: Set<Size>, start: Int, at: Int, end: Int) {
  require has_no_inserted(text), 0 <= start <= at <= end <= text.size
  claim stripped(text[start..at] + escaped(text, escapes, at, end, stamped_escape))
    == text[start..end]
  decreases end - at

  part_is_kept(text, start, at)
  if at < end {
    rest = escaped(text, escapes, at + 1, end, stamped_escape)
    if text[at] == '&' and escapes.has(at) {
      splits_at_a_stamp(text[start..at], stamped_escape.bytes + rest)
      escapes_are_removed(text, escapes, at + 1, at + 1, end)
      prove stripped(stamped_escape.bytes + rest) == "&".bytes + stripped(rest)
    } else {
      escapes_are_removed(text, escapes, start, at + 1, end)
    }
  }
}

proof fn signs_undo_escapes(text: [u8], escapes: Set<Size>, start: Int, end: Int) {
  require 0 <= start <= end <= text.size

  spec words = escaped(text, escapes, start, end, escape)
  spec signs = all_signs(text, escapes, start, end)
  claim as_typed(words, signs) == text[start..end]
  claim signs.has('+') or words == text[start..end]
  claim every byte in signs { byte == '+' or byte == '=' }
  claim if not text[start..end].has('<') { not words.has('<') }

  decreases end - start

  if start < end { signs_undo_escapes(text, escapes, start + 1, end) }
}
