// Why removal undoes insertion. An inserted tag starts with `<!` and has that nowhere else, so
// nothing that comes before one can join up with it to look like another.
part of tags

spec data Parsed { element: Element, attributes: List<u8>, words: List<u8> }

spec fn stamp_of(opening_tag: [u8]) -> [u8] {
  opaque

  claim result.size == stamp_size and result[..9] == stamp_opening.bytes
  claim result[0] == '<' and result[1] == '!'
  claim every at in 1..stamp_size { result[at] != '<' }

  stamp_opening.bytes + hex(crc.crc32_of(0, opening_tag)) + "-->"
}

spec fn attributes_of(tag: Tag) -> [u8] {
  opaque

  claim every byte in result { byte != '<' and byte != '>' }

  if tag.format is some(format) { tag.value.bytes + `" format="` + format } else { tag.value.bytes }
}

spec fn wrapped(element: Element, attributes: [u8], words: [u8]) -> [u8] {
  claim result.size
    == stamp_size + element.opening.size + attributes.size + 2 + words.size + element.closing.size
  claim result[..9] == stamp_opening.bytes and result[0] == '<' and result[1] == '!'

  opening_tag = element.opening.bytes + attributes + `">`
  stamp_of(opening_tag) + opening_tag + words + element.closing
}

spec fn size_of(tag: Parsed) -> Int { wrapped(tag.element, tag.attributes, tag.words).size }

spec fn can_wrap(attributes: [u8], words: [u8]) -> Bool {
  (every byte in attributes { byte != '<' and byte != '>' }) and every byte in words { byte != '<' }
}

spec fn element_at_start(text: [u8]) -> Element? {
  if appears_at(text, Element.phoneme.opening, 0) { return :phoneme }
  if appears_at(text, Element.sub.opening, 0) { return :sub }
  if appears_at(text, Element.say_as.opening, 0) { return :say_as }
  none
}

spec fn tag_at_start(text: [u8]) -> Parsed? {
  opaque

  claim if result is some(tag) {
    can_wrap(tag.attributes, tag.words)
      and appears_at(text, wrapped(tag.element, tag.attributes, tag.words), 0)
  }

  if text.size < stamp_size { return none }
  tagged = text[stamp_size..]
  element = try element_at_start(tagged)
  rest = tagged[element.opening.size..]
  inside = rest[..try rest.find('<')]
  bracket = try inside.find('>')
  if bracket == 0 { return none }
  attributes = inside[..bracket - 1]
  words = inside[bracket + 1..]
  if appears_at(text, wrapped(element, attributes, words), 0) {
    Parsed { element, attributes, words }
  } else {
    none
  }
}

proof fn tag_is_found(text: [u8], element: Element, attributes: [u8], words: [u8]) {
  require can_wrap(attributes, words), appears_at(text, wrapped(element, attributes, words), 0)
  claim tag_at_start(text) == Parsed { element, attributes, words }

  whole = wrapped(element, attributes, words)
  inside = attributes + `">` + words
  rest = inside + element.closing + text[whole.size..]
  prove text[stamp_size..] == element.opening.bytes + rest
  prove element_at_start(element.opening.bytes + rest) == element
  prove rest[inside.size] == '<'
  prove rest.find('<') == inside.size
  prove inside.find('>') == attributes.size + 1
}

proof fn has_one_stamp(element: Element, attributes: [u8], words: [u8], at: Int) {
  require can_wrap(attributes, words), 0 < at < wrapped(element, attributes, words).size
  require wrapped(element, attributes, words)[at] == '<'
  claim at + 1 < wrapped(element, attributes, words).size
    and wrapped(element, attributes, words)[at + 1] != '!'
}

proof fn no_tag_spans_a_stamp(first: [u8], second: [u8]) {
  require first.size > 0, second.size >= 2 and second[0] == '<' and second[1] == '!'
  claim tag_at_start(first + second) == tag_at_start(first)

  if tag_at_start(first) is some(tag) {
    tag_is_found(first + second, tag.element, tag.attributes, tag.words)
  } else if tag_at_start(first + second) is some(tag) {
    if first.size < size_of(tag) {
      // The tag would have the `<!` of `second` in its middle, which no tag has.
      has_one_stamp(tag.element, tag.attributes, tag.words, first.size)
    } else {
      // The tag lies within `first`, so it's found there too.
      tag_is_found(first, tag.element, tag.attributes, tag.words)
    }
  }
}

proof fn splits_at_a_stamp(first: [u8], second: [u8]) {
  require second.size >= 2 and second[0] == '<' and second[1] == '!'
  claim stripped(first + second) == stripped(first) + stripped(second)
  decreases first.size

  if first.size > 0 {
    no_tag_spans_a_stamp(first, second)
    step = if tag_at_start(first) is some(tag) { size_of(tag) } else { 1 }
    splits_at_a_stamp(first[step..], second)
  }
}

proof fn added_tag_is_removed(
  done: [u8],
  element: Element,
  attributes: [u8],
  words: [u8],
  rest: [u8],
) {
  require can_wrap(attributes, words)
  claim stripped(done + wrapped(element, attributes, words) + rest)
    == stripped(done) + words + stripped(rest)

  whole = wrapped(element, attributes, words)
  tag_is_found(whole + rest, element, attributes, words)
  splits_at_a_stamp(done, whole + rest)
}

proof fn part_is_kept(text: [u8], start: Int, end: Int) {
  require has_no_inserted(text), 0 <= start <= end <= text.size
  claim stripped(text[start..end]) == text[start..end]
  decreases end - start

  if start < end {
    if tag_at_start(text[start..end]) is some(tag) {
      tag_is_found(text[start..], tag.element, tag.attributes, tag.words)
    }

    part_is_kept(text, start + 1, end)
  }
}
