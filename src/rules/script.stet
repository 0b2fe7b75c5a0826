// The terms in which the claims on `parse` are stated.
part of script

// The passages are in order, and each runs from the start of a character to the next tag or to the
// end of the text.
pub spec fn lie_between_tags(text: Str, passages: [Passage]) -> Bool {
  (every each in passages {
    each.start <= each.end <= text.size
      and (each.end == text.size or text[each.end] == '<')
      and text.is_boundary(each.start)
  })
    and every later in 0..passages.size {
      every earlier in 0..later { passages[earlier].end <= passages[later].start }
    }
}

spec fn without_namespace(name: [u8]) -> [u8] {
  if name.find(':') is some(colon) { name[colon + 1..] } else { name }
}

// These are the elements in which README.md allows no inserted tag, in any case and namespace.
// They're kept apart from `role`, so that a slip there can't hide itself.
spec fn bars_insertion(name: [u8]) -> Bool {
  local = without_namespace(name).lower_ascii()
  local == "phoneme".bytes
    or local == "sub".bytes
    or local == "say-as".bytes
    or local == "w".bytes
    or local == "token".bytes
    or local == "lang".bytes
    or local == "lookup".bytes
    or is_unspoken_name(name)
}

spec fn is_unspoken_name(name: [u8]) -> Bool {
  local = without_namespace(name).lower_ascii()
  local == "desc".bytes or local == "metadata".bytes
}

spec type Place = markup | text(is_hinted: Bool, is_spoken: Bool)

// What the byte at `at` is part of, reading on from `from`, where the named elements are open.
spec fn place_of(text: Str, at: Int, from: Int, open: [Str]) -> Place {
  decreases text.size - from

  if not (0 <= from <= at < text.size) { return :markup }

  next_tag = find_markup(text, from)
  if at < next_tag {
    is_hinted = any name in open { bars_insertion(name) }
    is_unspoken = any name in open { is_unspoken_name(name) }
    return :text(is_hinted, not is_unspoken)
  }

  (markup, size) = read_markup(text[next_tag..]) else return :markup
  still_open = match markup {
    :opening(name) => open + [name]
    :closing(_) => open[..max(open.size - 1, 0)]
    :empty(_) | :comment => open
  }

  place_of(text, at, next_tag + size, still_open)
}

// The message starts where the district's line ends.
spec fn place_in_message(text: Str, at: Int) -> Place {
  place_of(text, at, text.find_or_end('\n'), [])
}

// The passages hold just the bytes before `limit` that are outside tags and comments, and each is
// hinted just if it's inside an element that bars insertion, at any depth. It's spoken unless it's
// in a desc or a metadata.
spec fn are_all_found(text: Str, passages: [Passage], limit: Int) -> Bool {
  (every each in passages {
    every at in each.start..each.end {
      place_in_message(text, at) == :text(each.is_hinted, each.is_spoken)
    }
  })
    and every at in 0..limit {
      place_in_message(text, at) == :markup or any each in passages { each.start <= at < each.end }
    }
}
