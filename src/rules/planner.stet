// The terms in which the claims on `plan` are stated.
part of planner

// Some row of the list gives this tag, for this district or for all of them. If it has slots,
// they're filled with the digits that make it spell the words message[start..end].
spec fn is_approved(
  tag: Tag,
  list: ApprovedList,
  district_key: Text,
  message: [Token],
  start: Int,
  end: Int,
) -> Bool {
  opaque

  if not (0 <= start < end <= message.size) { return false }
  term = Spelling.of(message[start..end])
  any row in list.rows_like(term) {
    list.offers(row, term)
      and row.tag == tag
      and choice.is_for_district(row, district_key)
      and row.is_spelled(term)
  }
}

// The insertion is around a listed term, and its tag is approved for that term.
spec fn is_from_list(
  insertion: Insertion,
  list: ApprovedList,
  district_key: Text,
  message: [Token],
) -> Bool {
  any start in 0..message.size {
    term_end(list, message, start) is some(end)
      and is_around(insertion, message, start, end)
      and is_approved(insertion.tag, list, district_key, message, start, end)
  }
}

spec fn is_in_open_text(insertion: Insertion, passages: [Passage]) -> Bool {
  any each in passages {
    not each.is_hinted and each.start <= insertion.start and insertion.end <= each.end
  }
}

// The rows for the words message[start..end] give this reading, in this district and context, and
// nothing puts it in doubt.
spec fn is_settled(
  list: ApprovedList,
  district: District,
  message: [Token],
  start: Int,
  end: Int,
  reading: Tag?,
) -> Bool {
  opaque

  if not (0 <= start < end <= message.size) { return false }
  spelling = Spelling.of(message[start..end])
  mention = Mention { spelling, district, context: context.around(message, start, end) }
  choice.settles(list.rows_like(spelling), mention, reading)
    and is_word_edge(message, start)
    and is_word_edge(message, end)
    and not choice.is_local_but_for_capitals(list, mention)
    and (reading is none or not is_shouted_word(list, message[start..end], mention))
    and (reading is none or not is_group_after_digit(message, start))
}

// No word that a tag has cut carries on into this token.
spec fn is_word_edge(message: [Token], at: Int) -> Bool {
  not (0 <= at < message.size and message[at].starts_mid_word)
}

// The token starts with just three digits, the first being 0, and the one before it in its
// paragraph ends in a digit.
spec fn is_group_after_digit(message: [Token], at: Int) -> Bool {
  opaque

  if not (0 < at < message.size) or message[at].gap == :blank_line { return false }
  text = message[at].text.bytes
  message[at - 1].ends_in_digit()
    and text.size >= 3
    and text[0] == '0'
    and text[1].is_digit()
    and text[2].is_digit()
    and (text.size == 3 or not text[3].is_digit())
}

// The term is an everyday word, and only its capitals suggest that the winning rows are about it.
spec fn is_shouted_word(list: ApprovedList, term: [Token], mention: Mention) -> Bool {
  opaque

  term.size == 1
    and term[0].is_everyday()
    and choice.is_won_by_capitals(list.rows_like(mention.spelling), mention)
}

spec fn is_around(insertion: Insertion, message: [Token], start: Int, end: Int) -> Bool {
  0 <= start < end <= message.size
    and insertion.start == message[start].start
    and insertion.end == message[end - 1].end
}

// No listed term that starts in message[start..end] runs past its end.
spec fn holds_its_terms(list: ApprovedList, message: [Token], start: Int, end: Int) -> Bool {
  0 <= start and end <= message.size and every at in start..end {
    if term_end(list, message, at) is some(other_end) { other_end <= end }
  }
}

// message[start..end] is the longest term that starts there, and shares no word with a later one.
spec fn is_whole_term(list: ApprovedList, message: [Token], start: Int, end: Int) -> Bool {
  0 <= start < end <= message.size
    and term_end(list, message, start) is some(found)
    and found == end
    and holds_its_terms(list, message, start, end)
}

// None of these words is in a person's hint, or is part of a number that a tag has cut.
spec fn is_unbroken(message: [Token], start: Int, end: Int) -> Bool {
  0 <= start and end <= message.size and every at in start..end {
    not message[at].is_hinted and not tokens.is_in_cut_number(message, at)
  }
}

// No tag, comment or line break comes between the first of these words and the last.
spec fn is_one_stretch(text: [u8], message: [Token], start: Int, end: Int) -> Bool {
  0 <= start < end <= message.size
    and text.slice(message[start].start, message[end - 1].end) is some(words)
    and not words.has('<')
    and not has_line_break(words)
}

// The insertion is around a whole term, and has the reading that the list settles for it.
spec fn is_right(
  insertion: Insertion,
  list: ApprovedList,
  district: District,
  message: [Token],
) -> Bool {
  any start in 0..message.size {
    term_end(list, message, start) is some(end)
      and is_whole_term(list, message, start, end)
      and is_around(insertion, message, start, end)
      and is_settled(list, district, message, start, end, insertion.tag)
      and is_unbroken(message, start, end)
  }
}

spec fn is_invalid_symbol(token: Token, escapes: Set<Size>) -> Bool {
  (token.text == "&" or token.text == "<")
    and token.end - token.start == 1
    and not escapes.has(token.start)
}

spec fn spans_invalid_symbol(message: [Token], escapes: Set<Size>, start: Int, end: Int) -> Bool {
  any at, token in message { start <= at < end and is_invalid_symbol(token, escapes) }
}

// A name, a number of three digits or more, or any other word that starts a listed term, unless a
// person has hinted it.
spec fn needs_reading(list: ApprovedList, message: [Token], at: Int) -> Bool {
  if not (0 <= at < message.size) or message[at].is_hinted { return false }

  token = message[at]
  match token.kind {
    :name => true
    :number => token.text.bytes.count(byte => byte.is_digit()) >= 3
    :symbol | :word | :possible_name => term_end(list, message, at) is not none
  }
}

spec fn is_reported(token: Token, unresolved: [Unresolved]) -> Bool {
  any each in unresolved { each.start <= token.start and token.end <= each.end }
}

// If the token needs a reading, it's tagged, approved as it's written, or listed.
spec fn is_dealt_with(
  list: ApprovedList,
  district: District,
  message: [Token],
  insertions: [Insertion],
  unresolved: [Unresolved],
  at: Int,
) -> Bool {
  not needs_reading(list, message, at)
    or is_in_insertion(message[at], insertions)
    or is_plain(list, district, message, at)
    or is_reported(message[at], unresolved)
}

spec fn is_untagged(finding: Unresolved, insertions: [Insertion]) -> Bool {
  every insertion in insertions {
    insertion.end <= finding.start or finding.end <= insertion.start
  }
}

spec fn lies_among(finding: Unresolved, message: [Token]) -> Bool {
  (any token in message { token.start == finding.start })
    and any token in message { token.end == finding.end }
}

spec fn is_unspoken(finding: Unresolved, passages: [Passage]) -> Bool {
  any each in passages {
    not each.is_spoken and each.start <= finding.start and finding.end <= each.end
  }
}

spec fn has_ampersands_listed(
  text: Str,
  passage: Passage,
  escapes: Set<Size>,
  unresolved: [Unresolved],
) -> Bool {
  every at in passage.start..passage.end {
    if characters.is_bare_ampersand(text, at) {
      escapes.has(at) or any each in unresolved { each.start <= at < each.end }
    }
  }
}

// Each bare < of the passage is listed, and so is each bare & that isn't escaped.
spec fn has_invalid_symbols_listed(
  text: Str,
  passage: Passage,
  escapes: Set<Size>,
  unresolved: [Unresolved],
) -> Bool {
  script.lie_between_tags(text, [passage])
    and has_ampersands_listed(text, passage, escapes, unresolved)
    and every token in tokens.split(text, [passage]) {
      if is_invalid_symbol(token, escapes) { is_reported(token, unresolved) }
    }
}

spec fn is_in_insertion(token: Token, insertions: [Insertion]) -> Bool {
  any insertion in insertions {
    insertion.start <= token.start and token.end <= insertion.end
  }
}

// The token is in a whole term that the list approves to be read as it's written.
spec fn is_plain(list: ApprovedList, district: District, message: [Token], at: Int) -> Bool {
  opaque

  any start in 0..message.size {
    term_end(list, message, start) is some(end)
      and start <= at < end
      and is_whole_term(list, message, start, end)
      and is_settled(list, district, message, start, end, none)
  }
}

// A listed term starts before this token and takes it in.
spec fn is_inside_term(list: ApprovedList, message: [Token], at: Int) -> Bool {
  at <= message.size
    and any start in 0..at { term_end(list, message, start) is some(end) and at < end }
}

// message[start..end] is a term that shares no word with a rival, isn't split and is valid SSML.
spec fn can_be_tagged(
  list: ApprovedList,
  text: [u8],
  message: [Token],
  escapes: Set<Size>,
  start: Int,
  end: Int,
) -> Bool {
  is_whole_term(list, message, start, end)
    and not is_inside_term(list, message, start)
    and is_unbroken(message, start, end)
    and not spans_invalid_symbol(message, escapes, start, end)
    and is_one_stretch(text, message, start, end)
}

// If the list settles a tag for a term that starts here, and it can be tagged, then it is.
spec fn has_its_tag(
  insertions: [Insertion],
  list: ApprovedList,
  district: District,
  text: [u8],
  message: [Token],
  escapes: Set<Size>,
  start: Int,
) -> Bool {
  every end in start + 1..=message.size {
    every tag: Tag {
      if can_be_tagged(list, text, message, escapes, start, end)
          and is_settled(list, district, message, start, end, tag) {
        any insertion in insertions {
          is_around(insertion, message, start, end) and insertion.tag == tag
        }
      }
    }
  }
}
