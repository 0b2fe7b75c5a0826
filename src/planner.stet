// Decides which words of a script get a tag, and which are listed for staff.
import ./ampersands
import ./approved { ApprovedList, Row }
import ./characters { has_line_break }
import ./choice { District, Doubt, Mention }
import ./context
import ./cut_words
import ./script { Passage, Script }
import ./spellings { Spelling }
import ./tags { Insertion, Tag }
import ./tokens { Token }

part rules/planner

pub type Reason =
  | unknown_name
  | unknown_number
  | doubtful(Doubt)
  | overlap
  | split
  | invalid_symbol
  | local_capitals
  | everyday_word
  | part_of_number

// The bytes start..end of the script, which were left as they're written.
pub data Unresolved { start: Size, end: Size, reason: Reason }

// `escapes` has the position of each bare & that's saved as &amp;.
pub data Plan { insertions: List<Insertion>, unresolved: List<Unresolved>, escapes: Set<Size> }

type Verdict = leave | tag(Tag, list_line: Int) | report(Reason)

// The shortest phone numbers, such as 000, have this many digits.
const min_phone_digits = 3

const digits = ascii_set("0123456789")

fn is_short_number(token: Token) -> Bool {
  token.kind == :number and token.text.bytes.count(byte => byte.is_digit()) < min_phone_digits
}

// Everyday words can make up a local name, as "Wind Creek" does.
fn may_be_local_name(rows: [Row], words: [Token], spelling: Spelling) -> Bool {
  words.size > 1 and spelling.has_capital() and rows.any(choice.is_local)
}

// A term with the wrong capitals is still found, so that "mallacoota" is listed for staff. But the
// everyday word "act" isn't taken for ACT.
fn is_term(list: ApprovedList, words: [Token], spelling: Spelling) -> Bool {
  rows = list.rows_like(spelling)
  rows.any(row => row.is_spelled(spelling))
    or (not rows.is_empty() and not words.all(word => word.is_everyday()))
    or may_be_local_name(rows, words, spelling)
}

// Returns the end of the longest listed term that starts at this token.
fn term_end(list: ApprovedList, message: [Token], start: Size) -> Size? {
  claim if result is some(end) { start < end <= message.size }

  var longest: Size? = none
  for last in start..tokens.term_limit(message, start) {
    words = message[start..last + 1]
    spelling = Spelling.of(words)
    if not list.may_start_with(spelling) { break }
    if is_term(list, words, spelling) { longest = last + 1 }
  }

  longest
}

// Returns the end of a chain of terms that share words, as "High St" and "St Kilda" can.
fn overlap_end(list: ApprovedList, message: [Token], start: Size, end: Size) -> Size {
  proved require start < end <= message.size
  claim end <= result and holds_its_terms(list, message, start + 1, result)
  claim if holds_its_terms(list, message, start + 1, end) { result == end }
  claim every inner in end..result { is_inside_term(list, message, inner) }

  var furthest = end, at = start + 1
  while at < furthest {
    invariant every done in start + 1..at {
      if term_end(list, message, done) is some(other_end) { other_end <= furthest }
    }

    if term_end(list, message, at) is some(other_end) { furthest = max(furthest, other_end) }
    at += 1
  }

  furthest
}

// Unknown names that stand together, as in "Wy Yung", are listed as one.
fn unknown_name_end(list: ApprovedList, message: [Token], start: Size) -> Size {
  claim every inner in start + 1..result { term_end(list, message, inner) is none }

  for at in start + 1..message.size {
    token = message[at]
    continues_name = token.kind == :name and token.gap == :space and not token.is_hinted
    if not continues_name or term_end(list, message, at) is not none { return at }
  }

  message.size
}

fn judge_unlisted(token: Token) -> Verdict {
  match token.kind {
    :name => :report(:unknown_name)
    :number if not is_short_number(token) => :report(:unknown_number)
    :possible_name | :word | :number | :symbol => :leave
  }
}

// Decides whether a term that the rows settle with this reading is listed as split instead.
fn is_split(text: [u8], message: [Token], start: Size, end: Size, reading: Tag?) -> Bool {
  proved require start < end <= message.size

  spec has_whole_words = is_word_edge(message, start) and is_word_edge(message, end)
  claim result or has_whole_words
  claim if reading is not none {
    result
      != (has_whole_words
        and is_unbroken(message, start, end)
        and is_one_stretch(text, message, start, end))
  }

  // No row settles part of a word.
  term = message[start..end]
  if term[0].starts_mid_word or message.get(end)?.starts_mid_word == true { return true }

  // A plain term may have tags in it. But names on separate lines may be items of a list, and each
  // may need a reading of its own.
  if reading is none {
    return term[1..].any(token => token.gap is :line_break | :blank_line)
      and not term.all(token => token.is_everyday())
  }

  // An inserted tag can't hold another tag, a line break, hinted words or part of a number.
  written = text[message[start].start..message[end - 1].end]
  written.has('<') or has_line_break(written) or any at in start..end {
    message[at].is_hinted or tokens.is_in_cut_number(message, at)
  }
}

fn may_be_everyday_word(rows: [Row], term: [Token], mention: Mention) -> Bool {
  term is [word] and word.is_everyday() and choice.rests_on_capitals(rows, mention)
}

// The 000 of "over10 000" may be thousands, while the 100 of "M1 100 km" stands alone.
fn may_continue_number(message: [Token], at: Size) -> Bool {
  group = message[at].text.bytes
  message.get(at - 1) is some(previous)
    and previous.ends_in_digit()
    and message[at].gap != :blank_line
    and group.starts_with("0")
    and group.skip(0, digits) == 3
}

fn judge_term(
  list: ApprovedList,
  district: District,
  text: [u8],
  message: [Token],
  start: Size,
  end: Size,
) -> Verdict {
  proved require start < end <= message.size
  claim if result is :tag(tag, _) { is_approved(tag, list, district.key, message, start, end) }
  claim if result is :tag(tag, _) {
    is_settled(list, district, message, start, end, tag)
      and is_unbroken(message, start, end)
      and is_one_stretch(text, message, start, end)
  }

  claim if result is :leave {
    is_settled(list, district, message, start, end, none)
      or (end == start + 1 and is_short_number(message[start]))
  }

  claim every tag: Tag {
    if is_settled(list, district, message, start, end, tag)
        and is_unbroken(message, start, end)
        and is_one_stretch(text, message, start, end) {
      result is :tag(given, _) and given == tag
    }
  }

  term = message[start..end]
  mention = Mention {
    spelling: Spelling.of(term),
    district,
    context: context.around(message, start, end),
  }

  rows = list.rows_like(mention.spelling)
  (reading, list_line) = match choice.choose(rows, mention) {
    :settled(chosen, line) => (chosen, line)
    :doubtful(:context | :other_district) if term is [only] and is_short_number(only) =>
      return :leave
    :doubtful(doubt) => return :report(:doubtful(doubt))
  }

  // The rows settle it, but it's still listed for the first of these reasons that applies.
  if is_split(text, message, start, end, reading) { return :report(:split) }
  if choice.misses_local_row(list, rows, mention) {
    return :report(if district.is_listed { :local_capitals } else { :doubtful(:unlisted_district) })
  }

  tag = reading else return :leave
  if may_be_everyday_word(rows, term, mention) { return :report(:everyday_word) }
  if may_continue_number(message, start) { return :report(:part_of_number) }
  :tag(tag, list_line)
}

// Neither a row nor a hint can make these words valid SSML.
fn has_invalid_symbol(words: [Token], escapes: Set<Size>) -> Bool {
  words.any(token => token.is_bare() and not escapes.has(token.start))
}

// Judges whatever starts at this token, and returns the index of the token after it.
fn judge(
  list: ApprovedList,
  district: District,
  text: [u8],
  message: [Token],
  escapes: Set<Size>,
  start: Size,
) -> (Verdict, Size) {
  claim start < result.1 <= message.size
  claim if result.0 is :tag(tag, _) {
    is_approved(tag, list, district.key, message, start, result.1) and not message[start].is_hinted
  }

  claim if result.0 is :tag(tag, _) {
    is_whole_term(list, message, start, result.1)
      and is_settled(list, district, message, start, result.1, tag)
      and is_unbroken(message, start, result.1)
      and is_one_stretch(text, message, start, result.1)
  }

  claim result.0 is :report(_) or not spans_invalid_symbol(message, escapes, start, result.1)
  claim if result.0 is :report(:invalid_symbol) {
    spans_invalid_symbol(message, escapes, start, result.1)
  }

  claim if result.0 is :leave {
    every at in start..result.1 {
      if needs_reading(list, message, at) { is_plain(list, district, message, at) }
    }
  }

  claim every end in start + 1..=message.size {
    every tag: Tag {
      if is_whole_term(list, message, start, end)
          and is_settled(list, district, message, start, end, tag)
          and is_unbroken(message, start, end)
          and is_one_stretch(text, message, start, end)
          and not spans_invalid_symbol(message, escapes, start, end) {
        result.0 is :tag(given, _) and given == tag and result.1 == end
      }
    }
  }

  // No term is stepped over, unless it starts inside another.
  claim every at in start + 1..result.1 {
    term_end(list, message, at) is none or is_inside_term(list, message, at)
  }

  listed_end = term_end(list, message, start)
  end = listed_end else (start + 1)

  if has_invalid_symbol(message[start..end], escapes) {
    return (:report(:invalid_symbol), overlap_end(list, message, start, end))
  }

  if message[start..end].all(token => token.is_hinted) { return (:leave, end) }

  if listed_end is none {
    is_name = message[start].kind == :name
    return (
      judge_unlisted(message[start]),
      if is_name { unknown_name_end(list, message, start) } else { end },
    )
  }

  chain_end = overlap_end(list, message, start, end)
  if has_invalid_symbol(message[end..chain_end], escapes) {
    return (:report(:invalid_symbol), chain_end)
  }

  if chain_end > end { return (:report(:overlap), chain_end) }
  (judge_term(list, district, text, message, start, end), end)
}

// Returns the tags to insert around these words, and the findings about them.
fn judge_all(
  list: ApprovedList,
  district: District,
  text: [u8],
  message: [Token],
  escapes: Set<Size>,
) -> (List<Insertion>, List<Unresolved>) {
  proved require tokens.are_in_order(message, text.size)

  // These are what the claims on `plan` need.
  claim tags.are_apart(text, result.0)
  claim every insertion in result.0 { is_from_list(insertion, list, district.key, message) }
  claim every insertion in result.0 { is_right(insertion, list, district, message) }
  claim every at in 0..message.size {
    is_dealt_with(list, district, message, result.0, result.1, at)
  }

  claim every at in 0..message.size {
    has_its_tag(result.0, list, district, text, message, escapes, at)
  }

  claim every token in message {
    if is_invalid_symbol(token, escapes) { is_reported(token, result.1) }
  }

  claim every each in result.1 { is_untagged(each, result.0) and lies_among(each, message) }

  var insertions = List<Insertion>(), unresolved = List<Unresolved>(), at = 0
  while at < message.size {
    invariant every insertion in insertions {
      at == message.size or insertion.end <= message[at].start
    }

    invariant every each in unresolved { at == message.size or each.end <= message[at].start }
    invariant every index in 0..at {
      is_dealt_with(list, district, message, insertions, unresolved, index)
    }

    invariant every index in 0..at {
      if is_invalid_symbol(message[index], escapes) { is_reported(message[index], unresolved) }
    }

    (verdict, next) = judge(list, district, text, message, escapes, at)
    (start, end) = (message[at].start, message[next - 1].end)
    match verdict {
      :leave => {}
      :tag(tag, list_line) => insertions.push(Insertion { start, end, tag, list_line })
      :report(reason) => unresolved.push(Unresolved { start, end, reason })
    }

    at = next
  }

  (insertions, unresolved)
}

// Adds the findings for what isn't spoken, and returns them all in the order of the script. Those
// words count as hinted, so they're only listed if they aren't valid SSML.
fn with_unspoken(
  findings: [Unresolved],
  source: Script,
  list: ApprovedList,
  district: District,
  escapes: Set<Size>,
) -> List<Unresolved> {
  proved require script.lie_between_tags(source.text, source.passages)
  claim every each in findings { result.has(each) }
  claim every passage in source.passages {
    if has_ampersands_listed(source.text, passage, escapes, findings) {
      has_ampersands_listed(source.text, passage, escapes, result)
    }
  }

  claim every each in result { findings.has(each) or is_unspoken(each, source.passages) }
  claim every passage in source.passages {
    passage.is_spoken or has_invalid_symbols_listed(source.text, passage, escapes, result)
  }

  var all = copy findings
  for index, passage in source.passages {
    invariant every done in source.passages[..index] {
      done.is_spoken or has_invalid_symbols_listed(source.text, done, escapes, all)
    }

    if not passage.is_spoken {
      words = tokens.split(source.text, [passage])
      (_, invalid) = judge_all(list, district, source.text, words, escapes)
      prove every each in invalid { passage.start <= each.start and each.end <= passage.end }
      all.append(invalid)
    }
  }

  all.sort_by_int(each => each.start)
  all
}

pub fn plan(source: Script, list: ApprovedList, earlier_escapes: Set<Size> = Set()) -> Plan {
  proved require script.lie_between_tags(source.text, source.passages)

  // Tags never overlap each other, or hold any part of a person's tag.
  claim tags.are_apart(source.text, result.insertions)

  // No tag is inserted inside a person's hint, or inside a tag or a comment.
  claim every insertion in result.insertions { is_in_open_text(insertion, source.passages) }

  spec heard = source.spoken_passages()
  spec words_found = tokens.split(source.text, heard, cut_words.inner_positions(source.text, heard))
  spec named = approved.district_key(source.district)
  spec place = District {
    key: named,
    is_listed: approved.is_named(named, list.rows_by_key, list.slot_rows_by_shape),
  }

  // Pronunciations come only from the approved list, and never from another district's row. Slots
  // are only filled from the words inside the tag.
  claim every insertion in result.insertions { is_from_list(insertion, list, named, words_found) }

  // A tag is never a guess, or another term's reading.
  claim every insertion in result.insertions { is_right(insertion, list, place, words_found) }

  // Nothing that needs a reading is passed over: it's tagged, approved as it is, or listed.
  claim every index in 0..words_found.size {
    is_dealt_with(list, place, words_found, result.insertions, result.unresolved, index)
  }

  // A bare < is always listed, and so is a bare & that isn't escaped.
  claim every token in words_found {
    if is_invalid_symbol(token, result.escapes) { is_reported(token, result.unresolved) }
  }

  claim every passage in source.passages {
    passage.is_spoken
      or has_invalid_symbols_listed(source.text, passage, result.escapes, result.unresolved)
  }

  claim every passage in source.passages {
    has_ampersands_listed(source.text, passage, result.escapes, result.unresolved)
  }

  claim result.escapes == ampersands.to_escape(source, earlier_escapes)

  // A term that's settled gets its tag, unless it's split, has a rival or isn't valid SSML.
  claim every index in 0..words_found.size {
    has_its_tag(result.insertions, list, place, source.text, words_found, result.escapes, index)
  }

  // What's listed is left as it's written.
  claim every each in result.unresolved { is_untagged(each, result.insertions) }

  key = approved.district_key(source.district)
  district = District { key, is_listed: list.districts.has(key) }
  spoken = source.spoken_passages()
  message = tokens.split(source.text, spoken, cut_words.inner_positions(source.text, spoken))
  escapes = ampersands.to_escape(source, earlier_escapes)
  (insertions, unresolved) = judge_all(list, district, source.text, message, escapes)

  prove identical(words_found, message) and identical(place, district)
  prove every index in 0..words_found.size {
    has_its_tag(insertions, list, place, source.text, words_found, escapes, index)
  }

  prove every passage in spoken {
    has_ampersands_listed(source.text, passage, escapes, unresolved)
  }

  Plan {
    insertions,
    unresolved: with_unspoken(unresolved, source, list, district, escapes),
    escapes,
  }
}
