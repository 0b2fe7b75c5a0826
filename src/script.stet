// Reads a script: a line that names its district, and then a message that may have SSML tags.
import unicode
import ./characters

part rules/script

pub data Script { text: Str, district: Str, passages: List<Passage> }

// The bytes start..end of the text, which lie between tags.
pub data Passage {
  start: Size,
  end: Size,
  is_hinted: Bool,  // A person's tag says how to read them, or that they aren't spoken.
  is_spoken: Bool = true,
  boundary: Boundary = :nothing,
}

// What's ended by the tags between a passage and the spoken one before it.
pub type Boundary = nothing | word | paragraph

pub fn Script.spoken_passages(self) -> List<Passage> {
  claim if lie_between_tags(@text, @passages) { lie_between_tags(@text, result) }
  claim every each in @passages {
    if each.is_spoken { result.has(each) }
  }

  claim every each in result { each.is_spoken and @passages.has(each) }

  @passages.filter(each => each.is_spoken)
}

pub table Problem | message: Str {
  not_utf8        | "this isn't UTF-8 text"
  no_district     | "the first line has to name the district, as in District: Gippsland"
  second_district | "a script can only have one district"
  unfinished_tag  | "a tag or a comment isn't finished"
  unclosed_tag    | "a tag is never closed"
  unmatched_tag   | "a closing tag doesn't match the last tag that was opened"
  tag_in_hint     | "a hint can only hold words, and not another tag"
}

pub data Malformed { line: Int, problem: Problem }

type Markup = opening(Str) | closing(Str) | empty(Str) | comment
data OpenTag { name: Str, at: Size, is_hinted: Bool, is_spoken: Bool }

const district_label = "district:"
const name_ends = ascii_set(" \t\r\n/>")

// No tag is inserted inside the first three.
type Role =
  | words_only_hint  // It says how to read its words, and SSML allows no tags among them.
  | scope_hint       // It says that too, as <lang> does, but may hold other tags.
  | unspoken
  | other

fn local_name(name: Str) -> Text {
  (first, after_namespace) = name.cut(':')
  (after_namespace else first).lower_ascii()
}

fn role(name: Str) -> Role {
  claim (result != :other) == bars_insertion(name)
  claim (result == :unspoken) == is_unspoken_name(name)

  match local_name(name) {
    "phoneme" | "sub" | "say-as" => :words_only_hint
    "w" | "token" | "lang" | "lookup" => :scope_hint
    "desc" | "metadata" => :unspoken
    else => :other
  }
}

fn Boundary.after(self, markup: Markup) -> Boundary {
  :opening(name) | :closing(name) | :empty(name) = markup else return self
  match local_name(name) {
    "p" | "s" => :paragraph
    "break" | "audio" if self == :nothing => :word
    else => self
  }
}

pub fn malformed(text: [u8], at: Size, problem: Problem) -> Malformed {
  Malformed { line: 1 + text[..at].count(byte => byte == '\n'), problem }
}

fn district_in(line: Str) -> Str? {
  trimmed = unicode.trim(line.trim_prefix("\u{feff}"))
  if not trimmed.bytes.starts_with_no_case_ascii(district_label) { return none }
  unicode.trim(trimmed[district_label.size..])
}

// A label starts a line or a sentence, or has run into the end of another script. The word isn't
// one in "Total Fire Ban in the Mallee District: light no fires".
fn ends_with_label(before_colon: Str) -> Bool {
  text = unicode.trim(before_colon)
  word = text.last_bytes("district".size)
  if not word.equals_no_case_ascii("district") { return false }

  (earlier, spaces) = unicode.split_suffix_where(text.trim_suffix(word), c => c.is_space())
  earlier.bytes.last() is none | some('.' | '!' | '?')
    or spaces.has('\n')
    or (spaces.is_empty() and word.starts_with("D"))
}

fn names_district(line: Str) -> Bool {
  plain = characters.normalized(line)
  parts = plain.split(':').list()
  parts[..parts.size - 1].any(ends_with_label)
}

fn read_district(text: Str) -> Str {
  lines = text.lines()
  district = district_in(lines.first() else "") else ""
  if district.is_empty() or characters.has_line_break(district) or district.has('<') {
    fail Malformed { line: 1, problem: :no_district }
  }

  // Two scripts that were pasted into one file mustn't both be read as the first one's district.
  if lines[1..].find_where(names_district) is some(index) {
    fail Malformed { line: index + 2, problem: :second_district }
  }

  district
}

// Reads the tag or comment that the text starts with, and returns it with its size.
fn read_markup(text: Str) -> (Markup, Size)? {
  claim if result is some((_, size)) { 0 < size <= text.size and text.is_boundary(size) }

  if text.starts_with("<!--") { return (:comment, (try text[4..].find_bytes("-->")) + 7) }
  if text.starts_with("<?") { return (:comment, (try text.find_bytes("?>")) + 2) }
  if text.starts_with("<!") { return none }

  tag = text[..try tag_size(text)]
  if tag.starts_with("</") { return (:closing(tag[2..].cut_in(name_ends).0), tag.size) }
  name = tag[1..].cut_in(name_ends).0
  (if tag.ends_with("/>") { :empty(name) } else { :opening(name) }, tag.size)
}

// A `>` between quotes doesn't end a tag.
fn tag_size(text: [u8]) -> Size? {
  var open_quote: u8? = none
  for at in 1..text.size {
    byte = text[at]
    if byte == '<' { return none }
    if open_quote is some(quote) {
      if byte == quote { open_quote = none }
    } else if byte is '"' | '\'' {
      open_quote = byte
    } else if byte == '>' {
      return at + 1
    }
  }

  none
}

// A `<` that can't start a tag, as in "< 5 km", is part of the message.
fn find_markup(text: [u8], from: Size) -> Size {
  claim result == text.size or (from <= result < text.size and text[result] == '<')

  for at in from..text.size - 1 {
    if text[at] == '<' and (text[at + 1].is_letter() or text[at + 1] is '/' | '!' | '?') {
      return at
    }
  }

  text.size
}

fn decode(contents: [u8]) -> Str {
  if contents.utf8() is some(text) { return text }
  at = contents.find_invalid_utf8() else panic("what isn't UTF-8 has an invalid byte")
  fail malformed(contents, at, :not_utf8)
}

pub fn parse(contents: [u8]) -> Script {
  claim if succeeds {
    result.text.bytes == contents and lie_between_tags(result.text, result.passages)
  }

  // No words are missed, and none of a person's hints.
  claim if succeeds { are_all_found(result.text, result.passages, contents.size) }

  text = decode(contents)
  district = read_district(text)
  var passages = List<Passage>(), open = List<OpenTag>(), start = text.find_or_end('\n')
  var boundary = Boundary.nothing
  loop {
    invariant every each in passages { each.end <= start }
    invariant text.is_boundary(start)
    invariant are_all_found(text, passages, start)
    invariant every depth, tag in open {
      tag.is_hinted == any outer in 0..=depth { bars_insertion(open[outer].name) }
    }

    invariant every depth, tag in open {
      tag.is_spoken != any outer in 0..=depth { is_unspoken_name(open[outer].name) }
    }

    invariant every later in start..text.size {
      place_in_message(text, later) == place_of(text, later, start, open.map(tag => tag.name))
    }

    at = find_markup(text, start)
    is_hinted = open.last()?.is_hinted else false
    is_spoken = open.last()?.is_spoken else true
    if start < at {
      passages.push(Passage { start, end: at, is_hinted, is_spoken, boundary })
      if is_spoken { boundary = :nothing }
    }

    if at == text.size { break }

    (markup, size) = read_markup(text[at..]) else fail malformed(text, at, :unfinished_tag)
    if markup is :closing(name) {
      if open.pop()?.name != name { fail malformed(text, at, :unmatched_tag) }
    } else if open.last() is some(outer) and role(outer.name) == :words_only_hint {
      fail malformed(text, at, :tag_in_hint)
    } else if markup is :opening(name) {
      open.push(OpenTag {
        name,
        at,
        is_hinted: is_hinted or role(name) != :other,
        is_spoken: is_spoken and role(name) != :unspoken,
      })
    }

    if is_spoken { boundary = boundary.after(markup) }
    start = at + size
  }

  if open.last() is some(unclosed) { fail malformed(text, unclosed.at, :unclosed_tag) }
  Script { text, district, passages }
}
