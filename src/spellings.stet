// How a term is spelled, and whether that matches the spelling of a row.
import unicode
import ./slots { Piece }
import ./tokens { Gap, Token }

// The parts of a term, with a mark for the gap between each and the next. Only this module makes
// one, or knows the marks.
pub type Spelling { pub readonly text: Text }

// Each mark is one byte, so that spellings line up however they were spaced. No part can have one
// in it, apart from the space between a number's groups.
const joined_mark: u8 = '\t'
const space_mark: u8 = ' '
const line_mark: u8 = '\n'

table mark_of(gap: Gap) -> u8 {
  :nothing                   => joined_mark
  :space                     => space_mark
  :line_break or :blank_line => line_mark
}

fn is_mark(c: Char) -> Bool {
  c == Char(joined_mark) or c == Char(space_mark) or c == Char(line_mark)
}

pub fn Spelling.of(term: [Token]) -> Spelling {
  var text = ""
  tokens.for_each_part(term, (gap, part) => {
    if not text.is_empty() { text.push(mark_of(gap)) }
    text.add(part)
  })

  Spelling { text }
}

// Spells a text that has no tags.
pub fn Spelling.of_plain(text: Str) -> Spelling { Spelling.of(tokens.split_plain(text)) }

// Fills in the pieces of a spelling that has slots. Returns none if a slot doesn't accept its run.
pub fn Spelling.filled(pieces: [Piece], runs: [Str]) -> Spelling? {
  Spelling { text: try slots.fill(pieces, runs) }
}

pub fn Spelling.upper(self) -> Spelling {
  // The claims about local rows call this too, so they wouldn't notice a slip here.
  claim result.text == unicode.upper(@text)

  Spelling { text: unicode.upper(@text) }
}

pub fn Spelling.folded(self) -> Spelling { Spelling { text: unicode.fold_simple(@text) } }
pub fn Spelling.has_capital(self) -> Bool { @text.chars.any(unicode.is_upper) }
pub fn Spelling.is_in_capitals(self) -> Bool { not @text.chars.any(unicode.is_lower) }

// Compares a row's spelling, in which # is any digit, with that of some words in a message.
pub fn Spelling.matches(self, words: Spelling) -> Bool {
  @text.size == words.text.size
    and every at, listed in @text.bytes { byte_matches(listed, words.text[at]) }
}

fn byte_matches(listed: u8, found: u8) -> Bool {
  if listed == '#' { return found.is_digit() }
  if not is_mark(Char(listed)) { return found == listed }

  // "1 in" isn't 1in, but a term that has wrapped is still found, so that it can be listed.
  is_mark(Char(found)) and not (listed == joined_mark and found == space_mark)
}

fn key_char(c: Char) -> Char {
  if c.is_digit() { '#' } else if is_mark(c) { Char(space_mark) } else { unicode.fold_char(c) }
}

// Spellings share a key if they only differ in their capitals, digits and gaps.
pub fn Spelling.key(self) -> Text {
  var key = ""
  for c in @text.chars { key.push_char(key_char(c)) }
  key
}

// They share a shape even if their runs of digits have different lengths.
pub fn Spelling.shape(self) -> Text {
  var shape = ""
  for c in @text.chars {
    next = key_char(c)
    if next != '#' or not shape.ends_with("#") { shape.push_char(next) }
  }

  shape
}

// Adds the shape of its first part, of its first two, and so on up to all of it.
pub fn Spelling.add_prefixes_to(self, edit shapes: Set<Text>) {
  shape = @shape()
  for at, byte in shape.bytes {
    if byte == space_mark { shapes.add(shape[..at]) }
  }

  shapes.add(shape)
}
