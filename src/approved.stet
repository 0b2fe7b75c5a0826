// The approved pronunciation list, and how a term's rows are looked up in it.
import unicode
import ./slots { Piece, Slot }
import ./tags { Element, Format, Tag, Value }
import ./tokens { Gap, Token }

// What a word next to a term can be. An edge is punctuation, or the start or end of a paragraph.
pub type Class = name | word | number | edge

// Something that a row asks of the words around its term. A text is in lower case.
pub type Cue = class(Class) | text(Text)

// One way to read one spelling. An empty list of districts or cues asks for nothing.
pub data Row {
  line: Int,
  spelling: Text,
  districts: List<Text>,
  previous: List<Cue>,
  next: List<Cue>,
  nearby: List<Cue>,
  tag: Tag?,  // This is none if the term is approved to be read as it's written.
}

// A row with slots, which stands for a row for each term whose digits fit them. Its own spelling
// has a # for each slot, and its value isn't filled in.
pub type SlotRow { pub readonly row: Row, spelling: List<Piece>, value: List<Piece> }
  // A sub says every number that its slots match, and takes none from anywhere else.
  claim if @row.tag?.element == :sub { slots.have_same_slots(@spelling, @value) }

pub type ApprovedList {
  pub readonly rows_by_key: Map<Text, List<Row>> = Map(),
  pub readonly slot_rows_by_shape: Map<Text, List<SlotRow>> = Map(),
  pub readonly districts: Set<Text> = Set(),
  shape_prefixes: Set<Text> = Set(),
}
  // A district is listed just if a row names it.
  claim every district: Text {
    @districts.has(district) == is_named(district, @rows_by_key, @slot_rows_by_shape)
  }

pub fn ApprovedList.new() -> ApprovedList { ApprovedList {} }

pub spec fn is_named(
  district: Text,
  rows_by_key: Map<Text, List<Row>>,
  slot_rows_by_shape: Map<Text, List<SlotRow>>,
) -> Bool {
  (any _, rows in rows_by_key {
    any row in rows { row.districts.has(district) }
  })
    or any _, slot_rows in slot_rows_by_shape {
      any slot_row in slot_rows { slot_row.row.districts.has(district) }
    }
}

// A spelling has one of these between each token and the next. Each is one byte, so that spellings
// line up however they were spaced.
table separator(gap: Gap) -> Char {
  :nothing                   => '\t'
  :space                     => ' '
  :line_break or :blank_line => '\n'
}

pub fn spelling_of(term: [Token]) -> Text {
  var spelling = ""
  tokens.for_each_part(term, (gap, part) => {
    if not spelling.is_empty() { spelling.push_char(separator(gap)) }
    spelling.add(part)
  })

  spelling
}

pub fn district_key(name: Str) -> Text {
  unicode.fold_simple(tokens.split_plain(name).map(token => token.text).join(" "))
}

fn key_char(c: Char) -> Char {
  if c.is_digit() { '#' } else if c.is_space() { ' ' } else { unicode.fold_char(c) }
}

// Spellings share a key if they only differ in their capitals, digits and separators.
fn key_of(spelling: Str) -> Text {
  var key = ""
  for c in spelling.chars { key.push_char(key_char(c)) }
  key
}

// They share a shape even if their runs of digits have different lengths.
fn shape_of(spelling: Str) -> Text {
  var shape = ""
  for c in spelling.chars {
    next = key_char(c)
    if next != '#' or not shape.ends_with("#") { shape.push_char(next) }
  }

  shape
}

fn fits_pattern(pattern: [u8], text: [u8]) -> Bool {
  pattern.size == text.size and every at, byte in pattern {
    match byte {
      '#' => text[at].is_digit()
      ' ' | '\n' => text[at].is_space()

      // "1 in" isn't 1in, but a term that has wrapped is still found, so that it can be listed.
      '\t' => text[at] is '\t' | '\n'
      else => text[at] == byte
    }
  }
}

// Capitals tell Sale from sale, so they have to be as listed, unless the term is all in capitals.
pub fn Row.is_spelled(self, spelling: Str) -> Bool {
  fits_pattern(@spelling, spelling) or fits_pattern(unicode.upper(@spelling), spelling)
}

fn Row.is_spelled_in_any_case(self, folded: Str) -> Bool {
  fits_pattern(unicode.fold_simple(@spelling), folded)
}

// The row's spelling has a # for each of these slots. Fails if a sub's value doesn't name just
// them.
pub fn SlotRow.new(take row: Row, found: [Slot]) -> SlotRow {
  spelling = slots.pieces_of(row.spelling, found)
  text = row.tag?.value else ""
  value: List<Piece> = if row.tag?.element == :sub {
    slots.parse_value(text, spelling)
  } else {
    [:text(text)]
  }

  SlotRow { row, spelling, value }
}

// Returns none if a slot doesn't accept the term's digits.
fn SlotRow.filled_row(self, term: Str) -> Row? {
  // Each slot has the same digits in the value as in the spelling, and nothing else is changed.
  claim if result is some(row) {
    found = slots.runs_of(term)
    slots.are_matched(@spelling, found)
      and row.spelling.bytes == slots.filled(@spelling, found)
      and row == Row { ..@row, spelling: row.spelling, tag: row.tag }
      and row.tag?.element == @row.tag?.element
  }

  claim if result?.tag is some(tag) {
    tag.value.bytes == slots.filled(@value, slots.runs_of(term)) and tag.format == @row.tag?.format
  }

  runs = slots.runs_of(term)
  spelling = try slots.fill(@spelling, runs)
  value = try slots.fill(@value, runs)
  Row { ..@row, spelling, tag: @row.tag.map(tag => Tag { ..tag, value }) }
}

// The row is in the list, or is one of its rows with slots, filled in from this term.
pub spec fn ApprovedList.offers(self, row: Row, term: Str) -> Bool {
  opaque

  (any _, rows in @rows_by_key { rows.has(row) }) or any _, slot_rows in @slot_rows_by_shape {
    any slot_row in slot_rows { slot_row.filled_row(term) == row }
  }
}

// Returns the rows that match this spelling if capitals don't count, with any slots filled in.
pub fn ApprovedList.rows_like(self, spelling: Str) -> List<Row> {
  claim every row in result { @offers(row, spelling) }

  folded = unicode.fold_simple(spelling)
  fixed = @rows_by_key.get(key_of(spelling)) else []
  var rows = fixed.filter(row => row.is_spelled_in_any_case(folded))
  if @slot_rows_by_shape.is_empty() { return rows }

  for slot_row in @slot_rows_by_shape.get(shape_of(spelling)) else [] {
    if slot_row.filled_row(spelling) is some(row) and row.is_spelled_in_any_case(folded) {
      rows.push(row)
    }
  }

  rows
}

// False if no listed term starts with these whole tokens.
pub fn ApprovedList.may_start_with(self, spelling: Str) -> Bool {
  @shape_prefixes.has(shape_of(spelling))
}

fn add_prefixes(edit prefixes: Set<Text>, spelling: Str) {
  shape = shape_of(spelling)
  for at, byte in shape.bytes {
    if byte == ' ' { prefixes.add(shape[..at]) }
  }

  prefixes.add(shape)
}

pub fn ApprovedList.add(edit self, take row: Row) {
  add_prefixes(edit @shape_prefixes, row.spelling)
  @districts.extend(row.districts)
  @rows_by_key.get_or_insert(key_of(row.spelling), []).push(row)
}

pub fn ApprovedList.add_slot_row(edit self, take slot_row: SlotRow) {
  add_prefixes(edit @shape_prefixes, slot_row.row.spelling)
  @districts.extend(slot_row.row.districts)
  @slot_rows_by_shape.get_or_insert(shape_of(slot_row.row.spelling), []).push(slot_row)
}
