// The approved pronunciation list, and how a term's rows are looked up in it.
import unicode
import ./slots { Piece, Slot }
import ./spellings { Spelling }
import ./tags { Tag }
import ./tokens

// What a word next to a term can be. An edge is punctuation, or the start or end of a paragraph.
pub type Class = name | word | number | edge

// Something that a row asks of the words around its term. A text is in lower case.
pub type Cue = class(Class) | text(Text)

// One way to read one spelling. An empty list of districts or cues asks for nothing.
pub data Row {
  line: Int,
  spelling: Spelling,
  districts: List<Text>,
  previous: List<Cue>,
  next: List<Cue>,
  nearby: List<Cue>,
  tag: Tag?,  // This is none if the term is approved to be read as it's written.
}

// A row with slots, which stands for a row for each term whose digits fit them. Its own spelling
// has a # for each slot, and its value isn't filled in.
pub type SlotRow { pub readonly row: Row, spelling: List<Piece>, value: List<Piece> }
  // A sub says every number that its slots match, and takes none from anywhere else.
  claim if @row.tag?.element == :sub { slots.have_same_slots(@spelling, @value) }

pub type ApprovedList {
  pub readonly rows_by_key: Map<Text, List<Row>> = Map(),
  pub readonly slot_rows_by_shape: Map<Text, List<SlotRow>> = Map(),
  pub readonly districts: Set<Text> = Set(),
  shape_prefixes: Set<Text> = Set(),
}
  // A district is listed just if a row names it.
  claim every district: Text {
    @districts.has(district) == is_named(district, @rows_by_key, @slot_rows_by_shape)
  }

pub fn ApprovedList.new() -> ApprovedList { ApprovedList {} }

pub spec fn is_named(
  district: Text,
  rows_by_key: Map<Text, List<Row>>,
  slot_rows_by_shape: Map<Text, List<SlotRow>>,
) -> Bool {
  (any _, rows in rows_by_key {
    any row in rows { row.districts.has(district) }
  })
    or any _, slot_rows in slot_rows_by_shape {
      any slot_row in slot_rows { slot_row.row.districts.has(district) }
    }
}

pub fn district_key(name: Str) -> Text {
  unicode.fold_simple(tokens.split_plain(name).map(token => token.text).join(" "))
}

// Capitals tell Sale from sale, so they have to be as listed, unless the term is all in capitals.
pub fn Row.is_spelled(self, spelling: Spelling) -> Bool {
  @spelling.matches(spelling) or @spelling.upper().matches(spelling)
}

fn Row.is_spelled_in_any_case(self, folded: Spelling) -> Bool { @spelling.folded().matches(folded) }

// The row's spelling has a # for each of these slots. Fails if a sub's value doesn't name just
// them.
pub fn SlotRow.new(take row: Row, found: [Slot]) -> SlotRow {
  spelling = slots.pieces_of(row.spelling.text, found)
  text = row.tag?.value else ""
  value: List<Piece> = if row.tag?.element == :sub {
    slots.parse_value(text, spelling)
  } else {
    [:text(text)]
  }

  SlotRow { row, spelling, value }
}

// Returns none if a slot doesn't accept the term's digits.
fn SlotRow.filled_row(self, term: Spelling) -> Row? {
  // Each slot has the same digits in the value as in the spelling, and nothing else is changed.
  claim if result is some(row) {
    found = slots.runs_of(term.text)
    slots.are_matched(@spelling, found)
      and row.spelling.text.bytes == slots.filled(@spelling, found)
      and row == Row { ..@row, spelling: row.spelling, tag: row.tag }
      and row.tag?.element == @row.tag?.element
  }

  claim if result?.tag is some(tag) {
    tag.value.bytes == slots.filled(@value, slots.runs_of(term.text))
      and tag.format == @row.tag?.format
  }

  runs = slots.runs_of(term.text)
  spelling = try Spelling.filled(@spelling, runs)
  value = try slots.fill(@value, runs)
  Row { ..@row, spelling, tag: @row.tag.map(tag => Tag { ..tag, value }) }
}

// The row is in the list, or is one of its rows with slots, filled in from this term.
pub spec fn ApprovedList.offers(self, row: Row, term: Spelling) -> Bool {
  opaque

  (any _, rows in @rows_by_key { rows.has(row) }) or any _, slot_rows in @slot_rows_by_shape {
    any slot_row in slot_rows { slot_row.filled_row(term) == row }
  }
}

// Returns the rows that match this spelling if capitals don't count, with any slots filled in.
pub fn ApprovedList.rows_like(self, spelling: Spelling) -> List<Row> {
  claim every row in result { @offers(row, spelling) }

  folded = spelling.folded()
  fixed = @rows_by_key.get(spelling.key()) else []
  var rows = fixed.filter(row => row.is_spelled_in_any_case(folded))
  if @slot_rows_by_shape.is_empty() { return rows }

  for slot_row in @slot_rows_by_shape.get(spelling.shape()) else [] {
    if slot_row.filled_row(spelling) is some(row) and row.is_spelled_in_any_case(folded) {
      rows.push(row)
    }
  }

  rows
}

// False if no listed term starts with these whole tokens.
pub fn ApprovedList.may_start_with(self, spelling: Spelling) -> Bool {
  @shape_prefixes.has(spelling.shape())
}

pub fn ApprovedList.add(edit self, take row: Row) {
  row.spelling.add_prefixes_to(edit @shape_prefixes)
  @districts.extend(row.districts)
  @rows_by_key.get_or_insert(row.spelling.key(), []).push(row)
}

pub fn ApprovedList.add_slot_row(edit self, take slot_row: SlotRow) {
  slot_row.row.spelling.add_prefixes_to(edit @shape_prefixes)
  @districts.extend(slot_row.row.districts)
  @slot_rows_by_shape.get_or_insert(slot_row.row.spelling.shape(), []).push(slot_row)
}
