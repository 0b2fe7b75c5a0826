// Reads the approved list from CSV. README.md describes the columns.
import csv
import unicode
import ./approved { ApprovedList, Class, Cue, Row, SlotRow }
import ./characters
import ./slots
import ./spellings { Spelling }
import ./tags { Element, Format, Tag, Value }
import ./tokens

pub data BadList { line: Int, message: Text }

// These are all required, since a misspelled "district" would make every row apply everywhere.
const columns: List<Text> = ["written", "district", "previous", "next", "nearby", "tag", "value"]

data BadRow { message: Text }

fn trimmed(text: Str) -> Str { unicode.trim_where(text, characters.is_blank) }

fn alternatives(cell: Str) -> List<Str> {
  if cell.is_empty() { return [] }
  parts = cell.split('|').map(trimmed)
  if parts.has("") {
    fail BadRow { message: "\"{cell}\" has nothing on one side of a |" }
  }

  parts
}

fn parse_cue(text: Str) -> Cue {
  if text.strip_prefix("@") is some(name) {
    if Class.from_name(name) is some(class) { return :class(class) }
  } else if tokens.split_plain(text) is [token] and not text.has('#') {
    return :text(unicode.fold_simple(token.text))
  }

  fail BadRow { message: "\"{text}\" has to be one word, or @name, @word, @number or @edge" }
}

fn parse_nearby_cue(text: Str) -> Cue {
  cue = parse_cue(text)
  if cue == :class(:edge) or (tokens.split_plain(text) is [token] and token.kind == :symbol) {
    fail BadRow { message: "\"{text}\" can't be nearby, since it isn't a word" }
  }

  cue
}

fn parse_format(tag_name: Str, text: Str) -> Format? {
  if text.is_empty() { return none }
  if tag_name != "say-as" {
    fail BadRow { message: "only a say-as row can have a format" }
  }

  Format.of(text) else fail BadRow { message: "a format can only have ASCII letters and digits" }
}

fn parse_tag(name: Str, text: Str, format_text: Str) -> Tag? {
  format = parse_format(name, format_text)
  element: Element = match name {
    "phoneme" => :phoneme
    "sub" => :sub
    "say-as" => :say_as
    "plain" if text.is_empty() => return none
    "plain" => fail BadRow { message: "a plain row can't have a value" }
    else => fail BadRow { message: "the tag has to be phoneme, sub, say-as or plain" }
  }

  if text.is_empty() { fail BadRow { message: "a {name} row needs a value" } }
  if text.has_controls() {
    fail BadRow { message: "a value has to be one line of text" }
  }

  value = Value.of(text) else fail BadRow { message: `a value can't have <, >, & or " in it` }
  Tag { element, value, format }
}

fn cell(reader: csv.Reader, column: Str) -> Str {
  from reader

  trimmed(reader.get(column) else panic("the header has every column"))
}

fn has_brace(text: Str) -> Bool { text.has('{') or text.has('}') }

// Reads the slots of a row's written form and of its value.
fn parse_slot_row(form: Str, row: Row) -> SlotRow {
  (outline, found) = slots.parse_written(characters.normalized(form))
  (element, value) = (row.tag?.element, row.tag?.value else "")
  if element == :phoneme and not found.is_empty() {
    fail BadRow { message: "a phoneme row can't have a slot" }
  }

  if element != :sub and has_brace(value) {
    fail BadRow { message: "only a sub's value can have braces" }
  }

  // The outline's escapes have been read already, and mustn't be read twice.
  spelling = Spelling.of_plain(outline.replace("&", "&amp;"))
  SlotRow(Row { ..row, spelling }, found)
}

// Adds a row for each spelling on the reader's current line.
fn add_line(edit list: ApprovedList, reader: csv.Reader) {
  written = cell(reader, "written")
  if written.is_empty() { fail BadRow { message: "the written form is missing" } }
  if written.has('<') { fail BadRow { message: "a written form can't have < in it" } }

  districts = alternatives(cell(reader, "district")).map(approved.district_key)
  previous = alternatives(cell(reader, "previous")).map(parse_cue)
  next = alternatives(cell(reader, "next")).map(parse_cue)
  nearby = alternatives(cell(reader, "nearby")).map(parse_nearby_cue)
  tag = parse_tag(cell(reader, "tag"), cell(reader, "value"), trimmed(reader.get("format") else ""))
  for form in alternatives(written) {
    spelling = Spelling.of_plain(form)
    row = Row { line: reader.line, spelling, districts, previous, next, nearby, tag }
    if has_brace(row.spelling.text) or has_brace(tag?.value else "") {
      list.add_slot_row(parse_slot_row(form, row) catch slots.BadSlot(e) {
        fail BadRow { message: e.message }
      })
    } else {
      list.add(row)
    }
  }
}

fn read_csv(text: Str) -> ApprovedList {
  var list = ApprovedList(), reader = csv.named_reader(text, ',')
  reader.rename_columns(name => name.trim().lower_ascii())
  if columns.first_where(column => not reader.names.has(column)) is some(missing) {
    fail BadList { line: 1, message: "there's no column called {missing}" }
  }

  while reader.next() {
    if reader.row.all(each => each.is_blank()) { continue }
    add_line(edit list, reader) catch e { fail BadList { line: reader.line, message: e.message } }
  }

  list
}

// One bad row spoils the list, since without it a more general row could be chosen by mistake.
pub fn parse(text: Str) -> ApprovedList {
  read_csv(text) catch csv.ParseError(e) {
    fail BadList { line: e.line, message: "{e.kind.message()}" }
  }
}
