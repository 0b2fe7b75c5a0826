// Slots, such as {low} or {month:1-12}, which each match a whole run of a term's digits.

pub data Bounds { low: Int, high: Int }

// A slot stands for the run at this index of a term's `runs_of`.
pub data Slot { name: Text, bounds: Bounds?, run: Size }

// A part of a row's spelling or value.
pub type Piece = text(Text) | slot(Slot)

pub data BadSlot { message: Text }

const max_bound_digits = 9

// A # stands for a digit in the list, and is part of a number in a message too.
const run_bytes = ascii_set("0123456789#")

// Splits a spelling into runs of other characters and of digits in turn. The first may be empty.
pub fn runs_of(spelling: Str) -> List<Str> {
  var runs = List<Str>(), rest = spelling
  while rest.bytes.find_in(run_bytes) is some(start) {
    end = rest.bytes.skip(start, run_bytes)
    runs.push(rest[..start])
    runs.push(rest[start..end])
    rest = rest[end..]
  }

  runs.push(rest)
  runs
}

fn Slot.accepts(self, run: Str) -> Bool {
  claim result == is_match(self, run)

  if run.is_empty() or not run.bytes.all(byte => byte.is_digit()) { return false }
  bounds = @bounds else return true

  // A number that's too large to read is above any bound.
  run.parse_digits(10) is some(number) and bounds.low <= number <= bounds.high
}

// Each slot has a run that's all digits, and whose value is within its bounds.
pub spec fn are_matched(pieces: [Piece], runs: [Str]) -> Bool {
  every piece in pieces {
    if piece is :slot(slot) { runs.get(slot.run) is some(run) and is_match(slot, run) }
  }
}

spec fn is_match(slot: Slot, run: [u8]) -> Bool {
  run.size > 0
    and (every byte in run { '0' <= byte <= '9' })
    and if slot.bounds is some(bounds) {
      bounds.low <= value_of_digits(run, 10) <= bounds.high
    } else {
      true
    }
}

pub spec fn filled(pieces: [Piece], runs: [Str]) -> [u8] {
  pieces.flat_map(piece => match piece {
    :text(text) => text.bytes
    :slot(slot) => (runs.get(slot.run) else "").bytes
  })
}

pub spec fn have_same_slots(first: [Piece], second: [Piece]) -> Bool {
  (every piece in first { piece is :text(_) or second.has(piece) })
    and every piece in second { piece is :text(_) or first.has(piece) }
}

// Puts each slot's run in its place. Returns none if a slot doesn't accept its run.
pub fn fill(pieces: [Piece], runs: [Str]) -> Text? {
  claim (result is not none) == are_matched(pieces, runs)
  claim if result is some(text) { text.bytes == filled(pieces, runs) }

  var out = ""
  for piece in pieces {
    match piece {
      :text(text) => out.add(text)
      :slot(slot) => {
        run = try runs.get(slot.run)
        if not slot.accepts(run) { return none }
        out.add(run)
      }
    }
  }

  out
}

// Splits "a{b}c" into a, b and c, so that every second part is one that was between braces.
fn split_at_braces(text: Str) -> List<Str> {
  var parts = List<Str>()
  for at, section in text.split('{').list() {
    halves = section.split('}').list()
    if halves.size != (if at == 0 { 1 } else { 2 }) {
      fail BadSlot { message: "\"{text}\" has a brace that isn't part of a slot" }
    }

    parts.append(halves)
  }

  parts
}

fn parse_bound(text: Str) -> Int? {
  if text.size <= max_bound_digits { text.parse_digits(10) } else { none }
}

fn parse_bounds(text: Str) -> Bounds {
  [some(low), some(high)] = text.split('-').map(parse_bound) else fail BadSlot {
    message: "a slot's bounds have to be like 1-12, with one to nine digits each",
  }

  if low > high {
    fail BadSlot { message: "a slot's lower bound can't be above its upper one" }
  }

  Bounds { low, high }
}

fn parse_slot(text: Str, run: Size) -> Slot {
  (name, bounds) = text.cut(':')
  if name.is_empty() or not name.bytes.all(byte => byte is 'a'..='z') {
    fail BadSlot { message: "a slot's name has to be letters from a to z" }
  }

  Slot { name, bounds: bounds.map(parse_bounds), run }
}

// Returns a written form with a # in place of each slot, and its slots.
pub fn parse_written(form: Str) -> (Text, List<Slot>) {
  var outline = "", slots = List<Slot>()
  for at, part in split_at_braces(form) {
    if at % 2 == 0 {
      outline.add(part)
      continue
    }

    // The new # is in the last run of digits, which only an empty run follows.
    outline.push('#')
    slot = parse_slot(part, runs_of(outline).size - 2)
    if slots.any(other => other.name == slot.name) {
      fail BadSlot { message: "\"{form}\" has two slots called {slot.name}" }
    }

    slots.push(slot)
  }

  runs = runs_of(outline)
  if slots.any(slot => runs.get(slot.run) != "#") {
    fail BadSlot { message: "a slot can't be directly beside a digit, a # or another slot" }
  }

  (outline, slots)
}

// Puts the slots back in the spelling of their outline, which has the same runs of digits.
pub fn pieces_of(spelling: Str, slots: [Slot]) -> List<Piece> {
  var pieces = runs_of(spelling).map(run => Piece.text(run))
  for slot in slots { pieces[slot.run] = :slot(slot) }
  pieces
}

// Reads a value that has to name all of a spelling's slots, and no others.
pub fn parse_value(value: Str, spelling: [Piece]) -> List<Piece> {
  claim if succeeds { have_same_slots(spelling, result) }

  var pieces = List<Piece>()
  for at, part in split_at_braces(value) {
    if at % 2 == 0 {
      pieces.push(:text(part))
    } else if spelling.first_where(each => each is :slot(slot) and slot.name == part)
        is some(named) {
      pieces.push(named)
    } else {
      fail BadSlot { message: "\{{part}} has to name a slot of every written form" }
    }
  }

  for piece in spelling {
    if piece is :slot(slot) and not pieces.has(piece) {
      fail BadSlot { message: "the value leaves out \{{slot.name}}" }
    }
  }

  pieces
}
