// Finds the words around a term, for the approved list's cues to be tested against.
import unicode
import ./approved { Class }
import ./tokens { Kind, Token }

// Money has no class. The text is in lower case, and is empty at the start or end of a paragraph.
pub data Neighbour { class: Class?, text: Text }
pub data Context { previous: Neighbour, next: Neighbour, nearby: List<Neighbour> }

// This reaches from the number to the verb in "Call the State Emergency Service on 132 500".
const nearby_words = 6
const paragraph_edge = Neighbour { class: :edge, text: "" }

table class_of(kind: Kind) -> Class {
  :name or :possible_name => :name
  :word                   => :word
  :number                 => :number
  :symbol                 => :edge
}

// A token that only ends in money, as "2019 $5" does, counts as money to the term just after it.
fn neighbour(token: Token, is_just_before: Bool = false) -> Neighbour {
  // Capitals are folded just as a cue's are, in any alphabet.
  claim result.text == unicode.fold_simple(token.text)

  is_money = token.money == :whole or (token.money == :ending and is_just_before)
  Neighbour {
    class: if token.kind == :number and is_money { none } else { class_of(token.kind) },
    text: unicode.fold_simple(token.text),
  }
}

fn continues_paragraph(message: [Token], at: Size) -> Bool {
  0 < at < message.size and message[at].gap != :blank_line
}

fn continues_sentence(message: [Token], at: Size) -> Bool {
  continues_paragraph(message, at) and not message[at - 1].ends_sentence()
}

fn previous_of(message: [Token], start: Size) -> Neighbour {
  if not continues_paragraph(message, start) { return paragraph_edge }
  neighbour(message[start - 1], is_just_before: true)
}

fn next_of(message: [Token], end: Size) -> Neighbour {
  if not continues_paragraph(message, end) { return paragraph_edge }

  // The full stop in "East St. Kilda" mustn't make St look like the end of a street's name.
  may_be_inside_name = message[end].text is "." | "-"
    and continues_paragraph(message, end + 1)
    and message[end + 1].kind == :name
  neighbour(message[if may_be_inside_name { end + 1 } else { end }])
}

fn nearby_of(message: [Token], start: Size, end: Size) -> List<Neighbour> {
  var earlier = List<Neighbour>(), later = List<Neighbour>()
  for at in reverse 0..start {
    if earlier.size == nearby_words or not continues_sentence(message, at + 1) { break }
    if message[at].kind != :symbol { earlier.push(neighbour(message[at])) }
  }

  for at in end..message.size {
    if later.size == nearby_words or not continues_sentence(message, at) { break }
    if message[at].kind != :symbol { later.push(neighbour(message[at])) }
  }

  earlier.reversed() + later
}

// Returns the context of the term message[start..end].
pub fn around(message: [Token], start: Size, end: Size) -> Context {
  Context {
    previous: previous_of(message, start),
    next: next_of(message, end),
    nearby: nearby_of(message, start, end),
  }
}
