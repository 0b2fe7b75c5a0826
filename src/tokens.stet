// Splits a message into words, numbers and symbols, and decides which words look like names.
import unicode
import ./characters { char_at, has_no_bare_ampersand, next_visible, normalized }
import ./english
import ./script { Passage }

pub type Kind =
  | name           // It has a digit, or a capital that nothing else explains.
  | possible_name  // It's ordinary, but may be part of a name, as in "High St" or "3rd St".
  | word
  | number
  | symbol

// What separates a token from the one before it, apart from tags, from narrowest to widest.
pub type Gap = nothing | space | line_break | blank_line

// How a token is tied to the one before it, which decides whether it can start with a number's
// prefix, such as a sign.
pub table Link | may_have_prefix: Bool {
  free         | true
  after_word   | false  // It touches a word or a number, as the dash of 2m-3m does.
  range_dash   | false  // It's a dash that touches a °, ℃ or %, as in 35°-40°.
  wrapped_dash | true   // It starts with such a dash, but on a new line, where that may be a sign.
}

// How much of a number is an amount of money. Other tokens only pass that on, as in `$.<w>5</w>`.
pub type Money =
  | no_part
  | ending  // A $ leads one of its later groups of digits, as in "2019 $5".
  | whole   // A $ leads it, or leads a number that it's the rest of.

pub data Token {
  start: Size,
  end: Size,
  text: Text,  // This is the same however its characters and spaces were typed.
  kind: Kind,
  gap: Gap,
  link: Link,
  is_hinted: Bool,
  money: Money = :no_part,
  starts_mid_word: Bool,
}

pub fn Token.ends_sentence(self) -> Bool { @text is "." | "!" | "?" }

pub fn Token.ends_in_digit(self) -> Bool { @text.chars.last() is some(c) and unicode.is_digit(c) }

// SSML only allows these two if they're escaped, which takes more than one byte.
pub fn Token.is_bare(self) -> Bool { @text is "&" | "<" and @end == @start + 1 }

pub fn Token.is_everyday(self) -> Bool {
  lower = @text.lower_ascii()
  english.never_names.has(lower) or english.common_words.has(lower)
}

fn Gap.at_least(self, other: Gap) -> Gap {
  if Int(self) < Int(other) { other } else { self }
}

fn is_word_char(c: Char) -> Bool {
  unicode.is_letter(c)
    or unicode.is_digit(c)
    or is_digit(c)
    or unicode.category(c) is :nonspacing_mark | :spacing_mark
}

// A word keeps an apostrophe between its letters, and the whole of a number that has run into it.
fn word_size(text: [u8]) -> Size {
  claim result <= text.size and has_no_bare_ampersand(text, 0, result)

  var end = 0
  while next_visible(text, end) is some((c, size)) {
    is_inner_apostrophe = end > 0
      and c == '\''
      and next_visible(text, end + size) is some((next, _))
      and is_word_char(next)
    if not (is_word_char(c) or is_inner_apostrophe) { break }
    end += if is_digit(c) { number_size(text[end..], false) } else { size }
  }

  end
}

// The approved list writes # for any digit, and its entries have to split as messages do.
fn is_digit(c: Char) -> Bool { c is '0'..='9' | '#' }

fn skip_digits(text: [u8], from: Size) -> Size {
  claim has_no_bare_ampersand(text, from, result)

  var end = from
  while next_visible(text, end) is some((c, size)) and is_digit(c) { end += size }
  end
}

fn is_number_prefix(c: Char) -> Bool { c is '.' | '-' | '+' | '$' }
fn joins_digits(c: Char) -> Bool { c is '.' | ',' | ':' | '/' | '-' | '\'' | '·' }

// A number keeps its sign and its punctuation, so that no tag can turn .5 into five.
fn number_size(text: [u8], may_have_prefix: Bool) -> Size {
  claim result <= text.size and has_no_bare_ampersand(text, 0, result)

  var end = skip_digits(text, 0)
  while next_visible(text, end) is some((c, size)) {
    joins = if end == 0 { may_have_prefix and is_number_prefix(c) } else { joins_digits(c) }
    digits_end = skip_digits(text, end + size)
    if not joins or digits_end == end + size { break }
    end = digits_end
  }

  end
}

// Returns the size of the token that the text starts with, and its kind as far as its form shows.
fn measure(text: Str, first_size: Size, may_have_prefix: Bool) -> (Size, Kind) {
  claim result.0 <= max(text.size, first_size)
  claim if result.1 == :symbol {
    result.0 == first_size
  } else {
    result.0 > 0 and has_no_bare_ampersand(text, 0, result.0)
  }

  number_end = number_size(text, may_have_prefix)
  word_end = number_end + word_size(text[number_end..])
  if word_end == 0 { return (first_size, :symbol) }
  if number_end == 0 { return (word_end, :word) }

  suffix = normalized(text[number_end..word_end])
  is_ordinal = ["st", "nd", "rd", "th"].any(ending => suffix.equals_no_case_ascii(ending))
  if is_ordinal { (word_end, :possible_name) } else { (number_end, :number) }
}

fn word_kind(word: Str, starts_sentence: Bool) -> Kind {
  if word.chars.any(unicode.is_digit) { return :name }
  if not word.chars.any(unicode.is_upper) { return :word }
  if not starts_sentence and word.chars.any(unicode.is_lower) { return :name }

  lower = word.lower_ascii()
  if english.never_names.has(lower) { return :word }
  if english.common_words.has(lower) { :possible_name } else { :name }
}

// Returns the link of a token that starts with this character.
fn link_after(earlier: [Token], gap: Gap, first: Char) -> Link {
  if gap == :space { return :free }

  previous = earlier.last() else return :free
  if previous.text is "°" | "℃" | "%" and unicode.category(first) == :dash_punctuation {
    return if gap == :nothing { :range_dash } else { :wrapped_dash }
  }

  if gap == :nothing and previous.kind != :symbol { :after_word } else { :free }
}

// Returns how far a term that starts here may reach. A range's dash stands alone before its number,
// or a row such as -.{n} would take it for a sign.
pub fn term_limit(message: [Token], start: Size) -> Size {
  stands_alone = message.get(start)?.link == :range_dash and message.get(start + 1)?.kind == :number
  if stands_alone { start + 1 } else { message.size }
}

// Gives the parts in which a term is compared with a row, each with the gap before it. They're its
// tokens, except that a range has the same parts whether or not it wraps before its dash.
pub fn for_each_part(term: [Token], handle: fn(Gap, Str)) {
  for at, token in term {
    if at > 0 and token.link == :wrapped_dash and token.kind == :number {
      handle(token.gap, token.text[..1])
      handle(:nothing, token.text[1..])
    } else {
      handle(token.gap, token.text)
    }
  }
}

// Groups of digits make one number, so that "10 000" never has the emergency number in it.
fn add_token(edit tokens: List<Token>, take token: Token) {
  if token.kind == :number and token.gap != :blank_line and not tokens.is_empty() {
    edit last = tokens[tokens.size - 1]
    if last.kind == :number and last.is_hinted == token.is_hinted {
      last.text.add(" {token.text}")
      last.end = token.end
      if last.money == :no_part and token.text.starts_with("$") { last.money = :ending }
      return
    }
  }

  at = tokens.size
  tokens.push(token)
  if starts_at_dollar(tokens, at) { tokens[at].money = :whole }
}

// Returns the token that the number at this index would be part of, if no tag came between them.
fn joined_to(message: [Token], at: Size) -> Size? {
  if not (0 < at < message.size) or message[at].kind != :number { return none }

  previous = message[at - 1]
  number = message[at]
  if previous.kind == :number and number.gap != :blank_line { return at - 1 }
  if number.gap != :nothing or skip_digits(number.text, 0) == 0 { return none }

  match previous.link {
    :free | :wrapped_dash if previous.text.chars.all(is_number_prefix) => at - 1
    :after_word if message.get(at - 2)?.kind == :number and previous.text.chars.all(joins_digits) =>
      at - 2
    else => none
  }
}

// A tag can cut a number into several tokens, as in `<emphasis>10</emphasis>,000`.
pub fn is_in_cut_number(message: [Token], at: Size) -> Bool {
  joined_to(message, at) is not none
    or joined_to(message, at + 1) == at
    or joined_to(message, at + 2) == at
}

fn starts_at_dollar(message: [Token], at: Size) -> Bool {
  token = message[at]
  token.text.starts_with("$")
    or (token.gap == :nothing and message.get(at - 1)?.text == "$")
    or (joined_to(message, at) is some(part) and message[part].money != :no_part)
}

pub spec fn are_in_order(tokens: [Token], limit: Int) -> Bool {
  (every token in tokens { token.start <= token.end <= limit })
    and every i in 1..tokens.size { tokens[i - 1].end <= tokens[i].start }
}

// A token is hinted just if the passage that it starts in is.
pub spec fn start_in(tokens: [Token], passages: [Passage]) -> Bool {
  every token in tokens {
    any each in passages {
      each.start <= token.start < each.end and each.is_hinted == token.is_hinted
    }
  }
}

// The byte is part of a reference, such as &#160;, that stands for no ASCII letter, digit or
// symbol.
spec fn escapes_other_char(text: [u8], at: Int) -> Bool {
  any start in 0..text.size {
    characters.reference_at(text, start) is some((c, size))
      and start <= at < start + size
      and not ('!' <= c <= '~')
  }
}

// Each ASCII letter, digit and symbol of the passage, up to the limit, is in a token that's hinted
// just if the passage is.
spec fn take_in(tokens: [Token], text: [u8], passage: Passage, limit: Int) -> Bool {
  every at, byte in text {
    if passage.start <= at < limit and '!' <= byte <= '~' {
      (any token in tokens {
        token.start <= at < token.end and token.is_hinted == passage.is_hinted
      }) or escapes_other_char(text.first_items(passage.end), at)
    }
  }
}

// Each bare & of the passage, up to the limit, is a token by itself.
spec fn have_ampersands(tokens: [Token], text: [u8], passage: Passage, limit: Int) -> Bool {
  every at in passage.start..limit {
    if characters.is_bare_ampersand(text, at) {
      any token in tokens {
        token.start == at and token.end == at + 1 and token.kind == :symbol and token.text == "&"
      }
    }
  }
}

spec fn is_spelled_as_in(token: Token, text: Str) -> Bool {
  text.slice(token.start, token.end) is some(words) and token.text == normalized(words)
}

// A tag always ends a word's token, so `mid_word` has the positions inside the words that are cut.
pub fn split(text: Str, passages: [Passage], mid_word: Set<Size> = Set()) -> List<Token> {
  proved require script.lie_between_tags(text, passages)
  claim are_in_order(result, text.size) and start_in(result, passages)
  claim if passages.last() is some(last) { are_in_order(result, last.end) }

  // No word is dropped.
  claim every passage in passages { take_in(result, text, passage, passage.end) }
  claim every passage in passages { have_ampersands(result, text, passage, passage.end) }

  // A token is spelled as the words that it stands for. A number's groups are joined by one space.
  claim every token in result { token.kind == :number or is_spelled_as_in(token, text) }

  var tokens = List<Token>(), gap = Gap.blank_line, starts_sentence = true
  for index, passage in passages {
    invariant every token in tokens { token.kind == :number or is_spelled_as_in(token, text) }
    invariant every done in passages[..index] { take_in(tokens, text, done, done.end) }
    invariant every done in passages[..index] { have_ampersands(tokens, text, done, done.end) }

    if passage.boundary == :paragraph {
      gap = :blank_line
      starts_sentence = true
    }

    // The passage's first line isn't blank, since it has the tag before the passage on it.
    var at = passage.start, is_line_blank = false
    while char_at(text.bytes[..passage.end], at) is some((first, first_size)) {
      invariant passage.start <= at <= passage.end
      invariant are_in_order(tokens, at) and start_in(tokens, passages)
      invariant text.is_boundary(at)
      invariant every token in tokens { token.kind == :number or is_spelled_as_in(token, text) }
      invariant every done in passages[..index] { take_in(tokens, text, done, done.end) }
      invariant every done in passages[..index] { have_ampersands(tokens, text, done, done.end) }
      invariant have_ampersands(tokens, text, passage, at)

      // Only blanks are skipped, and the loop only stops at the passage's end.
      invariant take_in(tokens, text, passage, at)

      proof characters.references_are_kept(text, 0, passage.end)
      proof characters.references_are_kept(text, at, passage.end)
      if characters.is_blank(first) {
        if first.is_space() { gap = gap.at_least(:space) }
        if first == '\n' {
          gap = gap.at_least(if is_line_blank { :blank_line } else { :line_break })
          is_line_blank = true
          starts_sentence = true
        }

        at += first_size
        continue
      }

      link = link_after(tokens, gap, first)
      (size, form) = measure(text[at..passage.end], first_size, link.may_have_prefix)
      spelling = normalized(text[at..at + size])
      kind = if form == :word { word_kind(spelling, starts_sentence) } else { form }
      token = Token {
        start: at,
        end: at + size,
        text: spelling,
        kind,
        gap,
        link,
        is_hinted: passage.is_hinted,
        starts_mid_word: mid_word.has(at),
      }

      starts_sentence =
        kind == :symbol and (starts_sentence or token.ends_sentence() or token.text == ":")
      prove is_spelled_as_in(token, text)
      add_token(edit tokens, token)
      gap = :nothing
      is_line_blank = false
      at += size
    }
  }

  tokens
}

// Splits a text that has no tags.
pub fn split_plain(text: Str) -> List<Token> {
  split(text, [Passage { start: 0, end: text.size, is_hinted: false }])
}
