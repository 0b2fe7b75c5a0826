// Compares marking with a slow model of README.md and NOTES.md, on generated lists and messages.
// The model shares no code with the program, and knows each word because it wrote the message.
import sim
import ./helpers { heading, one_of }
import ./list_csv
import ./marking

table Word     | text: Str | class: Str {
  port         | "Port"    | "@name"
  moe          | "Moe"     | "@name"
  shouted      | "MOE"     | "@name"
  lower        | "moe"     | "@word"
  call         | "call"    | "@word"
  everyday     | "ACT"     | "@word"
  highway      | "M1"      | "@name"
  long_number  | "112"     | "@number"
  zeros        | "000"     | "@number"
  short_number | "12"      | "@number"
  money        | "$5"      | "none"
  stop         | "!"       | "@edge"
  ampersand    | "&"       | "@edge"
}

table Term     | written: Str {
  port         | "Port"
  moe          | "Moe"
  shouted      | "MOE"
  lower        | "moe"
  port_moe     | "Port Moe"
  half_shouted | "PORT Moe"
  three_words  | "Moe Port Port"
  ampersand    | "&"
  port_and_moe | "Port & Moe"
  unspaced     | "Port&Moe"
  run_together | `{n}call`
  territory    | "ACT"
  verb         | "act"
  phone        | "112"
  other_phone  | "000"
  three_digits | "###"
  two_digits   | "1#"
  any_number   | `{n}`
  bounded      | `{n:12-111}`
  route        | `M{n:0-1}`
  two_slots    | `{a} Moe {b:1-112}`
}

// What a term stands for among these words, as it would be written without slots.
table Term.forms(self) -> Str {
  :any_number   => "112|000|12"
  :bounded      => "12"
  :route        => "M1"
  :run_together => "112call|000call|12call"
  :two_slots    => "### Moe 112|### Moe 12|12 Moe 112|12 Moe 12"
  else          => @written
}

// What follows a reading's name in the row's value. The phone's can agree with a filled one.
table Term.value_ending(self) -> Str {
  :any_number or :bounded or :route or :run_together => ` {n}`
  :two_slots => ` {b} {a} {b}`
  :phone     => " 112"
  else       => ""
}

table Districts | cell: Str {
  everywhere    | ""
  east          | "East"
  both          | "West|East"
}

table Cues   | previous: Str   | next: Str    | nearby: Str {
  always     | ""              | ""           | ""
  after_name | "@name|@number" | ""           | ""
  before_end | ""              | "@edge|call" | ""
  near_call  | ""              | ""           | "call"
  all_three  | "@word|@edge"   | "@name"      | "port"
}

type Reading = plain | first | second
type District = east | west | misspelled

data Row { term: Term, districts: Districts, cues: Cues, reading: Reading }

// A word that's joined has only a tag and a desc between it and the one before.
data Use { word: Word, is_hinted: Bool, is_joined: Bool = false }
data Case { rows: List<Row>, district: District, message: List<Use> }

// What happens to the next few words: they're left, get a reading, or are listed for a reason.
type Outcome = left | read(Text, line: Int) | listed(Text)

fn Word.is_number(self) -> Bool { @class == "@number" or self == :money }

fn Word.has_letters(self) -> Bool { @class is "@name" | "@word" }

const joint = "<mark name='call'/><desc>call Port</desc>"

fn Row.line(self) -> Text {
  tag = if @reading == :plain { "plain," } else { "sub,{@reading.name}{@term.value_ending()}" }
  "{@term.written},{@districts.cell},{@cues.previous},{@cues.next},{@cues.nearby},{tag}\n"
}

fn Row.names(self, district: District) -> Bool {
  @districts.cell.lower_ascii().contains(district.name)
}

fn Row.rank(self) -> Int {
  [@districts != :everywhere, @cues != :always].count(asks => asks)
}

fn fits(pattern: Str, text: Str) -> Bool {
  pattern.size == text.size and every at in 0..text.size {
    pattern[at] == text[at] or (pattern[at] == '#' and text[at].is_digit())
  }
}

fn Term.fits_in_any_case(self, spelling: Str) -> Bool {
  @forms().split('|').any(form => fits(form.lower_ascii(), spelling.lower_ascii()))
}

fn Row.value(self, spelling: Str) -> Text? {
  if @reading == :plain { return none }

  words = spelling.trim_prefix("M").words().list()
  (first, last) = (words[0], words[words.size - 1])
  ending = @term.value_ending().replace(`{n}`, first).replace(`{a}`, first).replace(`{b}`, last)
  "{@reading.name}{ending}"
}

// Either end of the message is like punctuation.
fn Case.meets(self, cell: Str, at: Int) -> Bool {
  word = @message.get(at)?.word else Word.stop
  cell.is_empty() or cell.split('|').any(cue => cue == word.class or cue == word.text.lower_ascii())
}

fn Case.fits_context(self, cues: Cues, start: Int, end: Int) -> Bool {
  has_nearby = cues.nearby.is_empty() or any at in 0..@message.size {
    not (start <= at < end)
      and @meets(cues.nearby, at)
      and @message[min(at + 1, end)..max(at, start)].count(each => each.word != :ampersand) < 6
      and @message[min(at, start)..max(at, start)].all(each => each.word != :stop)
  }

  has_nearby and @meets(cues.previous, start - 1) and @meets(cues.next, end)
}

fn Case.spelling(self, start: Int, end: Int) -> Text {
  @message[start..end].map(each => each.word.text).join(" ")
}

fn Use.gap(self) -> Text {
  if @is_joined { joint } else { " " }
}

fn Case.written(self, start: Int, end: Int) -> Text {
  @message[start..end]
    .map(
      each => each.gap()
        + if each.is_hinted { "<w>{each.word.text}</w>" } else { "{each.word.text}" }
    )
    .join("")
    .trim_prefix(" ")
    .trim_prefix(joint)
}

// Returns the end of the longest term that starts here, or `start` if none does.
fn Case.term_end(self, start: Int) -> Int {
  for end in reverse start..=@message.size {
    spelling = @spelling(start, end)
    if @rows.any(row => row.term.fits_in_any_case(spelling)) { return end }
  }

  start
}

fn Case.choose(self, start: Int, end: Int) -> Outcome {
  spelling = @spelling(start, end)
  var rows = @rows.filter(row => {
    row.term.forms()
      .split('|')
      .any(form => fits(form, spelling) or fits(form.upper_ascii(), spelling))
  })

  if rows.is_empty() { return :listed("capitals") }
  if not @rows.any(row => row.names(@district)) and rows.any(row => row.districts != :everywhere) {
    return :listed("unlisted_district")
  }

  rows.retain(row => row.districts == :everywhere or row.names(@district))
  doubt = if rows.is_empty() { "other_district" } else { "context" }
  rows.retain(row => @fits_context(row.cues, start, end))
  best = rows.max_by(row => row.rank()) else {
    return if spelling == Word.short_number.text { :left } else { :listed(doubt) }
  }

  if rows.any(row => row.rank() == best.rank() and row.value(spelling) != best.value(spelling)) {
    return :listed("conflict")
  }

  if @message[start].is_joined or @message.get(end)?.is_joined == true { return :listed("split") }
  if best.reading != :plain and @message[start..end].any(each => each.is_hinted or each.is_joined) {
    return :listed("split")
  }

  has_local_row = @rows.any(row => {
    row.names(@district)
      and row.term.fits_in_any_case(spelling)
      and @fits_context(row.cues, start, end)
  })

  has_capital = spelling != spelling.lower_ascii()
  if has_capital and has_local_row and not rows.any(row => row.names(@district)) {
    return :listed("local_capitals")
  }

  has_any_local_row = @rows.any(row => {
    row.districts != :everywhere and row.term.fits_in_any_case(spelling)
  })

  if has_capital and has_any_local_row and not @rows.any(row => row.names(@district)) {
    return :listed("unlisted_district")
  }

  winners = rows.filter(row => row.rank() == best.rank())
  if best.reading != :plain and winners.all(row => row.term == :territory and row.cues == :always) {
    return :listed("everyday_word")
  }

  if best.reading != :plain
      and spelling.starts_with("000")
      and @message.get(start - 1)?.word == :highway {
    return :listed("part_of_number")
  }

  index = @rows.find(winners[0]) else panic("a winner is one of the rows")
  :read(best.value(spelling) else return :left, index + 2)
}

fn Case.is_unknown_name(self, at: Int) -> Bool {
  @message.get(at) is some(found)
    and found.word.class == "@name"
    and not found.is_hinted
    and @term_end(at) == at
}

// Returns the end of the terms that share words with these, or with each other.
fn Case.chain_end(self, start: Int, first_end: Int) -> Int {
  var end = first_end
  for at in start..@message.size {
    if at < end { end = max(end, @term_end(at)) }
  }

  end
}

// Returns what happens to the words that start here, and where they end.
fn Case.outcome(self, start: Int) -> (Outcome, Int) {
  term_end = @term_end(start)
  var end = max(term_end, start + 1)
  has_invalid_symbol = @message[start..end].has(Use { word: :ampersand, is_hinted: true })
  if has_invalid_symbol { return (:listed("invalid_symbol"), @chain_end(start, end)) }
  if @message[start..end].all(each => each.is_hinted) { return (:left, end) }
  if @is_unknown_name(start) {
    while @is_unknown_name(end) and not @message[end].is_joined { end += 1 }
    return (:listed("unknown_name"), end)
  }

  if term_end == start {
    return (
      if @message[start].word is :long_number | :zeros { :listed("unknown_number") } else { :left },
      end,
    )
  }

  end = @chain_end(start, end)
  (if end > term_end { :listed("overlap") } else { @choose(start, end) }, end)
}

// Returns the marked message without its stamps, and the readings and findings.
fn Case.expected(self) -> (Text, List<Text>) {
  var pieces = List<Text>(), report = List<Text>(), at = 0
  while at < @message.size {
    (outcome, end) = @outcome(at)
    if outcome is :listed(reason) { report.push("{@spelling(at, end)}: {reason}") }
    if outcome is :read(value, line) { report.push("{@spelling(at, end)}: {value} ({line})") }
    if at > 0 { pieces.push(@message[at].gap()) }
    pieces.push(match outcome {
      :left | :listed(_) => @written(at, end)
      :read(reading, _) => "<sub alias=\"{reading}\">{@written(at, end)}</sub>"
    })

    at = end
  }

  (pieces.join("").replace("&", "&amp;").replace("<w>&amp;", "<w>&"), report)
}

fn Case.actual(self) -> (Text, List<Text>) {
  list = list_csv.parse(heading + @rows.map(row => row.line()).join(""))
  marked = marking.mark(
    "District: {@district.name}\n{@written(0, @message.size)}",
    list,
    with_readings: true,
  )
  text = marked.contents.utf8_lossy()
  message = text.cut('\n').1 else panic("the district's line is kept")
  unstamped = message.split_text("<!--auto:").map(part => part.cut_text("-->").1 else part).join("")
  (unstamped, marked.report.map(summary))
}

fn summary(entry: marking.Entry) -> Text {
  detail = match entry.outcome {
    :reading(insertion) => "{insertion.tag.value} ({insertion.list_line})"
    :finding(found) => if found.reason is :doubtful(doubt) { "{doubt}" } else { "{found.reason}" }
  }

  words = entry.words.replace("<w>", "").replace("</w>", "").replace(joint, " ")
  "{words}: {detail.trim_prefix(":")}"
}

fn random_case() -> Case {
  rows = List.filled_by(Sim.below(38), _ => Row {
    term: one_of(Term.all),
    districts: one_of(Districts.all),
    cues: one_of(Cues.all),
    reading: one_of(Reading.all),
  })

  var message = List<Use>()
  for _ in 0..Sim.below(30) {
    word = one_of(Word.all)

    // Two numbers in a row would be one word, which tokens.tests covers.
    if word.is_number() and message.last() is some(last) and last.word.is_number() { continue }
    can_join = word.has_letters() and message.last() is some(last) and last.word.has_letters()
    message.push(Use {
      word,
      is_hinted: Sim.below(8) == 0,
      is_joined: can_join and Sim.below(4) == 0,
    })
  }

  Case { rows, district: one_of(District.all), message }
}

test "marking agrees with the model" (_run: u32) {
  case = random_case()
  expect case.actual() == case.expected()
}
