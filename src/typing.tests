// A message sounds the same however its characters were typed, so it has to be marked the same.
import sim
import unicode
import ./helpers { heading, one_of }
import ./list_csv
import ./planner
import ./script
import ./tokens

const list_text = heading + """
  Moe|Émeo|O'Connor|Wagga Wagga|Moe-Sale,,,,,sub,town
  St,,@name,@word|@number|@edge,,sub,Street
  St,,@word|@number|@edge,@name,,sub,Saint
  000,,,,call,sub,triple zero
  #|##|#-##,,,km,,say-as,cardinal
  \{whole}.\{part:0-10}|St \{whole} \{part},,,,,sub,\{whole} point \{part}
  km,,@number,,,sub,kilometres
  """

const words: List<Text> = [
  "Moe", "Émeo", "O'Connor", "Omeo", "Wagga", "Sale", "St", "call", "km", "5", "10", "000",
]

const separators: List<Text> = [" ", " ", " ", "", "\n", "\n\n", ". ", ".", ",", "-", "~", " ~"]

const invisible: List<Char> =
  "\u{ad}\u{200b}\u{200d}\u{200e}\u{202a}\u{202c}\u{2060}\u{fe0f}\u{feff}".char_list()

fn random_message() -> Text {
  List.filled_by(Sim.below(8), _ => one_of(words) + one_of(separators)).join("")
}

// Each item is one character as it was typed. Returns what's tagged and what's listed, with each
// place counted in characters.
fn outcome(typed: [Text]) -> List<Text> {
  var text = "District: Gippsland\n", starts = List<Int>()
  for each in typed {
    (unseen, _) = unicode.split_prefix_where(each, c => invisible.has(c))
    starts.push(text.size + unseen.size)
    text.add(each)
  }

  planned = planner.plan(script.parse(text), list_csv.parse(list_text))
  planned.insertions.map(
    insertion => "{span(starts, insertion.start, insertion.end)} {insertion.tag.value}"
  ) + planned.unresolved.map(each => "{span(starts, each.start, each.end)} {each.reason}")
}

fn span(starts: [Int], start: Int, end: Int) -> Text {
  "{starts.count(at => at < start)}..{starts.count(at => at < end)}"
}

// Types about a third of a random message's characters in another way.
fn expect_same_outcome(retype: fn(Char) -> Text) {
  message = random_message().char_list()
  retyped = message.map(c => if Sim.below(3) == 0 { retype(c) } else { "{c}" })
  expect (retyped, outcome(retyped)) == (retyped, outcome(message.map(c => "{c}")))
}

test "escaping characters changes nothing" (_run: u32) {
  expect_same_outcome(c => match c {
    '\n' => "\n"
    ' ' => one_of(["&#32;", "&#160;", "&#xA0;"])
    '\'' => one_of(["&apos;", "&#39;", "&#x2019;"])
    '~' => one_of(["&lt;", "&gt;", "&amp;", "&quot;", "&#60;", "&#x26;"])  // Any symbol will do.
    else => one_of(["&#{Int(c)};", "&#x{Int(c).hex(4)};"])
  })
}

test "invisible characters change nothing" (_run: u32) {
  expect_same_outcome(c => {
    (before, after) = ("{one_of(invisible)}", "{one_of(invisible)}")
    one_of(["{before}{c}", "{c}{after}", "{before}{c}{after}"])
  })
}

test "other ways to type a hyphen or an apostrophe change nothing" (_run: u32) {
  expect_same_outcome(c => match c {
    '-' => one_of(["\u{2010}", "\u{2011}", "\u{2012}", "\u{2013}", "\u{2212}"])
    '\'' => "’"
    else => "{c}"
  })
}

test "other ways to end a line change nothing" (_run: u32) {
  line_break =
    one_of(["\r\n", "\r", "\u{b}", "\u{c}", "\u{85}", "\u{2028}", "\u{2029}", "&#10;", "&#13;\n"])
  message = random_message().char_list().map(c => "{c}")
  retyped = message.map(each => each.replace("\n", line_break))
  expect (retyped, outcome(retyped)) == (retyped, outcome(message))
}

test "a paragraph or sentence tag parts words as a blank line does" (_run: u32) {
  name = one_of(["p", "s", "ssml:p"])
  parts = List.filled_by(3, _ => random_message().char_list().map(c => "{c}"))
  tagged = parts[0] + ["<{name}>"] + parts[1] + ["</{name}>"] + parts[2]
  spaced = parts[0] + ["\n\n"] + parts[1] + ["\n\n"] + parts[2]
  expect (tagged, outcome(tagged)) == (tagged, outcome(spaced))
}

const markup: List<Text> = [
  "<!-- call Moe. -->",
  "<!--\n\n-->",
  "<?note ?>",
  "<mark name='Moe'/>",
  "<emphasis></emphasis>",
]

test "lines that hold only tags or comments change nothing" (_run: u32) {
  message = random_message().char_list().map(c => "{c}")
  laid_out = message.map(each => {
    tag = one_of(markup + ["<break/>", "<voice>\n</voice>", "<break/> <break/>"])
    (indent, line_break) = (one_of(["", " \t", "\u{200b}"]), one_of(["\n", "\r\n", "\u{b}"]))
    each.replace("\n", line_break + "{indent}{tag}{indent}{line_break}".repeat(Sim.below(3)))
  })

  expect (laid_out, outcome(laid_out)) == (laid_out, outcome(message))
}

fn random_unspoken() -> Text {
  name = one_of(["desc", "metadata", "ssml:DESC"])
  inner = one_of(["p", "s", "audio", "title", "desc", "sub"])
  tag = one_of(markup + ["", "<break/>", "<p/>", "<{inner}>{random_message()}</{inner}>"])
  "<{name}>{random_message()}{tag}{random_message()}</{name}>"
}

test "a desc, a metadata or a comment counts as an empty comment, wherever it is" (_run: u32) {
  message = random_message().char_list().map(c => "{c}")
  var described = copy message, commented = copy message
  for at in 0..message.size {
    if Sim.below(5) > 0 { continue }
    described[at].add(one_of([random_unspoken(), random_unspoken(), "<!--{random_message()} -->"]))
    commented[at].add("<!---->")
  }

  expect (described, outcome(described)) == (described, outcome(commented))
}

test "wherever tags and comments are, no inserted tag starts or ends inside a word" (_run: u32) {
  message = random_message()
  whole_words = tokens.split_plain(message).filter(token => token.kind != :number)
  var text = "District: Gippsland\n", inside = Set<Int>()
  for (at, c) in unicode.char_indices(message) {
    before = text.size
    if Sim.below(3) == 0 { text.add(one_of(markup)) }
    if whole_words.any(word => word.start < at < word.end) { inside.extend([before, text.size]) }
    text.push_char(c)
  }

  letters = words.join("").char_list().map(c => "{c}").join("|")
  list = list_csv.parse("{list_text}\n{letters}|##|###|.|-,,,,,sub,x")
  for insertion in planner.plan(script.parse(text), list).insertions {
    expect (text, inside.has(insertion.start) or inside.has(insertion.end)) == (text, false)
  }
}

// XML, and so SSML, only has five named entities, and no reference to a control character.
test "an & is listed just if it seems to start a reference, but not one that XML allows" {
  allowed = "amp lt gt quot apos #9 #32 #0065 #xe9 #xE9 #xfffd #x10ffff".words().list()
  refused = "nbsp AMP flood # #x #X41 #6a #0 #11 #xd800 #xffff #x110000 #x100000041".words().list()
  name = each(allowed + refused)
  (before, end) = (each("", "fire", "5"), each(";", ""))
  found = outcome(["{before}&{name}{end} now"])
  is_mistaken = refused.has(name) and name.size >= 2 and end == ";"
  expect found.any(each => each.ends_with("invalid_symbol")) == is_mistaken
}
