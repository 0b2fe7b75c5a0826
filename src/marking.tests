import sim
import ./helpers { format_heading, heading }
import ./list_csv

const list_text = heading + """
  Moe,East,,,,phoneme,ˈmoʊi
  Moe,West,,,,phoneme,moʊ
  Moe Moe,,,,,sub,two
  St,,@name,@word|@edge,,sub,Street
  000,,,,call,sub,triple zero
  Moe & Moe|& &,,,,,sub,both
  """

fn marked(text: Str, list: Str = list_text) -> Text {
  mark(text, list_csv.parse(list)).contents.into_text() else panic("no tag cuts a character")
}

test "marking again follows a change of district, or a withdrawn row" {
  east = marked("District: East\nLeave Moe")
  expect east.ends_with(`<phoneme alphabet="ipa" ph="ˈmoʊi">Moe</phoneme>`)
  expect marked(east.replace("East", "West")) == marked("District: West\nLeave Moe")
  expect marked(east, list_text.replace("Moe,East", "Sale,East")) == "District: East\nLeave Moe"
}

test "a person's correction of an inserted tag survives marking again" {
  corrected = marked("District: East\nLeave Moe").replace("ˈmoʊi", "ˈməʉiː")
  expect marked(corrected) == corrected
}

test "a person's hint around an inserted tag takes its place" {
  wrapped = marked("District: East\nLeave Moe").replace("Leave ", `<sub alias="x">`) + "</sub>"
  expect marked(wrapped) == "District: East\n<sub alias=\"x\">Moe</sub>"
}

test "an & stays escaped when a person corrects its tag, or deletes that tag's comment" {
  once = marked("District: East\nMoe & Moe")
  theirs = each(once.replace("both", "mine"), "District: East\n<sub{once.split_text("<sub")[1]}")
  expect theirs.ends_with(">Moe &amp; Moe</sub>")
  expect mark(theirs, list_csv.parse(list_text)) == Marked { contents: theirs.bytes, report: [] }
  expect tags.remove_inserted(theirs) == theirs.bytes
}

test "an & stays escaped when a person puts a hint around it" {
  (words, name) = (each("P&O", "Moe & Moe"), each("sub", "lang"))
  wrapped = marked("District: East\n{words}").replace("\n", "\n<{name}>") + "</{name}>"
  typed = "District: East\n<{name}>{words}</{name}>"
  saved = typed.replace("&", "<!--auto:amp-->&amp;")
  expect mark(wrapped, list_csv.parse(list_text)) == Marked { contents: saved.bytes, report: [] }
  expect marked(saved) == saved and tags.remove_inserted(saved) == typed.bytes
}

test "an & stays escaped when an edit makes it look like a mistaken escape" {
  edited = marked("District: East\nB&Bs.").replace(".", ";")
  expect edited.ends_with("&amp;Bs;") and marked(edited) == edited
}

test "a tag that's pasted inside an inserted one is refused" {
  east = marked("District: East\nMoe")
  pasted = each(`<sub alias="x">Moe</sub>`, east.lines()[1])
  expect marked(east.replace("Moe", pasted)) fails script.Malformed {
    line: 2,
    problem: :tag_in_hint,
  }
}

test "findings have their lines, and fit on one line each" {
  findings = mark("District: East\r\nOmeo\r\n\r\nMoe\r\nMoe", list_csv.parse(list_text)).report
  expect findings == [
    Entry {
      line: 2,
      words: "Omeo",
      outcome: :finding(Unresolved { start: 16, end: 20, reason: :unknown_name }),
    },
    Entry {
      line: 4,
      words: "Moe Moe",
      outcome: :finding(Unresolved { start: 24, end: 32, reason: :split }),
    },
  ]
}

test "each kind of doubt is explained, and its words are left as written" {
  list = list_csv.parse(list_text + "\nSale,,,,,sub,sail\nSale,,,,,sub,sal\nOmeo,West,,,,sub,o")
  (message, finding) = each(
    ("Orbost", `unknown: "Orbost" isn't in the approved list`),
    ("123", `unknown: "123" fits no number in the approved list`),
    ("moe", `unknown: "moe" is only listed with other capitals`),
    ("Omeo", `unknown: "Omeo" is only listed for other districts`),
    ("St", `ambiguous: "St" isn't settled by the words around it`),
    ("Sale", `ambiguous: "Sale" fits rows that disagree`),
    (
      "Moe Moe Moe",
      `ambiguous: "Moe Moe Moe" can be divided into listed terms in more than one way`,
    ),
    ("Moe\nMoe", `ambiguous: "Moe Moe" is split by a tag or a line break`),
    ("&nbsp;", `invalid: "&" isn't allowed in SSML, so write it as a word`),
  )

  text = "District: East\n{message}"
  outcome = mark(text, list)
  expect outcome.contents == text.bytes
  expect outcome.report.map(each => each.message("list")) == ["{finding}"]
}

test "a misspelled district doesn't get the general reading of a town that has a local one" {
  list = list_text + "\nMoe,,,,,sub,general\nSale,North,,,,plain,"
  expect marked("District: NORTH\nMoe", list).ends_with(`<sub alias="general">Moe</sub>`)

  outcome = mark("District: Eats\nMoe", list_csv.parse(list))
  expect outcome.contents == "District: Eats\nMoe".bytes
  expect outcome.report.map(each => each.message("list"))
    == [`ambiguous: "Moe" depends on the district, and no row names this one`]
}

test "a misspelled district doesn't get the general reading if the local row has other capitals" {
  town = each("Omeo", "McKay", "Émeo", "Wy Yung", "Weißdorf", "Warning", "Wind Creek")
  local = "{each(unicode.upper(town), unicode.lower(town))},East,{each("", "in")},,,sub,local"
  list = list_csv.parse("{list_text}\n{local}\n{town},,,,,{each("sub,general", "plain,")}")
  text = "District: Eats\ngo to {town}"
  outcome = mark(text, list)
  expect outcome.contents == text.bytes
  expect outcome.report.map(each => each.message("list"))
    == ["ambiguous: \"{town}\" depends on the district, and no row names this one"]
}

test "in a misspelled district, a word with no capital keeps its general reading" {
  list = list_text + "\nsale,,,,,sub,general\nSale,East,,,,sub,local"
  expect marked("District: Eats\nfor sale", list).ends_with(`<sub alias="general">sale</sub>`)
}

// This has every element of SSML 1.1 that can hold text.
test "every kind of hint wins, and other tags don't" {
  prefix = each("", "ssml:")
  inside = each("Moe", "Omeo")
  for name in "phoneme sub say-as w token lang lookup Lookup desc metadata".words() {
    text = "District: East\n<{prefix}{name} a='b'>{inside}</{prefix}{name}>"
    expect mark(text, list_csv.parse(list_text)) == Marked { contents: text.bytes, report: [] }
  }

  for name in "speak p s emphasis prosody voice audio subtitle".words() {
    expect marked("District: East\n<{prefix}{name}>Moe</{prefix}{name}>").contains("ˈmoʊi")
  }
}

table Fragment | text: Str {
  town         | " Moe"
  unknown      | " Omeo"
  street       | " St"
  call         | " call "
  number       | "000"
  stop         | "."
  accent       | "\u{301}é’"
  line_break   | "\r\n"
  pause        | "<break/>"
  stressed     | "<emphasis>Moe</emphasis>"
  hinted       | `<sub alias="mine">Moe St</sub>`
  ampersand    | "&"
  typed_escape | "&amp;"
}

test "any message is restored, keeps its people's hints, and is marked the same twice" (
  fragments: List<Fragment>,
) {
  original = "\u{feff}District: East\n" + fragments.map(each => each.text).join("")
  once = marked(original)
  expect tags.remove_inserted(once) == original.bytes
  expect marked(once) == once
  expect once.count(Fragment.hinted.text) == fragments.count(each => each == :hinted)
  expect not once.contains(`"moʊ"`) and not once.contains("Omeo</")
  _ = script.parse(once)  // This fails if tags overlap, or one hint is inside another.
}

test "a damaged script is refused or restored" (position: u16, new_byte: u8?) {
  var damaged =
    marked("District: East\n" + Fragment.all.map(each => each.text).join("")).into_bytes()
  at = Int(position) % damaged.size
  if new_byte is some(byte) { damaged[at] = byte } else { damaged.truncate(at) }

  list = list_csv.parse(list_text)
  again = mark(damaged, list) catch script.Malformed(_) { return }
  expect tags.remove_inserted(again.contents) == tags.remove_inserted(damaged)
}

test "rows agree just if their formats are the same" {
  (first, second) = (each("", "dm", "md"), each("", "dm", "DM"))
  list = format_heading + """
    #/#,,,,,say-as,date,{first}
    7/1,,,,,say-as,date,{second}
    """
  expect marked("District: East\non 7/1", list).contains("</say-as>") == (first == second)
}

fn without_comments(saved: [u8]) -> Text {
  saved.utf8_lossy().split_text("<!--").map(part => part.cut_text("-->").1 else part).join("")
}

// These give each kind of outcome for a term that has an & in it, or beside it.
const ampersand_list = heading + """
  A&E|E&&A|Moe & A,,,,,sub,x
  A|E|Moe|& call,,,,,plain,
  &,,@word|@number,@word|@name,,sub,and
  &,,@number,,,sub,plus
  E&A,West,,,,sub,west
  MOE & A,East,,,,sub,east
  000,,&,,,sub,triple zero
  \{a}&\{b},,,,,sub,\{a} and \{b}
  """

// Each * stands for an ampersand.
const ampersand_pieces: List<Text> = [
  "*",
  "*",
  " * ",
  "A*E",
  "E**A",
  "Moe * A",
  "A",
  "E",
  "Moe",
  "call",
  "5",
  "000",
  "$",
  "#",
  " ",
  ".",
  "\n",
  "\u{200b}",
  "\u{301}",
  "&amp;",
  "&#38;",
  "< ",
  "<break/>",
  "<s>*</s>",
  "<w>E</w>",
]

fn random_script(pieces: [Text]) -> Text {
  "District: East\n" + List.filled_by(Sim.below(12), _ => pieces[Sim.below(pieces.size)]).join("")
}

test "an escaped & is saved and reported as a typed one is, and stripped as it was typed" (
  _run: u32,
) {
  list = list_csv.parse(ampersand_list)
  for _ in 0..10 {
    outline = random_script(ampersand_pieces)
    bare = outline.replace("*", "&")
    actual = mark(bare, list, with_readings: true)
    typed = mark(outline.replace("*", "&amp;"), list, with_readings: true)
    expect without_comments(actual.contents) == without_comments(typed.contents)
    expect actual.report.map(unescaped_line) == typed.report.map(unescaped_line)
    expect tags.remove_inserted(actual.contents) == bare.bytes
    expect mark(actual.contents, list, with_readings: true) == actual
  }
}

fn unescaped_line(entry: Entry) -> Text {
  "{entry.line}: {entry.message("list").replace("&amp;", "&")}"
}

test "a saved message has a bare & just if something is listed as invalid" (_run: u32) {
  list = list_csv.parse(ampersand_list)
  pieces: List<Text> = [
    "&", "&", "A&E", "A", "E", "amp", "#", "0", ";", ";", " ", "<break/>", "<w>&</w>",
  ]
  for _ in 0..10 {
    outcome = mark(random_script(pieces), list)
    expect without_comments(outcome.contents).replace("&amp;", "").has('&')
      == outcome.report.any(entry => entry.message("list").starts_with("invalid"))
  }
}
