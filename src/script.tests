// Shows a message's passages, with brackets around those that a person has hinted.
fn passages_of(message: Str) -> Text {
  text = "District: Gippsland\n{message}"
  shown = parse(text).passages.map(passage => {
    words = text[passage.start..passage.end]
    if passage.is_hinted { "[{words}]" } else { "{words}" }
  })

  shown.join("|").trim()
}

fn refusal(text: Str) -> Malformed? {
  _ = parse(text) catch e { return e }
  none
}

expect parse("District: East Gippsland\nLeave now.").district == "East Gippsland"
expect parse("\u{feff}DISTRICT:Mallee \r\nLeave now.").district == "Mallee"

test "a script has to start with its district" {
  text = each(
    "",
    "Leave now.",
    "District:\nLeave.",
    "\nDistrict: Mallee",
    "District: Mallee\rGo.",
    "District: Mallee\u{b}Go.",
    "District: Mallee\u{2028}Go.",
    "District: <w>Mallee",
  )
  expect parse(text) fails Malformed { line: 1, problem: :no_district }
}

expect passages_of(`in <sub alias="a > b">Moe</sub> now`) == "in |[Moe]| now"
expect passages_of("in <emphasis>Moe</emphasis><break time='1s'/> now") == "in |Moe| now"
expect passages_of(`in <lang xml:lang="it">a<s>b</s></lang>.`) == "in |[a]|[b]|."
expect passages_of("in <ssml:SUB>Moe</ssml:SUB >") == "in |[Moe]"
expect passages_of("a<!-- <sub> Moe -->b<?xml ?>c") == "a|b|c"
expect passages_of("< 5 km, <5 km <") == "< 5 km, <5 km <"

test "a malformed message is refused, with the line at fault" {
  (message, problem) = each(
    ("District: Mallee", Problem.second_district),
    ("<sub alias=\"x>Moe</sub>", Problem.unfinished_tag),
    ("<emphasis <sub>Moe</emphasis>", Problem.unfinished_tag),
    ("<!--> Moe", Problem.unfinished_tag),
    ("<![CDATA[Moe]]>", Problem.unfinished_tag),
    ("Leave <TOWN>\nnow", Problem.unclosed_tag),
    ("Moe</sub>", Problem.unmatched_tag),
    ("<s><sub>Moe</s></sub>", Problem.unmatched_tag),
    ("<sub><phoneme>Moe</phoneme></sub>", Problem.tag_in_hint),
    ("<say-as>1<break/>2</say-as>", Problem.tag_in_hint),
  )

  expect refusal("District: Gippsland\n\n{message}") == Malformed { line: 3, problem }
}

test "a second district is refused, whatever space comes before it" {
  before = each(" \t", "\u{a0}", "\u{feff}", "Leave now.\r")
  expect refusal("District: Gippsland\n{before}District: Kimberley\rDerby")
    == Malformed { line: 2, problem: :second_district }
}

test "two scripts that were joined without a line break are refused" {
  expect refusal("District: Kimberley\nLeave now.District: North East Tasmania\nLeave Derby.")
    == Malformed { line: 2, problem: :second_district }
}

test "a second script is refused, however the first ends and the second begins" {
  ending = each("now.", "now! ", "now", "000", "<s>now</s>", "now\n", "now\u{c}", "now\u{2028}")
  opening = each("", "\u{feff}", "\u{200b}")
  label = each("District:", "DISTRICT:", "District :")
  expect refusal("District: Kimberley\nCall {ending}{opening}{label} Mallee\nDerby")?.problem
    == Problem.second_district
}

test "a message can still speak of a district" {
  message = each(
    "Total Fire Ban in the Mallee District: light no fires",
    "<w>Mallee</w> district: extreme",
    "In this subdistrict: leave",
    "Leave now. District roads are closed: take care",
  )
  expect refusal("District: Mallee\n{message}") is none
}

table Element | tag: Str       | is_hint: Bool | holds_tags: Bool {
  sub         | "sub"          | true          | false
  phoneme     | "ssml:phoneme" | true          | false
  say_as      | "SAY-AS"       | true          | false
  w           | "w"            | true          | true
  token       | "token"        | true          | true
  lang        | "lang"         | true          | true
  lookup      | "lookup"       | true          | true
  sentence    | "s"            | false         | true
  effect      | "sub:effect"   | false         | true
}

table Attributes | text: Str {
  bare           | ""
  spaced         | " "
  tabbed         | "\ta='b'"
  wrapped        | "\na='b'\n"
  windows        | "\r\na='b'"
  apostrophe     | ` a="O'Connor/>"`
  quote          | ` a='">' b="/"`
}

table Standalone | text: Str {
  pause          | "<break/>"
  empty_hint     | `<sub alias=">" />`
  comment        | "<!-- -> <sub> it's -->"
  instruction    | "<?note > <sub> ?>"
}

type Step = open(Element, Attributes) | close | standalone(Standalone)

test "each word is found once, and is hinted just if it's inside a hint" (steps: List<Step>) {
  var message = "a", expected = "a", open = List<Element>()
  for step in steps + List.filled(steps.size, Step.close) {
    holds_tags = open.last()?.holds_tags else true
    match step {
      :open(element, attributes) if holds_tags => {
        message.add("<{element.tag}{attributes.text}>")
        open.push(element)
      }
      :standalone(markup) if holds_tags => message.add(markup.text)
      else => {
        element = open.pop() else continue
        message.add("</{element.tag}>")
      }
    }

    message.add("a")
    expected.add(if open.any(element => element.is_hint) { "|[a]" } else { "|a" })
  }

  expect passages_of(message) == expected
}

test "a tag is refused just inside a phoneme, sub or say-as" {
  element = each(Element.all)
  found = refusal("District: Gippsland\n<{element.tag}><s>a</s></{element.tag}>")
  expect found?.problem == if element.holds_tags { none } else { Problem.tag_in_hint }
}

test "a second district is refused on any line" (lines: u8) {
  expect refusal("District: Gippsland\n{"Leave.\n".repeat(lines)}District: Mallee")
    == Malformed { line: Int(lines) + 2, problem: :second_district }
}
