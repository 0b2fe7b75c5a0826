// Shows a message's passages, with brackets around those that a person has hinted.
fn passages_of(message: Str) -> Text {
  text = "District: Gippsland\n{message}"
  shown = parse(text).passages.map(passage => {
    words = text[passage.start..passage.end]
    if passage.is_hinted { "[{words}]" } else { "{words}" }
  })

  shown.join("|").trim()
}

fn refusal(text: Str) -> Malformed? {
  _ = parse(text) catch e { return e }
  none
}

expect parse("District: East Gippsland\nLeave now.").district == "East Gippsland"
expect parse("\u{feff}DISTRICT:Mallee \r\nLeave now.").district == "Mallee"

test "a script has to start with its district" {
  text = each("", "Leave now.", "District:\nLeave.", "\nDistrict: Mallee", "District: Mallee\rGo.")
  expect parse(text) fails Malformed { line: 1, problem: :no_district }
}

expect passages_of(`in <sub alias="a > b">Moe</sub> now`) == "in |[Moe]| now"
expect passages_of("in <emphasis>Moe</emphasis><break time='1s'/> now") == "in |Moe| now"
expect passages_of(`in <lang xml:lang="it">a<s>b</s></lang>.`) == "in |[a]|[b]|."
expect passages_of("in <ssml:SUB>Moe</ssml:SUB >") == "in |[Moe]"
expect passages_of("a<!-- <sub> Moe -->b<?xml ?>c") == "a|b|c"
expect passages_of("< 5 km, <5 km <") == "< 5 km, <5 km <"

test "a malformed message is refused, with the line at fault" {
  (message, problem) = each(
    ("District: Mallee", Problem.second_district),
    ("<sub alias=\"x>Moe</sub>", Problem.unfinished_tag),
    ("<!--> Moe", Problem.unfinished_tag),
    ("<![CDATA[Moe]]>", Problem.unfinished_tag),
    ("Leave <TOWN>\nnow", Problem.unclosed_tag),
    ("Moe</sub>", Problem.unmatched_tag),
    ("<s><sub>Moe</s></sub>", Problem.unmatched_tag),
    ("<sub><phoneme>Moe</phoneme></sub>", Problem.tag_in_hint),
    ("<say-as>1<break/>2</say-as>", Problem.tag_in_hint),
  )

  expect refusal("District: Gippsland\n\n{message}") == Malformed { line: 3, problem }
}

test "a second district is refused, whatever space comes before it" {
  before = each(" \t", "\u{a0}", "\u{feff}", "Leave now.\r")
  expect refusal("District: Gippsland\n{before}District: Kimberley\rDerby")
    == Malformed { line: 2, problem: :second_district }
}
