const list_text = """
  written,district,previous,next,nearby,tag,value
  Moe,East,,,,phoneme,ˈmoʊi
  Moe,West,,,,phoneme,moʊ
  Moe Moe,,,,,sub,two
  St,,@name,@word|@edge,,sub,Street
  000,,,,call,sub,triple zero
  """

fn marked(text: Str, list: Str = list_text) -> Text {
  mark(text, approved.parse(list)).contents.into_text() else panic("no tag cuts a character")
}

test "marking again follows a change of district, or a withdrawn row" {
  east = marked("District: East\nLeave Moe")
  expect east.ends_with(`<phoneme alphabet="ipa" ph="ˈmoʊi">Moe</phoneme>`)
  expect marked(east.replace("East", "West")) == marked("District: West\nLeave Moe")
  expect marked(east, list_text.replace("Moe,East", "Sale,East")) == "District: East\nLeave Moe"
}

test "a person's correction of an inserted tag survives marking again" {
  corrected = marked("District: East\nLeave Moe").replace("ˈmoʊi", "ˈməʉiː")
  expect marked(corrected) == corrected
}

test "a person's hint around an inserted tag takes its place" {
  wrapped = marked("District: East\nLeave Moe").replace("Leave ", `<sub alias="x">`) + "</sub>"
  expect marked(wrapped) == "District: East\n<sub alias=\"x\">Moe</sub>"
}

test "a tag that's pasted inside an inserted one is refused" {
  east = marked("District: East\nMoe")
  pasted = each(`<sub alias="x">Moe</sub>`, east.lines()[1])
  expect marked(east.replace("Moe", pasted)) fails script.Malformed {
    line: 2,
    problem: :tag_in_hint,
  }
}

test "findings have their lines, and fit on one line each" {
  findings = mark("District: East\r\nOmeo\r\n\r\nMoe\r\nMoe", approved.parse(list_text)).findings
  expect findings == [
    Finding { line: 2, words: "Omeo", reason: :unknown_name },
    Finding { line: 4, words: "Moe Moe", reason: :split },
  ]
}

table Fragment | text: Str {
  town         | " Moe"
  unknown      | " Omeo"
  street       | " St"
  call         | " call "
  number       | "000"
  stop         | "."
  accent       | "\u{301}é’"
  line_break   | "\r\n"
  pause        | "<break/>"
  stressed     | "<emphasis>Moe</emphasis>"
  hinted       | `<sub alias="mine">Moe St</sub>`
}

test "any message is restored, keeps its people's hints, and is marked the same twice" (
  fragments: List<Fragment>,
) {
  original = "\u{feff}District: East\n" + fragments.map(each => each.text).join("")
  once = marked(original)
  expect tags.remove_inserted(once) == original.bytes
  expect marked(once) == once
  expect once.count(Fragment.hinted.text) == fragments.count(each => each == :hinted)
  expect not once.contains(`"moʊ"`) and not once.contains("Omeo</")
  _ = script.parse(once)  // This fails if tags overlap, or one hint is inside another.
}

test "a damaged script is refused or restored" (position: u16, new_byte: u8?) {
  var damaged =
    marked("District: East\n" + Fragment.all.map(each => each.text).join("")).into_bytes()
  at = Int(position) % damaged.size
  if new_byte is some(byte) { damaged[at] = byte } else { damaged.truncate(at) }

  list = approved.parse(list_text)
  again = mark(damaged, list) catch script.Malformed(_) { return }
  expect tags.remove_inserted(again.contents) == tags.remove_inserted(damaged)
}
