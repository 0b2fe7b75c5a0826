import ./helpers { heading }

fn refusal(text: Str) -> Text {
  _ = parse(text) catch e { return "{e.line}: {e.message}" }
  "accepted"
}

test "a line gives a row for each of its spellings" {
  list = parse(heading + "St | Str,Far  North|Mallee,@name,Is|@edge,,sub,Street\n")
  spelling = Spelling.of_plain(each("St", "Str"))
  expect list.rows_like(spelling) == [
    Row {
      line: 2,
      spelling,
      districts: ["far north", "mallee"],
      previous: [:class(:name)],
      next: [:text("is"), :class(:edge)],
      nearby: [],
      tag: Tag { element: :sub, value: "Street" },
    },
  ]
}

test "a spreadsheet's export is read, with its own columns and empty rows" {
  list = parse(
    "\u{feff}Tag,Written,District,Previous,Next,Nearby,Value,By\r\n,,,,,,,\r\nplain,Sale,,,,,,Jo\r\n"
  )
  expect list.rows_like(Spelling.of_plain("Sale")).map(row => row.tag) == [none]
}

test "spaces around a heading or a cell don't matter" {
  list = parse(heading.replace(",", " , ") + " SES , , , , , say-as , characters \n")
  ses = Spelling.of_plain("SES")
  expect list.rows_like(ses) == parse(heading + "SES,,,,,say-as,characters").rows_like(ses)
  expect list.rows_like(ses)[0].tag == Tag { element: :say_as, value: "characters" }
}

test "a bad row is refused, with its line" {
  (row, message) = each(
    (",,,,,sub,x", "the written form is missing"),
    ("St|,,,,,sub,x", `"St|" has nothing on one side of a |`),
    ("<s>,,,,,sub,x", "a written form can't have < in it"),
    ("St,,@nmae,,,sub,x", `"@nmae" has to be one word, or @name, @word, @number or @edge`),
    ("St,,,,ring us,sub,x", `"ring us" has to be one word, or @name, @word, @number or @edge`),
    ("St,,#,,,sub,x", `"#" has to be one word, or @name, @word, @number or @edge`),
    ("St,,,,,ipa,x", "the tag has to be phoneme, sub, say-as or plain"),
    ("St,,,,,sub,", "a sub row needs a value"),
    ("St,,,,,plain,x", "a plain row can't have a value"),
    ("St,,,,,sub,\"a\nb\"", "a value has to be one line of text"),
    ("St,,,,,sub,A & E", `a value can't have <, >, & or " in it`),
  )

  expect refusal("{heading}Sale,,,,,plain,\n{row}\n") == "3: {message}"
}

expect refusal(heading.replace("district", "distrcit")) == "1: there's no column called district"
expect refusal("") == "1: there's no column called written"
expect refusal(heading + "St,sub").starts_with("2: ")

test "a value can't hold anything that would end its tag" {
  value = each("<", ">", `""""`)
  expect refusal("{heading}St,,,,,sub,{value}") == `2: a value can't have <, >, & or " in it`
}

expect refusal(heading + "St,,,,@edge,sub,x") == `2: "@edge" can't be nearby, since it isn't a word`

expect refusal(heading + "Moe,,,,,sub,\u{200b}") == "2: a sub row needs a value"

test "an invisible character at the edge of any cell changes nothing" {
  row = each(
    "Moe,,,,,plain,",
    "Moe,,,,,sub,",
    ",,,,,sub,x",
    "Moe|,,,,,sub,x",
    "St,East,a,@name,b,sub,x",
  )
  (column, unseen) = (each(0..7), each("\u{200b}", "\u{feff} "))
  var cells = row.split(',').map(cell => "{cell}")
  cells[column] = each("{unseen}{cells[column]}", "{cells[column]}{unseen}")
  (clean, pasted) = (heading + row, heading + cells.join(","))
  expect refusal(pasted) == refusal(clean)
  if refusal(clean) == "accepted" { expect parse(pasted) == parse(clean) }
}

const spaced_format_heading = heading.replace("value", "value, Format")

test "a say-as row may have a format" {
  (text, format) =
    each<(Str, Format?)>((" hms24 ", Format.of("hms24")), ("DMY", Format.of("DMY")), (" ", none))
  list = parse("{spaced_format_heading}#:##,,,,,say-as,time,{text}")
  expect list.rows_like(Spelling.of_plain("3:30"))[0].tag
    == Tag { element: :say_as, value: "time", format }
}

test "a format is refused in any other row, or if it isn't just letters and digits" {
  expect refusal("{spaced_format_heading}1,,,,,{each("sub,x", "phoneme,x", "plain,")},dmy")
    == "2: only a say-as row can have a format"
  expect refusal(
    "{spaced_format_heading}1,,,,,say-as,date,{each("d m", "d-m", "é", "２", `"d""m"`, ">")}"
  ) == "2: a format can only have ASCII letters and digits"
}

test "a row with a misplaced slot or brace is refused, with its line" {
  beside = "a slot can't be directly beside a digit, a # or another slot"
  (row, message) = each(
    (`M{n},,,,,phoneme,x`, "a phoneme row can't have a slot"),
    (`M,,,,,phoneme,x}`, "only a sub's value can have braces"),
    (`{n},,,,,say-as,{n}`, "only a sub's value can have braces"),
    (`M,,,,,sub,x{`, `"x{" has a brace that isn't part of a slot`),
    (`M&#125;,,,,,plain,`, `"M}" has a brace that isn't part of a slot`),
    (`{a|b},,,,,plain,`, `"{a" has a brace that isn't part of a slot`),
    (`M{n}|M,,,,,sub,{n}`, `{n} has to name a slot of every written form`),
    (`M{n}|{n}-{m},,,,,sub,{n}`, `the value leaves out {m}`),
    (`M{n},,,,,sub,motorway`, `the value leaves out {n}`),
    (`{n}-{n},,,,,plain,`, `"{n}-{n}" has two slots called n`),
    (`&#49;{n},,,,,plain,`, beside),
    ("\{a}\u{200b}\{b},,,,,say-as,x", beside),
  )

  expect refusal("{heading}Sale,,,,,plain,\n{row}\n") == "3: {message}"
}

expect refusal(heading + `{a}|{a}-{b}|M,,,,,say-as,x`) == "accepted"

test "whatever surrounds a slot, its row is refused or is filled with its digits" {
  parts = [
    "",
    " ",
    "1",
    ".",
    "$",
    "'",
    "a",
    "&",
    "&amp;",
    "&#49;",
    "x41;",
    "\u{301}",
    "\u{ad}",
    "}",
  ]
  (before, after) = ("{each(parts)}{each(parts)}", each(parts))
  list = parse("{heading}{before}\{n}{after},,,,,sub,\{n}") catch e {
    expect "{before}{after}".has('}') or e.message.contains("directly beside")
    return
  }

  term = "{before}0987{after}"
  expect list.rows_like(Spelling.of_plain(term)).map(row => row.tag)
    == [Tag { element: :sub, value: "0987" }]
}
