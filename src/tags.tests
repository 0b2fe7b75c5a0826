const high_street = `High <!--auto:bce61c91--><sub alias="Street">St</sub>.`

test "a tag goes around its words, after a stamp" {
  street = Insertion { start: 5, end: 7, tag: Tag { element: :sub, value: "Street" }, list_line: 2 }
  expect insert("High St.", [street]) == high_street.bytes
  expect remove_inserted(high_street) == "High St.".bytes
}

// The checksums come from zlib. Scripts that are already marked can only be stripped if they stay.
test "each element is written as SSML" {
  (element, written) = each(
    (Element.phoneme, `<!--auto:f01bfb3a--><phoneme alphabet="ipa" ph="x">a</phoneme>`),
    (Element.sub, `<!--auto:a9bbc82a--><sub alias="x">a</sub>`),
    (Element.say_as, `<!--auto:e3d6ebe5--><say-as interpret-as="x">a</say-as>`),
  )

  expect insert("a", [
    Insertion { start: 0, end: 1, tag: Tag { element, value: "x" }, list_line: 2 },
  ]) == written.bytes
}

test "a tag that a person wrote, corrected or took over is kept" {
  text = each(
    `High <sub alias="Street">St</sub>.`.repeat(2),
    high_street.replace("Street", "Saint"),
    high_street.replace("--><", "--> <"),
    high_street.replace(">St<", "<"),
  )
  expect remove_inserted(text) == text.bytes
}

const date = `<!--auto:02778c71--><say-as interpret-as="date" format="dmy">7/1</say-as>`
const date_without_format = `<!--auto:35739c1c--><say-as interpret-as="date">7/1</say-as>`

test "a format is written after the value, and is removed with its tag" {
  (format, written) = each<(Format?, Str)>((Format.of("dmy"), date), (none, date_without_format))
  tag = Tag { element: :say_as, value: "date", format }
  expect insert("7/1", [Insertion { start: 0, end: 3, tag, list_line: 2 }]) == written.bytes
  expect remove_inserted(written) == "7/1".bytes
}

test "a tag whose format a person changed, added or removed is kept" {
  text = each(
    date.replace("dmy", "mdy"),
    date.replace("dmy", ""),
    date.replace(` format="dmy"`, ""),
    date.replace(`"dmy"`, `"dmy" detail="1"`),
    date_without_format.replace(`"date"`, `"date" format="dmy"`),
    date_without_format.replace(`"date"`, `"date" format=""`),
  )
  expect remove_inserted(text) == text.bytes
}

test "a tag whose words were replaced is still removed" {
  expect remove_inserted(high_street.replace(">St<", ">Rd<")) == "High Rd.".bytes
}

test "a tag that's cut short is kept" {
  whole = each(high_street.trim_suffix("."), date, a_and_e, stamped_escape)
  text = whole.bytes[..each(0..whole.size)]
  expect remove_inserted(text) == text
}

const x_tag = Tag { element: :sub, value: "x" }
const a_and_e = `<!--auto:a9bbc82a+--><sub alias="x">A&amp;E</sub>`

test "an escape follows a comment, which tells it from a typed one" {
  written = "a <!--auto:amp-->&amp; b &amp; c & d"
  expect insert("a & b &amp; c & d", [], Set.of([2])) == written.bytes
  expect remove_inserted(written) == "a & b &amp; c & d".bytes
}

test "inside a tag, the stamp says which ampersands were escaped, if any were" {
  (words, escapes, signs, saved) = each<(Str, List<Size>, Str, Str)>(
    ("A&E", [1], "+", "A&amp;E"),
    ("A&amp;E", [], "", "A&amp;E"),
    ("&amp;&&#65;&", [5, 11], "=+=+", "&amp;&amp;&#65;&amp;"),
  )

  written = "<!--auto:a9bbc82a{signs}--><sub alias=\"x\">{saved}</sub>"
  insertion = Insertion { start: 0, end: words.size, tag: x_tag, list_line: 2 }
  expect insert(words, [insertion], Set.of(escapes)) == written.bytes
  expect remove_inserted(written) == words.bytes
}

test "a tag that a person corrected or took over keeps its escape" {
  text = each(
    a_and_e.replace("x", "y"),
    a_and_e.replace("+", " ok"),
    a_and_e.replace("<!--auto:a9bbc82a+-->", ""),
  )
  expect remove_inserted(text) == text.bytes
}

test "a tag whose words no longer fit its signs is still removed, and loses no words" {
  words = each("", "A and E", "A&E", "A&lt;E", "A&amp")
  expect remove_inserted(a_and_e.replace("A&amp;E", words)) == words.bytes
}

// Parts of tags, which could be mistaken for an inserted one. No stamp here is a valid one.
table Fragment | text: Str {
  word         | "Moe"
  space        | " "
  quote        | `">`
  bracket      | "<"
  stamp_start  | "<!--auto:"
  stamp        | "<!--auto:00000000-->"
  opening      | `<sub alias="Street">`
  format       | `" format="dmy`
  closing      | "</sub>"
  ampersand    | "&"
  typed_escape | " &amp;"
  escape_stamp | "<!--auto:amp-->"
}

test "removing the inserted tags gives back the text" (pieces: List<(Fragment, Tag?, Bool)>) {
  var text = "", insertions = List<Insertion>(), escapes = Set<Size>()
  for (fragment, maybe_tag, is_escaped) in pieces {
    start = text.size
    text.add(fragment.text)
    if is_escaped { escapes.add(start) }
    if maybe_tag is some(tag) and not fragment.text.has('<') {
      insertions.push(Insertion { start, end: text.size, tag, list_line: 2 })
    }
  }

  expect remove_inserted(insert(text, insertions, escapes)) == text.bytes
}
