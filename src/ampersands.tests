// Shows the script with a * for each & that's escaped.
fn starred(text: Str) -> Text {
  var shown = copy text.bytes
  for at in to_escape(script.parse(text), Set()) { shown[at] = '*' }
  shown.utf8_lossy()
}

test "a bare & is escaped, unless two or more letters, digits or #s and a ; follow it" {
  message = each(
    "*",
    "* a *",
    "A*E",
    "B*B;",
    "*;",
    "*#;",
    "**",
    "*amp",
    "*amp ;",
    "*éé;",
    "*a-b;",
    "*&amp;",
    "*am<break/>p;",
    "*\u{200b}amp;",
    "&nbsp;",
    "&#0;",
    "&12;",
    "&##;",
    "R&Ds;",
    "&AMP;",
    "&lt;",
  )

  expected = "District: East\n{message}"
  expect starred(expected.replace("*", "&")) == expected
}

test "an & is only escaped in the message's words, and outside people's hints" {
  expected = """
    District: Bass & Latrobe
    <!-- a & b --><?a & b?><audio src="a?b=1&c=2">a * b</audio>
    <sub alias="a & b">a & b</sub> * <lang><emphasis>a & b</emphasis></lang>
    """
  expect starred(expected.replace("*", "&")) == expected
}
