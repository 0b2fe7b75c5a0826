fn around_st(text: Str) -> Context {
  message = tokens.split_plain(text)
  at = message.find_where(token => token.text == "St") else panic("each case has St")
  around(message, at, at + 1)
}

fn sides(text: Str) -> (Class?, Class?) {
  found = around_st(text)
  (found.previous.class, found.next.class)
}

fn nearby(text: Str) -> Text { around_st(text).nearby.map(each => each.text).join(" ") }

expect sides("St") == (:edge, :edge)
expect sides("High St is closed") == (:name, :word)
expect sides("Evacuate St Kilda") == (:word, :name)
expect sides("at 12 St Kilda Rd") == (:number, :name)
expect sides("Kew, St, Moe") == (:edge, :edge)
expect sides("in East St. Kilda") == (:name, :name)
expect sides("in East St-Kilda") == (:name, :name)
expect sides("on High St.\n\nKew") == (:name, :edge)
expect sides("on High St. Leave now") == (:name, :edge)
expect sides("in East\nSt\nKilda") == (:name, :name)
expect sides("in Kew\n\nSt\n\nMoe") == (:edge, :edge)

expect nearby("Call now. Avoid High St, Kew! Ring us") == "avoid high kew"
expect nearby("a\n\nb\nSt\nc\n\nd") == "b c"
expect nearby("a b c d e f g St h i j k l m n") == "b c d e f g h i j k l m"
expect nearby("Call? Kew, High St") == "kew high"
