import ./helpers { heading }
import ./list_csv
import ./tokens

// Returns the value that's chosen for the second word of a text, or the doubt about it.
fn reading(lines: [Str], district: Str, text: Str) -> Text {
  list = list_csv.parse(heading + lines.join("\n"))
  message = tokens.split_plain(text)
  mention = Mention {
    spelling: Spelling.of(message[1..2]),
    district: District { key: district, is_listed: district != "typo" },
    context: context.around(message, 1, 2),
  }

  match choose(list.rows_like(mention.spelling), mention) {
    :settled(some(tag), _) => tag.value
    :settled(none, _) => "plain"
    :doubtful(doubt) => doubt.name
  }
}

test "the district separates towns that are spelled alike" {
  lines = ["Albany,east,,,,sub,AWL", "Albany,west|south,,,,sub,AL"]
  expect reading(lines, "east", "in Albany") == "AWL"
  expect reading(lines, "south", "in Albany") == "AL"
  expect reading(lines, "north", "in Albany") == "other_district"
  expect reading(lines, "east", "in albany") == "capitals"
}

test "a local row overrides a general one, which a misspelled district doesn't fall back on" {
  lines = ["Albany,,,,,sub,AWL", "Albany,west,,,,plain,", "Moe,,,,,sub,MO-ee"]
  expect reading(lines, "west", "in Albany") == "plain"
  expect reading(lines, "east", "in Albany") == "AWL"
  expect reading(lines, "typo", "in Albany") == "unlisted_district"
  expect reading(lines, "typo", "in Moe") == "MO-ee"
}

test "the neighbours tell Street from Saint" {
  lines = ["St,,@name,@word|@edge,,sub,Street", "St,,@word|@edge,@name,,sub,Saint"]
  expect reading(lines, "east", "High St is closed") == "Street"
  expect reading(lines, "east", "LEAVE ST KILDA") == "Saint"
  expect reading(lines, "east", "High St Kew") == "context"
}

test "nearby words tell a phone number from a distance" {
  lines = ["### ###,,,,call,say-as,telephone", "### ###,,,m,,say-as,cardinal"]
  expect reading(lines, "east", "Call 132 500") == "telephone"
  expect reading(lines, "east", "within 132 500 m") == "cardinal"
  expect reading(lines, "east", "within 132 500 m, call us") == "conflict"
}

test "a row for a district and a row for a context need a third to settle them" {
  lines = ["Albany,west,,,,sub,AL", "Albany,,,Creek,,sub,AWL", "Albany,west,,Creek,,sub,OL"]
  expect reading(lines[..2], "west", "in Albany Creek") == "conflict"
  expect reading(lines, "west", "in Albany Creek") == "OL"
}

test "the order of the rows never matters" (rows: List<(Bool, Bool, Bool)>) {
  lines = rows.map(((local, cued, first)) => {
    district = if local { "west" } else { "" }
    next = if cued { "Creek" } else { "" }
    "Albany,{district},,{next},,sub,{first}"
  })

  forward = lines.map(line => line[..])
  expect reading(forward, "west", "in Albany Creek")
    == reading(forward.reversed(), "west", "in Albany Creek")
}

test "a cue in any column matches whatever its capitals, for every letter that has them" {
  chars = unicode.case_pairs().map(code => Char.of(u32(code)) else panic("it's a code point"))
  for pair in chars.chunks(2) {
    if not pair.all(unicode.is_letter) { continue }
    (cue, word) = ("{pair[0]}{pair[1]}", "{pair[1]}{pair[0]}")
    row = "St,,{cue},{cue},{cue},sub,{cue}"
    expect reading([row], "east", "{word} St {word}") == cue
  }
}
