// These tests run the real main on a simulated machine.
import server/scenarios {
  CommandResult, check_all_or_nothing, check_concurrent, read_file, run_command, write_file,
}
import ./helpers { format_heading, heading }

const plain = "District: Gippsland\nHigh St is closed.\n"
const marked = plain.replace("St", `<!--auto:bce61c91--><sub alias="Street">St</sub>`)
const list = heading + "St,,@name,@word,,sub,Street\n"

fn with_tool(scene: fn()) {
  scenarios.run(
    main,
    autostart: false,
    files: [("plain", plain), ("marked", marked), ("list", list)],
    scene,
  )
}

// A marked script without its stamps, and each of its inserted tags as --readings would show it.
data Unstamped { text: Text, readings: List<Text> = [] }

fn unstamp(marked_script: Str) -> Unstamped {
  parts = marked_script.split_text("<!--auto:")
  var found = Unstamped { text: parts[0] }
  for part in parts[1..] {
    (stamp, some(rest)) = part.cut_text("-->") else panic("each stamp ends")
    found.text.add(rest)
    if stamp == "amp" { continue }

    (opening, some(inside)) = rest.cut('>') else panic("a tag follows each other stamp")
    name = opening[1..].cut(' ').0
    attributes = opening.replace(` alphabet="ipa"`, "").split('=').list()[1..].join(" ")
    words = inside.cut('<').0.replace("&amp;", "&")
    found.readings.push("\"{words}\" {name} {attributes}")
  }

  found
}

// Marks a message with these rows, and checks all that's printed, that the readings are the tags in
// the file, that --dry-run and --readings change nothing else, and that `strip` gives it back.
// `saved` has the marked message's lines, without their stamps.
fn expect_marking(
  rows: [Str],
  lines: [Str],
  printed: [Str],
  saved: [Str]? = none,
  district: Str = "Gippsland",
  columns: Str = heading,
) {
  original = "District: {district}\n{lines.join("\n")}\n"
  write_file("list.csv", columns + rows.join("\n"))
  write_file("a.txt", original)
  report = printed.map(line => "a.txt:{line}\n")
  findings = report.filter(line => not line.contains(": reading: "))
  expected = CommandResult {
    exit_code: if findings.is_empty() { 0 } else { 1 },
    stdout: report.join(""),
  }

  expect run_command("mark --list list.csv --readings --dry-run a.txt") == expected
  expect read_file("a.txt") == original
  expect run_command("mark --list list.csv --readings a.txt") == expected

  contents = read_file("a.txt") else panic("the script is still there")
  found = unstamp(contents)
  expect found.readings
    == printed.filter_map(line => "{(try line.cut_text(": reading: ").1).cut_text(" (list").0}")
  if saved is some(saved_lines) { expect found.text.lines()[1..] == saved_lines }

  expect run_command("strip a.txt") == CommandResult {} and read_file("a.txt") == original
  expect run_command("mark --list list.csv a.txt")
    == CommandResult { ..expected, stdout: findings.join("") }
  expect read_file("a.txt") == contents
}

// --- Marking and stripping files ---

test "mark adds tags in place" with scenarios {
  with_tool(() => {
    expect run_command("mark --list list plain marked") == CommandResult {}
    expect read_file("plain") == marked and read_file("marked") == marked
  })
}

test "what's unresolved is listed, and the rest is marked unless it's a dry run" (is_dry_run: Bool)
    with scenarios {
  with_tool(() => {
    write_file("a", plain + "Main St Omeo")
    expect run_command(
      if is_dry_run { "mark --list list --dry-run a" } else { "mark --list list a" }
    )
      == CommandResult {
        exit_code: 1,
        stdout: """
          a:3: ambiguous: "St" isn't settled by the words around it
          a:3: unknown: "Omeo" isn't in the approved list

          """,
      }

    expect read_file("a") == "{if is_dry_run { plain } else { marked }}Main St Omeo"
  })
}

test "strip restores a script, and leaves a plain one alone" with scenarios {
  with_tool(() => {
    expect run_command("strip marked plain") == CommandResult {}
    expect read_file("marked") == plain and read_file("plain") == plain
  })
}

test "strip keeps a corrected tag, and gives back the bare & in a person's hint" with scenarios {
  rows = heading + """
    St,,@name,@word,,sub,Street
    Main|Helens,,,,,plain,
    """
  edited = """
    District: Gippsland
    Main <!--auto:bce61c91--><sub alias="Street">St</sub> is closed.
    Leave for <!--auto:bce61c91--><sub alias="Saint">St</sub> Helens.
    Avoid the <sub alias="P and O">P<!--auto:amp-->&amp;O</sub> wharf.

    """
  stripped = """
    District: Gippsland
    Main St is closed.
    Leave for <!--auto:bce61c91--><sub alias="Saint">St</sub> Helens.
    Avoid the <sub alias="P and O">P&O</sub> wharf.

    """
  reading = "a.txt:2: reading: \"St\" sub \"Street\" (list.csv:2)\n"
  finding = "a.txt:4: invalid: \"&\" isn't allowed in SSML, so write it as a word\n"
  with_tool(() => {
    write_file("list.csv", rows)
    write_file("a.txt", edited)
    expect run_command("mark --list list.csv --readings a.txt") == CommandResult { stdout: reading }
    expect run_command("strip a.txt") == CommandResult {} and read_file("a.txt") == stripped
    expect run_command("mark --list list.csv --readings --dry-run a.txt")
      == CommandResult { exit_code: 1, stdout: reading + finding }
  })
}

test "each script has its own district and findings, and the worst sets the exit code"
    with scenarios {
  with_tool(() => {
    write_file("list", list + "Derby,West,,,,sub,DER\nDerby,South,,,,sub,DAR\n")
    for district in ["West", "North", "South"] {
      write_file(district, "District: {district}\nDerby")
    }

    listed = "North:2: ambiguous: \"Derby\" depends on the district, and no row names this one\n"
    expect run_command("mark --list list West North South")
      == CommandResult { exit_code: 1, stdout: listed }
    expect read_file("West")?.ends_with(`<sub alias="DER">Derby</sub>`) == true
    expect read_file("North") == "District: North\nDerby"
    expect read_file("South")?.ends_with(`<sub alias="DAR">Derby</sub>`) == true
    expect run_command("mark --list list x North").exit_code == 2
  })
}

test "each script gets its own district's readings, though one between them is refused"
    with scenarios {
  rows = heading + """
    Derby,Kimberley,,,,sub,DER-bee
    Derby,North East Tasmania,,,,sub,DAR-bee
    Moe,Gippsland,,,,sub,MO-ee
    """
  bad = "District: Kimberley\nLeave Derby for <TOWN> now.\n"
  with_tool(() => {
    write_file("list.csv", rows)
    write_file("a.txt", "District: Kimberley\nLeave Derby now.\n")
    write_file("bad.txt", bad)
    write_file("b.txt", "District: north east  TASMANIA\nLeave Derby now.\n")
    write_file("c.txt", "District: Gippsland\nLeave Derby now.\n")
    expect run_command("mark --list list.csv --readings a.txt bad.txt b.txt c.txt")
      == CommandResult {
        exit_code: 2,
        stdout: """
          a.txt:2: reading: "Derby" sub "DER-bee" (list.csv:2)
          b.txt:2: reading: "Derby" sub "DAR-bee" (list.csv:3)
          c.txt:2: unknown: "Derby" is only listed for other districts

          """,
        stderr: "saymark: bad.txt:2: a tag is never closed\n",
      }

    expect read_file("bad.txt") == bad
  })
}

// --- Errors, crashes and runs at the same time ---

test "a missing script isn't created, and doesn't hold up the next" with scenarios {
  with_tool(() => {
    expect run_command("strip x marked")
      == CommandResult { exit_code: 2, stderr: "saymark: \"x\": no such file or folder\n" }
    expect read_file("x") is none and read_file("marked") == plain
  })
}

test "a malformed script is left alone, and doesn't hold up the next" with scenarios {
  with_tool(() => {
    write_file("a", plain + "<TOWN>")
    write_file("b", concat([plain, [0xe9]]))
    expect run_command("mark --list list a b x plain") == CommandResult {
      exit_code: 2,
      stderr: """
        saymark: a:3: a tag is never closed
        saymark: b:3: this isn't UTF-8 text
        saymark: "x": no such file or folder

        """,
    }

    expect read_file("a") == plain + "<TOWN>" and read_file("plain") == marked
  })
}

test "a bad list changes no script" with scenarios {
  with_tool(() => {
    write_file("list", list + "Rd,,,,,sub,\n")
    expect run_command("mark --list list plain")
      == CommandResult { exit_code: 2, stderr: "saymark: list:3: a sub row needs a value\n" }
    expect read_file("plain") == plain
  })
}

test "a value that leaves out a slot stops the run" with scenarios {
  with_tool(() => {
    write_file("list", list + `{low}-{high},,,km,,sub,{low} to {low}`)
    write_file("a", plain + "It is 80-100 km away.\n")
    expect run_command("mark --list list a")
      == CommandResult { exit_code: 2, stderr: "saymark: list:3: the value leaves out \{high}\n" }
    expect read_file("a") == plain + "It is 80-100 km away.\n"
  })
}

test "whatever fails, mark leaves the old script or the new one" with scenarios {
  with_tool(() => check_all_or_nothing("mark --list list plain"))
}

test "whatever fails, strip leaves the old script or the new one" with scenarios {
  with_tool(() => check_all_or_nothing("strip marked"))
}

table Concurrent | arguments: Str {
  mark           | "mark --list list plain"
  dry_run        | "mark --list list --dry-run plain"
  strip          | "strip plain"
}

test "two commands at once act as if one ran after the other" (
  first: Concurrent,
  second: Concurrent,
) with scenarios {
  with_tool(() => check_concurrent(first.arguments, second.arguments))
}

// --- What's printed ---

test "every finding is printed" with scenarios {
  towns = """
    Sarsfield Bruthen Ensay Benambra Dargo Orbost Marlo Genoa Metung Lindenow Stratford Maffra
    Heyfield Licola Walhalla Erica Yarram Toora Foster Mirboo Boolarra Yinnar Rosedale Seaspray
    Briagolong
    """.words()
    .list()
  lines = towns.map(town => "Leave {town} now.")
  printed =
    List.filled_by(25, at => "{at + 2}: unknown: \"{towns[at]}\" isn't in the approved list")
  with_tool(
    () => expect_marking(
      ["Moe,Gippsland,,,,sub,Mow-ee"],
      lines.map(each => each[..]),
      printed.map(each => each[..]),
    )
  )
}

test "--readings only adds a line for each tag, even one that an earlier run inserted"
    with scenarios {
  with_tool(() => {
    printed =
      ["plain", "marked"].map(name => "{name}:2: reading: \"St\" sub \"Street\" (./list:2)\n")
    expected = CommandResult { stdout: printed.join("") }
    expect run_command("mark --list ./list --readings --dry-run plain marked") == expected
    expect read_file("plain") == plain
    expect run_command("mark --list ./list --readings plain marked") == expected
    expect read_file("plain") == marked and read_file("marked") == marked
  })
}

test "a reading shows words as a finding does, and counts the list's lines as an error does"
    with scenarios {
  rows = """
    written,district,previous,next,nearby,tag,value,note
    Sale,,,,,plain,,"two
    lines"

    Wy Yung,,,,,sub,why  young,"and
    two more"
    """
  with_tool(() => {
    write_file("list", rows)
    write_file("a", "District: East\r\n\r\nWy \t Yung")
    expect run_command("mark --list list --readings a").stdout
      == "a:3: reading: \"Wy Yung\" sub \"why  young\" (list:5)\n"
    write_file("list", rows.replace("sub", "bus"))
    expect run_command("mark --list list --readings a").stderr.starts_with("saymark: list:5: ")
  })
}

test "a plain row and a person's hint get no reading" with scenarios {
  rows = [
    `{n:1-9999},,at,@name,,plain,,`,
    "Main,,,,,plain,,",
    "St,,@name,,,sub,Street,",
    `-{n},,,degrees,,sub,minus {n},`,
    "SES,,,,,say-as,characters,",
  ]

  lines = [
    "The SES is at 1200 Main St.",
    `Expect -4 degrees, then <sub alias="six below">-6</sub> degrees.`,
  ]

  printed = [
    `2: reading: "SES" say-as "characters" (list.csv:6)`,
    `2: reading: "St" sub "Street" (list.csv:4)`,
    `3: reading: "-4" sub "minus 4" (list.csv:5)`,
  ]

  with_tool(() => expect_marking(rows, lines, printed, columns: format_heading))
}

// --- Finding terms, and which reason wins ---

test "a term is judged whole, and apart from an unlisted name beside it" with scenarios {
  rows = [
    "Mount Victoria|Victoria Pass,,,,,plain,",
    "Albert,,,,,sub,AL-bert",
    "Port Albert,Mallee,,,,plain,",
    "Moe,Gippsland,,,,sub,MO-ee",
    "A&E,,,,,sub,A and E",
  ]
  lines = [
    "Avoid Mount Victoria Pass and Port Albert.",
    "Go to Moe Hospital or Moe's hall.",
    `<audio src="a.wav"><desc>Orbost A&E siren, < 5 seconds</desc></audio> Go to A&E.`,
  ]
  printed = [
    `2: ambiguous: "Mount Victoria Pass" can be divided into listed terms in more than one way`,
    `2: unknown: "Port Albert" is only listed for other districts`,
    `3: reading: "Moe" sub "MO-ee" (list.csv:5)`,
    `3: unknown: "Hospital" isn't in the approved list`,
    `3: unknown: "Moe's" isn't in the approved list`,
    `4: invalid: "A&E" isn't allowed in SSML, so write it as a word`,
    `4: invalid: "<" isn't allowed in SSML, so write it as a word`,
    `4: reading: "A&E" sub "A and E" (list.csv:6)`,
  ]
  with_tool(() => expect_marking(rows, lines, printed))
}

test "separate words aren't read as a term that has no space" with scenarios {
  rows = [
    `{n}in,,,,,sub,{n} inches`,
    "S.A,,,,,sub,South Australia",
    "B&B,,,,,sub,bed and breakfast",
    `{n} km,,,,,sub,{n} kilometres`,
  ]
  lines = [
    "There is no power in 1 in 5 homes after 3in of rain.",
    "The fire is heading S. A crew is there from S.A today.",
    "Leave the B&B and the B & B, and go 5km.",
    "Expect 2",
    "in of rain.",
  ]
  printed = [
    `2: reading: "3in" sub "3 inches" (list.csv:2)`,
    `3: unknown: "S" isn't in the approved list`,
    `3: reading: "S.A" sub "South Australia" (list.csv:3)`,
    `4: reading: "B&B" sub "bed and breakfast" (list.csv:4)`,
    `4: unknown: "B" isn't in the approved list`,
    `4: unknown: "B" isn't in the approved list`,
    `4: reading: "5km" sub "5 kilometres" (list.csv:5)`,
    `5: ambiguous: "2 in" is split by a tag or a line break`,
  ]
  with_tool(() => expect_marking(rows, lines, printed))
}

test "a term that the rows don't settle keeps that reason" with scenarios {
  rows = [
    "Omeo,,,,,sub,Oh-may-oh",
    "Omeo,,,,,sub,Om-ee-oh",
    "OMEO,Gippsland,,,,sub,Oh-mee-oh",
    "DARGO,Gippsland,,,,sub,Dar-go",
    "000,,,,call,sub,triple zero",
  ]

  lines = ["Leave Omeo now.", "Leave Dargo now.", "There are over10 000 homes."]
  printed = [
    `2: ambiguous: "Omeo" fits rows that disagree`,
    `3: unknown: "Dargo" is only listed with other capitals`,
    `4: unknown: "over10" isn't in the approved list`,
    `4: ambiguous: "000" isn't settled by the words around it`,
  ]

  with_tool(() => expect_marking(rows, lines, printed))
}

test "being split comes before a local row's capitals, but a tag doesn't split a plain term"
    with scenarios {
  rows = [
    "Wy Yung,,,,,sub,why young",
    "WY YUNG|MOE SOUTH,Gippsland,,,,sub,local",
    "Moe South|Port Albert|Watch and Act,,,,,plain,",
  ]
  lines = [
    "Leave Wy Yung now.",
    "Leave Wy <break/>Yung and Wy",
    "Yung now.",
    "Leave Moe <break/>South and Moe",
    "South now.",
    "Go to Port <emphasis>Albert</emphasis>. Watch and",
    "Act.",
  ]
  printed = [
    `2: ambiguous: "Wy Yung" has a row for this district with other capitals`,
    `3: ambiguous: "Wy <break/>Yung" is split by a tag or a line break`,
    `3: ambiguous: "Wy Yung" is split by a tag or a line break`,
    `5: ambiguous: "Moe <break/>South" has a row for this district with other capitals`,
    `5: ambiguous: "Moe South" is split by a tag or a line break`,
  ]
  with_tool(() => expect_marking(rows, lines, printed))
}

// --- Capitals ---

test "a local row with other capitals doesn't give way to a general one" with scenarios {
  rows = [
    "Omeo,,,,,sub,Oh-may-oh", "OMEO,Gippsland,,,,sub,Oh-mee-oh", "McKay,,,,,plain,",
    "Mckay,Gippsland,,,,sub,Ma-kye", "Sale,Gippsland,,,,plain,", "sale,,,,,plain,",
    "Ouyen,Mallee,,,,sub,Oh-yen",
  ]
  lines = ["Leave Omeo now.", "OMEO IS CLOSED.", "Avoid McKay.", "The sale at Sale is off."]
  printed = [
    `2: ambiguous: "Omeo" has a row for this district with other capitals`,
    `3: reading: "OMEO" sub "Oh-mee-oh" (list.csv:3)`,
    `4: ambiguous: "McKay" has a row for this district with other capitals`,
  ]
  printed_elsewhere = [
    `2: reading: "Omeo" sub "Oh-may-oh" (list.csv:2)`,
    `2: reading: "Ouyen" sub "Oh-yen" (list.csv:8)`,
  ]
  with_tool(() => {
    expect_marking(rows, lines, printed)
    expect_marking(rows, ["Avoid Omeo, McKay and Ouyen."], printed_elsewhere, district: "Mallee")
  })
}

test "other capitals don't hide a local row from a misspelled district, or in everyday words"
    with scenarios {
  rows = [
    "Omeo,,,,,sub,oh may oh",
    "OMEO,Gippsland,,,,sub,oh me oh",
    "WIND CREEK,Gippsland,,,,sub,wined creek",
    "Wind,,,,,sub,winned",
    "Creek,,,,,plain,",
  ]

  with_tool(() => {
    expect_marking(
      rows,
      ["Leave Omeo now."],
      [`2: ambiguous: "Omeo" depends on the district, and no row names this one`],
      district: "Gipsland",
    )
    expect_marking(
      rows,
      ["Leave Wind Creek now. Avoid the wind creek area."],
      [`2: unknown: "Wind Creek" is only listed with other capitals`],
    )
  })
}

test "an everyday word in capitals isn't taken for an abbreviation" with scenarios {
  rows = [
    "ACT|SES,,,,,say-as,characters",
    "ACT,,the,,,say-as,characters",
    "wind,,,,,phoneme,wɪnd",
    "STOP,,,,,plain,",
    "Watch and Act,,,,,plain,",
  ]
  lines = [
    "You are in danger. ACT NOW.",
    "You must ACT now.",
    "Smoke is over the ACT. Call the SES.",
    "WATCH AND ACT. THE WIND IS RISING. STOP.",
    "Act now, and act fast.",
  ]
  printed = [
    `2: ambiguous: "ACT" may be an everyday word`,
    `3: ambiguous: "ACT" may be an everyday word`,
    `4: reading: "ACT" say-as "characters" (list.csv:3)`,
    `4: reading: "SES" say-as "characters" (list.csv:2)`,
    `5: reading: "WIND" phoneme "wɪnd" (list.csv:4)`,
  ]
  with_tool(() => expect_marking(rows, lines, printed))
}

test "a person's hint, or a local row that does apply, leaves nothing to list" with scenarios {
  rows = [
    "Omeo,,,,,sub,Oh-may-oh", "OMEO,Gippsland,,,,sub,Oh-mee-oh", "Moe,,,,,sub,Mow",
    "MOE|Moe,Gippsland,,,,sub,Mow-ee", "ACT,,,,,say-as,characters",
  ]

  line = `<sub alias="act">ACT</sub> NOW. Leave <sub alias="Oh-mee-oh">Omeo</sub> for Moe.`
  printed = [`2: reading: "Moe" sub "Mow-ee" (list.csv:5)`]
  with_tool(() => expect_marking(rows, [line], printed))
}

test "a cue with an accent matches in capitals" with scenarios {
  rows = ["Café,,,,,plain,", "St,,café,,,sub,Street"]
  lines = ["CAFÉ ST IS CLOSED.", "Café St is closed."]
  printed = [
    `2: reading: "ST" sub "Street" (list.csv:3)`,
    `3: reading: "St" sub "Street" (list.csv:3)`,
  ]
  with_tool(() => expect_marking(rows, lines, printed))
}

// --- Numbers, money and dashes ---

test "the end of a number that has run into a word isn't read as a phone number" with scenarios {
  rows = [
    "000,,,,call,sub,triple zero",
    "M1,,,,,plain,",
    "###,,,km,,say-as,cardinal",
    "04## ### ###,,,,call,say-as,telephone",
  ]

  lines = [
    "Call if over10 000 homes are lost.",
    "Call if over10 <emphasis>000</emphasis> homes are lost.",
    "Avoid the M1 100 km north.",
    "Call about the M1 0491 570 156.",
    "On the M1, 000 is the number to call.",
  ]

  printed = [
    `2: unknown: "over10" isn't in the approved list`,
    `2: ambiguous: "000" may be part of the number before it`,
    `3: unknown: "over10" isn't in the approved list`,
    `3: ambiguous: "000" may be part of the number before it`,
    `4: reading: "100" say-as "cardinal" (list.csv:4)`,
    `5: reading: "0491 570 156" say-as "telephone" (list.csv:5)`,
    `6: reading: "000" sub "triple zero" (list.csv:2)`,
  ]

  with_tool(() => expect_marking(rows, lines, printed))
}

test "money isn't read as a distance" with scenarios {
  rows = ["m,,@number,,,sub,metres", "$##m,,,,,say-as,currency"]
  lines = [
    "The damage is $5m.",
    "The damage is A$5m.",
    "The damage is $25m.",
    "The river is at 5m.",
  ]
  printed = [
    `2: ambiguous: "m" isn't settled by the words around it`,
    `3: ambiguous: "m" isn't settled by the words around it`,
    `4: reading: "$25m" say-as "currency" (list.csv:3)`,
    `5: reading: "m" sub "metres" (list.csv:2)`,
  ]
  with_tool(() => expect_marking(rows, lines, printed))
}

test "money, a plain number and a cue count though a tag cuts them, but a <p/> parts a cue"
    with scenarios {
  rows = ["m,,@number,,,sub,metres", "5##,,,,,plain,", "000,,,,call,sub,triple zero"]
  lines = [
    "It cost $<emphasis>5</emphasis>m.",
    "It cost in 2019 $5m.",
    "About <emphasis>10</emphasis>,500 homes are lost.",
    "Keep <emphasis>call</emphasis>ing 000.",
    "Do not call<p/>000 is the code.",
  ]
  printed = [
    `2: ambiguous: "m" isn't settled by the words around it`,
    `3: unknown: "2019 $5" fits no number in the approved list`,
    `3: ambiguous: "m" isn't settled by the words around it`,
    `5: reading: "000" sub "triple zero" (list.csv:4)`,
    `6: ambiguous: "000" isn't settled by the words around it`,
  ]
  with_tool(() => expect_marking(rows, lines, printed))
}

test "the dash of a range isn't read as a minus" with scenarios {
  rows = [
    `{n}°,,,,,sub,{n} degrees`,
    `-{n}°,,,,,sub,minus {n} degrees`,
    `-{n},,,,,sub,minus {n}`,
    `{a:50-99}%-{b}%,,,,,sub,{a} to {b} per cent`,
  ]
  lines = [
    "Expect 35°-40° today.",
    "Expect 10%–20% or 60%-70%, and 8℃-9℃.",
    "Expect 5°/-3° or 5° -3° or -5°--3°.",
  ]
  printed = [
    `2: reading: "35°" sub "35 degrees" (list.csv:2)`,
    `2: reading: "40°" sub "40 degrees" (list.csv:2)`,
    `3: reading: "60%-70%" sub "60 to 70 per cent" (list.csv:5)`,
    `4: reading: "5°" sub "5 degrees" (list.csv:2)`,
    `4: reading: "-3°" sub "minus 3 degrees" (list.csv:3)`,
    `4: reading: "5°" sub "5 degrees" (list.csv:2)`,
    `4: reading: "-3°" sub "minus 3 degrees" (list.csv:3)`,
    `4: reading: "-5°" sub "minus 5 degrees" (list.csv:3)`,
    `4: reading: "-3°" sub "minus 3 degrees" (list.csv:3)`,
  ]
  with_tool(() => expect_marking(rows, lines, printed))
}

test "a range's dash can have a row of its own, and a range that wraps is split" with scenarios {
  rows = [
    `{n}°,,,,,sub,{n} degrees`,
    `-{n}°,,,,,sub,minus {n} degrees`,
    `{a:30-50}°-{b}°,,,,,sub,{a} to {b} degrees`,
    "-,,%|°,@number,,sub,to",
  ]
  lines = [
    "Expect 35°",
    "-40° today.",
    "Expect 5°<!-- checked -->-8° and 10%-20% humidity.",
    "Expect 5° <break/>-3° tonight.",
  ]
  printed = [
    `2: ambiguous: "35° -40°" is split by a tag or a line break`,
    `4: reading: "5°" sub "5 degrees" (list.csv:2)`,
    `4: reading: "-" sub "to" (list.csv:5)`,
    `4: reading: "8°" sub "8 degrees" (list.csv:2)`,
    `4: reading: "-" sub "to" (list.csv:5)`,
    `5: reading: "5°" sub "5 degrees" (list.csv:2)`,
    `5: reading: "-3°" sub "minus 3 degrees" (list.csv:3)`,
  ]
  with_tool(() => expect_marking(rows, lines, printed))
}

// --- Slots and formats ---

test "ranges, money and routes are read from rows with slots" with scenarios {
  rows = [
    `{low}-{high},,,km|mm,,sub,{low} to {high}`,
    "km/h,,@number,,,sub,kilometres per hour",
    "Moe,Gippsland,,,,phoneme,ˈmoʊi",
    `${n}m,,,,,sub,{n} million dollars`,
    `C{n},,,,,sub,route C {n}`,
  ]

  lines = [
    "Winds of 80-100 km/h will reach Sarsfield and Moe.",
    "Expect 5–15 mm of rain on the C042.",
    "The damage is $120m across 200-300 homes.",
  ]

  printed = [
    `2: reading: "80-100" sub "80 to 100" (list.csv:2)`,
    `2: reading: "km/h" sub "kilometres per hour" (list.csv:3)`,
    `2: unknown: "Sarsfield" isn't in the approved list`,
    `2: reading: "Moe" phoneme "ˈmoʊi" (list.csv:4)`,
    `3: reading: "5–15" sub "5 to 15" (list.csv:2)`,
    `3: reading: "C042" sub "route C 042" (list.csv:6)`,
    `4: reading: "$120m" sub "120 million dollars" (list.csv:5)`,
    `4: ambiguous: "200-300" isn't settled by the words around it`,
  ]

  with_tool(() => expect_marking(rows, lines, printed))
}

test "a slot takes a whole number of any length, or none of it" with scenarios {
  rows = [
    `{n},,,,,sub,number {n}`,
    `{n:1-12},,,hours,,say-as,cardinal`,
    `{a}-{b},,,,,sub,{a} to {b}`,
  ]

  lines = [
    "It is 3.55 or $500 or 10 000 or 007.",
    "Leave for 12 hours or 18446744073709551617 hours.",
    "There are over10 000 homes.",
    "Expect 80-<emphasis>100</emphasis> homes.",
  ]

  printed = [
    `2: unknown: "3.55" fits no number in the approved list`,
    `2: unknown: "$500" fits no number in the approved list`,
    `2: unknown: "10 000" fits no number in the approved list`,
    `2: reading: "007" sub "number 007" (list.csv:2)`,
    `3: reading: "12" say-as "cardinal" (list.csv:3)`,
    `3: reading: "18446744073709551617" sub "number 18446744073709551617" (list.csv:2)`,
    `4: unknown: "over10" isn't in the approved list`,
    `4: ambiguous: "000" may be part of the number before it`,
    `5: ambiguous: "80" is split by a tag or a line break`,
    `5: ambiguous: "100" is split by a tag or a line break`,
  ]

  with_tool(() => expect_marking(rows, lines, printed))
}

test "slots don't affect which rows win, and winners agree once they're filled in" with scenarios {
  rows = [
    `{a}-{b},,,,,sub,{a} to {b},`,
    "5-10,,,,,sub,5 to 10,",
    "24-7,,,,,sub,all hours,",
    "106,,,,call,say-as,telephone,",
    `{n},,,km,,say-as,cardinal,`,
    `{d}/{m},,,,,say-as,date,dm`,
    `{m}/{d:1-12},,,,,say-as,date,md`,
    `B{n},Mallee,,,,sub,route B {n},`,
    `{d}/{m:12-12},Gippsland,,,,sub,month {m} day {d},`,
  ]

  lines = [
    "Expect 5-10 crews to work 24-7.",
    "Call if within 106 km. It is 106 km away.",
    "Leave on 10/11 by the B400 and return on 11/12.",
  ]

  printed = [
    `2: reading: "5-10" sub "5 to 10" (list.csv:2)`,
    `2: ambiguous: "24-7" fits rows that disagree`,
    `3: ambiguous: "106" fits rows that disagree`,
    `3: reading: "106" say-as "cardinal" (list.csv:6)`,
    `4: ambiguous: "10/11" fits rows that disagree`,
    `4: unknown: "B400" is only listed for other districts`,
    `4: reading: "11/12" sub "month 12 day 11" (list.csv:10)`,
  ]

  with_tool(() => expect_marking(rows, lines, printed, columns: format_heading))
}

test "dates and times get formats, unless a person has corrected theirs" with scenarios {
  rows = [
    `{day:1-31}/{month:1-12}/####,,,,,say-as,date,dmy`,
    `{hour:0-23}:{minute:0-59},,,,,say-as,time,hms24`,
  ]

  original = """
    District: Gippsland
    Leave by 23:59 on 07/01/2027.
    Return at 24:00 on 1/13/2027 or at 0:00 on 31/12/2027.
    Check on <!--auto:02778c71--><say-as interpret-as="date" format="mdy">1/8/2027</say-as> and on
    """
  old_tag = `<!--auto:35739c1c--><say-as interpret-as="date">9/1/2027</say-as>`
  new_tag = `<!--auto:02778c71--><say-as interpret-as="date" format="dmy">9/1/2027</say-as>`
  printed = [
    `a.txt:2: reading: "23:59" say-as "time" format "hms24" (list.csv:3)`,
    `a.txt:2: reading: "07/01/2027" say-as "date" format "dmy" (list.csv:2)`,
    `a.txt:3: unknown: "24:00" fits no number in the approved list`,
    `a.txt:3: unknown: "1/13/2027" fits no number in the approved list`,
    `a.txt:3: reading: "0:00" say-as "time" format "hms24" (list.csv:3)`,
    `a.txt:3: reading: "31/12/2027" say-as "date" format "dmy" (list.csv:2)`,
    `a.txt:4: reading: "9/1/2027" say-as "date" format "dmy" (list.csv:2)`,
  ]

  with_tool(() => {
    write_file("list.csv", format_heading + rows.join("\n"))
    write_file("a.txt", "{original} {old_tag}.\n")
    expect run_command("mark --list list.csv a.txt")
      == CommandResult { exit_code: 1, stdout: printed[2..4].join("\n") + "\n" }
    saved = read_file("a.txt") else panic("the script is still there")
    expect saved.contains(`<say-as interpret-as="time" format="hms24">23:59</say-as>`)
    expect saved.ends_with("{new_tag}.\n")
    expect run_command("mark --list list.csv --readings --dry-run a.txt")
      == CommandResult { exit_code: 1, stdout: printed.join("\n") + "\n" }
    expect read_file("a.txt") == saved
    expect run_command("strip a.txt") == CommandResult {}
    expect read_file("a.txt") == "{original} 9/1/2027.\n"
  })
}

// --- Ampersands ---

const ampersand_rows = """
  Watch & Act|Sale,,,,,plain,
  Moe,Gippsland,,,,phoneme,ˈmoʊi
  A&E,,,,,sub,A and E
  B&B,,,,,sub,B and B
  P&O,Kimberley,,,,sub,P and O
  """

test "an escape gets no line, and leaves the exit code at 0" with scenarios {
  rows = ampersand_rows.lines()
  lines = ["Watch & Act for Moe & Sale.", "Take <emphasis>food & water</emphasis>."]
  printed = [`2: reading: "Moe" phoneme "ˈmoʊi" (list.csv:3)`]
  saved = [
    `Watch &amp; Act for <phoneme alphabet="ipa" ph="ˈmoʊi">Moe</phoneme> &amp; Sale.`,
    "Take <emphasis>food &amp; water</emphasis>.",
  ]
  with_tool(() => expect_marking(rows, lines, printed, saved))
}

test "a reading shows an & as it was typed" with scenarios {
  rows = ampersand_rows.lines()
  lines = ["Take food & water to A&E at Moe.", "Leave the B&B; it is not safe."]
  printed = [
    `2: reading: "A&E" sub "A and E" (list.csv:4)`,
    `2: reading: "Moe" phoneme "ˈmoʊi" (list.csv:3)`,
    `3: reading: "B&B" sub "B and B" (list.csv:5)`,
  ]
  saved = [
    `Take food &amp; water to <sub alias="A and E">A&amp;E</sub> at `
      + `<phoneme alphabet="ipa" ph="ˈmoʊi">Moe</phoneme>.`,
    `Leave the <sub alias="B and B">B&amp;B</sub>; it is not safe.`,
  ]
  with_tool(() => expect_marking(rows, lines, printed, saved))
}

test "a row for & itself applies" with scenarios {
  rows = ["&,,@word,@word,,sub,and"]
  lines = ["Take food & water.", "Avoid gates 4 & 5."]
  printed = [
    `2: reading: "&" sub "and" (list.csv:2)`,
    `3: ambiguous: "&" isn't settled by the words around it`,
  ]
  saved = [`Take food <sub alias="and">&amp;</sub> water.`, "Avoid gates 4 &amp; 5."]
  with_tool(() => expect_marking(rows, lines, printed, saved))
}

test "a finding shows an & as it was typed, and it's still escaped" with scenarios {
  rows = ampersand_rows.lines()
  lines = ["Leave Buchan & Sarsfield.", "Avoid the P&O wharf & go to A&E."]
  printed = [
    `2: unknown: "Buchan" isn't in the approved list`,
    `2: unknown: "Sarsfield" isn't in the approved list`,
    `3: unknown: "P&O" is only listed for other districts`,
    `3: reading: "A&E" sub "A and E" (list.csv:4)`,
  ]
  saved = [
    "Leave Buchan &amp; Sarsfield.",
    `Avoid the P&amp;O wharf &amp; go to <sub alias="A and E">A&amp;E</sub>.`,
  ]
  with_tool(() => expect_marking(rows, lines, printed, saved))
}

test "a bare < and a mistaken escape stay, and are listed" with scenarios {
  rows = ampersand_rows.lines()
  lines = ["Leave&nbsp;now.", "The fire is < 5 minutes away & moving.", "Leave &#0; now."]
  printed = [
    `2: invalid: "&" isn't allowed in SSML, so write it as a word`,
    `3: invalid: "<" isn't allowed in SSML, so write it as a word`,
    `4: invalid: "&" isn't allowed in SSML, so write it as a word`,
  ]
  saved = ["Leave&nbsp;now.", "The fire is < 5 minutes away &amp; moving.", "Leave &#0; now."]
  with_tool(() => expect_marking(rows, lines, printed, saved))
}

test "an & is left in the district's line, a comment, a tag and a person's hint" with scenarios {
  rows = ["Moe,Bass & Latrobe,,,,phoneme,ˈmoʊi"]
  lines = [
    `<!-- read & checked --><audio src="siren?a=1&b=2"/>`,
    "Leave Moe & go north.",
    `Avoid <sub alias="the inn">Rose & Crown</sub>.`,
  ]
  printed = [
    `3: reading: "Moe" phoneme "ˈmoʊi" (list.csv:2)`,
    `4: invalid: "&" isn't allowed in SSML, so write it as a word`,
  ]
  saved = [
    `<!-- read & checked --><audio src="siren?a=1&b=2"/>`,
    `Leave <phoneme alphabet="ipa" ph="ˈmoʊi">Moe</phoneme> &amp; go north.`,
    `Avoid <sub alias="the inn">Rose & Crown</sub>.`,
  ]
  with_tool(() => expect_marking(rows, lines, printed, saved, district: "Bass & Latrobe"))
}

// --- Tags and comments among the words ---

const context_rows = """
  Moe,Gippsland,,,,phoneme,ˈmoʊi
  High|Sale,,,,,plain,
  St,,@name,@word|@number|@edge,,sub,Street
  St,,@word|@number|@edge,@name,,sub,Saint
  000,,,,call|phone,sub,triple zero
  112|13# ###,,,,call|phone,say-as,telephone
  ### ###,,,,,say-as,cardinal
  m,,@number,,,sub,metres
  km,,@number,,,sub,kilometres
  """

test "a line that holds only a comment doesn't part a name or a number" with scenarios {
  rows = context_rows.lines()
  lines = [
    "Avoid High",
    "<!-- checked -->",
    "St Moe.",
    "About 10",
    "<!-- checked -->",
    "000 homes will get a call.",
  ]
  printed = [
    `4: ambiguous: "St" isn't settled by the words around it`,
    `4: reading: "Moe" phoneme "ˈmoʊi" (list.csv:2)`,
    `5: unknown: "10 <!-- checked --> 000" fits no number in the approved list`,
  ]
  with_tool(() => expect_marking(rows, lines, printed))
}

test "a line that holds only a tag doesn't end a paragraph, but a blank one does" with scenarios {
  rows = context_rows.lines()
  lines = [
    "Call",
    "  <emphasis>",
    "    131 444",
    "  </emphasis>",
    "now.",
    "Avoid High St",
    "<!-- checked -->",
    "",
    "Moe is not safe.",
  ]
  printed = [
    `4: reading: "131 444" say-as "telephone" (list.csv:7)`,
    `7: reading: "St" sub "Street" (list.csv:4)`,
    `10: reading: "Moe" phoneme "ˈmoʊi" (list.csv:2)`,
  ]
  with_tool(() => expect_marking(rows, lines, printed))
}

test "words that aren't spoken don't decide a reading" with scenarios {
  rows = context_rows.lines()
  lines = [
    `<audio src="a.wav"><desc>phone ringing</desc></audio> 112 homes are lost.`,
    `Avoid High <audio src="a.wav"><desc>tone</desc></audio> St Moe.`,
    `Call <audio src="a.wav"><desc>A tone.</desc></audio> 131 444.`,
    "<metadata>",
    "phone & text script",
    "</metadata>",
    "112 homes are lost.",
  ]
  printed = [
    `2: ambiguous: "112" isn't settled by the words around it`,
    `3: ambiguous: "St" isn't settled by the words around it`,
    `3: reading: "Moe" phoneme "ˈmoʊi" (list.csv:2)`,
    `4: reading: "131 444" say-as "telephone" (list.csv:7)`,
    `6: invalid: "&" isn't allowed in SSML, so write it as a word`,
    `8: ambiguous: "112" isn't settled by the words around it`,
  ]
  with_tool(() => expect_marking(rows, lines, printed))
}

test "part of a word is listed, and gets no reading of its own" with scenarios {
  rows = context_rows.lines()
  lines = [
    `Avoid High St<phoneme ph="x">awell</phoneme>.`,
    "Leave in 5 <emphasis>m</emphasis>inutes.",
    "Leave Moe<!-- x -->ller and High<!-- x -->ton.",
    "Call if over10,<emphasis>000</emphasis> homes are lost.",
  ]
  printed = [
    `2: ambiguous: "St" is split by a tag or a line break`,
    `3: ambiguous: "m" is split by a tag or a line break`,
    `4: ambiguous: "Moe" is split by a tag or a line break`,
    `4: ambiguous: "High" is split by a tag or a line break`,
    `5: unknown: "over10" isn't in the approved list`,
    `5: ambiguous: "000" is split by a tag or a line break`,
  ]
  with_tool(() => expect_marking(rows, lines, printed))
}

test "a whole word is still tagged beside a tag or a comment" with scenarios {
  rows = context_rows.lines()
  lines = [
    "Leave Moe<break/>Sale and <emphasis>Moe</emphasis>.",
    "Go <emphasis>5</emphasis>km from Moe<!-- x -->.",
    `<s>Leave Moe</s><s>Sale<audio src="a.wav"/>Moe</s>`,
  ]
  printed = [
    `2: reading: "Moe" phoneme "ˈmoʊi" (list.csv:2)`,
    `2: reading: "Moe" phoneme "ˈmoʊi" (list.csv:2)`,
    `3: reading: "km" sub "kilometres" (list.csv:10)`,
    `3: reading: "Moe" phoneme "ˈmoʊi" (list.csv:2)`,
    `4: reading: "Moe" phoneme "ˈmoʊi" (list.csv:2)`,
    `4: reading: "Moe" phoneme "ˈmoʊi" (list.csv:2)`,
  ]
  with_tool(() => expect_marking(rows, lines, printed))
}
