// These tests run the real main on a simulated machine.
import server/scenarios {
  CommandResult, check_all_or_nothing, check_concurrent, read_file, run_command, write_file,
}

const plain = "District: Gippsland\nHigh St is closed.\n"
const marked = plain.replace("St", `<!--auto:bce61c91--><sub alias="Street">St</sub>`)
const list = "written,district,previous,next,nearby,tag,value\nSt,,@name,@word,,sub,Street\n"

fn with_tool(scene: fn()) {
  scenarios.run(
    main,
    autostart: false,
    files: [("plain", plain), ("marked", marked), ("list", list)],
    scene,
  )
}

test "strip restores a script, and leaves a plain one alone" with scenarios {
  with_tool(() => {
    expect run_command("strip marked plain") == CommandResult {}
    expect read_file("marked") == plain and read_file("plain") == plain
  })
}

test "a missing script isn't created, and doesn't hold up the next" with scenarios {
  with_tool(() => {
    expect run_command("strip x marked")
      == CommandResult { exit_code: 2, stderr: "saymark: \"x\": no such file or folder\n" }
    expect read_file("x") is none and read_file("marked") == plain
  })
}

test "whatever fails, strip leaves the old script or the new one" with scenarios {
  with_tool(() => check_all_or_nothing("strip marked"))
}

test "mark adds tags in place" with scenarios {
  with_tool(() => {
    expect run_command("mark --list list plain marked") == CommandResult {}
    expect read_file("plain") == marked and read_file("marked") == marked
  })
}

test "what's unresolved is listed, and the rest is marked unless it's a dry run" (is_dry_run: Bool)
    with scenarios {
  with_tool(() => {
    write_file("a", plain + "Main St Omeo")
    expect run_command(
      if is_dry_run { "mark --list list --dry-run a" } else { "mark --list list a" }
    )
      == CommandResult {
        exit_code: 1,
        stdout: """
          a:3: ambiguous: "St" isn't settled by the words around it
          a:3: unknown: "Omeo" isn't in the approved list

          """,
      }

    expect read_file("a") == "{if is_dry_run { plain } else { marked }}Main St Omeo"
  })
}

test "each script has its own district and findings, and the worst sets the exit code"
    with scenarios {
  with_tool(() => {
    write_file("list", list + "Derby,West,,,,sub,DER\nDerby,South,,,,sub,DAR\n")
    for district in ["West", "North", "South"] {
      write_file(district, "District: {district}\nDerby")
    }

    listed = "North:2: ambiguous: \"Derby\" depends on the district, and no row names this one\n"
    expect run_command("mark --list list West North South")
      == CommandResult { exit_code: 1, stdout: listed }
    expect read_file("West")?.ends_with(`<sub alias="DER">Derby</sub>`) == true
    expect read_file("North") == "District: North\nDerby"
    expect read_file("South")?.ends_with(`<sub alias="DAR">Derby</sub>`) == true
    expect run_command("mark --list list x North").exit_code == 2
  })
}

test "a malformed script is left alone, and doesn't hold up the next" with scenarios {
  with_tool(() => {
    write_file("a", plain + "<TOWN>")
    write_file("b", concat([plain, [0xe9]]))
    expect run_command("mark --list list a b x plain") == CommandResult {
      exit_code: 2,
      stderr: """
        saymark: a:3: a tag is never closed
        saymark: b:3: this isn't UTF-8 text
        saymark: "x": no such file or folder

        """,
    }

    expect read_file("a") == plain + "<TOWN>" and read_file("plain") == marked
  })
}

test "a bad list changes no script" with scenarios {
  with_tool(() => {
    write_file("list", list + "Rd,,,,,sub,\n")
    expect run_command("mark --list list plain")
      == CommandResult { exit_code: 2, stderr: "saymark: list:3: a sub row needs a value\n" }
    expect read_file("plain") == plain
  })
}

test "whatever fails, mark leaves the old script or the new one" with scenarios {
  with_tool(() => check_all_or_nothing("mark --list list plain"))
}

table Concurrent | arguments: Str {
  mark           | "mark --list list plain"
  dry_run        | "mark --list list --dry-run plain"
  strip          | "strip plain"
}

test "two commands at once act as if one ran after the other" (
  first: Concurrent,
  second: Concurrent,
) with scenarios {
  with_tool(() => check_concurrent(first.arguments, second.arguments))
}

// Marks a script, and checks all that's tagged and printed, and that `strip` gives it back.
fn expect_marking(
  rows: [Str],
  lines: [Str],
  tagged: [Str],
  listed: [Str],
  district: Str = "Gippsland",
) {
  original = "District: {district}\n{lines.join("\n")}\n"
  write_file("list", "written,district,previous,next,nearby,tag,value\n{rows.join("\n")}\n")
  write_file("a", original)
  expect run_command("mark --list list a") == CommandResult {
    exit_code: if listed.is_empty() { 0 } else { 1 },
    stdout: listed.map(finding => "a:{finding}\n").join(""),
  }

  saved = read_file("a") else panic("the script is still there")
  inserted = saved.split_text("<!--auto:").list()[1..].map(tagged_words)
  expect inserted.join(", ") == tagged.join(", ")
  expect run_command("strip a") == CommandResult {} and read_file("a") == original
}

// Shows the first tag of a text as words=value.
fn tagged_words(text: Str) -> Text {
  (opening, some(rest)) = text.cut_text(`">`) else panic("a tag follows each comment")
  (_, some(value)) = opening.cut_last('"') else panic("its value is in quotes")
  "{rest.cut('<').0}={value}"
}

test "a local row with other capitals doesn't give way to a general one" with scenarios {
  rows = [
    "Omeo,,,,,sub,Oh-may-oh", "OMEO,Gippsland,,,,sub,Oh-mee-oh", "McKay,,,,,plain,",
    "Mckay,Gippsland,,,,sub,Ma-kye", "Sale,Gippsland,,,,plain,", "sale,,,,,plain,",
    "Ouyen,Mallee,,,,sub,Oh-yen",
  ]

  with_tool(() => {
    expect_marking(
      rows,
      ["Leave Omeo now.", "OMEO IS CLOSED.", "Avoid McKay.", "The sale at Sale is off."],
      tagged: ["OMEO=Oh-mee-oh"],
      listed: [
        `2: ambiguous: "Omeo" has a row for this district with other capitals`,
        `4: ambiguous: "McKay" has a row for this district with other capitals`,
      ],
    )
    expect_marking(
      rows,
      ["Avoid Omeo, McKay and Ouyen."],
      tagged: ["Omeo=Oh-may-oh", "Ouyen=Oh-yen"],
      listed: [],
      district: "Mallee",
    )
  })
}

test "an everyday word in capitals isn't taken for an abbreviation" with scenarios {
  with_tool(
    () => expect_marking(
      [
        "ACT|SES,,,,,say-as,characters",
        "ACT,,the,,,say-as,characters",
        "wind,,,,,phoneme,wɪnd",
        "STOP,,,,,plain,",
        "Watch and Act,,,,,plain,",
      ],
      [
        "You are in danger. ACT NOW.",
        "You must ACT now.",
        "Smoke is over the ACT. Call the SES.",
        "WATCH AND ACT. THE WIND IS RISING. STOP.",
        "Act now, and act fast.",
      ],
      tagged: ["ACT=characters", "SES=characters", "WIND=wɪnd"],
      listed: [
        `2: ambiguous: "ACT" may be an everyday word`,
        `3: ambiguous: "ACT" may be an everyday word`,
      ],
    )
  )
}

test "a person's hint, or a local row that does apply, leaves nothing to list" with scenarios {
  rows = [
    "Omeo,,,,,sub,Oh-may-oh", "OMEO,Gippsland,,,,sub,Oh-mee-oh", "Moe,,,,,sub,Mow",
    "MOE|Moe,Gippsland,,,,sub,Mow-ee", "ACT,,,,,say-as,characters",
  ]

  line = `<sub alias="act">ACT</sub> NOW. Leave <sub alias="Oh-mee-oh">Omeo</sub> for Moe.`
  with_tool(() => expect_marking(rows, [line], tagged: ["Moe=Mow-ee"], listed: []))
}

test "money isn't read as a distance" with scenarios {
  rows = ["m,,@number,,,sub,metres", "$##m,,,,,say-as,currency"]
  lines = [
    "The damage is $5m.",
    "The damage is A$5m.",
    "The damage is $25m.",
    "The river is at 5m.",
  ]
  listed = [
    `2: ambiguous: "m" isn't settled by the words around it`,
    `3: ambiguous: "m" isn't settled by the words around it`,
  ]

  with_tool(
    () => expect_marking(rows, lines, tagged: ["$25m=currency", "m=metres"], listed: listed)
  )
}

test "the end of a number that has run into a word isn't read as a phone number" with scenarios {
  rows = [
    "000,,,,call,sub,triple zero",
    "M1,,,,,plain,",
    "###,,,km,,say-as,cardinal",
    "04## ### ###,,,,call,say-as,telephone",
  ]

  lines = [
    "Call if over10 000 homes are lost.",
    "Call if over10 <emphasis>000</emphasis> homes are lost.",
    "Avoid the M1 100 km north.",
    "Call about the M1 0491 570 156.",
    "On the M1, 000 is the number to call.",
  ]

  tagged = ["100=cardinal", "0491 570 156=telephone", "000=triple zero"]
  listed = [
    `2: unknown: "over10" isn't in the approved list`,
    `2: ambiguous: "000" may be part of the number before it`,
    `3: unknown: "over10" isn't in the approved list`,
    `3: ambiguous: "000" may be part of the number before it`,
  ]

  with_tool(() => expect_marking(rows, lines, tagged, listed))
}

test "a term that the rows don't settle keeps that reason" with scenarios {
  rows = [
    "Omeo,,,,,sub,Oh-may-oh",
    "Omeo,,,,,sub,Om-ee-oh",
    "OMEO,Gippsland,,,,sub,Oh-mee-oh",
    "DARGO,Gippsland,,,,sub,Dar-go",
    "000,,,,call,sub,triple zero",
  ]

  lines = ["Leave Omeo now.", "Leave Dargo now.", "There are over10 000 homes."]
  listed = [
    `2: ambiguous: "Omeo" fits rows that disagree`,
    `3: unknown: "Dargo" is only listed with other capitals`,
    `4: unknown: "over10" isn't in the approved list`,
    `4: ambiguous: "000" isn't settled by the words around it`,
  ]

  with_tool(() => expect_marking(rows, lines, [], listed))
}

test "every finding is printed" with scenarios {
  towns = """
    Sarsfield Bruthen Ensay Benambra Dargo Orbost Marlo Genoa Metung Lindenow Stratford Maffra
    Heyfield Licola Walhalla Erica Yarram Toora Foster Mirboo Boolarra Yinnar Rosedale Seaspray
    Briagolong
    """.words()
    .list()
  lines = towns.map(town => "Leave {town} now.")
  listed = List.filled_by(25, at => "{at + 2}: unknown: \"{towns[at]}\" isn't in the approved list")
  with_tool(
    () => expect_marking(
      ["Moe,Gippsland,,,,sub,Mow-ee"],
      lines.map(each => each[..]),
      [],
      listed.map(each => each[..]),
    )
  )
}

test "a cue with an accent matches in capitals" with scenarios {
  rows = ["Café,,,,,plain,", "St,,café,,,sub,Street"]
  lines = ["CAFÉ ST IS CLOSED.", "Café St is closed."]
  with_tool(() => expect_marking(rows, lines, tagged: ["ST=Street", "St=Street"], listed: []))
}

test "--readings only adds a line for each tag, even one that an earlier run inserted"
    with scenarios {
  with_tool(() => {
    printed =
      ["plain", "marked"].map(name => "{name}:2: reading: \"St\" sub \"Street\" (./list:2)\n")
    expected = CommandResult { stdout: printed.join("") }
    expect run_command("mark --list ./list --readings --dry-run plain marked") == expected
    expect read_file("plain") == plain
    expect run_command("mark --list ./list --readings plain marked") == expected
    expect read_file("plain") == marked and read_file("marked") == marked
  })
}

test "a reading shows words as a finding does, and counts the list's lines as an error does"
    with scenarios {
  rows = """
    written,district,previous,next,nearby,tag,value,note
    Sale,,,,,plain,,"two
    lines"

    Wy Yung,,,,,sub,why  young,"and
    two more"
    """
  with_tool(() => {
    write_file("list", rows)
    write_file("a", "District: East\r\n\r\nWy \t Yung")
    expect run_command("mark --list list --readings a").stdout
      == "a:3: reading: \"Wy Yung\" sub \"why  young\" (list:5)\n"
    write_file("list", rows.replace("sub", "bus"))
    expect run_command("mark --list list --readings a").stderr.starts_with("saymark: list:5: ")
  })
}
