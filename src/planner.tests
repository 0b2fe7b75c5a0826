import unicode
import ./english
import ./helpers { heading }
import ./list_csv

const list_text = heading + """
  Moe,,,,,sub,MO-ee
  Albert,,,,,sub,AL-bert
  Port Albert,Mallee,,,,sub,port
  Wagga Wagga,,,,,sub,WOG-a
  Mount Victoria|Victoria Pass,,,,,sub,vic
  Watch and Act,,,,,plain,
  ACT,,the,,,say-as,characters
  St,,@name,@word|@edge,,sub,Street
  St,,@word|@edge,@name,,sub,Saint
  000,,,,call|phone,sub,triple zero
  #|###,,,km,,say-as,cardinal
  km,,@number,,,sub,kilometres
  """

// Shows each insertion as words=value, and then each unresolved term as words?reason.
fn outcome(message: Str, extra_row: Str = "") -> Text {
  text = "District: Gippsland\n{message}"
  planned =
    plan(script.parse(text), list_csv.parse("{list_text}\nSale,GIPPSLAND,,,,sub,sail\n{extra_row}"))
  insertions = planned.insertions.map(
    insertion => "{text[insertion.start..insertion.end]}={insertion.tag.value}"
  )
  unresolved = planned.unresolved.map(each => "{text[each.start..each.end]}?{each.reason}")
  (insertions + unresolved).join(", ").replace(":", "")
}

// --- Finding terms and unknown names ---

test "listed terms are tagged, and only as whole words" {
  expect outcome("") == ""
  expect outcome("Leave Moe-Sale and Wagga  Wagga.") == "Moe=MO-ee, Sale=sail, Wagga  Wagga=WOG-a"
  expect outcome("LEAVE MOE NOW") == "MOE=MO-ee"
  expect outcome("Moes and Moe's") == "Moes?unknown_name, Moe's?unknown_name"
  expect outcome("High St is near St. Albert") == "St=Street, St=Saint, Albert=AL-bert"
}

test "a listed name is found however long it is, and with any accents" {
  name = each("Mount Dandenong Tourist Road", "Uluṟu-Kata Tjuṯa", "Émeo", "O’Connor", "Watch Moe")
  row = "{name},,,,,sub,x"
  expect outcome(name, row) == "{name}=x"
  expect outcome(unicode.upper(name), row) == "{unicode.upper(name)}=x"
  expect outcome(unicode.lower(name), row) == "{unicode.lower(name)}?doubtful(capitals)"
}

test "an everyday word in lower case isn't taken for a listed name" {
  expect outcome("the river is rising", "River,,,,,sub,x") == ""
}

test "part of a longer name isn't tagged in its place" {
  expect outcome("in Port Albert") == "Port Albert?doubtful(other_district)"
  expect outcome("at Mount Victoria Pass") == "Mount Victoria Pass?overlap"
}

test "unknown names are listed, even at the start of a sentence" {
  expect outcome("Wy Yung Moe is safe. Omeo isn't.")
    == "Moe=MO-ee, Wy Yung?unknown_name, Omeo?unknown_name"
  expect outcome("Act now in the ACT and moe") == "ACT=characters, moe?doubtful(capitals)"
}

test "unknown names on separate lines are listed separately" {
  expect outcome("Omeo\nOrbost") == "Omeo?unknown_name, Orbost?unknown_name"
}

test "a row counts for nothing if the words have a space that it lacks, and otherwise as usual" {
  (first, second, third) =
    each(("S", ".", "A"), ("B", "&", "B"), ("Moe", "-", "Albert"), ("1", "in", ")"))
  spaces = [" ", "&#160;", "<!-- x --> "]
  gaps = List.filled_by(2, _ => each(spaces[..] + ["", " \n"]))
  row_gaps = each(["", ""], ["", " "], ["\n", ""])
  message = "{first}{gaps[0]}{second}{gaps[1]}{third}"

  (start, cells) = each(
    ("{first}", ",,,,sub,x"),
    (first.replace("1", `{n}`), ",,,,plain,"),
    (first.upper_ascii(), "Gippsland,,,,sub,x"),
  )

  found = outcome(message, "\"{start}{row_gaps[0]}{second}{row_gaps[1]}{third}\",{cells}")
  lacks_space = any at in 0..2 { spaces.has(gaps[at]) and row_gaps[at] == "" }
  expect found
    == outcome(message, if lacks_space { "" } else { "{start} {second} {third},{cells}" })
}

test "a row that lacks a space is no rival to one that has it" {
  rival = each("Moe-Sale,,,,,sub,y", "Moe-Sale,Gippsland,,,,sub,y", "MOE-SALE,Gippsland,,,,sub,y")
  expect outcome("Moe - Sale", "Moe - Sale,,,,,sub,x\n{rival}") == "Moe - Sale=x"
}

// --- Context ---

test "any cue that the list accepts can be met" {
  (cue, word) = each(
    ("@name", "Sale"),
    ("@word", "go"),
    ("@number", "5"),
    ("go", "go"),
    ("@edge", "/"),
    ("/", "/"),
  )
  columns = each("{cue},,", ",{cue},", ",,{cue}")
  found = outcome("{word} Omeo {word}", "Omeo,,{columns},sub,x") catch list_csv.BadList(_) {
    expect columns is ",,@edge" | ",,/"
    return
  }

  expect found.contains("Omeo=x")
}

test "SSML's paragraphs and sentences end a term's context" {
  expect outcome("<p>Avoid the main St</p><p>Moe is safe</p>") == "Moe=MO-ee, St?doubtful(context)"
  expect outcome("<s>Phone us</s><s>000 is the code</s>") == "000?doubtful(context)"
  expect outcome("<p>High St</p><p>Stay inside</p>") == "St=Street"
  expect outcome("Phone us{each("\n<p/>\n", " <s/> ")}000 is the code") == "000?doubtful(context)"
}

// --- People's hints, and words that aren't spoken ---

test "a person's hint wins, and its words still count as context" {
  expect outcome(`in <sub alias="x">Moe</sub> or <phoneme ph="x">Omeo</phoneme>`) == ""
  expect outcome(`on <sub alias="x">Omeo</sub> St now`) == "St=Street"
  expect outcome(`at <sub alias="x">Mount Victoria</sub> pass`) == ""
  expect outcome(`in <emphasis>Moe</emphasis><mark name="Moe"/><!-- Moe -->`) == "Moe=MO-ee"
}

test "nothing is inserted in text that isn't spoken" {
  expect outcome(`<audio src="a.wav"><desc>Moe siren</desc></audio>`) == ""
  expect outcome("<metadata><title>Moe, Omeo</title></metadata>") == ""
}

test "a bare & or < that isn't spoken is listed in its place, and affects no spoken word" {
  expect outcome("Omeo <desc>Orbost & <b/> < 5</desc>, Moe, Yung")
    == "Moe=MO-ee, Omeo?unknown_name, &?invalid_symbol, <?invalid_symbol, Yung?unknown_name"
  expect outcome("<desc>A&E</desc>", "A&E,,,,,sub,x") == "A&E?invalid_symbol"
  expect outcome("Moe <desc>&</desc> Sale", "Moe & Sale,,,,,sub,x")
    == "Moe=MO-ee, Sale=sail, &?invalid_symbol"
  expect outcome("Wagga <desc>&</desc> Wagga")
    == "Wagga <desc>&</desc> Wagga?split, &?invalid_symbol"
}

// --- Terms that are split ---

test "a tag never crosses another tag or a line break" {
  expect outcome("<s>Wagga</s> Wagga") == "Wagga</s> Wagga?split"
  expect outcome("Wagga <sub>Wagga</sub>") == "Wagga <sub>Wagga?split"
  expect outcome("Wagga\nWagga") == "Wagga\nWagga?split"
  expect outcome("Watch and\nAct") == ""
}

test "a plain row doesn't settle names that are on separate lines" {
  expect outcome("Evacuate:\nMoe\nSouth Sale", "Moe South,,,,,plain,")
    == "Sale=sail, Moe\nSouth?split"
}

test "a name on a line of its own is tagged or listed, whatever longer term has a row" {
  (name, other) = (each("Moe", "Omeo"), each("South", "Sale"))
  (first, second) = each((name, other), (other, name))
  gap = each("\n", "\r\n", "\n\n", "\u{b}", "</p><p>")
  row = "{first} {second},,,,,{each("plain,", "sub,x")}"
  expect outcome("<p>{first}{gap}{second}</p>", row).contains(name)
}

test "a split term keeps that reason, though its local row has other capitals" {
  term = "Wagga{each("\n", " <break/>")}Wagga"
  expect outcome(term, "WAGGA WAGGA,Gippsland,,,,sub,x") == "{term}?split"
}

// --- Parts of words ---

test "no row settles any part of a word that tags have cut off" {
  word = each("Orbost", "O’Connor's", "E\u{301}meo", "over10,000", "M1.5km", "1st").char_list()
  start = each(0..word.size)
  end = each(start + 1..=word.size)
  [before, part, after] = [word[..start], word[start..end], word[end..]].map(
    chars => chars.map(c => "{c}").join("")
  ) else panic("there are three")
  (open, close) =
    each(("<emphasis>", "</emphasis>"), ("<!-- x -->\u{ad}<?x ?>", "<desc> x </desc>"))
  found = outcome("{before}{open}{part}{close}{after}", "\"{part}\",,,,,{each("sub,x", "plain,")}")
  if end - start == word.size {
    expect not found.has('?')
  } else {
    expect found.has('?') and not found.has('=')
  }
}

test "just a break, audio, p or s tag ends a word" {
  ending = ["break", "audio", "p", "s", "ssml:BREAK"]
  name = each(ending[..] + ["speak", "emphasis", "prosody", "voice", "mark", "meta"])
  message =
    each("Moe<{name}/><!-- x -->Sale", "Moe<{name}>Sale</{name}>", "<{name}>Moe</{name}>Sale")
  expect outcome(message)
    == if ending.has(name) { "Moe=MO-ee, Sale=sail" } else { "Moe?split, Sale?split" }
}

test "it's the word without its tags that counts, wherever in it they are" {
  expect outcome("Call <emphasis>over</emphasis>10,000") == "10,000?unknown_number"
  expect outcome("Call <w>over10</w>,000") == "000?split"
  expect outcome("<emphasis>Moe</emphasis>'s") == "Moe?split"
  expect outcome("'<emphasis>Moe</emphasis>'") == "Moe=MO-ee"
  expect outcome("<w>M</w>1<!-- x -->km") == "1?split, km?split"
  expect outcome("<emphasis>5</emphasis>km") == "5=cardinal, km=kilometres"
  expect outcome("5<w>th</w>", "5,,,,,sub,x") == "5?split"
  expect outcome("5<w>th</w>ousand", "5,,,,,sub,x") == "5=x"
  expect outcome("Moe&<w>#108;</w>") == "Moe=MO-ee"
}

test "part of a word is only listed as split if the rows would have settled it" {
  expect outcome("St<w>awell</w>, moe<w>ller</w>") == "St?doubtful(context), moe?doubtful(capitals)"
  expect outcome("5<w>th</w>") == ""
  rows = "Omeo,,,,,{each("sub,x", "plain,")}\nOMEO,Gippsland,,,,sub,y"
  expect outcome("Omeo<w>s</w>", rows) == "Omeo?split"
}

test "a row doesn't match the end of an ordinal that's cut between its digits" {
  // The 2 and the 1 are one short number, so the row doesn't match at all.
  expect outcome("2<emphasis>1s</emphasis>t", "1s,,,,,sub,x") == ""
}

// --- Local rows with other capitals ---

test "a town never gets its general reading, however its local row was typed" {
  town = each("Omeo", "McKay", "Émeo", "Wy Yung", "Uluṟu", "Weißdorf", "Warning")
  local = each(town, unicode.upper(town), unicode.lower(town))
  general = "{town},,{each("", "to")},,,{each("sub,general", "plain,")}"
  found =
    outcome("go to {town}", "{general}\n{local},Mallee|Gippsland,{each("", "to")},,,sub,local")
  expect found == "{town}=local" or found.starts_with("{town}?")
}

test "a local row with other capitals only counts if it would otherwise apply" {
  expect outcome("in Omeo", "Omeo,,,,,sub,x\nOMEO,Gippsland,to,,,sub,y") == "Omeo=x"
  expect outcome("Gate 1", "Gate #,,,,,sub,x\nGATE 2,Gippsland,,,,sub,y") == "Gate 1=x"
  expect outcome("Gate 1", "Gate 1,,,,,sub,x\nGATE #,Gippsland,,,,sub,y") == "Gate 1?local_capitals"
}

test "a local name made of everyday words is noticed with any other capitals" {
  name = each("Wind Creek", "Wind creek", "wind Creek", "WIND Creek")
  rows = "WIND CREEK,{each("Gippsland", "Mallee")},,,,sub,local\nWind|wind|Creek|creek,,,,,sub,x"
  expect outcome("Leave {name} now", rows) == "{name}?doubtful(capitals)"
  expect outcome("the wind creek area", rows) == "wind=x, creek=x"
}

test "a general row, or a row for one everyday word, isn't noticed with other capitals" {
  expect outcome("Watch and act") == ""
  expect outcome("Wind is rising", "WIND,Gippsland,,,,sub,x") == ""
}

// --- Everyday words in capitals ---

test "any everyday word in capitals needs a row with a context, or one that isn't in capitals" {
  word = each(english.never_names.keys() + english.common_words.keys())
  shouted = word.upper_ascii()
  district = each("", "Gippsland")
  bare_row = "{shouted},{district},,,,sub,x"
  expect outcome(shouted, bare_row) == "{shouted}?everyday_word"
  expect outcome(shouted, "{bare_row}\n{shouted},,,@edge,,sub,x") == "{shouted}=x"
  expect outcome(shouted, "{word}|{bare_row}") == "{shouted}=x"
  expect outcome(shouted, "{shouted},{district},,,,plain,") == ""
}

test "only the winning rows decide whether a word may be an everyday one" {
  expect outcome("WIND", "wind,,,,,sub,x\nWIND,Gippsland,,,,sub,y") == "WIND?everyday_word"
  expect outcome("WIND", "WIND,,,,,sub,x\nwind,Gippsland,,,,sub,y") == "WIND=y"
  expect outcome("WIND", "WIND,,,,,sub,x\nWIND,,,,,sub,y") == "WIND?doubtful(conflict)"
}

test "several everyday words in capitals get their row's tag" {
  expect outcome("ACT POLICE", "ACT POLICE,,,,,sub,x") == "ACT POLICE=x"
}

// --- Whole numbers ---

test "a number that isn't settled is only listed if it has three digits or more" {
  expect outcome("Call 000 within 5km of 12 homes") == "000=triple zero, 5=cardinal, km=kilometres"
  expect outcome("Phone lines to 10 000 homes") == "10 000?unknown_number"
  expect outcome("within .5 km") == "km=kilometres"
  expect outcome("Try 112") == "Try?unknown_name, 112?doubtful(context)"
}

test "part of a number isn't tagged, even if a tag cuts it off" {
  expect outcome(`Phone lines to <sub alias="ten">10</sub> 000 homes`) == "000?split"
  expect outcome("Call 000 <say-as>123</say-as>") == "000?split"
  expect outcome("Phone lines to <emphasis>10</emphasis>,000 homes") == "000?split"
  expect outcome("Call 000-<emphasis>1</emphasis>") == "000?split"
  expect outcome("within {each(".", "1.", "-")}<emphasis>5</emphasis> km")
    == "km=kilometres, 5?split"
  expect outcome("Call <say-as>112</say-as>, 000") == "000=triple zero"
  expect outcome("Leave now.<break/>5 km") == "5=cardinal, km=kilometres"
}

test "a number that has run into the word before it is listed" {
  expect outcome("Please call000") == "call000?unknown_name"
  expect outcome("Phone lines to over10,000 homes") == "over10,000?unknown_name"
}

test "an apostrophe or a raised point doesn't cut a number" {
  expect outcome("Phone lines to 10'000 homes") == "10'000?unknown_number"
  expect outcome("within 1·5 km") == "km=kilometres"
}

test "no way to mark thousands or decimals leaves an emergency number behind" {
  mark = each(",.'’·\u{a0}\u{2009}\u{202f} ".char_list())
  number =
    each("10{mark}000", "<emphasis>10</emphasis>{mark}000", "10{mark}<emphasis>000</emphasis>")
  found = outcome("Phone lines to {number} homes")
  expect found.contains("000?") and not found.contains("triple zero")
}

// These look at the message's own digits, and not at what was taken for a number.
test "three digits in a row are never passed over, and no tag cuts a number" {
  text = "District: Gippsland\ncall "
    + List.filled_by(4, _ => each("a", "1", "000", ",", " ", "km")).join("")
  planned = plan(script.parse(text), list_csv.parse(list_text))
  spans = planned.insertions.map(insertion => (insertion.start, insertion.end))
    + planned.unresolved.map(each => (each.start, each.end))
  for at in 0..=text.size - 3 {
    (first, middle, last) = (text[at], text[at + 1], text[at + 2])
    if not (first.is_digit() and last.is_digit()) { continue }
    if middle.is_digit() {
      expect spans.any(((start, end)) => start <= at and at + 3 <= end)
    }

    if middle.is_digit() or middle == ',' {
      expect not planned.insertions.any(
        insertion => at < insertion.start < at + 3 or at < insertion.end < at + 3
      )
    }
  }
}

// --- A group such as 000 after a digit ---

test "just a group such as 000 that closely follows a word's last digit may be part of it" {
  (word, ends_in_digit) =
    each(("over10", true), ("M1", true), ("<w>M1</w>", true), ("M1a", false), ("over", false))
  near = [" ", " \u{a0}\t", "\n", " \r\n ", "<break/>", " <!-- x -->\n", "\n<break/>\n"]
  gap = each(near[..] + [", ", ". ", " (", "\n\n", "\n<break/>\n\n", "</p><p>"])
  groups = ["000", "050", "000 000", "000,000", "000.5", "000th", "000 km"]
  term = each(groups[..] + ["100", "00", "0000", "00 000", "0.00", "(000)", "0491 570 156"])
  found = outcome("<p>{word}{gap}{term}</p>", "\"{term}\",,,,,sub,x").split_text(", ")
  may_be_part = ends_in_digit and near.has(gap) and groups.has(term)
  expect found.has("{term}?part_of_number") == may_be_part
  expect found.has("{term}=x") == not may_be_part
}

test "a sign parts a group from the word before it" {
  expect outcome("<w>M1</w>{each(" ", "\n")}-000", "-000,,,,,sub,x") == "-000=x"
}

test "a group after a digit keeps any earlier reason, and a plain one is left alone" {
  expect outcome("<w>M1</w> 000\n000", "000 000,,,,,sub,x") == "000\n000?split"
  expect outcome("<w>M1</w> 000 Gate", "000 Gate,,,,,sub,x\n000 GATE,Gippsland,,,,sub,y")
    == "000 Gate?local_capitals"
  expect outcome("<w>M1</w> 050", "050,,,,,plain,") == ""
}

// --- Signs and the dashes of ranges ---

test "a dash is a sign just if it isn't directly after °, ℃ or %, however it and its row are typed" {
  unit = each("°", "℃", "%", "&#176;")
  directly = ["", "\u{200b}", "<!-- x -->", "<break/>"]
  gap = each(directly[..] + [" ", "\n", "/", "-"])
  (dash, row) = each(
    ("-", "-"),
    ("\u{2011}", "-"),
    ("\u{2013}", "-"),
    ("&#x2212;", "-"),
    ("\u{2014}", "\u{2014}"),
    ("- ", "- "),
    ("-.", "-."),
  )

  rows = "{row}\{n}°,,,,,sub,minus \{n}\n\{n}°|.\{n}°,,,,,sub,plus \{n}"
  found = outcome("35{unit}{gap}{dash}40°", rows)
  expect found.ends_with(if directly.has(gap) { "40°=plus 40" } else { "40°=minus 40" })
}

test "what follows a dash is judged the same after °, ℃ or % as after a letter" {
  rest =
    "{each("", "<break/>")}-{each("", "-", " ", "<!-- x -->")}{each("3", ".5", "10 000", "3rd")}"
  rows = `{n}|-{n}|.{n}|{n}rd,,,,,sub,{n}`
  expect outcome("2{each("°", "℃", "%")}{rest}", rows) == outcome("2m{rest}", rows)
}

test "a listed range that wraps beside its dash is split, and has no minus" {
  rows = `{a}°-{b}°,,,,,sub,{a} to {b}` + "\n" + `-{n}°,,,,,sub,minus {n}`
  range = "35°{each("\n-", "-\n", "\n\n–", "\n<break/>\n-")}40°"
  expect outcome(range, rows) == "{range}?split"
  expect outcome("5° -3°", rows) == "-3°=minus 3"
}

test "a row with a space after its dash doesn't take in a range's number" {
  expect outcome("5°-3°", `- {n}°,,,,,sub,minus {n}`) == ""
}

test "a + directly after ° is a sign" {
  expect outcome("5°+3°", `+{n}°,,,,,sub,plus {n}`) == "+3°=plus 3"
}

// --- Money ---

const any_class = "@name|@word|@number"

test "no amount of money meets an @ cue, whatever comes before it and wherever a tag cuts it" {
  before = each("", "A", "US", "(", "-", "in 2019 ")
  amount = each("$5", "$2.5", "$.5", "$1,500", "$10 000", "$5-10", "$5-$10")
  cut = each(0..amount.size)
  name = each("emphasis", "w")
  money = each("{amount}", "{amount[..cut]}<{name}>{amount[cut..]}</{name}>")
  expect outcome("{before}{money}m", "m,,{any_class}|@edge,,,sub,x")
    .ends_with("m?doubtful(context)")
}

test "money meets no @ cue in any column, but still meets its own text" {
  (before, after) = each(("", ",,"), (",", ","), (",,", ""))
  money = each("$5", "&#36;5", "$\u{200b}5")
  message = "{money} Omeo {money}"
  expect outcome(message, "Omeo,,{before}{any_class}{after},sub,x") == "Omeo?doubtful(context)"
  expect outcome(message, "Omeo,,{before}$5{after},sub,x") == "Omeo=x"
}

test "a number is only money if the $ is directly before it" {
  expect outcome("{each("$ ", "$\n", "$2, ", "$2 for ")}15 km") == "km=kilometres"
  expect outcome("Omeo 2 $5", "Omeo,,,@number,,sub,x") == "Omeo=x"
}

test "a $ after a letter is a symbol of its own, which a row can take in" {
  expect outcome("in A$5", `{n},,,,,sub,{n}`).starts_with("5=5")
  expect outcome("in A$5", `{n}|A${n},,,,,sub,{n}`) == "A$5=5"
}

// --- Rows with a # or a slot ---

test "# stands for a digit after a letter too" {
  expect outcome("on the M1 or the C481", "M#|C###,,,,,say-as,characters")
    == "M1=characters, C481=characters"
}

test "a term matches its row whichever of its digits are written as #" {
  term = List.filled_by(3, _ => each("M", "th", "1", "#", "-", " ")).join("").trim()
  message = term.replace("#", "7")
  if message.chars.any(c => c.is_digit()) {
    expect outcome(message, "{term},,,,,sub,x") == "{message}=x"
  }
}

test "a slot matches no part of a word or a number" {
  message =
    each("3.5", "$5", "10 000", "-5", "5-6", "M1", "5th", "#5", "5#", "1,<emphasis>5</emphasis>")
  expect not outcome(message, `{n},,,,,sub,{n}`).has('=')
}

test "a number outside a row's bounds is treated as if the row weren't there" {
  row = "Moe \{n:1-12},{each("", "Mallee")},{each("", "to")},,,sub,\{n}"
  expect outcome("in Moe 1300", row) == "Moe=MO-ee, 1300?unknown_number"
}

test "a slot gets the digits that are heard, however they were typed" {
  term = each("80–100", "&#56;0-1\u{200b}00", "80&#x2d;100")
  expect outcome(term, `{a:1–99}-{b},,,,,sub,{a} to {b}`) == "{term}=80 to 100"
}

test "a slot after an & doesn't start an escape" {
  expect outcome("A&amp;5x41;", `A&{n}x41;,,,,,sub,{n}`) == "A&amp;5x41;=5"
}

test "a row with a slot matches an ordinal in capitals" {
  expect outcome("THE 21ST", `{day}st,,,,,sub,day {day}`) == "21ST=day 21"
}

test "a row with slots does just what one with a # for each digit would" {
  (before, between, after) = (
    each("", "M", "$", "-", "(", "Gate ", "GATE "),
    each("-", " ", ":", "x", " to "),
    each("", "th", "m", "%"),
  )

  (first, second) = each(("000", "7"), ("5", "6"))
  other_row = "Gate {first}{between}{second}{after},,,,,plain,"
  with_slots = "{other_row}\n{before}\{a}{between}\{b}{after},Gippsland,,,,sub,\{b} and \{a}"
  fixed = with_slots
    .replace_first(`{a}`, "#".repeat(first.size))
    .replace_first(`{b}`, "#")
    .replace(`{b} and {a}`, "{second} and {first}")
  term = "{before}{first}{between}{second}{after}"
  message = [
    term,
    "over10 {term}",
    term.upper_ascii(),
    term.replace("GATE", "Gate"),
    term.replace(" ", "\n"),
    term.replace(second, "<w>{second}</w>"),
  ].join("; ")
  expect outcome(message, with_slots) == outcome(message, fixed)
  expect outcome(term, with_slots) == "{term}={second} and {first}".replace(":", "")
}

// --- Invalid symbols ---

test "a bare & that can be escaped is judged as usual, but a bare < is listed" {
  expect outcome("this & that, <5, this &amp; that") == "<?invalid_symbol"
  expect outcome("go to A&E & stay", "A&E|&,,,,,sub,x") == "A&E=x, &=x"
}

test "the & of one of HTML's escapes is listed" {
  expect outcome("fire&nbsp;danger") == "&?invalid_symbol"
}

test "a bare & that isn't escaped is listed even in a listed term or a person's hint" {
  row = "A&ED|&,,,,,{each("sub,x", "plain,")}"
  expect outcome("go to A&ED; &stay;", row) == "A&ED?invalid_symbol, &?invalid_symbol"
  expect outcome(`<sub alias="x">A&E < 5</sub>`) == "&?invalid_symbol, <?invalid_symbol"
}

test "overlapping terms are listed as invalid if any of them is" {
  row = "A&E|E&A,,,,,sub,x"
  expect outcome("A&E&A", row) == "A&E&A?overlap"
  expect outcome("A&E<w>&</w>A", row) == "A&E<w>&</w>A?invalid_symbol"
}

// --- Other ways to type a character ---

test "an escaped character is read as the one that it stands for" {
  expect outcome("Phone lines to &lt;10 000 homes") == "10 000?unknown_number"
  expect outcome("Please call&#160;000") == "000=triple zero"
  expect outcome("in &quot;Moe&quot;") == "Moe=MO-ee"
  expect outcome("go to A&amp;E", "A&E,,,,,sub,x") == "A&amp;E=x"
}

// A phone wraps a copied number in U+202A and U+202C, and an emoji ends with U+FE0F.
test "an invisible character doesn't hide a number or a word" {
  expect outcome("Call \u{202a}000\u{202c} now") == "000=triple zero"
  expect outcome("Call ☎\u{fe0f}000") == "000=triple zero"
  expect outcome("Phone lines to \u{200b}10 000 homes") == "10 000?unknown_number"
  expect outcome("within 5 km\u{200b} now") == "5=cardinal, km=kilometres"
}

test "a word processor's hyphen or minus sign counts as one" {
  expect outcome("in East St\u{2011}Albert")
    == "Albert=AL-bert, East?unknown_name, St?doubtful(context)"
  expect outcome("at {each("\u{2212}", "\u{2013}")}5 km") == "km=kilometres"
}

// Word pastes its manual line break as U+000B.
test "a pasted line break counts as one" {
  line_break = each("\r", "\u{b}", "\u{2028}")
  expect outcome("Wagga{line_break}Wagga") == "Wagga{line_break}Wagga?split"
  expect outcome("Phone us{line_break}{line_break}000") == "000?doubtful(context)"
  expect outcome("Leave now{line_break}Stay safe") == ""
}
