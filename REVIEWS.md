# Reviews

## 2027-01-08, at d72b071

I ran the built program on about 140 messages, which tried the edges of the rules for ampersands, numbers, Street and Saint, capitals, people's hints and joined scripts. On 5,000 generated messages, `&` and `&amp;` gave the same tags and lines, the result was well-formed XML, a second run changed nothing, and `strip` restored each one. I also tried damaged lists, links, pipes, a full output device, a script named twice, 16 runs at once, and lines of 300,000 words or symbols. Nothing panicked or lost any of a message, and the slowest run, with one row repeated 5,000 times, took 10 seconds.

Each case below uses example/list.csv, with any rows that it gives added. Its district is Gippsland, unless it says otherwise.

### Bugs, worst first

1. **The dash of a range becomes a minus sign after a symbol.**
   - Input: `Expect 35°-40° today.`, with the rows `{n}°,,,,,sub,{n} degrees,,` and `-{n}°,,,,,sub,minus {n} degrees,,`.
   - Right answer: "40 degrees", or a finding, since nobody wrote a negative number. "5°C-10°C" and "2m-3m" get no minus.
   - What it did: saved "35 degrees" and "minus 40 degrees", and exited with 0. An en dash does the same, and so does "10%-20%" with a row for `-{n}`.

2. **An abbreviation's full stop hides a `nearby` word, so a phone number is read as a quantity.**
   - Input: `Call St. Helens police on 131 444.`, with the row `### ###,,,,,say-as,cardinal,,`.
   - Right answer: `telephone`, as with "St Helens". "Call" is within six words in the same sentence, as README.md asks, and the program itself reads this "St." as Saint.
   - What it did: tagged 131 444 as `cardinal`, and exited with 0. Without the added row, it lists the number as ambiguous. The stops in "5 p.m." and "ses.vic.gov.au" hide "Call" too.

3. **A row matches separate words that only spell it once their spaces are dropped.**
   - Input: `Power is off in 1 in 5 homes.`, with the row `{n}in,,,,,sub,{n} inches,,`. Or `The fire is heading S. A crew is there.`, with `S.A,,,,,sub,South Australia,,`.
   - Right answer: no tag, and "S" is listed. Neither "1in" nor "S.A" was written, and neither README.md nor NOTES.md lets a term gain a space.
   - What it did: saved "1 inches 5 homes" and "heading South Australia crew is there", and exited with 0. Likewise, a row for `A&E` gives `Evacuate zones A & E now.` the reading "accident and emergency". The owner may want spaces around an `&` to be ignored, but nothing says that they are.

4. **A web address in angle brackets is taken for a tag.**
   - Input: `Visit <https://emergency.vic.gov.au/> for updates.`, as pasted from an e-mail.
   - Right answer: the `<` is listed as invalid, as README.md says of a bare one, or the script is refused, as it is without the last `/`.
   - What it did: printed nothing, and exited with 0. An XML parser refuses the message.

5. **A word processor's ellipsis doesn't end a sentence.**
   - Input: `Do not call… 112 homes are lost.`
   - Right answer: 112 is listed, as it is after three typed stops, since "call" is in another sentence.
   - What it did: tagged 112 as `telephone`, and exited with 0.

6. **A second `District:` isn't refused if a tag ends the sentence before it.**
   - Input: a Kimberley script whose message is the lines `<emphasis>Leave now.</emphasis> District: North East Tasmania` and `Leave Derby.`
   - Right answer: it's refused, as it is without the tags. NOTES.md says that one which starts a sentence counts.
   - What it did: gave Tasmania's Derby the Kimberley reading. It exited with 1, but only listed "District" and "East Tasmania" as unknown names.

### Gaps for the owner to decide

These follow the written rules, or may be deliberate, but could hurt a listener. None of them is listed for staff.

- A message that's typed on the first line, as in `District: Gippsland. Leave Moe & Branxholm now. Call 000.`, is taken for the district's name, so nothing is tagged or escaped.
- `<lang xml:lang="en-AU">` or `<lookup>` around a whole message counts as a hint for every word, so no name in it is tagged or listed.
- A `&` between a tag's brackets is left alone, so `<sub alias="P & O">` isn't well-formed XML. Nor is a message with a word processor's line break (U+000B), which NOTES.md accepts.
- A name that starts the next sentence is a term's `next` word, so `Leave by the main St. SES crews are there.` gets Saint.
- A local row for `St Arnaud` is passed over if the script has "St. Arnaud", and a general row for `Arnaud` settles it.
- A row whose district is misspelled, or is written `"Gippsland, Hume"`, gives way to the general row. The owner has accepted the first.
- `It cost $5 to 10m.` gets "metres", and `Call if 10, 000 homes flood.` gets "triple zero".
- Only the words in src/english.stet count as everyday, so a row for `US` spells it out in `CALL US NOW`.
- A mistyped `format` heading, even one that only ends in a no-break space, is taken for an extra column, so 7/1/2027 loses its `dmy`.
- The sample list reads `Leave by 3:30 this afternoon.` as a 24-hour time, which is in the morning.

README.md's other limits that I tried (a changed word inside a tag, a name in lower case, `nearby`, 31/2/2027 and 1:50) behave as it says.

## 2027-01-08, second review, at af2478a

The code hasn't changed since the review above, so its bugs stand, and I looked elsewhere. I ran the built program on about 140 messages and lists, which tried SSML laid out over several lines, unspoken text, mistyped hints, edits to a marked script, and CSV as spreadsheets save it. On 6,000 generated rows with slots, escapes and odd characters, nothing panicked, and for the 4,757 that were accepted, the readings were as many as the tags and `strip` restored the script. A script that was added to or replaced during a run kept the change, and a killed run or a failed write left it whole. A list of 50,000 phone numbers, one town in 5,000 districts, and tags nested 100,000 deep each took under 2 seconds.

Each case below uses example/list.csv, with any rows that it gives added, and the district Gippsland, unless it says otherwise. `⏎` is a line break.

### Bugs, worst first

In each of these, `mark` saved a wrong reading, listed nothing, and exited with 0.

1. **A line that holds only a tag or a comment ends the paragraph, as if it were blank.**
   - Input: `Avoid High⏎<!-- checked -->⏎St Moe.` A `<break/>` or an `<emphasis>` on that line does the same.
   - Right answer: "St" is listed as ambiguous, as it is in `Avoid High⏎St Moe.` and `Avoid High <break/> St Moe.` NOTES.md only lets a blank line, a `<p>` or an `<s>` end a paragraph, and a comment isn't even spoken.
   - What it did: read "St" as Saint.
   - It also parts a number, though NOTES.md says that groups with only spaces or tags between them are one. `About 10⏎<!-- checked -->⏎000 homes will get a call.` gets "triple zero".
   - Ordinary SSML layout is enough. With the row `### ###,,,,,say-as,cardinal,,`, the number in `Call⏎<emphasis>⏎131 444⏎</emphasis>⏎now.` gets `cardinal`, and on one line it gets `telephone`.

2. **Words that aren't spoken decide how the spoken ones are read.**
   - Input: `<audio src="alert.wav"><desc>phone ringing</desc></audio> 112 homes are lost.`
   - Right answer: 112 is listed, as it is without the `<desc>`. NOTES.md says that a `desc` or `metadata` isn't spoken, so the sentence has no "phone" in it.
   - What it did: tagged 112 as `telephone`. So did `<metadata>phone script</metadata>⏎106 homes are lost.` for 106.
   - Such words also hide real ones. `Avoid High <audio src="a.wav"><desc>tone</desc></audio> St Moe.` gets Saint. With the `### ###` row above, `Call <audio src="a.wav"><desc>A tone.</desc></audio> 131 444.` gets `cardinal`.

3. **A possessive that ends in an apostrophe isn't a name to the word after it.**
   - Input: `Avoid Jones' Dr Moe.`, with the row `Jones,,,,,plain,,,` or `Jones',,,,,plain,,,`.
   - Right answer: "Dr" is listed as ambiguous, as it is after "Jones's" with a row for that. NOTES.md says that a possessive is a word of its own, so "Dr" is between two names. It also says that a possessive needs its own row, so the row for `Jones` shouldn't approve it.
   - What it did: read "Dr" as Doctor, with either row. "St" becomes Saint in the same way.

4. **The last stop of an ellipsis becomes a decimal point.**
   - Input: `Leave now...5 km is closed.`, with the row `.{n},,,,,sub,point {n},,`.
   - Right answer: five kilometres, as in `Go.5 km.`, or a finding. Nobody wrote a fraction.
   - What it did: saved "point 5 kilometres", a tenth of the distance. Without any added row, `Call...000` lists ".000" as an unknown number.

5. **A fraction with a typeset slash (U+2044) is cut in two.**
   - Input: `Go 1⁄2 km.`, with the row `{n} km,,,,,sub,{n} kilometres,,`.
   - Right answer: that row doesn't match, just as it doesn't match "1/2 km". README.md says that rows only match whole numbers, and NOTES.md that a number keeps its inner punctuation.
   - What it did: saved `1⁄<sub alias="2 kilometres">2 km</sub>`.

### Gaps for the owner to decide

These follow the written rules, or may be deliberate, but could hurt a listener. Each exits with 0, and none is listed for staff.

- **A pasted correction is undone.** If a person corrects a "St" by copying the other reading's tag, comment and all, from elsewhere in the script, the next `mark` puts the old reading back. README.md says that a corrected tag is theirs.
- **An inserted tag becomes a person's though nobody corrected it.** That happens if an editor wraps the line inside the opening tag, or a line break or an `<emphasis>` comes between the tag and its comment. A Kimberley script that's then reused for North East Tasmania keeps Kimberley's Derby, and `strip` leaves the tag.
- **A broken hint counts as settled.** Examples are `<sub alias=“Lonnie”>` with a word processor's quotes, which isn't well-formed XML, and `<sub>Branxholm</sub>`, which gives no reading. A misspelled `<phonem ph="mo">Moe</phonem>` gets the list's tag inside it.
- **A forgotten `-->` hides words up to the end of the next comment,** as in `Leave <!-- check this⏎Branxholm & Moe now. <!-- ok -->`.
- **A unit matches in capitals, where it means something else.** `1.5M people` gets "metres", and a row for `mL` reads a dam's `50 ML` as millilitres.
- **Some money is read as a distance.** `£5m`, `€5m` and `$ 5m` get "metres". So does `A$5m` with a row for `{n}m`, by the rule that the owner has accepted, though `$5m` is listed.
- **`nearby` reaches across the items of a list,** so `- Do not phone⏎- 112 homes are lost` gets `telephone`.
- **The initial "A" isn't a name,** so `Listen to SES Dr A. Moe.` gets Drive.
- **A tag inside a word leaves a term behind,** so `5 <emphasis>m</emphasis>inutes` gets "metres".
- **A row that ends in a stop takes the sentence's.** With a row for `St.`, `Avoid Main St. Leave now.` has no full stop left to speak between the two.
- **Some damage to the list is accepted, and a general row then settles a local name.** A `"` typed as a ditto mark in two notes swallows the rows after the first, up to and including the second. Spellings or districts on separate lines of one cell are taken for one.
- **Values aren't checked.** IPA that has lost its symbols, as in `?d??bi`, and a `say-as` of `telefone` are inserted as they are.
- **A script's other hard links keep the unmarked text.**
