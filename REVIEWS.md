# Reviews

## 2027-01-08, at d72b071

I ran the built program on about 140 messages, which tried the edges of the rules for ampersands, numbers, Street and Saint, capitals, people's hints and joined scripts. On 5,000 generated messages, `&` and `&amp;` gave the same tags and lines, the result was well-formed XML, a second run changed nothing, and `strip` restored each one. I also tried damaged lists, links, pipes, a full output device, a script named twice, 16 runs at once, and lines of 300,000 words or symbols. Nothing panicked or lost any of a message, and the slowest run, with one row repeated 5,000 times, took 10 seconds.

Each case below uses example/list.csv, with any rows that it gives added. Its district is Gippsland, unless it says otherwise.

### Bugs, worst first

1. **The dash of a range becomes a minus sign after a symbol.**
   - Input: `Expect 35°-40° today.`, with the rows `{n}°,,,,,sub,{n} degrees,,` and `-{n}°,,,,,sub,minus {n} degrees,,`.
   - Right answer: "40 degrees", or a finding, since nobody wrote a negative number. "5°C-10°C" and "2m-3m" get no minus.
   - What it did: saved "35 degrees" and "minus 40 degrees", and exited with 0. An en dash does the same, and so does "10%-20%" with a row for `-{n}`.

2. **An abbreviation's full stop hides a `nearby` word, so a phone number is read as a quantity.**
   - Input: `Call St. Helens police on 131 444.`, with the row `### ###,,,,,say-as,cardinal,,`.
   - Right answer: `telephone`, as with "St Helens". "Call" is within six words in the same sentence, as README.md asks, and the program itself reads this "St." as Saint.
   - What it did: tagged 131 444 as `cardinal`, and exited with 0. Without the added row, it lists the number as ambiguous. The stops in "5 p.m." and "ses.vic.gov.au" hide "Call" too.

3. **A row matches separate words that only spell it once their spaces are dropped.**
   - Input: `Power is off in 1 in 5 homes.`, with the row `{n}in,,,,,sub,{n} inches,,`. Or `The fire is heading S. A crew is there.`, with `S.A,,,,,sub,South Australia,,`.
   - Right answer: no tag, and "S" is listed. Neither "1in" nor "S.A" was written, and neither README.md nor NOTES.md lets a term gain a space.
   - What it did: saved "1 inches 5 homes" and "heading South Australia crew is there", and exited with 0. Likewise, a row for `A&E` gives `Evacuate zones A & E now.` the reading "accident and emergency". The owner may want spaces around an `&` to be ignored, but nothing says that they are.

4. **A web address in angle brackets is taken for a tag.**
   - Input: `Visit <https://emergency.vic.gov.au/> for updates.`, as pasted from an e-mail.
   - Right answer: the `<` is listed as invalid, as README.md says of a bare one, or the script is refused, as it is without the last `/`.
   - What it did: printed nothing, and exited with 0. An XML parser refuses the message.

5. **A word processor's ellipsis doesn't end a sentence.**
   - Input: `Do not call… 112 homes are lost.`
   - Right answer: 112 is listed, as it is after three typed stops, since "call" is in another sentence.
   - What it did: tagged 112 as `telephone`, and exited with 0.

6. **A second `District:` isn't refused if a tag ends the sentence before it.**
   - Input: a Kimberley script whose message is the lines `<emphasis>Leave now.</emphasis> District: North East Tasmania` and `Leave Derby.`
   - Right answer: it's refused, as it is without the tags. NOTES.md says that one which starts a sentence counts.
   - What it did: gave Tasmania's Derby the Kimberley reading. It exited with 1, but only listed "District" and "East Tasmania" as unknown names.

### Gaps for the owner to decide

These follow the written rules, or may be deliberate, but could hurt a listener. None of them is listed for staff.

- A message that's typed on the first line, as in `District: Gippsland. Leave Moe & Branxholm now. Call 000.`, is taken for the district's name, so nothing is tagged or escaped.
- `<lang xml:lang="en-AU">` or `<lookup>` around a whole message counts as a hint for every word, so no name in it is tagged or listed.
- A `&` between a tag's brackets is left alone, so `<sub alias="P & O">` isn't well-formed XML. Nor is a message with a word processor's line break (U+000B), which NOTES.md accepts.
- A name that starts the next sentence is a term's `next` word, so `Leave by the main St. SES crews are there.` gets Saint.
- A local row for `St Arnaud` is passed over if the script has "St. Arnaud", and a general row for `Arnaud` settles it.
- A row whose district is misspelled, or is written `"Gippsland, Hume"`, gives way to the general row. The owner has accepted the first.
- `It cost $5 to 10m.` gets "metres", and `Call if 10, 000 homes flood.` gets "triple zero".
- Only the words in src/english.stet count as everyday, so a row for `US` spells it out in `CALL US NOW`.
- A mistyped `format` heading, even one that only ends in a no-break space, is taken for an extra column, so 7/1/2027 loses its `dmy`.
- The sample list reads `Leave by 3:30 this afternoon.` as a 24-hour time, which is in the morning.

README.md's other limits that I tried (a changed word inside a tag, a name in lower case, `nearby`, 31/2/2027 and 1:50) behave as it says.
