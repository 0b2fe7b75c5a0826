# saymark

saymark prepares hand-written emergency warnings for automated phone calls, where a mispronounced town can confuse listeners. It adds speech tags, in the markup language SSML, that say how to read place names, abbreviations and numbers aloud.

Every reading comes from a list that has been approved locally. The script's district separates towns that are spelled alike, and the nearby words tell Street from Saint, or a phone number from a distance. Whatever the list doesn't settle is listed for staff.

## Running it

Build it, and mark a copy of the sample script:

    stet release -o out/saymark
    cp example/flood.txt flood.txt
    out/saymark mark --list example/list.csv flood.txt

That adds the tags to flood.txt, and prints a finding for each term that it couldn't settle:

    flood.txt:6: ambiguous: "St" isn't settled by the words around it
    flood.txt:6: unknown: "Branxholm" isn't in the approved list

Settle each one by rewording it, tagging it by hand or adding a row to the list. Then run `mark` again, which replaces its earlier tags.

To check how the script will be read, add `--readings`, which also prints each tag and the line of the first row that won. With `--dry-run`, the script isn't changed.

    out/saymark mark --list example/list.csv --readings --dry-run flood.txt

That prints:

    flood.txt:3: reading: "Ringarooma" phoneme "ˌɹɪŋəˈɹuːmə" (example/list.csv:5)
    flood.txt:3: reading: "Derby" phoneme "ˈdɑːbi" (example/list.csv:3)
    flood.txt:4: reading: "St" sub "Street" (example/list.csv:10)
    flood.txt:4: reading: "112" say-as "cardinal" (example/list.csv:23)
    flood.txt:4: reading: "m" sub "metres" (example/list.csv:20)
    flood.txt:5: reading: "St" sub "Saint" (example/list.csv:11)
    flood.txt:6: ambiguous: "St" isn't settled by the words around it
    flood.txt:6: unknown: "Branxholm" isn't in the approved list
    flood.txt:7: reading: "SES" say-as "characters" (example/list.csv:17)
    flood.txt:7: reading: "132 500" say-as "telephone" (example/list.csv:22)
    flood.txt:7: reading: "000" sub "triple zero" (example/list.csv:21)
    flood.txt:7: reading: "112" say-as "telephone" (example/list.csv:22)
    flood.txt:8: reading: "80-100" sub "80 to 100" (example/list.csv:25)
    flood.txt:8: reading: "km/h" sub "kilometres per hour" (example/list.csv:19)
    flood.txt:8: reading: "14:30" say-as "time" format "hms24" (example/list.csv:26)
    flood.txt:8: reading: "7/1/2027" say-as "date" format "dmy" (example/list.csv:27)

To remove the inserted tags and get the original back, run:

    out/saymark strip flood.txt

Both commands take any number of scripts. The exit code is 0 if all is settled, 1 if anything was listed, and 2 for an error. A script that has an error is left as it was, and the others are still done.

## Scripts

A script is UTF-8 text. Its first line names the district, as in `District: Gippsland`, and the rest is the message. An inserted tag looks like this:

    Main <!--auto:bce61c91--><sub alias="Street">St</sub>

The comment holds a checksum of the opening tag, including any format. If you write a tag yourself, correct an inserted one or delete its comment, the tag is yours, and neither command will change it.

A `phoneme`, `sub`, `say-as`, `w`, `token`, `lang` or `lookup` tag of yours is called a hint, and no tag is inserted inside it. Words inside other tags, such as `emphasis`, are marked as usual.

Unknown names are found by their capitals. An everyday word (src/english.stet) isn't listed if it starts a sentence or a line, or is all in capitals. An unknown number is listed if it has three digits or more, unless it's an ordinal such as 100th.

Comments, and whatever is in a `desc` or a `metadata`, aren't spoken and never decide a reading. Most tags don't end a word, so the "m" of `5 <emphasis>m</emphasis>inutes` is listed as split, and isn't read as metres. NOTES.md has the details.

### Ampersands

`mark` saves a bare `&` as `&amp;`, and judges it as if that had been typed, so rows for `Watch & Act`, `A&E` or `&` apply. The escape gets no line and doesn't affect the exit code, and findings and readings show the words as they were typed. A comment records it, so that `strip` gives back the `&` and leaves a typed `&amp;` alone. Inside an inserted tag, a `+` in the tag's own comment does that:

    food <!--auto:amp-->&amp; water to <!--auto:299c670e+--><sub alias="A and E">A&amp;E</sub>

These stay as typed, and are listed as invalid:
- A bare `<`.
- A bare `&` inside a person's hint.
- A bare `&` that looks like a mistaken escape, as in `&nbsp;` or `&#0;`, because two or more ASCII letters, digits or `#`s follow it, and then a `;`.

An `&` in the `District:` line, in a comment or between a tag's angle brackets is left alone.

## The approved list

It's a CSV file with these columns, of which only `format` may be left out, and any others that you like. The rows in [example/list.csv](example/list.csv) are only samples, which nobody has approved.

| Column | What it holds |
|-|-|
| `written` | The term. It matches with the same capitals, or all in capitals. Where it has no space, it doesn't match words that have one, so `{n}in` isn't found in "1 in 5", though `{n} km` matches "5km". `#` stands for one digit, and a slot such as `{low}` for a whole run of them. |
| `district` | Where the row applies. If it's empty, the row applies everywhere. |
| `previous`, `next` | What has to come just before or just after the term, if that matters. |
| `nearby` | What has to be within six words of it in the same sentence, if that matters. |
| `tag` | `phoneme`, `sub` or `say-as`, or `plain` to approve the term as it's written. |
| `value` | The IPA, the words to say, or how to read it, such as `telephone`. It's empty for `plain`. |
| `format` | A `say-as` tag's format, such as `dmy`, in ASCII letters and digits. It's empty for any other row. |

The first five can hold alternatives, as in `call|dial|ring`. In `previous`, `next` and `nearby`, each is one word, or `@name` (a capitalised name), `@word` (any other word) or `@number`. `previous` and `next` can also ask for `@edge` (punctuation, or either end of a paragraph). A number with a `$` directly before it, as in "$5" or "A$5", meets no `@` cue, so give money its own row, such as `$#m`.

If several rows apply, one that names both a district and a context wins over one that names either, which wins over one that names neither. Slots don't affect that. If the winners' tags, filled values or formats differ, the term is ambiguous. The order of the rows doesn't affect the tag.

A term that the rows would settle is listed as ambiguous, and gets no tag, if it's one of these three doubtful matches:
- It has a capital, and no row that names the script's district applies, but one would if its capitals were different. So a local row for OMEO keeps any general row from settling "Omeo", even a `plain` one. If no row names the script's district, any district's row does that.
- It's an everyday word that's typed all in capitals, and every winning row gives it a tag, is itself all in capitals and asks for no context. So a row for ACT doesn't spell out "ACT NOW", but one for ACT after "the" tags it there, and a row for wind tags WIND.
- It would get a tag, starts with exactly three digits of which the first is 0, and follows a word that ends in a digit, with only spaces, tags or one line break between them in the same paragraph, as in "over10 000". Any other number there stands alone, so the 500 of "over10 500" can get a tag, as the 100 of "M1 100 km" does.

### Ranges, times and dates

| `written` | `tag` | `value` | `format` | What it gives |
|-|-|-|-|-|
| `{low}-{high}` | `sub` | `{low} to {high}` | | `<sub alias="80 to 100">80-100</sub>` |
| `{hour:0-23}:{minute:0-59}` | `say-as` | `time` | `hms24` | `<say-as interpret-as="time" format="hms24">14:30</say-as>` |
| `{day:1-31}/{month:1-12}/####` | `say-as` | `date` | `dmy` | `<say-as interpret-as="date" format="dmy">7/1/2027</say-as>` |

A slot may stand wherever a `#` could, as in `M{n}` or `${n}m`, but not directly beside a digit, a `#` or another slot, or in a `phoneme` row. Rows only match whole words and numbers, so `{n}` matches no part of "3.5", "$5" or "10 000".

Its name is letters from a to z, and can't be used twice in one alternative. Its bounds, if it has any, are inclusive, and have one to nine digits each. 01 fits `{month:1-12}`, and 13 doesn't match that row at all.

In a `sub`'s value, each `{name}` becomes the digits that its slot matched, with any leading zeros. The value has to name just the slots that each alternative has, in any order and as often as you like. Any other brace in `written` or in a value makes the row bad.

## Limits

`mark` can give a wrong reading, or pass over a word, without a warning. So look through `--readings` before a script goes out.

**Context and numbers**
- Every full stop ends a sentence for `nearby`, even the one in "St. Helens", while `…` and the line breaks of a list don't.
- `nearby` is followed as it was approved, so the sample list finds a phone number in "Call if 112 homes are lost".
- Other context can mislead too. The sample list finds Saint in "main St. SES crews", Doctor in "Jones' Dr Moe", and metres in "1.5M" and "£5m". A row for US would spell it out in "CALL US NOW".
- Numbers can be divided wrongly. "10, 000" is taken to end in a separate 000, "now...5" in .5, and "1⁄2", with a typeset slash, in a separate 2.
- The sample list reads an afternoon's "3:30" as a 24-hour time. Each slot's bounds are checked separately, so it also takes 31/2/2027 for a date, and a ratio such as 1:50 for a time.

**Words that are passed over**
- An unlisted name that's in lower case, or looks like an everyday word, may go unnoticed.
- Nothing is marked on the `District:` line, inside a `lang` around the whole message, or in a comment that runs on because its `-->` is missing.
- A second `District:` isn't refused if it comes after a tag and a space, so what follows gets the first district's readings.

**Tags**
- This isn't a full check of SSML, and no speech engine has been tried. A broken hint, such as a `sub` with no `alias`, passes, and so does `<https://example.org/>`.
- Changing only the words inside an inserted tag isn't a correction, and nor is pasting a tag with its comment. The next run removes that tag, unless you delete its comment.
- An inserted tag becomes yours, and is no longer updated or stripped, if its opening tag is rewrapped or is parted from its comment.
- If you reword an escaped `&amp;`, delete its comment too. Otherwise that stays, as any other comment does.

**The list**
- The list is trusted. A wrong value is inserted as it is, a row's misspelled district goes unnoticed, and a misspelled `format` heading is taken for a column of your own.
- A row for `St Arnaud` misses "St. Arnaud", so a general row for `Arnaud` can settle that name.

A run of many thousands of symbols can also be slow.

## What's proved, and what's only tested

The proofs cover the decisions in the middle of the job, for every input on which the code finishes. These steps before and after are only tested, so a mistake in one of them could break any rule below:
- **Reading the list** and its slots is only tested, and so is reading the `District:` line.
- **Reading the message** is only tested. That step finds the tags, comments and escapes, and the words, numbers, sentences and paragraphs. It also decides which words a tag cuts, which dashes are signs, and which words are names, everyday words or money.
- **Matching the two** is only tested. That step finds each term, its rows and the words around it, and compares spellings, spaces, capitals and districts.
- **Delivering the result** is partly proved, as the last group below says. It's only tested that the marked or stripped message is what's saved, that its whole report of findings and readings reaches the code that prints it, and that each line has the right wording and reason.

In the rules below, each sentence is proved unless it says otherwise.

**Choosing a reading**
- A tag's reading comes from a row that fits its term, the script's district and the words around it, and the most specific rows that fit all agree on it. If no row names the district, a term that has a row for any district gets no tag.
- Each slot in a value is filled with the digits that it matched inside that tag, and they're within its bounds. A `sub`'s value uses every slot of its term, and no other.
- None of the three doubtful matches gets a tag. In the first, where a local row has other capitals, a `plain` row doesn't approve the term either.
- A term and the words around it are taken only from the text outside tags, comments and any `desc` or `metadata`. It's only tested that a tag or a line break inside those two has no effect.
- A term that was found to start or end inside a word gets no tag, and isn't approved by a `plain` row.

**Missing nothing**
- Outside tags and comments, every ASCII letter, digit and symbol of the message is in a word that's judged, unless it's part of an escape such as `&#160;`. Each word that isn't a number is judged by its own text. The same is only tested for other characters and for numbers, as is the rule that it doesn't matter how an accent, an apostrophe or a hyphen is typed.
- Outside hints, every spoken name is tagged, approved as it's written, or listed. So is every number of three digits or more, except an ordinal. What's listed gets no tag. It's only tested that nothing is listed without cause.
- If the rows settle a tag for a term, it gets that tag. The exceptions are a doubtful match, and a term that is hinted, shares words with a longer or overlapping term, is split by a tag or a line break, starts or ends inside a word, or holds a `&` or `<` that stays bare.

**Changing the message**
- Stripping a marked message gives back the original, byte for byte, without any tags or escapes from an earlier run. It's only tested that a tag which you have corrected isn't taken for an inserted one.
- No tag is inserted in a comment, between a tag's angle brackets, or at any depth inside a hint, a `desc` or a `metadata`.
- Inserted tags don't overlap each other, or hold any part of a tag of yours. Each goes around its own words, with its own value and format. It's only tested that each is written as SSML requires, and that your own tags are refused if they overlap.
- A bare `&` in the message's words becomes `&amp;`, unless it's in a hint, a `desc` or a `metadata`, or looks like a mistaken escape. One that an earlier run escaped stays escaped, and no other `&` is changed. Finding an earlier run's escapes is only tested.
- An escaped `&` never keeps a settled term from its tag. It's only tested that it gets the same tags and findings as a typed `&amp;`, and that no inserted tag cuts a typed one.
- Each `&` or `<` that stays bare in the message's words is listed, even in a hint. This leaves out whatever is taken for a tag, as `<https://example.org/>` is.

**Saving and reporting**
- A file is only ever written by asking Stet's library to replace it whole, and a dry run writes no file. It's only tested that a script survives a crash, a power cut or two runs at once.
- If readings are asked for, the report has one for each inserted tag, with that tag's value and format, and no others. Asking for them changes neither the tags nor the findings. It's only tested that `--readings` asks for them, and that they come among the findings in the script's order.
- Unless an error is reported, each line of a script's report is printed, once and in order, and that script's code is 0 if the report has no finding, and 1 otherwise. One script's success never hides another's findings or error. It's only tested that `mark` tries every script, and exits with the code that it worked out.

The tests also compare marking with a slow model of the rules (src/model.tests) on generated lists and messages. They compare generated messages that are typed with `&` and with `&amp;`, or with and without unspoken words and lines of tags. They try damaged input, and a list of 400,000 names.

## Working on it

Start reading at src/marking.stet, which takes one script through each step. src/planner.stet decides what's tagged and what's listed, and NOTES.md has the rules that this page leaves out. A change has to pass these:

    stet prove --thorough
    stet test --thorough --scripts

`stet prove --list-claims` prints exactly what's proved.
