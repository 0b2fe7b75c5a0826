# saymark

Adds SSML pronunciation tags to hand-written emergency phone scripts. It takes each reading from an approved list, by the script's district and the nearby words, and lists what it can't settle for staff.

## Running it

Build it with `stet release -o out/saymark`, and try it on the sample:

    cp example/flood.txt flood.txt
    out/saymark mark --list example/list.csv flood.txt

That adds the tags to flood.txt, and prints:

    flood.txt:6: ambiguous: "St" isn't settled by the words around it
    flood.txt:6: unknown: "Branxholm" isn't in the approved list

Settle each one by rewording it, tagging it by hand or adding a row to the list, and run `mark` again, which replaces its earlier tags. With `--dry-run`, it only prints. To get the original back:

    out/saymark strip flood.txt

With `--readings`, `mark` also prints each tag that it inserts and the first row that won, among the findings and in the order of the script:

    flood.txt:8: reading: "80-100" sub "80 to 100" (example/list.csv:25)
    flood.txt:8: reading: "km/h" sub "kilometres per hour" (example/list.csv:19)
    flood.txt:8: reading: "14:30" say-as "time" format "hms24" (example/list.csv:26)
    flood.txt:8: reading: "7/1/2027" say-as "date" format "dmy" (example/list.csv:27)

Both commands take any number of scripts. The exit code is 0 if all is settled, 1 if anything was listed, and 2 for an error. A script that has an error is left as it was, and the others are still done.

## Scripts

A script is UTF-8 text. Its first line names the district, as in `District: Gippsland`, and the rest is the message. An inserted tag looks like this:

    Main <!--auto:bce61c91--><sub alias="Street">St</sub>

The comment holds a checksum of the opening tag, including any format. If you write a tag yourself, correct an inserted one or delete its comment, the tag is yours, and neither command will change it.

Unknown names are found by their capitals. An everyday word (src/english.stet) isn't listed if it starts a sentence or a line, or is all in capitals.

Comments, and whatever is in a `desc` or a `metadata`, aren't spoken and never decide a reading. Most tags don't end a word, so the "m" of `5 <emphasis>m</emphasis>inutes` is listed as split, and isn't read as metres. NOTES.md has the details.

### Ampersands

`mark` saves a bare `&` as `&amp;`, and judges it as if that had been typed, so rows for `Watch & Act`, `A&E` or `&` apply. The escape gets no line and doesn't affect the exit code, and findings and readings show the words as they were typed. A comment records it, so that `strip` gives back the `&` and leaves a typed `&amp;` alone. Inside an inserted tag, a `+` in the tag's own comment does that:

    food <!--auto:amp-->&amp; water to <!--auto:299c670e+--><sub alias="A and E">A&amp;E</sub>

These stay as typed, and are listed as invalid:
- A bare `<`.
- A bare `&` inside a person's hint.
- A bare `&` that looks like a mistaken escape, as in `&nbsp;` or `&#0;`, because two or more ASCII letters, digits or `#`s follow it, and then a `;`.

An `&` in the `District:` line, in a comment or between a tag's angle brackets is left alone.

## The approved list

It's a CSV file with these columns, of which only `format` may be left out, and any others that you like. The rows in [example/list.csv](example/list.csv) are only samples, which nobody has approved.

| Column | What it holds |
|-|-|
| `written` | The term. It matches with the same capitals, or all in capitals. Where it has no space, it doesn't match words that have one, so `{n}in` isn't found in "1 in 5", though `{n} km` matches "5km". `#` stands for one digit, and a slot such as `{low}` for a whole run of them. |
| `district` | Where the row applies. If it's empty, the row applies everywhere. |
| `previous`, `next` | What has to come just before or just after the term, if that matters. |
| `nearby` | What has to be within six words of it in the same sentence, if that matters. |
| `tag` | `phoneme`, `sub` or `say-as`, or `plain` to approve the term as it's written. |
| `value` | The IPA, the words to say, or how to read it, such as `telephone`. It's empty for `plain`. |
| `format` | A `say-as` tag's format, such as `dmy`, in ASCII letters and digits. It's empty for any other row. |

The first five can hold alternatives, as in `call|dial|ring`. In `previous`, `next` and `nearby`, each is one word, or `@name` (a capitalised name), `@word` (any other word) or `@number`. `previous` and `next` can also ask for `@edge` (punctuation, or either end of a paragraph). A number with a `$` directly before it, as in "$5" or "A$5", meets no `@` cue, so give money its own row, such as `$#m`.

If several rows apply, one that names both a district and a context wins over one that names either, which wins over one that names neither. Slots don't affect that. If the winners' tags, filled values or formats differ, the term is ambiguous. The order of the rows doesn't affect the tag.

A term that the rows would settle is listed as ambiguous, and gets no tag, in these cases:
- It has a capital, and no row that names the script's district applies, but one would if its capitals were different. So a local row for OMEO keeps any general row from settling "Omeo", even a `plain` one. If no row names the script's district, any district's row does that.
- It's an everyday word that's typed all in capitals, and every winning row gives it a tag, is itself all in capitals and asks for no context. So a row for ACT doesn't spell out "ACT NOW", but one for ACT after "the" tags it there, and a row for wind tags WIND.
- It would get a tag, starts with exactly three digits of which the first is 0, and follows a word that ends in a digit, with only spaces, tags or one line break between them in the same paragraph, as in "over10 000". Any other number there stands alone, so the 500 of "over10 500" can get a tag, as the 100 of "M1 100 km" does.

### Ranges, times and dates

| `written` | `tag` | `value` | `format` | What it gives |
|-|-|-|-|-|
| `{low}-{high}` | `sub` | `{low} to {high}` | | `<sub alias="80 to 100">80-100</sub>` |
| `{hour:0-23}:{minute:0-59}` | `say-as` | `time` | `hms24` | `<say-as interpret-as="time" format="hms24">14:30</say-as>` |
| `{day:1-31}/{month:1-12}/####` | `say-as` | `date` | `dmy` | `<say-as interpret-as="date" format="dmy">7/1/2027</say-as>` |

A slot may stand wherever a `#` could, as in `M{n}` or `${n}m`, but not directly beside a digit, a `#` or another slot, or in a `phoneme` row. Rows only match whole words and numbers, so `{n}` matches no part of "3.5", "$5" or "10 000".

Its name is letters from a to z, and can't be used twice in one alternative. Its bounds, if it has any, are inclusive, and have one to nine digits each. 01 fits `{month:1-12}`, and 13 doesn't match that row at all.

In a `sub`'s value, each `{name}` becomes the digits that its slot matched, with any leading zeros. The value has to name just the slots that each alternative has, in any order and as often as you like. Any other brace in `written` or in a value makes the row bad.

## Limits

- Changing only the words inside an inserted tag isn't a correction, so the next run removes that tag. To keep it, delete its comment.
- If you reword an escaped `&amp;`, delete its comment too. Otherwise that stays, as any other comment does.
- An unlisted name that's in lower case, or looks like an everyday word, may go unnoticed.
- There's no fixed list of districts, so a row's misspelled district goes unnoticed.
- `nearby` is followed as it was approved, so the sample list finds a phone number in "Call if 112 homes are lost".
- Each slot's bounds are checked separately, so the sample list takes 31/2/2027 for a date, and a ratio such as 1:50 for a time.
- This isn't a full check of SSML, and no speech engine has been tried.
- A run of many thousands of symbols can be slow.

## How far it's checked

The proofs cover the decisions in the middle of the job, for every input on which the code finishes. The steps before and after are only tested, so a mistake in one of them could break any rule below:
- **Reading the list,** including its slots, and the `District:` line.
- **Reading the message:** what's a tag, a comment or an escape, where each word, number, sentence and paragraph starts and ends, which words a tag cuts, which dashes are signs, and which words are names, everyday words or money.
- **Matching the two:** finding each term, its rows and the words around it, and comparing spellings, spaces, capitals and districts.
- **Passing on the result:** that the marked or stripped message is what's saved, that all its findings and readings are handed on to be printed and to set the exit code, and what each printed line says, including its reason.

| Rule | What's proved | What else is only tested |
|-|-|-|
| The message comes back | Stripping a marked message gives back the original, byte for byte, without any tags or escapes from an earlier run. | That a tag which a person has corrected isn't taken for an inserted one. |
| Readings are approved, and never guessed | A tag's reading comes from a row that fits its term, the script's district and the words around it. The most specific rows that fit all agree on it. If no row names the district, a term that has a row for any district gets no tag. | |
| Slots keep their digits | Each slot in a value is filled with the digits that it matched inside that tag, and they're within its bounds. A `sub`'s value uses every slot of its term, and no other. | |
| A doubtful match gets no tag | No tag is given in the three doubtful cases under "The approved list": a local row with other capitals, an everyday word in capitals, and a group such as 000 after a digit. In the first, a `plain` row doesn't approve the term either. | |
| Unspoken words decide nothing | Each tag's term, and the words around it, are taken just from the text outside tags, comments and any `desc` or `metadata`. | That a tag or a line break inside a `desc` or a `metadata` has no effect either. |
| Part of a word gets no reading | A term that was found to start or end inside a word gets no tag, and isn't approved by a `plain` row. | Finding the words that a tag or a comment cuts. |
| What isn't settled is listed | Outside people's hints, every name is tagged, approved as it's written, or listed. So is every number of three digits or more, except an ordinal such as 100th. What's listed gets no tag. | That nothing is listed without cause. |
| What's settled is tagged | If the rows settle a tag for a term, it gets that tag. The exceptions are the three doubtful cases, and a term that is hinted, shares words with a longer or overlapping term, is split by a tag or a line break, starts or ends inside a word, or holds a `&` or `<` that stays bare. | |
| Bare ampersands are escaped | A bare `&` in the message's words becomes `&amp;`, unless it's in a hint or looks like a mistaken escape. One that an earlier run escaped stays escaped, and no other `&` is changed. An escaped `&` never keeps a settled term from its tag. | That an escaped `&` gets the same tags and reasons as a typed `&amp;`, and so isn't listed as invalid. Finding an earlier run's escapes, and that no inserted tag cuts a typed one. |
| A `&` or `<` that stays bare is listed | Each one in the message's words is listed, even in a hint. This leaves out whatever is taken for a tag, as `<https://example.org/>` is. | |
| No words are overlooked | Outside tags and comments, every ASCII letter, digit and symbol of the message is in a word that's judged, unless it's part of an escape such as `&#160;`. Each word that isn't a number is judged by its own text. | The same for other characters, and for numbers. That it doesn't matter how an accent, an apostrophe or a hyphen is typed. |
| A person's hint wins | No tag is inserted in a comment, between a tag's angle brackets, or at any depth inside a `phoneme`, `sub`, `say-as`, `w`, `token`, `lang`, `lookup`, `desc` or `metadata`. | |
| Tags never overlap | Inserted tags don't overlap each other, or hold any part of a person's tag. Each goes around its own words, with its own value and format. | That each is written as SSML requires, and that people's tags are refused if they overlap. |
| A script is never half written | A file is only ever written by asking Stet's library to replace it whole. A dry run writes no file. | That a script survives a crash, a power cut or two runs at once. |
| Every finding is printed | Unless an error is reported, each finding or reading that's handed on is printed, once and in order. | |
| The readings are the tags inserted | If readings are asked for, there's one for each inserted tag, with that tag's value and format, and no others. Asking for them changes neither the tags nor the findings. | That `--readings` asks for them, and that they come among the findings in the script's order. |
| Exit code 0 means that all is settled | Unless an error is reported, a script's own code is 0 if no finding was handed on, and 1 otherwise. One script's success never hides another's findings or error. | That `mark` tries every script, and exits with the code that it worked out. |

Tests also compare marking with a slow model of these rules (src/model.tests) on generated lists and messages, compare generated messages typed with `&` and with `&amp;`, or with and without unspoken words and lines of tags, try damaged input, and mark a script with a list of 400,000 names.

`stet prove --list-claims` prints the claims.
