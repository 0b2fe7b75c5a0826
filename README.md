# saymark

Adds SSML pronunciation tags to hand-written emergency phone scripts. It takes each reading from an approved list, by the script's district and the nearby words, and lists what it can't settle for staff.

## Running it

Build it with `stet release -o out/saymark`, and try it on the sample:

    cp example/flood.txt flood.txt
    out/saymark mark --list example/list.csv flood.txt

That adds the tags to flood.txt, and prints:

    flood.txt:6: ambiguous: "St" isn't settled by the words around it
    flood.txt:6: unknown: "Branxholm" isn't in the approved list

Settle each one by rewording it, tagging it by hand or adding a row to the list, and run `mark` again, which replaces its earlier tags. With `--dry-run`, it only prints. To get the original back:

    out/saymark strip flood.txt

With `--readings`, `mark` also prints each tag that it inserts and the first row that won, among the findings and in the order of the script:

    flood.txt:8: reading: "80-100" sub "80 to 100" (example/list.csv:25)
    flood.txt:8: reading: "km/h" sub "kilometres per hour" (example/list.csv:19)
    flood.txt:8: reading: "14:30" say-as "time" format "hms24" (example/list.csv:26)
    flood.txt:8: reading: "7/1/2027" say-as "date" format "dmy" (example/list.csv:27)

Both commands take any number of scripts. The exit code is 0 if all is settled, 1 if anything was listed, and 2 for an error. A script that has an error is left as it was, and the others are still done.

## Scripts

A script is UTF-8 text. Its first line names the district, as in `District: Gippsland`, and the rest is the message. An inserted tag looks like this:

    Main <!--auto:bce61c91--><sub alias="Street">St</sub>

The comment holds a checksum of the opening tag, including any format. If you write a tag yourself, correct an inserted one or delete its comment, the tag is yours, and neither command will change it.

Unknown names are found by their capitals. An everyday word (src/english.stet) isn't listed if it starts a sentence or a line, or is all in capitals.

### Ampersands

`mark` saves a bare `&` as `&amp;`, and judges it as if that had been typed, so rows for `Watch & Act`, `A&E` or `&` apply. The escape gets no line and doesn't affect the exit code, and findings and readings show the words as they were typed. A comment records it, so that `strip` gives back the `&` and leaves a typed `&amp;` alone. Inside an inserted tag, a `+` in the tag's own comment does that:

    food <!--auto:amp-->&amp; water to <!--auto:299c670e+--><sub alias="A and E">A&amp;E</sub>

These stay as typed, and are listed as invalid:
- A bare `<`.
- A bare `&` inside a person's hint.
- A bare `&` that looks like a mistaken escape, as in `&nbsp;` or `&#0;`, because two or more ASCII letters, digits or `#`s follow it, and then a `;`.

An `&` in the `District:` line, in a comment or between a tag's angle brackets is left alone.

## The approved list

It's a CSV file with these columns, of which only `format` may be left out, and any others that you like. The rows in [example/list.csv](example/list.csv) are only samples, which nobody has approved.

| Column | What it holds |
|-|-|
| `written` | The term. It matches with the same capitals, or all in capitals. `#` stands for one digit, and a slot such as `{low}` for a whole run of them. |
| `district` | Where the row applies. If it's empty, the row applies everywhere. |
| `previous`, `next` | What has to come just before or just after the term, if that matters. |
| `nearby` | What has to be within six words of it in the same sentence, if that matters. |
| `tag` | `phoneme`, `sub` or `say-as`, or `plain` to approve the term as it's written. |
| `value` | The IPA, the words to say, or how to read it, such as `telephone`. It's empty for `plain`. |
| `format` | A `say-as` tag's format, such as `dmy`, in ASCII letters and digits. It's empty for any other row. |

The first five can hold alternatives, as in `call|dial|ring`. In `previous`, `next` and `nearby`, each is one word, or `@name` (a capitalised name), `@word` (any other word) or `@number`. `previous` and `next` can also ask for `@edge` (punctuation, or either end of a paragraph). A number with a `$` directly before it, as in "$5" or "A$5", meets no `@` cue, so give money its own row, such as `$#m`.

If several rows apply, one that names both a district and a context wins over one that names either, which wins over one that names neither. Slots don't affect that. If the winners' tags, filled values or formats differ, the term is ambiguous. The order of the rows doesn't affect the tag.

A term that the rows would settle is listed as ambiguous, and gets no tag, in these cases:
- It has a capital, and no row that names the script's district applies, but one would if its capitals were different. So a local row for OMEO keeps any general row from settling "Omeo", even a `plain` one. If no row names the script's district, any district's row does that.
- It's an everyday word that's typed all in capitals, and every winning row gives it a tag, is itself all in capitals and asks for no context. So a row for ACT doesn't spell out "ACT NOW", but one for ACT after "the" tags it there, and a row for wind tags WIND.
- It would get a tag, starts with exactly three digits of which the first is 0, and follows a word that ends in a digit, with only spaces, tags or one line break between them in the same paragraph, as in "over10 000". Any other number there stands alone, so the 500 of "over10 500" can get a tag, as the 100 of "M1 100 km" does.

### Ranges, times and dates

| `written` | `tag` | `value` | `format` | What it gives |
|-|-|-|-|-|
| `{low}-{high}` | `sub` | `{low} to {high}` | | `<sub alias="80 to 100">80-100</sub>` |
| `{hour:0-23}:{minute:0-59}` | `say-as` | `time` | `hms24` | `<say-as interpret-as="time" format="hms24">14:30</say-as>` |
| `{day:1-31}/{month:1-12}/####` | `say-as` | `date` | `dmy` | `<say-as interpret-as="date" format="dmy">7/1/2027</say-as>` |

A slot may stand wherever a `#` could, as in `M{n}` or `${n}m`, but not directly beside a digit, a `#` or another slot, or in a `phoneme` row. Rows only match whole words and numbers, so `{n}` matches no part of "3.5", "$5" or "10 000".

Its name is letters from a to z, and can't be used twice in one alternative. Its bounds, if it has any, are inclusive, and have one to nine digits each. 01 fits `{month:1-12}`, and 13 doesn't match that row at all.

In a `sub`'s value, each `{name}` becomes the digits that its slot matched, with any leading zeros. The value has to name just the slots that each alternative has, in any order and as often as you like. Any other brace in `written` or in a value makes the row bad.

## Limits

- Changing only the words inside an inserted tag isn't a correction, so the next run removes that tag. To keep it, delete its comment.
- If you reword an escaped `&amp;`, delete its comment too. Otherwise that stays, as any other comment does.
- An unlisted name that's in lower case, or looks like an everyday word, may go unnoticed.
- There's no fixed list of districts, so a row's misspelled district goes unnoticed.
- `nearby` is followed as it was approved, so the sample list finds a phone number in "Call if 112 homes are lost".
- Each slot's bounds are checked separately, so the sample list takes 31/2/2027 for a date, and a ratio such as 1:50 for a time.
- This isn't a full check of SSML, and no speech engine has been tried.
- A run of many thousands of symbols can be slow.

## How far it's checked

Proved, for every input on which the code finishes, along with the helpers that its claims call:

| Rule | What's proved | Where the proof stops, and tests take over |
|-|-|-|
| The message comes back | Removing the inserted tags, formats and escapes from a marked message gives back the original, byte for byte, less any from an earlier run. | That a tag which a person has corrected isn't taken for an inserted one. |
| Readings are approved, and never guessed | A tag's reading comes from a row for the term inside it, the script's district and the words around it. The most specific of the rows that apply all agree on it. If no row names the district, a term that has a local row gets no tag. | Reading the list and the `District:` line, comparing spellings and district names, and finding each term, its rows and the words around it, including which numbers are money. That a cue matches whatever its capitals. |
| Slots keep their digits | A filled value is the row's value with each slot replaced by a run of digits from the words inside that tag. The same digits make the row spell those words, and are within the slot's bounds. A `sub`'s value has every slot of its spelling, and no other. | Reading the slots from the list, the text of a number, and dividing a term into runs of digits. That every row whose slots fit is found. |
| A doubtful match gets no tag | No tag is given in the three cases above: a local row with other capitals, an everyday word in capitals, and a group such as 000 after a digit. In the first, a `plain` row doesn't approve the term either. | Finding the rows with other capitals, which words are everyday or end in a digit, and where a paragraph ends. Which reason is given. |
| What isn't settled is listed | Outside people's hints, every name and every number of three digits or more is tagged, approved as it's written, or listed. What's listed gets no tag. A bare `<` is listed, even in a hint, and so is a bare `&` that isn't escaped. | Where a word ends, which words are names or numbers, and which escapes SSML allows. Each entry's line, words and reason. That nothing is listed without cause. |
| What's settled is tagged | A term for which the rows settle a tag gets it, unless it shares words with a longer or overlapping term, is hinted, holds a `&` or `<` that stays bare, is split by a tag or a line break, or is one of the three cases above. | Finding the terms, as above, and noticing a line break, or that a tag has cut a number. |
| Bare ampersands are escaped | The ampersands that are escaped are just the bare ones in the message's words that aren't hinted and don't look like an escape, or that an earlier run escaped. Each is written as `&amp;`. If marking returns no finding, that's every bare `&` of those words. One that's escaped never makes a term invalid, or keeps a settled term from its tag. | Which escapes SSML allows, finding an earlier run's escapes, and that no inserted tag cuts a typed one. That an escaped `&` gets the same tags and reasons as a typed `&amp;`. |
| No words are overlooked | Every ASCII letter, digit and symbol of the message that's outside a tag or a comment is in one of the words that are judged, unless it's part of an escape for some other character, such as `&#160;`. Apart from numbers, each word is judged by its own text. | Other characters, the text of a number, reading escapes, and treating the ways to type an accent, an apostrophe or a hyphen alike. |
| A person's hint wins | No tag is inserted in a tag, in a comment, or at any depth inside a `phoneme`, `sub`, `say-as`, `w`, `token`, `lang`, `lookup`, `desc` or `metadata`. | Finding where each tag or comment starts and ends, its name, and whether it opens or closes. |
| Tags never overlap | The chosen tags don't overlap each other, or hold any part of a person's tag. Just those tags are put in the message, each around its own words and with its own value and format. | How each element is spelled in SSML, refusing people's tags that overlap, and that the marked message is what's saved. |
| A script is never half written | Files are only written by the library call that replaces one whole, and a dry run never makes that call. | That a script survives a crash, a power cut or two runs at once. |
| Every finding is printed | Unless an error is reported, each finding that marking a file returned is printed, once and in order. | That marking the file passes on all of its findings, and what each line says. |
| The readings are the tags inserted | If readings are asked for, marking a message returns one for each tag that it inserts, with that tag's value and format, and no others. Asking changes neither its tags nor its findings. Readings are printed just as findings are. | Passing on the option and the readings, what each line says, including the list's line, and that readings and findings are merged in the script's order. |
| Exit code 0 means that all is settled | Unless an error is reported, a script counts as settled just if marking its file returned no finding, and `mark`'s code is no lower than that of any script that it tried. | That it tries every script, passes on each one's findings, and exits with that code. |

Tests also compare marking with a slow model of these rules (src/model.tests) on generated lists and messages, compare generated messages typed with `&` and with `&amp;`, try damaged input, and mark a script with a list of 400,000 names.

`stet prove --list-claims` prints the claims.
