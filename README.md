# saymark

Adds SSML pronunciation tags to hand-written emergency phone scripts. It takes each reading from an approved list, by the script's district and the nearby words, and lists what it can't settle for staff.

## Running it

Build it with `stet release -o out/saymark`, and try it on the sample:

    cp example/flood.txt flood.txt
    out/saymark mark --list example/list.csv flood.txt

That adds the tags to flood.txt, and prints:

    flood.txt:6: ambiguous: "St" isn't settled by the words around it
    flood.txt:6: unknown: "Branxholm" isn't in the approved list

Settle each one by rewording it, tagging it by hand or adding a row to the list, and run `mark` again, which replaces its earlier tags. With `--dry-run`, it only prints. To get the original back:

    out/saymark strip flood.txt

Both commands take any number of scripts. The exit code is 0 if all is settled, 1 if anything was listed, and 2 for an error. A script that has an error is left as it was, and the others are still done.

## Scripts

A script is UTF-8 text. Its first line names the district, as in `District: Gippsland`, and the rest is the message. An inserted tag looks like this:

    Main <!--auto:bce61c91--><sub alias="Street">St</sub>

The comment holds a checksum of the opening tag. If you write a tag yourself, correct an inserted one or delete its comment, the tag is yours, and neither command will change it.

Unknown names are found by their capitals. An everyday word (src/english.stet) isn't listed if it starts a sentence or a line, or is all in capitals. An unlisted name that's typed in lower case isn't noticed.

## The approved list

It's a CSV file with these seven columns, and any others that you like. The rows in [example/list.csv](example/list.csv) are only samples, which nobody has approved.

| Column | What it holds |
|-|-|
| `written` | The term. It matches with the same capitals, or all in capitals. `#` stands for one digit. |
| `district` | Where the row applies. If it's empty, the row applies everywhere. |
| `previous`, `next` | What has to come just before or just after the term, if that matters. |
| `nearby` | What has to be within six words of it in the same sentence, if that matters. |
| `tag` | `phoneme`, `sub` or `say-as`, or `plain` to approve the term as it's written. |
| `value` | The IPA, the words to say, or how to read it, such as `telephone`. It's empty for `plain`. |

The first five can hold alternatives, as in `call|dial|ring`. In `previous`, `next` and `nearby`, each is one word, or `@name` (a capitalised name), `@word` (any other word) or `@number`. `previous` and `next` can also ask for `@edge` (punctuation, or either end of a paragraph).

If several rows apply, one that names both a district and a context wins over one that names either, which wins over one that names neither. If the winners disagree, the term is ambiguous. The order of the rows doesn't matter.

## How far it's checked

Proved, for every input on which the code finishes:
- Removing the inserted tags from a marked message gives back the original, byte for byte, less any tags from an earlier run.
- Every tag that's chosen comes from a row of the list, for the script's district or for all districts.
- Given a term's rows and the words around it, the reading comes from a row that applies. Any row that applies and disagrees has lost to a more specific one. If the rows that apply agree, and the list names the district, the term is settled.
- The places chosen for tags never overlap, and each lies wholly in text that was found to be outside people's tags and hints.
- Files are only written by the library call that replaces one whole, and marking a file as a dry run doesn't make that call.

Only tested:
- Reading the list and the district, finding people's tags, and telling a corrected tag from an inserted one.
- Splitting a message into words, and finding each term, its rows and the words around it.
- Deciding whether a spelling or a district matches a row's.
- That the chosen tags are the ones written out, and that unresolved terms are listed and get no tag.
- That a script survives a crash, a power cut or two runs at once.
- That damaged input doesn't crash the program, and that it handles a list of 400,000 names.
