# Notes

## Open questions for the owner
- **Does the phone system read SSML?** SPEC.md only says "speech tags". The program writes SSML's `phoneme` (in IPA), `sub` and `say-as`, each after an XML comment that tells it from a person's tag. No real speech engine has been tried.
- **Does "in place" mean that the script's file is rewritten?** It's taken to.
- **What do the real scripts and list look like?** SPEC.md gives no formats. A script is taken to be a text file whose first line names one district, and the list to be a CSV file.
- **Should a script with unresolved names still be marked?** It is, since a warning may not be able to wait. Those names are left as written, and the exit code is 1.
- **Is changing just the words inside an inserted tag a correction?** It's taken not to be, so that replacing Moe with Sale doesn't keep Moe's pronunciation. But someone who stretches or copies a tag over other words has to delete its comment too, or the next run removes it.
- **Should an unlisted name in lower case be noticed?** It isn't, so "leave mallacoota now" exits with 0. Nor is a name that's an everyday word, at the start of a sentence or in capitals, as in "MT WARNING". Noticing more needs a full dictionary, or would list many ordinary words.
- **Are scripts ever typed all in capitals?** Capitals can't tell a name from a word there, so a row for ACT that asks for no context also tags "ACT NOW". The alternative is to list such words for staff.
- **Is there a fixed list of districts?** Without one, a slip in the approved list isn't noticed. If a local row says "Gipsland" or "Gippsland, Mallee", or spells Omeo as OMEO, then Gippsland's Omeo gets the general row's reading, if there is one. A list of districts would catch the first two, and the third could be listed as ambiguous.
- **Should `@number` cover money?** It does, so the sample's row for m reads "$5m" as metres, unless "$#m" has its own row. Its `nearby` cue is loose too: "Call if 112 homes are lost" gets a phone number. Rows are followed as they were approved.
- **Should the tool check that a script is valid SSML?** It only finds a bare `&` or `<` in the words, and tags that don't nest. A control character, or an `&` in a person's attribute, goes through, though a speech engine may refuse it.

## Rules that must always hold
1. Removing the inserted tags gives back my message exactly.
2. Every inserted pronunciation comes from the approved list, and never from another district's row.
3. A name that the list doesn't settle is never guessed. Whatever the rules leave unsettled is listed for staff, and gets no tag.
4. A hint that a person placed or corrected always wins.
5. Tags never overlap.
6. A script is never left half written.
7. A town with a row for my district never gets the general reading just because that row was typed in capitals.

## Other rules that a user would notice
- The longest listed term wins. If it can't be settled, a shorter one inside it isn't used instead.
- Listed terms that share a word, as in "Mount Victoria Pass", are listed as ambiguous.
- A term that needs a tag, but is split by a line break or another tag, is listed and not tagged. A `plain` term on two lines is listed too, unless it's all everyday words, as "Watch and Act" is.
- A listed name beside an unlisted one is still tagged, so "Moe Hospital" tags Moe and lists Hospital.
- A possessive, such as "Moe's", is a word of its own, and needs its own row.
- Groups of digits with only spaces or tags between them are one number, so "10 000" never contains 000. A number also keeps its sign and inner punctuation, as in ".5" and "5-10". If a hint covers only part of a number, or a tag comes beside its sign or punctuation, a part that would get a tag is listed instead.
- A number after a `$` is still money if a tag comes between them or cuts the number, but not if a space comes between them. A cue that spells it out, such as `$5`, still matches it.
- A tag or a comment ends a word, so `Moe<break/>Sale` is two names. A `<p>` or an `<s>` also ends a paragraph, and so the words around a term, as a blank line does.
- A number of one or two digits that no row fits is left alone, and isn't listed. A longer one is listed, unless it's an ordinal, such as 100th. A word that has a digit in it, such as "M1" or "call000", counts as a name.
- If a full stop or a hyphen and then a name follow a term, as in "St. Kilda", that name is its `next` word.
- If no row names a script's district, it may be misspelled, so every term that has a row for any district is listed and not tagged. Districts are compared without regard to capitals or spacing.
- A bare `&` or `<` is listed, since SSML doesn't allow it, and escaping it would change the message. That holds inside a person's hint too, and a listed term that has one, such as "A&E", gets no tag.
- An escaped character, such as `&amp;` or `&#160;`, counts as the one that it stands for, so a row for "A&E" matches `A&amp;E`. SSML doesn't have HTML's names, so the `&` of `&nbsp;` is bare.
- Invisible characters, such as a soft hyphen or a zero-width space, are ignored in a message and in the list's terms. An en dash, a minus sign and any kind of hyphen all count as `-`. A lone CR, or a word processor's line or page break, counts as a line break, though line numbers only count LFs.
- Words inside a person's `w`, `token`, `lang` or `lookup` tag count as hinted too, and so do those in a `desc` or `metadata`, which aren't spoken. Words inside other tags, such as `emphasis`, are marked as usual.
- `mark` refuses a script that isn't UTF-8, has a second `District:` line or unbalanced tags, or has a tag inside a `phoneme`, `sub` or `say-as`. `strip` takes any file.
- A second `District:` counts if it starts a line or a sentence, or has a capital and no space before it, as when two files are joined. "In the Mallee District: leave" is just part of the message.
- One bad row in the list stops the run before any script changes.
- If findings can't be printed, as after `| head`, the scripts are still marked, and the exit code is 2.
