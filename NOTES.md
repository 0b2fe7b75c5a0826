# Notes

## Open questions for the owner
- **Is a dash still directly after a `°` if a tag comes between them?** It is, as it is after a letter, so the 3 of `5°<break/>-3°` has no sign. A space before the dash keeps it one.
- **Should a `plain` row settle part of a number that a tag cuts?** It still does, as with a row for `###` and `<emphasis>10</emphasis>,000`, since nothing is inserted. An ordinal counts as a word, so its parts are listed.
- **Should part of a word count as a cue?** It still does, so the "call" of `<emphasis>call</emphasis>ous` is a nearby word.

## Rules that must always hold
1. Removing the inserted tags, formats and all, gives back my message exactly. That includes each `&`: a bare one comes back bare, and a typed `&amp;` stays.
2. Every inserted pronunciation comes from the approved list, and never from another district's row.
3. A name that the list doesn't settle is never guessed. Whatever the rules leave unsettled is listed for staff, and gets no tag.
4. A hint that a person placed or corrected always wins.
5. Tags never overlap.
6. A script is never left half written.
7. A town with a row for my district never gets the general reading just because that row was typed in capitals.
8. A filled reading is the approved value with every slot's own digits from inside that tag. No number is dropped, altered or taken from elsewhere.
9. The readings printed are exactly the tags inserted.
10. When `mark` saves a script and exits with 0, the words of its message have no bare `&`.
11. An `&` that `mark` escapes gets the same tags, and the same reasons for being listed, as a typed `&amp;`.
12. A number is never read as negative because of a dash directly after `°`, `℃` or `%`.
13. No inserted tag holds only part of a word, or joins words across a space that its row doesn't have.
14. Words in a comment, a `desc` or a `metadata` never decide how a spoken word is read.

## Other rules that a user would notice
- The longest listed term wins. If it can't be settled, a shorter one inside it isn't used instead.
- Listed terms that share a word, as in "Mount Victoria Pass", are listed as ambiguous.
- A term that needs a tag, but is split by a line break or another tag, is listed and not tagged. A `plain` term on two lines is listed too, unless it's all everyday words, as "Watch and Act" is.
- Words that have a space where a row has none are judged as if that row weren't there, even beside an `&`, so a row for B&B does nothing for "B & B". If they have a line break there, they're still a term that's split.
- A listed name beside an unlisted one is still tagged, so "Moe Hospital" tags Moe and lists Hospital.
- A possessive, such as "Moe's", is a word of its own, and needs its own row.
- Groups of digits with only spaces or tags between them are one number, so "10 000" never contains 000. A number also keeps its sign and inner punctuation, as in ".5" and "5-10". If a hint covers only part of a number, or a tag comes beside its sign or punctuation, a part that would get a tag is listed instead.
- A dash of any kind directly after `°`, `℃` or `%` isn't a sign, and no row that starts with that dash takes in the number after it. A row for the dash alone still applies, as it does in "2m-3m". The 3 of "5°/-3°", "5° -3°" and "-5°--3°" keeps its sign, and a row for `{a}%-{b}%` takes a whole range.
- A number after a `$` is still money if a tag comes between them or cuts the number, but not if a space comes between them. A cue that spells it out, such as `$5`, still matches it.
- If a term would start or end inside a word once the tags and comments were left out, the rows don't settle it, even as `plain`. Where they would have, it's listed as split. `<emphasis>5</emphasis>km` is tagged as "5km" is.
- A `break`, `audio`, `p` or `s` tag ends a word, so `Moe<break/>Sale` is two names.
- Only a line with nothing visible typed on it, a `<p>` or an `<s>` ends a paragraph, and so the words around a term. An empty `<p/>` or `<s/>` counts too. Other lines that hold only tags or comments count, with the line breaks around them, as one line break. Line numbers still count them.
- A number of one or two digits that no row fits is left alone, and isn't listed. A longer one is listed, unless it's an ordinal, such as 100th. A word that has a digit in it, such as "M1" or "call000", counts as a name.
- If a full stop or a hyphen and then a name follow a term, as in "St. Kilda", that name is its `next` word.
- A cue matches whatever its capitals, in any alphabet. It's compared letter for letter, so ß doesn't match SS.
- A term that has a reason to be listed, such as being split, keeps it. The three cases in which README.md lists a term that the rows would settle come after that, in README.md's order.
- If no row names a script's district, it may be misspelled, so every term that has a row for any district is listed and not tagged, whatever context that row asks for. If the term has a capital, a row with other capitals counts too, though any other reason to list the term comes first. Districts are compared without regard to capitals or spacing.
- Everyday words aren't taken for a listed term that has other capitals, unless there are several, they have a capital, and the row names a district. So a local row for WIND CREEK lists "Wind Creek", but not "wind creek". Another district's row does too, while a row for "Watch and Act" that names no district doesn't list "Watch and act".
- `{n}` matches the 5 of "A$5", as `#` does, since a `$` that follows a letter is a symbol of its own. A row for `A${n}` takes the whole amount.
- A value may put a slot beside digits or another slot, so `{n}k` can be read as `{n}000`.
- A listed term that has a bare `&` which can't be escaped is listed as invalid, along with any terms that share its words, and gets no tag.
- An escape survives when a person puts a hint around it, so tagging a listed "P&O" by hand doesn't make its `&` invalid. `strip` still gives back the bare `&`, which is then listed, as any other in a hint is.
- If a person corrects an inserted tag or deletes its comment, any `&amp;` inside it becomes theirs too, and `strip` leaves it.
- An `&` that an earlier run escaped stays escaped if an edit makes it look like a mistaken escape, as when "B&Bs." becomes "B&Bs;".
- An escaped character, such as `&amp;` or `&#160;`, counts as the one that it stands for, so a row for "A&E" matches `A&amp;E`. SSML doesn't have HTML's names, so the `&` of `&nbsp;` is bare.
- Invisible characters, such as a soft hyphen or a zero-width space, are ignored in a message and in the list's terms. An en dash, a minus sign and any kind of hyphen all count as `-`. A lone CR, or a word processor's line or page break, counts as a line break, though line numbers only count LFs.
- Those rules for escapes, invisible characters and hyphens hold for a slot in `written` too, so `{n:1–12}` may have an en dash, and `&#123;` is a brace.
- Words inside a person's `w`, `token`, `lang` or `lookup` tag count as hinted too. Words inside other tags, such as `emphasis`, are marked as usual.
- A `desc` or `metadata` isn't spoken, so it gets no tags, and the other words are judged as if it were a comment, with all that it holds. A bare `&` or `<` inside one is still listed, as in a hint, and a script can still be refused for what's in one.
- `mark` refuses a script that isn't UTF-8, has a second `District:` line or unbalanced tags, or has a tag inside a `phoneme`, `sub` or `say-as`. `strip` takes any file.
- A second `District:` counts if it starts a line or a sentence, or has a capital and no space before it, as when two files are joined. "In the Mallee District: leave" is just part of the message.
- One bad row in the list stops the run before any script changes.
- If findings or readings can't be printed, as after `| head`, the scripts are still marked, and the exit code is 2.
