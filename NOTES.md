# Notes

There are no open questions about the spec. The bold sentences below must always hold, and the words after each say how it applies.

## Rules that must always hold
1. **Removing the inserted tags and escapes gives back the message exactly.**
2. **Every inserted pronunciation comes from the approved list, and never from another district's row.**
3. **A name that the list doesn't settle is never guessed. Whatever the rules leave unsettled is listed for staff, and gets no tag.**
4. **A hint that a person placed or corrected always wins.**
5. **Tags never overlap.**
6. **A script is never left half written.**
7. **A town with a row for the script's district never gets the general reading just because that row was typed in capitals.**
8. **A filled reading is the approved value with every slot's own digits from inside that tag. No number is dropped, altered or taken from elsewhere.** A value may put a slot beside digits or another slot, so `{n}k` can be read as `{n}000`.
9. **The readings printed are exactly the tags inserted.**
10. **When `mark` saves a script and exits with 0, the words of its message have no bare `&`. One that it escapes gets the same tags and findings as a typed `&amp;`, but comes back bare, while a typed one stays.**
    - An escape survives when a person puts a hint around it, or an edit makes it look like a mistaken escape, as when "B&Bs." becomes "B&Bs;". After `strip`, that `&` is bare again, and is listed.
    - If a person corrects an inserted tag or deletes its comment, any `&amp;` inside it becomes theirs too, and `strip` leaves it.
    - A term that has an `&` which stays bare is listed as invalid, along with any terms that share its words.
11. **A number is never read as negative because of a dash directly after `°`, `℃` or `%`.**
    - That holds for any kind of dash, and a tag doesn't part it from its `°`, so the 3 of `5°<break/>-3°` has no sign. The 3 of "5°/-3°", "5° -3°" and "-5°--3°" keeps its sign.
    - No row that starts with that dash takes in the number after it. A row for the dash alone applies, as it does in "2m-3m", and one for `{a}%-{b}%` takes the whole range.
12. **No inserted tag holds only part of a word.**
    - A `break`, `audio`, `p` or `s` tag ends a word, so `Moe<break/>Sale` is two names. Words are found as if other tags and comments weren't there, so `<emphasis>5</emphasis>km` is tagged as "5km" is.
    - If the rows would settle a term that starts or ends inside a word, even as `plain`, it's listed as split. An ordinal counts as a word.
    - Part of a cut word can be a cue, as the "call" of `<emphasis>call</emphasis>ing` is.
13. **No inserted tag joins words across a space that its row doesn't have.** They're judged as if that row weren't there, so a row for B&B does nothing for "B & B". If they have a line break there, they're a term that's split.
14. **Words in a comment, a `desc` or a `metadata` never decide how a spoken word is read.** The spoken words are judged as if a `desc` or a `metadata`, with all that it holds, were a comment. A bare `&` or `<` inside one is listed, and a script can be refused for what's in one.

## Other rules that a user would notice

### Terms
- The longest listed term wins. If it can't be settled, a shorter one inside it isn't used instead. Listed terms that share a word, as in "Mount Victoria Pass", are listed as ambiguous.
- A listed name beside an unlisted one is tagged, so "Moe Hospital" tags Moe and lists Hospital. A possessive, such as "Moe's", is a word of its own, and needs its own row.
- A term that needs a tag, but has a line break or another tag in it, is listed as split. So is a `plain` term on two lines, unless it's all everyday words, as "Watch and Act" is.
- A term gets the first of these reasons that applies: it's invalid, it shares words with another, the rows don't settle it, it's split, and then the three doubtful matches in README.md, in that page's order.
- Everyday words aren't taken for a listed term that has other capitals, unless there are several, they have a capital, and the row names a district, even another one. So a local row for WIND CREEK lists "Wind Creek" but not "wind creek", and a general row for "Watch and Act" doesn't list "Watch and act".

### Districts and context
- Districts are compared without regard to capitals or spacing. If no row names a script's district, it may be misspelled, so every term that has a row for any district is listed, whatever context that row asks for.
- Only a line with nothing visible typed on it, or a `p` or `s` tag, ends a paragraph, and so the words around a term. An empty `<p/>` or `<s/>` ends one too. Other lines that hold only tags or comments count, with the line breaks around them, as one line break.
- If a full stop or a hyphen and then a name follow a term, as in "St. Kilda", that name is its `next` word.
- A cue matches whatever its capitals, in any alphabet. It's compared letter for letter, so ß doesn't match SS.

### Numbers
- Groups of digits with only spaces or tags between them are one number, so "10 000" never contains 000. A number also keeps its sign and inner punctuation, as in ".5" and "5-10".
- A number is cut if a hint covers only part of it, or a tag comes beside its sign or punctuation. A part that would get a tag is listed as split, but a `plain` row settles it, as one for `###` does in `<emphasis>10</emphasis>,000`.
- A number of one or two digits that no row fits is left alone, and isn't listed. A word that has a digit in it, such as "M1" or "call000", counts as a name.
- A number after a `$` is money even if a tag comes between them or cuts the number, but not if a space comes between them. A cue that spells it out, such as `$5`, matches it. A `$` that follows a letter is a symbol of its own, so `{n}` matches the 5 of "A$5", and `A${n}` takes the whole amount.

### Characters
- An escaped character, such as `&amp;` or `&#160;`, counts as the one that it stands for. Invisible characters, such as a soft hyphen, are ignored. An en dash, a minus sign and any kind of hyphen all count as `-`. This holds in a message and in the list's terms and slots, so `{n:1–12}` may have an en dash, and `&#123;` is a brace.
- A lone CR, or a word processor's line or page break, counts as a line break. Line numbers count every LF, and nothing else.

### Errors
- `mark` refuses a script that isn't UTF-8, has unbalanced tags, has a tag inside a `phoneme`, `sub` or `say-as`, or has a second `District:`. That counts if it starts a line or a sentence, or has a capital and no space before it, as when two files are joined. "In the Mallee District: leave" is just part of the message. `strip` takes any file.
- One bad row in the list stops the run before any script changes.
- If findings or readings can't be printed, as after `| head`, the scripts are still marked, and the exit code is 2.
