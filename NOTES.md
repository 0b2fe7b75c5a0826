# Notes

## Open questions for the owner
- **Does the phone system read SSML?** SPEC.md only says "speech tags". The program writes SSML's `phoneme` (in IPA), `sub` and `say-as`, each after an XML comment that tells it from a person's tag. No real speech engine has been tried.
- **Does "in place" mean that the script's file is rewritten?** It's taken to.
- **What do the real scripts and list look like?** SPEC.md gives no formats. A script is taken to be a text file whose first line names one district, and the list to be a CSV file.
- **Should a script with unresolved names still be marked?** It is, since a warning may not be able to wait. Those names are left as written, and the exit code is 1.

## Rules that must always hold
1. Removing the inserted tags gives back my message exactly.
2. Every inserted pronunciation comes from the approved list, and never from another district's row.
3. A name that the list doesn't settle is never guessed. It's left as written, and listed for staff.
4. A hint that a person placed or corrected always wins.
5. Tags never overlap.
6. A script is never left half written.
