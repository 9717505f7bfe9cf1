# Notes

## Open questions
- **Which shortening rule?** SPEC.md speaks of "a described rule" and gives none. We use that of
  Windows 95, which README.md describes. The hashed names of Windows NT (`AN3F2C~1.DOC`) stay short.
- **May the digit break a tie when a catalog prints it beside the long name?** We say no, since a
  file gets a new digit whenever it's copied. The digit's value is never used at all.
- **Is a candidate still "equally good" once it has gone to another entry of the folder, on better
  evidence?** We say no: it's out of the running, and the one that's left can be used.

## Rules that must always hold
1. My recovered files are never changed, and nothing that I already have is overwritten.
2. A long name is used only if it shortens to the name found.
3. No name is used twice in a folder, in any mix of capitals.
4. The digit after the tilde never settles a match.
5. An entry with equally good candidates keeps its short name.
6. Every restored name comes with the place where it was found.
7. The copy has every file, byte for byte, or there's no copy.
