# Notes

## Open questions
None.

## Rules that must always hold
1. My recovered files are never changed, and nothing that I already have is overwritten.
2. A long name is used only if it shortens to the name found, even one that I chose.
3. No name is used twice in a folder, in any mix of capitals, even one that I chose.
4. The digit after the tilde never settles a match.
5. An entry with equally good candidates keeps its short name, unless my choices settle it.
6. Every restored name comes with the place where it was found, or the line where I chose it.
7. The copy has every file, byte for byte, or there's no copy.
8. No restored name begins with a clipped name and a space, a comma or a semicolon.
9. Every one of my choices is obeyed, or the run fails and writes nothing.
10. The saved report is the very one that was printed.
11. A copy that I asked to have its report never appears without it, even if the run is killed.
12. COPY's mode is never more open to the group or to others than FOLDER's.
13. Adding a date or a version to a line never makes a size before "bytes" stop counting.
14. A name that stands alone on a line of my list competes as it would in a playlist, within the
    limit that README.md gives.

## Other rules that a user would notice
- `--save-report` needs COPY, and saves the report at its top as `Long names.txt`. That's dated now,
  and has FOLDER's permissions to read and write, less the umask. Its owner can do both even if
  FOLDER is read-only. If some can read or write FOLDER but not enter it, only the owner can.
- A refused name doesn't move to a look-alike in the same folder that its mention fits less well,
  and `--questions` doesn't offer it there. A `name` line gives it.
- `--questions` leaves out a question that no good line could answer, as when two entries print as
  one PATH, or a candidate ends in a hard space.
- `--choices` can be given only once. It may name a pipe.
- A bad line of choices decides nothing, so a later line isn't blamed for clashing with it.
- A line of choices ends at LF, CR LF or CR. One that isn't UTF-8 is bad, even as a comment. The
  words of a line are parted by single spaces, since a PATH can begin with one.
- A link or a pipe that's left out doesn't count as a name that its folder already has.
- `keep` on a folder refuses every long name, so only a path with a clipped name leads to it.
- `--questions` exits with 1 if something was left out, though only the report says what.
- Words beside a name are taken as part of it if the whole shortens to an entry, as in
  `Annual figures, Annual Report.doc`, `Annual Report - ANNUAL~1.DOC` and `C:\My Documents created`.
- A line is also read whole if it's the name of an entry that was never clipped.
- After a slash, what follows a clipped name is read as a name only if it has an extension or
  shortens to that word. So `C:\GAMES\SPACEG~1 installed` doesn't rename `INSTAL~1`.
- Rule 8 counts a hard space as a space. Other marks are left alone, as in `ANNUAL~1-old.doc`.
- A mention is about the entries that it fits best in the whole tree, so one disk's list doesn't
  name another disk's look-alike. It also covers any copy whose size or contents agree. If it fits
  entries in two folders equally, both get the name.
- A size rules a name out only if it's plainly a size: in a listing, before "bytes", or as the only
  column after the name, apart from dates and a web page's tags. Any other number on the line counts
  if it's right, and is otherwise ignored.
- A line with two files gives no size. A clipped name in front of a name doesn't count as one,
  unless there are words between them. Between a name and its own clipped form, words with a digit
  pass as a date or a version, unless one is "bytes".
- A name that's written twice on a line, as in a link and its text, is one file.
- A wrong size doesn't rule a name out if another mention has the right one. Nor does it if it fits
  another entry better, and some mention agrees on this entry's folder.
- A type rules a name out only over the letters that clipping loses, as with .doc and .docx.
- A name that has gone to another entry of the folder, on better evidence, is out of the running.
- A path leads to a clipped folder only by the name that the folder gets. If it stays short, any
  name that fits will do, unless a folder beside it has that name.
- Something that two look-alike folders both hold is evidence for neither.
- The length of the number counts no more than its digits: `CONCE~10` is a look-alike of `CONCER~1`,
  on the disk and in a catalog's path. Only the letters that both show can tell two names apart.
- Spellings that differ only in case are one candidate, and one in mixed case is preferred.
  Repeating a name adds no weight.
- A number or a bullet in front of a name is part of it if any entry in the tree fits it that way.
- A file is an M3U playlist only by its name or its first line. A PLS one ends at the first line
  that isn't a setting or a comment.
- A name in free text never holds half of a pair of brackets, and a list in quotes is several names.
- `%E9` and the like are decoded in a link, in a URL, or in a path with `%20` and no space.
  `&eacute;` is decoded in any free text. A listing's names are taken as they stand.
- A name without an extension is taken only from a playlist, a listing's row or a path.
- A name that Windows or Linux couldn't store, or that has control characters, is never a candidate.
  Nor is one like .partial-tree-of-COPY, which no copy can hold.
- An accented letter stays accented when it's clipped. A name on disk that isn't UTF-8 is read in
  an old code page, and keeps its bytes if it stays short.
- A line that ends with a colon is a heading of `ls` if it begins with `./` or `/`, or if `total`
  and a number come next.
- A heading of `DIR` holds until its count of files, in English, German, French or Spanish, or until
  the next heading. After the count, names are placed as before the listing: beside the text, or
  under an earlier heading of `ls`.
- A `--catalog` is read as if it lay at the top of FOLDER.
- A cited byte is where the string that holds the name begins, counted from 0. The name may be
  escaped there, as in `Q&amp;A%20list.htm`. A folder in a listing's heading is cited at the
  heading.
- The report shows up to five candidates for an entry that stays short.
- References inside the copied files aren't rewritten.
- COPY can't exist already or be inside FOLDER. A file that can't be read, or that changes during
  the run, means no copy. Times are kept to the second. COPY itself is dated now.
- The group or others may list and enter COPY only if they may do both in FOLDER, and the umask
  allows it. So a FOLDER of 744 or 711 gives 700, and one of 754 gives 750.
- A run that's killed leaves a hidden .partial-tree-of-COPY, which the next run removes. Such
  leftovers inside FOLDER are left out, and no copy is made of a FOLDER that's in one.
