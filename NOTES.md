# Notes

## Open questions
Three of the rules below aren't quite met. Should the program or the rule change?
- Of the numbers on a line that may be a size, only the largest is tried. So the 512 in
  `Letter to Ann.txt  512  Mar 14 1997` doesn't count, even if it's right.
- A JPEG that's listed as `Scan of letter.tiff` is ruled out, though clipping kept the `TIF`.
- `ÜBER UNS.HTM` is preferred to `Über uns.htm`, whose only capital is accented.

## Rules that must always hold
1. My recovered files are never changed, and nothing that I already have is overwritten.
2. A long name is used only if it shortens to the name found, even one that I chose.
3. No name is used twice in a folder, in any mix of capitals, even one that I chose.
4. The digit after the tilde never settles a match. Nor does the number's length: `CONCE~10` is a
   look-alike of `CONCER~1`, on the disk and in a catalog's path, and only the letters that both
   show can tell two names apart.
5. An entry with equally good candidates keeps its short name, unless my choices settle it.
6. Every restored name comes with the place where it was found, or the line where I chose it.
7. The copy has every file, byte for byte, or there's no copy. So there's none if a file can't be
   read, or changes during the run. README.md gives the limit for a file that's added.
8. No restored name begins with a clipped name and a space, a comma or a semicolon. A hard space
   counts as a space.
9. Every one of my choices is obeyed, or the run fails and writes nothing.
10. The saved report is the very one that was printed.
11. A copy that I asked to have its report never appears without it, even if the run is killed.
12. COPY's mode is never more open to the group or to others than FOLDER's. They may list and enter
    COPY only if they may do both in FOLDER, so a FOLDER of 744 or 711 gives 700, and one of 754
    gives 750. The saved report has FOLDER's rights to read and write, but is its owner's alone if
    some can read or write FOLDER and not enter it. Its owner can always do both. The umask applies
    to COPY and to the report.
13. Adding a date or a version to a line never makes a size before "bytes" stop counting, within the
    limit that README.md gives.
14. A name that stands alone on a line of my list competes as it would in a playlist, within the
    limit that README.md gives.

## Other rules that a user would notice
**Reading**
- A file is an M3U playlist only by its name or its first line. A PLS one ends at the first line
  that isn't a setting or a comment.
- A line that ends with a colon is a heading of `ls` if it begins with `./` or `/`, or if `total`
  and a number come next. Any heading ends the one before it, but after a `DIR`'s count of files,
  names are placed as before that listing: beside the text, or under an earlier heading of `ls`.
- A `--catalog` is read as if it lay at the top of FOLDER.
- A line is also read whole if it's the name of an entry that was never clipped.
- A name without an extension is taken only from a playlist, a listing's row or a path. After a
  slash and a clipped name, it also has to shorten to that name, so `C:\GAMES\SPACEG~1 installed`
  doesn't rename `INSTAL~1`.
- A number or a bullet in front of a name is part of it if any entry in the tree fits it that way.
- A name in free text never holds half of a pair of brackets, and a list in quotes is several names.
- `%E9` and the like are decoded in a link, in a URL, or in a path with `%20` and no space.
  `&eacute;` is decoded in any free text. A listing's names are taken as they stand.
- A name that Windows or Linux couldn't store, or that has control characters, is never a candidate.
  Nor is one like .partial-tree-of-COPY, which no copy can hold.
- An accented letter stays accented when it's clipped. A name on disk that isn't UTF-8 is read in
  an old code page, and keeps its bytes if it stays short.

**Matching**
- A mention is about the entries that it fits best in the whole tree, and any copy whose size or
  contents agree. If it fits entries in two folders equally, both get the name.
- A number beside a line's one file counts as its size if it's right. A wrong one rules the name out
  only if it's plainly a size: in a listing, before "bytes", or as the only column after the name,
  apart from dates and a web page's tags. Even then it doesn't if another mention has the right
  size, or if it fits another entry better and some mention agrees on this entry's folder.
- A name that's written twice on a line, as in a link and its text, is one file. So are a name and a
  clipped name in front of it, unless there are words between them. Between a name and its own
  clipped form, words with a digit pass as a date or a version, unless one is "bytes".
- A type rules a name out only over the letters that clipping loses, as with .doc and .docx.
- A path leads to a clipped folder only by the name that the folder gets. If it stays short, any
  name that fits will do, unless a folder beside it has that name. After `keep`, no long name will.
- Something that two look-alike folders both hold is evidence for neither.
- Spellings that differ only in case are one candidate, and one in mixed case is preferred.
  Repeating a name adds no weight.
- A link or a pipe that's left out doesn't count as a name that its folder already has.

**The report and the copy**
- The report shows up to five candidates for an entry that stays short.
- A cited byte is where the string that holds the name begins, counted from 0. The name may be
  escaped there, as in `Q&amp;A%20list.htm`. A folder in a listing's heading is cited at the
  heading.
- COPY can't be inside FOLDER, and `--save-report` needs COPY.
- Times are kept to the second. COPY itself and the saved report are dated now.
- A run that's killed leaves a hidden .partial-tree-of-COPY, which the next run removes. Such
  leftovers inside FOLDER are left out, and no copy is made of a FOLDER that's in one.

**Choices**
- `--choices` can be given only once. It may name a pipe.
- A line of choices ends at LF, CR LF or CR. One that isn't UTF-8 is bad, even as a comment. The
  words of a line are parted by single spaces, since a PATH can begin with one.
- A bad line counts for nothing, so a later line isn't blamed for clashing with it.
- A refused name doesn't move to a look-alike in the same folder that its mention fits less well,
  and `--questions` doesn't offer it there. A `name` line gives it.
- `--questions` leaves out a question that no good line could answer, as when two entries print as
  one PATH, or a candidate ends in a hard space.
