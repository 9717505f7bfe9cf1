# longnames

Gives long file names back to trees that were copied from old floppies. It searches the files for
the names that `ANNUAL~1.DOC` and the like once had, says where it found each, and builds a renamed
copy. It runs on Linux. `stet build` writes the program to tmp/main, which is `longnames` below.

    longnames FOLDER                     # prints the report, and writes nothing
    longnames FOLDER COPY > report.txt   # also builds the copy, in a new folder
    longnames FOLDER COPY --save-report  # also saves the report in the copy
    longnames FOLDER --catalog FILE      # also searches a file from elsewhere (can be repeated)
    longnames FOLDER --choices FILE      # also obeys your own decisions
    longnames FOLDER --questions         # prints lines to paste into that file, and no report

To try it:

    mkdir disk
    printf 12345 > disk/LETTER~1.TXT
    touch disk/SYMPHO~1.MID
    echo 'Letter to Ann.txt  3 bytes' > disk/FILES.TXT
    echo 'Letter to Bob.txt  5 bytes' >> disk/FILES.TXT
    printf 'Symphony 1.mid\nSymphony 2.mid\n' > disk/PARTY.M3U
    longnames disk renamed

That prints each name's source, and what the source agrees on:

    restored LETTER~1.TXT -> Letter to Bob.txt
        FILES.TXT, line 2: name, size, folder
    kept SYMPHO~1.MID: equally good candidates
        Symphony 1.mid (PARTY.M3U, line 1)
        Symphony 2.mid (PARTY.M3U, line 2)
    1 of 2 clipped names restored

The copy keeps contents, permissions and modification times, except that you can always read, write
and enter its folders. COPY's own mode gives the group and others no right that FOLDER's denies
them. Owners and groups aren't kept: the copy is yours, and its group is the one that any new folder
of yours would get there, which may have other members than FOLDER's.

The copy appears whole or not at all. The exit code is 0 even if names stay short, 1 if something
was left out (a link, a pipe or a time that the disk can't store), and 2 for a failure. The report
comes first, so after a 2 it's only a plan.

## Passing a copy on
    longnames disk shared --save-report

This prints the report, and saves the same bytes as `shared/Long names.txt`. So whoever gets the
copy can tell what each name was, and where it came from. Catalogs and choices are cited by the
paths that you typed. The copy never appears without the report. If that can't be saved, the run
exits with 2 and makes no copy, as when another entry at the top has or gets its name, in any mix of
capitals.

**Do further rounds on the original folder, and not on the copy.** To a later run, the saved report
is a text file like any other, and the names that it lists as turned down are candidates again.

## Settling names yourself
To go on from the first example, ask what's still open:

    longnames disk --questions > my.txt

my.txt now has a line for each candidate that isn't ruled out:

    #name SYMPHO~1.MID -> Symphony 1.mid
    #name SYMPHO~1.MID -> Symphony 2.mid

Play the song, and remove the `#` from the line that's right, say the second. Then
`longnames disk --choices my.txt` prints:

    restored LETTER~1.TXT -> Letter to Bob.txt
        FILES.TXT, line 2: name, size, folder
    restored SYMPHO~1.MID -> Symphony 2.mid
        my.txt, line 2: chosen
    2 of 2 clipped names restored

One choice can settle other entries, so for the next round, run
`longnames disk --choices my.txt --questions`. When you're done, give a COPY in place of
`--questions`.

| Line | What it does |
|-|-|
| `name PATH -> Long name` | Gives that name, as you spelled it, whatever the evidence says |
| `not PATH -> Long name` | Refuses that name, in any mix of capitals. The others compete as usual |
| `keep PATH` | Refuses every name |

PATH is a clipped entry's, exactly as the report prints it. The file is UTF-8, and lies outside
FOLDER. Blank lines, lines that begin with `#` and white space at a line's ends are ignored. The
order of the lines changes no name, and a repeat is harmless.

The rest is matched around your choices. An entry is no rival for a name that you refused it, or for
any once you've named it. A folder's chosen name steers paths, and no path leads to a folder by a
name that you refused it. Otherwise a mention still fits the same entries best, so a name that you
refuse for a file doesn't move to another folder.

A line is bad if it has none of these forms, or PATH isn't exactly one clipped entry. It's also bad
if its name doesn't shorten to the entry's or could never be a candidate, if it gives a name that's
taken in the folder, or if it contradicts an earlier line. Every bad line is reported with its
number, and the run exits with 2, with no report and no copy.

## Where names come from
- M3U and PLS playlists.
- Saved listings from `DIR`, `ls -lR` and `unzip -l`, with their sizes and folders. A heading of
  `DIR` is read in English, German, French or Spanish, and holds until its closing count of files.
- Any other text: setup lists, CSV, plain lists, web pages and sentences. If a name has other
  words beside it, its start is a guess, and so is the end of a folder's. So look at the line that's
  cited.
- Strings inside binary files, such as shortcuts and documents. Archives aren't unpacked. A string
  in UTF-16 is cut at any character beyond Latin-1, such as ’ or –, so part of a name may be
  offered.

A line of text that holds just one name or path is read whole, as in a playlist, if that shortens to
an entry's name. No piece of it then names another entry. Where a line could also be a sentence or
two columns, **it's one name, unless a part of it shortens to that same entry.** So
`Annual figures  Annual Report.doc` gives `Annual Report.doc`. But `Summer  Holiday photo.jpg` is
one name if there's a `SUMMER~1.JPG`, even if you meant two columns, and so is
`C:\Program Files is the default`.

These lines are never taken for one name, so a name that really looks like one of them may be
missed or cut. A playlist or a `name` line gives it.
- One with a tab, three spaces in a row, `=`, or a clipped name in front.
- One with two gaps in a name, as in `Tom,Dick,Harry.doc`. A gap is two spaces, or a comma or a
  semicolon with no space after it.
- One with what looks like an extension before its end, as in `Notes on setup.exe errors.doc`.
  `Mr.Smith`, `Amazon.com` and `v1.2` don't look like one, but `st.ives` does.
- A name with no extension, unless its path starts with `A:\`, `./`, `..` or a folder of the tree,
  or ends with a slash. A backslash at the start will do if the name doesn't begin in lower case.
- A string in a binary file, which is any file from its first zero byte on, unless it's marked as
  UTF-16.

Text can be UTF-8, UTF-16, Windows-1252 or DOS code page 850. The last two are told apart by a
guess, and a few letters read as well in either. So check the accents of a name from a DOS list that
isn't the output of `DIR`: `Straße` can come back as `Straáe`.

Each line of a `DIR` that isn't in UTF-8 or UTF-16 is judged by itself. It's taken as code page 850,
unless that would put a character out of place, as in `cafÚ` or `se±or`, and Windows-1252 wouldn't.
So check the accents of a listing that was saved again in Windows: `café` and `señor` come back, but
`école`, `à` and `naïf` can become `Úcole`, `Ó` and `na´f`. In code page 850, a rare name such as
`fotoÚnica` or `a±b` is taken for Windows. `DIR /B` has no heading or rows to know it by, and is
read as a plain list.

A size counts only on a line with one file. What ends like a date or a version, such as `14.03.1997`
or `WordPad 1.0`, isn't a file, and nor is a path with no extension, unless FOLDER has a file that
it could be. A version that ends in an unusual word, such as `1.0.gold`, can't be told from a file.

A catalog's last line is read even if it has no line ending. So one that's cut off in the middle of
a name can give the part that's left, such as `My Docum` for a folder.

A clipped name in front of a name is skipped, so `ANNUAL~1 Annual Report.doc` gives
`Annual Report.doc`. A name whose first word is a clipped name, followed by a space, a comma or a
semicolon, is never a candidate. So a file that really was called `LETTER~1 copy.doc` can't get its
name back. `Copy of LETTER~1.DOC` and `REPORT~1.DOC.bak` can.

## The shortening rule
It's that of Windows 95. The hashed names of Windows NT, such as `AN3F2C~1.DOC`, stay short.

1. A name that already fits eight letters and three isn't clipped.
2. Leading dots are dropped. The extension is then what follows the last dot.
3. Spaces and the other dots are dropped, `+ , ; = [ ]` become `_`, and letters become capitals.
4. The extension keeps three characters. The rest keeps six before `~1` to `~9`, five before `~10`
   to `~99`, and so on.

## How a match is chosen
| Evidence | Points |
|-|-|
| The file has the size given, or the folder holds an entry that's listed in it | 4 |
| The path leads to the entry's folder (a bare name leads to the text's own) | 4 |
| Failing that, the path ends in that folder's name | 2 |
| The file's first bytes are of the extension's type | 1 |

A wrong size or type can rule a name out. In each folder, the best matches are made first. If two
names tie for an entry, or two entries for a name, the short names stay. A name with no rival needs
no points, and one mention can name entries in several folders. The digit after the tilde is never
used, even if a catalog prints it beside the name.

Time grows with the square of the number of entries that share a clipped name. A box of 300 disks
with 8,400 files, in three such groups, took 3 s, and 1,000 disks with 28,000 took 26 s.

## What's proved, and what's tested
The proofs are about the plan, which says what each entry will be called, and about when the copy is
saved. They don't show that a restored name is the true one.

**Proved**
- Every restored name, found or chosen, shortens to its entry's name.
- No other entry of the folder has that name or is given it, in any mix of capitals.
- No restored name is empty, is `.` or `..`, or has a slash. None begins with a clipped name and a
  space, a comma or a semicolon.
- A name that was found is spelled as in the mention that's picked to be cited.
- Every clipped entry is either restored or kept. Its planned path is its folder's, followed by its
  long name or the name that it had.
- The step that matches a folder's candidates by their points never breaks a tie. It never picks a
  candidate that's ruled out, or one that still has a rival as good. A rival is out once its entry or
  its name has gone to a better match. Every match that's left is made. That the plan holds just
  these matches is only tested.
- A plan obeys the choices that it's given. A named entry gets that very name, a kept one stays
  short, and none gets a name that you refused it.
- There's no report and no copy unless every line of your choices was accepted and recorded. That
  good lines are accepted, and that they reach the plan, are only tested.
- Only the step that saves the copy writes files. It runs only if you gave COPY, never with
  `--questions`, and only after something has been printed. That this is the report is only tested.
- That step is given a report just if you asked for `--save-report`, and it's exactly what the run
  prints. No entry of that copy then has the path `Long names.txt`, in any mix of capitals. That the
  option is accepted when the name is free is only tested.

**What those proofs rely on, which is only tested**
- Reading: listing the disk, finding the names in the files, giving them points, and understanding
  a line of choices. A name that's missed is nobody's rival, so another can win what should have
  been a tie. REVIEWS.md has examples.
- The rules for names: what counts as clipped, how a name is shortened, and how capitals compare.
- Writing: that the report shows the plan and cites the right places, and that the copy and the
  saved report reach the disk as planned.

The proofs don't show that a run finishes, or that it never panics.

**Checked at run time**
- The runtime lets the program read only FOLDER, the catalogs and the choices, and write only COPY
  and the hidden folder that it's built in.
- A question is printed only if it reads back as naming its entry.

**Only tested, on generated inputs**
- The shortening rule, against a plain version of the four steps above.
- That the number after the tilde doesn't matter, on the disk or in a catalog, with several
  catalogs and numbers of up to six digits.
- That a full and true catalog of paths and sizes never leads to a wrong name.
- That a path which is said to lead to an entry's folder doesn't contradict the copy's names.
- That a name comes back as it was from brackets, lists, web pages, `ls -lR` and either code page.
- That a row of `DIR` with everyday words and signs is spelled as listed, whatever is above it.
- That a heading of `DIR` places the names before its count of files, and none after.
- That a name alone on its line gives the report that it would in a playlist, within the limits
  above.
- That a size before "bytes" counts in ten layouts, beside dates and versions of sixteen forms.
- That each cited line or byte holds the name, in each encoding and in binary files.
- That the originals are untouched, and that the copy has each file's bytes, permissions and time
  under the path that the report gives. These trees are on a simulated disk, and their files are
  small.
- That `--save-report` adds the printed report to the copy and changes nothing else, and is refused
  just if the report's name is taken.
- That COPY's mode is no more open than FOLDER's, for all 64 sets of rights of the group and others.
- That just the lines of choices that clash are reported, that the rest are obeyed and cited in the
  report and the copy, and that their order changes no name.
- That the questions are the report's open candidates, and that each makes a good line.

**Only tested, on examples**
- The readers of each format, and the points.
- The other mistakes in choices, and how choices settle other entries and steer paths.
- Large files and a real disk.
- That the copy is whole or absent after a kill, a power cut or a disk error, with its report if one
  was asked for.
- The saved report's permissions and date.
