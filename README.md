# longnames

When files are copied from old floppies, their names often arrive clipped to eight letters, so that
`Annual Report.doc` is `ANNUAL~1.DOC`. The long names tend to survive elsewhere on the disks, in
playlists, catalogs and setup lists. This program finds them, says where it found each, and builds a
renamed copy of the folder. It never changes the originals. It runs on Linux.

## A first run
`stet build` writes the program to tmp/main. These commands then make up a small disk, and give back
what names they can:

    mkdir tmp/demo tmp/demo/disk
    cd tmp/demo
    printf 12345 > disk/LETTER~1.TXT
    touch disk/SYMPHO~1.MID
    echo 'Letter to Ann.txt  3 bytes' > disk/FILES.TXT
    echo 'Letter to Bob.txt  5 bytes' >> disk/FILES.TXT
    printf 'Symphony 1.mid\nSymphony 2.mid\n' > disk/PARTY.M3U
    ../main disk renamed

The report gives each name's source, and what that source agrees on:

    restored LETTER~1.TXT -> Letter to Bob.txt
        FILES.TXT, line 2: name, size, folder
    kept SYMPHO~1.MID: equally good candidates
        Symphony 1.mid (PARTY.M3U, line 1)
        Symphony 2.mid (PARTY.M3U, line 2)
    1 of 2 clipped names restored

The letter has five bytes, so it's Bob's, and the new folder `renamed` has it under that name.
Nothing tells the two symphonies apart, so the song keeps its short name. A restored name is only
the best fit, so look at the lines that the report cites, and read [Limits](#limits).

## Running it
The program calls itself `longnames`, and you can copy tmp/main to your PATH under that name.

    longnames FOLDER                     # prints the report, and writes nothing
    longnames FOLDER COPY > report.txt   # also builds the copy, in a new folder
    longnames FOLDER COPY --save-report  # also saves the report in the copy
    longnames FOLDER --catalog FILE      # also searches a file from elsewhere (can be repeated)
    longnames FOLDER --choices FILE      # also obeys your own choices
    longnames FOLDER --questions         # prints lines to paste into that file, and no report

The copy keeps contents, permissions and modification times, except that you can always read, write
and enter its folders. COPY's own mode gives the group and others no right that FOLDER's denies
them.

The copy appears whole or not at all. The exit code is 0 even if names stay short, 1 if something
was left out (a link, a pipe or a time that the disk can't store), and 2 for a failure. Those codes
hold for `--questions` too. The report comes first, so after a 2 it's only a plan.

## How names are shortened
The rule is that of Windows 95. A long name is a candidate for an entry only if these steps turn it
into the entry's name.

1. A name that already fits eight letters and three isn't clipped.
2. Leading dots are dropped. The extension is then what follows the last dot.
3. Spaces and the other dots are dropped, `+ , ; = [ ]` become `_`, and letters become capitals.
4. The extension keeps three characters. The rest keeps six before `~1` to `~9`, five before `~10`
   to `~99`, and so on.

## How names are matched
Each candidate gets points for what agrees with the entry.

| Evidence | Points |
|-|-|
| The file has the size given, or the folder holds an entry that's listed in it | 4 |
| The path leads to the entry's folder (a bare name leads to the text's own) | 4 |
| Failing that, the path ends in that folder's name | 2 |
| The file's first bytes are of the extension's type | 1 |

A wrong size or type can rule a name out. In each folder, the best matches are made first, and a
name that has gone to one entry is out of the running for the others. If two names tie for an entry,
or two entries for a name, the short names stay. A name with no rival needs no points, and one
mention can name entries in several folders. The digit after the tilde is never used, even if a
catalog prints it beside the name.

## Where names come from
The program searches every file in FOLDER, and each catalog that you give it.

- It reads M3U and PLS playlists.
- It reads saved listings from `DIR`, `ls -lR` and `unzip -l`, with their sizes and folders. A
  heading of `DIR` is read in English, German, French or Spanish, and holds until its closing count
  of files. `DIR /B` has no heading or rows to know it by, and is read as a plain list.
- It looks for names in any other text, such as setup lists, CSV, plain lists, web pages and
  sentences.
- It looks in the strings inside binary files, such as shortcuts and documents. A file counts as
  binary from its first zero byte on, unless it's marked as UTF-16.

A line of text that holds just one name or path is read whole, as in a playlist, if that shortens to
an entry's name. No piece of it then names another entry. Where a line could also be a sentence or
two columns, **it's one name, unless a part of it shortens to that same entry.** So
`Annual figures  Annual Report.doc` gives `Annual Report.doc`.

A clipped name in front of a name is skipped, so `ANNUAL~1 Annual Report.doc` gives
`Annual Report.doc`.

A size counts only on a line with one file. What ends like a date or a version, such as `14.03.1997`
or `WordPad 1.0`, isn't a file, and nor is a path with no extension, unless FOLDER has a file that
it could be.

Text can be UTF-8, UTF-16, Windows-1252 or DOS code page 850. The last two are told apart by a
guess. Each line of a `DIR` that isn't in UTF-8 or UTF-16 is judged by itself. It's taken as code
page 850, unless that would put a character out of place, as in `cafÚ` or `se±or`, and Windows-1252
wouldn't.

## Settling names yourself
To go on from the first example, ask what's still open:

    ../main disk --questions > my.txt

The file my.txt now has a line for each candidate that isn't ruled out:

    #name SYMPHO~1.MID -> Symphony 1.mid
    #name SYMPHO~1.MID -> Symphony 2.mid

Play the song, and remove the `#` from the line that's right, say the second. Then
`../main disk --choices my.txt` prints:

    restored LETTER~1.TXT -> Letter to Bob.txt
        FILES.TXT, line 2: name, size, folder
    restored SYMPHO~1.MID -> Symphony 2.mid
        my.txt, line 2: chosen
    2 of 2 clipped names restored

One choice can settle other entries, so for the next round, run
`../main disk --choices my.txt --questions`. When you're done, give a COPY in place of
`--questions`.

| Line | What it does |
|-|-|
| `name PATH -> Long name` | Gives that name, as you spelled it, whatever the evidence says |
| `not PATH -> Long name` | Refuses that name, in any mix of capitals. The others compete as usual |
| `keep PATH` | Refuses every name |

PATH is a clipped entry's, exactly as the report prints it. The file is UTF-8, and lies outside
FOLDER. Blank lines, lines that begin with `#` and white space at a line's ends are ignored. The
order of the lines changes no name, and a repeat is harmless.

The rest is matched around your choices. An entry is no rival for a name that you refused it, or for
any once you've named it. A folder's chosen name steers paths, and no path leads to a folder by a
name that you refused it. Otherwise a mention still fits the same entries best, so a name that you
refuse for a file doesn't move to another folder.

A line is bad if it has none of these forms, or PATH isn't exactly one clipped entry. It's also bad
if its name doesn't shorten to the entry's or could never be a candidate, if it gives a name that's
taken in the folder, or if it contradicts an earlier line. Every bad line is reported with its
number, and the run exits with 2, with no report and no copy.

## Passing a copy on
You can have the report saved in the copy:

    ../main disk shared --save-report

This prints the report, and saves the same bytes as `shared/Long names.txt`. So whoever gets the
copy can tell what each name was, and where it came from. Catalogs and choices are cited by the
paths that you typed. The copy never appears without the report. If that can't be saved, the run
exits with 2 and makes no copy, as when another entry at the top has or gets its name, in any mix of
capitals.

**Do further rounds on the original folder, and not on the copy.** To a later run, the saved report
is a text file like any other, and the names that it lists as turned down are candidates again.

## Limits
The most harmful come first.

**The copy can lack a file, or be open to other people.**
- A file that's added during a run is missing from the copy, and the exit code is still 0. Nor is it
  noticed if a file is rewritten with its old size and time.
- Owners and groups aren't kept. The copy is yours, and its group is the one that any new folder of
  yours would get there, which may have other members than FOLDER's.

**An entry can get a wrong name.** A choice of yours overrules any of these.
- The program doesn't know disks apart, so one disk's list can name another's file of the same size.
  It can also name a file that nothing else agrees on, if no other entry fits better.
- A sentence or two columns can become a name. `Installation notes are in README.TXT` names an
  `INSTAL~1.TXT`, `Summer  Holiday photo.jpg` names a `SUMMER~1.JPG`, and
  `C:\Program Files is the default` names a folder.
- If a name has other words beside it, its start is a guess, and so is the end of a folder's. The
  words are taken as part of it if the whole shortens to an entry, as in
  `Annual figures, Annual Report.doc` and `Annual Report - ANNUAL~1.DOC`.
- `TREE`, `ls -R` without `./`, and `DIR` in other languages put every name beside the text, since
  their headings aren't known. A look-alike there can then get the name.
- A year or a track number that's the only column after a name is taken as its size, in a web page
  too, and `19 456 bytes` is read as 456. The right file is then ruled out, and another may fit.
- A size is ignored after a zero byte, unless it's in a listing's row. It's also ignored beside a
  version that ends in an unusual word, such as `1.0.gold`, which can't be told from a second file.
- Names can be missed or garbled in RTF lists, web servers' listings, shortcuts and search paths.
  For example, `PATH="C:\Space Game;%PATH%"` gives the folder `Space Game;%PATH%`.
- Part of a name can be restored. A string of UTF-16 in a binary file is cut at any character beyond
  Latin-1, such as ’ or –, and a catalog that's cut off in its last line can give `My Docum`.

**A name can be missed.** It's then nobody's rival, so another can win what should have been a tie.
- These lines are never taken for one name, so a name that really looks like one of them may be
  missed or cut. A playlist or a `name` line gives it.
  - The line has a tab, three spaces in a row, `=`, or a clipped name in front.
  - A name has two gaps, as in `Tom,Dick,Harry.doc`. A gap is two spaces, or a comma or a semicolon
    with no space after it.
  - The line has what looks like an extension before its end, as in `Notes on setup.exe errors.doc`.
    `Mr.Smith`, `Amazon.com` and `v1.2` don't look like one, but `st.ives` does.
  - The name has no extension, unless its path starts with `A:\`, `./`, `..` or a folder of the
    tree, or ends with a slash. A backslash at the start will do if the name doesn't begin in lower
    case.
  - The line is a string in a binary file.
- Archives aren't unpacked. In a binary file, a name with a long extension that the program doesn't
  know, such as `.java`, is passed over. So is a folder's row in a French `DIR`, which says `<REP>`.
- The hashed names of Windows NT, such as `AN3F2C~1.DOC`, stay short.
- A name whose first word is a clipped name, followed by a space, a comma or a semicolon, is never a
  candidate. So a file that really was called `LETTER~1 copy.doc` can't get its name back.
  `Copy of LETTER~1.DOC`, `ANNUAL~1-old.doc` and `REPORT~1.DOC.bak` can.

**Accents can come back wrong,** since a few letters read as well in either code page.
- In a list that isn't the output of `DIR`, `Straße` can come back as `Straáe`, and `…` as `à`.
- In a `DIR` that was saved again in Windows, `café` and `señor` come back, but `école`, `à` and
  `naïf` can become `Úcole`, `Ó` and `na´f`. In code page 850, a rare name such as `fotoÚnica` or
  `a±b` is taken for Windows.
- A name on disk that's in Latin-1 can be misread, as `ÍSTERR~1.DOC` for `ÖSTERR~1.DOC`. Not even a
  choice can then give it its long name.

**A large box is slow.** Time grows with the square of the number of entries that share a clipped
name. A box of 300 disks with 8,400 files, in three such groups, took 3 s, and 1,000 disks with
28,000 took 26 s.

## What's proved, and what's tested
The proofs are about the plan, which says what each entry will be called, and about when the copy is
saved. They don't show that a restored name is the true one.

**Proved**
- Every restored name, found or chosen, shortens to its entry's name.
- No other entry of the folder has that name or is given it, in any mix of capitals.
- No restored name is empty, is `.` or `..`, or has a slash. None begins with a clipped name and a
  space, a comma or a semicolon.
- A name that was found is spelled as in the mention that's picked to be cited.
- Every clipped entry is either restored or kept. Its planned path is its folder's, followed by its
  long name or the name that it had.
- The step that matches a folder's candidates by their points never breaks a tie. It never picks a
  candidate that's ruled out, or one that still has a rival as good. A rival is out once its entry
  or its name has gone to a better match. Every match that's left is made. That the plan holds just
  these matches is only tested.
- A plan obeys the choices that it's given. A named entry gets that very name, a kept one stays
  short, and none gets a name that you refused it.
- There's no report and no copy unless every line of your choices was accepted and recorded. That
  good lines are accepted, and that they reach the plan, are only tested.
- Only the step that saves the copy writes files. It runs only if you gave COPY, never with
  `--questions`, and only after something has been printed. That this is the report is only tested.
- That step is given a report just if you asked for `--save-report`, and it's exactly what the run
  prints. No entry of that copy then has the path `Long names.txt`, in any mix of capitals. That the
  option is accepted when the name is free is only tested.

**Those proofs rely on three jobs that are only tested.**
- The program lists the disk, finds the names in the files, gives them points, and reads each line
  of choices. [Limits](#limits) says where that's known to go wrong.
- It works out what counts as clipped, how a name is shortened, and how capitals compare.
- It writes a report that shows the plan and cites the right places, and puts the copy and the saved
  report on the disk as planned.

The proofs don't show that a run finishes, or that it never panics.

**Checked at run time**
- The runtime lets the program read only FOLDER, the catalogs and the choices, and write only COPY
  and the hidden folder that it's built in.
- A question is printed only if it reads back as naming its entry.

**Only tested, on generated inputs**
- The shortening rule agrees with a plain version of the four steps above.
- The number after the tilde doesn't matter, on the disk or in a catalog, with several catalogs and
  numbers of up to six digits.
- A full and true catalog of paths and sizes never leads to a wrong name.
- A path that's said to lead to an entry's folder doesn't contradict the copy's names.
- A name comes back as it was from brackets, lists, web pages, `ls -lR` and either code page.
- A row of `DIR` with everyday words and signs is spelled as listed, whatever is above it.
- A heading of `DIR` places the names before its count of files, and none after.
- A name alone on its line gives the report that it would in a playlist, within the limits above.
- A size before "bytes" counts in ten layouts, beside dates and versions of sixteen forms.
- Each cited line or byte holds the name, in each encoding and in binary files.
- The originals are untouched, and the copy has each file's bytes, permissions and time under the
  path that the report gives. These trees are on a simulated disk, and their files are small.
- `--save-report` adds the printed report to the copy and changes nothing else, and is refused just
  if the report's name is taken.
- COPY's mode is no more open than FOLDER's, for all 64 sets of rights of the group and others.
- Just the lines of choices that clash are reported. The rest are obeyed and cited in the report and
  the copy, and their order changes no name.
- The questions are the report's open candidates, and each makes a good line.

**Only tested, on examples**
- Each format is read, and the points are given, as described above.
- The other mistakes in choices are reported, and choices settle other entries and steer paths.
- The program works on large files and on a real disk.
- The copy is whole or absent after a kill, a power cut or a disk error, with its report if one was
  asked for.
- The saved report has the permissions and the date that NOTES.md gives.

`stet prove` checks the proofs, and `stet test --scripts` runs the tests.
