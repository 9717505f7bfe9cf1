# Reviews

## 2027-01-09, at 1bf7f39
**Tried,** on the built program: about 70 small trees with listings, lists, playlists, web pages and
choices; 31 million random lines; odd file names, modes and times; deep trees; three runs into one
COPY; kills; a full standard output; files changed during a run; and `--save-report` with its name
taken. Nothing panicked, no file was lost, and no copy appeared in part or without its report. 3,000
look-alikes in one folder took 0.5 s, and lines of several megabytes less. Everything ran as root,
so files that can't be read weren't tried.

### Bugs, worst first
Every run below is `longnames FOLDER`, and exits with 0. L.TXT lies at the top of FOLDER.

**1. Some ordinary names aren't read whole from a plain list, so a wrong name is restored.**
- Input: `LETTER~1.DOC`, and an L.TXT of two lines:

      Letter to Mr.Smith about rent.doc
      Letter to Bob.doc

  Right: it stays short, since the two are equally good (SPEC.md). Got:
  `restored LETTER~1.DOC -> Letter to Bob.doc`, with no sign of a rival. The same happens if the
  first line is `Letter to Amazon.com about refund.doc`, `Letter to Smith,John.doc`,
  `Letter from IBM.DOC`, or `Letter to  Ann.doc` with two spaces.
- Input: `STIVES~1.JPG`, `HOLIDA~1.JPG`, and the one line `St.Ives Holiday photo.jpg`. Right: the
  first file gets that name, which stands alone on its line and shortens to it. Got:
  `restored HOLIDA~1.JPG -> Holiday photo.jpg`, and `kept STIVES~1.JPG: no long name found`. The full
  path `A:\Summer  Holiday photo.jpg`, with two spaces, likewise names `HOLIDA~1.JPG` and not
  `SUMMER~1.JPG`.

**2. Names in the output of `DIR` come back in the wrong code page.**
- Input: `FACTUR~1.DOC` of 5 bytes, `PLANDE~1.DOC` of 6, `BRIEFA~1.DOC` of 7, `HAUPTS~1.DOC` of 8,
  and this L.TXT in code page 850:

       Directory of A:\

      .              <DIR>        03-14-97  2:15p .
      FACTUR~1 DOC             5  03-14-97  2:15p Facture N°12.doc
      PLANDE~1 DOC             6  03-14-97  2:15p Plan des 50m².doc
      BRIEFA~1 DOC             7  03-14-97  2:15p Brief an Peter´s Chef.doc
      HAUPTS~1 DOC             8  03-14-97  2:15p Hauptstraße.doc

  Right: the four names as listed. README.md warns only of a DOS list that isn't from `DIR`. Got:
  `Facture Nø12.doc`, `Plan des 50mý.doc`, `Brief an Peterïs Chef.doc` and `Hauptstraáe.doc`, each
  with "name, size, folder". The last is right if the three rows above it are removed.

**3. A name that comes after the end of a listing goes to a file in the listing's folder.**
- Input: `LETTER~1.TXT`, `DOCS/LETTER~1.TXT`, `DOCS/README.TXT`, and this L.TXT:

       Directory of A:\DOCS

      README   TXT   1  03-14-97  2:15p README.TXT
         1 file(s)  1 bytes
         0 dir(s)  1,024 bytes free

      Also on this disk, beside this note:
      Letter to Bob.txt

  Right: the top's `LETTER~1.TXT` gets the name, as it does without the listing, since a bare name
  leads to the text's own folder (README.md). Got: `restored DOCS/LETTER~1.TXT -> Letter to Bob.txt`
  with "name, folder", and the right file is ruled out. The rows of an `unzip -l` that's appended to
  a `DIR` are put in its last folder too.

**4. A size with a space between its thousands is read as its last three digits.**
- Input: `ANNUAL~1.DOC` of 19,456 bytes, and the line `Annual Report.doc  19 456 bytes`. Right: it's
  restored, since nothing on the line disagrees. Got: it's ruled out, as "the size differs". An
  `ANNUAL~2.DOC` of 456 bytes beside it gets the name, with "name, size, folder".

**5. A right size is ignored if the line has a larger number.**
- Input: `LETTER~1.TXT` of 512 bytes, `LETTER~2.TXT` of 700, and:

      Letter to Ann.txt  512  Mar 14 1997
      Letter to Bob.txt  700  Mar 14 1997

  Right: both are restored, since "any other number on the line counts if it's right" (NOTES.md).
  Got: both are kept, as "equally good candidates". Sizes of 5120 and 7000 work there, but not in CSV
  rows such as `Letter to Ann.txt,5120,19970314`.

**6. A type rules out a name over letters that clipping kept.**
- Input: `SCANOF~1.TIF`, of the 5 bytes `ff d8 ff e0 78` (a JPEG's start), and the line
  `Scan of letter.tiff 5 bytes`. Right: it's restored, as `Scan of letter.tif` would be, since a type
  counts "only over the letters that clipping loses" (NOTES.md). Got: "the file is of another type".
  With a second line, `Scan of map.tif`, it gets that name. A GIF listed as `.jpeg` is refused too.

**7. A web page's folder listing gives no names.**
- Input: `ANNUAL~1.DOC` of 19,456 bytes, and a page with this line in a `<pre>`:

      3/14/1997  2:15 PM        19456 <A HREF="Annual%20Report.doc">Annual Report.doc</A><br>

  Right: it's restored, since README.md says that web pages are read. Got: "no long name found".

**8. Capitals are preferred to mixed case if the only capital is accented.**
- Input: `ÜBERUN~1.HTM`, and the lines `Über uns.htm` and `ÜBER UNS.HTM`. Right: `Über uns.htm`
  (NOTES.md). Got: `ÜBER UNS.HTM`.

### For the owner to decide
Each of these was seen. Most are deliberate, or are named in README.md or NOTES.md, but could hurt.
- **Who can open the copy.** A FOLDER of mode 744 gives a COPY of 755, as NOTES.md asks about. Groups
  aren't kept either. So a FOLDER of 750 that belongs to a small group gives a COPY of 750, with its
  files and its report, in the group of whoever ran the program. NOTES.md says "no more open".
- **One disk's list names another disk's file.** `Letter to Ann.doc 19,456 bytes` in D1 names both
  `D1/LETTER~1.DOC` and a `D2/LETTER~1.DOC` of that size with other contents. If D1 lacks the file,
  its list names D2's with no evidence at all. Both count as restored, like any other.
- **Words beside a name become part of it.** `Annual figures, Annual Report.doc` is restored whole.
  A FILES.BBS row with a description, `LETTER~1.TXT  512  03-14-97  2:15p  Letter to Ann.txt - my
  first letter`, gives a name that ends in `letter` and so has lost its extension. A playlist's URL
  gives `Symphony 1.mp3;stream`.
- **Part of a name is restored, and not just offered.** `Italy –Holiday photo.jpg` in UTF-16 in a
  binary file names `HOLIDA~1.JPG`. A catalog that's cut off gives the folder `My Docum`.
- **The code page is misguessed in Windows text too.** A playlist's `Waiting for you….mp3` comes back
  as `Waiting for youà.mp3`. README.md advises checking only DOS lists, where `Straáe` does happen.
- **A comment is read as a heading.** `//Important notes:` in a C file renames the folder `IMPORT~1`.
- **A year is read as a size.** `Annual Report.doc,1997` is ruled out, as "the size differs".
- **Some changes during a run go unnoticed.** A file that's added after the listing is missing from
  the copy, and the exit code is 0. It's also 0 if a file is rewritten with its old size and time.

## 2027-01-09, second review, at a906bcb
The code is as in the review above, so its eight bugs still stand. These are numbered on from them.

**Tried,** on the built program: about 150 small trees with other layouts of catalogs, RTF, shortcuts
and damaged text; 250 random trees, each listed in eight ways by the real `ls`, `find`, `unzip` and
`tar`; rounds of `--questions` and true answers on 400 more; unreadable and read-only files and
folders, with root's right to override modes dropped; odd paths for COPY; links; the program piped
into itself; a limit on file size; and signals during the copy, both caught and ignored. The random
trees gave no wrong name, though they led to bug 9. Nothing panicked, and no copy appeared in part.
1,000 disks with 31,000 clipped names took 3 s. A full disk and a FAT destination weren't tried.

### Bugs, worst first
Every run below is `longnames FOLDER`, and exits with 0. L.TXT lies at the top of FOLDER.

**9. A path isn't read if a number stands on each side of a slash, and its tail names another file.**
- Input: `CONCER~1/01INTR~1.MP3`, `INTROS~1.MP3`, and this line, as `find` prints it:

      ./Concert 1/01 Intro song.mp3

  Right: the folder is `Concert 1` and its file `01 Intro song.mp3`, as they are with a backslash.
  `./Concert A/01 Intro song.mp3` works too. Got: both have "no long name found", and
  `restored INTROS~1.MP3 -> Intro song.mp3`. `./Concert 1/1997 Budget.xls` is missed likewise.

**10. A plain size is ignored in several common layouts, so a file of another size gets the name.**
- Input: `LETTER~1.TXT` of 5 bytes, and any one of these lines:

      Letter to Ann.txt  3 bytes  14.03.1997
      14.03.1997  Letter to Ann.txt  3 bytes
      Letter to Ann.txt  3 bytes  WordPad 1.0
      Letter to Ann.txt [3 bytes]
      Letter to Ann.txt;12.288
      <tr><td>Letter to Ann.txt</td><td>3 bytes</td></tr>
      <a href="Letter%20to%20Ann.txt">Letter to Ann.txt</a> 3 bytes

  Right: it's ruled out, since each line has one file, and its size is before "bytes" or is the only
  column (NOTES.md). It is with `14/03/1997`, `(3 bytes)` or `12,288`. Got:
  `restored LETTER~1.TXT -> Letter to Ann.txt`. A second such line for Bob, with `5 bytes`, gives a
  tie where Bob should win.
- Input: that file, `DOCS/LETTER~1.TXT` of 7 bytes, and `"A:\DOCS","Letter to Bob.txt",7`. Right: the
  file in DOCS gets the name, as it does if the first column is `"DOCS"`. Got: the top's file gets
  it, and the one whose size and folder are both on the line is ruled out.

**11. After a zero byte, a list's sizes are ignored.**
- Input: `LETTER~1.TXT` of 5 bytes, and an L.TXT of 512 zeros, as an unreadable sector may leave,
  followed by `Letter to Ann.txt  3 bytes`. Right: it's ruled out, as it is without the zeros, or if
  the line is a row of `ls -l`. Neither README.md nor NOTES.md makes an exception. Got:
  `restored LETTER~1.TXT -> Letter to Ann.txt`. With `Letter to Bob.txt  5 bytes` after it, it's a
  tie. Sizes are ignored too inside a binary .DOC, and in UTF-16 with no byte-order mark.

**12. A list that's saved as RTF loses its names.**
- Input: `LETTER~1.DOC`, and this L.RTF:

      {\rtf1\ansi Files:\par
      Letter to Ann.doc\par
      Letter to Bob.doc}

  Right: a tie, since "any other text" and documents are read (README.md). Got:
  `restored LETTER~1.DOC -> Letter to Bob.doc`. No name with `\par` right after it is found, nor one
  on a line such as `\par Letter to Ann.doc`. So a usual RTF list gives nothing.

**13. More names that stand alone on a line aren't read whole.** The harm is that of bug 1, but these
inputs are of other kinds, so a cure for that one may miss them.
- Input: `LOVEIS~1.MID`, and the lines `Love is blue.mid` and `Love is all around.mid`. Right: a tie,
  as in a playlist. Got: the second is restored. `How to read music.doc` and `Where is the love.mp3`
  aren't found either.
- Input: the folder `MYFILE~1`, and the lines `A:\My File Cabinet` and `A:\My Files`, as `DIR /S /B`
  prints them. Right: a tie. Got: `My Files`.
- Input: `LETTER~1.DOC`, and the lines `Letter to Acme Inc..doc` and `Letter to Bob.doc`. Right: a
  tie. Got: Bob's. The same goes for `Letter to Ann .doc`.
- Input: `SOURCE~1.C__`, `SOURCE~1.C`, and `Source file.c++`. Right: the first gets the name. Got: it
  has "no long name found", and the second is restored as `Source file.c`.

**14. Two strings of a shortcut are joined into a folder's name.**
- Input: the folder `MYDOCU~1`, and a hand-built .LNK with the working folder `C:\My Documents` and
  the icon `%SystemRoot%\system32\SHELL32.dll`. As the format has it, each is in UTF-16 after a
  two-byte length, with nothing between them. Right: `My Documents`, as with the icon
  `C:\WINDOWS\SHELL32.dll`. Got: `restored MYDOCU~1 -> My Documents!%SystemRoot%`. No text has the `!`.

**15. The folders in a search path aren't read, or take the rest of it as their name.**
- Input: the folder `PROGRA~1/SPACEG~1`, and `SET PATH=C:\Program Files\Space Game;C:\DOS`. Right:
  both are restored, as they are without `;C:\DOS`. Got: "no long name found" for both. With
  `SET PATH="C:\Program Files\Space Game;%PATH%"`, the inner one becomes `Space Game;%PATH%`.

**16. A `.java` name in a binary file is never found.**
- Input: `HELLOW~1.JAV`, and a class file's bytes with the string `HelloWorld.java`, followed by byte
  1. Right: it's restored, since strings in binary files are read (README.md), as `HelloWorld.html`
  is in the same place. Got: "no long name found".

**17. A folder's row in a French `DIR` gives no name.**
- Input: the folder `MESDOC~1`, and under `Répertoire de A:\` the row
  `14/03/1997  14:15    <REP>          Mes documents`. Right: it's restored, as it is with `<DIR>`,
  and as that listing's files are. Got: "no long name found". The folders in a `DIR /V` are missed
  too, and so is a file that `ls -lF` marks with `*`.

### For the owner to decide
Each of these was seen.
- **A listing whose headings aren't known puts every name at the top.** With `LETTER~1.TXT` both at
  the top and in DOCS, `Letter to Bob.txt` under DOCS in the output of `TREE` or `ls -R` names the
  top's file, with "name, folder", and the right one is ruled out. An Italian `Directory di A:\DOCS`
  does the same to folders. README.md doesn't say which languages of `DIR` are read.
- **A name on disk in Latin-1 can be misread, and no choice mends it.** `ÖSTERR~1.DOC`, with the byte
  d6, is reported as `ÍSTERR~1.DOC`. `Österreich.doc` isn't matched, and a `name` line that gives it
  is refused, as it "doesn't shorten to the entry's".
- **One line can name two files.** `Books to read Summer 1997.doc` names `BOOKST~1.DOC`, and also
  gives `Summer 1997.doc` to `SUMMER~1.DOC`.
- **A worse spelling can win.** `ANNUAL REPORT.doc` counts as mixed case, and is preferred to
  `Annual Report.doc`. Another disk's `Annual REPORT.doc` of the same size beats a disk's own list.
- **Other numbers are read as sizes, and rule the right name out.** That's so of `Symphony 1.mp3  128`,
  of the 0 in `"C:\Program Files\Space Game.exe,0"` in a setup file, and of the year in
  `Annual review.txt  from the May 1995 Byte magazine`.
