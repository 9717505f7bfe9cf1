# Reviews

## 2027-01-09, at 1bf7f39
**Tried,** on the built program: about 70 small trees with listings, lists, playlists, web pages and
choices; 31 million random lines; odd file names, modes and times; deep trees; three runs into one
COPY; kills; a full standard output; files changed during a run; and `--save-report` with its name
taken. Nothing panicked, no file was lost, and no copy appeared in part or without its report. 3,000
look-alikes in one folder took 0.5 s, and lines of several megabytes less. Everything ran as root,
so files that can't be read weren't tried.

### Bugs, worst first
Every run below is `longnames FOLDER`, and exits with 0. L.TXT lies at the top of FOLDER.

**1. Some ordinary names aren't read whole from a plain list, so a wrong name is restored.**
- Input: `LETTER~1.DOC`, and an L.TXT of two lines:

      Letter to Mr.Smith about rent.doc
      Letter to Bob.doc

  Right: it stays short, since the two are equally good (SPEC.md). Got:
  `restored LETTER~1.DOC -> Letter to Bob.doc`, with no sign of a rival. The same happens if the
  first line is `Letter to Amazon.com about refund.doc`, `Letter to Smith,John.doc`,
  `Letter from IBM.DOC`, or `Letter to  Ann.doc` with two spaces.
- Input: `STIVES~1.JPG`, `HOLIDA~1.JPG`, and the one line `St.Ives Holiday photo.jpg`. Right: the
  first file gets that name, which stands alone on its line and shortens to it. Got:
  `restored HOLIDA~1.JPG -> Holiday photo.jpg`, and `kept STIVES~1.JPG: no long name found`. The full
  path `A:\Summer  Holiday photo.jpg`, with two spaces, likewise names `HOLIDA~1.JPG` and not
  `SUMMER~1.JPG`.

**2. Names in the output of `DIR` come back in the wrong code page.**
- Input: `FACTUR~1.DOC` of 5 bytes, `PLANDE~1.DOC` of 6, `BRIEFA~1.DOC` of 7, `HAUPTS~1.DOC` of 8,
  and this L.TXT in code page 850:

       Directory of A:\

      .              <DIR>        03-14-97  2:15p .
      FACTUR~1 DOC             5  03-14-97  2:15p Facture N°12.doc
      PLANDE~1 DOC             6  03-14-97  2:15p Plan des 50m².doc
      BRIEFA~1 DOC             7  03-14-97  2:15p Brief an Peter´s Chef.doc
      HAUPTS~1 DOC             8  03-14-97  2:15p Hauptstraße.doc

  Right: the four names as listed. README.md warns only of a DOS list that isn't from `DIR`. Got:
  `Facture Nø12.doc`, `Plan des 50mý.doc`, `Brief an Peterïs Chef.doc` and `Hauptstraáe.doc`, each
  with "name, size, folder". The last is right if the three rows above it are removed.

**3. A name that comes after the end of a listing goes to a file in the listing's folder.**
- Input: `LETTER~1.TXT`, `DOCS/LETTER~1.TXT`, `DOCS/README.TXT`, and this L.TXT:

       Directory of A:\DOCS

      README   TXT   1  03-14-97  2:15p README.TXT
         1 file(s)  1 bytes
         0 dir(s)  1,024 bytes free

      Also on this disk, beside this note:
      Letter to Bob.txt

  Right: the top's `LETTER~1.TXT` gets the name, as it does without the listing, since a bare name
  leads to the text's own folder (README.md). Got: `restored DOCS/LETTER~1.TXT -> Letter to Bob.txt`
  with "name, folder", and the right file is ruled out. The rows of an `unzip -l` that's appended to
  a `DIR` are put in its last folder too.

**4. A size with a space between its thousands is read as its last three digits.**
- Input: `ANNUAL~1.DOC` of 19,456 bytes, and the line `Annual Report.doc  19 456 bytes`. Right: it's
  restored, since nothing on the line disagrees. Got: it's ruled out, as "the size differs". An
  `ANNUAL~2.DOC` of 456 bytes beside it gets the name, with "name, size, folder".

**5. A right size is ignored if the line has a larger number.**
- Input: `LETTER~1.TXT` of 512 bytes, `LETTER~2.TXT` of 700, and:

      Letter to Ann.txt  512  Mar 14 1997
      Letter to Bob.txt  700  Mar 14 1997

  Right: both are restored, since "any other number on the line counts if it's right" (NOTES.md).
  Got: both are kept, as "equally good candidates". Sizes of 5120 and 7000 work there, but not in CSV
  rows such as `Letter to Ann.txt,5120,19970314`.

**6. A type rules out a name over letters that clipping kept.**
- Input: `SCANOF~1.TIF`, of the 5 bytes `ff d8 ff e0 78` (a JPEG's start), and the line
  `Scan of letter.tiff 5 bytes`. Right: it's restored, as `Scan of letter.tif` would be, since a type
  counts "only over the letters that clipping loses" (NOTES.md). Got: "the file is of another type".
  With a second line, `Scan of map.tif`, it gets that name. A GIF listed as `.jpeg` is refused too.

**7. A web page's folder listing gives no names.**
- Input: `ANNUAL~1.DOC` of 19,456 bytes, and a page with this line in a `<pre>`:

      3/14/1997  2:15 PM        19456 <A HREF="Annual%20Report.doc">Annual Report.doc</A><br>

  Right: it's restored, since README.md says that web pages are read. Got: "no long name found".

**8. Capitals are preferred to mixed case if the only capital is accented.**
- Input: `ÜBERUN~1.HTM`, and the lines `Über uns.htm` and `ÜBER UNS.HTM`. Right: `Über uns.htm`
  (NOTES.md). Got: `ÜBER UNS.HTM`.

### For the owner to decide
Each of these was seen. Most are deliberate, or are named in README.md or NOTES.md, but could hurt.
- **Who can open the copy.** A FOLDER of mode 744 gives a COPY of 755, as NOTES.md asks about. Groups
  aren't kept either. So a FOLDER of 750 that belongs to a small group gives a COPY of 750, with its
  files and its report, in the group of whoever ran the program. NOTES.md says "no more open".
- **One disk's list names another disk's file.** `Letter to Ann.doc 19,456 bytes` in D1 names both
  `D1/LETTER~1.DOC` and a `D2/LETTER~1.DOC` of that size with other contents. If D1 lacks the file,
  its list names D2's with no evidence at all. Both count as restored, like any other.
- **Words beside a name become part of it.** `Annual figures, Annual Report.doc` is restored whole.
  A FILES.BBS row with a description, `LETTER~1.TXT  512  03-14-97  2:15p  Letter to Ann.txt - my
  first letter`, gives a name that ends in `letter` and so has lost its extension. A playlist's URL
  gives `Symphony 1.mp3;stream`.
- **Part of a name is restored, and not just offered.** `Italy –Holiday photo.jpg` in UTF-16 in a
  binary file names `HOLIDA~1.JPG`. A catalog that's cut off gives the folder `My Docum`.
- **The code page is misguessed in Windows text too.** A playlist's `Waiting for you….mp3` comes back
  as `Waiting for youà.mp3`. README.md advises checking only DOS lists, where `Straáe` does happen.
- **A comment is read as a heading.** `//Important notes:` in a C file renames the folder `IMPORT~1`.
- **A year is read as a size.** `Annual Report.doc,1997` is ruled out, as "the size differs".
- **Some changes during a run go unnoticed.** A file that's added after the listing is missing from
  the copy, and the exit code is 0. It's also 0 if a file is rewritten with its old size and time.
