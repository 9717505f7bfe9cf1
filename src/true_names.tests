// A name comes back as it really was. These tests write true names in a catalog in the ways that
// people and programs did, and expect just those names back.
import io
import system { FakeDisk }
import ./choices { Choices }
import ./code_pages { CodePage }
import ./gather
import ./plan { Plan }
import ./report
import ./source { Source }

with Fs, Disk, FileInfo, FileControl = FakeDisk.new()

// Each file has three bytes.
fn disk_with(files: [Str], catalog_name: Str, catalog: [u8]) -> Source {
  Fs.files.clear()
  io.remove_tree("in")
  io.make_folders("in")
  for file in files { Fs.files["in/{file}"] = copy "abc".bytes }
  Fs.files["in/{catalog_name}"] = copy catalog
  Source.open("in")
}

// Returns the names that are given, by their entries' paths.
fn restore(files: [Str], catalog: [u8]) -> Map<Text, Text> {
  source = disk_with(files, "LIST.TXT", catalog)
  var names = Map<Text, Text>()
  for id, outcome in Plan(source.tree, gather.gather(source, []), Choices.empty()).outcomes {
    if outcome is :restored(name, _) { names[source.tree.entries[id].path] = name }
  }

  names
}

// Expects the catalog to name `entry` and nothing else. `file` is that entry, or lies in it.
fn expect_name(file: Str, catalog: [u8], name: Str) {
  entry = file.cut('/').0
  expect restore([file], catalog) == Map.of_pairs([(Text(entry), Text(name))])
}

table Bracketed | file: Str        | path: Str                       | long: Str {
  plain         | "ANNUAL~1.DOC"   | "Annual Report.doc"             | "Annual Report.doc"
  with_its_own  | "ANNUAL~1.DOC"   | "Annual Report (old).doc"       | "Annual Report (old).doc"
  with_a_path   | "ANNUAL~1.DOC"   | `C:\Work (1)\Annual Report.doc` | "Annual Report.doc"
  folder        | "ANNUAL~1/A.TXT" | `C:\Annual Reports`             | "Annual Reports"
  marked_folder | "ANNUAL~1/A.TXT" | `C:\Annual Reports [1997]`      | "Annual Reports [1997]"
}

test "a name in brackets comes back without them, or the words in front" {
  (open, close) = each(("(", ")"), ("[", "]"), ("([", "])"))
  before = each("", "Annual figures ", "Annual figures (new) ")
  after = each("", " 1997", " (new)")
  name = each(Bracketed.all)
  label = if name.file.has('/') { each("default: ", "Dir=") } else { each("", "file: ") }
  expect_name(name.file, "{before}{open}{label}{name.path}{close}{after}", name.long)
}

test "a name keeps a bracket that was never closed or opened" {
  name = each("Annual Report (draft.doc", "Annual Report 1) draft.doc")
  expect_name("ANNUAL~1.DOC", "{name}{each("", "  (3 bytes)")}", name)
}

table Listed | file: Str      | long: Str {
  report     | "ANNUAL~1.DOC" | "Annual Report.doc"
  shouted    | "BUDGET~1.DOC" | "BUDGET PLAN.DOC"
  page       | "HOMEPA~1.HTM" | "Home page.html"
  song       | "YELLOW~1.MP3" | "Yellow Submarine.mp3"
}

test "every name of a list comes back, in quotes or not" (drawn: List<Listed>) {
  names = Set.of(drawn).keys()
  quote = each("", "\"")
  line = "Disk A,{quote}{names.map(name => name.long).join(each(", ", "; ", ",", ";"))}{quote}"
  expect restore(names.map(name => name.file), line)
    == Map.of(names, name => (Text(name.file), Text(name.long)))
}

test "a name in quotes keeps its own dots and commas" {
  name =
    each("Annual trip, St.Ives, 1997.doc", "Annual plan v1.2, final.doc", "Annual R.E.M, live.doc")
  expect_name("ANNUAL~1.DOC", "\"{name}\"", name)
}

test "a name comes back without the clipped name in front, whatever parts the two" {
  name = each("Annual Report.doc", "1997 Annual Report.doc")
  file = if name.starts_with("1") { "1997AN~1.DOC" } else { "ANNUAL~1.DOC" }
  clipped = each(file, file.cut('.').0, "an3f2c~1")
  joint = each(" ", "\t", ",", ", ", ";", "; ", " , ", ": ", "\u{a0}", "\u{a0}\u{a0}")
  (before, after) = each(("", ""), ("\"", "\""), ("Disk A,", ",3"), ("See ", "."))
  expect_name(file, "{before}{clipped}{joint}{name}{after}", name)
}

table Numbered | file: Str              | path: Str {
  bare         | "BUDGET~1.XLS"         | "Budget Plan.xls"
  other        | "BUDGET~1.XLS"         | "Budget Draft.xls"
  dated        | "1996BU~1.XLS"         | "1996 Budget Plan.xls"
  counted      | "01-BUD~1.XLS"         | "01 - Budget Plan.xls"
  bracketed    | "(2)BUD~1.XLS"         | "(2) Budget Plan.xls"
  unclipped    | "1997 Budget Plan.xls" | "1997 Budget Plan.xls"
  bare_folder  | "OLDLET~1/A.TXT"       | `Old Letters\A.TXT`
  dated_folder | "1996OL~1/A.TXT"       | `1996 Old Letters\A.TXT`
}

test "a list names the files that it lists, and no others" (drawn: List<(Numbered, Bool)>) {
  bullet = each("", "- ", "7. ")
  var list = "", expected = Map<Text, Text>()
  on_disk = Map.of(drawn, ((name, is_listed)) => (Text(name.file), (name, is_listed)))
  for file, (name, is_listed) in on_disk {
    if not is_listed { continue }
    list.add("{bullet}{name.path}\n")
    if file.has('~') { expected[file.cut('/').0] = name.path.cut('\\').0 }
  }

  expect restore(on_disk.keys().map(file => file[..]), list) == expected
}

// A character, and the ways in which a page's text and its links could spell it.
table Mark   | plain: Str | in_text: Str             | in_link: Str {
  space      | " "        | "&nbsp; &#32;"           | "%20"
  accent     | "é"        | "&eacute; &#233; &#xE9;" | "%E9 %C3%A9 %e9 &eacute;"
  apostrophe | "’"        | "&rsquo; &#146;"         | "%92 %E2%80%99"
  ampersand  | "&"        | "&amp; &#38;"            | "%26 &amp;"
  plus       | "+"        | "+ &#43;"                | "+ %2B"
  percent    | "%"        | "% &#37;"                | "% %25"
}

test "a name comes back from a web page, however it's escaped" {
  mark = each(Mark.all)
  (gap, escaped_gap) = each(("", ""), (" ", "%20"))
  line = if each(false, true) {
    (before, after) =
      each((`<a href="`, `">`), ("<IMG SRC=", ">"), ("<a href = 'http://host/", "'>"))
    "{before}Annual{escaped_gap}X{each(mark.in_link.words().list())}Z.doc{after}"
  } else {
    "<td>Annual{gap}X{each(mark.in_text.words().list())}Z.doc</td>"
  }

  expect_name("ANNUAL~1.DOC", line, "Annual{gap}X{mark.plain}Z.doc")
}

test "what only looks like an escape stays in a name" {
  name = each("Annual R&D; final.doc", "Annual cut&copy.doc", "Annual10%fat.doc")
  expect_name("ANNUAL~1.DOC", name, name)
}

test "a listing's names aren't escaped" {
  name = each("Annual%20Report.doc", "Annual Q&amp;A.doc")
  heading = each("", "Directory of A:\\\n")
  expect_name("ANNUAL~1.DOC", "{heading}03/14/1997  02:15 PM  3 {name}", name)
}

type Words = List<Size> where 1 <= it.size <= 4

fn encode(code_page: CodePage, text: Str) -> List<u8> {
  chars = code_page.decode(List.filled_by(256, byte => u8(byte))).char_list()
  text.char_list().map(c => u8(chars.find(c) else panic("{c} isn't in the code page")))
}

fn expect_words(code_page: CodePage, known: Str, drawn: Words, before: [u8]) {
  words = known.words().list()
  name = "Annual {drawn.map(at => words[at % words.size]).join(" ")}.doc"
  expect_name("ANNUAL~1.DOC", concat([before, encode(code_page, name)]), name)
}

test "everyday words come back from a list in the code page of Windows" (drawn: Words) {
  known = "café école Straße Größe für Übersicht Ärzte château Málaga señor São Færøerne Œuvre "
    + "Škoda Miloš O’Brien I’m CD’s Bob’s BOB’S l’été ‘best’ Paris–Rome – Pepsi™ £5"
  expect_words(:windows_1252, known, drawn, before: "")
}

const dos_words = "café Größe für Übersicht Ärzte MÜLLER château août señor blåbær æble voilà"

test "everyday words come back from a list in the code page of DOS" (drawn: Words) {
  expect_words(:dos_850, dos_words, drawn, before: "")
}

test "words that read as well in either code page come back from a DIR" (drawn: Words) {
  before = "Directory of A:\\\n03/14/1997  02:15 PM  3 "
  expect_words(:dos_850, "{dos_words} Straße LÆSMIG São Álbum île", drawn, before)
}

const dir_words = "{dos_words} Straße LÆSMIG São Camões PERÚ Hôtel-Köln Alþingi N°12 20°C m² km³ "
  + "Peter´s O´Brien §12 ±5 ¾ ½h £5 Preis£ 3×4 µm ©1997 Acme® «Titel» ¿Qué Nº1 Rock·Pop meinÄrger"

const resaved_words = "café Résumé Début été français où hôtel naïveté Straße Größe März Menü für "
  + "Übersicht Ärzte Málaga señor canción Søren blåbær São N°12 m² Peter´s"

// The ways in which DIR prints a file of three bytes, up to its long name.
table DirRow | text: Str {
  windows_95 | "ANNUAL~1 DOC      3  03-14-97  2:15p "
  windows_nt | "14.03.1997  14:15       3 "
  headed     | " Directory of A:\\\n14.03.1997  14:15       3 "
  french     | " Répertoire de A:\\\n14/03/1997  14:15       3 "
  verbose    | " Verzeichnis von A:\\\nANNUAL~1 DOC  3  512  14.03.97  14:15  14.03.97  A  "
}

test "a row of DIR is spelled as listed, whatever is above" (drawn: Words, above: List<u8>) {
  (code_page, known) = each((CodePage.dos_850, dir_words), (CodePage.windows_1252, resaved_words))
  other_rows = above.map(byte => concat(["14.03.1997  14:15  9 Other a", [byte | 0x80], "a.doc\n"]))
  expect_words(code_page, known, drawn, concat([
    other_rows.join([]),
    encode(code_page, each(DirRow.all).text),
  ]))
}

test "each everyday word alone is spelled as listed, in a row or a heading of DIR" {
  (code_page, known) = each((CodePage.dos_850, dir_words), (CodePage.windows_1252, resaved_words))
  name = "Annual {each(known.words().list())} 97"
  line = each("Directory of A:\\", "Répertoire de A:\\", "ANNUAL~1  <DIR>  03-14-97  2:15p ")
  expect_name("ANNUAL~1/A.TXT", encode(code_page, "{line}{name}"), name)
}

test "a tree comes back from ls -lR, whatever its operands and columns" {
  (first, second) =
    each(("Old Letters", "WORK"), ("./Old Letters", "./WORK"), ("/Old Letters", "/WORK"))
  owner = each("ann users", "ann", "", "ann Domain Users", "501 20", "ann 20")
  date = each(
    "Mar 14  1997",
    "Mar  4 14:15",
    "14. Mär 1997",
    "1997-03-14 14:15",
    "1997-03-14 14:15:00.000000000 +0100",
  )

  listing = """
    {first}:
    total 8
    -rw-r--r-- 1 {owner} 3 {date} Letter to Ann.doc
    drwxr-xr-x 2 {owner} 4096 {date} AM Radio Shows

    {second}:
    total 4
    -rw-r--r-- 1 {owner} 3 {date} Letter to Bob.doc
    """

  files: [Str] = [
    "OLDLET~1/LETTER~1.DOC", "OLDLET~1/AMRADI~1/A", "OLDLET~1/RADIOS~1/A", "WORK/LETTER~1.DOC",
  ]
  expect restore(files, listing) == Map.of_pairs([
    ("OLDLET~1", "Old Letters"),
    ("OLDLET~1/AMRADI~1", "AM Radio Shows"),
    ("OLDLET~1/LETTER~1.DOC", "Letter to Ann.doc"),
    ("WORK/LETTER~1.DOC", "Letter to Bob.doc"),
  ])
}

table Inset | text: Str {
  m3u       | "#EXTM3U\n#EXTINF:1,A song\nA song.mp3\n"
  pls       | "[playlist]\nFile1=A song.mp3\nNumberOfEntries=1\n"
  settings  | "[Playlist]\nShuffle=1\n[Files]\n"
  listing   | "SONG MP3  3  03-14-97  2:15p song.mp3\n"
  zeros     | "\u{0}\u{0}"
}

test "what a file holds higher up doesn't change how a later line is read" (insets: List<Inset>) {
  line = each(
    "Annual Report.doc\t3",
    "Annual figures are in Annual Report.doc.",
    "ANNUAL~1 DOC  3  03-14-97  2:15p Annual Report.doc",
  )

  above = insets.map(inset => inset.text).join("")
  expect_name("ANNUAL~1.DOC", "Notes\n{above}{line}", "Annual Report.doc")
}

// How DIR begins and ends a folder's listing, in each language and on several systems.
table Dialect | heading: Str      | count: Str {
  english     | "Directory of"    | "1 file(s)              3 bytes"
  english_nt  | "Directory of"    | "1,024 File(s)      3,072 bytes"
  german      | "Verzeichnis von" | "1 Datei(en)            3 Bytes"
  german_nt   | "Verzeichnis von" | "1.024 Datei(en),   3.072 Bytes"
  french      | "Répertoire de"   | "1 fichier(s)           3 octets"
  french_nt   | "Répertoire de"   | "1\u{a0}024 fichier(s)  3\u{a0}072 octets"
  spanish     | "Directorio de"   | "1 archivo(s)           3 bytes"
  spanish_nt  | "Directorio de"   | "2 archivos             3 bytes"
}

test "a DIR places the names before its count, and none after" (dialects: List<Dialect>) {
  (above, folder) = each(("", ""), ("./WORK:\n", "WORK/"), ("\u{0}", ""))
  var text = Text(above), expected = Map<Text, Text>()
  for dialect in dialects {
    text.add(" {dialect.heading} A:\\DOCS\n\n2 archivos viejos.doc\n")
    text.add("Letter to Ann.doc\n    {dialect.count}\n")
    expected["DOCS/LETTER~1.DOC"] = "Letter to Ann.doc"
  }

  expected["{folder}LETTER~1.DOC"] = "Letter to Bob.doc"
  files: [Str] = ["LETTER~1.DOC", "DOCS/LETTER~1.DOC", "WORK/LETTER~1.DOC"]
  expect restore(files, "{text}Letter to Bob.doc") == expected
}

// Ways to list one file with its size. A ^ is a place for a date or a version.
table Sized  | line: Str {
  columns    | "^NAME  ^SIZE bytes^"
  size_first | "^SIZE bytes  ^NAME^"
  round      | "^NAME (SIZE bytes)^"
  square     | "^NAME [SIZE bytes]^"
  labeled    | "^NAME  ^Size:SIZE Bytes^"
  clipped    | "^LETTER~1.DOC  ^NAME  ^SIZE bytes^"
  csv        | `^"A:\DOCS","NAME",^SIZE bytes^`
  cells      | "<tr><td width=90>^NAME</td><td>^<b>SIZE</b> bytes^</td></tr>"
  link       | `^<a href="LINK">NAME</a> ^SIZE bytes^`
  short_link | `^<a href="LETTER~1.DOC">NAME</a> ^SIZE bytes^`
}

fn Sized.with_size(self, size: Str) -> Text {
  @line
    .replace("NAME", "Letter to Bob.doc")
    .replace("LINK", "Letter%20to%20Bob.doc")
    .replace("SIZE", size)
}

table Stamp    | text: Str {
  dotted       | "14.03.1997"
  short_year   | "14.3.97"
  slashed      | "3/14/1997"
  with_time    | "1997-03-14 14:15"
  dotted_time  | "14.03.1997 14.15"
  afternoon    | "Mar 14, 1997 2:15 p.m."
  month        | "14.Mar.1997"
  spaced_month | "14.Feb 97"
  program      | "WordPad 1.0"
  lettered     | "Word 6.0c"
  build        | "v4.00.950"
  series       | "Windows 3.x"
  revision     | "Rev.2"
  german       | "14.Okt 97"
  long_version | "V.100"
  trial        | "1.0.RC1"
}

// Expects the right size to beat a rival, and a wrong one to rule the name out.
fn expect_size_counts(right: Str, wrong: Str) {
  expect_name("LETTER~1.DOC", "{right}\nLetter to Ann.doc", "Letter to Bob.doc")
  expect restore(["LETTER~1.DOC"], wrong).is_empty()
}

fn expect_size_counts_beside(sized: Sized, stamps: [Stamp?], gap: Str) {
  [right, wrong] = ["3", "12.288"].map(size => {
    parts = sized.with_size(size).split('^').list()
    var line = Text(parts[0])
    for at, part in parts[1..] {
      if stamps.get(at) is some(some(stamp)) { line.add("{gap}{stamp.text}{gap}") }
      line.add(part)
    }

    line
  }) else panic("there are two sizes")

  expect_size_counts(right, wrong)
}

test "a size before the word bytes counts, wherever a date or a version is added" {
  no_stamp: Stamp? = none
  stamps = List.filled(each(0..4), no_stamp) + [each(Stamp.all)]
  expect_size_counts_beside(each(Sized.all), stamps, gap: "  ")
}

test "a size before the word bytes counts, however many dates and versions are added" (
  sized: Sized,
  stamps: List<Stamp?>,
) {
  expect_size_counts_beside(sized, stamps, gap: each("  ", "\t", " | "))
}

test "a size counts if just a space or a comma comes before a date or a version" {
  gap = each(" ", ",", ", ", ";")
  stamp = "{gap}{each(Stamp.all).text}"
  line = each("Letter to Bob.doc SIZE bytes{stamp}", "Letter to Bob.doc{stamp}{gap}SIZE bytes")
  expect_size_counts(line.replace("SIZE", "3"), line.replace("SIZE", "5"))
}

test "a size counts if a date and a time come before a name that begins with a number" {
  line = "14.03.1997 14:15  1996 Budget.xls  {each("SIZE bytes", "(SIZE bytes)")}"
  expect_name("1996BU~1.XLS", line.replace("SIZE", "3"), "1996 Budget.xls")
  expect restore(["1996BU~1.XLS"], line.replace("SIZE", "5")).is_empty()
}

test "a size counts if it's the only column after the name" {
  line = each(
    "Letter to Bob.doc;SIZE",
    "Letter to Bob.doc  SIZE  14.03.1997",
    `"A:\DOCS","Letter to Bob.doc",SIZE`,
    "<td>Letter to Bob.doc</td><td align=right>SIZE</td>",
  )

  expect_size_counts(line.replace("SIZE", "3"), line.replace("SIZE", each("5", "12.288")))
}

test "a size that may be another file's, or isn't one, rules nothing out" {
  line = each(
    "Letter to Bob.doc, Budget Plan.xls  5 bytes  14.03.1997",
    "Letter to Bob.doc, Backup disk.001  5 bytes",
    "Letter to Bob.doc  Report 1.0  5 bytes",
    `"Letter to Bob.doc","A:\README",5 bytes`,
    `"A:\Letter to Bob.doc","B:\OLD\Letter to Bob.doc",5 bytes`,
    "LETTER~2.DOC (5 bytes) and Letter to Bob.doc.",
    `<a href="Budget%20Plan.xls">Letter to Bob.doc</a> 5 bytes`,
    `<a href="Letter%20to%20Bob.doc">2</a>`,
    "Letter to Bob.doc [1997]",
  )

  names = restore(["LETTER~1.DOC", "README", "REPORT~1.0"], line)
  expect names.get("LETTER~1.DOC") == "Letter to Bob.doc"
}

// What the middle of a name may hold, though elsewhere it would end one or begin another.
table Middle | text: Str {
  word       | " photo"
  verb       | " is"
  pointer    | " from"
  order      | " read"
  noun       | " File"
  capitals   | " IBM"
  title      | " Mr.Smith"
  company    | " Acme Inc."
  site       | " Amazon.com"
  initials   | " R.E.M"
  version    | " v1.2"
  number     | " 1997"
  brackets   | " (old)"
  quotes     | " “new”"
  dash       | " -"
  rival      | " Holiday"
}

type Middles = List<Middle> where it.size <= 4

// The report, apart from the list's own name.
fn report_for(files: [Str], list_name: Str, list: Str) -> Text {
  source = disk_with(files, list_name, list)
  survey = gather.gather(source, [])
  choices = Choices.empty()
  plan = Plan(source.tree, survey, choices)
  report.write(source.tree, survey.candidates, plan, [], choices).replace(list_name, "")
}

test "a name alone on its line competes as it would in a playlist" (first: Middles, last: Middles) {
  gap = each("", "  Holiday", ",Holiday")
  name = "Letter{first.map(part => part.text).join("")}{gap}{last.map(part => part.text).join("")}"
  line =
    each("{name}.doc", "{name} Holiday.c++", "A:\\My Documents\\{name} x.doc", "Old,New/{name}.doc")
  list = "{line}\n{each("", "Letter to Bob.doc")}"
  files: [Str] = [
    "LETTER~1.DOC", "LETTER~1.C", "LETTER~1.C__", "LETTER~1.SMI", "LETTER~1/A", "HOLIDA~1.DOC",
    "MYDOCU~1/LETTER~1.DOC", "OLD_NE~1/LETTER~1.DOC",
  ]

  expect report_for(files, "LIST.TXT", list) == report_for(files, "LIST.M3U", list)
}

test "a folder's path alone on its line is read whole" (drawn: List<Middle>) {
  words = drawn.filter(part => not part.text.has('.')).first_items(4)
  name = "Letter{words.map(part => part.text).join("")} box"
  line = each("A:\\{name}", "\\{name}", "./{name}", "{name}/", "WORK\\{name}")
  folder = if line.starts_with("WORK") { "WORK/LETTER~1" } else { "LETTER~1" }
  expect restore(["{folder}/A", "HOLIDA~1/A"], line) == Map.of_pairs([(Text(folder), name)])
}

test "a lone name keeps initials before a gap, a gap in each folder, and curly quotes" {
  expect_name("LETTER~1.DOC", "Letter R.E.M  Holiday.doc", "Letter R.E.M  Holiday.doc")
  expect_name("LETTER~1.DOC", "Old,New/Letter  Holiday.doc", "Letter  Holiday.doc")
  expect_name("LETTER~1/A", `A:\Letter - “new” box`, "Letter - “new” box")
}

test "a lone path may have any root" {
  root = each("A:", `A:\`, "/mnt/", "file:///C:/", "http://host/")
  expect_name("LETTER~1.DOC", "{root}Letter to Smith,John.doc", "Letter to Smith,John.doc")
}

fn annual_names(line: Str) -> Text {
  restore(["ANNUAL~1.DOC", "ANNUAL~1/A", "BUDGET~1.DOC"], line).values().sorted().join(" | ")
}

// The whole of each of these lines would shorten to an entry, but it isn't one name.
test annual_names {
  "Annual Report.doc Budget Plan.doc"       => "Annual Report.doc | Budget Plan.doc"
  "Annual figures.xls and Budget Plan.doc." => "Budget Plan.doc"
  "Annual figures.Ini, Budget Plan.doc"     => "Budget Plan.doc"
  "Annual disk.001, Budget Plan.doc"        => "Budget Plan.doc"
  "Annual tool.c, Budget Plan.doc"          => "Budget Plan.doc"
  "Annual from IBM.DOC, Letter from HP.DOC" => ""
  "Annual figures  Annual Report.doc"       => "Annual Report.doc"
  "Annual,Annual Report.doc"                => "Annual Report.doc"
  "Annual figures   Budget Plan.doc"        => "Budget Plan.doc"
  "Annual figures\tBudget Plan.doc"         => "Budget Plan.doc"
  "Annual figures │ Budget Plan.doc"        => "Budget Plan.doc"
  "Annual,1997,Budget Plan.doc"             => "Budget Plan.doc"
  "Annual=Budget Plan.doc"                  => "Budget Plan.doc"
  "Annual: Budget Plan.doc"                 => "Budget Plan.doc"
  "Annual Report  ANNUAL~1.DOC"             => ""
  "ANNUAL~1.DOC Budget Plan.doc"            => "Budget Plan.doc"
  "Annual Report.doc (old)"                 => "Annual Report.doc"
  "Annual Report.doc;3"                     => "Annual Report.doc"
  `A:\Annual Reports  12 files`             => "Annual Reports"
  `A:\Annual Reports,12`                    => ""
  `A:\Annual Reports\WORK  Budget Plan.doc` => "Annual Reports | Budget Plan.doc"
  `A:\WORK  Annual Reports\Budget Plan.doc` => "Annual Reports | Budget Plan.doc"
  `See Annual Reports\Budget Plan.doc`      => "Annual Reports | Budget Plan.doc"
  "Annual Reports"                          => ""
  "text/annualreport"                       => ""
  `\annualreport`                           => ""
}
