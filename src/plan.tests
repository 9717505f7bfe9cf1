// These tests make up a disk whose true names are known, clip it, and see what comes back.
import random
import ./candidates { Citation }
import ./decoding { Line }
import ./reader { Reader }
import ./report
import ./tree { Kind }

table Folder | long: Str    | stem: Str {
  first      | "Concert 1"  | "CONCER"
  second     | "Concert 2"  | "CONCER"
  other      | "Rehearsals" | "REHEAR"
}

table Song | long: Str           | stem: Str {
  fast     | "Encore fast.mid"   | "ENCORE"
  slow     | "Encore slow.mid"   | "ENCORE"
  loud     | "Encore loud.mid"   | "ENCORE"
  intro    | "Intro + theme.mid" | "INTRO_"
}

type Listed = not_at_all | by_name | by_path | by_path_and_size
type FewBytes = Int where 1 <= it <= 3

data File { folder: Folder, song: Song, size: FewBytes, listed: Listed }

// A path with its true names, and the same path after clipping.
data Truth { long: Text, clipped: Text, kind: Kind, size: Int }

fn without_repeats(files: [File]) -> List<File> {
  Map.of(files, file => ((file.folder, file.song), file)).values()
}

// The seed deals out the digits.
fn clip(files: [File], seed: u8) -> List<Truth> {
  var digits: List<Int> = [1, 2, 3, 4], rng = random.new(seed)
  rng.shuffle(edit digits)
  var truths = Map<Text, Truth>()
  for file in files {
    folder = "{file.folder.stem}~{digits[Int(file.folder)]}"
    truths[folder] = Truth { long: file.folder.long, clipped: folder, kind: :folder, size: 0 }
    path = "{folder}/{file.song.stem}~{digits[Int(file.song)]}.MID"
    truths[path] = Truth {
      long: "{file.folder.long}/{file.song.long}",
      clipped: path,
      kind: :file,
      size: file.size,
    }
  }

  truths.values().sorted_by(truth => truth.clipped[..])
}

fn catalog_line(file: File) -> Text {
  match file.listed {
    :not_at_all => ""
    :by_name => file.song.long
    :by_path => "A:\\{file.folder.long}\\{file.song.long}"
    :by_path_and_size => "A:\\{file.folder.long}\\{file.song.long}\t{file.size}"
  }
}

fn last_name(path: Str) -> Str { path.cut_last('/').1 else path }

// What's found on a disk whose only text is a LIST.TXT at its top.
fn survey_of(disk: Tree, catalog: Str) -> Survey {
  var survey = Survey {}, reader = Reader("LIST.TXT")
  for at, line in catalog.lines() {
    citation = Citation { file: "LIST.TXT", position: :line(at + 1) }
    for reference in reader.read(Line(line, citation.position), disk) {
      survey.candidates.add(disk, reference, top, citation)
    }
  }

  survey
}

// Returns the name that each entry is given, if any, by its true path.
fn restore(files: [File], seed: u8) -> Map<Text, Text> {
  truths = clip(files, seed)
  var disk = Tree.new()
  for truth in truths { disk.add(truth.clipped, truth.kind, truth.size) }
  survey = survey_of(disk, files.map(catalog_line).join("\n"))
  paths = Plan(disk, survey, Choices.empty()).new_paths(disk)
  expect Set.of(paths.map(path => path.lower_ascii())).size == paths.size
  var names = Map<Text, Text>()
  for at, truth in truths {
    name = last_name(paths[at + 1])
    if name != last_name(truth.clipped) { names[truth.long] = name }
  }

  names
}

test "a name goes only to an entry with its stem" (drawn: List<File>, seed: u8) {
  for true_path, name in restore(without_repeats(drawn), seed) {
    expect name[..6] == last_name(true_path)[..6]
  }
}

test "a full and true catalog never leads to a wrong name" (drawn: List<File>, seed: u8) {
  files = without_repeats(drawn).map(file => File { ..file, listed: :by_path_and_size })
  for true_path, name in restore(files, seed) { expect name == last_name(true_path) }
}

test "with a size of its own, every song comes back" (drawn: List<File>, seed: u8) {
  files = without_repeats(drawn.filter(file => file.song != :intro))
    .map(file => File { ..file, size: Int(file.song) + 1, listed: :by_path_and_size })
  names = restore(files, seed)
  for file in files {
    expect names.get("{file.folder.long}/{file.song.long}") == file.song.long
  }
}

// The rest are about catalogs that put clipped names in front of long ones.
table ShortWord | text: Str {
  own           | "ANNUAL~1.DOC"
  bare          | "ANNUAL~1"
  lower_case    | "annual~2"
  hashed        | "AN3F2C~1.DOC"
  two_digits    | "ANNUA~10"
  accented      | "CAFÉ~1"
  numbered      | "BACKUP~1.001"
}

table Title | text: Str {
  plain     | "Annual Report.doc"
  small     | "annual report.doc"
  dashed    | "- Annual Report.doc"
  in_folder | `My Documents\Annual Report.doc`
}

// What a source has on either side of a name.
table Source | before: Str                              | after: Str {
  dir_95     | "ANNUAL~1 DOC  5  03-14-97  2:15p "      | ""
  dir_nt     | "Directory of A:\\WORK\n03/14/2001 02:15 PM 5 " | ""
  ls         | "-rw-r--r-- 1 ann users 5 Mar 14  1997 " | ""
  unzip      | "5  1997-03-14 14:15   "                 | ""
  m3u        | "#EXTM3U\n"                              | ""
  pls        | "[playlist]\nFile1="                     | ""
  list       | ""                                       | ""
  sized      | ""                                       | "  5"
  missized   | ""                                       | "  6"
  size_first | "5 "                                     | ""
  csv        | "Figures,"                               | ",5"
  quoted     | `Open "`                                 | `" now`
  setting    | "Path="                                  | ""
  sentence   | "See "                                   | " (5 bytes)."
}

// The report for a disk that has an entry for each ShortWord, and for each Title to name.
fn report_for(catalog: Str) -> Text {
  var disk = Tree.new()
  for folder in ["MYDOCU~1", "WORK"] { disk.add(folder, :folder, 0) }
  for folder in ["", "MYDOCU~1/", "WORK/"] {
    for word in ShortWord.all {
      stem = word.text.cut('.').0
      if word != :bare and word != :lower_case { disk.add("{folder}{stem}.DOC", :file, 5) }
    }

    disk.add("{folder}-ANNUA~1.DOC", :file, 5)
  }

  survey = survey_of(disk, catalog)
  choices = Choices.empty()
  report.write(disk, survey.candidates, Plan(disk, survey, choices), [], choices)
}

test "each source offers a plain name" {
  source = each(Source.all)
  expect report_for("{source.before}Annual Report.doc{source.after}").contains("Annual Report.doc")
}

test "clipped names in front of a name change nothing in the report" (
  source: Source,
  title: Title,
  words: List<ShortWord>,
) {
  in_front = words.first_items(3)
  front = in_front.map(word => "{word.text} ").join("")

  // In two cases a clipped name shows a start that the text before it would hide, so the name is
  // found as if it began the line. One is "Figures,- Annual", and the other a phrase in lower case.
  shows_start = match (source, title) {
    (:csv, :dashed) => not in_front.is_empty()
    (:sentence, :small) => in_front.any(word => word.text.ends_with(".DOC"))
    else => false
  }

  before = if shows_start { "" } else { source.before }
  expect report_for("{source.before}{front}{title.text}{source.after}")
    == report_for("{before}{title.text}{source.after}")
}

table Joint | text: Str {
  space     | " "
  spaces    | "  "
  encoded   | "%20"
  slash     | "\\"
  drive     | " C:\\"
  bracket   | " ("
  remark    | " created "
  extension | " x.doc"
}

test "no line at all yields a name that begins with a clipped name and a space" (
  source: Source,
  parts: List<(ShortWord, Joint)>,
) {
  middle = parts.first_items(4).map(((word, joint)) => "{word.text}{joint.text}").join("")
  text = report_for("{source.before}{middle}Report.doc{source.after}")
  for word in ShortWord.all {
    expect not text.contains(" -> {word.text} ") and not text.contains("\n    {word.text} ")
  }
}
