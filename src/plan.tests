// These tests make up a disk whose true names are known, clip it, and see what comes back.
import random
import ./candidates { Citation }
import ./reader { Reader }
import ./tree { Kind }

table Folder | long: Str    | stem: Str {
  first      | "Concert 1"  | "CONCER"
  second     | "Concert 2"  | "CONCER"
  other      | "Rehearsals" | "REHEAR"
}

table Song | long: Str           | stem: Str {
  fast     | "Encore fast.mid"   | "ENCORE"
  slow     | "Encore slow.mid"   | "ENCORE"
  loud     | "Encore loud.mid"   | "ENCORE"
  intro    | "Intro + theme.mid" | "INTRO_"
}

type Listed = not_at_all | by_name | by_path | by_path_and_size
type FewBytes = Int where 1 <= it <= 3

data File { folder: Folder, song: Song, size: FewBytes, listed: Listed }

// A path with its true names, and the same path after clipping.
data Truth { long: Text, clipped: Text, kind: Kind, size: Int }

fn without_repeats(files: [File]) -> List<File> {
  Map.of(files, file => ((file.folder, file.song), file)).values()
}

// The seed deals out the digits.
fn clip(files: [File], seed: u8) -> List<Truth> {
  var digits: List<Int> = [1, 2, 3, 4], rng = random.new(seed)
  rng.shuffle(edit digits)
  var truths = Map<Text, Truth>()
  for file in files {
    folder = "{file.folder.stem}~{digits[Int(file.folder)]}"
    truths[folder] = Truth { long: file.folder.long, clipped: folder, kind: :folder, size: 0 }
    path = "{folder}/{file.song.stem}~{digits[Int(file.song)]}.MID"
    truths[path] = Truth {
      long: "{file.folder.long}/{file.song.long}",
      clipped: path,
      kind: :file,
      size: file.size,
    }
  }

  truths.values().sorted_by(truth => truth.clipped[..])
}

fn catalog_line(file: File) -> Text {
  match file.listed {
    :not_at_all => ""
    :by_name => file.song.long
    :by_path => "A:\\{file.folder.long}\\{file.song.long}"
    :by_path_and_size => "A:\\{file.folder.long}\\{file.song.long}\t{file.size}"
  }
}

fn last_name(path: Str) -> Str { path.cut_last('/').1 else path }

// Returns the name that each entry is given, if any, by its true path.
fn restore(files: [File], seed: u8) -> Map<Text, Text> {
  truths = clip(files, seed)
  var disk = Tree.new(), survey = Survey {}, reader = Reader("LIST.TXT")
  for truth in truths { disk.add(truth.clipped, truth.kind, truth.size) }
  for at, file in files {
    for reference in reader.read(catalog_line(file)) {
      survey.candidates.add(disk, reference, top, Citation {
        file: "LIST.TXT",
        position: :line(at + 1),
      })
    }
  }

  paths = Plan(disk, survey).new_paths(disk)
  expect Set.of(paths.map(path => path.lower_ascii())).size == paths.size
  var names = Map<Text, Text>()
  for at, truth in truths {
    name = last_name(paths[at + 1])
    if name != last_name(truth.clipped) { names[truth.long] = name }
  }

  names
}

test "dealing the digits out another way changes nothing" (
  drawn: List<File>,
  seed: u8,
  other_seed: u8,
) {
  files = without_repeats(drawn)
  expect restore(files, seed) == restore(files, other_seed)
}

test "a name goes only to an entry with its stem" (drawn: List<File>, seed: u8) {
  for true_path, name in restore(without_repeats(drawn), seed) {
    expect name[..6] == last_name(true_path)[..6]
  }
}

test "a full and true catalog never leads to a wrong name" (drawn: List<File>, seed: u8) {
  files = without_repeats(drawn).map(file => File { ..file, listed: :by_path_and_size })
  for true_path, name in restore(files, seed) { expect name == last_name(true_path) }
}

test "with a size of its own, every song comes back" (drawn: List<File>, seed: u8) {
  files = without_repeats(drawn.filter(file => file.song != :intro))
    .map(file => File { ..file, size: Int(file.song) + 1, listed: :by_path_and_size })
  names = restore(files, seed)
  for file in files {
    expect names.get("{file.folder.long}/{file.song.long}") == file.song.long
  }
}
