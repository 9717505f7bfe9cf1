// The number after a tilde never settles a match. These tests make up a box of disks with several
// catalogs, number its clipped names in two ways, and expect the same names back from both.
import io
import random
import system { FakeDisk }
import ./choices { Choices }
import ./gather
import ./plan { Plan }
import ./source { Source }

with Fs, Disk, FileInfo, FileControl = FakeDisk.new()

// Unlike stems differ in their first letter, so a long number hides nothing that tells them apart.
table Name | long: Str           | stem: Str | extension: Str {
  first    | "Concert 1"         | "CONCER"  | ""
  second   | "Concert 2"         | "CONCER"  | ""
  third    | "Concert 3"         | "CONCER"  | ""
  brief    | "A b"               | "AB"      | ""
  fast     | "Encore fast.mid"   | "ENCORE"  | ".MID"
  slow     | "Encore slow.mid"   | "ENCORE"  | ".MID"
  loud     | "Encore loud.mid"   | "ENCORE"  | ".MID"
  intro    | "Intro + theme.mid" | "INTRO_"  | ".MID"
  readme   | "README.TXT"        | ""        | ""  // It needs no clipping.
  list     | "List of songs.txt" | "LISTOF"  | ".TXT"
}

type Folder = Name where it is :first | :second | :third | :brief
type Song = Name where it is :fast | :slow | :loud | :intro | :readme
type FewBytes = Int where 1 <= it <= 3

type Catalog = top | first_disk | second_disk | beside_the_song

type Style =
  | long_name
  | long_path
  | sized_path
  | short_folder
  | short_song
  | both_names
  | dir_95
  | dir_nt

data Mention { catalog: Catalog, style: Style }
type Mentions = List<Mention> where it.size <= 2

data File {
  is_on_second_disk: Bool,
  folder: Folder,
  song: Song,
  size: FewBytes,
  mentions: Mentions,
}

// Gives each name a number of its own, of one to six digits.
type Numbering { numbers: List<Int> }

fn Numbering.new(seed: u8) -> Numbering {
  var numbers: List<Int> = [1, 2, 3, 4, 5, 9, 10, 11, 99, 100, 100_000], rng = random.new(seed)
  rng.shuffle(edit numbers)
  Numbering { numbers }
}

fn Numbering.clip(self, name: Name) -> Text {
  if name.stem.is_empty() { return name.long }
  tail = "~{@numbers[Int(name)]}"
  "{name.stem.first_bytes(8 - tail.size)}{tail}{name.extension}"
}

fn entry_text(file: File, style: Style, numbering: Numbering) -> Text {
  (folder, song) = (file.folder.long, file.song.long)
  (short_folder, short_song) = (numbering.clip(file.folder), numbering.clip(file.song))
  match style {
    :long_name => song
    :long_path => "A:\\{folder}\\{song}"
    :sized_path => "A:\\{folder}\\{song}\t{file.size}"
    :short_folder => "A:\\{short_folder}\\{song}"
    :short_song => "A:\\{folder}\\{short_song}"
    :both_names => "{short_song} {song}  {file.size}"
    :dir_95 => "Directory of A:\\{folder}\n"
      + "{short_song.replace(".", " ")}  {file.size}  03-14-97  2:15p {song}\n.:"
    :dir_nt => "Directory of A:\\{short_folder}\n"
      + "03/14/1997  02:15 PM  {file.size} {short_song} {song}\n.:"
  }
}

// Returns the name that each entry is given, if any, by its true path. The catalogs may have been
// made when the entries had other numbers.
fn restore(files: [File], on_disk: Numbering, in_catalogs: Numbering) -> Map<Text, Text> {
  Fs.files.clear()
  io.remove_tree("in")
  io.make_folders("in")
  var true_paths = Map<Text, Text>()
  for file in files {
    disk = if file.is_on_second_disk { "D2" } else { "D1" }
    folder = "{disk}/{on_disk.clip(file.folder)}"
    path = "{folder}/{on_disk.clip(file.song)}"
    true_paths[folder] = "{disk}/{file.folder.long}"
    true_paths[path] = "{disk}/{file.folder.long}/{file.song.long}"
    Fs.files["in/{path}"] = List.filled(file.size, u8('x'))
    for mention in file.mentions {
      home: Str = match mention.catalog {
        :top => ""
        :first_disk => "D1/"
        :second_disk => "D2/"
        :beside_the_song => "{folder}/"
      }

      Fs.files.get_or_insert("in/{home}{on_disk.clip(:list)}", [])
        .extend("{entry_text(file, mention.style, in_catalogs)}\n")
    }
  }

  source = Source.open("in")
  plan = Plan(source.tree, gather.gather(source, []), Choices.empty())
  var names = Map<Text, Text>()
  for id, outcome in plan.outcomes {
    if outcome is :restored(name, _) {
      names[true_paths.get(source.tree.entries[id].path) else panic("a list got a name")] = name
    }
  }

  names
}

test "numbering the entries another way changes nothing" (files: List<File>, seeds: (u8, u8, u8)) {
  in_catalogs = Numbering(seeds.0)
  expect restore(files, Numbering(seeds.1), in_catalogs)
    == restore(files, Numbering(seeds.2), in_catalogs)
}

test "numbering the catalogs' short names another way changes nothing" (
  files: List<File>,
  seeds: (u8, u8, u8),
) {
  on_disk = Numbering(seeds.0)
  expect restore(files, on_disk, Numbering(seeds.1)) == restore(files, on_disk, Numbering(seeds.2))
}
