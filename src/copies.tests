// The originals are never changed, and the copy has every file byte for byte. These tests run the
// real main on made-up trees, and work out from its report alone what the copy should hold.
import file_details
import io
import printf
import system { FileTime }
import server/scenarios {
  CommandResult, check_all_or_nothing, check_concurrent, main_host, read_file, run_command,
  start_command,
}
import ./helpers { all_files, restored_in, with_files }

table Name     | text: Str {
  report       | "ANNUAL~1.DOC"
  other_report | "annua~12.doc"
  documents    | "MYDOCU~1"
  menu         | "CAFÉME~1.TXT"
  dos_menu     | "CAFÉME~2.TXT"  // This one is stored in the bytes of DOS.
  partial      | "PARTIA~1"
  long         | "Annual Report.doc"
  shouted      | "ANNUAL REPORT.DOC"
  saved        | "LONG NAMES.TXT"
  clipped_save | "LONGNA~1.TXT"
  odd          | " a\\b:\n."
}

fn Name.on_disk(self) -> Text {
  if self == :dos_menu {
    system.decode_file_name(concat(["CAF", [0x90], "ME~2.TXT"]))
  } else {
    @text
  }
}

// What a playlist may offer.
table Offered | text: Str {
  report      | "Annual Report.doc"
  review      | "Annual Review.doc"
  documents   | "My Documents"
  menu        | "Café menu.txt"
  partial     | ".partial-tree-of-out"
  saved       | "Long Names.txt"
  outside     | "../../My Documents/"
}

table Mode  | of_file: Int | of_folder: Int {
  usual     | 0o644        | 0o755
  private   | 0o600        | 0o700
  read_only | 0o444        | 0o555
  open      | 0o777        | 0o777
}

type Contents = folder | bytes(List<u8>) | playlist(List<Offered>)
type Folders = List<Name> where it.size <= 2
data Item { folders: Folders, name: Name, contents: Contents, mode: Mode, modified: u32 }

fn bytes_of(contents: Contents) -> List<u8>? {
  match contents {
    :folder => none
    :bytes(bytes) => bytes
    :playlist(names) => concat(["#EXTM3U\n", names.map(name => "{name.text}\n").join("")])
  }
}

// Builds the folder named in. An item is skipped if a file is in its way, or its name is taken.
// Returns how the report spells each path.
fn build(items: [Item]) -> Map<Text, Text> {
  io.make_folders("in")
  root = io.Folder.open_to_edit("in")
  var shown = Map<Text, Text>(), made = Map<Text, Item>()
  for item in items {
    names = item.folders + [item.name]
    paths = List.filled_by(names.size, at => names[..at + 1].map(name => name.on_disk()).join("/"))
    path = paths[names.size - 1]
    if shown.has(path)
        or paths.any(above => made.get(above)?.contents is some(:bytes(_) | :playlist(_))) {
      continue
    }

    for at, each_path in paths {
      shown[each_path] =
        printf.replace_control_chars(names[..at + 1].map(name => name.text).join("/"))
      if at < item.folders.size { root.make_folders(each_path) }
    }

    if bytes_of(item.contents) is some(bytes) {
      root.save(path, bytes)
    } else {
      root.make_folders(path)
    }

    made[path] = item
  }

  for path, item in made {
    mode = if item.contents is :folder { item.mode.of_folder } else { item.mode.of_file }
    file_details.set_metadata(
      root,
      path,
      mode: mode,
      modified: FileTime.from_seconds(item.modified),
    )
  }

  shown
}

// All that a copy keeps of an entry. A folder has no bytes.
data Kept { bytes: List<u8>?, mode: Int, modified: Int }

// The same, with what shows that an entry has been touched or replaced.
data Seen { kept: Kept, changed: FileTime, inode: Int }

// Everything in the working folder, by path.
fn look() -> Map<Text, Seen> {
  main_host().run_function(() => {
    here = io.Folder.open_to_read(".")
    var all = Map<Text, Seen>()
    for entry in here.walk(enter: _ => true) {
      found = file_details.metadata_in(here, entry.name) else panic("it was just listed")
      bytes: List<u8>? = if found.kind == :file { here.read(entry.name) } else { none }
      kept = Kept { bytes, mode: found.mode, modified: found.modified.seconds }
      all[entry.name] = Seen { kept, changed: found.changed, inode: found.inode }
    }

    all
  })
}

// What's in the copy of this name, and all that's outside it.
fn look_at_copy(name: Str) -> (Map<Text, Kept>, Map<Text, Seen>) {
  var copied = Map<Text, Kept>(), others = Map<Text, Seen>()
  for path, seen in look() {
    if path.strip_prefix("{name}/") is some(below) {
      copied[below] = seen.kept
    } else if path != name {
      others[path] = seen
    }
  }

  (copied, others)
}

fn new_path(path: Str, shown: Map<Text, Text>, names: Map<Text, Text>) -> Text {
  (before, after) = path.cut_last('/')
  name: Str = if names.get(shown[path]) is some(long) { long } else { after else before }
  if after is none { name } else { "{new_path(before, shown, names)}/{name}" }
}

// With --save-report, a run prints what `plain` did, and adds just that to the same copy. If the
// report's name is taken there, it fails and changes nothing.
fn expect_only_report_added(plain: CommandResult, plain_copy: Map<Text, Kept>) {
  before = look()
  result = run_command("in shared --save-report")
  if plain_copy.any((path, _) => path.equals_no_case_ascii("Long names.txt")) {
    expect result.exit_code == 2 and result.stdout == ""
    expect look() == before
    return
  }

  expect result == plain
  var (copied, others) = look_at_copy("shared")
  expect others == before
  expect copied.swap_remove("Long names.txt")?.bytes == some(plain.stdout.bytes)
  expect copied == plain_copy
}

fn expect_faithful_copy(items: [Item]) {
  with_files([], () => {
    shown = main_host().run_function(() => build(items))
    before = look()
    preview = run_command("in")
    expect preview.exit_code == 0
    expect look() == before
    expect run_command("in out") == preview

    (copied, others) = look_at_copy("out")
    expect others == before
    expect copied.size == shown.size
    names = restored_in(preview.stdout)
    for path, _ in shown {
      renamed = new_path(path, shown, names)
      var expected = copy before["in/{path}"].kept
      if expected.bytes is none { expected.mode |= 0o700 }  // Its owner can always use a folder.
      expect copied.get(renamed) == expected
      if names.get(shown[path]) is some(name) {
        folder = renamed.trim_suffix(name)
        expect copied.count((other, _) => {
          other.strip_prefix(folder) is some(neighbor) and neighbor.equals_no_case_ascii(name)
        }) == 1
      }
    }

    expect_only_report_added(preview, copied)
  })
}

test "the copy is the tree under its new names, and nothing else changes" (items: List<Item>)
    with scenarios {
  expect_faithful_copy(items)
}

fn file_of(name: Name, contents: Contents) -> Item {
  Item { folders: [], name, contents, mode: :usual, modified: 0 }
}

test "a name that a copy can't hold doesn't stop the copy" with scenarios {
  expect_faithful_copy([file_of(:partial, :bytes([])), file_of(:long, :playlist([:partial]))])
}

fn mode_of(folder: Path) -> Int {
  file_details.metadata_of(io.Folder.open_to_read(folder)).mode
}

test "COPY gives the group and others no right that FOLDER denies them" with scenarios {
  (umask, option) = each((0, ""), (0o022, " --save-report"))
  with_files([("in/A.TXT", "a")], () => {
    main_host().edit_disk(disk => { disk.default_umask = umask })
    for rights in 0..=0o77 {
      main_host().run_function(() => file_details.chmod("in", 0o500 | rights))
      expect run_command("in out{rights}{option}").exit_code == 0
      mode = main_host().run_function(() => mode_of("./out{rights}"))
      expect mode & ~rights == 0o700

      // Whoever may list and enter FOLDER keeps all that the umask allows.
      for shift in [0, 3] {
        if (rights >> shift) & 0o5 == 0o5 {
          expect (mode >> shift) & 0o7 == ((rights & ~umask) >> shift) & 0o7
        }
      }
    }
  })
}

// The rest are examples, of a small copy and of what can stop one.
fn with_album(scene: fn()) {
  with_files(
    [
      ("in/MYMUSI~1/YELLOW~1.MP3", "yellow"),
      ("in/MYMUSI~1/UNKNOW~1.MP3", ""),
      ("in/PARTY.M3U", "My Music\\Yellow Submarine.mp3"),
      ("taken/mine", "mine"),
    ],
    scene,
  )
}

test "the copy has every file under its new path, and the originals stay" with scenarios {
  with_album(() => {
    before = all_files()
    preview = run_command("in")
    expect all_files() == before
    expect run_command("in out") == preview
    expect all_files().filter(path => not before.has(path))
      == ["out/My Music/UNKNOW~1.MP3", "out/My Music/Yellow Submarine.mp3", "out/PARTY.M3U"]
    expect read_file("out/My Music/Yellow Submarine.mp3") == "yellow"
    expect read_file("in/MYMUSI~1/YELLOW~1.MP3") == "yellow"
  })
}

test "the copy goes only in a new folder, outside the recovered one" with scenarios {
  with_album(() => {
    before = all_files()
    expect run_command("in taken") == CommandResult {
      exit_code: 2,
      stderr: "longnames: the copy has to be a new folder, and that name is taken\n",
    }

    expect run_command("in in/{each("", "MYMUSI~1/")}out") == CommandResult {
      exit_code: 2,
      stderr: "longnames: the copy can't be inside the recovered folder\n",
    }

    expect all_files() == before
  })
}

test "what a killed run left is neither copied nor, as FOLDER, removed" with scenarios {
  with_files([("in/.partial-tree-of-out/D1/A.TXT", "a")], () => {
    expect run_command("in/.partial-tree-of-out{each("", "/D1")} in/out") == CommandResult {
      exit_code: 2,
      stderr: "longnames: the recovered folder is part of an unfinished copy, so move it out first\n",
    }

    result = run_command("in out")
    expect result.exit_code == 1 and result.stdout.starts_with("left out .partial-tree-of-out:")
    expect all_files() == ["in/.partial-tree-of-out/D1/A.TXT"]
  })
}

test "a file that can't be read stops the copy" with scenarios {
  with_album(() => {
    before = all_files()
    main_host().run_function(() => file_details.chmod("in/MYMUSI~1/YELLOW~1.MP3", 0))
    expect run_command("in out") == CommandResult {
      exit_code: 2,
      stderr: "longnames: \"in/MYMUSI~1/YELLOW~1.MP3\": access is denied\n",
    }

    expect all_files() == before
  })
}

test "whatever fails, the copy is whole or isn't there" with scenarios {
  with_album(() => check_all_or_nothing("in out"))
}

test "two runs at once don't mix their copies" with scenarios {
  with_album(() => check_concurrent("in out", "taken out", busy: ["in progress"]))
}

test "a link is neither followed nor copied" with scenarios {
  with_album(() => {
    main_host().run_function(() => file_details.make_symlink("../taken", "in/LINK"))
    result = run_command("in out")
    expect result.exit_code == 1
      and result.stdout.contains("left out LINK: not a plain file or folder\n")
    expect all_files().count(path => path.starts_with("out/")) == 3
  })
}

test "there's no copy if the report is lost" with scenarios {
  with_album(() => {
    before = all_files()
    process = start_command("in out")
    process.close_output()
    expect process.wait_for_exit(1m) == 2
    expect all_files() == before
  })
}
