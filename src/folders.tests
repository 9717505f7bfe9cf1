// A report never says that a folder agrees if the copy shows that it doesn't. These tests make up
// trees of look-alike folders, with a catalog that lists only some of their files.
import ./candidates { Citation }
import ./choices { Choices }
import ./gather { Survey }
import ./plan { Plan }
import ./references { Reference }
import ./tree { Tree, top }

table Folder | long: Str   | on_disk: Str {
  first      | "Concert 1" | "CONCER~2"
  second     | "Concert 2" | "CONCER~1"
  unclipped  | "Concert 3" | "Concert 3"
}

table Song | long: Str         | on_disk: Str {
  fast     | "Encore fast.mid" | "ENCORE~1.MID"
  slow     | "Encore slow.mid" | "ENCORE~2.MID"
  one      | "ONE.MID"         | "ONE.MID"
  two      | "TWO.MID"         | "TWO.MID"
}

type Folders = List<Folder> where 1 <= it.size <= 3
data File { folders: Folders, song: Song, is_listed: Bool }

fn tree_of(files: [File]) -> Tree {
  var disk = Tree.new(), added = Set<Text>()
  for file in files {
    names = file.folders.map(folder => folder.on_disk) + [file.song.on_disk]
    for count in 1..=names.size {
      path = names[..count].join("/")
      if not added.has(path) {
        disk.add(path, if count < names.size { :folder } else { :file }, 0)
      }

      added.add(path)
    }
  }

  disk
}

// Expects each folder of a path in the copy to have the name that the catalog gives it, or else to
// be short, with no neighbor of that name.
fn expect_same_folders(path: Str, listed: [Folder], all_paths: [Text]) {
  names = path.split('/').list()
  for at, name in names[..names.size - 1] {
    wanted = listed[at].long
    neighbor = (copy names[..at] + [wanted]).join("/")
    expect name == wanted or (name.has('~') and not all_paths.has(neighbor))
  }
}

fn expect_true_folders(files: [File]) {
  disk = tree_of(files)
  var survey = Survey {}
  for at, file in files {
    if not file.is_listed { continue }
    folders = file.folders.map(folder => Text(folder.long))
    reference = Reference { is_rooted: true, folders, name: file.song.long }
    survey.candidates.add(disk, reference, top, Citation { file: "LIST", position: :line(at + 1) })
  }

  plan = Plan(disk, survey, Choices.empty())
  paths = plan.new_paths(disk)
  for id, outcome in plan.outcomes {
    :restored(_, :found(contender)) = outcome else continue
    finding = contender.verdict.location else continue
    mention = survey.candidates.all[contender.candidate].mentions[finding.mention]
    if finding.agreement == :folder and mention.citation.position is :line(number) {
      expect_same_folders(paths[id], files[number - 1].folders, paths)
    }
  }
}

test "a path that's said to lead to an entry leads to it in the copy" (files: List<File>) {
  expect_true_folders(files)
}

test "folders whose names would change with every round are settled from the top down" {
  expect_true_folders([
    File { folders: [:first, :second], song: :slow, is_listed: false },
    File { folders: [:first, :first], song: :slow, is_listed: true },
    File { folders: [:first], song: :slow, is_listed: false },
    File { folders: [:second], song: :two, is_listed: false },
    File { folders: [:first, :second, :second], song: :slow, is_listed: true },
    File { folders: [:second], song: :slow, is_listed: false },
    File { folders: [:second, :first, :second], song: :two, is_listed: true },
  ])
}
