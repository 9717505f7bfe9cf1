import ./references { Reference }

fn sample() -> Tree {
  var tree = Tree.new()
  for path in ["D1", "D1/LISTS", "D1/MYDOCU~1", "D1/MYDOCU~2", "D2", "D2/MYDOCU~1"] {
    tree.add(path, :folder, 0)
  }

  tree
}

// How near `folder` is to where a text in D1/LISTS puts `path`.
fn nearness_of(path: Str, folder: Str, given: Map<EntryId, Text> = Map()) -> Nearness {
  tree = sample()
  reference = Reference.of_path(path) else panic("not a path")
  id = tree.entries.find_where(entry => entry.path == folder) else panic("no such folder")
  Place(tree, 2, reference.is_rooted, reference.folders)
    .nearness(tree, id, FolderNames(tree, given, Choices.empty()))
}

test "a path leads from the text's folder, or from a disk's top" {
  expect nearness_of("x", "D1/LISTS") == :exact
  expect nearness_of("../My Documents/x", "D1/MYDOCU~1") == :exact
  expect nearness_of("A:/My Documents/x", "D1/MYDOCU~1") == :exact
  expect nearness_of("../../../d2/x", "D2") == :exact
}

test "a folder that a path misses is near by its name, or by being on the same disk" {
  expect nearness_of("A:/My Documents/x", "D2/MYDOCU~1") == :inexact(1, 0)
  expect nearness_of("C:/Old/My Documents/x", "D1/MYDOCU~1") == :inexact(1, 1)
  expect nearness_of("x", "D1/MYDOCU~1") == :inexact(0, 1)
  expect nearness_of("x", "D2") == :inexact(0, 0)
}

test "a folder's digit doesn't count, but its known name does" {
  expect nearness_of("A:/MYDOCU~1/x", "D1/MYDOCU~2") == :exact
  given = Map.of_pairs([(EntryId(3), Text("My Documentaries"))])
  expect nearness_of("A:/My Documents/x", "D1/MYDOCU~1", given) == :inexact(0, 1)
  expect nearness_of("A:/My Documentaries/x", "D1/MYDOCU~2", given) == :inexact(0, 1)
}
